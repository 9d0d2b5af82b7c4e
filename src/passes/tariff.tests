import ./samples { bus, line, rail, rail_abcd }

test "a section includes any run of its stops, in either direction" {
  expect rail_abcd.includes(line(rail, each("ABCD", "DCBA", "AB", "BC", "DC", "CBA"), 1, [1, 1, 1]))
}

test "a section doesn't include one that goes further, or by another way" {
  other = line(rail, each("ABCDE", "CDE", "DE", "AD", "AXD", "ACBD"), 1, [1, 1, 1])
  expect not rail_abcd.includes(other)
}

test "a section doesn't include another operator's, between the same stops" {
  expect not rail_abcd.includes(line(bus, "ABCD", 1, [1, 1, 1]))
}

test "a line that passes a stop twice includes a run from either visit, but no short cut" {
  lasso = line(rail, "ABCDBE", 1, [1, 1, 1])
  expect lasso.includes(line(rail, each("ABC", "DBE", "EBD"), 1, [1, 1, 1]))
  expect not lasso.includes(line(rail, "ABE", 1, [1, 1, 1]))
}
