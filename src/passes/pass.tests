import ./samples { on, pass_for, rail_abcd, rail_bc, rail_de }

test "a pass lasts through the last day of its term" {
  (starts, months, last_day, day_after) = each(
    ("04-01", 6, "09-30", "10-01"),
    ("06-15", 3, "09-14", "09-15"),
    ("01-28", 1, "02-27", "02-28"),
    ("01-31", 1, "02-28", "03-01"),
    ("05-31", 1, "06-30", "07-01"),
  )

  pass = pass_for(rail_abcd, starts, months)
  expect pass.is_valid_on(on(starts)) and pass.is_valid_on(on(last_day))
  expect not pass.has_expired_by(on(last_day))
  expect pass.has_expired_by(on(day_after))
}

test "a pass that hasn't started is neither valid nor expired" {
  pass = pass_for(rail_abcd, "04-01", 1)
  expect not pass.is_valid_on(on("03-31")) and not pass.has_expired_by(on("03-31"))
}

test "a pass covers the rides inside both its section and its term" {
  pass = pass_for(rail_abcd, "04-01", 1)
  expect pass.covers(rail_bc, on("04-30"))
  expect not pass.covers(rail_bc, on("05-01")) and not pass.covers(rail_de, on("04-30"))
}
