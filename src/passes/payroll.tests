import ./samples { on, rail_abcd, rail_de, settled_on, transfer_on }

const changes_line = Transfer { ..transfer_on("07-01", [rail_abcd], [rail_de]), employee: "E2" }
const stays_on_line = transfer_on("07-01", [rail_abcd], [rail_abcd])

test "everyone gets one adjustment, in order, even if it's zero" {
  settlements = resettle_all(settled_on("06-20"), [changes_line, stays_on_line])
  expect settlements.map(settlement => settlement.adjustment()) == [
    Adjustment { employee: "E2", new_costs: 20_000, refunds: 19_280, amount: 720 },
    Adjustment { employee: "E1", new_costs: 0, refunds: 0, amount: 0 },
  ]
}

test "no transfers make no adjustments" { expect resettle_all(settled_on("06-20"), []).is_empty() }

test "an employee who's listed twice is refused" {
  expect resettle_all(settled_on("06-20"), [
    changes_line,
    stays_on_line,
    changes_line,
  ]) fails RepeatedEmployee { employee: "E2" }
}

test "one bad move refuses the whole list" {
  too_late = Transfer { ..changes_line, moves: on("11-01") }
  expect resettle_all(settled_on("06-20"), [stays_on_line, too_late]) fails MoveOutsidePeriod {
    employee: "E2",
    ..,
  }
}
