import ./plan { Action }
import ./samples { on, pass_for, rail_abcd, rail_bc, weekdays }

// Covers the weekdays from June 1, for someone who holds a pass for all of them.
fn plan_until(end: Str, action: Action) -> Plan {
  leg = weekdays(rail_abcd, "06-01", end)
  cover([leg], [Decision { pass: pass_for(rail_abcd, "04-01", 6), action }], on("06-01"))
}

test "a pass in hand costs nothing more" {
  plan = plan_until("10-01", each(Action.keep, Action.let_expire))
  expect plan.purchases.is_empty() and plan.fares[0].days.is_empty()
  expect plan.adjustment() == 0
}

test "a surrendered pass covers that day, and fares cover the next" {
  plan = plan_until("06-04", :surrender(on("06-01"), 19_280))
  expect plan.fares[0].days == [on("06-02"), on("06-03")]
  expect (plan.new_costs(), plan.refunds(), plan.adjustment()) == (1_320, 19_280, -17_960)
}

test "a longer gap is covered by a new pass and fares together" {
  plan = plan_until("07-05", :surrender(on("06-01"), 19_280))
  expect plan.purchases == [pass_for(rail_abcd, "06-03", 1)]
  expect plan.fares[0].days == [on("06-02")]
  expect plan.new_costs() == 10_660
}

test "a promised pass is bought even if fares are cheaper" {
  promised = pass_for(rail_bc, "09-29", 1)
  plan = cover([weekdays(rail_bc, "09-28", "10-01")], [], on("06-01"), [promised])
  expect plan.purchases == [promised] and plan.fares[0].days == [on("09-28")]
}

test "no other pass covers a promised one's first day" {
  promised = pass_for(rail_bc, "06-28", 1)
  legs = [weekdays(each(rail_bc, rail_abcd), "06-01", "06-26"), weekdays(rail_bc, "06-28", "07-28")]
  expect cover(legs, [], on("06-01")).purchases[0].starts == on("06-01")

  plan = cover(legs, [], on("06-01"), [promised])
  expect plan.purchases == [promised] and plan.fares[0].days == legs[0].days
}

test "a promised pass is listed in its place among the others" {
  promised = pass_for(rail_bc, "08-02", 1)
  legs = [weekdays(rail_bc, "07-02", "10-01"), weekdays(rail_abcd, "06-01", "07-01")]
  expect cover(legs, [], on("06-01"), [promised]).purchases == [
    pass_for(rail_abcd, "06-01", 1),
    pass_for(rail_bc, "07-02", 1),
    promised,
    pass_for(rail_bc, "09-02", 1),
  ]
}
