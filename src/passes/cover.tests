import ./calendar { Calendar }
import ./plan { Action }
import ./samples { on, pass_for, rail_abcd }

// Covers the weekdays from June 1, for someone who holds a pass for all of them.
fn plan_until(end: Str, action: Action) -> Plan {
  leg = Rides { section: rail_abcd, days: Calendar {}.working_days(on("06-01"), on(end)) }
  cover([leg], [Decision { pass: pass_for(rail_abcd, "04-01", 6), action }], on("06-01"))
}

test "a pass in hand costs nothing more" {
  plan = plan_until("10-01", each(Action.keep, Action.let_expire))
  expect plan.purchases.is_empty() and plan.fares[0].days.is_empty()
  expect plan.adjustment() == 0
}

test "a surrendered pass covers that day, and fares cover the next" {
  plan = plan_until("06-04", :surrender(on("06-01"), 19_280))
  expect plan.fares[0].days == [on("06-02"), on("06-03")]
  expect (plan.new_costs(), plan.refunds(), plan.adjustment()) == (1_320, 19_280, -17_960)
}

test "a longer gap is covered by a new pass and fares together" {
  plan = plan_until("07-05", :surrender(on("06-01"), 19_280))
  expect plan.purchases == [pass_for(rail_abcd, "06-03", 1)]
  expect plan.fares[0].days == [on("06-02")]
  expect plan.new_costs() == 10_660
}
