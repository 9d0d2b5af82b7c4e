import ./cover { cover }
import ./samples { actions, on, pass_for, rail_abcd, rail_bc, rail_de, settled_on, weekdays }

const period = settled_on("05-20")

fn actions_after(legs: [Rides], decisions: List<Decision>) -> List<Action> {
  actions(cash_in_idle(period, legs, cover(legs, decisions, period.settles)))
}

test "of two passes that cover the same rides, only the first goes, and a kept one never does" {
  legs = [weekdays(rail_bc, "05-20", "10-01")]
  longer = Decision { pass: pass_for(rail_abcd, "04-01", 6), action: :let_expire }
  shorter = Decision { pass: pass_for(rail_bc, "04-01", 6), action: :let_expire }

  // The second month is paid for, so the pass is held to its end.
  expect actions_after(legs, [longer, shorter]) == [:surrender(on("05-31"), 27_780), :let_expire]
  expect actions_after(legs, [Decision { ..longer, action: :keep }, shorter])
    == [:keep, :surrender(on("05-31"), 16_580)]
}

test "a pass goes after the last ride that no other covers" {
  legs = [weekdays(rail_abcd, "05-20", "10-01")]
  first = Decision { pass: pass_for(rail_abcd, "04-01", 6), action: :let_expire }
  (starts, day, refund) = each(("07-01", "06-30", 19_280), ("07-02", "07-30", 9_280))
  second = Decision { pass: pass_for(rail_abcd, starts, 3), action: :keep }
  expect actions_after(legs, [first, second]) == [:surrender(on(day), refund), :keep]
}

// Fifteen round trips cost 7,200, and fourteen cost 6,720.
test "the pass for an exchange that isn't made is bought only if it's cheaper than fares" {
  (starts, is_bought) = each(("09-10", true), ("09-13", false))
  legs = [weekdays(rail_de, starts, "10-01")]
  promised = [pass_for(rail_de, starts, 1)]
  plan = without_leftovers(legs, cover(legs, [], period.settles, promised), promised)
  expect plan.purchases.has(promised[0]) == is_bought
  expect plan.new_costs() == if is_bought { 7_000 } else { 6_720 }
}
