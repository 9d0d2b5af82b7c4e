import ./commute { Transfer }
import ./plan { Plan }
import ./resettle { resettle }
import ./samples { line, on, pass_for, rail, rail_abcd, rail_bc, settled_on, transfer_on }

fn plan_for(transfer: Transfer) -> Plan {
  resettle(settled_on("05-24"), transfer, may_exchange: true)
}

fn actions(plan: Plan) -> List<Action> { plan.decisions.map(decision => decision.action) }

test "a pass for a much longer ride is surrendered, and new passes replace it" {
  plan = plan_for(transfer_on("06-01", [rail_abcd], [rail_bc]))
  expect actions(plan) == [:surrender(on("05-31"), 27_780)]
  expect plan.purchases == [pass_for(rail_bc, "06-01", 1), pass_for(rail_bc, "07-01", 3)]
  expect plan.adjustment() == 23_100 - 27_780
}

test "it's surrendered to save one yen, and kept at the same cost" {
  (price, action) = each((19_279, Action.surrender(on("06-30"), 19_280)), (19_280, Action.keep))
  shorter = line(rail, "BC", 200, [7_000, price, 34_000])
  expect actions(plan_for(transfer_on("07-01", [rail_abcd], [shorter]))) == [action]
}

test "a pass that serves is kept if it's good on the renewal date" {
  var transfer = transfer_on("06-01", [rail_abcd], [rail_bc])
  transfer.passes[0].starts = on("04-02")
  expect actions(plan_for(transfer)) == [:keep]
}

test "of two passes that serve one leg, the one that refunds more goes" {
  plan = plan_for(transfer_on("06-01", [rail_bc, rail_abcd], [rail_bc]))
  expect actions(plan) == [:keep, :surrender(on("05-31"), 27_780)] and plan.new_costs() == 0
}
