import ./commute { Transfer }
import ./plan { Plan }
import ./resettle { resettle }
import ./samples {
  bus_dx, line, on, pass_for, rail, rail_abcd, rail_bc, rail_de, settled_on, transfer_on,
}
import ./tariff { ExchangeTerms }

fn plan_for(transfer: Transfer) -> Plan {
  resettle(settled_on("05-24"), transfer, may_exchange: true)
}

fn actions(plan: Plan) -> List<Action> { plan.decisions.map(decision => decision.action) }

test "a pass for a much longer ride is surrendered, and new passes replace it" {
  plan = plan_for(transfer_on("06-01", [rail_abcd], [rail_bc]))
  expect actions(plan) == [:surrender(on("05-31"), 27_780)]
  expect plan.purchases == [pass_for(rail_bc, "06-01", 1), pass_for(rail_bc, "07-01", 3)]
  expect plan.adjustment() == 23_100 - 27_780
}

test "it's surrendered to save one yen, and kept at the same cost" {
  (price, action) = each((19_279, Action.surrender(on("06-30"), 19_280)), (19_280, Action.keep))
  shorter = line(rail, "BC", 200, [7_000, price, 34_000])
  expect actions(plan_for(transfer_on("07-01", [rail_abcd], [shorter]))) == [action]
}

test "a pass that serves is kept if it's good on the renewal date" {
  var transfer = transfer_on("06-01", [rail_abcd], [rail_bc])
  transfer.passes[0].starts = on("04-02")
  expect actions(plan_for(transfer)) == [:keep]
}

test "of two passes that serve one leg, the one that refunds more goes" {
  plan = plan_for(transfer_on("06-01", [rail_bc, rail_abcd], [rail_bc]))
  expect actions(plan) == [:keep, :surrender(on("05-31"), 27_780)] and plan.new_costs() == 0
}

const ten_days = ExchangeTerms { method: :ten_days, fee: 220, within_days: 7 }

// The same transfer, with these terms for each held pass.
fn on_terms(terms: ExchangeTerms, take transfer: Transfer) -> Transfer {
  for edit pass in transfer.passes { pass.section.operator.exchange = terms }
  transfer
}

test "a new pass that's dearer than fares is bought if the refund makes up for it" {
  plan = plan_for(on_terms(ten_days, transfer_on("09-13", [rail_abcd], [rail_de])))
  expect actions(plan) == [:exchange(on("09-10"), 5_060, pass_for(rail_de, "09-13", 1))]
  expect plan.new_costs() == 7_000 and 7_000 > 14 * 480
}

test "at the same cost, a surrender beats an exchange" {
  terms = ExchangeTerms { method: :months, fee: each(219, 220), within_days: 7 }
  plan = plan_for(on_terms(terms, transfer_on("07-01", [rail_abcd], [rail_de])))
  expect (actions(plan)[0] is :exchange(_, _, _)) == (terms.fee == 219)
}

test "a pass isn't exchanged for one over its own stops, or another operator's" {
  backward = line(rail, "DCBA", 330, [10_000, 20_000, 48_000])
  plan = plan_for(on_terms(ten_days, transfer_on("07-01", [rail_abcd], [each(backward, bus_dx)])))
  expect actions(plan)[0] is :keep | :surrender(_, _)
}

test "the new pass may start before the move, but only for a leg of the new route" {
  var transfer = on_terms(
    ten_days,
    transfer_on("09-01", [rail_abcd], [line(rail, "ED", 240, [7_000, 20_000, 34_000])]),
  )
  transfer.old_route.legs = [rail_de]
  expect actions(plan_for(transfer))
    == [:exchange(on("05-24"), 31_760, pass_for(rail_de, "05-31", 1))]

  transfer.new_route.legs = []
  expect actions(plan_for(transfer)) == [:surrender(on("05-24"), 27_780)]
}

test "an exchange waits until it's in time for the new pass, and no longer" {
  var transfer = on_terms(ten_days, transfer_on("07-01", [rail_abcd], [rail_de]))
  transfer.old_route.legs = []
  expect actions(plan_for(transfer)) == [:surrender(on("05-24"), 27_780)]

  transfer.moves = on("06-04")
  expect actions(plan_for(transfer))
    == [:exchange(on("05-28"), 31_760, pass_for(rail_de, "06-04", 1))]
}

test "of the new passes that would be bought anyway, the first counts for the exchange" {
  terms = ExchangeTerms { ..ten_days, within_days: 31 }
  plan = plan_for(on_terms(terms, transfer_on("06-01", [rail_abcd], [rail_de])))
  expect plan.purchases == [pass_for(rail_de, "06-01", 1), pass_for(rail_de, "07-01", 3)]
  expect actions(plan) == [:exchange(on("05-31"), 31_760, plan.purchases[0])]
}

test "two passes are both exchanged if there's a new pass for each" {
  rail_fg = line(rail, "FG", 240, [7_000, 20_000, 34_000])
  rail_xy = line(rail, "XY", 200, [6_000, 17_100, 28_800])
  plan =
    plan_for(on_terms(ten_days, transfer_on("07-01", [rail_xy, rail_abcd], [rail_de, rail_fg])))
  expect actions(plan) == [
    :exchange(on("06-30"), 14_180, pass_for(rail_fg, "07-01", 3)),
    :exchange(on("06-30"), 23_750, pass_for(rail_de, "07-01", 3)),
  ]
}
