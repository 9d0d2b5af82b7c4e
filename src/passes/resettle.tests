import random { Rng }
import ./calendar { Calendar }
import ./cover { cover }
import ./pass { Pass }
import ./plan { Action, Decision, PassesInHand, with_action }
import ./refund { refund_on }
import ./samples {
  actions, bus, bus_dx, line, on, pass_for, rail, rail_abcd, rail_bc, rail_de, settled_on, shut_on,
  tram, transfer_on, with_counter,
}
import ./steps { still_serves }
import ./surrenders { cheapest_way_out }
import ./tariff { ExchangeTerms, Offer, Section }

test "a pass that still serves is kept, and the other is cashed in after its last ride" {
  transfer = transfer_on("07-01", [rail_abcd, bus_dx], [rail_abcd, rail_de])
  plan = resettle(settled_on("06-28"), transfer)
  expect actions(plan) == [:keep, :surrender(on("06-30"), 48_600 - 91 * 440 - 520)]
  expect plan.purchases == [pass_for(rail_de, "07-01", 3)]
  expect plan.adjustment() == 20_000 - 8_040
}

test "a pass is kept for a shorter ride inside its section" {
  plan = resettle(settled_on("05-20"), transfer_on("06-01", [rail_abcd], [rail_bc]))
  expect actions(plan) == [:keep] and plan.adjustment() == 0
}

test "a pass for part of a longer ride is replaced" {
  plan = resettle(settled_on("06-20"), transfer_on("07-01", [rail_bc], [rail_abcd]))
  expect actions(plan) == [:surrender(on("06-30"), 28_800 - 17_100 - 220)]
  expect plan.purchases == [pass_for(rail_abcd, "07-01", 3)]
}

test "a pass is surrendered before a new month begins, and fares replace it" {
  plan = resettle(settled_on("05-20"), transfer_on("06-03", [rail_abcd], []))
  expect actions(plan) == [:surrender(on("05-31"), 27_780)]
  expect plan.fares[0].days == [on("06-01"), on("06-02")]
  expect plan.adjustment() == 1_320 - 27_780
}

test "a pass is held into a new month when replacing it would cost more" {
  plan = resettle(settled_on("05-20"), transfer_on("06-21", [rail_abcd], []))
  expect actions(plan) == [:surrender(on("06-18"), 19_280)] and plan.new_costs() == 0
}

test "a pass that would refund nothing is left to expire" {
  plan = resettle(settled_on("09-01"), transfer_on("09-06", [rail_abcd], []))
  expect actions(plan) == [:let_expire] and plan.adjustment() == 0
}

test "a kept pass that runs out is followed by a new one" {
  var transfer = transfer_on("06-01", [rail_abcd], [rail_bc])
  transfer.passes = [pass_for(rail_abcd, "04-01", 3)]
  plan = resettle(settled_on("05-20"), transfer)
  expect actions(plan) == [:keep] and plan.purchases == [pass_for(rail_bc, "07-01", 3)]
}

test "one new pass serves both routes, if the new one is the old one backward" {
  backward = Section { ..rail_abcd, name: "DCBA", stops: ["D", "C", "B", "A"] }
  transfer = Transfer { ..transfer_on("09-16", [rail_abcd], [backward]), passes: [] }
  plan = resettle(settled_on("09-01"), transfer)
  expect plan.purchases == [pass_for(rail_abcd, "09-01", 1)] and plan.adjustment() == 10_000
}

// Someone who lives at C rides back to the terminus, and takes the express from there.
test "no pass is bought for a leg that lies inside another, whichever comes first" {
  var legs: List<Section> = [line(rail, "CD", 200, [6_000, 17_100, 28_800]), rail_abcd]
  if each(false, true) { legs.reverse() }
  plan = resettle(settled_on("05-20"), transfer_on("06-01", [], legs))
  expect plan.purchases == [pass_for(rail_abcd, "06-01", 1), pass_for(rail_abcd, "07-01", 3)]
  expect plan.adjustment() == 38_500
}

test "a longer ride's pass starts before the move to save one yen, and not at the same cost" {
  (price, starts) = each((6_001, "06-01"), (6_000, "07-01"))
  old_leg = line(rail, "BC", 200, [price, 17_100, 28_800])
  new_leg = line(rail, "ABCD", 330, [6_000, 17_000, 48_000])
  transfer = Transfer { ..transfer_on("07-01", [old_leg], [new_leg]), passes: [] }
  expect resettle(settled_on("06-01"), transfer).purchases[0].starts == on(starts)
}

test "an early pass may follow the old leg's, and is listed first, even with no ride after the move" {
  old_leg = line(rail, "BC", 200, [6_000, 18_000, 36_000])
  new_leg = line(rail, "ABCD", 330, [10_000, 15_000, 48_000])
  transfer = Transfer { ..transfer_on("10-01", [old_leg], [new_leg]), passes: [] }
  plan = resettle(settled_on("06-01"), transfer)
  expect plan.purchases == [pass_for(new_leg, "07-01", 3), pass_for(old_leg, "06-01", 1)]
}

test "a ride gets longer on each of two lines of one operator" {
  rail_xy = line(rail, "XY", 200, [6_000, 17_100, 28_800])
  rail_zyx = line(rail, "ZYX", 240, [7_000, 20_000, 34_000])
  transfer = transfer_on("07-10", [rail_bc, rail_xy], [rail_abcd, rail_zyx])
  plan = resettle(settled_on("06-20"), transfer)
  expect plan.purchases.map(pass => (pass.section.name, pass.starts, pass.months))
    == [("ABCD", on("07-01"), 3), ("ZYX", on("07-01"), 3)]
}

test "two old legs inside a new one cost no more than they would with no early pass" {
  old_legs = [
    line(rail, "CB", 170, [6_000, 10_710, 60_000]),
    line(rail, "BC", 250, [9_000, 30_000, 60_000]),
  ]
  new_leg = line(rail, "ABCD", 340, [5_440, 30_000, 60_000])
  transfer = Transfer { ..transfer_on("08-31", old_legs, [new_leg]), passes: [] }
  expect resettle(settled_on("04-09"), transfer).adjustment() <= 2 * 10_710 + 5_440
}

// The last ride before a month off is the last chance to buy at the old leg's prices.
test "a ride is given up for no more refund, if its pass is a cheaper one for the new leg" {
  backward = line(rail, "DCBA", 330, [15_000, 40_000, 70_000])
  var transfer = transfer_on("07-01", [rail_abcd], [backward])
  transfer.old_route.calendar.holidays = on("06-01").through(on("06-30"))
  transfer.passes = [pass_for(rail_abcd, "04-01", 3)]
  transfer.old_route.legs[0].offers.push(Offer { months: 5, price: 35_000 })
  plan = resettle(settled_on("05-20"), transfer)
  expect actions(plan) == [:surrender(on("05-28"), 8_280)] and plan.new_costs() == 35_000
}

test "a pass that was bought ahead goes back at once" {
  var transfer = transfer_on("06-01", [rail_abcd], [])
  transfer.passes = [pass_for(rail_abcd, "07-01", 3), pass_for(rail_abcd, "04-01", 3)]
  expect actions(resettle(settled_on("05-20"), transfer))
    == [:surrender(on("05-20"), 28_280), :surrender(on("05-31"), 8_280)]
}

// Cashing in the longer pass too would bring 800 yen, and cost 800 in fares.
test "where both orders give one adjustment, the one that gives up fewer rides is chosen" {
  var transfer = transfer_on("06-03", [rail_bc], [])
  transfer.passes = [
    Pass { ..pass_for(rail_abcd, "04-01", 3), price: 21_020 },
    pass_for(rail_bc, "04-01", 3),
  ]
  plan = resettle(settled_on("05-31"), transfer)
  expect actions(plan) == [:let_expire, :surrender(on("05-31"), 4_880)] and plan.new_costs() == 0
}

test "a late settlement backdates nothing, and pays the fares since the move" {
  plan = resettle(settled_on("07-01"), transfer_on("06-29", [rail_abcd], [rail_de]))
  expect actions(plan) == [:surrender(on("07-01"), 9_280)]
  expect plan.purchases == [pass_for(rail_de, "07-01", 3)]
  expect plan.fares[1].days == [on("06-29"), on("06-30")]
}

test "a move outside the period is refused" {
  transfer = transfer_on(each("03-31", "10-02"), [rail_abcd], [rail_de])
  expect resettle(settled_on("05-20"), transfer) fails MoveOutsidePeriod { employee: "E1", .. }
}

test "a held pass can start on the period's last day, and no later" {
  var transfer = transfer_on("06-01", [rail_abcd], [])
  transfer.passes.push(pass_for(rail_abcd, "09-30", 1))
  expect actions(resettle(settled_on("05-20"), transfer))[1] == :surrender(on("05-20"), 9_780)

  transfer.passes[1].starts = on("10-01")
  expect resettle(settled_on("05-20"), transfer) fails PassAfterPeriod { employee: "E1", .. }
}

test "a pass that can't be used again goes back on the first open day from the settlement" {
  transfer = with_counter(shut_on(["05-31"]), transfer_on("05-20", [rail_abcd], []))
  expect actions(resettle(settled_on("05-29"), transfer)) == [:surrender(on("06-01"), 19_280)]
}

// Waiting until June 1 loses 8,500 yen of the refund, which is the fare for May 31.
test "at the same cost, waiting for the counter beats giving up a ride" {
  (fare, action) = each(
    (4_250, Action.surrender(on("06-01"), 19_280)),
    (4_249, Action.surrender(on("05-28"), 27_780)),
  )

  leg = Section { ..rail_abcd, fare }
  transfer = with_counter(shut_on(["05-31"]), transfer_on("06-01", [leg], []))
  expect actions(resettle(settled_on("05-20"), transfer)) == [action]
}

test "a pass is left to expire if its counter doesn't open in time" {
  extra_days: List<Date> =
    each([], [on("05-19")], [on("10-01")], [Date { ..on("12-31"), year: 9999 }])
  counter = Calendar { weekdays: [], extra_days }
  transfer = with_counter(counter, transfer_on("06-01", [rail_abcd], []))
  expect actions(resettle(settled_on("05-20"), transfer, each(false, true))) == [:let_expire]
}

test "a pass that outlasts the period may go back on or after the renewal date" {
  (shut, day) = each((["09-29", "09-30"], "10-01"), (["09-30", "10-01"], "10-04"))
  var transfer = transfer_on("10-01", [rail_abcd], [])
  transfer.passes = [pass_for(rail_abcd, "08-15", 6)]
  plan = resettle(settled_on("09-20"), with_counter(shut_on(shut), transfer), each(false, true))
  expect actions(plan) == [:surrender(on(day), 27_780)] and plan.new_costs() == 0
}

type DayOfPeriod = Int where 0 <= it < 183
type SectionNumber = Int where 0 <= it < 3
const sections = [rail_abcd, rail_bc, bus_dx]

fn date_of(day: DayOfPeriod) -> Date { on("04-01").plus_days(day) else panic("it's in 2027") }

// The model leaves out passes that overlap and sections that nest, so they're tried here.
test "a plan never costs more than holding every pass, and buys only what's on sale in time" (
  settles: DayOfPeriod,
  moves: DayOfPeriod,
  old_legs: [SectionNumber; 2],
  new_leg: SectionNumber,
  held: [(SectionNumber, DayOfPeriod); 3],
) {
  period = Period { ..settled_on("04-01"), settles: date_of(settles) }
  var transfer = Transfer {
    ..transfer_on("04-01", old_legs.map(leg => sections[leg]), [sections[new_leg]]),
    moves: date_of(moves),
    passes: held.map(((leg, day)) => Pass {
      ..pass_for(sections[leg], "04-01", 3),
      starts: date_of(day),
    }),
  }

  distinct = Set.of(transfer.passes).keys()
  if distinct.size < held.size {
    expect resettle(period, transfer) fails RepeatedPass { .. }
    transfer.passes = distinct
  }

  plan = resettle(period, transfer)
  all_kept = transfer.passes.map(pass => Decision { pass, action: :keep })
  expect plan.adjustment()
    <= cover(rides_to_cover(period, transfer), all_kept, period.settles).adjustment()
  for pass in plan.purchases {
    expect period.settles <= pass.starts < period.renews
    expect pass.section.offers.any(
      offer => offer.months == pass.months and offer.price == pass.price
    )
  }
}

// Draws `count` passes for each of two operators, mostly for sections that share a leg. Prices go
// by the number of stops, so that choices often tie.
fn draw_transfer(edit rng: Rng, count: Size) -> Transfer {
  var transfer = Transfer { ..transfer_on("04-01", [], []), moves: date_of(rng.between(50, 182)) }
  for operator in rng.sample([rail, bus, tram], 2) {
    on_line = ["BC", "CD", "ABC", "DCB", "ABCD"].map(name => {
      fare = 80 * name.size
      line(operator, name, fare, [30 * fare, 86 * fare, 150 * fare])
    })

    transfer.old_route.legs.append(rng.sample(on_line, rng.between(1, 2)))
    if rng.chance(0.3) { transfer.new_route.legs.append(rng.sample(on_line, 1)) }
    choices = ["04-01", "05-10"].flat_map(starts => on_line.map(section => (section, starts)))
    for (section, starts) in rng.sample(choices, count) {
      transfer.passes.push(pass_for(section, starts, if rng.chance(0.7) { 6 } else { 3 }))
    }
  }

  transfer
}

test "the order of the held passes changes nothing but the order of the decisions" (seed: u32) {
  var rng = random.new(seed)
  period = Period { ..settled_on("04-01"), settles: date_of(rng.below(100)) }
  var transfer = draw_transfer(edit rng, rng.between(2, 4))
  plan = resettle(period, transfer)

  rng.shuffle(edit transfer.passes)
  shuffled = resettle(period, transfer)
  expect shuffled.new_costs() == plan.new_costs() and shuffled.refunds() == plan.refunds()
  expect shuffled.decisions.map(decision => decision.pass) == transfer.passes
  expect Set.of(shuffled.decisions) == Set.of(plan.decisions)
}

// The adjustment if each pass in turn gets its cheapest way out, while the later ones are held.
fn decided_in_order(period: Period, transfer: Transfer, order: [Size]) -> Int {
  legs = rides_to_cover(period, transfer)
  var decisions = transfer.passes.map(pass => Decision { pass, action: :keep })
  for at in order {
    if not still_serves(transfer.passes[at], transfer) {
      decisions[at].action = cheapest_way_out(period, legs, decisions, at)
    }
  }

  cover(legs, decisions, period.settles).adjustment()
}

test "with two passes for each operator, no order of deciding them is cheaper" (seed: u32) {
  var rng = random.new(seed)
  period = Period { ..settled_on("04-01"), settles: date_of(rng.below(100)) }
  transfer = draw_transfer(edit rng, 2)
  orders: List<List<Size>> = [[0, 1, 2, 3], [1, 0, 2, 3], [0, 1, 3, 2], [1, 0, 3, 2]]
  adjustment = resettle(period, transfer).adjustment()
  for order in orders {
    expect adjustment <= decided_in_order(period, transfer, order)
  }
}

// Passes of mixed terms that follow or overlap each other, on one line.
fn draw_run_of_passes(seed: u32) -> (Period, Transfer) {
  var rng = random.new(seed)
  var operator = rng.choice([rail, bus, tram, tram]) else panic("there are some")
  operator.exchange = ExchangeTerms { method: :ten_days, fee: rng.below(3_000), within_days: 7 }
  if rng.chance(0.3) {
    operator.counter = Frozen.of(Calendar { weekdays: [:wed, :sat] })
  }

  on_line = ["BC", "BC", "ABCD", "DE"].map(name => {
    fare = 80 * name.size
    line(operator, name, fare, [30 * fare, 86 * fare, rng.between(125, 160) * fare])
  })

  later = rng.sample(["05-01", "06-01", "06-15", "07-01", "08-01"], rng.between(1, 3))
  transfer = Transfer {
    ..transfer_on("04-01", [on_line[rng.below(3)]], rng.sample(on_line[2..], rng.below(2))),
    moves: date_of(rng.between(150, 182)),
    passes: [pass_for(on_line[rng.below(3)], "04-01", 3)] + later.map(
      starts => pass_for(on_line[rng.below(3)], starts, if rng.chance(0.8) { 1 } else { 3 })
    ),
  }

  (Period { ..settled_on("04-01"), settles: date_of(rng.below(10)) }, transfer)
}

// Says whether surrendering some pass on an earlier day, with nothing else changed, would refund
// more and leave every ride covered.
fn holds_useless_pass(period: Period, transfer: Transfer, plan: Plan) -> Bool {
  legs = rides_to_cover(period, transfer)
  for at, decision in plan.decisions {
    if decision.action is :keep { continue }
    for day in period.settles.through(period.renews) {
      if decision.action is :surrender(last, _) | :exchange(last, _, _) and day >= last { break }
      refund = refund_on(decision.pass, day)
      if refund <= decision.refund() or not decision.pass.section.operator.is_open_on(day) {
        continue
      }

      decisions = with_action(plan.decisions, at, :surrender(day, refund))
      sooner = PassesInHand { decisions, purchases: plan.purchases }
      is_covered = every position, leg in legs {
        leg.days.all(
          ride => sooner.covers(leg.section, ride) or plan.fares[position].days.has(ride)
        )
      }

      if is_covered { return true }
    }
  }

  false
}

// About one case in a hundred has a pass that another makes useless, so each run draws several.
test "nobody holds a pass that could go sooner for more, however many are held" (seeds: [u32; 4]) {
  set_time_limit(120s)
  for seed in seeds {
    (period, transfer) = draw_run_of_passes(seed)
    for may_exchange in [false, true] {
      expect not holds_useless_pass(period, transfer, resettle(period, transfer, may_exchange))
    }
  }
}
