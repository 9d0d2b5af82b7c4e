import random { Rng }
import time { Date }
import ./calendar { Calendar, Weekday }
import ./commute { Route, Transfer, rides_to_cover }
import ./cover { cover }
import ./pass { Pass }
import ./refund { exchange_refund_on, refund_on }
import ./plan { Plan }
import ./resettle { resettle }
import ./samples {
  actions, bus_dx, line, on, pass_for, rail, rail_abcd, rail_bc, rail_de, settled_on, shut_on,
  transfer_on, with_counter,
}
import ./tariff { ExchangeTerms, Offer, Operator, RefundMethod, RefundTerms }

fn plan_for(transfer: Transfer) -> Plan {
  resettle(settled_on("05-24"), transfer, may_exchange: true)
}

test "a pass for a much longer ride is surrendered, and new passes replace it" {
  plan = plan_for(transfer_on("06-01", [rail_abcd], [rail_bc]))
  expect actions(plan) == [:surrender(on("05-31"), 27_780)]
  expect plan.purchases == [pass_for(rail_bc, "06-01", 1), pass_for(rail_bc, "07-01", 3)]
  expect plan.adjustment() == 23_100 - 27_780
}

test "a pass that serves is surrendered to save one yen, and kept at the same cost" {
  (price, action) = each((19_279, Action.surrender(on("06-30"), 19_280)), (19_280, Action.keep))
  shorter = line(rail, "BC", 200, [7_000, price, 34_000])
  expect actions(plan_for(transfer_on("07-01", [rail_abcd], [shorter]))) == [action]
}

test "a pass that serves is kept if it's good on the renewal date" {
  var transfer = transfer_on("06-01", [rail_abcd], [rail_bc])
  transfer.passes[0].starts = on("04-02")
  expect actions(plan_for(transfer)) == [:keep]
}

test "of two passes that serve one leg, the one that refunds more goes" {
  plan = plan_for(transfer_on("06-01", [rail_bc, rail_abcd], [rail_bc]))
  expect actions(plan) == [:keep, :surrender(on("05-31"), 27_780)] and plan.new_costs() == 0
}

const ten_days = ExchangeTerms { method: :ten_days, fee: 220, within_days: 7 }

// The same transfer, with these terms for each held pass.
fn on_terms(terms: ExchangeTerms, take transfer: Transfer) -> Transfer {
  for edit pass in transfer.passes { pass.section.operator.exchange = terms }
  transfer
}

test "a new pass that's dearer than fares is bought if the refund makes up for it" {
  plan = plan_for(on_terms(ten_days, transfer_on("09-13", [rail_abcd], [rail_de])))
  expect actions(plan) == [:exchange(on("09-10"), 5_060, pass_for(rail_de, "09-13", 1))]
  expect plan.new_costs() == 7_000 and 7_000 > 14 * 480
}

test "at the same cost, a surrender beats an exchange" {
  terms = ExchangeTerms { method: :months, fee: each(219, 220), within_days: 7 }
  plan = plan_for(on_terms(terms, transfer_on("07-01", [rail_abcd], [rail_de])))
  expect (actions(plan)[0] is :exchange(_, _, _)) == (terms.fee == 219)
}

test "a pass isn't exchanged for one over its own stops, or another operator's" {
  backward = line(rail, "DCBA", 330, [10_000, 20_000, 48_000])
  plan = plan_for(on_terms(ten_days, transfer_on("07-01", [rail_abcd], [each(backward, bus_dx)])))
  expect actions(plan)[0] is :keep | :surrender(_, _)
}

test "an exchange's new pass may start before the move, but only for a leg of the new route" {
  var transfer = on_terms(
    ten_days,
    transfer_on("09-01", [rail_abcd], [line(rail, "ED", 240, [7_000, 20_000, 34_000])]),
  )
  transfer.old_route.legs = [rail_de]
  expect actions(plan_for(transfer))
    == [:exchange(on("05-24"), 31_760, pass_for(rail_de, "05-31", 1))]

  transfer.new_route.legs = []
  expect actions(plan_for(transfer)) == [:surrender(on("05-24"), 27_780)]
}

test "an exchange waits until it's in time for the new pass, and no longer" {
  var transfer = on_terms(ten_days, transfer_on("07-01", [rail_abcd], [rail_de]))
  transfer.old_route.legs = []
  expect actions(plan_for(transfer)) == [:surrender(on("05-24"), 27_780)]

  transfer.moves = on("06-04")
  expect actions(plan_for(transfer))
    == [:exchange(on("05-28"), 31_760, pass_for(rail_de, "06-04", 1))]
}

test "an exchange waits for the counter too, and isn't made if it's shut on each day in time" {
  var transfer = on_terms(
    ExchangeTerms { ..ten_days, within_days: 2 },
    transfer_on("06-04", [rail_abcd], [rail_de]),
  )
  transfer.old_route.legs = []
  expect actions(plan_for(with_counter(shut_on(["06-02"]), transfer)))[0]
      is :exchange(day, 29_090, _)
    and day == on("06-03")

  counter = Calendar { weekdays: [], extra_days: [on("05-25")] }
  expect actions(plan_for(with_counter(counter, transfer))) == [:surrender(on("05-25"), 27_780)]
}

// The command gives all of an operator's sections one counter, but a caller of the library needn't.
test "an exchange is on a day when the new pass's counter is open too" {
  var transfer = on_terms(ten_days, transfer_on("06-04", [rail_abcd], [rail_de]))
  transfer.old_route.legs = []
  transfer.new_route.legs[0].operator.counter = Frozen.of(shut_on(["05-28"]))
  expect actions(plan_for(transfer))
    == [:exchange(on("05-31"), 31_760, pass_for(transfer.new_route.legs[0], "06-04", 1))]
}

test "of the new passes that would be bought anyway, the first counts for the exchange" {
  terms = ExchangeTerms { ..ten_days, within_days: 31 }
  plan = plan_for(on_terms(terms, transfer_on("06-01", [rail_abcd], [rail_de])))
  expect plan.purchases == [pass_for(rail_de, "06-01", 1), pass_for(rail_de, "07-01", 3)]
  expect actions(plan) == [:exchange(on("05-31"), 31_760, plan.purchases[0])]
}

test "two passes are both exchanged if there's a new pass for each" {
  rail_fg = line(rail, "FG", 240, [7_000, 20_000, 34_000])
  rail_xy = line(rail, "XY", 200, [6_000, 17_100, 28_800])
  plan =
    plan_for(on_terms(ten_days, transfer_on("07-01", [rail_xy, rail_abcd], [rail_de, rail_fg])))
  expect actions(plan) == [
    :exchange(on("06-30"), 14_180, pass_for(rail_fg, "07-01", 3)),
    :exchange(on("06-30"), 23_750, pass_for(rail_de, "07-01", 3)),
  ]
}

fn draw_day(edit rng: Rng, first: Str, last: Str) -> Date {
  rng.choice(on(first).through(on(last))) else panic("they're in order")
}

// One operator's sections, which lie inside each other or share their stops, at uneven prices.
fn draw_sections(edit rng: Rng) -> List<Section> {
  methods = rng.sample(RefundMethod.all, 3)
  operator = Operator {
    name: "Rail",
    refund: RefundTerms { method: methods[0], fee: 100 * rng.below(20) },
    exchange: ExchangeTerms {
      method: methods[rng.below(2)],
      fee: 100 * rng.below(3),
      within_days: if rng.chance(0.2) { 31 } else { rng.between(1, 9) },
    },
  }

  ["ABCD", "DCBA", "ABC", "BC", "CB", "CD", "XY"].map(name => {
    var section = line(operator, name, 50 * name.size + 10 * rng.below(9), [0, 0, 0])
    section.offers = rng.sample([1, 2, 3], rng.between(1, 2))
      .map(months => Offer { months, price: months * section.fare * rng.between(12, 34) })

    section
  })
}

// The period is short, so that every choice can be tried.
fn draw_case(seed: u32, passes: Size) -> (Period, Transfer) {
  var rng = random.new(seed)
  sections = draw_sections(edit rng)
  transfer = Transfer {
    employee: "E1",
    moves: draw_day(edit rng, "07-20", "09-20"),
    old_route: Route { legs: rng.sample(sections, rng.between(1, 2)) },
    new_route: Route {
      legs: rng.sample(sections, rng.between(1, 3)),
      calendar: if rng.chance(0.7) { Calendar {} } else { Calendar { weekdays: [:tue, :sat] } },
    },
    passes: rng.sample(["04-01", "05-01", "07-01", "07-13", "08-20"], passes).map(starts => {
      section = sections[rng.below(sections.size)]
      Pass { section, starts: on(starts), months: 6, price: 6 * section.fare * rng.between(18, 40) }
    }),
  }

  (Period { ..settled_on("04-01"), settles: draw_day(edit rng, "07-20", "08-20") }, transfer)
}

// Lists all that README.md allows for a pass, on every calendar day, whatever it would cost.
fn every_action(period: Period, transfer: Transfer, pass: Pass) -> List<Action> {
  var found: List<Action> = [:keep]
  new_legs = transfer.new_route.legs
  if pass.is_valid_on(period.renews) and new_legs.any(leg => pass.section.includes(leg)) {
    return found
  }

  within_days = pass.section.operator.exchange?.within_days else 0
  legs = rides_to_cover(period, transfer).filter(leg => {
    new_legs.any(new_leg => new_leg.is_same_stretch(leg.section))
      and not leg.section.is_same_stretch(pass.section)
  })

  // No pass that's drawn lasts for five months after the renewal.
  for day in period.settles.through(period.renews.plus_months(5) else panic("it's in 2028")) {
    if not pass.section.operator.is_open_on(day) { continue }
    if refund_on(pass, day) > 0 { found.push(:surrender(day, refund_on(pass, day))) }

    refund = exchange_refund_on(pass, day)
    for leg in legs {
      for starts in leg.days {
        if refund == 0 or not (1 <= time.days_between(day, starts) <= within_days) { continue }
        for Offer { months, price } in leg.section.offers {
          found.push(:exchange(day, refund, Pass { section: leg.section, starts, months, price }))
        }
      }
    }
  }

  found
}

// Tries every action for the pass at `at`, and returns the best adjustment, with its least effort.
fn best_of_all(period: Period, transfer: Transfer, decisions: [Decision], at: Size) -> (Int, Int)? {
  legs = rides_to_cover(period, transfer)
  outcomes = every_action(period, transfer, decisions[at].pass).filter_map(action => {
    changed = with_action(decisions, at, action)
    if not has_no_clash(changed) { return none }
    (cover(legs, changed, period.settles, promised_by(changed)).adjustment(), effort(action))
  })

  outcomes.min()
}

// A pass that goes sooner leaves the purchases as they were. Where legs overlap, those may be
// better than any that the search would make, and only then does the plan come to less.
fn expect_best_action(period: Period, transfer: Transfer) {
  plan = resettle(period, transfer, may_exchange: true)
  best = best_of_all(period, transfer, plan.decisions, 0) else panic("keeping it is one action")
  legs = rides_to_cover(period, transfer)
  if plan == cover(legs, plan.decisions, period.settles, promised_by(plan.decisions)) {
    expect best == (plan.adjustment(), effort(plan.decisions[0].action))
  } else {
    expect plan.decisions[0].action is :surrender(_, _) and plan.adjustment() < best.0
  }
}

test "with one held pass, no action, day or new pass is better, however the legs overlap" (
  seed: u32,
) {
  set_time_limit(120s)
  (period, transfer) = draw_case(seed, 1)
  expect_best_action(period, transfer)
}

// The usual purchases would pay fares over DCBA from September 9, as those cost no more than its
// pass, and so would need a pass for CD too. The exchange finds that DCBA's pass is the better buy.
test "an exchange becomes a sooner surrender if that refunds more, and its pass may still be bought" {
  operator = Operator {
    name: "Rail",
    refund: RefundTerms { method: :months, fee: 600 },
    exchange: ExchangeTerms { method: :months, fee: 200, within_days: 3 },
  }

  outer = line(operator, "DCBA", 280, [8_960, 27_720, 60_000])
  inner = line(operator, "CD", 130, [1_950, 7_410, 20_000])
  pass = pass_for(line(operator, "CB", 100, [3_300, 4_800, 21_600]), "05-01", 6)
  period = settled_on("08-08")
  transfer = Transfer { ..transfer_on("08-09", [outer], [outer, inner]), passes: [pass] }

  legs = rides_to_cover(period, transfer)
  held = [Decision { pass, action: :let_expire }]
  new_pass = pass_for(outer, "09-09", 1)
  expect reconsider(period, transfer.new_route.legs, legs, held)[0].action
    == :exchange(on("09-06"), 11_800, new_pass)

  plan = resettle(period, transfer, may_exchange: true)
  expect actions(plan) == [:surrender(on("08-08"), 12_900)]
  expect plan.purchases == [pass_for(outer, "08-09", 1), new_pass]
  expect_best_action(period, transfer)
}

// If no leg is marked as new, no pass can start early.
test "passes start early only if that saves money, however the legs overlap" (seed: u32) {
  (period, transfer) = draw_case(seed, 1)
  legs = rides_to_cover(period, transfer)
  unmarked = legs.map(leg => Rides { ..leg, is_new_leg: false })
  decisions = resettle(period, transfer, each(false, true)).decisions
  plan = cover(legs, decisions, period.settles, promised_by(decisions))
  on_time = cover(unmarked, decisions, period.settles, promised_by(decisions))
  expect plan.new_costs() < on_time.new_costs() or plan.purchases == on_time.purchases
}

test "with several held passes, none is given up that's as cheap to hold" (seed: u32) {
  (period, transfer) = draw_case(seed, 3)
  legs = rides_to_cover(period, transfer)
  plan = resettle(period, transfer, may_exchange: true)
  if plan == resettle(period, transfer) { return }

  for at, decision in plan.decisions {
    held = with_action(plan.decisions, at, :keep)
    if decision.refund() > 0 and has_no_clash(held) {
      expect cover(legs, held, period.settles, promised_by(held)).adjustment() > plan.adjustment()
    }
  }
}

// Drops each leg that overlaps one before it, other than a second ride over the same section.
fn without_overlaps(take transfer: Transfer) -> Transfer {
  legs = transfer.old_route.legs + transfer.new_route.legs
  var apart = List<Section>()
  for leg in legs {
    if not apart.any(other => other.includes(leg) or leg.includes(other)) { apart.push(leg) }
  }

  transfer.old_route.legs.retain(leg => apart.has(leg))
  transfer.new_route.legs.retain(leg => apart.has(leg))
  transfer
}

test "with several passes and no legs that overlap, no change to one is cheaper" (seed: u32) {
  set_time_limit(120s)
  (period, drawn) = draw_case(seed, 3)
  transfer = without_overlaps(drawn)
  plan = resettle(period, transfer, may_exchange: true)
  expect best_of_all(period, transfer, plan.decisions, Int(seed) % 3).map(best => best.0)
    == plan.adjustment()
}

test "no action comes to less than its quote" (seed: u32) {
  set_time_limit(120s)
  (period, transfer) = draw_case(seed, 2)
  decisions = resettle(period, transfer, may_exchange: true).decisions
  var outlook =
    outlook_for(period, transfer.new_route.legs, rides_to_cover(period, transfer), decisions, 0)
  outlook.is_only_pass = true
  for quote in outlook.quotes(:keep, Int.max_value()) {
    expect quote.at_least <= outlook.plan_with(quote.action).adjustment()
  }
}

test "the option saves something or changes nothing, in any order of passes and legs" (seed: u32) {
  (period, transfer) = draw_case(seed, 3)
  usual = resettle(period, transfer)
  plan = resettle(period, transfer, may_exchange: true)
  expect plan.adjustment() < usual.adjustment() or plan == usual

  var reordered = copy transfer
  reordered.passes.reverse()
  reordered.old_route.legs.reverse()
  reordered.new_route.legs.reverse()
  other = resettle(period, reordered, may_exchange: true)
  expect other.decisions == plan.decisions.reversed() and other.purchases == plan.purchases
}

test "the drawn cases reach every action, and two exchanges in one plan" {
  plans = List.filled_by(60, seed => {
    (period, transfer) = draw_case(u32(seed), 3)
    actions(resettle(period, transfer, may_exchange: true)).map(action => effort(action))
  })

  expect plans.any(efforts => efforts.has(0) and efforts.has(1))
  expect plans.any(efforts => efforts.count(each_one => each_one == 2) == 2)
}

// The same case, with a counter that's open on anything from no weekday to all of them.
fn draw_counter_case(seed: u32, passes: Size) -> (Period, Transfer) {
  (period, transfer) = draw_case(seed, passes)
  var rng = random.new(~seed)
  counter = Calendar {
    weekdays: rng.sample(Weekday.all, rng.below(8)),
    holidays: List.filled_by(rng.below(30), _ => draw_day(edit rng, "07-20", "10-10")),
    extra_days: List.filled_by(rng.below(6), _ => draw_day(edit rng, "07-10", "10-10")),
  }

  (period, with_counter(counter, transfer))
}

test "with a counter and one held pass, no action, open day or new pass is better" (seed: u32) {
  set_time_limit(120s)
  (period, transfer) = draw_counter_case(seed, 1)
  expect_best_action(period, transfer)
}

test "with a counter, several passes and no legs that overlap, no change to one is cheaper" (
  seed: u32,
) {
  set_time_limit(120s)
  (period, drawn) = draw_counter_case(seed, 3)
  transfer = without_overlaps(drawn)
  plan = resettle(period, transfer, may_exchange: true)
  expect best_of_all(period, transfer, plan.decisions, Int(seed) % 3).map(best => best.0)
    == plan.adjustment()
}
