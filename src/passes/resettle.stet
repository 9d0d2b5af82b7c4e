// Decides what one employee keeps, surrenders and buys.

pub module

part proofs/resettle

import time { Date }
import ./calendar { is_ascending }
import ./commute { Period, Rides, Transfer, is_to_cover, rides_to_cover }
import ./cover { cover, fares_ignore_order, is_put_to_use, with_fares }
import ./exchange { are_compatible, promised_by, qualifies }
import ./idle { cash_in_idle, is_not_idle, is_same_or_sooner, stays_needed, without_leftovers }
import ./pass { Pass, has_no_doubles }
import ./plan { Action, Decision, Plan, with_action }
import ./purchases { is_bought_for }
import ./reconsider { reconsider }
import ./refund { refund_on }
import ./refund_rules { exchange_refund_due, refund_due }
import ./slips {
  MoveOutsidePeriod, PassAfterPeriod, PassBeforePeriod, RepeatedPass, UnlikelyPrice,
  has_no_repeated_pass, is_acceptable, refuse_slips,
}
import ./tariff { runs_like }

// With `may_exchange`, a pass may be exchanged, and one that still serves may go if that's cheaper.
pub fn resettle(period: Period, transfer: Transfer, may_exchange: Bool = false) -> Plan
    fails MoveOutsidePeriod | PassAfterPeriod | RepeatedPass | UnlikelyPrice | PassBeforePeriod {
  claim succeeds == is_acceptable(period, transfer)

  // Every ride has a pass or else a single fare, and no other fare is paid.
  claim if succeeds {
    result.fares.size == transfer.legs().size and every leg, section in transfer.legs() {
      result.fares[leg].section == section and every day: Date {
        result.fares[leg].days.has(day)
          == (is_to_cover(period, transfer, day)
            and transfer.rides_on(leg, day)
            and not result.has_pass_for(section, day))
      }
    }
  }

  // No ride's fare is paid twice.
  claim if succeeds {
    every rides in result.fares { is_ascending(rides.days) }
  }

  // Each new pass can be bought at that price, and not in the past.
  claim if succeeds {
    every pass in result.purchases {
      pass.is_on_sale() and period.settles <= pass.starts < period.renews
    }
  }

  // Each is used on its first day, for a ride that no other pass covers, held or new. The ride is
  // over its own section, unless it's a new leg's pass that starts before the move.
  claim if succeeds {
    has_no_doubles(result.purchases) and every pass in result.purchases {
      any leg, section in transfer.legs() {
        transfer.rides_on(leg, pass.starts)
          and pass.covers(section, pass.starts)
          and (section == pass.section
            or pass.starts < transfer.moves and transfer.new_route.legs.has(pass.section))
          and (every other in result.purchases {
            other == pass or not other.covers(section, pass.starts)
          })
          and every decision in result.decisions { not decision.covers(section, pass.starts) }
      }
    }
  }

  // An exchange's new pass always starts with a ride over its own section.
  claim if succeeds {
    every decision in result.decisions {
      if decision.action is :exchange(_, _, pass) {
        any leg, section in transfer.legs() {
          section == pass.section and transfer.rides_on(leg, pass.starts)
        }
      }
    }
  }

  // Each held pass is dealt with once, in a way that its operator will honor.
  claim if succeeds {
    result.decisions.size == transfer.passes.size and every at, decision in result.decisions {
      decision.pass == transfer.passes[at] and is_honored(period, decision.pass, decision.action)
    }
  }

  // An exchange's refund is docked only with the option, and if the plan buys a pass that
  // qualifies.
  claim if succeeds {
    every decision in result.decisions {
      if decision.action is :exchange(day, _, new_pass) {
        may_exchange
          and result.purchases.has(new_pass)
          and qualifies(new_pass, decision.pass, day, transfer.new_route.legs)
      }
    }
  }

  // No new pass counts for two exchanges.
  claim if succeeds {
    every at, one in result.decisions {
      every other in result.decisions[..at] {
        if one.action is :exchange(_, _, a) and other.action is :exchange(_, _, b) { a != b }
      }
    }
  }

  // Nobody is docked twice for one pass, however it's written each time.
  claim if succeeds {
    every at, one in result.decisions {
      every other_at, other in result.decisions {
        if other_at != at and one.refund() > 0 and other.refund() > 0 {
          one.pass.starts != other.pass.starts
            or not one.pass.section.includes(other.pass.section)
            or not other.pass.section.includes(one.pass.section)
        }
      }
    }
  }

  // Nobody is docked more than twice what a pass of that term is on sale for.
  claim if succeeds {
    every decision in result.decisions {
      every offer in decision.pass.section.offers {
        if offer.months == decision.pass.months { decision.refund() <= 2 * offer.price }
      }
    }
  }

  // No plan rests on a pass from some other period: each is good on some day of this one.
  claim if succeeds {
    every pass in transfer.passes {
      any day: Date {
        period.starts <= day < period.renews and pass.is_valid_on(day)
      }
    }
  }

  // Nobody is told to hand in a pass before the advance has begun.
  claim if succeeds {
    every decision in result.decisions {
      if decision.action is :surrender(day, _) | :exchange(day, _, _) { day >= period.starts }
    }
  }

  // Nobody is sent to a shut counter to hand a pass in.
  claim if succeeds {
    every decision in result.decisions {
      if decision.action is :surrender(day, _) | :exchange(day, _, _) {
        decision.pass.section.operator.is_open_on(day)
      }
    }
  }

  // Each new pass has an open day to be bought on, that's neither past nor after it starts.
  claim if succeeds {
    every pass in result.purchases {
      pass.section.operator.opens_between(period.settles, pass.starts)
    }
  }

  // No pass is given up that the new route could use after the renewal, or without the option, on
  // any day.
  claim if succeeds {
    every decision in result.decisions {
      every leg in transfer.new_route.legs {
        every day: Date {
          if day >= transfer.moves and decision.pass.covers(leg, day) {
            decision.action is :keep
              or may_exchange and day < period.renews and decision.refund() > 0
          }
        }
      }
    }
  }

  // And none is kept unless it's good for a leg of the new route, on some day from the move.
  claim if succeeds {
    every decision in result.decisions {
      if decision.action is :keep {
        not decision.pass.has_expired_by(transfer.moves)
          and any leg in transfer.new_route.legs { decision.pass.section.includes(leg) }
      }
    }
  }

  // Nobody is told to hold a pass that isn't kept, if surrendering it sooner would refund more and
  // leave every ride covered. So on each day that would bring more, it has a ride still to come.
  claim if succeeds {
    every decision in result.decisions {
      every sooner: Date {
        if decision.action is not :keep and would_refund_more(period, decision, sooner) {
          is_needed_after(period, transfer, result, decision, sooner)
        }
      }
    }
  }

  refuse_slips(period, transfer)
  legs = rides_to_cover(period, transfer)
  decided = decide(period, transfer, legs, may_exchange)
  plan = as_listed(legs, decided, transfer.passes)
  proof stays_needed(period, legs, decided, plan)
  proof needed_for_commute(period, transfer, legs, plan)
  plan
}

// A new pass is bought at an exchange, on its first day, or by the day that the plan gives. The
// counter is open then, and the day isn't past.
pub proof fn is_bought_at_open_counter(period: Period, transfer: Transfer, may_exchange: Bool) {
  claim if resettle(period, transfer, may_exchange) returns plan {
    every pass in plan.purchases {
      visit = plan.buy_by(pass) else pass.starts
      plan.exchanged_for(pass) is not none
        or period.settles <= visit <= pass.starts and pass.section.operator.is_open_on(visit)
    }
  }
}

// The option never raises anyone's adjustment, and changes no plan unless it saves something.
pub proof fn option_never_costs_more(period: Period, transfer: Transfer) {
  claim if resettle(period, transfer, true) returns plan
      and resettle(period, transfer, false) returns usual {
    plan.adjustment() < usual.adjustment() or plan == usual
  }
}

// The order in which the passes are listed never changes the pay, or whether the run is refused.
pub proof fn order_is_ignored(period: Period, one: Transfer, other: Transfer, may_exchange: Bool) {
  require other == Transfer { ..one, passes: other.passes },
    is_permutation(one.passes, other.passes)
  claim is_acceptable(period, one) == is_acceptable(period, other) by {
    permutation_has_same_items(one.passes, other.passes)
    permutation_all_pairs(
      one.passes,
      other.passes,
      (a, b) => a.starts != b.starts or not runs_like(a.section, b.section),
    )
  }

  claim if resettle(period, one, may_exchange) returns a
      and resettle(period, other, may_exchange) returns b {
    a.new_costs() == b.new_costs() and a.refunds() == b.refunds()
  } by {
    legs = rides_to_cover(period, one)
    one_deciding_order(one.passes, other.passes)
    same_decisions(period, one, other, legs, may_exchange)
    listing_is_ignored(legs, decide(period, one, legs, may_exchange), one.passes, other.passes)
  }
}

// A pass is handed in at an open counter, neither in the past nor too late, and brings just the
// refund that's due that day.
pub spec fn is_honored(period: Period, pass: Pass, action: Action) -> Bool {
  match action {
    :keep | :let_expire => true
    :surrender(day, refund) => day >= period.settles
      and pass.section.operator.is_open_on(day)
      and not pass.has_expired_by(day)
      and 0 < refund <= pass.price - pass.section.operator.refund.fee
      and refund == refund_due(pass, day)
    :exchange(day, refund, _) => day >= period.settles
      and pass.section.operator.is_open_on(day)
      and not pass.has_expired_by(day)
      and pass.section.operator.exchange is some(terms)
      and 0 < refund <= pass.price - terms.fee
      and refund == exchange_refund_due(pass, day)
  }
}

// The pass could be surrendered on that day, before it's handed in, and for more.
pub spec fn would_refund_more(period: Period, decision: Decision, sooner: Date) -> Bool {
  sooner >= period.settles
    and decision.pass.section.operator.is_open_on(sooner)
    and (if decision.action is :surrender(day, _) | :exchange(day, _, _) { sooner < day })
    and refund_due(decision.pass, sooner) > decision.refund()
}

// The commute has a later ride that only this held pass covers.
pub spec fn is_needed_after(
  period: Period,
  transfer: Transfer,
  plan: Plan,
  decision: Decision,
  sooner: Date,
) -> Bool {
  any leg, section in transfer.legs() {
    any day: Date {
      day > sooner
        and is_to_cover(period, transfer, day)
        and transfer.rides_on(leg, day)
        and plan.depends_on(decision, section, day)
    }
  }
}

fn still_serves(pass: Pass, transfer: Transfer) -> Bool {
  not pass.has_expired_by(transfer.moves)
    and transfer.new_route.legs.any(leg => pass.section.includes(leg))
}

// Returns a plan whose decisions are in an order of their own, whatever order the passes are listed
// in.
fn decide(period: Period, transfer: Transfer, legs: [Rides], may_exchange: Bool) -> Plan {
  claim is_sound(period, legs, result)
  claim every decision in result.decisions {
    is_open(period, transfer, legs, may_exchange, decision)
  }

  usual = plan_for(period, legs, decide_by_operator(period, legs, undecided(transfer)))
  if not may_exchange { return usual }

  revised =
    plan_for(period, legs, reconsider(period, transfer.new_route.legs, legs, usual.decisions))
  saves = as_listed(legs, revised, transfer.passes).adjustment()
    < as_listed(legs, usual, transfer.passes).adjustment()
  if saves { revised } else { usual }
}

// Says whether the rules allow a decision, leaving the other passes aside.
spec fn is_open(
  period: Period,
  transfer: Transfer,
  legs: [Rides],
  may_exchange: Bool,
  decision: Decision,
) -> Bool {
  Decision { pass, action } = decision
  serves = still_serves(pass, transfer)
  may_go = not serves or may_exchange and not pass.is_valid_on(period.renews)
  is_honored(period, pass, action) and match action {
    :keep => serves
    :let_expire => not serves
    :surrender(_, _) => may_go
    :exchange(day, _, new_pass) => may_exchange
      and may_go
      and qualifies(new_pass, pass, day, transfer.new_route.legs)
      and is_bought_for(legs, period.settles, new_pass)
  }
}

// Chooses what to buy, and then gives up whatever that leaves with no use.
fn plan_for(period: Period, legs: [Rides], decided: [Decision]) -> Plan {
  proved require are_compatible(decided) and every decision in decided {
    if decision.action is :exchange(_, _, pass) { is_bought_for(legs, period.settles, pass) }
  }

  claim is_sound(period, legs, result)
  claim result.decisions.size == decided.size
    and every at, decision in result.decisions { is_same_or_sooner(period, decided[at], decision) }

  promised = promised_by(decided)
  covered = cover(legs, decided, period.settles, promised)
  cashed = cash_in_idle(period, legs, covered)
  prove are_compatible(cashed.decisions)
  prove every pass in cashed.purchases { is_put_to_use(legs, period.settles, cashed, pass) }

  spec before = cashed
  plan = without_leftovers(legs, cashed, promised)
  proof stays_needed(period, legs, before, plan)
  prove every pass in plan.purchases { is_put_to_use(legs, period.settles, plan, pass) }
  prove every decision in plan.decisions {
    if decision.action is :exchange(_, _, pass) { plan.purchases.has(pass) }
  }

  plan
}

// Every pass, held or new, has its use, and every exchange has a new pass of its own.
spec fn is_sound(period: Period, legs: [Rides], plan: Plan) -> Bool {
  are_compatible(plan.decisions)
    and has_no_doubles(plan.purchases)
    and (every pass in plan.purchases { is_put_to_use(legs, period.settles, plan, pass) })
    and every decision in plan.decisions {
      is_not_idle(period, legs, plan, decision)
        and if decision.action is :exchange(_, _, pass) { plan.purchases.has(pass) }
    }
}

// The fares are worked out again, so that the claims about them needn't rest on any earlier step.
fn as_listed(legs: [Rides], plan: Plan, passes: [Pass]) -> Plan {
  with_fares(legs, in_listed_order(plan.decisions, passes), plan.purchases)
}

fn in_listed_order(decided: [Decision], passes: [Pass]) -> List<Decision> {
  claim result == passes.map(pass => decision_in(decided, pass))
  claim every at, decision in result { decision.pass == passes[at] and decided.has(decision) }

  passes.map(pass => {
    decided.first_where(decision => decision.pass == pass) else panic("every pass was decided")
  })
}

// No pass is surrendered yet.
fn undecided(transfer: Transfer) -> List<Decision> {
  in_deciding_order(transfer.passes).map(pass => Decision {
    pass,
    action: if still_serves(pass, transfer) { :keep } else { :let_expire },
  })
}

fn decide_by_operator(period: Period, legs: [Rides], held: [Decision]) -> List<Decision> {
  claim every decision in result {
    any first in held { follows_from(period, first, decision) }
  }

  held
    .chunks_by(decision => decision.pass.section.operator.name[..])
    .flat_map(group => decide_for_operator(period, legs, group))
}

fn in_deciding_order(passes: [Pass]) -> List<Pass> {
  claim is_permutation(result, passes)
  claim result.sorted((a, b) => turn_of(a) < turn_of(b))

  passes.sorted_by(pass => turn_of(pass))
}

// Each operator's passes come together, with the dearest first. Two can't tie unless one is a
// repeat.
fn turn_of(pass: Pass) -> (Text, Int, Date, List<Text>) {
  (pass.section.operator.name, -pass.price, pass.starts, pass.section.stops)
}

// A pass that's decided first can go early and leave its rides to a later one, so this tries the
// order both ways. For two passes, that's every order.
fn decide_for_operator(period: Period, legs: [Rides], held: [Decision]) -> List<Decision> {
  claim every decision in result {
    any first in held { follows_from(period, first, decision) }
  }

  // Other operators' legs cost the same whatever becomes of these passes.
  affected = legs.filter(leg => leg.section.operator.name == held[0].pass.section.operator.name)
  forward = decide_in_turn(period, affected, held)
  if not affected.any(leg => is_contested(leg, held)) { return forward }

  backward = decide_in_turn(period, affected, held.reversed())
  if rank(period, affected, backward) < rank(period, affected, forward) {
    backward
  } else {
    forward
  }
}

// The order can only matter if two passes that may go are good for one leg.
fn is_contested(leg: Rides, held: [Decision]) -> Bool {
  held.count(
    decision => decision.action is not :keep and decision.pass.section.includes(leg.section)
  ) > 1
}

// Lower is better. At the same adjustment, it's better to have less to buy in place of the passes.
fn rank(period: Period, legs: [Rides], decisions: [Decision]) -> (Int, Int) {
  plan = cover(legs, decisions, period.settles)
  (plan.adjustment(), plan.new_costs())
}

// Takes the passes that aren't kept one at a time, so each choice allows for the ones before it.
fn decide_in_turn(period: Period, legs: [Rides], held: [Decision]) -> List<Decision> {
  claim result.size == held.size
  claim every at, decision in result { follows_from(period, held[at], decision) }

  var decisions = copy held
  for at, decision in held {
    if decision.action is not :keep {
      decisions[at].action = cheapest_way_out(period, legs, decisions, at)
    }
  }

  decisions
}

// The pass is still kept or still goes, in a way that its operator will honor.
spec fn follows_from(period: Period, first: Decision, last: Decision) -> Bool {
  last.pass == first.pass
    and (last.action is :keep) == (first.action is :keep)
    and last.action is not :exchange(_, _, _)
    and is_honored(period, last.pass, last.action)
}

// Chooses when to surrender the pass at `at`, by pricing these legs for each day. An early
// surrender wins only if the larger refund more than pays for what replaces the pass.
fn cheapest_way_out(period: Period, legs: [Rides], decisions: [Decision], at: Size) -> Action {
  require at < decisions.size
  claim result is :let_expire | :surrender(_, _) and is_honored(period, decisions[at].pass, result)

  pass = decisions[at].pass
  var best = Action.let_expire
  var lowest = adjustment_with(period, legs, decisions, at, best), later_refund = 0
  tries_every_ride = covers_repriced_leg(pass, legs)
  for day in reverse days_to_surrender(pass, legs, period.settles) {
    invariant later_refund >= 0
      and best is :let_expire | :surrender(_, _)
      and is_honored(period, pass, best)

    // With no more refund, the pass can be held for longer at no cost.
    refund = refund_on(pass, day)
    if not (refund > later_refund or tries_every_ride and refund > 0) { continue }
    later_refund = refund

    action = Action.surrender(day, refund)
    adjustment = adjustment_with(period, legs, decisions, at, action)
    if adjustment < lowest {
      best = action
      lowest = adjustment
    }
  }

  best
}

// If so, it may pay to give up a ride for no more refund, since a pass that's bought for it has the
// old leg's price, and is good for the new leg too.
fn covers_repriced_leg(pass: Pass, legs: [Rides]) -> Bool {
  legs.any(leg => {
    not leg.is_new_leg and pass.section.includes(leg.section) and legs.any(new => {
      new.is_new_leg
        and new.section.offers != leg.section.offers
        and new.section.is_same_stretch(leg.section)
    })
  })
}

// Refunds only shrink, so the best day is the first open one from `first`, or from a day on which
// the pass is used. Lists those in order, each once.
internal fn days_to_surrender(pass: Pass, legs: [Rides], first: Date) -> List<Date> {
  claim every day in result { day >= first and pass.section.operator.is_open_on(day) }

  var wanted: List<Date> = [first]
  for leg in legs {
    wanted.append(leg.days.filter(day => day > first and pass.covers(leg.section, day)))
  }

  wanted.sort()
  prove every day in wanted { day >= first }

  var days = List<Date>()
  for day in wanted {
    if days.last() is some(last) and day <= last { continue }
    open_day = pass.section.operator.next_open_day(day) else break
    days.push(open_day)
  }

  days
}

fn adjustment_with(
  period: Period,
  legs: [Rides],
  decisions: [Decision],
  at: Size,
  action: Action,
) -> Int {
  cover(legs, with_action(decisions, at, action), period.settles).adjustment()
}
