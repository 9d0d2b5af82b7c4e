// Cashes in held passes as soon as the finished plan has no use for them. Each is decided in its
// own turn, and what's bought or held in the end may cover rides that it was being held for.

import time { Date }
import ./action_rules { is_honored, would_refund_more }
import ./commute { Period, Rides }
import ./cover { with_fares }
import ./pass { Pass, has_no_doubles }
import ./plan { Action, Decision, PassesInHand, Plan }
import ./refund { refund_on }
import ./refund_rules { refund_due, refunds_only_shrink }
import ./surrender_days { days_to_surrender }

// Nothing else changes, so no ride loses its cover. One round is enough, since a pass that goes
// sooner can only leave the others more needed.
internal fn cash_in_idle(period: Period, legs: [Rides], take plan: Plan) -> Plan {
  claim result.purchases == old plan.purchases
  claim result.decisions.size == old plan.decisions.size
  claim every at, decision in result.decisions {
    is_same_or_sooner(period, (old plan).decisions[at], decision)
  }

  claim every decision in result.decisions { is_not_idle(period, legs, result, decision) }

  for at in 0..plan.decisions.size {
    invariant plan.purchases == old plan.purchases
      and plan.decisions.size == old plan.decisions.size
    invariant every position, decision in plan.decisions {
      if position < at {
        is_same_or_sooner(period, (old plan).decisions[position], decision)
          and is_not_idle(period, legs, plan, decision)
      } else {
        decision == (old plan).decisions[position]
      }
    }

    plan.decisions[at].action = soonest_action(period, legs, plan, plan.decisions[at])
  }

  plan
}

// If an exchange has become a surrender, the pass that was promised for it has to pay its own way.
internal fn without_leftovers(legs: [Rides], take plan: Plan, promised: [Pass]) -> Plan {
  claim result.decisions == old plan.decisions
  claim if has_no_doubles(old plan.purchases) { has_no_doubles(result.purchases) }
  claim every pass in result.purchases { (old plan).purchases.has(pass) }
  claim every pass in (old plan).purchases {
    if result.exchanged_for(pass) is not none { result.purchases.has(pass) }
  }

  for pass in promised {
    if plan.exchanged_for(pass) is not none { continue }
    without = with_fares(legs, plan.decisions, plan.purchases.filter(other => other != pass))
    if without.new_costs() <= plan.new_costs() { plan = without }
  }

  plan
}

// Returns a surrender that refunds more and gives up no ride, or else what's been decided.
fn soonest_action(period: Period, legs: [Rides], plan: Plan, decision: Decision) -> Action {
  spec changed = Decision { ..decision, action: result }
  claim is_same_or_sooner(period, decision, changed)
  claim is_not_idle(period, legs, plan, changed)

  Decision { pass, action } = decision
  if action is :keep { return action }

  first = max(last_ride_on(legs, plan, decision) else period.settles, period.settles)
  soonest = pass.section.operator.next_open_day(first) else return action
  refund = refund_on(pass, soonest)
  prove every day: Date {
    if day >= soonest { refund_due(pass, day) <= refund }
  } by {
    refunds_only_shrink(pass, soonest, day)
  }

  if refund <= decision.refund() or not is_held_past(action, soonest) { return action }

  // As for any surrender, the pass is held for the rides that cost none of that refund.
  var last = soonest
  for day in days_to_surrender(pass, legs, soonest) {
    invariant last >= soonest and is_held_past(action, last)
    invariant is_honored(period, pass, :surrender(last, refund))

    if refund_on(pass, day) != refund or not is_held_past(action, day) { break }
    last = day
  }

  :surrender(last, refund)
}

fn is_held_past(action: Action, day: Date) -> Bool {
  if action is :surrender(last, _) | :exchange(last, _, _) { day < last } else { true }
}

// Returns the day of the last ride that only this pass covers.
fn last_ride_on(legs: [Rides], plan: Plan, decision: Decision) -> Date? {
  claim if result is some(day) {
    any leg in legs {
      leg.days.has(day) and plan.depends_on(decision, leg.section, day)
    }
  }

  other_decisions = plan.decisions.filter(other => other.pass != decision.pass)
  others = PassesInHand { decisions: other_decisions, purchases: plan.purchases }

  var latest: Date? = none
  for leg in legs {
    if not decision.pass.section.includes(leg.section) { continue }
    day = leg.days.last_where(day => {
      decision.is_in_hand(day) and not others.covers(leg.section, day)
    }) else continue

    prove plan.depends_on(decision, leg.section, day)
    latest = max(day, latest else day)
  }

  latest
}

internal spec fn is_same_or_sooner(period: Period, before: Decision, after: Decision) -> Bool {
  after == before
    or after.pass == before.pass
      and before.action is not :keep
      and after.action is :surrender(day, _)
      and is_held_past(before.action, day)
      and is_honored(period, after.pass, after.action)
}

// On each day when the pass would refund more, it has a ride still to come that no other covers.
internal spec fn is_not_idle(
  period: Period,
  legs: [Rides],
  plan: Plan,
  decision: Decision,
) -> Bool {
  every sooner: Date {
    if decision.action is not :keep and would_refund_more(period, decision, sooner) {
      any leg in legs {
        any day in leg.days { day > sooner and plan.depends_on(decision, leg.section, day) }
      }
    }
  }
}

// With fewer passes to stand in for it, a pass is needed no less.
internal proof fn stays_needed(period: Period, legs: [Rides], plan: Plan, fewer: Plan) {
  require every decision in plan.decisions { is_not_idle(period, legs, plan, decision) }
  require every decision in fewer.decisions { plan.decisions.has(decision) }
  require every pass in fewer.purchases { plan.purchases.has(pass) }
  claim every decision in fewer.decisions { is_not_idle(period, legs, fewer, decision) }
}
