// Searches for the day on which to surrender each pass that isn't kept.

import ./action_rules { is_honored }
import ./commute { Period, Rides, legs_run_by }
import ./cover { cover }
import ./plan { Action, Decision, with_action }
import ./surrender_days { SurrenderDay, walk_back }

// `held` has each operator's passes together. Returns the decisions in no particular order.
internal fn choose_surrenders(period: Period, legs: [Rides], held: [Decision]) -> List<Decision> {
  claim every decision in result {
    any first in held { follows_from(period, first, decision) }
  }

  held
    .chunks_by(decision => decision.pass.section.operator.name[..])
    .flat_map(group => better_of_both_orders(period, legs, group))
}

// A pass that's decided first can go early and leave its rides to a later one, so this tries the
// order both ways. For two passes, that's every order.
fn better_of_both_orders(period: Period, legs: [Rides], held: [Decision]) -> List<Decision> {
  claim every decision in result {
    any first in held { follows_from(period, first, decision) }
  }

  affected = legs_run_by(held[0].pass.section.operator, legs)
  forward = choose_in_turn(period, affected, held)
  if not affected.any(leg => is_contested(leg, held)) { return forward }

  backward = choose_in_turn(period, affected, held.reversed())
  if rank(period, affected, backward) < rank(period, affected, forward) {
    backward
  } else {
    forward
  }
}

// The order can only matter if two passes that may go are good for one leg.
fn is_contested(leg: Rides, held: [Decision]) -> Bool {
  held.count(
    decision => decision.action is not :keep and decision.pass.section.includes(leg.section)
  ) > 1
}

// Lower is better. At the same adjustment, it's better to have less to buy in place of the passes.
fn rank(period: Period, legs: [Rides], decisions: [Decision]) -> (Int, Int) {
  plan = cover(legs, decisions, period.settles)
  (plan.adjustment(), plan.new_costs())
}

// Takes the passes that aren't kept one at a time, so each choice allows for the ones before it.
fn choose_in_turn(period: Period, legs: [Rides], held: [Decision]) -> List<Decision> {
  claim result.size == held.size
  claim every at, decision in result { follows_from(period, held[at], decision) }

  var decisions = copy held
  for at, decision in held {
    if decision.action is not :keep {
      decisions[at].action = cheapest_way_out(period, legs, decisions, at)
    }
  }

  decisions
}

// The pass is still kept or still goes, in a way that its operator will honor.
internal spec fn follows_from(period: Period, first: Decision, last: Decision) -> Bool {
  last.pass == first.pass
    and (last.action is :keep) == (first.action is :keep)
    and last.action is not :exchange(_, _, _)
    and is_honored(period, last.pass, last.action)
}

// Chooses when to surrender the pass at `at`, by pricing these legs for each day. An early
// surrender wins only if the larger refund more than pays for what replaces the pass.
internal fn cheapest_way_out(
  period: Period,
  legs: [Rides],
  decisions: [Decision],
  at: Size,
) -> Action {
  require at < decisions.size
  claim result is :let_expire | :surrender(_, _) and is_honored(period, decisions[at].pass, result)

  pass = decisions[at].pass
  var best = Action.let_expire
  var lowest = adjustment_with(period, legs, decisions, at, best)
  days = walk_back(pass, legs, period.settles, :usual)
  for SurrenderDay { day, refund, is_worth_trying } in days {
    if not is_worth_trying { continue }

    action = Action.surrender(day, refund)
    adjustment = adjustment_with(period, legs, decisions, at, action)
    if adjustment < lowest {
      best = action
      lowest = adjustment
    }
  }

  best
}

fn adjustment_with(
  period: Period,
  legs: [Rides],
  decisions: [Decision],
  at: Size,
  action: Action,
) -> Int {
  cover(legs, with_action(decisions, at, action), period.settles).adjustment()
}
