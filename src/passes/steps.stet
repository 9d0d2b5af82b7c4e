// The steps that make one employee's plan, in order.

part proofs/steps

import time { Date }
import ./action_rules { is_honored }
import ./commute { Period, Rides, Transfer }
import ./cover { cover, fares_ignore_order, with_fares }
import ./exchange { are_compatible, promised_by, qualifies }
import ./idle { cash_in_idle, is_not_idle, is_same_or_sooner, stays_needed, without_leftovers }
import ./pass { Pass, has_no_doubles }
import ./plan { Decision, Plan }
import ./purchase_rules { can_be_bought, starts_with_own_ride, starts_with_uncovered_ride }
import ./reconsider { reconsider }
import ./slips { has_no_repeated_pass }
import ./surrenders { choose_surrenders }

internal fn make_plan(
  period: Period,
  transfer: Transfer,
  legs: [Rides],
  may_exchange: Bool,
) -> Plan {
  proved require has_no_repeated_pass(transfer.passes)
  claim result == with_fares(legs, result.decisions, result.purchases)
  claim uses_every_pass(period, legs, result)
  claim result.decisions.size == transfer.passes.size and every at, decision in result.decisions {
    decision.pass == transfer.passes[at]
      and is_allowed(period, transfer, legs, may_exchange, decision)
  }

  // 1. Keep the passes that still serve, and choose when to surrender each of the others.
  decisions = choose_surrenders(period, legs, keep_what_serves(transfer))

  // 2. Pay for the rides that are left, and cash in any pass which that makes useless.
  completed = complete_plan(period, legs, decisions)

  // 3. Put the held passes back in the order listed. Without the option, that's the plan.
  usual = as_listed(legs, completed, transfer.passes)
  proof listing_keeps_uses(period, legs, completed, transfer.passes, usual)
  if not may_exchange { return usual }

  // 4. Reconsider each pass, now that it may be exchanged or given up, and repeat steps 2 and 3.
  reconsidered = reconsider(period, transfer.new_route.legs, legs, completed.decisions)
  completed_again = complete_plan(period, legs, reconsidered)
  revised = as_listed(legs, completed_again, transfer.passes)
  proof listing_keeps_uses(period, legs, completed_again, transfer.passes, revised)

  // 5. Compare the two just as they'd be returned, which is why the option can never cost more.
  if revised.adjustment() < usual.adjustment() { revised } else { usual }
}

// The passes are put in an order of their own, so that it can't matter how they were listed. Those
// that don't serve are left to expire for now.
fn keep_what_serves(transfer: Transfer) -> List<Decision> {
  in_deciding_order(transfer.passes).map(pass => Decision {
    pass,
    action: if still_serves(pass, transfer) { :keep } else { :let_expire },
  })
}

internal fn still_serves(pass: Pass, transfer: Transfer) -> Bool {
  not pass.has_expired_by(transfer.moves)
    and transfer.new_route.legs.any(leg => pass.section.includes(leg))
}

fn in_deciding_order(passes: [Pass]) -> List<Pass> {
  claim is_permutation(result, passes)
  claim result.sorted((a, b) => turn_of(a) < turn_of(b))

  passes.sorted_by(pass => turn_of(pass))
}

// Each operator's passes come together, with the dearest first. Two can't tie unless one is a
// repeat.
fn turn_of(pass: Pass) -> (Text, Int, Date, List<Text>) {
  (pass.section.operator.name, -pass.price, pass.starts, pass.section.stops)
}

// Chooses what to buy, and then gives up whatever that leaves with no use.
fn complete_plan(period: Period, legs: [Rides], decided: [Decision]) -> Plan {
  proved require are_compatible(decided) and every decision in decided {
    if decision.action is :exchange(_, _, pass) {
      can_be_bought(pass, period.settles) and starts_with_own_ride(legs, pass)
    }
  }

  claim uses_every_pass(period, legs, result)
  claim result.decisions.size == decided.size
    and every at, decision in result.decisions { is_same_or_sooner(period, decided[at], decision) }

  promised = promised_by(decided)
  covered = cover(legs, decided, period.settles, promised)
  cashed = cash_in_idle(period, legs, covered)
  prove are_compatible(cashed.decisions)
  prove every pass in cashed.purchases {
    starts_with_uncovered_ride(legs, cashed.decisions, cashed.purchases, pass)
  }

  spec before = cashed
  plan = without_leftovers(legs, cashed, promised)
  proof stays_needed(period, legs, before, plan)
  prove every pass in plan.purchases {
    starts_with_uncovered_ride(legs, plan.decisions, plan.purchases, pass)
  }

  prove every decision in plan.decisions {
    if decision.action is :exchange(_, _, pass) { plan.purchases.has(pass) }
  }

  plan
}

// The fares are worked out again, so that the claims about them needn't rest on any earlier step.
fn as_listed(legs: [Rides], plan: Plan, passes: [Pass]) -> Plan {
  with_fares(legs, in_listed_order(plan.decisions, passes), plan.purchases)
}

fn in_listed_order(decided: [Decision], passes: [Pass]) -> List<Decision> {
  claim result == passes.map(pass => decision_in(decided, pass))
  claim every at, decision in result { decision.pass == passes[at] and decided.has(decision) }

  passes.map(pass => {
    decided.first_where(decision => decision.pass == pass) else panic("every pass was decided")
  })
}

// Says whether the rules allow a decision, leaving the other passes aside.
spec fn is_allowed(
  period: Period,
  transfer: Transfer,
  legs: [Rides],
  may_exchange: Bool,
  decision: Decision,
) -> Bool {
  Decision { pass, action } = decision
  serves = still_serves(pass, transfer)
  may_go = not serves or may_exchange and not pass.is_valid_on(period.renews)
  is_honored(period, pass, action) and match action {
    :keep => serves
    :let_expire => not serves
    :surrender(_, _) => may_go
    :exchange(day, _, new_pass) => may_exchange
      and may_go
      and qualifies(new_pass, pass, day, transfer.new_route.legs)
      and can_be_bought(new_pass, period.settles)
      and starts_with_own_ride(legs, new_pass)
  }
}

// Every pass, held or new, has its use, and every exchange has a new pass of its own.
spec fn uses_every_pass(period: Period, legs: [Rides], plan: Plan) -> Bool {
  are_compatible(plan.decisions)
    and has_no_doubles(plan.purchases)
    and (every pass in plan.purchases {
      can_be_bought(pass, period.settles)
        and starts_with_uncovered_ride(legs, plan.decisions, plan.purchases, pass)
    })
    and every decision in plan.decisions {
      is_not_idle(period, legs, plan, decision)
        and if decision.action is :exchange(_, _, pass) { plan.purchases.has(pass) }
    }
}
