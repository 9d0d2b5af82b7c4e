// Completes a plan, so that no ride goes uncovered whatever is done with the passes that are held.

part proofs/cover

import time { Date }
import ./calendar { is_ascending }
import ./commute { Rides }
import ./pass { Pass, has_no_doubles }
import ./plan { Decision, PassesInHand, Plan }
import ./purchase_rules { can_be_bought, starts_with_uncovered_ride }
import ./purchases { passes_to_buy }

// The passes that are `promised` for exchanges are bought whatever they cost.
internal fn cover(
  legs: [Rides],
  take decisions: List<Decision>,
  first_sale: Date,
  promised: [Pass] = [],
) -> Plan {
  claim result.decisions == old decisions
  claim every pass in promised { result.purchases.has(pass) }
  claim if has_no_doubles(promised) {
    has_no_doubles(result.purchases) and every pass in result.purchases {
      promised.has(pass)
        or can_be_bought(pass, first_sale)
          and starts_with_uncovered_ride(legs, result.decisions, result.purchases, pass)
    }
  }

  unpaid = rides_left(legs, PassesInHand { decisions, purchases: promised })
  with_fares(legs, decisions, passes_to_buy(unpaid, first_sale, promised))
}

// The fares are worked out last, from the passes, so a poor purchase can't leave a gap.
internal fn with_fares(
  legs: [Rides],
  take decisions: List<Decision>,
  take purchases: List<Pass>,
) -> Plan {
  claim result.decisions == old decisions and result.purchases == old purchases
  claim result.fares.size == legs.size
  claim every at, leg in legs { result.fares[at].section == leg.section }
  claim every at, leg in legs {
    if is_ascending(leg.days) { is_ascending(result.fares[at].days) }
  }

  claim every at, leg in legs {
    every day: Date {
      result.fares[at].days.has(day)
        == (leg.days.has(day) and not result.has_pass_for(leg.section, day))
    }
  }

  fares = rides_left(legs, PassesInHand { decisions, purchases })
  Plan { decisions, purchases, fares }
}

internal fn rides_left(legs: [Rides], passes: PassesInHand) -> List<Rides> {
  claim every left in result {
    any leg in legs {
      leg.section == left.section and every day in left.days { leg.days.has(day) }
    }
  }

  legs.map(leg => without_pass(passes, leg))
}

fn without_pass(passes: PassesInHand, leg: Rides) -> Rides {
  claim if is_ascending(leg.days) { is_ascending(result.days) }
  claim result.section == leg.section and result.is_new_leg == leg.is_new_leg
  claim result.days == leg.days.filter(day => not passes.covers(leg.section, day))

  // Comparing stops is slow, so it's done once for each pass, and not for each day.
  held = passes.decisions.map(decision => decision.pass.section.includes(leg.section))
  bought = passes.purchases.map(pass => pass.section.includes(leg.section))
  proof filter_same(
    leg.days,
    day => not is_paid_for(passes, held, bought, day),
    day => not passes.covers(leg.section, day),
  )
  Rides {
    section: leg.section,
    days: leg.days.filter(day => not is_paid_for(passes, held, bought, day)),
    is_new_leg: leg.is_new_leg,
  }
}

// `held` and `bought` say which of the passes are good for the leg.
fn is_paid_for(passes: PassesInHand, held: [Bool], bought: [Bool], day: Date) -> Bool {
  proved require held.size == passes.decisions.size and bought.size == passes.purchases.size

  (any at, decision in passes.decisions { held[at] and decision.is_in_hand(day) })
    or any at, pass in passes.purchases { bought[at] and pass.is_valid_on(day) }
}
