// Completes a plan, so that no ride goes uncovered whatever is done with the passes that are held.

part proofs/cover

import time { Date }
import ./calendar { is_ascending }
import ./commute { Rides }
import ./pass { has_no_doubles }
import ./plan { Decision, Plan }
import ./purchases { is_bought_for, passes_to_buy }

// The fares are worked out last, from the passes, so a poor purchase can't leave a gap.
internal fn cover(legs: [Rides], take decisions: List<Decision>, first_sale: Date) -> Plan {
  claim result.decisions == old decisions
  claim result.fares.size == legs.size
  claim every at, leg in legs { result.fares[at].section == leg.section }
  claim every at, leg in legs {
    if is_ascending(leg.days) { is_ascending(result.fares[at].days) }
  }

  claim every at, leg in legs {
    every day: Date {
      result.fares[at].days.has(day)
        == (leg.days.has(day) and not result.has_pass_for(leg.section, day))
    }
  }

  claim every pass in result.purchases {
    is_bought_for(legs, first_sale, pass)
      and every decision in result.decisions { not decision.covers(pass.section, pass.starts) }
  }

  claim has_no_doubles(result.purchases)

  var plan = Plan { decisions, purchases: [], fares: [] }
  plan.purchases = passes_to_buy(legs.map(leg => without_pass(plan, leg)), first_sale)
  plan.fares = legs.map(leg => without_pass(plan, leg))
  plan
}

internal fn rides_left(legs: [Rides], take decisions: List<Decision>) -> List<Rides> {
  plan = Plan { decisions, purchases: [], fares: [] }
  legs.map(leg => without_pass(plan, leg))
}

fn without_pass(plan: Plan, leg: Rides) -> Rides {
  claim if is_ascending(leg.days) { is_ascending(result.days) }

  days = leg.days.filter(day => not plan.has_pass_for(leg.section, day))
  Rides { section: leg.section, days }
}
