// Chooses the passes to buy.

import time { Date }
import ./commute { Rides }
import ./pass { Pass, is_in_term }
import ./tariff { Offer, Section }

// A pass to buy for a ride, and the position of the first ride that it doesn't last for.
data Choice { offer: Offer, next_ride: Size }

// Returns the passes that make these rides cheapest, if the rest are paid by single fares. Each
// section is priced on its own, and legs over the same one share their passes.
internal fn passes_to_buy(legs: [Rides], first_sale: Date) -> List<Pass> {
  var passes = List<Pass>()
  for at, leg in legs {
    if legs[..at].any(earlier => earlier.section == leg.section) { continue }
    var days = List<Date>()
    for other in legs[at..] {
      if other.section == leg.section { days.extend(other.days) }
    }

    days.retain(day => day >= first_sale and not passes.any(pass => pass.covers(leg.section, day)))
    days.sort()
    passes.append(cheapest_passes(leg.section, days))
  }

  passes
}

// `days` is in order, and has a day once for each round trip on it.
fn cheapest_passes(section: Section, days: [Date]) -> List<Pass> {
  choices = choose_for_each_ride(section, days)
  var passes = List<Pass>(), ride = 0
  while ride < days.size {
    if choices[ride] is some(Choice { offer, next_ride }) {
      passes.push(Pass { section, starts: days[ride], months: offer.months, price: offer.price })
      ride = next_ride
    } else {
      ride += 1
    }
  }

  passes
}

// Works back from the last ride, to find what someone who reaches each ride with no pass should
// buy. None means a single fare. A tie goes to the fare, and then to the shorter pass, since they
// lose less if the employee moves again.
fn choose_for_each_ride(section: Section, days: [Date]) -> List<Choice?> {
  offers = section.offers.sorted_by(offer => offer.months)
  var cost_from = List.filled(days.size + 1, 0)
  var choices: List<Choice?> = List.filled(days.size, none)
  for ride, day in reverse days {
    cost_from[ride] = section.round_trip_fare() + cost_from[ride + 1]
    for offer in offers {
      next_ride = ride + days[ride..].partition_point(later => is_in_term(day, offer.months, later))
      cost = offer.price + cost_from[next_ride]
      if cost < cost_from[ride] {
        cost_from[ride] = cost
        choices[ride] = Choice { offer, next_ride }
      }
    }
  }

  choices
}
