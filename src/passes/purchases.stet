// Chooses the passes to buy.

import time { Date }
import ./commute { Rides }
import ./pass { Pass, has_no_doubles, is_in_term }
import ./tariff { Offer, Section }

// A pass to buy for a ride, and the position of the first ride that it doesn't last for.
data Choice { offer: Offer, next_ride: Size }

// Returns the passes that make these rides cheapest, if the rest are paid by single fares. Each
// section is priced on its own, and legs over the same one share their passes.
internal fn passes_to_buy(legs: [Rides], first_sale: Date) -> List<Pass> {
  claim every pass in result { is_bought_for(legs, first_sale, pass) }
  claim has_no_doubles(result)

  var passes = List<Pass>()
  for at, leg in legs {
    invariant has_no_doubles(passes)

    if legs[..at].any(earlier => earlier.section == leg.section) { continue }
    var days = List<Date>()
    for other in legs[at..] {
      invariant every day in days { has_ride(legs, leg.section, day) }

      if other.section == leg.section { days.extend(other.days) }
    }

    days.retain(day => day >= first_sale and not passes.any(pass => pass.covers(leg.section, day)))
    days.sort()
    passes.append(cheapest_passes(leg.section, days))
  }

  passes
}

// The pass is on sale, and starts on the day of one of these rides over its own section.
internal spec fn is_bought_for(legs: [Rides], first_sale: Date, pass: Pass) -> Bool {
  pass.is_on_sale() and pass.starts >= first_sale and has_ride(legs, pass.section, pass.starts)
}

spec fn has_ride(legs: [Rides], section: Section, day: Date) -> Bool {
  any leg in legs { leg.section == section and leg.days.has(day) }
}

spec fn is_in_order(days: [Date]) -> Bool {
  every at, day in days {
    every earlier in 0..at { days[earlier] <= day }
  }
}

// `days` has a day once for each round trip on it.
fn cheapest_passes(section: Section, days: [Date]) -> List<Pass> {
  proved require is_in_order(days)
  claim every pass in result {
    pass.section == section and pass.is_on_sale() and days.has(pass.starts)
  }

  claim has_no_doubles(result)

  choices = choose_for_each_ride(section, days)
  var passes = List<Pass>(), ride = 0
  while ride < days.size {
    // Every pass so far has run out, so the next one can't double it.
    invariant every pass in passes {
      every later in ride..days.size { not pass.is_valid_on(days[later]) }
    }

    if choices[ride] is some(Choice { offer, next_ride }) {
      passes.push(Pass { section, starts: days[ride], months: offer.months, price: offer.price })
      ride = next_ride
    } else {
      ride += 1
    }
  }

  passes
}

// Works back from the last ride, to find what someone who reaches each ride with no pass should
// buy. None means a single fare. A tie goes to the fare, and then to the shorter pass, since they
// lose less if the employee moves again.
fn choose_for_each_ride(section: Section, days: [Date]) -> List<Choice?> {
  proved require is_in_order(days)
  claim result.size == days.size
  claim every ride, choice in result { is_sound(section, days, ride, choice) }

  offers = section.offers.sorted_by(offer => offer.months)
  var cost_from = List.filled(days.size + 1, 0)
  var choices: List<Choice?> = List.filled(days.size, none)
  for ride, day in reverse days {
    cost_from[ride] = section.round_trip_fare() + cost_from[ride + 1]
    for offer in offers {
      next_ride = ride + days[ride..].partition_point(later => is_in_term(day, offer.months, later))
      cost = offer.price + cost_from[next_ride]
      if cost < cost_from[ride] {
        cost_from[ride] = cost
        choices[ride] = Choice { offer, next_ride }
      }
    }
  }

  choices
}

// The pass is on sale, and has run out by the ride that the choice goes on from.
spec fn is_sound(section: Section, days: [Date], ride: Int, choice: Choice?) -> Bool {
  Choice { offer, next_ride } = choice else return true
  section.offers.has(offer)
    and 0 <= ride < next_ride <= days.size
    and every later in next_ride..days.size {
      not is_in_term(days[ride], offer.months, days[later])
    }
}
