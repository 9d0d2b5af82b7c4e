// Chooses the passes to buy.

import time { Date }
import ./commute { Rides }
import ./pass { Pass, has_no_doubles, is_in_term }
import ./stretch { Ride, is_in_order, rides_over }
import ./tariff { Months, Offer, Section, runs_like }

// A pass to buy for a ride, and the position of the first ride that it doesn't last for.
data Choice { offer: Offer, next_ride: Size }

// The ride that a new pass starts with, which no other may cover.
data FirstRide { leg: read Section, day: Date }

// Returns the `promised` passes and those to buy for the rides that they leave, in one order.
internal fn all_purchases(legs: [Rides], first_sale: Date, promised: [Pass]) -> List<Pass> {
  claim is_permutation(result, promised + passes_to_buy(legs, first_sale, promised))
  claim if has_no_doubles(promised)
      and (every pass in promised {
        every leg in legs {
          every day in leg.days { not pass.covers(leg.section, day) }
        }
      }) {
    has_no_doubles(result)
  }

  bought = passes_to_buy(legs, first_sale, promised)
  if promised.is_empty() { return bought }

  longest_first = in_buying_order(legs)
  (promised + bought).sorted_by(pass => {
    stretch = longest_first.find_where(leg => leg.section.is_same_stretch(pass.section))
    (stretch else panic("each pass is for a leg"), pass.starts)
  })
}

// Returns the passes to buy, if the other rides are paid by single fares. Each stretch of line in
// turn gets its cheapest passes, which the legs over it share. None of them covers the first day of
// a pass that's `promised` for an exchange, since that one couldn't then be bought.
fn passes_to_buy(legs: [Rides], first_sale: Date, promised: [Pass] = []) -> List<Pass> {
  claim every pass in result { is_bought_for(legs, first_sale, pass) }
  claim every pass in result {
    every other in promised { not pass.covers(other.section, other.starts) }
  }

  claim has_no_doubles(result)

  longest_first = in_buying_order(legs)
  var passes = List<Pass>()
  var taken = promised.map(pass => FirstRide { leg: pass.section, day: pass.starts })
  for at, leg in longest_first {
    invariant has_no_doubles(passes)
    invariant every pass in passes {
      any earlier in longest_first[..at] { runs_like(pass.section, earlier.section) }
    }

    if longest_first[..at].any(earlier => earlier.section.is_same_stretch(leg.section)) { continue }
    var rides = rides_over(leg.section, longest_first, first_sale)
    rides.retain(ride => {
      ride.can_start_pass and not passes.any(pass => pass.covers(ride.leg, ride.day))
    })

    rides.sort_by(ride => ride.day)
    bought = cheapest_passes(rides, taken)
    proof no_cover_for_earlier(longest_first[..at], passes, leg.section, bought)
    for ride in rides {
      if ride.role is :early and bought.any(pass => pass.starts == ride.day) {
        taken.push(FirstRide { leg: ride.leg, day: ride.day })
      }
    }

    passes.append(bought)
  }

  passes
}

// A pass is good for the legs inside its own, so those wait until it's bought. The names settle
// ties, so that the order of a route makes no difference.
fn in_buying_order(legs: [Rides]) -> List<Rides> {
  legs.sorted_by(leg => (-leg.section.stops.size, leg.section.name[..]))
}

// Says whether such a pass would leave each of these rides uncovered.
fn leaves_room(section: Section, starts: Date, months: Months, taken: [FirstRide]) -> Bool {
  not taken.any(ride => is_in_term(starts, months, ride.day) and section.includes(ride.leg))
}

// No pass that's bought for the next stretch is good for the section of one that was bought before.
proof fn no_cover_for_earlier(done: [Rides], passes: [Pass], next: Section, bought: [Pass]) {
  require every leg in done {
    next.stops.size <= leg.section.stops.size and not runs_like(leg.section, next)
  }

  require every pass in passes {
    any leg in done { runs_like(pass.section, leg.section) }
  }

  require every pass in bought { runs_like(pass.section, next) }
  claim every pass in bought {
    every other in passes { not pass.section.includes(other.section) }
  }
}

// The pass is on sale at a counter that opens in time, and starts on the day of one of these rides
// over its own section.
internal spec fn is_bought_for(legs: [Rides], first_sale: Date, pass: Pass) -> Bool {
  pass.is_on_sale()
    and pass.section.operator.opens_between(first_sale, pass.starts)
    and has_ride(legs, pass.section, pass.starts)
}

spec fn has_ride(legs: [Rides], section: Section, day: Date) -> Bool {
  any leg in legs { leg.section == section and leg.days.has(day) }
}

// The rides are all over one stretch or inside it, so a pass for the stretch is good for them all.
fn cheapest_passes(rides: [Ride], taken: [FirstRide]) -> List<Pass> {
  proved require is_in_order(rides)
  claim every pass in result {
    pass.is_on_sale()
      and leaves_room(pass.section, pass.starts, pass.months, taken)
      and any ride in rides { ride.section == pass.section and ride.day == pass.starts }
  }

  claim has_no_doubles(result)

  choices = choose_for_each_ride(rides, taken)
  var passes = List<Pass>(), at = 0
  while at < rides.size {
    // Every pass so far has run out, so the next one can't double it.
    invariant every pass in passes {
      every later in at..rides.size { not pass.is_valid_on(rides[later].day) }
    }

    if choices[at] is some(Choice { offer, next_ride }) {
      // A pass for a leg inside the stretch is left for that leg's own turn.
      Ride { section, day, role, .. } = rides[at]
      if role is not :inside {
        passes.push(Pass { section, starts: day, months: offer.months, price: offer.price })
      }

      at = next_ride
    } else {
      at += 1
    }
  }

  passes
}

// Works back from the last ride, to find what someone who reaches each ride with no pass should
// buy. None means a single fare. A tie goes to the fare, and then to the shorter pass, since they
// lose less if the employee moves again. Before either, it goes to whatever starts fewer passes
// early, so each cost is paired with that count.
fn choose_for_each_ride(rides: [Ride], taken: [FirstRide]) -> List<Choice?> {
  proved require is_in_order(rides)
  claim result.size == rides.size
  claim every at, choice in result { is_sound(rides, taken, at, choice) }

  var cost_from = List.filled(rides.size + 1, (0, 0))
  var choices: List<Choice?> = List.filled(rides.size, none)
  for at, ride in reverse rides {
    cost_from[at] = (ride.fare() + cost_from[at + 1].0, cost_from[at + 1].1)
    for offer in ride.section.offers.sorted_by(offer => offer.months) {
      if offer.price > cost_from[at].0 { continue }

      next_ride = at + rides[at..].partition_point(later => ride.pass_lasts_for(offer, later))
      (yen, early) = cost_from[next_ride]
      cost = (offer.price + yen, early + if ride.role is :early { 1 } else { 0 })
      if cost < cost_from[at] and leaves_room(ride.section, ride.day, offer.months, taken) {
        cost_from[at] = cost
        choices[at] = Choice { offer, next_ride }
      }
    }
  }

  choices
}

// The pass is on sale, leaves room, and has run out by the ride that the choice goes on from.
spec fn is_sound(rides: [Ride], taken: [FirstRide], at: Int, choice: Choice?) -> Bool {
  Choice { offer, next_ride } = choice else return true
  0 <= at < next_ride <= rides.size
    and rides[at].section.offers.has(offer)
    and leaves_room(rides[at].section, rides[at].day, offer.months, taken)
    and if rides[at].role is not :inside {
      every later in next_ride..rides.size {
        not is_in_term(rides[at].day, offer.months, rides[later].day)
      }
    }
}
