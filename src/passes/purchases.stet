// Chooses the passes to buy. stretch.stet explains the rides that it chooses among, and their
// roles.

import time { Date }
import ./commute { Rides }
import ./pass { Pass, has_no_doubles, is_in_term }
import ./purchase_rules { can_be_bought, may_start_with, starts_with_uncovered_ride }
import ./stretch { Ride, is_in_order, rides_over }
import ./tariff { Months, Offer, Section, includes_is_transitive }

// A pass to buy for a ride, and the position of the first ride that it doesn't last for.
data Choice { offer: Offer, next_ride: Size }

// A new pass, and the leg of the ride that it starts with.
data Purchase { pass: Pass, leg: Section }

// Returns the passes to buy, if the other rides are paid by single fares. Those that are `promised`
// for exchanges are taken as bought. Then each stretch of line in turn gets its cheapest passes,
// which the legs over it share. None covers the ride that another starts with.
internal fn passes_to_buy(legs: [Rides], first_sale: Date, promised: [Pass] = []) -> List<Pass> {
  claim every pass in promised { result.has(pass) }
  claim if has_no_doubles(promised) {
    has_no_doubles(result) and every pass in result {
      promised.has(pass)
        or can_be_bought(pass, first_sale) and starts_with_uncovered_ride(legs, [], result, pass)
    }
  }

  longest_first = in_buying_order(legs)
  var purchases = promised.map(pass => Purchase { pass, leg: pass.section })
  for at, leg in longest_first {
    invariant every pass in promised {
      any purchase in purchases { purchase.pass == pass }
    }

    invariant if has_no_doubles(promised) { are_apart(purchases) }
    invariant every purchase in purchases {
      pass = purchase.pass
      pass.section.includes(purchase.leg)
        and (promised.has(pass)
          or can_be_bought(pass, first_sale)
            and may_start_with(legs, pass.section, purchase.leg, pass.starts))
    }

    if longest_first[..at].any(earlier => earlier.section.is_same_stretch(leg.section)) { continue }
    rides = open_rides(leg.section, longest_first, first_sale, purchases)
    purchases.append(cheapest_passes(rides, purchases))
  }

  proof no_doubles_if_apart(purchases)
  passes = purchases.map(purchase => purchase.pass)
  prove if has_no_doubles(promised) {
    every pass in passes {
      promised.has(pass) or starts_with_uncovered_ride(legs, [], passes, pass)
    }
  }

  if promised.is_empty() { return passes }

  sorted = sorted_by_stretch(passes, longest_first)
  prove every pass in sorted {
    passes.has(pass)
      and if starts_with_uncovered_ride(legs, [], passes, pass) {
        starts_with_uncovered_ride(legs, [], sorted, pass)
      }
  }

  sorted
}

// Puts the promised passes in their places among the others, which are in this order already.
fn sorted_by_stretch(passes: [Pass], longest_first: [Rides]) -> List<Pass> {
  claim is_permutation(result, passes)
  claim if has_no_doubles(passes) { has_no_doubles(result) }

  passes.sorted_by(pass => {
    stretch = longest_first.find_where(leg => leg.section.is_same_stretch(pass.section))
    (stretch else panic("each pass is for a leg"), pass.starts)
  })
}

// A pass is good for the legs inside its own, so those wait until it's bought. The names settle
// ties, so that the order of a route makes no difference.
fn in_buying_order(legs: [Rides]) -> List<Rides> {
  legs.sorted_by(leg => (-leg.section.stops.size, leg.section.name[..]))
}

// Lists in order the rides that a pass for the stretch could still start with.
fn open_rides(
  stretch: Section,
  legs: [Rides],
  first_sale: Date,
  earlier: [Purchase],
) -> List<Ride> {
  claim is_in_order(result)
  claim every ride in result {
    may_start_with(legs, ride.section, ride.leg, ride.day)
      and ride.section.operator.opens_between(first_sale, ride.day)
      and every purchase in earlier { not purchase.pass.covers(ride.leg, ride.day) }
  }

  var rides = rides_over(stretch, legs, first_sale)
  rides.retain(ride => {
    ride.can_start_pass and not earlier.any(purchase => purchase.pass.covers(ride.leg, ride.day))
  })

  rides.sort_by(ride => ride.day)
  rides
}

// Says whether such a pass would leave uncovered the ride that each earlier one starts with.
fn leaves_room(section: Section, starts: Date, months: Months, earlier: [Purchase]) -> Bool {
  not earlier.any(purchase => {
    is_in_term(starts, months, purchase.pass.starts) and section.includes(purchase.leg)
  })
}

// No pass covers the ride that another starts with.
spec fn are_apart(purchases: [Purchase]) -> Bool {
  every at, purchase in purchases {
    every other_at, other in purchases {
      other_at == at or not other.pass.covers(purchase.leg, purchase.pass.starts)
    }
  }
}

proof fn no_doubles_if_apart(purchases: [Purchase]) {
  require every purchase in purchases { purchase.pass.section.includes(purchase.leg) }
  claim if are_apart(purchases) { has_no_doubles(purchases.map(purchase => purchase.pass)) }

  prove every purchase in purchases {
    every other in purchases {
      if other.pass.section.includes(purchase.pass.section) {
        other.pass.section.includes(purchase.leg)
      }
    }
  } by {
    includes_is_transitive(other.pass.section, purchase.pass.section, purchase.leg)
  }
}

// The rides are all over one stretch or inside it, so a pass for the stretch is good for them all.
fn cheapest_passes(rides: [Ride], earlier: [Purchase]) -> List<Purchase> {
  proved require is_in_order(rides)
  claim every purchase in result {
    Purchase { pass, leg } = purchase
    pass.is_on_sale()
      and leaves_room(pass.section, pass.starts, pass.months, earlier)
      and any ride in rides {
        ride.section == pass.section and ride.leg == leg and ride.day == pass.starts
      }
  }

  claim are_apart(result)

  choices = choose_for_each_ride(rides, earlier)
  var purchases = List<Purchase>(), at = 0
  while at < rides.size {
    // Every pass so far has run out, so the next one can't double it.
    invariant every purchase in purchases {
      every later in at..rides.size { not purchase.pass.is_valid_on(rides[later].day) }
    }

    if choices[at] is some(Choice { offer, next_ride }) {
      // A pass for a leg inside the stretch is left for that leg's own turn.
      Ride { leg, section, day, role, .. } = rides[at]
      if role is not :inside {
        pass = Pass { section, starts: day, months: offer.months, price: offer.price }
        purchases.push(Purchase { pass, leg })
      }

      at = next_ride
    } else {
      at += 1
    }
  }

  purchases
}

// Works back from the last ride, to find what someone who reaches each ride with no pass should
// buy. None means a single fare. A tie goes to the fare, and then to the shorter pass, since they
// lose less if the employee moves again. Before either, it goes to whatever starts fewer passes
// early, so each cost is paired with that count.
fn choose_for_each_ride(rides: [Ride], earlier: [Purchase]) -> List<Choice?> {
  proved require is_in_order(rides)
  claim result.size == rides.size
  claim every at, choice in result { is_valid_choice(rides, earlier, at, choice) }

  var cost_from = List.filled(rides.size + 1, (0, 0))
  var choices: List<Choice?> = List.filled(rides.size, none)
  for at, ride in reverse rides {
    cost_from[at] = (ride.fare() + cost_from[at + 1].0, cost_from[at + 1].1)
    for offer in ride.section.offers.sorted_by(offer => offer.months) {
      if offer.price > cost_from[at].0 { continue }

      next_ride = at + rides[at..].partition_point(later => ride.pass_lasts_for(offer, later))
      (yen, early) = cost_from[next_ride]
      cost = (offer.price + yen, early + if ride.role is :early { 1 } else { 0 })
      if cost < cost_from[at] and leaves_room(ride.section, ride.day, offer.months, earlier) {
        cost_from[at] = cost
        choices[at] = Choice { offer, next_ride }
      }
    }
  }

  choices
}

// The pass is on sale, leaves room, and has run out by the ride that the choice goes on from.
spec fn is_valid_choice(rides: [Ride], earlier: [Purchase], at: Int, choice: Choice?) -> Bool {
  Choice { offer, next_ride } = choice else return true
  0 <= at < next_ride <= rides.size
    and rides[at].section.offers.has(offer)
    and leaves_room(rides[at].section, rides[at].day, offer.months, earlier)
    and if rides[at].role is not :inside {
      every later in next_ride..rides.size {
        not is_in_term(rides[at].day, offer.months, rides[later].day)
      }
    }
}
