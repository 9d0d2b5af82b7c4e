// The rides that a pass over one stretch of line could start with.
//
// purchases.stet and floor.stet go through these in order, and pay for each with its fare, or with
// a pass for its `section` that starts with it. But when a ride gets longer, a ride before the move
// could start a pass for either the old leg or the new one. So it's listed twice:
//
// - First it's `early`, under the new leg's section. Its fare is 0, so that passing over the chance
//   to start the new leg's pass costs nothing. A pass that does start here covers both listings.
// - Then it's listed under its own section, at its real fare. It's `inside` if the old leg is
//   shorter than the stretch, and otherwise `own`.
//
// A pass for an `inside` ride is priced, so that the early one has to beat it. But it isn't bought
// until its own stretch has its turn.

import time { Date }
import ./commute { Rides }
import ./pass { is_in_term }
import ./purchase_rules { may_start_with }
import ./tariff { Offer, Section }

internal type Role =
  | own     // the leg is over the stretch
  | inside  // the leg is an old one inside the stretch, so its own pass is no good after the move
  | early   // the extra listing of an old leg's ride, for the new leg's pass to start with

// One round trip over `leg`. A pass for `section` can start with it only if there's an open day to
// buy one on by then. The two are the same unless the role is `early`.
internal data Ride {
  leg: read Section,
  section: read Section,
  day: Date,
  role: Role,
  can_start_pass: Bool,
}

// An old leg, and a new one that includes it. That may be over the same stops, at other prices.
data LongerRide { inner: read Rides, outer: read Rides }

internal fn Ride.fare(self) -> Int {
  if @role is :early { 0 } else { @leg.round_trip_fare() }
}

// Says whether a pass that starts with this ride is good for a later one.
internal fn Ride.pass_lasts_for(self, offer: Offer, later: Ride) -> Bool {
  is_in_term(@day, offer.months, later.day) and not (@role is :inside and later.role is :own)
}

// Those that are `early` come first, and a stable sort by day keeps them first on their days.
internal fn rides_over(stretch: Section, legs: [Rides], first_sale: Date) -> List<Ride> {
  claim every ride in result { may_start_with(legs, ride.section, ride.leg, ride.day) }
  claim every ride in result {
    ride.can_start_pass == ride.section.operator.opens_between(first_sale, ride.day)
  }

  var rides = List<Ride>()
  longer = longer_ride(stretch, legs)
  if longer is some(LongerRide { inner, outer }) {
    rides.append(rides_of(inner, outer.section, :early, first_sale))
  }

  for leg in legs {
    if leg.section.is_same_stretch(stretch) {
      rides.append(rides_of(leg, leg.section, :own, first_sale))
    } else if longer is not none and stretch.includes(leg.section) {
      rides.append(rides_of(leg, leg.section, :inside, first_sale))
    }
  }

  rides
}

// Finds a new leg over the stretch and an old leg inside it, if no other lies inside or around
// either. The two can then be planned together, exactly. With more legs, an early pass could save
// on one and lose more on another.
fn longer_ride(stretch: Section, legs: [Rides]) -> LongerRide? {
  claim if result is some(LongerRide { inner, outer }) {
    legs.has(inner)
      and legs.has(outer)
      and outer.is_new_leg
      and not inner.is_new_leg
      and outer.section.includes(inner.section)
  }

  outer = try legs.first_where(leg => leg.is_new_leg and leg.section.is_same_stretch(stretch))
  inner = try legs.first_where(leg => not leg.is_new_leg and outer.section.includes(leg.section))
  is_alone = legs.all(leg => {
    leg.section == (if leg.is_new_leg { outer } else { inner }).section
      or not (outer.section.includes(leg.section) or leg.section.includes(inner.section))
  })

  if is_alone and inner.section != outer.section { LongerRide { inner, outer } } else { none }
}

fn rides_of(leg: Rides, section: Section, role: Role, first_sale: Date) -> List<Ride> {
  opens = section.operator.next_open_day(first_sale)
  leg.days.map(day => Ride {
    leg: leg.section,
    section,
    day,
    role,
    can_start_pass: opens is some(first_open) and first_open <= day,
  })
}

internal spec fn is_in_order(rides: [Ride]) -> Bool {
  every at, ride in rides {
    every earlier in 0..at { rides[earlier].day <= ride.day }
  }
}
