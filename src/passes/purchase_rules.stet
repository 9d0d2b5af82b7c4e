// What the claims ask of a new pass. Nothing here is built.
//
// Every new pass `can_be_bought`, and starts with a ride. Of the three rules for that ride,
// `may_start_with` says the least. `starts_with_own_ride` and `starts_with_uncovered_ride` each say
// that and one thing more. Every new pass meets the last, and an exchange's meets all three.

import time { Date }
import ./commute { Rides }
import ./pass { Pass }
import ./plan { Decision }
import ./tariff { Section }

// The pass is on sale, at a counter that opens in time.
internal spec fn can_be_bought(pass: Pass, first_sale: Date) -> Bool {
  pass.is_on_sale() and pass.section.operator.opens_between(first_sale, pass.starts)
}

// There's a ride over `ridden` that day, and a pass for `section` may start with it. That's a ride
// over its own section, or if it's one of the new route's, over an old leg that it includes.
internal spec fn may_start_with(
  legs: [Rides],
  section: Section,
  ridden: Section,
  day: Date,
) -> Bool {
  any leg in legs {
    leg.section == ridden
      and leg.days.has(day)
      and section.includes(ridden)
      and (section == ridden
        or not leg.is_new_leg and any new in legs { new.is_new_leg and new.section == section })
  }
}

// The ride is over the pass's own section, so the pass doesn't start early.
internal spec fn starts_with_own_ride(legs: [Rides], pass: Pass) -> Bool {
  any leg in legs { leg.section == pass.section and leg.days.has(pass.starts) }
}

// No other pass covers the ride, of those that are `held` or `bought`.
internal spec fn starts_with_uncovered_ride(
  legs: [Rides],
  held: [Decision],
  bought: [Pass],
  pass: Pass,
) -> Bool {
  any leg in legs {
    may_start_with(legs, pass.section, leg.section, pass.starts)
      and (every other in bought { other == pass or not other.covers(leg.section, pass.starts) })
      and every decision in held { not decision.covers(leg.section, pass.starts) }
  }
}
