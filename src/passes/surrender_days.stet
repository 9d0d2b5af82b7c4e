// The days on which a held pass could be surrendered, and which of them are worth pricing.

import time { Date }
import ./commute { Rides }
import ./pass { Pass }
import ./refund { refund_on }
import ./tariff { Yen }

internal data SurrenderDay { day: Date, refund: Yen, is_worth_trying: Bool }

internal type Search =
  | usual           // for the plan without the option
  | only_pass       // with the option, for an operator's only held pass
  | one_of_several  // with the option, for any other

// Lists the days from the last to the first. As a rule, one is worth trying only if it refunds more
// than any later one, since otherwise the pass can be held for longer at no cost.
internal fn walk_back(
  pass: Pass,
  legs: [Rides],
  first: Date,
  search: Search,
) -> List<SurrenderDay> {
  claim every found in result {
    found.day >= first
      and pass.section.operator.is_open_on(found.day)
      and found.refund == refund_on(pass, found.day)
      and if found.is_worth_trying { found.refund > 0 }
  }

  tries_every_day = may_pay_to_give_up_rides(pass, legs, search)
  var days = List<SurrenderDay>(), later_refund: Yen = 0
  for day in reverse days_to_surrender(pass, legs, first) {
    refund = refund_on(pass, day)
    is_worth_trying = refund > later_refund or tries_every_day and refund > 0
    days.push(SurrenderDay { day, refund, is_worth_trying })
    later_refund = refund
  }

  days
}

// Giving up a ride for no more refund can still pay, if a new pass could then start with that ride
// and be good for another leg too. Pricing every day is slow, so each search looks only for the
// cases in which README.md promises that no other day is cheaper.
fn may_pay_to_give_up_rides(pass: Pass, legs: [Rides], search: Search) -> Bool {
  match search {
    // The promise is for an old leg inside a new one. The old leg's pass is good for the new leg
    // only if they have the same stops.
    :usual => covers_repriced_leg(pass, legs)

    // The promise holds however the legs overlap, so this takes in the case above, and more.
    :only_pass => covers_overlapping_leg(pass, legs)

    // Nothing is promised where legs overlap.
    :one_of_several => false
  }
}

// The pass is good for an old leg that has the same stops as a new one, at other prices.
fn covers_repriced_leg(pass: Pass, legs: [Rides]) -> Bool {
  legs.any(leg => {
    not leg.is_new_leg and pass.section.includes(leg.section) and legs.any(new => {
      new.is_new_leg
        and new.section.offers != leg.section.offers
        and new.section.is_same_stretch(leg.section)
    })
  })
}

// The pass is good for a leg that includes a different one, on either route.
fn covers_overlapping_leg(pass: Pass, legs: [Rides]) -> Bool {
  legs.any(leg => {
    pass.section.includes(leg.section)
      and legs.any(other => other.section != leg.section and leg.section.includes(other.section))
  })
}

// Refunds only shrink, so the best day is the first open one from `first`, or from a day on which
// the pass is used. Lists those in order, each once.
internal fn days_to_surrender(pass: Pass, legs: [Rides], first: Date) -> List<Date> {
  claim every day in result { day >= first and pass.section.operator.is_open_on(day) }

  var wanted: List<Date> = [first]
  for leg in legs {
    wanted.append(leg.days.filter(day => day > first and pass.covers(leg.section, day)))
  }

  wanted.sort()
  prove every day in wanted { day >= first }

  var days = List<Date>()
  for day in wanted {
    if days.last() is some(last) and day <= last { continue }
    open_day = pass.section.operator.next_open_day(day) else break
    days.push(open_day)
  }

  days
}
