// Compares adjustments with a slow model, which tries every calendar day for each surrender and
// each purchase. It has its own terms, calendar and refunds, and counts days from April 1.
import random
import time { Date }
import ./calendar { Calendar }
import ./commute { Period, Route, Transfer }
import ./pass { Pass }
import ./resettle { resettle }
import ./samples { bus_dx, on, rail_abcd, rail_de, tram_ey }
import ./tariff { Section }

const renewal = 183
const month_starts = [0, 30, 61, 91, 122, 153, 183, 214, 244, 275, 306, 335, 366]

fn date_of(day: Int) -> Date { on("04-01").plus_days(day) else panic("it's within a year") }

fn day_after_term(starts: Int, months: Int) -> Int {
  month = month_starts.count(first => first <= starts) - 1
  min(month_starts[month + months] + starts - month_starts[month], month_starts[month + months + 1])
}

data Held { starts: Int, months: Int, price: Int }

fn model_refund(section: Section, held: Held, day: Int) -> Int {
  terms = section.operator.refund
  if day < held.starts { return held.price - terms.fee }
  if day >= day_after_term(held.starts, held.months) { return 0 }

  var months = 1
  while day >= day_after_term(held.starts, months) { months += 1 }
  periods = 3 * (months - 1) + min((day - day_after_term(held.starts, months - 1)) / 10 + 1, 3)
  round_trips = (day - held.starts + 1) * 2 * section.fare
  used = match terms.method {
    :months if day - held.starts < terms.grace_days => round_trips
    :months => months / 3 * section.offers[1].price + months % 3 * section.offers[0].price
    :ten_days => periods * 10 * ((held.price - 1) / (30 * held.months) + 1)
    :round_trips => round_trips
  }

  max(held.price - used - terms.fee, 0)
}

// `trips` has the number of round trips to pay for on each day.
fn cheapest_travel(section: Section, trips: [Int], settles: Int) -> Int {
  var from = List.filled(366, 0)
  for day in reverse 0..renewal {
    from[day] = trips[day] * 2 * section.fare + from[day + 1]
    if day < settles or from[day] == 0 { continue }
    for offer in section.offers {
      from[day] = min(from[day], offer.price + from[day_after_term(day, offer.months)])
    }
  }

  from[0]
}

fn lowest_adjustment(
  section: Section,
  trips: [Int],
  settles: Int,
  held: Held,
  is_kept: Bool,
) -> Int {
  var unpaid = copy trips, outcomes = List<Int>()
  for day in 0..min(day_after_term(held.starts, held.months), renewal) {
    if day >= held.starts { unpaid[day] = 0 }
    if day >= settles and not is_kept {
      outcomes.push(cheapest_travel(section, unpaid, settles) - model_refund(section, held, day))
    }
  }

  outcomes.push(cheapest_travel(section, unpaid, settles))
  outcomes.min() else panic("one was just added")
}

// No section here includes another, and each has at most one pass, so they can be priced apart.
test "the adjustment is the lowest that any dates would give" (seed: u32) {
  var rng = random.new(seed)
  settles = rng.below(renewal)
  moves = rng.below(renewal + 1)
  days_off = List.filled_by(rng.below(80), _ => rng.below(renewal))
  route = Route { legs: [], calendar: Calendar { holidays: days_off.map(date_of) } }
  var transfer = Transfer {
    employee: "E1",
    moves: date_of(moves),
    old_route: route,
    new_route: route,
    passes: [],
  }

  var expected = 0
  for section in [rail_abcd, rail_de, bus_dx, tram_ey] {
    old_legs = [0, 1, 1, 2][rng.below(4)]
    new_legs = [0, 0, 1, 2][rng.below(4)]
    transfer.old_route.legs.grow_by(old_legs, section)
    transfer.new_route.legs.grow_by(new_legs, section)
    trips = List.filled_by(renewal, day => {
      is_off = day % 7 is 2 | 3 or days_off.has(day)  // April 1 is a Thursday.
      is_already_paid = day < settles and day < moves
      if is_off or is_already_paid { 0 } else if day < moves { old_legs } else { new_legs }
    })

    if rng.chance(0.2) {
      expected += cheapest_travel(section, trips, settles)
      continue
    }

    offer = section.offers[rng.below(3)]
    starts = if rng.chance(0.5) { 0 } else { rng.below(renewal) }
    transfer.passes.push(Pass {
      section,
      starts: date_of(starts),
      months: offer.months,
      price: offer.price,
    })

    held = Held { starts, months: offer.months, price: offer.price }
    is_kept = new_legs > 0 and day_after_term(starts, offer.months) > moves
    expected += lowest_adjustment(section, trips, settles, held, is_kept)
  }

  period = Period { starts: date_of(0), settles: date_of(settles), renews: date_of(renewal) }
  expect resettle(period, transfer).adjustment() == expected
}
