// A small network, and the helpers that the library's tests share.
import time { Date }
import ./calendar { Calendar }
import ./commute { Period, Rides, Route, Transfer }
import ./pass { Pass }
import ./plan { Action, Plan }
import ./tariff { Months, Offer, Operator, RefundTerms, Section, Stops, Yen }

// Reads a date in 2027, such as "04-01".
pub fn on(month_and_day: Str) -> Date {
  Date.read("2027-{month_and_day}") else panic("a test names a real date")
}

pub const rail = Operator {
  name: "Rail",
  refund: RefundTerms { method: :months, fee: 220, grace_days: 7 },
}

pub const bus = Operator { name: "Bus", refund: RefundTerms { method: :round_trips, fee: 520 } }
pub const tram = Operator { name: "Tram", refund: RefundTerms { method: :ten_days, fee: 100 } }

// Each letter of the name is a stop. The prices are for one, three and six months.
pub fn line(operator: Operator, name: Str, fare: Yen, prices: [Yen; 3]) -> Section {
  stops: Stops = name.char_list().map(stop => "{stop}")
  offers: List<Offer> = [
    Offer { months: 1, price: prices[0] },
    Offer { months: 3, price: prices[1] },
    Offer { months: 6, price: prices[2] },
  ]

  Section { name, operator, stops, fare, offers }
}

pub const rail_abcd = line(rail, "ABCD", 330, [10_000, 28_500, 48_000])
pub const rail_bc = line(rail, "BC", 200, [6_000, 17_100, 28_800])
pub const rail_de = line(rail, "DE", 240, [7_000, 20_000, 34_000])
pub const bus_dx = line(bus, "DX", 220, [9_000, 25_600, 48_600])
pub const tram_ey = line(tram, "EY", 180, [5_000, 14_200, 27_010])

pub fn pass_for(section: Section, starts: Str, months: Months) -> Pass {
  offer = section.offers.first_where(offer => offer.months == months) else panic("it's on sale")
  Pass { section, starts: on(starts), months, price: offer.price }
}

// The half year from April, settled on this day.
pub fn settled_on(day: Str) -> Period {
  Period { starts: on("04-01"), settles: on(day), renews: on("10-01") }
}

// The employee was advanced six months for each leg of the old route.
pub fn transfer_on(moves: Str, old_legs: [Section], new_legs: [Section]) -> Transfer {
  Transfer {
    employee: "E1",
    moves: on(moves),
    old_route: Route { legs: old_legs },
    new_route: Route { legs: new_legs },
    passes: old_legs.map(leg => pass_for(leg, "04-01", 6)),
  }
}

// The rides on each weekday, from `first` up to the day before `end`.
pub fn weekdays(section: Section, first: Str, end: Str) -> Rides {
  Rides { section, days: Calendar {}.working_days(on(first), on(end)) }
}

pub fn actions(plan: Plan) -> List<Action> { plan.decisions.map(decision => decision.action) }

// A counter that's open on weekdays, other than these.
pub fn shut_on(days: [Str]) -> Calendar { Calendar { holidays: days.map(day => on(day)) } }

// The same transfer, with this counter for every operator.
pub fn with_counter(calendar: Calendar, take transfer: Transfer) -> Transfer {
  counter = Frozen.of(calendar)
  for edit leg in transfer.old_route.legs { leg.operator.counter = counter }
  for edit leg in transfer.new_route.legs { leg.operator.counter = counter }
  for edit pass in transfer.passes { pass.section.operator.counter = counter }
  transfer
}
