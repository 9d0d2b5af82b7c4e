// An employee's change of route, and the rides that it leaves to be paid for.

pub module

import json { Json }
import time { Date }
import ./calendar { Calendar, is_ascending }
import ./pass { Pass }
import ./tariff { Operator, Section }

// The dates that all employees share. An advance is for months, so a far-off renewal is a mistake,
// such as a placeholder of 9999-12-31, and would have payroll pay for years of travel. So is a
// settlement before the advance, which would dock whole refunds for passes that have been used.
pub data Period is Json {
  starts: Date,   // the first day that the advance paid for
  settles: Date,  // the first day on which a pass can be surrendered or bought
  renews: Date,   // the first day of the next advance
}
  where starts < renews and settles < renews, "must start and settle before it renews",
    starts <= settles, "can't settle before it starts",
    starts.months_until(renews) < 13, "must be shorter than 13 months"

// Each leg is ridden out and back on every working day. Someone who walks has no legs.
pub data Route { legs: List<Section>, calendar: Calendar = Calendar {} }

pub data Transfer {
  employee: Text,
  moves: Date,  // the first day of the new route
  old_route: Route,
  new_route: Route,
  passes: List<Pass>,
}

// A round trip over one leg on each of these days.
pub data Rides { section: Section, days: List<Date>, is_new_leg: Bool = false }

pub fn Rides.single_fares(self) -> Int { @section.round_trip_fare() * @days.size }

// Picks out all the legs that this operator's passes could matter to. The others cost the same
// whatever becomes of those passes.
internal fn legs_run_by(operator: Operator, legs: [Rides]) -> List<Rides> {
  legs.filter(leg => leg.section.operator.name == operator.name)
}

// Says whether a day is this settlement's to cover. The advance has already paid for the days on
// the old route that are past, but nothing has paid for those on the new one.
pub spec fn is_to_cover(period: Period, transfer: Transfer, day: Date) -> Bool {
  period.starts <= day < period.renews and (day >= period.settles or day >= transfer.moves)
}

pub spec fn Transfer.legs(self) -> [Section] { @old_route.legs + @new_route.legs }

// Says whether the employee rides on a day over the leg that has this position in `legs()`.
pub spec fn Transfer.rides_on(self, leg: Int, day: Date) -> Bool {
  if leg < @old_route.legs.size {
    day < @moves and @old_route.calendar.is_working_day(day)
  } else {
    day >= @moves and @new_route.calendar.is_working_day(day)
  }
}

// Lists the rides over each leg of the old route, and then each leg of the new one.
pub fn rides_to_cover(period: Period, transfer: Transfer) -> List<Rides> {
  claim result.size == transfer.legs().size
  claim every leg, rides in result { rides.section == transfer.legs()[leg] }
  claim every leg, rides in result { rides.is_new_leg == (leg >= transfer.old_route.legs.size) }
  claim every rides in result { is_ascending(rides.days) }
  claim every leg, rides in result {
    every day: Date {
      rides.days.has(day) == (is_to_cover(period, transfer, day) and transfer.rides_on(leg, day))
    }
  }

  old_rides = transfer.old_route.rides(period.settles, min(transfer.moves, period.renews), false)
  new_rides = transfer.new_route.rides(max(period.starts, transfer.moves), period.renews, true)
  old_rides + new_rides
}

fn Route.rides(self, first: Date, end: Date, is_new_leg: Bool) -> List<Rides> {
  days = @calendar.working_days(first, end)
  @legs.map(section => Rides { section, days, is_new_leg })
}
