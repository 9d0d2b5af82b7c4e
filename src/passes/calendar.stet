// The days on which a workplace, or an operator's counter, is open.

pub module

import json { Json }
import time { Date }

pub type Weekday = mon | tue | wed | thu | fri | sat | sun

pub data Calendar is Json {
  weekdays: List<Weekday> = [:mon, :tue, :wed, :thu, :fri],
  holidays: List<Date> = [],
  extra_days: List<Date> = [],  // worked whatever the other two say
}

pub fn Calendar.is_working_day(self, day: Date) -> Bool {
  claim if @extra_days.has(day) {
    result
  } else if @holidays.has(day) {
    not result
  } else {
    result == @weekdays.has(weekday_of(day))
  }

  @extra_days.has(day) or @weekdays.has(Weekday.all[day.weekday() - 1]) and not @holidays.has(day)
}

// Counts from a known Monday, so that it doesn't depend on the order of Weekday's cases.
pub spec fn weekday_of(day: Date) -> Weekday {
  match time.days_between(Date { year: 2027, month: 1, day: 4 }, day).floor_mod(7) {
    0 => :mon
    1 => :tue
    2 => :wed
    3 => :thu
    4 => :fri
    5 => :sat
    else => :sun
  }
}

// Lists the working days in order, from `first` up to the day before `end`.
pub fn Calendar.working_days(self, first: Date, end: Date) -> List<Date> {
  claim every day: Date {
    result.has(day) == (first <= day < end and @is_working_day(day))
  }

  claim is_ascending(result)

  first.through(end).filter(day => day < end and @is_working_day(day))
}

// Returns the first working day on or after `first`.
pub fn Calendar.next_working_day(self, first: Date) -> Date? {
  claim if result is some(found) { found >= first and @is_working_day(found) }
  claim every day: Date {
    if day >= first and @is_working_day(day) { result is some(found) and found <= day }
  }

  // The search below would otherwise run to the end of time.
  if @weekdays.is_empty() { return @extra_days.filter(day => day >= first).min() }

  var day = first
  while not @is_working_day(day) { day = try day.plus_days(1) }
  day
}

// Returns the last working day on or before `last`.
pub fn Calendar.last_working_day(self, last: Date) -> Date? {
  claim if result is some(found) { found <= last and @is_working_day(found) }
  claim every day: Date {
    if day <= last and @is_working_day(day) { result is some(found) and found >= day }
  }

  var day = last
  while not @is_working_day(day) { day = try day.plus_days(-1) }
  day
}

// Says whether the days are in order, with none listed twice.
pub spec fn is_ascending(days: [Date]) -> Bool {
  every at, day in days {
    every earlier in 0..at { days[earlier] < day }
  }
}
