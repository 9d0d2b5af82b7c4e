// What operators sell, at what prices, and on what terms they take a pass back.

pub module

part proofs/tariff

import json { Json }
import time { Date }
import ./calendar { Calendar }

// Both upper limits are far above anything on sale. They keep sums and products from overflowing.
pub type Yen = Int where 0 <= it <= 1_000_000_000
pub type Months = Int where 1 <= it <= 120

// How an operator charges for the part of a pass that has been used.
pub type RefundMethod =
  | months       // the price of passes for each month that has begun
  | ten_days     // a share of the price for each ten days that have begun
  | round_trips  // a round trip at the single fare for each calendar day

pub data RefundTerms is Json {
  method: RefundMethod,
  fee: Yen,
  // For this many days from its start, a pass is charged by round trips if that comes to less.
  grace_days: Size = 0,
}

pub type WithinDays = Int where 1 <= it <= 31

// The refund terms for someone who buys another of the operator's passes at the same visit.
pub data ExchangeTerms is Json {
  method: RefundMethod,
  fee: Yen,
  grace_days: Size = 0,
  within_days: WithinDays,  // The new pass has to start at most this long after the exchange.
}

pub data Operator {
  name: Text,
  refund: RefundTerms,
  exchange: ExchangeTerms? = none,

  // It's open on these working days, or with none, every day. Each leg and pass has a copy of its
  // operator, so they share the calendar.
  counter: Frozen<Calendar>? = none,
}

pub fn Operator.is_open_on(self, day: Date) -> Bool {
  claim result == if @counter is some(calendar) { calendar.is_working_day(day) }

  counter = @counter else return true
  counter.is_working_day(day)
}

// Returns the first day on or after `first` when the counter is open.
pub fn Operator.next_open_day(self, first: Date) -> Date? {
  claim if result is some(found) { found >= first and @is_open_on(found) }
  claim every day: Date {
    if day >= first and @is_open_on(day) { result is some(found) and found <= day }
  }

  counter = @counter else return first
  counter.next_working_day(first)
}

pub spec fn Operator.opens_between(self, first: Date, last: Date) -> Bool {
  any day: Date { first <= day <= last and @is_open_on(day) }
}

pub data Offer is Json { months: Months, price: Yen }

pub type Stops = List<Text> where it.size >= 2, "must have at least two stops"

// A stretch of one operator's line, which has its own fare and its own passes.
pub data Section {
  name: Text,
  operator: Operator,
  stops: Stops,  // every stop, in order from one end to the other
  fare: Yen,     // one way
  offers: List<Offer>,
}

pub fn Section.round_trip_fare(self) -> Int { 2 * @fare }

// Says whether a pass for this section can be used for the whole of `other`, in either direction.
// The stops between have to match too, since two lines may join the same two stations.
pub fn Section.includes(self, other: Section) -> Bool {
  claim result
    == (@operator.name == other.operator.name
      and (is_stretch_of(other.stops, @stops) or is_stretch_of(other.stops.reversed(), @stops)))

  // A pass is good for its own section, and never takes anyone to a stop that isn't on it.
  claim if self == other { result }
  claim if result {
    every stop in other.stops { @stops.has(stop) }
  }

  @operator.name == other.operator.name and has_run(@stops, other.stops)
}

// Says whether two sections differ only in name, direction or prices, so that a pass for either is
// good for both.
pub fn Section.is_same_stretch(self, other: Section) -> Bool {
  claim result == runs_like(self, other)

  @stops.size == other.stops.size and @includes(other)
}

// The same in terms of the stops, which is easier to reason from.
pub spec fn runs_like(a: Section, b: Section) -> Bool {
  a.operator.name == b.operator.name and (a.stops == b.stops or a.stops == b.stops.reversed())
}

// Says whether `part` is what's left of `stops` once some are cut from each end.
pub spec fn is_stretch_of(part: [Text], stops: [Text]) -> Bool {
  any first in 0..=stops.size - part.size { stops[first..first + part.size] == part }
}

fn has_run(stops: [Text], run: [Text]) -> Bool {
  claim result == (is_stretch_of(run, stops) or is_stretch_of(run.reversed(), stops))

  prove every first in 0..stops.size - run.size + 1 {
    (stops[first..first + run.size] == run.reversed())
      == (every i in 0..run.size { stops[first + i] == run[run.size - 1 - i] })
  }

  any first in 0..stops.size - run.size + 1 {
    (every i in 0..run.size { stops[first + i] == run[i] })
      or (every i in 0..run.size { stops[first + i] == run[run.size - 1 - i] })
  }
}
