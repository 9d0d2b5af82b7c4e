// What an operator pays back for a pass.

pub module

import time { Date }
import ./pass { Pass }
import ./refund_rules {
  cheapest_price, charge_due, day_of_term_month, due_by_months, due_by_ten_days, refund_due,
  due_on_terms, exchange_refund_due,
}
import ./tariff { ExchangeTerms, RefundTerms, Yen }

// Returns the refund for a pass that's handed in at the end of `day`, which counts as used.
pub fn refund_on(pass: Pass, day: Date) -> Yen {
  claim result == refund_due(pass, day)

  // No refund is more than was paid, and the fee is never forgotten.
  claim result == 0 or result + pass.section.operator.refund.fee <= pass.price
  claim if pass.has_expired_by(day) { result == 0 }

  refund_on_terms(pass, pass.section.operator.refund, day)
}

// The same for a pass that's exchanged. It's zero if the operator has no exchange terms.
pub fn exchange_refund_on(pass: Pass, day: Date) -> Yen {
  claim result == exchange_refund_due(pass, day)
  claim result == 0
    or pass.section.operator.exchange is some(terms) and result + terms.fee <= pass.price
  claim if pass.has_expired_by(day) { result == 0 }

  ExchangeTerms { method, fee, grace_days, .. } = pass.section.operator.exchange else return 0
  refund_on_terms(pass, RefundTerms { method, fee, grace_days }, day)
}

fn refund_on_terms(pass: Pass, terms: RefundTerms, day: Date) -> Yen {
  claim result == due_on_terms(pass, terms, day)

  if pass.has_expired_by(day) { return 0 }
  used = if day < pass.starts { 0 } else { charge_for_use(pass, terms, day) }
  max(pass.price - used - terms.fee, 0)
}

fn charge_for_use(pass: Pass, terms: RefundTerms, day: Date) -> Size {
  require pass.is_valid_on(day)
  claim result == charge_due(pass, terms, day)

  days_used = time.days_between(pass.starts, day) + 1
  by_round_trips = days_used * pass.section.round_trip_fare()
  charge = match terms.method {
    :months => charge_by_months(pass, day)
    :ten_days => charge_by_ten_days(pass, day)
    :round_trips => by_round_trips
  }

  if days_used <= terms.grace_days { min(charge, by_round_trips) } else { charge }
}

// Returns the price of the cheapest passes that would have lasted for the months that have begun.
fn charge_by_months(pass: Pass, day: Date) -> Int {
  proved require pass.is_valid_on(day)
  claim result == due_by_months(pass, day)

  months_begun = pass.starts.months_until(day) + 1

  // No whole month is left to refund, even if prices have fallen since the pass was bought.
  if months_begun == pass.months { return pass.price }

  var cheapest_for: List<Int> = [0]
  for months in 1..=months_begun {
    invariant cheapest_for.size == months
    invariant every fewer, price in cheapest_for {
      price == cheapest_price(pass, fewer, pass.section.offers.size)
    }

    var cheapest: Int = pass.price
    for at, offer in pass.section.offers {
      invariant cheapest == cheapest_price(pass, months, at)

      cheapest = min(cheapest, offer.price + cheapest_for[max(months - offer.months, 0)])
    }

    cheapest_for.push(cheapest)
  }

  cheapest_for[months_begun]
}

// Every month counts as three periods of ten days, and the daily rate is rounded up to a whole yen.
fn charge_by_ten_days(pass: Pass, day: Date) -> Int {
  proved require pass.is_valid_on(day)
  claim result == due_by_ten_days(pass, day)

  whole_months = pass.starts.months_until(day)
  month_turns = pass.starts.plus_months(whole_months) else panic("it's no later than the day")

  // If that month is too short to have the term's own day, the next begins after it.
  days_over = time.days_between(month_turns, day)
    + if month_turns.day == pass.starts.day { 1 } else { 0 }
  prove days_over == day_of_term_month(pass.starts, day)

  days_charged = 30 * whole_months + min(days_over.round_up(10), 30)
  days_charged * pass.price.ceil_div(30 * pass.months)
}
