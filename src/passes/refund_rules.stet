// The operators' refund terms as README.md words them, for claims to hold refund.stet to. Nothing
// here is built, and it mustn't share any arithmetic with the code that it judges.

pub module

import time { Date }
import ./pass { Pass }
import ./tariff { Offer, RefundTerms }

pub spec fn refund_due(pass: Pass, day: Date) -> Int {
  due_on_terms(pass, pass.section.operator.refund, day)
}

pub spec fn exchange_refund_due(pass: Pass, day: Date) -> Int {
  terms = pass.section.operator.exchange else return 0
  due_on_terms(
    pass,
    RefundTerms { method: terms.method, fee: terms.fee, grace_days: terms.grace_days },
    day,
  )
}

pub spec fn due_on_terms(pass: Pass, terms: RefundTerms, day: Date) -> Int {
  unused = pass.price - terms.fee
  if day < pass.starts { return max(unused, 0) }
  if month_of_term(pass.starts, day) > pass.months { return 0 }
  max(unused - charge_due(pass, terms, day), 0)
}

pub spec fn charge_due(pass: Pass, terms: RefundTerms, day: Date) -> Int {
  days_used = time.epoch_day(day) - time.epoch_day(pass.starts) + 1
  round_trips = days_used * 2 * pass.section.fare
  charge = match terms.method {
    :months => due_by_months(pass, day)
    :ten_days => due_by_ten_days(pass, day)
    :round_trips => round_trips
  }

  if days_used <= terms.grace_days and round_trips < charge { round_trips } else { charge }
}

pub spec fn due_by_months(pass: Pass, day: Date) -> Int {
  month = month_of_term(pass.starts, day)
  if month == pass.months {
    pass.price
  } else {
    cheapest_price(pass, month, pass.section.offers.size)
  }
}

pub spec fn due_by_ten_days(pass: Pass, day: Date) -> Int {
  nth_day = day_of_term_month(pass.starts, day)
  third = if nth_day <= 10 { 1 } else if nth_day <= 20 { 2 } else { 3 }
  thirds_begun = 3 * (month_of_term(pass.starts, day) - 1) + third
  daily_rate = (pass.price + 30 * pass.months - 1) / (30 * pass.months)
  10 * thirds_begun * daily_rate
}

// Says which month of a term a day is in, counting from 1.
pub spec fn month_of_term(starts: Date, day: Date) -> Int {
  (day.year - starts.year) * 12
    + day.month
    - starts.month
    + if day.day >= starts.day { 1 } else { 0 }
}

// Says which day of that month it is, counting from 1.
pub spec fn day_of_term_month(starts: Date, day: Date) -> Int {
  time.epoch_day(day) - time.epoch_day(term_month_began(starts, day)) + 1
}

// A month of the term begins on the term's own day, or on the 1st after a month that lacks that
// day.
pub spec fn term_month_began(starts: Date, day: Date) -> Date {
  if day.day >= starts.day { return Date { ..day, day: starts.day } }
  if day.month == 1 {
    return if day.year == 0 { day } else { Date { year: day.year - 1, month: 12, day: starts.day } }
  }

  if starts.day > time.month_length(day.year, day.month - 1) { return Date { ..day, day: 1 } }
  Date { ..day, month: day.month - 1, day: starts.day }
}

// The lowest price of this pass, or of passes that last for `months`, if the last of those is one
// of the first `choices` on the price list. The two public lemmas below show that.
pub spec fn cheapest_price(pass: Pass, months: Int, choices: Int) -> Int {
  decreases (months, choices)
  claim 0 <= result <= pass.price

  offers = pass.section.offers
  if months <= 0 { return 0 }
  last = offers.get(choices - 1) else return pass.price
  with_last = last.price + cheapest_price(pass, max(months - last.months, 0), offers.size)
  min(with_last, cheapest_price(pass, months, choices - 1))
}

// Waiting never brings more, so the first day on which a pass can go is the best.
pub proof fn refunds_only_shrink(pass: Pass, day: Date, later: Date) {
  claim if day <= later { refund_due(pass, later) <= refund_due(pass, day) }

  if pass.starts <= day <= later {
    more_months_cost_more(
      pass,
      month_of_term(pass.starts, day),
      month_of_term(pass.starts, later),
      pass.section.offers.size,
    )

    prove due_by_ten_days(pass, day) <= due_by_ten_days(pass, later)
  }
}

proof fn more_months_cost_more(pass: Pass, months: Int, more: Int, choices: Int) {
  require months <= more
  decreases (more, choices)
  claim cheapest_price(pass, months, choices) <= cheapest_price(pass, more, choices)

  if months > 0 and pass.section.offers.get(choices - 1) is some(last) {
    more_months_cost_more(pass, months, more, choices - 1)
    more_months_cost_more(
      pass,
      max(months - last.months, 0),
      max(more - last.months, 0),
      pass.section.offers.size,
    )
  }
}

pub spec fn lasts_for(pass: Pass, basket: [Offer], months: Int) -> Bool {
  basket.sum(offer => offer.months) >= months
    and every offer in basket { pass.section.offers.has(offer) }
}

// Nobody is charged more than some passes on sale would have cost.
pub proof fn no_basket_is_cheaper(pass: Pass, months: Int, basket: [Offer]) {
  require lasts_for(pass, basket, months)
  decreases basket.size
  claim cheapest_price(pass, months, pass.section.offers.size) <= basket.sum(offer => offer.price)

  if months > 0 and basket.last() is some(last) {
    no_basket_is_cheaper(pass, max(months - last.months, 0), basket[..basket.size - 1])
    tries_every_offer(pass, months, pass.section.offers.size)
  }
}

proof fn tries_every_offer(pass: Pass, months: Int, choices: Int) {
  require months > 0, 0 <= choices <= pass.section.offers.size
  decreases choices
  claim every offer in pass.section.offers[..choices] {
    cheapest_price(pass, months, choices)
      <= offer.price + cheapest_price(pass, max(months - offer.months, 0), pass.section.offers.size)
  }

  if choices > 0 { tries_every_offer(pass, months, choices - 1) }
}

// Nor less, which would count on a refund that the operator won't pay.
pub proof fn some_basket_costs_that(pass: Pass, months: Int) {
  spec price = cheapest_price(pass, months, pass.section.offers.size)
  spec basket = cheapest_basket(pass, months, pass.section.offers.size)
  claim price == pass.price
    or lasts_for(pass, basket, months) and basket.sum(offer => offer.price) == price
}

spec fn cheapest_basket(pass: Pass, months: Int, choices: Int) -> [Offer] {
  decreases (months, choices)

  spec price = cheapest_price(pass, months, choices)
  claim price == pass.price
    or lasts_for(pass, result, months) and result.sum(offer => offer.price) == price

  offers = pass.section.offers
  if months <= 0 { return [] }
  last = offers.get(choices - 1) else return []
  if cheapest_price(pass, months, choices) == cheapest_price(pass, months, choices - 1) {
    return cheapest_basket(pass, months, choices - 1)
  }

  cheapest_basket(pass, max(months - last.months, 0), offers.size) + [last]
}
