// Catches slips in the price list and in each transfer, before they reach anyone's pay.

pub module

import time { Date }
import ./commute { Period, Transfer }
import ./pass { Pass }
import ./tariff { Offer, Section, Yen, runs_like }

pub data MoveOutsidePeriod { employee: Text, moves: Date }

pub MoveOutsidePeriod is Shown {
  fn text(self) -> Text {
    "employee {@employee} moves on {@moves}, which is outside the period"
  }
}

pub data PassAfterPeriod { employee: Text, starts: Date }

pub PassAfterPeriod is Shown {
  fn text(self) -> Text {
    "employee {@employee} holds a pass from {@starts}, which is after the period"
  }
}

// The two sections may have the same name.
pub data RepeatedPass { employee: Text, starts: Date, section: Text, other_section: Text }

pub RepeatedPass is Shown {
  fn text(self) -> Text {
    names = "{@section} and {@other_section}"
    "employee {@employee} holds two passes from {@starts} over the same stops: {names}"
  }
}

// `listed` is the section's lowest price for the pass's term.
pub data UnlikelyPrice { employee: Text, section: Text, price: Yen, listed: Yen }

pub UnlikelyPrice is Shown {
  fn text(self) -> Text {
    "employee {@employee} holds a pass for {@section} at {@price.with_commas()} yen, "
      + "which isn't between half and double the listed price of {@listed.with_commas()}"
  }
}

pub data PassBeforePeriod { employee: Text, section: Text, starts: Date }

pub PassBeforePeriod is Shown {
  fn text(self) -> Text {
    "employee {@employee} holds a pass for {@section} from {@starts}, which ran out before the period"
  }
}

pub data UnlikelyOffer { section: Text, offer: Offer, fare: Yen }

pub UnlikelyOffer is Shown {
  fn text(self) -> Text {
    "section {@section} offers a {@offer.months}-month pass at {@offer.price.with_commas()} yen, "
      + "which isn't 6 to 150 fares of {@fare.with_commas()} yen for each month"
  }
}

// Catches a zero too few or too many in a fare or an offer, which would change refunds as well as
// costs. `resettle` doesn't call this, so call it for each section of a price list.
pub fn refuse_unlikely_offers(section: Section) fails UnlikelyOffer {
  claim succeeds == every offer in section.offers {
    6 * section.fare * offer.months <= offer.price <= 150 * section.fare * offer.months
  }

  for offer in section.offers {
    fare_a_month = section.fare * offer.months
    if offer.price < 6 * fare_a_month or offer.price > 150 * fare_a_month {
      fail UnlikelyOffer { section: section.name, offer, fare: section.fare }
    }
  }
}

// These are all of the reasons for which `resettle` refuses a transfer, in the order they're tried.
internal fn refuse_slips(period: Period, transfer: Transfer)
    fails MoveOutsidePeriod | PassAfterPeriod | RepeatedPass | UnlikelyPrice | PassBeforePeriod {
  claim succeeds == is_acceptable(period, transfer)

  // An earlier move belongs to the last advance. After a later one, the old passes might still be
  // needed on days that this plan doesn't look at.
  if not (period.starts <= transfer.moves <= period.renews) {
    fail MoveOutsidePeriod { employee: transfer.employee, moves: transfer.moves }
  }

  // This advance didn't pay for such a pass. If its year is mistyped, it would count as unused, and
  // the employee would be docked nearly all of its price.
  if transfer.passes.first_where(pass => pass.starts >= period.renews) is some(pass) {
    fail PassAfterPeriod { employee: transfer.employee, starts: pass.starts }
  }

  refuse_slips_in_passes(period, transfer)
}

fn refuse_slips_in_passes(period: Period, transfer: Transfer)
    fails RepeatedPass | UnlikelyPrice | PassBeforePeriod {
  claim succeeds == has_no_slips(period, transfer.passes)

  employee = transfer.employee
  for at, pass in transfer.passes {
    if transfer.passes[..at].first_where(earlier => is_repeat(earlier, pass)) is some(earlier) {
      fail RepeatedPass {
        employee,
        starts: pass.starts,
        section: earlier.section.name,
        other_section: pass.section.name,
      }
    }

    // Prices change, so the one that was paid needn't be on the list.
    if lowest_listed_price(pass) is some(listed)
        and (pass.price > 2 * listed or 2 * pass.price < listed) {
      fail UnlikelyPrice { employee, section: pass.section.name, price: pass.price, listed }
    }

    // If its year is mistyped, payroll would pay again for the rides that it really covers.
    if pass.has_expired_by(period.starts) {
      fail PassBeforePeriod { employee, section: pass.section.name, starts: pass.starts }
    }
  }
}

pub spec fn is_acceptable(period: Period, transfer: Transfer) -> Bool {
  belongs_to(period, transfer) and has_no_slips(period, transfer.passes)
}

pub spec fn belongs_to(period: Period, transfer: Transfer) -> Bool {
  period.starts <= transfer.moves <= period.renews
    and every pass in transfer.passes { pass.starts < period.renews }
}

pub spec fn has_no_slips(period: Period, passes: [Pass]) -> Bool {
  has_no_repeated_pass(passes) and every pass in passes {
    has_likely_price(pass) and not pass.has_expired_by(period.starts)
  }
}

pub spec fn has_no_repeated_pass(passes: [Pass]) -> Bool {
  every at, pass in passes {
    every earlier in 0..at {
      passes[earlier].starts != pass.starts or not runs_like(passes[earlier].section, pass.section)
    }
  }
}

// If the term is on sale, the price is at most double every offer of it, and at least half of one.
pub spec fn has_likely_price(pass: Pass) -> Bool {
  every offer in pass.section.offers {
    if offer.months == pass.months {
      pass.price <= 2 * offer.price and any other in pass.section.offers {
        other.months == pass.months and other.price <= 2 * pass.price
      }
    }
  }
}

fn lowest_listed_price(pass: Pass) -> Yen? {
  pass.section.offers.filter(offer => offer.months == pass.months).map(offer => offer.price).min()
}

// The terms and prices don't count, since either entry may have those wrong too.
fn is_repeat(a: Pass, b: Pass) -> Bool {
  a.starts == b.starts and a.section.is_same_stretch(b.section)
}
