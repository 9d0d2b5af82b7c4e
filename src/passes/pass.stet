// A pass, and the rides that it's good for.

pub module

import time { Date }
import ./tariff { Months, Section, Yen }

pub data Pass { section: Section, starts: Date, months: Months, price: Yen }

// A term ends on the day before the same day of the month comes round. If its last month has no
// such day, it ends with that month, so a month from January 31 lasts through February.
pub fn is_in_term(starts: Date, months: Months, day: Date) -> Bool {
  spec months_on = (day.year - starts.year) * 12 + day.month - starts.month
  claim result
    == (starts <= day and (months_on < months or months_on == months and day.day < starts.day))

  starts <= day and starts.months_until(day) < months
}

pub fn Pass.is_valid_on(self, day: Date) -> Bool { is_in_term(@starts, @months, day) }

pub fn Pass.has_expired_by(self, day: Date) -> Bool {
  // It has expired just when no day of its term is left.
  claim result == every later: Date { later < day or not is_in_term(@starts, @months, later) }

  @starts <= day and not @is_valid_on(day)
}

pub fn Pass.covers(self, section: Section, day: Date) -> Bool {
  claim result == (is_in_term(@starts, @months, day) and @section.includes(section))

  @is_valid_on(day) and @section.includes(section)
}

// Says whether the price list has a pass of this term at this price.
pub spec fn Pass.is_on_sale(self) -> Bool {
  any offer in @section.offers { offer.months == @months and offer.price == @price }
}

// Says whether each pass starts on a day when no other in the list covers its section.
pub spec fn has_no_doubles(passes: [Pass]) -> Bool {
  every at, pass in passes {
    every other_at, other in passes {
      other_at == at or not other.covers(pass.section, pass.starts)
    }
  }
}
