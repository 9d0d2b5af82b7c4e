// Lists what could be done with one held pass, and the least that each choice could come to.

import time { Date }
import ./commute { Rides }
import ./cover { cover, rides_left }
import ./exchange { promised_by }
import ./pass { Pass }
import ./plan { Action, Decision, Plan }
import ./refund { exchange_refund_on, refund_on }
import ./resettle { days_to_surrender }
import ./tariff { Section, WithinDays }

// All that matters to the choice, once the other held passes are decided.
internal data Outlook {
  pass: Pass,
  settles: Date,
  legs: List<Rides>,  // the rides with its operator that no other held pass covers
  new_legs: List<Section>,
  promised: List<Pass>,  // for the operator's other exchanges
}

// The adjustment is no lower than `at_least`.
internal data Quote { action: Action, at_least: Int }

// The days to hand a pass in on, from one of its rides up to the day before the next. They all
// leave the same rides to pay for.
data Gap { first: Date, next_ride: Date? }

internal fn Outlook.plan_with(self, action: Action) -> Plan {
  decisions: List<Decision> = [Decision { pass: @pass, action }]
  cover(@legs, decisions, @settles, @promised + promised_by(decisions))
}

// Of two quotes that come to the same, the one that's listed first is preferred.
internal fn Outlook.quotes(self, holding: Action) -> List<Quote> {
  var quotes: List<Quote> = [Quote { action: holding, at_least: @plan_with(holding).adjustment() }]
  var exchanges = List<Quote>(), days = days_to_surrender(@pass, @legs, @settles)
  days.dedup()
  for at, day in reverse days {
    refund = refund_on(@pass, day)
    if refund == 0 and exchange_refund_on(@pass, day) == 0 { continue }

    plan = @plan_with(:surrender(day, refund))
    if refund > 0 {
      quotes.push(Quote { action: :surrender(day, refund), at_least: plan.adjustment() })
    }

    if @pass.section.operator.exchange is some(terms) {
      gap = Gap { first: day, next_ride: days.get(at + 1) }
      exchanges.append(@exchanges_in(gap, terms.within_days, plan))
    }
  }

  quotes + exchanges
}

// `plan` is what would be bought if the pass were simply surrendered in the gap.
fn Outlook.exchanges_in(self, gap: Gap, within_days: WithinDays, plan: Plan) -> List<Quote> {
  var quotes = List<Quote>()
  for leg in rides_left(@legs, plan.decisions) {
    if not @could_buy_for(leg.section) { continue }

    for starts in leg.days {
      day = gap.first_day_for(starts, within_days) else continue
      refund = exchange_refund_on(@pass, day)
      if refund == 0 { continue }

      for offer in leg.section.offers {
        new_pass = Pass { section: leg.section, starts, months: offer.months, price: offer.price }
        quotes.push(Quote {
          action: :exchange(day, refund, new_pass),
          at_least: offer.price - refund,
        })
      }
    }
  }

  quotes.sorted_by(quote => preference(quote.action, plan))
}

fn Outlook.could_buy_for(self, section: Section) -> Bool {
  @new_legs.any(leg => section.is_same_stretch(leg)) and not section.is_same_stretch(@pass.section)
}

// Refunds only shrink, so the best day is the first that's in time for the new pass.
fn Gap.first_day_for(self, starts: Date, within_days: WithinDays) -> Date? {
  if starts <= @first { return none }

  wait = max(time.days_between(@first, starts) - within_days, 0)
  day = @first.plus_days(wait) else panic("it's before the new pass starts")
  if @next_ride is some(ride) and day >= ride { none } else { day }
}

// Lower is better. A pass that would be bought anyway leaves the usual ties as they are. Failing
// that, a fare goes before a pass, and a shorter pass before a longer one.
fn preference(action: Action, plan: Plan) -> (Bool, Int, Int, Text) {
  :exchange(_, _, pass) = action else panic("only exchanges are sorted")
  is_extra = not plan.purchases.has(pass)
  starts = pass.starts.day_number()
  (is_extra, if is_extra { -starts } else { starts }, pass.months, pass.section.name)
}
