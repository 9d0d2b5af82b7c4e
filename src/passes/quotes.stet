// Lists what could be done with one held pass, and the least that each choice could come to.

import time { Date }
import ./action_rules { is_honored }
import ./commute { Period, Rides }
import ./cover { cover, rides_left }
import ./exchange { promised_by, qualifies }
import ./floor { Floor }
import ./pass { Pass }
import ./plan { Action, Decision, PassesInHand, Plan }
import ./purchase_rules { can_be_bought, starts_with_own_ride }
import ./refund { exchange_refund_on }
import ./surrender_days { Search, SurrenderDay, walk_back }
import ./tariff { Section, Yen }

// All that matters to the choice, once the other held passes are decided.
internal data Outlook {
  pass: Pass,
  period: Period,
  legs: List<Rides>,  // the rides with its operator that no other held pass covers
  new_legs: List<Section>,
  promised: List<Pass>,  // for the operator's other exchanges

  // An operator's only pass has to get the very best choice. With several, the search saves time by
  // passing over choices that could only pay where legs overlap.
  is_only_pass: Bool,
}

// For an operator's only pass, the adjustment is no lower than `at_least`.
internal data Quote { action: Action, at_least: Int }

// A day on which the pass could be exchanged.
data Chance { day: Date, refund: Yen }

// The pass is handed in on its operator's terms, and any new pass that those need can be bought.
internal spec fn is_way_out(
  period: Period,
  new_legs: [Section],
  legs: [Rides],
  pass: Pass,
  action: Action,
) -> Bool {
  action is :surrender(_, _) | :exchange(_, _, _)
    and is_honored(period, pass, action)
    and if action is :exchange(day, _, new_pass) {
      qualifies(new_pass, pass, day, new_legs)
        and can_be_bought(new_pass, period.settles)
        and starts_with_own_ride(legs, new_pass)
    }
}

internal spec fn Outlook.allows(self, action: Action) -> Bool {
  is_way_out(@period, @new_legs, @legs, @pass, action)
}

internal fn Outlook.plan_with(self, action: Action) -> Plan {
  decisions: List<Decision> = [Decision { pass: @pass, action }]
  cover(@legs, decisions, @period.settles, @promised + promised_by(decisions))
}

// Of two quotes that come to the same, the one that's listed first is preferred. Exchanges that
// would come to more than `limit` may be left out.
internal fn Outlook.quotes(self, holding: Action, limit: Int) -> List<Quote> {
  claim every quote in result { quote.action == holding or @allows(quote.action) }

  var quotes: List<Quote> = [Quote { action: holding, at_least: @plan_with(holding).adjustment() }]
  var exchanges = List<Quote>(), end = @period.renews
  search: Search = if @is_only_pass { :only_pass } else { :one_of_several }
  days = walk_back(@pass, @legs, @period.settles, search)
  for SurrenderDay { day, refund, is_worth_trying } in days {
    invariant every quote in quotes { quote.action == holding or @allows(quote.action) }
    invariant every quote in exchanges { @allows(quote.action) }

    // Every open day up to the next of these leaves the same rides to pay for.
    chances = @chances(day, end)
    end = min(day, @period.renews)
    if not is_worth_trying and chances.is_empty() { continue }

    plan = @plan_with(:surrender(day, refund))
    if is_worth_trying {
      quotes.push(Quote { action: :surrender(day, refund), at_least: plan.adjustment() })
    }

    if not chances.is_empty() { exchanges.append(@exchanges(chances, plan, limit)) }
  }

  quotes + exchanges
}

// Lists the open days from `first` up to the day before `end` that have a refund, and a ride in
// time to start a new pass on.
fn Outlook.chances(self, first: Date, end: Date) -> List<Chance> {
  claim every chance in result {
    chance.day >= first
      and @pass.section.operator.is_open_on(chance.day)
      and 0 < chance.refund == exchange_refund_on(@pass, chance.day)
  }

  var chances = List<Chance>()
  for day in first.through(end) {
    if day == end { break }
    if not @pass.section.operator.is_open_on(day) { continue }
    if not @legs.any(leg => @has_ride_in_time(leg, day)) { continue }

    refund = exchange_refund_on(@pass, day)
    if refund == 0 { break }
    chances.push(Chance { day, refund })
  }

  chances
}

// `plan` is what would be bought if the pass were simply surrendered at one of these chances.
fn Outlook.exchanges(self, chances: [Chance], plan: Plan, limit: Int) -> List<Quote> {
  proved require every chance in chances {
    chance.day >= @period.settles
      and @pass.section.operator.is_open_on(chance.day)
      and 0 < chance.refund == exchange_refund_on(@pass, chance.day)
  }

  claim every quote in result { @allows(quote.action) }

  least_costs = if @is_only_pass { 0 } else { plan.new_costs() }
  unpaid = rides_left(@legs, PassesInHand { decisions: plan.decisions, purchases: @promised })
  var quotes = List<Quote>()
  for leg in unpaid {
    if not @could_buy_for(leg.section) { continue }

    floor = Floor.new(leg.section, unpaid, plan, @promised, @period.settles)
    for starts in leg.days {
      // Refunds only shrink, so the first chance to buy the new pass is the best.
      Chance { day, refund } = chances.first_where(chance => {
        @is_in_time(chance.day, starts) and leg.section.operator.is_open_on(chance.day)
      }) else continue

      for offer in leg.section.offers {
        at_least = max(floor.with_pass(starts, offer), least_costs) - refund
        if at_least > limit { continue }

        new_pass = Pass { section: leg.section, starts, months: offer.months, price: offer.price }
        quotes.push(Quote { action: :exchange(day, refund, new_pass), at_least })
      }
    }
  }

  quotes.sorted_by(quote => preference(quote.action, plan))
}

fn Outlook.has_ride_in_time(self, leg: Rides, day: Date) -> Bool {
  leg.days.any(starts => @is_in_time(day, starts)) and @could_buy_for(leg.section)
}

fn Outlook.is_in_time(self, day: Date, starts: Date) -> Bool {
  terms = @pass.section.operator.exchange else return false
  day < starts and time.days_between(day, starts) <= terms.within_days
}

fn Outlook.could_buy_for(self, section: Section) -> Bool {
  section.operator.name == @pass.section.operator.name
    and @new_legs.any(leg => section.is_same_stretch(leg))
    and not section.is_same_stretch(@pass.section)
}

// Lower is better. A pass that would be bought anyway leaves the usual ties as they are. Failing
// that, a fare goes before a pass, and a shorter pass before a longer one.
fn preference(action: Action, plan: Plan) -> (Bool, Int, Int, Text) {
  :exchange(_, _, pass) = action else panic("only exchanges are sorted")
  is_extra = not plan.purchases.has(pass)
  starts = pass.starts.day_number()
  (is_extra, if is_extra { -starts } else { starts }, pass.months, pass.section.name)
}
