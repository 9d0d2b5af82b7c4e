// Lists what could be done with one held pass, and what each choice would come to.

import time { Date }
import ./commute { Rides }
import ./cover { cover }
import ./pass { Pass }
import ./plan { Action, Decision, Plan }
import ./refund { refund_on }
import ./resettle { days_to_surrender }

// All that matters to the choice, once the other held passes are decided.
internal data Outlook {
  pass: Pass,
  settles: Date,
  legs: List<Rides>,  // the rides with its operator that no other held pass covers
}

internal data Quote { action: Action, adjustment: Int }

internal fn Outlook.plan_with(self, action: Action) -> Plan {
  cover(@legs, [Decision { pass: @pass, action }], @settles)
}

// Of two quotes that come to the same, the one that's listed first is preferred.
internal fn quotes_for(outlook: Outlook, holding: Action) -> List<Quote> {
  var quotes: List<Quote> = [
    Quote { action: holding, adjustment: outlook.plan_with(holding).adjustment() },
  ]
  var days = days_to_surrender(outlook.pass, outlook.legs, outlook.settles)
  days.dedup()
  for day in reverse days {
    refund = refund_on(outlook.pass, day)
    if refund == 0 { continue }

    action = Action.surrender(day, refund)
    quotes.push(Quote { action, adjustment: outlook.plan_with(action).adjustment() })
  }

  quotes
}
