// What the claims mean by handing in a held pass properly, and by still needing one. Nothing here
// is built.

pub module

import time { Date }
import ./commute { Period, Transfer, is_to_cover }
import ./pass { Pass }
import ./plan { Action, Decision, Plan }
import ./refund_rules { exchange_refund_due, refund_due }

// A pass is handed in at an open counter, neither in the past nor too late, and brings just the
// refund that's due that day.
pub spec fn is_honored(period: Period, pass: Pass, action: Action) -> Bool {
  match action {
    :keep | :let_expire => true
    :surrender(day, refund) => day >= period.settles
      and pass.section.operator.is_open_on(day)
      and not pass.has_expired_by(day)
      and 0 < refund <= pass.price - pass.section.operator.refund.fee
      and refund == refund_due(pass, day)
    :exchange(day, refund, _) => day >= period.settles
      and pass.section.operator.is_open_on(day)
      and not pass.has_expired_by(day)
      and pass.section.operator.exchange is some(terms)
      and 0 < refund <= pass.price - terms.fee
      and refund == exchange_refund_due(pass, day)
  }
}

// The pass could be surrendered on that day, before it's handed in, and for more.
pub spec fn would_refund_more(period: Period, decision: Decision, sooner: Date) -> Bool {
  sooner >= period.settles
    and decision.pass.section.operator.is_open_on(sooner)
    and (if decision.action is :surrender(day, _) | :exchange(day, _, _) { sooner < day })
    and refund_due(decision.pass, sooner) > decision.refund()
}

// The commute has a later ride that only this held pass covers.
pub spec fn needs_held_pass_after(
  period: Period,
  transfer: Transfer,
  plan: Plan,
  decision: Decision,
  sooner: Date,
) -> Bool {
  any leg, section in transfer.legs() {
    any day: Date {
      day > sooner
        and is_to_cover(period, transfer, day)
        and transfer.rides_on(leg, day)
        and plan.depends_on(decision, section, day)
    }
  }
}
