// The library's call for one employee, and all that's proved of its plan. The steps that make the
// plan are in steps.stet.

pub module

part proofs/resettle

import time { Date }
import ./action_rules { is_honored, needs_held_pass_after, would_refund_more }
import ./calendar { is_ascending }
import ./commute { Period, Rides, Transfer, is_to_cover, rides_to_cover }
import ./exchange { qualifies }
import ./idle { is_not_idle }
import ./pass { has_no_doubles }
import ./plan { Plan }
import ./slips {
  MoveOutsidePeriod, PassAfterPeriod, PassBeforePeriod, RepeatedPass, UnlikelyPrice, is_acceptable,
  refuse_slips,
}
import ./steps { make_plan, pay_ignores_order }
import ./tariff { runs_like }

// With `may_exchange`, a pass may be exchanged, and one that still serves may go if that's cheaper.
pub fn resettle(period: Period, transfer: Transfer, may_exchange: Bool = false) -> Plan
    fails MoveOutsidePeriod | PassAfterPeriod | RepeatedPass | UnlikelyPrice | PassBeforePeriod {
  claim succeeds == is_acceptable(period, transfer)

  // Every ride has a pass or else a single fare, and no other fare is paid.
  claim if succeeds {
    result.fares.size == transfer.legs().size and every leg, section in transfer.legs() {
      result.fares[leg].section == section and every day: Date {
        result.fares[leg].days.has(day)
          == (is_to_cover(period, transfer, day)
            and transfer.rides_on(leg, day)
            and not result.has_pass_for(section, day))
      }
    }
  }

  // No ride's fare is paid twice.
  claim if succeeds {
    every rides in result.fares { is_ascending(rides.days) }
  }

  // Each new pass can be bought at that price, and not in the past.
  claim if succeeds {
    every pass in result.purchases {
      pass.is_on_sale() and period.settles <= pass.starts < period.renews
    }
  }

  // Each is used on its first day, for a ride that no other pass covers, held or new. The ride is
  // over its own section, unless it's a new leg's pass that starts before the move.
  claim if succeeds {
    has_no_doubles(result.purchases) and every pass in result.purchases {
      any leg, section in transfer.legs() {
        transfer.rides_on(leg, pass.starts)
          and pass.covers(section, pass.starts)
          and (section == pass.section
            or pass.starts < transfer.moves and transfer.new_route.legs.has(pass.section))
          and (every other in result.purchases {
            other == pass or not other.covers(section, pass.starts)
          })
          and every decision in result.decisions { not decision.covers(section, pass.starts) }
      }
    }
  }

  // An exchange's new pass always starts with a ride over its own section.
  claim if succeeds {
    every decision in result.decisions {
      if decision.action is :exchange(_, _, pass) {
        any leg, section in transfer.legs() {
          section == pass.section and transfer.rides_on(leg, pass.starts)
        }
      }
    }
  }

  // Each held pass is dealt with once, in a way that its operator will honor.
  claim if succeeds {
    result.decisions.size == transfer.passes.size and every at, decision in result.decisions {
      decision.pass == transfer.passes[at] and is_honored(period, decision.pass, decision.action)
    }
  }

  // An exchange's refund is docked only with the option, and if the plan buys a pass that
  // qualifies.
  claim if succeeds {
    every decision in result.decisions {
      if decision.action is :exchange(day, _, new_pass) {
        may_exchange
          and result.purchases.has(new_pass)
          and qualifies(new_pass, decision.pass, day, transfer.new_route.legs)
      }
    }
  }

  // No new pass counts for two exchanges.
  claim if succeeds {
    every at, one in result.decisions {
      every other in result.decisions[..at] {
        if one.action is :exchange(_, _, a) and other.action is :exchange(_, _, b) { a != b }
      }
    }
  }

  // Nobody is docked twice for one pass, however it's written each time.
  claim if succeeds {
    every at, one in result.decisions {
      every other_at, other in result.decisions {
        if other_at != at and one.refund() > 0 and other.refund() > 0 {
          one.pass.starts != other.pass.starts
            or not one.pass.section.includes(other.pass.section)
            or not other.pass.section.includes(one.pass.section)
        }
      }
    }
  }

  // Nobody is docked more than twice what a pass of that term is on sale for.
  claim if succeeds {
    every decision in result.decisions {
      every offer in decision.pass.section.offers {
        if offer.months == decision.pass.months { decision.refund() <= 2 * offer.price }
      }
    }
  }

  // No plan rests on a pass from some other period: each is good on some day of this one.
  claim if succeeds {
    every pass in transfer.passes {
      any day: Date {
        period.starts <= day < period.renews and pass.is_valid_on(day)
      }
    }
  }

  // Nobody is told to hand in a pass before the advance has begun.
  claim if succeeds {
    every decision in result.decisions {
      if decision.action is :surrender(day, _) | :exchange(day, _, _) { day >= period.starts }
    }
  }

  // Nobody is sent to a shut counter to hand a pass in.
  claim if succeeds {
    every decision in result.decisions {
      if decision.action is :surrender(day, _) | :exchange(day, _, _) {
        decision.pass.section.operator.is_open_on(day)
      }
    }
  }

  // Each new pass has an open day to be bought on, that's neither past nor after it starts.
  claim if succeeds {
    every pass in result.purchases {
      pass.section.operator.opens_between(period.settles, pass.starts)
    }
  }

  // No pass is given up that the new route could use after the renewal, or without the option, on
  // any day.
  claim if succeeds {
    every decision in result.decisions {
      every leg in transfer.new_route.legs {
        every day: Date {
          if day >= transfer.moves and decision.pass.covers(leg, day) {
            decision.action is :keep
              or may_exchange and day < period.renews and decision.refund() > 0
          }
        }
      }
    }
  }

  // And none is kept unless it's good for a leg of the new route, on some day from the move.
  claim if succeeds {
    every decision in result.decisions {
      if decision.action is :keep {
        not decision.pass.has_expired_by(transfer.moves)
          and any leg in transfer.new_route.legs { decision.pass.section.includes(leg) }
      }
    }
  }

  // Nobody is told to hold a pass that isn't kept, if surrendering it sooner would refund more and
  // leave every ride covered. So on each day that would bring more, it has a ride still to come.
  claim if succeeds {
    every decision in result.decisions {
      every sooner: Date {
        if decision.action is not :keep and would_refund_more(period, decision, sooner) {
          needs_held_pass_after(period, transfer, result, decision, sooner)
        }
      }
    }
  }

  refuse_slips(period, transfer)
  legs = rides_to_cover(period, transfer)
  plan = make_plan(period, transfer, legs, may_exchange)
  proof needed_for_commute(period, transfer, legs, plan)
  plan
}

// A new pass is bought at an exchange, on its first day, or by the day that the plan gives. The
// counter is open then, and the day isn't past.
pub proof fn is_bought_at_open_counter(period: Period, transfer: Transfer, may_exchange: Bool) {
  claim if resettle(period, transfer, may_exchange) returns plan {
    every pass in plan.purchases {
      visit = plan.buy_by(pass) else pass.starts
      plan.exchanged_for(pass) is not none
        or period.settles <= visit <= pass.starts and pass.section.operator.is_open_on(visit)
    }
  }
}

// The option never raises anyone's adjustment, and changes no plan unless it saves something.
pub proof fn option_never_costs_more(period: Period, transfer: Transfer) {
  claim if resettle(period, transfer, true) returns plan
      and resettle(period, transfer, false) returns usual {
    plan.adjustment() < usual.adjustment() or plan == usual
  }
}

// The order in which the passes are listed never changes the pay, or whether the run is refused.
pub proof fn order_is_ignored(period: Period, one: Transfer, other: Transfer, may_exchange: Bool) {
  require other == Transfer { ..one, passes: other.passes },
    is_permutation(one.passes, other.passes)
  claim is_acceptable(period, one) == is_acceptable(period, other) by {
    permutation_has_same_items(one.passes, other.passes)
    permutation_all_pairs(
      one.passes,
      other.passes,
      (a, b) => a.starts != b.starts or not runs_like(a.section, b.section),
    )
  }

  claim if resettle(period, one, may_exchange) returns a
      and resettle(period, other, may_exchange) returns b {
    a.new_costs() == b.new_costs() and a.refunds() == b.refunds()
  } by {
    pay_ignores_order(period, one, other, rides_to_cover(period, one), may_exchange)
  }
}
