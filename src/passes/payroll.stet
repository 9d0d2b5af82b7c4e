// Resettles everyone who moves, with one adjustment each.

pub module

import ./commute { Period, Transfer }
import ./plan { Plan }
import ./resettle { resettle }
import ./slips {
  MoveOutsidePeriod, PassAfterPeriod, PassBeforePeriod, RepeatedPass, UnlikelyPrice, is_acceptable,
}

pub data Settlement { employee: Text, plan: Plan }

// What payroll is told. It pays `amount` to the employee, or deducts it if it's negative.
pub data Adjustment { employee: Text, new_costs: Int, refunds: Int, amount: Int }

pub data RepeatedEmployee { employee: Text }

pub RepeatedEmployee is Shown {
  fn text(self) -> Text { "employee {@employee} is listed more than once" }
}

// One bad transfer fails them all, so that payroll never gets a list with someone missing.
pub fn resettle_all(
  period: Period,
  transfers: [Transfer],
  may_exchange: Bool = false,
) -> List<Settlement>
    fails MoveOutsidePeriod | PassAfterPeriod | RepeatedPass | UnlikelyPrice | PassBeforePeriod | RepeatedEmployee {
  claim succeeds
    == (has_no_repeats(transfers)
      and every transfer in transfers { is_acceptable(period, transfer) })
  claim if succeeds {
    result.size == transfers.size and every at, settlement in result {
      settlement.employee == transfers[at].employee
        and settlement.plan == resettle(period, transfers[at], may_exchange)
    }
  }

  var seen = Set<Text>()
  for at, transfer in transfers {
    // Without these, the search for a proof is long, and is easily lost.
    invariant has_no_repeats(transfers[..at])
    invariant every id: Text {
      seen.has(id) == any earlier in 0..at { transfers[earlier].employee == id }
    }

    if not seen.add(transfer.employee) { fail RepeatedEmployee { employee: transfer.employee } }
  }

  transfers.map(transfer => Settlement {
    employee: transfer.employee,
    plan: resettle(period, transfer, may_exchange),
  })
}

pub spec fn has_no_repeats(transfers: [Transfer]) -> Bool {
  every at, transfer in transfers {
    every earlier in 0..at { transfers[earlier].employee != transfer.employee }
  }
}

pub fn Settlement.adjustment(self) -> Adjustment {
  claim result.employee == @employee and result.amount == @plan.adjustment()
  claim result.new_costs == @plan.new_costs()
  claim result.amount == result.new_costs - result.refunds

  Adjustment {
    employee: @employee,
    new_costs: @plan.new_costs(),
    refunds: @plan.refunds(),
    amount: @plan.adjustment(),
  }
}
