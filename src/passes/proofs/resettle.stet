// Shows that no pass is held for nothing, in the terms of the public claim.

part of resettle

// A ride that a pass is needed for is one of the commute's.
proof fn needed_for_commute(period: Period, transfer: Transfer, legs: [Rides], plan: Plan) {
  require legs.size == transfer.legs().size and every at, leg in legs {
    leg.section == transfer.legs()[at] and every day in leg.days {
      is_to_cover(period, transfer, day) and transfer.rides_on(at, day)
    }
  }

  require every decision in plan.decisions { is_not_idle(period, legs, plan, decision) }
  claim every decision in plan.decisions {
    every sooner: Date {
      if decision.action is not :keep and would_refund_more(period, decision, sooner) {
        needs_held_pass_after(period, transfer, plan, decision, sooner)
      }
    }
  }
}
