// Shows that the order of the held passes makes no difference to their decisions, and that none is
// held for nothing.

part of resettle

// With no pass repeated, no two tie, so they sort in only one way.
proof fn one_deciding_order(a: [Pass], b: [Pass]) {
  require is_permutation(a, b), has_no_repeated_pass(b)
  claim in_deciding_order(a) == in_deciding_order(b)

  x = in_deciding_order(a)
  y = in_deciding_order(b)
  prove every p in b {
    every q in b {
      if turn_of(p) == turn_of(q) { p == q }
    }
  }

  prove every i in 1..y.size { not (turn_of(y[i]) < turn_of(y[i - 1])) }

  permutation_sorted(x, y, (p, q) => turn_of(p) < turn_of(q))
}

proof fn same_decisions(
  period: Period,
  one: Transfer,
  other: Transfer,
  legs: [Rides],
  may_exchange: Bool,
) {
  require other == Transfer { ..one, passes: other.passes },
    is_permutation(one.passes, other.passes)
  require in_deciding_order(one.passes) == in_deciding_order(other.passes)
  claim if decide(period, one, legs, may_exchange) returns a
      and decide(period, other, legs, may_exchange) returns b {
    a == b
  }

  prove undecided(one) == undecided(other)

  if decide(period, one, legs, may_exchange) returns _ and may_exchange {
    usual = plan_for(period, legs, choose_surrenders(period, legs, undecided(one)))
    revised = plan_for(period, legs, reconsider(period, one.new_route.legs, legs, usual.decisions))
    listing_is_ignored(legs, usual, one.passes, other.passes)
    listing_is_ignored(legs, revised, one.passes, other.passes)
  }
}

// Each pass gets the same decision in either list, so the plans come to the same.
proof fn listing_is_ignored(legs: [Rides], plan: Plan, one: [Pass], other: [Pass]) {
  require is_permutation(one, other)
  claim if as_listed(legs, plan, one) returns a and as_listed(legs, plan, other) returns b {
    a.new_costs() == b.new_costs() and a.refunds() == b.refunds()
  }

  if in_listed_order(plan.decisions, one) returns a
      and in_listed_order(plan.decisions, other) returns b {
    fares_ignore_order(legs, a, b, plan.purchases)
  }
}

spec fn decision_in(decisions: [Decision], pass: Pass) -> Decision {
  decisions.first_where(decision => decision.pass == pass) else Decision { pass, action: :keep }
}

// A ride that a pass is needed for is one of the commute's.
proof fn needed_for_commute(period: Period, transfer: Transfer, legs: [Rides], plan: Plan) {
  require legs.size == transfer.legs().size and every at, leg in legs {
    leg.section == transfer.legs()[at] and every day in leg.days {
      is_to_cover(period, transfer, day) and transfer.rides_on(at, day)
    }
  }

  require every decision in plan.decisions { is_not_idle(period, legs, plan, decision) }
  claim every decision in plan.decisions {
    every sooner: Date {
      if decision.action is not :keep and would_refund_more(period, decision, sooner) {
        needs_held_pass_after(period, transfer, plan, decision, sooner)
      }
    }
  }
}
