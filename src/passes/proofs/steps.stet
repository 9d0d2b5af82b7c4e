// Shows that the order in which the held passes are listed makes no difference to a plan.

part of steps

// With no pass repeated, no two tie, so they sort in only one way.
proof fn one_deciding_order(a: [Pass], b: [Pass]) {
  require is_permutation(a, b), has_no_repeated_pass(b)
  claim in_deciding_order(a) == in_deciding_order(b)

  x = in_deciding_order(a)
  y = in_deciding_order(b)
  prove every p in b {
    every q in b {
      if turn_of(p) == turn_of(q) { p == q }
    }
  }

  prove every i in 1..y.size { not (turn_of(y[i]) < turn_of(y[i - 1])) }

  permutation_sorted(x, y, (p, q) => turn_of(p) < turn_of(q))
}

internal proof fn pay_ignores_order(
  period: Period,
  one: Transfer,
  other: Transfer,
  legs: [Rides],
  may_exchange: Bool,
) {
  require other == Transfer { ..one, passes: other.passes },
    is_permutation(one.passes, other.passes)
  require has_no_repeated_pass(one.passes), has_no_repeated_pass(other.passes)
  claim if make_plan(period, one, legs, may_exchange) returns a
      and make_plan(period, other, legs, may_exchange) returns b {
    a.new_costs() == b.new_costs() and a.refunds() == b.refunds()
  }

  one_deciding_order(one.passes, other.passes)
  prove keep_what_serves(one) == keep_what_serves(other)

  if make_plan(period, one, legs, may_exchange) returns _ {
    usual = complete_plan(period, legs, choose_surrenders(period, legs, keep_what_serves(one)))
    listing_is_ignored(legs, usual, one.passes, other.passes)
    if may_exchange {
      reconsidered = reconsider(period, one.new_route.legs, legs, usual.decisions)
      listing_is_ignored(legs, complete_plan(period, legs, reconsidered), one.passes, other.passes)
    }
  }
}

// Each pass gets the same decision in either list, so the plans come to the same.
proof fn listing_is_ignored(legs: [Rides], plan: Plan, one: [Pass], other: [Pass]) {
  require is_permutation(one, other)
  claim if as_listed(legs, plan, one) returns a and as_listed(legs, plan, other) returns b {
    a.new_costs() == b.new_costs() and a.refunds() == b.refunds()
  }

  if in_listed_order(plan.decisions, one) returns a
      and in_listed_order(plan.decisions, other) returns b {
    fares_ignore_order(legs, a, b, plan.purchases)
  }
}

spec fn decision_in(decisions: [Decision], pass: Pass) -> Decision {
  decisions.first_where(decision => decision.pass == pass) else Decision { pass, action: :keep }
}

// With no pass repeated, each decision is listed at most once, so every pass still has its use.
proof fn listing_keeps_uses(
  period: Period,
  legs: [Rides],
  plan: Plan,
  passes: [Pass],
  listed: Plan,
) {
  require uses_every_pass(period, legs, plan), has_no_repeated_pass(passes)
  require listed.purchases == plan.purchases, listed.decisions.size == passes.size
  require every at, decision in listed.decisions {
    decision.pass == passes[at] and plan.decisions.has(decision)
  }

  claim uses_every_pass(period, legs, listed)

  stays_needed(period, legs, plan, listed)
}
