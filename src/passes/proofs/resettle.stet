// Shows that the order of the held passes makes no difference to their decisions.

part of resettle

// With no pass repeated, no two tie, so they sort in only one way.
proof fn one_deciding_order(a: [Pass], b: [Pass]) {
  require is_permutation(a, b), has_no_repeated_pass(b)
  claim in_deciding_order(a) == in_deciding_order(b)

  x = in_deciding_order(a)
  y = in_deciding_order(b)
  prove every p in b {
    every q in b {
      if turn_of(p) == turn_of(q) { p == q }
    }
  }

  prove every i in 1..y.size { not (turn_of(y[i]) < turn_of(y[i - 1])) }

  permutation_sorted(x, y, (p, q) => turn_of(p) < turn_of(q))
}

// Each pass gets the same decision in either list.
proof fn decisions_are_permuted(period: Period, one: Transfer, other: Transfer, legs: [Rides]) {
  require other == Transfer { ..one, passes: other.passes },
    is_permutation(one.passes, other.passes)
  require in_deciding_order(one.passes) == in_deciding_order(other.passes)
  claim if decide(period, one, legs) returns a and decide(period, other, legs) returns b {
    is_permutation(a, b)
  }

  prove undecided(one) == undecided(other)

  if decide(period, one, legs) returns a and decide(period, other, legs) returns b {
    all = decide_by_operator(period, legs, undecided(one))
    prove a == one.passes.map(pass => decision_in(all, pass))
    prove b == other.passes.map(pass => decision_in(all, pass))
    permutation_map(one.passes, other.passes, pass => decision_in(all, pass))
  }
}

spec fn decision_in(decisions: [Decision], pass: Pass) -> Decision {
  decisions.first_where(decision => decision.pass == pass) else Decision { pass, action: :keep }
}
