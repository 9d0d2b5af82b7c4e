// Shows that the order of the decisions makes no difference to the rest of a plan.

part of cover

internal proof fn fares_ignore_order(
  legs: [Rides],
  a: List<Decision>,
  b: List<Decision>,
  purchases: List<Pass>,
) {
  require is_permutation(a, b)
  claim if with_fares(legs, a, purchases) returns x and with_fares(legs, b, purchases) returns y {
    x.purchases == y.purchases and x.fares == y.fares and x.refunds() == y.refunds()
  }

  same_rides_left(
    legs,
    PassesInHand { decisions: a, purchases },
    PassesInHand { decisions: b, purchases },
  )
}

proof fn same_rides_left(legs: [Rides], a: PassesInHand, b: PassesInHand) {
  require is_permutation(a.decisions, b.decisions), a.purchases == b.purchases
  claim legs.map(leg => without_pass(a, leg)) == legs.map(leg => without_pass(b, leg))

  prove every leg in legs { without_pass(a, leg) == without_pass(b, leg) } by {
    filter_same(
      leg.days,
      day => not a.covers(leg.section, day),
      day => not b.covers(leg.section, day),
    )
  }
}
