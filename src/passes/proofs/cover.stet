// Shows that the order of the decisions makes no difference to the rest of a plan.

part of cover

internal proof fn cover_ignores_order(
  legs: [Rides],
  a: List<Decision>,
  b: List<Decision>,
  first_sale: Date,
) {
  require is_permutation(a, b)
  claim cover(legs, a, first_sale).purchases == cover(legs, b, first_sale).purchases
  claim cover(legs, a, first_sale).fares == cover(legs, b, first_sale).fares
  claim cover(legs, a, first_sale).refunds() == cover(legs, b, first_sale).refunds()

  same_rides_left(
    legs,
    Plan { decisions: a, purchases: [], fares: [] },
    Plan { decisions: b, purchases: [], fares: [] },
  )
  purchases = cover(legs, a, first_sale).purchases
  prove purchases == cover(legs, b, first_sale).purchases
  same_rides_left(
    legs,
    Plan { decisions: a, purchases, fares: [] },
    Plan { decisions: b, purchases, fares: [] },
  )
}

proof fn same_rides_left(legs: [Rides], a: Plan, b: Plan) {
  require is_permutation(a.decisions, b.decisions), a.purchases == b.purchases
  claim legs.map(leg => without_pass(a, leg)) == legs.map(leg => without_pass(b, leg))

  prove every leg in legs { without_pass(a, leg) == without_pass(b, leg) } by {
    filter_same(
      leg.days,
      day => not a.has_pass_for(leg.section, day),
      day => not b.has_pass_for(leg.section, day),
    )
  }
}
