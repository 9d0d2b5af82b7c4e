// Shows that the order of the decisions makes no difference to the rest of a plan.

part of cover

internal proof fn cover_ignores_order(
  legs: [Rides],
  a: List<Decision>,
  b: List<Decision>,
  first_sale: Date,
  promised: [Pass],
) {
  require is_permutation(a, b)
  claim cover(legs, a, first_sale, promised).purchases
    == cover(legs, b, first_sale, promised).purchases
  claim cover(legs, a, first_sale, promised).fares == cover(legs, b, first_sale, promised).fares
  claim cover(legs, a, first_sale, promised).refunds()
    == cover(legs, b, first_sale, promised).refunds()

  same_rides_left(
    legs,
    Plan { decisions: a, purchases: promised, fares: [] },
    Plan { decisions: b, purchases: promised, fares: [] },
  )
  purchases = cover(legs, a, first_sale, promised).purchases
  prove purchases == cover(legs, b, first_sale, promised).purchases
  same_rides_left(
    legs,
    Plan { decisions: a, purchases, fares: [] },
    Plan { decisions: b, purchases, fares: [] },
  )
}

proof fn same_rides_left(legs: [Rides], a: Plan, b: Plan) {
  require is_permutation(a.decisions, b.decisions), a.purchases == b.purchases
  claim legs.map(leg => without_pass(a, leg)) == legs.map(leg => without_pass(b, leg))

  prove every leg in legs { without_pass(a, leg) == without_pass(b, leg) } by {
    filter_same(
      leg.days,
      day => not a.has_pass_for(leg.section, day),
      day => not b.has_pass_for(leg.section, day),
    )
  }
}
