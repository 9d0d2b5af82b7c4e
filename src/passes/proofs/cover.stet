// Shows that the order of the decisions makes no difference to the rest of a plan.

part of cover

internal proof fn cover_ignores_order(
  legs: [Rides],
  a: List<Decision>,
  b: List<Decision>,
  first_sale: Date,
  promised: [Pass],
) {
  require is_permutation(a, b)
  claim if cover(legs, a, first_sale, promised) returns x
      and cover(legs, b, first_sale, promised) returns y {
    x.purchases == y.purchases and x.fares == y.fares and x.refunds() == y.refunds()
  }

  if cover(legs, a, first_sale, promised) returns x
      and cover(legs, b, first_sale, promised) returns y {
    same_rides_left(
      legs,
      Plan { decisions: a, purchases: promised, fares: [] },
      Plan { decisions: b, purchases: promised, fares: [] },
    )
    prove x.purchases == y.purchases
    same_rides_left(
      legs,
      Plan { decisions: a, purchases: x.purchases, fares: [] },
      Plan { decisions: b, purchases: x.purchases, fares: [] },
    )
  }
}

proof fn same_rides_left(legs: [Rides], a: Plan, b: Plan) {
  require is_permutation(a.decisions, b.decisions), a.purchases == b.purchases
  claim legs.map(leg => without_pass(a, leg)) == legs.map(leg => without_pass(b, leg))

  prove every leg in legs { without_pass(a, leg) == without_pass(b, leg) } by {
    filter_same(
      leg.days,
      day => not a.has_pass_for(leg.section, day),
      day => not b.has_pass_for(leg.section, day),
    )
  }
}
