// Finds the least that a plan could cost if it had to include one more pass. An employee has
// thousands of possible exchanges, and this rules out all but a few without planning for them.

import time { Date }
import ./commute { Rides }
import ./pass { Pass, is_in_term }
import ./plan { Plan }
import ./stretch { Ride, rides_over }
import ./tariff { Offer, Section }

// For the passes over one stretch. It's exact unless another pass is promised, or legs lie inside
// each other in any way but that of a longer ride.
internal type Floor {
  days: List<Date>,   // of the stretch's rides, less any that longer passes cover
  before: List<Int>,  // the least for the rides before each position, with no pass past it
  after: List<Int>,   // the least for the rides from each position on
  elsewhere: Int,     // what's spent on the legs that such a pass makes no difference to
  outermost: Int,     // what's spent on the legs that lie inside no other
}

// A fare or a pass, which pays for the rides from position `first` up to the one before `next`.
data Step { first: Size, next: Size, cost: Int }

// `plan` is the usual way to pay for the `unpaid` rides, and has the `promised` passes too.
internal fn Floor.new(
  stretch: Section,
  unpaid: [Rides],
  plan: Plan,
  promised: [Pass],
  first_sale: Date,
) -> Floor {
  longer = plan.purchases.filter(pass => lies_inside(stretch, pass.section))
  var rides = rides_over(stretch, unpaid, first_sale)
  first_ride = rides.map(ride => ride.day).min()
  rides.retain(ride => not longer.any(pass => pass.is_valid_on(ride.day)))
  rides.sort_by(ride => ride.day)

  steps = steps_over(rides)
  var before = List.filled(rides.size + 1, Int.max_value()), after = copy before
  before[0] = 0
  after[rides.size] = 0
  for Step { first, next, cost } in steps { before[next] = min(before[next], before[first] + cost) }
  for Step { first, next, cost } in reverse steps {
    after[first] = min(after[first], cost + after[next])
  }

  // Passes for this stretch may cover the legs inside it, unless those are over by its first ride.
  reaches_inside = first_ride is some(first_day) and unpaid.any(leg => {
    lies_inside(leg.section, stretch) and leg.days.any(day => day >= first_day)
  })

  Floor {
    days: rides.map(ride => ride.day),
    before,
    after,
    elsewhere: spent_on(plan, promised, section => {
      not (section.is_same_stretch(stretch) or reaches_inside and stretch.includes(section))
    }),
    outermost: spent_on(plan, promised, section => {
      not unpaid.any(leg => not leg.days.is_empty() and lies_inside(section, leg.section))
    }),
  }
}

// The new costs are at least this much, with a pass that starts on the day of an unpaid ride.
internal fn Floor.with_pass(self, starts: Date, offer: Offer) -> Int {
  first = @days.partition_point(day => day < starts)

  // A longer pass would have to make room for this one, and might then cover any leg inside it.
  if @days.get(first) != starts { return @outermost + offer.price }

  next = @days.partition_point(day => day < starts or is_in_term(starts, offer.months, day))
  @elsewhere + @before[first] + offer.price + @after[next]
}

// The rides are in order. A pass covers all of those on its first day.
fn steps_over(rides: [Ride]) -> List<Step> {
  var steps = List<Step>(), first: Size = 0
  for at, ride in rides {
    if rides[first].day < ride.day { first = at }
    steps.push(Step { first: at, next: at + 1, cost: ride.fare() })
    if not ride.can_start_pass { continue }

    for offer in ride.section.offers {
      covered = rides[first..].partition_point(later => ride.pass_lasts_for(offer, later))
      steps.push(Step { first, next: first + covered, cost: offer.price })
    }
  }

  steps
}

fn lies_inside(inner: Section, outer: Section) -> Bool {
  inner.stops.size < outer.stops.size and outer.includes(inner)
}

// The promised passes count whatever they're for, since nothing changes them.
fn spent_on(plan: Plan, promised: [Pass], counts: fn(Section) -> Bool) -> Int {
  passes = plan.purchases.filter(pass => promised.has(pass) or counts(pass.section))
  passes.sum(pass => pass.price)
    + plan.fares.sum(rides => if counts(rides.section) { rides.single_fares() } else { 0 })
}
