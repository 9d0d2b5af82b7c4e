import ./calendar { Calendar }
import ./samples { bus_dx, line, on, pass_for, rail, rail_abcd, rail_bc, shut_on, weekdays }

fn buy(legs: [Rides]) -> List<Pass> { passes_to_buy(legs, on("01-01")) }

test "half a year takes one pass" {
  expect buy([weekdays(rail_abcd, "04-01", "10-01")]) == [pass_for(rail_abcd, "04-01", 6)]
}

test "four months take two passes, the shorter one first" {
  expect buy([weekdays(rail_abcd, "06-01", "10-01")])
    == [pass_for(rail_abcd, "06-01", 1), pass_for(rail_abcd, "07-01", 3)]
}

test "a pass outlasts the rides only if that's cheaper than fares" {
  // Sixteen round trips cost 10,560, and fifteen cost 9,900.
  expect buy([weekdays(rail_abcd, "09-09", "10-01")]) == [pass_for(rail_abcd, "09-09", 1)]
  expect buy([weekdays(rail_abcd, "09-10", "10-01")]).is_empty()
}

test "a tie goes to single fares" {
  section = line(rail, "AB", 100, [3_000, 9_000, 18_000])
  expect buy([weekdays(section, "09-10", "10-01")]).is_empty()
}

test "a tie goes to the shorter pass, in whatever order the offers are listed" {
  var section = line(rail, "AB", 330, [10_000, 10_000, 10_000])
  if each(false, true) { section.offers.reverse() }
  expect buy([weekdays(section, "09-01", "10-01")]) == [pass_for(section, "09-01", 1)]
}

test "two legs over one section share a pass that neither is worth alone" {
  leg = weekdays(bus_dx, "09-10", "10-01")
  expect buy([leg]).is_empty()
  expect buy([leg, leg]) == [pass_for(bus_dx, "09-10", 1)]
}

test "nothing is bought for rides that another new pass covers" {
  legs = [weekdays(rail_abcd, "04-01", "09-06"), weekdays(rail_bc, "09-06", "10-01")]
  expect buy(legs) == [pass_for(rail_abcd, "04-01", 6)]
}

test "no pass starts in the past" {
  expect passes_to_buy([weekdays(rail_abcd, "06-01", "10-01")], on("07-01"))
    == [pass_for(rail_abcd, "07-01", 3)]
}

test "nothing is bought with no rides, or no passes on sale" {
  expect buy([weekdays(rail_abcd, "10-01", "10-01")]).is_empty()
  expect buy([weekdays(Section { ..rail_abcd, offers: [] }, "04-01", "10-01")]).is_empty()
}

// Nobody could buy it ahead, since the last open day is past.
test "no pass starts before its counter's first open day" {
  var section = rail_abcd
  section.operator.counter = Frozen.of(shut_on(["06-01", "06-02"]))
  legs = [weekdays(section, "06-01", "07-01")]
  expect passes_to_buy(legs, on("05-31")) == [pass_for(section, "06-01", 1)]
  expect passes_to_buy(legs, on("06-01")) == [pass_for(section, "06-03", 1)]
}

test "nothing is bought from a counter that never opens again" {
  var section = rail_abcd
  section.operator.counter =
    Frozen.of(Calendar { weekdays: [], extra_days: each([], [on("03-31")]) })
  expect passes_to_buy([weekdays(section, "04-01", "10-01")], on("04-01")).is_empty()
}
