import ./samples { bus_dx, on, rail_abcd, rail_de, settled_on, transfer_on }

fn days_by_leg(settles: Str, transfer: Transfer) -> List<List<Date>> {
  rides_to_cover(settled_on(settles), transfer).map(rides => rides.days)
}

test "the old route is ridden until the move, and the new one until the renewal" {
  old_days: List<Date> = [on("09-24"), on("09-27")]
  expect days_by_leg("09-24", transfer_on("09-28", [rail_abcd, bus_dx], [rail_de]))
    == [old_days, old_days, [on("09-28"), on("09-29"), on("09-30")]]
}

test "a move that's settled late is covered from the move" {
  expect days_by_leg("09-30", transfer_on("09-29", [rail_abcd], [rail_de]))
    == [[], [on("09-29"), on("09-30")]]
}

test "nothing is ridden before the period starts" {
  expect days_by_leg("04-01", transfer_on("04-02", [rail_abcd], [])) == [[on("04-01")]]
}

test "each route follows its own workplace's calendar" {
  var transfer = transfer_on("09-25", [rail_abcd], [rail_de])
  transfer.new_route.calendar.weekdays = [:sun]
  expect days_by_leg("09-24", transfer) == [[on("09-24")], [on("09-26")]]
}
