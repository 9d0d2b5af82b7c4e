import ./samples { bus_dx, line, on, pass_for, rail, rail_abcd, tram_ey }

test "by months, each month that has begun is charged at the price of shorter passes" {
  (day, used) = each(
    ("04-08", 10_000),
    ("04-30", 10_000),
    ("05-01", 20_000),
    ("06-01", 28_500),
    ("07-31", 38_500),
  )

  expect refund_on(pass_for(rail_abcd, "04-01", 6), on(day)) == 48_000 - used - 220
}

test "in its days of grace, a pass is charged by round trips" {
  pass = pass_for(rail_abcd, "04-01", 1)
  expect refund_on(pass, on("04-01")) == 10_000 - 660 - 220
  expect refund_on(pass, on("04-07")) == 10_000 - 7 * 660 - 220
  expect refund_on(pass, on("04-08")) == 0
}

test "days of grace never make a refund smaller" {
  dear_fares = line(rail, "AB", 1_000, [10_000, 28_500, 48_000])
  expect refund_on(pass_for(dear_fares, "04-01", 6), on("04-07")) == 48_000 - 10_000 - 220
}

test "by round trips, every calendar day is charged" {
  expect refund_on(pass_for(bus_dx, "04-01", 6), on("05-31")) == 48_600 - 61 * 440 - 520
}

test "by ten days, every month has three periods" {
  (day, days_charged) =
    each(("04-01", 10), ("04-10", 10), ("04-11", 20), ("05-31", 60), ("06-01", 70))
  expect refund_on(pass_for(tram_ey, "04-01", 6), on(day)) == 27_010 - days_charged * 151 - 100
}

test "by ten days, a month that February cuts short is followed by one from March 1" {
  (day, days_charged) =
    each(("02-09", 10), ("02-10", 20), ("02-28", 30), ("03-10", 40), ("03-11", 50), ("03-31", 70))
  expect refund_on(pass_for(tram_ey, "01-31", 6), on(day)) == 27_010 - days_charged * 151 - 100
}

test "a pass that hasn't started loses only the fee" {
  expect refund_on(pass_for(rail_abcd, "04-01", 6), on("03-31")) == 48_000 - 220
}

test "a pass that's used up or expired refunds nothing" {
  pass = pass_for(each(rail_abcd, bus_dx), "04-01", 6)
  expect refund_on(pass, on(each("08-01", "09-30", "10-01"))) == 0
}

test "by months, the last month refunds nothing even after a cut in prices" {
  pass = Pass { ..pass_for(rail_abcd, "04-01", 6), price: 60_000 }
  expect refund_on(pass, on("09-01")) == 0
}

test "an exchange has its own method, fee and days of grace" {
  var pass = pass_for(rail_abcd, "04-01", 6)
  expect exchange_refund_on(pass, on("06-10")) == 0

  pass.section.operator.exchange = ExchangeTerms {
    method: :ten_days,
    fee: 100,
    grace_days: 2,
    within_days: 7,
  }

  expect exchange_refund_on(pass, on("04-02")) == 48_000 - 2 * 660 - 100
  expect exchange_refund_on(pass, on("04-03")) == 48_000 - 10 * 267 - 100
  expect exchange_refund_on(pass, on("06-10")) == 48_000 - 70 * 267 - 100
  expect refund_on(pass, on("06-10")) == 48_000 - 28_500 - 220
}

// The search for a day to hand a pass in on relies on this.
test "waiting a day never makes a refund larger" (pass: Pass, days_in: u8) {
  day = pass.starts.plus_days(Int(days_in) - 1) else return
  next = day.plus_days(1) else return
  expect refund_on(pass, next) <= refund_on(pass, day)
  expect exchange_refund_on(pass, next) <= exchange_refund_on(pass, day)
}
