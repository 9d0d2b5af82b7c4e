import ./samples { on }

test "weekends and holidays aren't worked, and the end is left out" {
  calendar = Calendar { holidays: [on("04-29"), on("05-03"), on("05-04"), on("05-05")] }
  expect calendar.working_days(on("04-28"), on("05-07")) == [on("04-28"), on("04-30"), on("05-06")]
}

test "a plant can have its own week, and an extra day overrides a holiday" {
  calendar = Calendar { weekdays: [:sun], holidays: [on("04-06")], extra_days: [on("04-06")] }
  expect calendar.working_days(on("04-01"), on("04-08")) == [on("04-04"), on("04-06")]
}

test "an empty or backward range has no working days" {
  expect Calendar {}.working_days(on("04-02"), on(each("04-01", "04-02"))).is_empty()
}

test "the next working day may be the day itself, after a holiday, or an extra day" {
  calendar = Calendar { holidays: [on("05-31")], extra_days: [on("06-06")] }
  (first, found) = each(("05-28", "05-28"), ("05-29", "06-01"), ("06-05", "06-06"))
  expect calendar.next_working_day(on(first)) == on(found)
}

test "with no weekdays, the next working day is the nearest extra day, if one is left" {
  calendar = Calendar { weekdays: [], extra_days: [on("09-01"), on("07-01"), on("08-02")] }
  expect calendar.next_working_day(on(each("07-02", "08-02"))) == on("08-02")
  expect calendar.next_working_day(on("09-02")) is none
}

test "the last working day may be the day itself, before a holiday, or an extra day" {
  calendar = Calendar { holidays: [on("05-31")], extra_days: [on("06-05")] }
  (last, found) = each(("06-01", "06-01"), ("05-31", "05-28"), ("06-06", "06-05"))
  expect calendar.last_working_day(on(last)) == on(found)
}
