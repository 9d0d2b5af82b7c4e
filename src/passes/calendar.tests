import ./samples { on }

test "weekends and holidays aren't worked, and the end is left out" {
  calendar = Calendar { holidays: [on("04-29"), on("05-03"), on("05-04"), on("05-05")] }
  expect calendar.working_days(on("04-28"), on("05-07")) == [on("04-28"), on("04-30"), on("05-06")]
}

test "a plant can have its own week, and an extra day overrides a holiday" {
  calendar = Calendar { weekdays: [:sun], holidays: [on("04-06")], extra_days: [on("04-06")] }
  expect calendar.working_days(on("04-01"), on("04-08")) == [on("04-04"), on("04-06")]
}

test "an empty or backward range has no working days" {
  expect Calendar {}.working_days(on("04-02"), on(each("04-01", "04-02"))).is_empty()
}
