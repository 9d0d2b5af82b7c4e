// Shows that counting the days of a term's current month agrees with subtracting its first day.

part of refund

proof fn days_of_month_are_counted(starts: Date, day: Date) {
  require starts <= day
  claim starts.through(day).count(used => starts.months_until(used) == starts.months_until(day))
    == day_of_term_month(starts, day)

  spec began = term_month_began(starts, day)
  spec days = starts.through(day)
  spec split = time.epoch_day(began) - time.epoch_day(starts)
  prove starts <= began <= day
  prove 0 <= split < days.size
  prove every at, used in days {
    (starts.months_until(used) == starts.months_until(day)) == (at >= split)
  } by {
    prove starts <= used <= day
    same_month(starts, used, day)
  }

  count_join(
    days[..split],
    days[split..],
    used => starts.months_until(used) == starts.months_until(day),
  )
  prove days[..split].count(used => starts.months_until(used) == starts.months_until(day)) == 0
  prove days[split..].count(used => starts.months_until(used) == starts.months_until(day))
    == days.size - split
}

proof fn same_month(starts: Date, used: Date, day: Date) {
  require starts <= used <= day
  claim (starts.months_until(used) == starts.months_until(day))
    == (used >= term_month_began(starts, day))
}
