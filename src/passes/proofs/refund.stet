// Shows that counting the days of a term's current month agrees with subtracting its first day.

part of refund

proof fn days_of_month_are_counted(starts: Date, day: Date) {
  require starts <= day
  claim starts.through(day).count(used => starts.months_until(used) == starts.months_until(day))
    == day_of_term_month(starts, day)

  spec began = term_month_began(starts, day)
  spec days = starts.through(day)
  spec split = time.epoch_day(began) - time.epoch_day(starts)

  // The days of the current month are the ones from `split` on, so none before it is counted.
  prove every at, used in days {
    (starts.months_until(used) == starts.months_until(day)) == (at >= split)
  }

  prove days[..split].count(used => starts.months_until(used) == starts.months_until(day)) == 0
}
