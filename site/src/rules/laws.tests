import ./calendar

test "the claims' dates are the days that they're named for" {
  for (tick, eve, day) in [
    (june_1, "May 31", "June 1"),
    (august_1, "July 31", "August 1"),
    (september_1, "August 31", "September 1"),
    (october_1, "September 30", "October 1"),
  ] {
    expect calendar.date(tick - 1) == eve and calendar.date(tick) == day
  }

  expect last_tick == calendar.ticks_per_year - 1
}
