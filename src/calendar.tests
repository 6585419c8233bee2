import ../share/samples { march }

test "a date is today from when it starts at UTC+14 until it ends at UTC-12" {
  (starts, ends) = (march(2).start_of_day() - 14h, march(3).start_of_day() + 12h)
  expect latest_today(starts - 1s) == march(1) and latest_today(starts) == march(2)
  expect earliest_today(ends - 1s) == march(2) and earliest_today(ends) == march(3)
}
