import ./samples { day, week }

test "a month is judged once its claims have come, or are overdue" {
  expect "{last_known_month(day(0), true)}" == "2027-01"
  expect "{last_known_month(day(14), false)}" == "2026-12"
  expect "{last_known_month(day(15), false)}" == "2027-01"
}

test "a week that runs into the next month waits for that month" {
  expect last_whole_week_of(YearMonth { year: 2027, month: 2 }) == week(3)
  expect last_whole_week_of(YearMonth { year: 2027, month: 3 }) == week(7)
}
