test "a week runs from Monday to Sunday" (offset: u16) {
  day = Date.from_day_number(Int(offset))
  expect monday_of(week_of(day)) == day.monday()
  expect day.monday().plus_days(6) == sunday_of(week_of(day))
}
