import ./samples { quarters }

expect quarters(:down).round(59) == 45
expect quarters(:nearest).round(52) == 45 and quarters(:nearest).round(53) == 60
expect quarters(:up).round(45) == 45 and quarters(:up).round(46) == 60

test "a day with an overlap is rounded down, but not up" {
  terms = DayTerms { tariff: quarters(:nearest), minutes_left: 600, has_overlap: true }
  expect terms.pay_for_day(55).paid_minutes == 55
  expect terms.pay_for_day(50).paid_minutes == 45
}
