fn quarters(rounding: Rounding) -> Tariff { Tariff { hourly_rate: 24, rounding, step_minutes: 15 } }

fn amounts(terms: DayTerms, lines: [Minutes]) -> List<Usd> {
  terms.pay_for_lines(lines).map(pay => pay.amount)
}

expect quarters(:down).round(59) == 45
expect quarters(:nearest).round(52) == 45 and quarters(:nearest).round(53) == 60
expect quarters(:up).round(45) == 45 and quarters(:up).round(46) == 60

test "three short lines are rounded up once" {
  terms = DayTerms { tariff: quarters(:up), minutes_left: 600, has_overlap: false }
  expect amounts(terms, [5, 5, 5]) == [6, 0, 0]
}

test "half cents aren't gained by splitting" {
  tariff = Tariff { hourly_rate: 20.10, rounding: :nearest, step_minutes: 1 }
  terms = DayTerms { tariff, minutes_left: 600, has_overlap: false }
  expect amounts(terms, [2]) == [0.67]
  expect amounts(terms, [1, 1]) == [0.34, 0.33]
}

test "rounding can't pass the weekly limit" {
  terms = DayTerms { tariff: quarters(:up), minutes_left: 50, has_overlap: false }
  expect amounts(terms, [30, 16, 30]) == [12, 8, 0]
}

test "a day with an overlap is rounded down, but not up" {
  terms = DayTerms { tariff: quarters(:nearest), minutes_left: 600, has_overlap: true }
  expect terms.pay_for_day(55).paid_minutes == 55
  expect terms.pay_for_day(50).paid_minutes == 45
}
