import ./samples { back_to_back, quarters }
import ./tariff { Tariff }

fn amounts(terms: DayTerms, lines: [Line]) -> List<tariff.Usd> {
  pay_for_lines(terms, lines).map(pay => pay.amount)
}

test "three short lines are rounded up once" {
  terms = DayTerms { tariff: quarters(:up), minutes_left: 600, has_overlap: false }
  expect amounts(terms, back_to_back([5, 5, 5])) == [6, 0, 0]
}

test "half cents aren't gained by splitting" {
  by_minute = Tariff { hourly_rate: 20.10, rounding: :nearest, step_minutes: 1 }
  terms = DayTerms { tariff: by_minute, minutes_left: 600, has_overlap: false }
  expect amounts(terms, back_to_back([2])) == [0.67]
  expect amounts(terms, back_to_back([1, 1])) == [0.34, 0.33]
}

test "rounding can't pass the weekly limit" {
  terms = DayTerms { tariff: quarters(:up), minutes_left: 50, has_overlap: false }
  expect amounts(terms, back_to_back([30, 16, 30])) == [12, 8, 0]
}

test "the last of an allowance goes to whoever arrived first, and then by workers' numbers" {
  by_minute = Tariff { hourly_rate: 60, rounding: :down, step_minutes: 1 }
  terms = DayTerms { tariff: by_minute, minutes_left: 3, has_overlap: false }
  lines = [
    Line { worker: "W2", worked: [Span { start: 1, end: 3 }] },
    Line { worker: "W1", worked: [Span { start: 1, end: 3 }] },
    Line { worker: "W0", worked: [] },
    Line { worker: "W3", worked: [Span { start: 9, end: 10 }, Span { start: 0, end: 1 }] },
  ]

  expect amounts(terms, lines) == [0, 1, 0, 2]
  expect amounts(terms, []) == []
}
