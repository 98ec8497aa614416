import ./samples { back_to_back, quarters }
import ./tariff { Minimum, Tariff }
import ./timesheet { Span }

fn amounts(terms: DayTerms, lines: [Line]) -> List<tariff.Usd> {
  pay_for_lines(terms, lines).map(pay => pay.amount)
}

test "three short lines are rounded up once" {
  terms = DayTerms { tariff: quarters(:up), minutes_left: 600, has_overlap: false }
  expect amounts(terms, back_to_back([5, 5, 5])) == [6, 0, 0]
}

test "half cents aren't gained by splitting" {
  by_minute = Tariff { hourly_rate: 20.10, rounding: :nearest, step_minutes: 1 }
  terms = DayTerms { tariff: by_minute, minutes_left: 600, has_overlap: false }
  expect amounts(terms, back_to_back([2])) == [0.67]
  expect amounts(terms, back_to_back([1, 1])) == [0.34, 0.33]
}

test "rounding can't pass the weekly limit" {
  terms = DayTerms { tariff: quarters(:up), minutes_left: 50, has_overlap: false }
  expect amounts(terms, back_to_back([30, 16, 30])) == [12, 8, 0]
}

test "the last of an allowance goes to whoever arrived first, and then by workers' numbers" {
  by_minute = Tariff { hourly_rate: 60, rounding: :down, step_minutes: 1 }
  terms = DayTerms { tariff: by_minute, minutes_left: 3, has_overlap: false }
  lines = [
    Line { worker: "W2", worked: [Span { start: 1, end: 3 }] },
    Line { worker: "W1", worked: [Span { start: 1, end: 3 }] },
    Line { worker: "W0", worked: [] },
    Line { worker: "W3", worked: [Span { start: 9, end: 10 }, Span { start: 0, end: 1 }] },
  ]

  expect amounts(terms, lines) == [0, 1, 0, 2]
  expect amounts(terms, []) == []
}

type Break = Int where 0 <= it < 60
type Length = Int where 1 <= it <= 20

test "leaving breaks of under an hour in a visit never raises its pay" (
  first: Length,
  rest: [(Break, Length)],
  minimum: Minimum,
) {
  var pieces: List<Span> = [Span { start: 0, end: first }], end: Int = first
  for (gap, length) in rest {
    pieces.push(Span { start: end + gap, end: end + gap + length })
    end += gap + length
  }

  contract = Tariff { ..quarters(:nearest), minimum_minutes: minimum }
  terms = DayTerms { tariff: contract, minutes_left: 10_080, has_overlap: false }
  pays = pay_for_lines(terms, pieces.reversed().map(span => Line { worker: "W1", worked: [span] }))
  expect pays.sum(pay => pay.amount) <= amounts(terms, back_to_back([end]))[0]

  // All that's added is on the last piece, and breaks don't count toward the minimum.
  expect pays[0].added_minutes == max(minimum - pieces.sum(span => span.minutes()), 0)
  expect pays[1..].all(pay => pay.added_minutes == 0)
}
