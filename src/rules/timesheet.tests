fn held(lines: [(Int, Int)]) -> List<Int> {
  give_out_minutes(lines.map(((start, end)) => some(Span { start, end })))
    .map(minutes => minutes.size)
}

expect held([]) == []

test "back-to-back visits keep all of their time" {
  expect held([(60, 120), (0, 60)]) == [60, 60]
  expect not Span { start: 0, end: 60 }.overlaps(Span { start: 60, end: 120 })
}

test "the visit that was filed first keeps the shared minutes, whichever began first" {
  expect held([(30, 90), (0, 60)]) == [60, 30]
  expect held([(20, 30), (0, 60)]) == [10, 50]
  expect held([(0, 60), (0, 60), (59, 61)]) == [60, 0, 1]
}

test "splitting a visit changes nobody's time" (
  others: [(u8, u8)],
  at: u8,
  start: u8,
  a: u8,
  b: u8,
) {
  spans = others.map(((from, length)) => (Int(from), Int(from) + length + 1))
  place = Int(at) % (spans.size + 1)
  cut = Int(start) + a + 1
  end = cut + b + 1

  whole = held(spans[..place] + [(Int(start), end)] + spans[place..])
  split = held(spans[..place] + [(Int(start), cut), (cut, end)] + spans[place..])
  expect whole == split[..place] + [split[place] + split[place + 1]] + split[place + 2..]
}
