// A set of minutes as Postgres writes an int8multirange, such as {[0,20),[30,60)}. Storing them in
// that form lets the database refuse to count a worker's minute twice.
import ./rules/timesheet { Span }

pub type MinuteRanges { written: Text }

pub MinuteRanges is Shown {
  fn text(self) -> Text { @written }
}

pub MinuteRanges is FromText {
  fn read(text: Str) -> MinuteRanges? { MinuteRanges { written: text } }
}

pub fn MinuteRanges.new(minutes: Set<Int>) -> MinuteRanges {
  firsts = minutes.keys().filter(minute => not minutes.has(minute - 1)).sorted()
  lasts = minutes.keys().filter(minute => not minutes.has(minute + 1)).sorted()
  ranges = List.filled_by(firsts.size, i => "[{firsts[i]},{lasts[i] + 1})")
  MinuteRanges { written: "\{{ranges.join(",")}}" }
}

const punctuation = ascii_set(`{[,)}`)

// Returns them in order.
pub fn MinuteRanges.spans(self) -> List<Span> {
  bounds = @written.split_in(punctuation)
    .filter(part => not part.is_empty())
    .map(part => part.to_int() else panic("a range's bounds are numbers"))
  bounds.chunks(2).map(range => Span { start: range[0], end: range[1] })
}

expect MinuteRanges(Set()).text() == `{}`
expect MinuteRanges(Set.of([7, 2, 1, 3])).text() == `{[1,4),[7,8)}`

test "the minutes that are written are read back" (small: [i8]) {
  minutes = Set.of(small.map(minute => Int(minute)))
  spans = MinuteRanges(minutes).spans()
  expect spans.flat_map(span => List.filled_by(span.minutes(), at => span.start + at))
    == minutes.keys().sorted()
}
