// A set of minutes as Postgres writes an int8multirange, such as {[0,20),[30,60)}. Storing them in
// that form lets the database refuse to count a worker's minute twice.

pub type MinuteRanges { written: Text }

pub MinuteRanges is Shown {
  fn text(self) -> Text { @written }
}

pub MinuteRanges is FromText {
  fn read(text: Str) -> MinuteRanges? { MinuteRanges { written: text } }
}

pub fn MinuteRanges.new(minutes: Set<Int>) -> MinuteRanges {
  firsts = minutes.keys().filter(minute => not minutes.has(minute - 1)).sorted()
  lasts = minutes.keys().filter(minute => not minutes.has(minute + 1)).sorted()
  ranges = List.filled_by(firsts.size, i => "[{firsts[i]},{lasts[i] + 1})")
  MinuteRanges { written: "\{{ranges.join(",")}}" }
}

const punctuation = ascii_set(`{[,)}`)

// Returns them in order.
pub fn MinuteRanges.minutes(self) -> List<Int> {
  bounds = @written.split_in(punctuation)
    .filter(part => not part.is_empty())
    .map(part => part.to_int() else panic("a range's bounds are numbers"))
  var minutes = List<Int>()
  for range in bounds.chunks(2) {
    for minute in range[0]..range[1] { minutes.push(minute) }
  }

  minutes
}

expect MinuteRanges(Set()).text() == `{}`
expect MinuteRanges(Set.of([7, 2, 1, 3])).text() == `{[1,4),[7,8)}`

test "the minutes that are written are read back" (small: [i8]) {
  minutes = Set.of(small.map(minute => Int(minute)))
  expect MinuteRanges(minutes).minutes() == minutes.keys().sorted()
}
