// A set of minutes as Postgres writes an int8multirange, such as {[0,20),[30,60)}. Storing them in
// that form lets the database refuse to count a worker's minute twice.

pub type MinuteRanges { written: Text }

pub MinuteRanges is Shown {
  fn text(self) -> Text { @written }
}

pub MinuteRanges is FromText {
  fn read(text: Str) -> MinuteRanges? { MinuteRanges { written: text } }
}

pub fn MinuteRanges.new(minutes: Set<Int>) -> MinuteRanges {
  firsts = minutes.keys().filter(minute => not minutes.has(minute - 1)).sorted()
  lasts = minutes.keys().filter(minute => not minutes.has(minute + 1)).sorted()
  ranges = List.filled_by(firsts.size, i => "[{firsts[i]},{lasts[i] + 1})")
  MinuteRanges { written: "\{{ranges.join(",")}}" }
}

expect MinuteRanges(Set()).text() == `{}`
expect MinuteRanges(Set.of([7, 2, 1, 3])).text() == `{[1,4),[7,8)}`
