// Gives each minute of one worker's time to at most one line: the first that claimed it.
import sql { Row }

// From `start` up to `end`, in minutes since 1970. Spans that only touch don't overlap.
pub data Span { start: Int, end: Int } where start < end

pub Span is Row {
  start as "start_minute"
  end as "end_minute"
}

pub fn Span.minutes(self) -> Int { @end - @start }
pub fn Span.has(self, minute: Int) -> Bool { @start <= minute < @end }

spec fn includes(line: Span?, minute: Int) -> Bool {
  line is some(span) and span.start <= minute < span.end
}

pub fn Span.overlaps(self, other: Span) -> Bool { @start < other.end and other.start < @end }

// Returns the minutes that each line holds, given the lines in order of precedence.
// None stands for a line that claims no time.
pub fn give_out_minutes(lines: [Span?]) -> List<Set<Int>> {
  claim result.size == lines.size

  // The worker is never in two places at once.
  claim every i in 0..lines.size {
    every j in 0..i {
      every minute: Int { not (result[i].has(minute) and result[j].has(minute)) }
    }
  }

  // A line loses just the minutes that an earlier one claimed.
  claim every i in 0..lines.size {
    every minute: Int { result[i].has(minute) == is_first_to_claim(lines, i, minute) }
  }

  claim every i, line in lines {
    if line is some(span) { is_counted(span, result[i]) }
  }

  var taken = Set<Int>(), held = List<Set<Int>>()
  for at, line in lines {
    invariant held.size == at
    invariant every minute: Int { taken.has(minute) == is_claimed_before(lines, at, minute) }
    invariant every i in 0..at {
      every minute: Int { held[i].has(minute) == is_first_to_claim(lines, i, minute) }
    }

    held.push(if line is some(span) { take_free_minutes(edit taken, span) } else { Set() })
  }

  held
}

spec fn is_claimed_before(lines: [Span?], at: Int, minute: Int) -> Bool {
  any i in 0..lines.size { i < at and includes(lines[i], minute) }
}

spec fn is_first_to_claim(lines: [Span?], at: Int, minute: Int) -> Bool {
  0 <= at < lines.size and includes(lines[at], minute) and not is_claimed_before(lines, at, minute)
}

// What a line holds is no longer than its span, and is shorter if it lacks any minute.
spec fn is_counted(span: Span, held: Set<Int>) -> Bool {
  held.size <= span.end - span.start and every minute in span.start..span.end {
    held.has(minute) or held.size < span.end - span.start
  }
}

fn take_free_minutes(edit taken: Set<Int>, span: Span) -> Set<Int> {
  claim is_counted(span, result)
  claim every minute: Int {
    result.has(minute) == (includes(span, minute) and not (old taken).has(minute))
  }

  claim every minute: Int {
    taken.has(minute) == (includes(span, minute) or (old taken).has(minute))
  }

  var free = Set<Int>()
  for next in span.start..span.end {
    invariant every minute: Int {
      free.has(minute) == (span.start <= minute < next and not taken.has(minute))
    }

    invariant free.size <= next - span.start
    invariant every minute in span.start..next { free.has(minute) or free.size < next - span.start }

    if not taken.has(next) { free.add(next) }
  }

  taken.add_all(free)
  free
}
