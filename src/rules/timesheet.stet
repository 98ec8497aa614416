// Gives each minute of one worker's time to at most one visit: the first that claimed it.
import sql { Row }

// From `start` up to `end`, in minutes since 1970. Visits that only touch don't overlap.
pub data Span { start: Int, end: Int } where start < end

pub Span is Row {
  start as "start_minute"
  end as "end_minute"
}

pub fn Span.minutes(self) -> Int { @end - @start }
pub fn Span.has(self, minute: Int) -> Bool { @start <= minute < @end }

spec fn includes(visit: Span?, minute: Int) -> Bool {
  visit is some(span) and span.start <= minute < span.end
}

pub fn Span.overlaps(self, other: Span) -> Bool { @start < other.end and other.start < @end }

// Returns the minutes that each visit holds, given the visits in order of precedence.
// None stands for a visit that claims no time.
pub fn share_out(visits: [Span?]) -> List<Set<Int>> {
  claim result.size == visits.size

  // The worker is never in two places at once.
  claim every i in 0..visits.size {
    every j in 0..i {
      every minute: Int { not (result[i].has(minute) and result[j].has(minute)) }
    }
  }

  // A visit loses just the minutes that an earlier one claimed.
  claim every i in 0..visits.size {
    every minute: Int {
      result[i].has(minute) == is_first_to_claim(visits, i, minute)
    }
  }

  claim every i, visit in visits {
    if visit is some(span) { is_counted(span, result[i]) }
  }

  var taken = Set<Int>(), shares = List<Set<Int>>()
  for at, visit in visits {
    invariant shares.size == at
    invariant every minute: Int { taken.has(minute) == is_claimed_before(visits, at, minute) }
    invariant every i in 0..at {
      every minute: Int {
        shares[i].has(minute) == is_first_to_claim(visits, i, minute)
      }
    }

    shares.push(if visit is some(span) { take_free_minutes(edit taken, span) } else { Set() })
  }

  shares
}

spec fn is_claimed_before(visits: [Span?], at: Int, minute: Int) -> Bool {
  any i in 0..visits.size { i < at and includes(visits[i], minute) }
}

spec fn is_first_to_claim(visits: [Span?], at: Int, minute: Int) -> Bool {
  0 <= at < visits.size
    and includes(visits[at], minute)
    and not is_claimed_before(visits, at, minute)
}

// A share is no longer than its visit, and is shorter if it lacks any minute.
spec fn is_counted(visit: Span, share: Set<Int>) -> Bool {
  share.size <= visit.end - visit.start and every minute in visit.start..visit.end {
    share.has(minute) or share.size < visit.end - visit.start
  }
}

fn take_free_minutes(edit taken: Set<Int>, visit: Span) -> Set<Int> {
  claim is_counted(visit, result)
  claim every minute: Int {
    result.has(minute) == (includes(visit, minute) and not (old taken).has(minute))
  }

  claim every minute: Int {
    taken.has(minute) == (includes(visit, minute) or (old taken).has(minute))
  }

  var free = Set<Int>()
  for next in visit.start..visit.end {
    invariant every minute: Int {
      free.has(minute) == (visit.start <= minute < next and not taken.has(minute))
    }

    invariant free.size <= next - visit.start
    invariant every minute in visit.start..next {
      free.has(minute) or free.size < next - visit.start
    }

    if not taken.has(next) { free.add(next) }
  }

  taken.add_all(free)
  free
}
