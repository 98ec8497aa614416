// Finds the visits in a day's work on one order, and what each lacks of the contract's minimum.
import ./paying_order {
  Line, Stretch, Work, arrival, has_no_repeats, is_paid_before, is_queue_for, work_among, work_at,
  work_during, work_for, work_in,
}
import ./tariff { DayTerms, Minimum, Minutes }
import ./timesheet { Span }

part proofs/minimums

const minutes_between_visits = 60

fn are_one_visit(first: Stretch, next: Stretch) -> Bool {
  first.worker == next.worker and next.span.start - first.span.end < minutes_between_visits
}

// The minutes to add after each stretch in the queue. A visit is one worker's time until a long
// break, whichever lines it's on, or each piece of a split one would get a minimum of its own.
internal fn minutes_to_add(minimum: Minimum, queue: [Stretch]) -> List<Minutes> {
  claim result.size == queue.size
  claim every at in 0..queue.size { result[at] == added_in_queue(minimum, queue, at) }
  claim if minimum == 0 { result.sum() == 0 }

  var added = List<Minutes>(), lacking: Minutes = minimum
  for at, stretch in queue {
    invariant added.size == at and lacking == lacking_in_queue(minimum, queue, at)

    lacking = max(lacking - stretch.span.minutes(), 0)
    if queue.get(at + 1) is some(next) and are_one_visit(stretch, next) {
      added.push(0)
    } else {
      added.push(lacking)
      lacking = minimum
    }
  }

  added
}

// Whether any of the worker's time counts in the hour that begins at `start`. An hour with none
// ends a visit.
spec fn works_in_hour(day: [Work], worker: [u8], start: Int) -> Bool {
  any work in day { work.worker == worker and start <= work.minute < start + 60 }
}

// What's left of `minimum` after the time that counts in the worker's visit, up to `end`.
spec fn lacking_by(day: [Work], worker: [u8], end: Int, minimum: Int) -> Int {
  opaque

  decreases end - arrival(day, worker)

  claim 0 <= result <= max(minimum, 0)

  if minimum <= 0 { return 0 }
  if not works_in_hour(day, worker, end - 60) { return minimum }
  counted = if day.has(Work { worker, minute: end - 1 }) { 1 } else { 0 }
  lacking_by(day, worker, end - 1, minimum - counted)
}

// The minutes that are added straight after this one, which has to be the last of its visit.
pub spec fn added_after(terms: DayTerms, day: [Work], work: Work) -> Int {
  opaque

  claim result >= 0
  claim if terms.has_overlap or terms.tariff.minimum_minutes == 0 { result == 0 }

  if terms.has_overlap or works_in_hour(day, work.worker, work.minute + 1) { return 0 }
  lacking_by(day, work.worker, work.minute + 1, terms.tariff.minimum_minutes)
}

pub spec fn added_to(terms: DayTerms, day: [Work], part: [Work]) -> Int {
  part.sum(work => added_after(terms, day, work))
}

// A day gets what its visits lack, and nothing if there's no minimum or it has an overlap.
pub spec fn is_right_to_add(terms: DayTerms, lines: [Line], added: Int) -> Bool {
  if terms.has_overlap or terms.tariff.minimum_minutes == 0 { return added == 0 }
  day = work_in(lines)
  not has_no_repeats(day) or added == added_to(terms, day, day)
}

internal spec fn added_before(terms: DayTerms, day: [Work], work: Work) -> Int {
  day.sum(other => if is_paid_before(day, other, work) {
    added_after(terms, day, other)
  } else {
    0
  })
}

// A visit has an hour's break on each side, and none within it. Its time that counts is brought up
// to just the minimum, and a longer one gets nothing. What's added comes after its last minute.
pub proof fn a_visit_gets_what_it_lacks(terms: DayTerms, day: [Work], worker: [u8], visit: Span) {
  require day.has(Work { worker, minute: visit.end - 1 })
  require every minute in visit.start..visit.end { works_in_hour(day, worker, minute - 59) }
  require not works_in_hour(day, worker, visit.start - 60)
  require not works_in_hour(day, worker, visit.end)
  require not terms.has_overlap

  spec worked = work_during(worker, visit).filter(work => day.has(work))
  spec lacks = max(terms.tariff.minimum_minutes - worked.size, 0)
  claim added_to(terms, day, worked) == lacks
  claim added_after(terms, day, Work { worker, minute: visit.end - 1 }) == lacks

  lacking_counts_down(day, worker, visit.start, visit.end, terms.tariff.minimum_minutes)
  prove added_after(terms, day, Work { worker, minute: visit.end - 1 }) == lacks

  // Each of the other minutes has more work within the hour.
  spec earlier =
    work_during(worker, visit)[..visit.end - visit.start - 1].filter(work => day.has(work))
  prove worked == earlier + [Work { worker, minute: visit.end - 1 }]
  prove every work in earlier { added_after(terms, day, work) == 0 } by {
    prove works_in_hour(day, worker, min(work.minute + 60, visit.end - 1) - 59)
    prove works_in_hour(day, worker, work.minute + 1)
  }
}
