// Why the queue adds just what each visit lacks, and why that doesn't depend on the lines.
part of minimums

spec fn last_of(stretch: Stretch) -> Work {
  Work { worker: stretch.worker, minute: stretch.span.end - 1 }
}

internal spec fn added_among(terms: DayTerms, day: [Work], stretches: [Stretch]) -> Int {
  stretches.sum(each => added_to(terms, day, work_at(each)))
}

internal spec fn added_for(line: Int, terms: DayTerms, day: [Work], stretches: [Stretch]) -> Int {
  stretches.sum(each => if each.line == line { added_to(terms, day, work_at(each)) } else { 0 })
}

// ## A visit's minutes

proof fn lacking_counts_down(day: [Work], worker: [u8], start: Int, end: Int, minimum: Int) {
  require start <= end, every minute in start..end { works_in_hour(day, worker, minute - 59) }
  decreases end - start

  spec counted = range_list(start, end).count(minute => day.has(Work { worker, minute }))
  claim lacking_by(day, worker, end, minimum)
    == max(lacking_by(day, worker, start, minimum) - counted, 0)

  if start < end {
    lacking_counts_down(day, worker, start, end - 1, minimum)
    a_lower_minimum_lacks_less(day, worker, end - 1, minimum)
  }
}

proof fn a_lower_minimum_lacks_less(day: [Work], worker: [u8], end: Int, minimum: Int) {
  decreases end - arrival(day, worker)

  claim lacking_by(day, worker, end, minimum - 1)
    == max(lacking_by(day, worker, end, minimum) - 1, 0)

  if works_in_hour(day, worker, end - 60) {
    a_lower_minimum_lacks_less(day, worker, end - 1, minimum)
    a_lower_minimum_lacks_less(day, worker, end - 1, minimum - 1)
  }
}

internal proof fn only_the_end_is_added_to(terms: DayTerms, day: [Work], worker: [u8], span: Span) {
  require every minute in span.start..span.end { day.has(Work { worker, minute }) }

  spec run = work_during(worker, span)
  claim every i in 0..run.size - 1 { added_after(terms, day, run[i]) == 0 }
  claim added_to(terms, day, run) == added_after(terms, day, Work { worker, minute: span.end - 1 })

  prove every i in 0..run.size - 1 { added_after(terms, day, run[i]) == 0 } by {
    prove day.has(Work { worker, minute: run[i].minute + 1 })
  }
}

internal proof fn added_ignores_order(terms: DayTerms, a: [Work], b: [Work], work: Work) {
  require is_permutation(a, b)

  claim added_after(terms, a, work) == added_after(terms, b, work)

  lacking_ignores_order(a, b, work.worker, work.minute + 1, terms.tariff.minimum_minutes)
}

proof fn lacking_ignores_order(a: [Work], b: [Work], worker: [u8], end: Int, minimum: Int) {
  require is_permutation(a, b)
  decreases end - arrival(a, worker)

  claim lacking_by(a, worker, end, minimum) == lacking_by(b, worker, end, minimum)

  if works_in_hour(a, worker, end - 60) {
    lacking_ignores_order(a, b, worker, end - 1, minimum)
    lacking_ignores_order(a, b, worker, end - 1, minimum - 1)
  }
}

internal proof fn total_added_ignores_order(terms: DayTerms, a: [Work], b: [Work]) {
  require is_permutation(a, b)

  claim added_to(terms, a, a) == added_to(terms, b, b)

  prove every work in a { added_after(terms, a, work) == added_after(terms, b, work) } by {
    added_ignores_order(terms, a, b, work)
  }
}

// ## Finding the visits in the queue

spec fn goes_on(queue: [Stretch], at: Int) -> Bool {
  0 <= at < queue.size - 1
    and queue[at].worker == queue[at + 1].worker
    and queue[at + 1].span.start - queue[at].span.end < 60
}

// What the visit still lacks as the stretch at `at` begins.
spec fn lacking_in_queue(minimum: Int, queue: [Stretch], at: Int) -> Int {
  decreases at

  if not goes_on(queue, at - 1) { return minimum }
  before = queue[at - 1].span
  max(lacking_in_queue(minimum, queue, at - 1) - (before.end - before.start), 0)
}

internal spec fn added_in_queue(minimum: Int, queue: [Stretch], at: Int) -> Int {
  if not (0 <= at < queue.size) or goes_on(queue, at) { return 0 }
  max(lacking_in_queue(minimum, queue, at) - (queue[at].span.end - queue[at].span.start), 0)
}

proof fn visit_goes_on(day: [Work], stretches: [Stretch], queue: [Stretch], at: Int) {
  require is_queue_for(day, stretches, queue), 0 <= at < queue.size

  spec worker = queue[at].worker
  claim works_in_hour(day, worker, queue[at].span.end) == goes_on(queue, at)

  prove every work in day {
    if work.worker == worker and 0 <= work.minute - queue[at].span.end < 60 { goes_on(queue, at) }
  } by {
    paying_order.later_work_is_next_in_queue(day, stretches, queue, at, work)
  }

  if goes_on(queue, at) {
    paying_order.stretches_are_apart(day, stretches, queue, at, at + 1)
    paying_order.stretch_is_in_day(day, stretches, queue, at + 1)
  }
}

proof fn visit_went_on(day: [Work], stretches: [Stretch], queue: [Stretch], at: Int) {
  require is_queue_for(day, stretches, queue), 0 <= at < queue.size

  spec worker = queue[at].worker
  claim if works_in_hour(day, worker, queue[at].span.start - 60) { goes_on(queue, at - 1) }

  prove every work in day {
    if work.worker == worker and 0 < queue[at].span.start - work.minute <= 60 {
      goes_on(queue, at - 1)
    }
  } by {
    paying_order.earlier_work_is_previous_in_queue(day, stretches, queue, at, work)
  }
}

// A visit lacks as much after a short break as it did before.
proof fn a_break_counts_for_nothing(
  day: [Work],
  stretches: [Stretch],
  queue: [Stretch],
  at: Int,
  minimum: Int,
) {
  require is_queue_for(day, stretches, queue), goes_on(queue, at)

  spec worker = queue[at].worker
  spec left_at = queue[at].span.end
  spec back_at = queue[at + 1].span.start
  claim lacking_by(day, worker, back_at, minimum) == lacking_by(day, worker, left_at, minimum)

  paying_order.stretches_are_apart(day, stretches, queue, at, at + 1)
  paying_order.stretch_is_in_day(day, stretches, queue, at)
  prove every minute in left_at..back_at { not day.has(Work { worker, minute }) } by {
    if day.has(Work { worker, minute }) {
      paying_order.later_work_is_next_in_queue(day, stretches, queue, at, Work { worker, minute })
    }
  }

  lacking_counts_down(day, worker, left_at, back_at, minimum)
}

proof fn queue_knows_what_is_lacking(
  day: [Work],
  stretches: [Stretch],
  queue: [Stretch],
  at: Int,
  minimum: Int,
) {
  require is_queue_for(day, stretches, queue), 0 <= at < queue.size, minimum >= 0
  decreases at

  spec span = queue[at].span
  claim lacking_by(day, queue[at].worker, span.end, minimum)
    == max(lacking_in_queue(minimum, queue, at) - (span.end - span.start), 0)

  if goes_on(queue, at - 1) {
    queue_knows_what_is_lacking(day, stretches, queue, at - 1, minimum)
    a_break_counts_for_nothing(day, stretches, queue, at - 1, minimum)
  } else {
    visit_went_on(day, stretches, queue, at)
  }

  paying_order.stretch_is_in_day(day, stretches, queue, at)
  lacking_counts_down(day, queue[at].worker, span.start, span.end, minimum)
}

proof fn queue_adds_what_is_lacking(
  terms: DayTerms,
  day: [Work],
  stretches: [Stretch],
  queue: [Stretch],
  at: Int,
) {
  require is_queue_for(day, stretches, queue), 0 <= at < queue.size

  claim added_in_queue(terms.minimum(), queue, at) == added_to(terms, day, work_at(queue[at]))

  paying_order.stretch_is_in_day(day, stretches, queue, at)
  only_the_end_is_added_to(terms, day, queue[at].worker, queue[at].span)
  visit_goes_on(day, stretches, queue, at)
  queue_knows_what_is_lacking(day, stretches, queue, at, terms.minimum())
}

internal proof fn queue_finds_visits(
  terms: DayTerms,
  day: [Work],
  stretches: [Stretch],
  queue: [Stretch],
  added: [Minutes],
) {
  require is_queue_for(day, stretches, queue), added.size == queue.size
  require every at in 0..queue.size { added[at] == added_in_queue(terms.minimum(), queue, at) }

  claim every at in 0..queue.size { added[at] == added_to(terms, day, work_at(queue[at])) } by {
    queue_adds_what_is_lacking(terms, day, stretches, queue, at)
  }
}

// ## Paying them in turn

internal proof fn sorting_keeps_additions(
  line: Int,
  terms: DayTerms,
  day: [Work],
  stretches: [Stretch],
  queue: [Stretch],
) {
  require is_permutation(queue, stretches)

  claim added_for(line, terms, day, queue) == added_to(terms, day, work_for(line, stretches))

  paying_order.stretches_add_up(
    stretches.filter(each => each.line == line),
    work => added_after(terms, day, work),
  )
}

internal proof fn sorting_keeps_all_additions(
  terms: DayTerms,
  day: [Work],
  stretches: [Stretch],
  queue: [Stretch],
) {
  require is_permutation(queue, stretches)

  claim added_among(terms, day, queue) == added_to(terms, day, work_among(stretches))

  paying_order.stretches_add_up(stretches, work => added_after(terms, day, work))
}

// What's added to the part of one stretch that's paid before `work`.
spec fn added_ahead(terms: DayTerms, day: [Work], stretch: Stretch, work: Work) -> Int {
  work_at(stretch)
    .sum(other => if is_paid_before(day, other, work) { added_after(terms, day, other) } else { 0 })
}

proof fn additions_go_with_the_end(terms: DayTerms, day: [Work], stretch: Stretch, work: Work) {
  require every minute in stretch.span.start..stretch.span.end {
    day.has(Work { worker: stretch.worker, minute })
  }

  claim added_ahead(terms, day, stretch, work)
    == if is_paid_before(day, last_of(stretch), work) {
      added_to(terms, day, work_at(stretch))
    } else {
      0
    }

  only_the_end_is_added_to(terms, day, stretch.worker, stretch.span)
}

internal proof fn position_counts_earlier_additions(
  terms: DayTerms,
  day: [Work],
  stretches: [Stretch],
  queue: [Stretch],
  at: Int,
  offset: Int,
  work: Work,
) {
  require is_queue_for(day, stretches, queue), 0 <= at < queue.size
  require 0 <= offset < work_at(queue[at]).size, work == work_at(queue[at])[offset]
  claim added_before(terms, day, work) == added_among(terms, day, queue[..at])

  spec parts = queue.map(each => added_ahead(terms, day, each, work))
  paying_order.stretches_add_up(stretches, other => if is_paid_before(day, other, work) {
    added_after(terms, day, other)
  } else {
    0
  })

  prove every i in 0..queue.size {
    parts[i] == if i < at { added_to(terms, day, work_at(queue[i])) } else { 0 }
  } by {
    paying_order.stretch_is_in_day(day, stretches, queue, i)
    additions_go_with_the_end(terms, day, queue[i], work)
    if i < at and queue[i].worker == queue[at].worker {
      paying_order.stretches_are_apart(day, stretches, queue, i, at)
    }
  }

  prove parts[..at].sum() == added_among(terms, day, queue[..at])
  prove parts[at..].sum() == 0
  prove parts.sum() == parts[..at].sum() + parts[at..].sum()
}
