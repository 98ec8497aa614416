// Why the queue pays each minute what it's worth, and why that doesn't depend on the lines.
part of shares

spec fn length_of(stretches: [Stretch]) -> Int {
  stretches.sum(each => each.span.end - each.span.start)
}

spec fn work_at(stretch: Stretch) -> [Work] { work_during(stretch.worker, stretch.span) }
spec fn work_among(stretches: [Stretch]) -> [Work] { stretches.flat_map(each => work_at(each)) }

spec fn work_for(line: Int, stretches: [Stretch]) -> [Work] {
  work_among(stretches.filter(each => each.line == line))
}

spec fn earned_by(line: Int, terms: DayTerms, day: [Work], stretches: [Stretch]) -> Int {
  stretches.sum(each => if each.line == line {
    work_at(each).sum(work => worth(terms, day, work))
  } else {
    0
  })
}

proof fn stretches_hold_their_spans(stretches: [Stretch], worker: [u8], spans: [Span]) {
  require stretches.size == spans.size
  require every i, each in stretches { each.worker == worker and each.span == spans[i] }

  claim work_among(stretches) == spans.flat_map(span => work_during(worker, span))

  if spans.size > 0 {
    stretches_hold_their_spans(stretches[..spans.size - 1], worker, spans[..spans.size - 1])
  }
}

proof fn stretches_add_up(stretches: [Stretch], value: fn(Work) -> Int) {
  claim work_among(stretches).sum(value) == stretches.sum(each => work_at(each).sum(value))

  if stretches.size > 0 { stretches_add_up(stretches[..stretches.size - 1], value) }
}

proof fn counts_add_up(stretches: [Stretch], passes: fn(Work) -> Bool) {
  claim work_among(stretches).count(passes) == stretches.sum(each => work_at(each).count(passes))

  if stretches.size > 0 { counts_add_up(stretches[..stretches.size - 1], passes) }
}

proof fn sorting_keeps_earnings(
  line: Int,
  terms: DayTerms,
  day: [Work],
  stretches: [Stretch],
  queue: [Stretch],
) {
  require is_permutation(queue, stretches)

  claim earned_by(line, terms, day, queue)
    == work_for(line, stretches).sum(work => worth(terms, day, work))

  stretches_add_up(stretches.filter(each => each.line == line), work => worth(terms, day, work))
}

// `queue` is `stretches` in paying order, and they hold the day's work, which has no repeats.
spec fn is_queue_for(day: [Work], stretches: [Stretch], queue: [Stretch]) -> Bool {
  is_permutation(queue, stretches)
    and work_among(stretches) == day
    and has_no_repeats(day)
    and (every each in queue { each.arrived_at == arrival(day, each.worker) })
    and every j in 0..queue.size {
      every i in 0..j {
        (queue[i].arrived_at, queue[i].worker, queue[i].span.start)
          <= (queue[j].arrived_at, queue[j].worker, queue[j].span.start)
      }
    }
}

proof fn minute_is_queued_once(day: [Work], stretches: [Stretch], queue: [Stretch], minute: Work) {
  require is_queue_for(day, stretches, queue)

  claim queue.sum(each => work_at(each).count(work => work == minute)) <= 1

  counts_add_up(stretches, work => work == minute)
  prove day.count(work => work == minute) <= 1
}

proof fn stretches_are_apart(day: [Work], stretches: [Stretch], queue: [Stretch], i: Int, j: Int) {
  require is_queue_for(day, stretches, queue), 0 <= i < j < queue.size
  require queue[i].worker == queue[j].worker

  claim queue[i].span.end <= queue[j].span.start

  // Otherwise both would hold this minute.
  spec both = Work { worker: queue[j].worker, minute: queue[j].span.start }
  minute_is_queued_once(day, stretches, queue, both)
  prove work_at(queue[j])[0] == both
  prove queue[j..].sum(each => work_at(each).count(work => work == both)) >= 1
  prove work_at(queue[i]).count(work => work == both) == 0
  prove if queue[i].span.end > both.minute {
    work_at(queue[i])[both.minute - queue[i].span.start] == both
  }
}

// How much of one stretch is paid before `work`.
proof fn part_paid_before(day: [Work], stretch: Stretch, work: Work) {
  spec span = stretch.span
  claim work_at(stretch).count(other => is_paid_before(day, other, work))
    == if stretch.worker == work.worker {
      max(0, min(work.minute, span.end) - span.start)
    } else if is_paid_before(day, work_at(stretch)[0], work) {
      span.end - span.start
    } else {
      0
    }

  if stretch.worker == work.worker {
    spec cut = max(0, min(work.minute, span.end) - span.start)
    prove work_at(stretch)[..cut].count(other => is_paid_before(day, other, work)) == cut
  }
}

proof fn position_counts_earlier_work(
  day: [Work],
  stretches: [Stretch],
  queue: [Stretch],
  at: Int,
  offset: Int,
  work: Work,
) {
  require is_queue_for(day, stretches, queue), 0 <= at < queue.size
  require 0 <= offset < work_at(queue[at]).size, work == work_at(queue[at])[offset]
  claim day.count(other => is_paid_before(day, other, work)) == length_of(queue[..at]) + offset

  spec parts = queue.map(each => work_at(each).count(other => is_paid_before(day, other, work)))
  counts_add_up(stretches, other => is_paid_before(day, other, work))
  prove every i in 0..at { parts[i] == queue[i].span.end - queue[i].span.start } by {
    part_paid_before(day, queue[i], work)
    if queue[i].worker == queue[at].worker { stretches_are_apart(day, stretches, queue, i, at) }
  }

  prove every i in at + 1..queue.size { parts[i] == 0 } by { part_paid_before(day, queue[i], work) }

  prove parts[at] == offset
  prove parts[..at].sum() == length_of(queue[..at])
  prove parts.sum() == parts[..at].sum() + parts[at] + parts[at + 1..].sum()
}

proof fn stretch_is_worth_what_it_adds(
  terms: DayTerms,
  day: [Work],
  stretches: [Stretch],
  queue: [Stretch],
  at: Int,
) {
  require is_queue_for(day, stretches, queue), 0 <= at < queue.size

  spec earlier = length_of(queue[..at]) + added_among(terms, day, queue[..at])
  spec run = work_at(queue[at])
  claim run.sum(work => worth(terms, day, work))
    == terms.cents_for(earlier + run.size + added_to(terms, day, run)) - terms.cents_for(earlier)

  prove every i in 0..run.size {
    day.count(other => is_paid_before(day, other, run[i])) + added_before(terms, day, run[i])
      == earlier + i
  } by {
    position_counts_earlier_work(day, stretches, queue, at, i, run[i])
    position_counts_earlier_additions(terms, day, stretches, queue, at, i, run[i])
  }

  stretch_is_in_day(day, stretches, queue, at)
  only_the_end_is_added_to(terms, day, queue[at].worker, queue[at].span)
  minutes_in_a_row_add_up(terms, day, run, earlier)
}

proof fn minutes_in_a_row_add_up(terms: DayTerms, day: [Work], run: [Work], earlier: Int) {
  require every i in 0..run.size {
    day.count(other => is_paid_before(day, other, run[i])) + added_before(terms, day, run[i])
      == earlier + i
  }

  require every i in 0..run.size - 1 { added_after(terms, day, run[i]) == 0 }

  claim run.sum(work => worth(terms, day, work))
    == terms.cents_for(earlier + run.size + added_to(terms, day, run)) - terms.cents_for(earlier)

  if run.size > 0 {
    prove added_to(terms, day, run[..run.size - 1]) == 0
    minutes_in_a_row_add_up(terms, day, run[..run.size - 1], earlier)
  }
}

proof fn worth_ignores_order(terms: DayTerms, a: [Work], b: [Work], work: Work) {
  require is_permutation(a, b), b.has(work)

  claim worth(terms, a, work) == worth(terms, b, work)

  prove every other in a { arrival(a, other.worker) == arrival(b, other.worker) }

  prove a.count(other => is_paid_before(a, other, work))
    == a.count(other => is_paid_before(b, other, work))

  prove every other in a { added_after(terms, a, other) == added_after(terms, b, other) } by {
    added_ignores_order(terms, a, b, other)
  }

  prove added_before(terms, a, work)
    == a.sum(other => if is_paid_before(b, other, work) { added_after(terms, b, other) } else { 0 })
}

proof fn pieces_add_up(terms: DayTerms, day: [Work], split: [Line], pieces: [Size]) {
  require every piece in pieces { piece < split.size }

  claim pieces.sum(piece => work_of(split[piece]).sum(work => worth(terms, day, work)))
    == pieces.flat_map(piece => work_of(split[piece])).sum(work => worth(terms, day, work))

  if pieces.size > 0 { pieces_add_up(terms, day, split, pieces[..pieces.size - 1]) }
}

proof fn pieces_are_worth_the_whole(
  terms: DayTerms,
  day: [Work],
  visit: [Work],
  split: [Line],
  pieces: [Size],
) {
  require every piece in pieces { piece < split.size }
  require every work in visit { day.has(work) }
  require is_permutation(work_in(split), day)
  require is_permutation(pieces.flat_map(piece => work_of(split[piece])), visit)

  claim pieces.sum(piece => work_of(split[piece]).sum(work => worth(terms, work_in(split), work)))
    == visit.sum(work => worth(terms, day, work))

  prove every work in visit {
    worth(terms, work_in(split), work) == worth(terms, day, work)
  } by {
    worth_ignores_order(terms, work_in(split), day, work)
  }

  pieces_add_up(terms, work_in(split), split, pieces)
}

proof fn part_is_worth_no_more(
  terms: DayTerms,
  day: [Work],
  kept: [Work],
  lost: [Work],
  visit: [Work],
) {
  require is_permutation(kept + lost, visit)

  claim kept.sum(work => worth(terms, day, work)) <= visit.sum(work => worth(terms, day, work))

  prove every work in lost { worth(terms, day, work) >= 0 }
}
