// Why a stretch's place in the queue is that of its minutes in the day.
part of paying_order

internal spec fn length_of(stretches: [Stretch]) -> Int {
  stretches.sum(each => each.span.end - each.span.start)
}

internal spec fn work_at(stretch: Stretch) -> [Work] { work_during(stretch.worker, stretch.span) }

internal spec fn work_among(stretches: [Stretch]) -> [Work] {
  stretches.flat_map(each => work_at(each))
}

internal spec fn work_for(line: Int, stretches: [Stretch]) -> [Work] {
  work_among(stretches.filter(each => each.line == line))
}

proof fn stretches_hold_their_spans(stretches: [Stretch], worker: [u8], spans: [Span]) {
  require stretches.size == spans.size
  require every i, each in stretches { each.worker == worker and each.span == spans[i] }

  claim work_among(stretches) == spans.flat_map(span => work_during(worker, span))

  if spans.size > 0 {
    stretches_hold_their_spans(stretches[..spans.size - 1], worker, spans[..spans.size - 1])
  }
}

internal proof fn stretches_add_up(stretches: [Stretch], value: fn(Work) -> Int) {
  claim work_among(stretches).sum(value) == stretches.sum(each => work_at(each).sum(value))

  if stretches.size > 0 { stretches_add_up(stretches[..stretches.size - 1], value) }
}

proof fn counts_add_up(stretches: [Stretch], passes: fn(Work) -> Bool) {
  claim work_among(stretches).count(passes) == stretches.sum(each => work_at(each).count(passes))

  if stretches.size > 0 { counts_add_up(stretches[..stretches.size - 1], passes) }
}

// `queue` is `stretches` in paying order, and they hold the day's work, which has no repeats.
internal spec fn is_queue_for(day: [Work], stretches: [Stretch], queue: [Stretch]) -> Bool {
  is_permutation(queue, stretches)
    and work_among(stretches) == day
    and has_no_repeats(day)
    and (every each in queue { each.arrived_at == arrival(day, each.worker) })
    and every j in 0..queue.size {
      every i in 0..j {
        (queue[i].arrived_at, queue[i].worker, queue[i].span.start)
          <= (queue[j].arrived_at, queue[j].worker, queue[j].span.start)
      }
    }
}

proof fn minute_is_queued_once(day: [Work], stretches: [Stretch], queue: [Stretch], minute: Work) {
  require is_queue_for(day, stretches, queue)

  claim queue.sum(each => work_at(each).count(work => work == minute)) <= 1

  counts_add_up(stretches, work => work == minute)
  prove day.count(work => work == minute) <= 1
}

internal proof fn stretches_are_apart(
  day: [Work],
  stretches: [Stretch],
  queue: [Stretch],
  i: Int,
  j: Int,
) {
  require is_queue_for(day, stretches, queue), 0 <= i < j < queue.size
  require queue[i].worker == queue[j].worker

  claim queue[i].span.end <= queue[j].span.start

  // Otherwise both would hold this minute.
  spec both = Work { worker: queue[j].worker, minute: queue[j].span.start }
  minute_is_queued_once(day, stretches, queue, both)
  prove work_at(queue[j])[0] == both
  prove queue[j..].sum(each => work_at(each).count(work => work == both)) >= 1
  prove work_at(queue[i]).count(work => work == both) == 0
  prove if queue[i].span.end > both.minute {
    work_at(queue[i])[both.minute - queue[i].span.start] == both
  }
}

// How much of one stretch is paid before `work`.
proof fn part_paid_before(day: [Work], stretch: Stretch, work: Work) {
  spec span = stretch.span
  claim work_at(stretch).count(other => is_paid_before(day, other, work))
    == if stretch.worker == work.worker {
      max(0, min(work.minute, span.end) - span.start)
    } else if is_paid_before(day, work_at(stretch)[0], work) {
      span.end - span.start
    } else {
      0
    }

  if stretch.worker == work.worker {
    spec cut = max(0, min(work.minute, span.end) - span.start)
    prove work_at(stretch)[..cut].count(other => is_paid_before(day, other, work)) == cut
  }
}

internal proof fn position_counts_earlier_work(
  day: [Work],
  stretches: [Stretch],
  queue: [Stretch],
  at: Int,
  offset: Int,
  work: Work,
) {
  require is_queue_for(day, stretches, queue), 0 <= at < queue.size
  require 0 <= offset < work_at(queue[at]).size, work == work_at(queue[at])[offset]
  claim day.count(other => is_paid_before(day, other, work)) == length_of(queue[..at]) + offset

  spec parts = queue.map(each => work_at(each).count(other => is_paid_before(day, other, work)))
  counts_add_up(stretches, other => is_paid_before(day, other, work))
  prove every i in 0..at { parts[i] == queue[i].span.end - queue[i].span.start } by {
    part_paid_before(day, queue[i], work)
    if queue[i].worker == queue[at].worker { stretches_are_apart(day, stretches, queue, i, at) }
  }

  prove every i in at + 1..queue.size { parts[i] == 0 } by { part_paid_before(day, queue[i], work) }

  prove parts[at] == offset
  prove parts[..at].sum() == length_of(queue[..at])
  prove parts.sum() == parts[..at].sum() + parts[at] + parts[at + 1..].sum()
}

spec fn holds(stretch: Stretch, work: Work) -> Bool {
  stretch.worker == work.worker and stretch.span.start <= work.minute < stretch.span.end
}

proof fn work_has_a_stretch(stretches: [Stretch], work: Work) {
  claim work_among(stretches).has(work) == any each in stretches { holds(each, work) }

  if stretches.last() is some(last) {
    work_has_a_stretch(stretches[..stretches.size - 1], work)
    if holds(last, work) { prove work_at(last)[work.minute - last.span.start] == work }
  }
}

internal proof fn stretch_is_in_day(day: [Work], stretches: [Stretch], queue: [Stretch], at: Int) {
  require is_queue_for(day, stretches, queue), 0 <= at < queue.size

  claim every minute in queue[at].span.start..queue[at].span.end {
    day.has(Work { worker: queue[at].worker, minute })
  } by {
    work_has_a_stretch(stretches, Work { worker: queue[at].worker, minute })
  }
}

// A worker's stretches are side by side in the queue, in order of time.
internal proof fn later_work_is_next_in_queue(
  day: [Work],
  stretches: [Stretch],
  queue: [Stretch],
  at: Int,
  work: Work,
) {
  require is_queue_for(day, stretches, queue), 0 <= at < queue.size
  require day.has(work), work.worker == queue[at].worker, work.minute >= queue[at].span.end

  claim at + 1 < queue.size
    and queue[at + 1].worker == work.worker
    and queue[at + 1].span.start <= work.minute

  work_has_a_stretch(stretches, work)
  prove every i in 0..at { not holds(queue[i], work) } by {
    if queue[i].worker == work.worker { stretches_are_apart(day, stretches, queue, i, at) }
  }
}

internal proof fn earlier_work_is_previous_in_queue(
  day: [Work],
  stretches: [Stretch],
  queue: [Stretch],
  at: Int,
  work: Work,
) {
  require is_queue_for(day, stretches, queue), 0 <= at < queue.size
  require day.has(work), work.worker == queue[at].worker, work.minute < queue[at].span.start

  claim at > 0 and queue[at - 1].worker == work.worker and work.minute < queue[at - 1].span.end

  work_has_a_stretch(stretches, work)
  prove every i in 0..at - 1 {
    if holds(queue[i], work) { work.minute < queue[at - 1].span.end }
  } by {
    stretches_are_apart(day, stretches, queue, i, at - 1)
  }
}
