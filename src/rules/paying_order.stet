// Puts a day's work on one order in the order that it's paid. That depends only on who worked when,
// so no way of cutting it into lines moves pay between visits.
import ./timesheet { Span }

part proofs/paying_order

// `worked` has the stretches of time that count for this line.
pub data Line { worker: Text, worked: List<Span> }

pub spec fn minutes_worked(lines: [Line]) -> Int {
  lines.sum(line => line.worked.sum(span => span.end - span.start))
}

// One minute of one worker's time.
pub spec data Work { worker: [u8], minute: Int }

internal spec fn work_during(worker: [u8], span: Span) -> [Work] {
  range_list(span.start, span.end).map(minute => Work { worker, minute })
}

pub spec fn work_of(line: Line) -> [Work] {
  line.worked.flat_map(span => work_during(line.worker, span))
}

pub spec fn work_in(lines: [Line]) -> [Work] { lines.flat_map(line => work_of(line)) }

// Screening gives a worker's minute to one line at most, and the database checks that.
pub spec fn has_no_repeats(day: [Work]) -> Bool { day.all_distinct(work => work) }

internal spec fn arrival(day: [Work], worker: [u8]) -> Int {
  opaque

  claim every work in day {
    if work.worker == worker { result <= work.minute }
  }

  claim if day.any(work => work.worker == worker) {
    any work in day { work.worker == worker and work.minute == result }
  }

  last = day.last() else return 0
  rest = day[..day.size - 1]
  if last.worker != worker { return arrival(rest, worker) }
  if rest.any(work => work.worker == worker) {
    min(arrival(rest, worker), last.minute)
  } else {
    last.minute
  }
}

internal spec fn is_paid_before(day: [Work], a: Work, b: Work) -> Bool {
  (arrival(day, a.worker), a.worker, a.minute) < (arrival(day, b.worker), b.worker, b.minute)
}

// An unbroken part of a line, in the queue to be paid. Workers are paid in the order that they
// arrived. A tie goes by their numbers, since a provider could change the order of filing.
internal data Stretch { arrived_at: Int, worker: Str, span: Span, line: Size }

internal fn queue_of(lines: [Line]) -> List<Stretch> {
  var queue = stretches_of(lines)
  queue.sort_by(stretch => (stretch.arrived_at, stretch.worker, stretch.span.start))
  queue
}

internal fn stretches_of(lines: [Line]) -> List<Stretch> {
  claim length_of(result) == minutes_worked(lines)
  claim every each in result { each.line < lines.size and lines[each.line].worked.size > 0 }
  claim work_among(result) == work_in(lines)
  claim every i, line in lines { work_for(i, result) == work_of(line) }
  claim every each in result { each.arrived_at == arrival(work_in(lines), each.worker) }

  arrivals = arrivals_of(lines)
  var stretches = List<Stretch>()
  for at, line in lines {
    invariant length_of(stretches) == minutes_worked(lines[..at])
    invariant work_among(stretches) == work_in(lines[..at])
    invariant every each in stretches { each.line < at and lines[each.line].worked.size > 0 }
    invariant every i in 0..at { work_for(i, stretches) == work_of(lines[i]) }

    if line.worked.is_empty() { continue }
    arrived_at = arrivals.get(line.worker) else panic("a worker with any time has arrived")
    own = line.worked.map(span => Stretch { arrived_at, worker: line.worker, span, line: at })
    proof stretches_hold_their_spans(own, line.worker, line.worked)
    stretches.append(own)
  }

  stretches
}

// Each worker's first minute that counts.
fn arrivals_of(lines: [Line]) -> Map<Text, Int> {
  claim every worker: Text {
    if result.get(worker) is some(minute) { minute == arrival(work_in(lines), worker) }
  }

  var arrivals = Map<Text, Int>()
  for at, line in lines {
    invariant every worker: Text {
      if arrivals.get(worker) is some(minute) { work_in(lines[..at]).has(Work { worker, minute }) }
    }

    invariant every worker: Text {
      every work in work_in(lines[..at]) {
        if work.worker == worker {
          arrivals.get(worker) is some(minute) and minute <= work.minute
        }
      }
    }

    first = line.first_minute() else continue
    arrivals[line.worker] = min(first, arrivals.get(line.worker) else first)
  }

  arrivals
}

internal fn Line.first_minute(self) -> Int? {
  claim if result is some(minute) { work_of(self).has(Work { worker: @worker, minute }) }
  claim every work in work_of(self) {
    work.worker == @worker and result is some(minute) and minute <= work.minute
  }

  prove every span in @worked {
    work_during(@worker, span)[0] == Work { worker: @worker, minute: span.start }
  }

  @worked.min_by(span => span.start)?.start
}
