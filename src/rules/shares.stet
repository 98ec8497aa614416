// Shares a day's pay on one order among its lines. The day is paid a minute at a time, in an order
// that depends only on who worked when, so no way of cutting it into lines moves pay between
// visits.
import ./tariff { DayTerms, Minutes, Pay, no_pay }

part proofs/shares

// `worked` has the minutes that count for this line, each as a number of minutes since 1970.
pub data Line { worker: Text, worked: List<Int> }

pub spec fn minutes_worked(lines: [Line]) -> Int { lines.sum(line => line.worked.size) }

// One minute of one worker's time.
pub spec data Work { worker: [u8], minute: Int }

pub spec fn work_of(line: Line) -> [Work] {
  line.worked.map(minute => Work { worker: line.worker, minute })
}

pub spec fn work_in(lines: [Line]) -> [Work] { lines.flat_map(line => work_of(line)) }

// Screening gives a worker's minute to one line at most, and the database checks that.
pub spec fn has_no_repeats(day: [Work]) -> Bool { day.all_distinct(work => work) }

spec fn arrival(day: [Work], worker: [u8]) -> Int {
  opaque

  claim every work in day {
    if work.worker == worker { result <= work.minute }
  }

  claim if day.any(work => work.worker == worker) {
    any work in day { work.worker == worker and work.minute == result }
  }

  last = day.last() else return 0
  rest = day[..day.size - 1]
  if last.worker != worker { return arrival(rest, worker) }
  if rest.any(work => work.worker == worker) {
    min(arrival(rest, worker), last.minute)
  } else {
    last.minute
  }
}

spec fn is_paid_before(day: [Work], a: Work, b: Work) -> Bool {
  (arrival(day, a.worker), a.worker, a.minute) < (arrival(day, b.worker), b.worker, b.minute)
}

// What one minute adds to its day's pay, in cents. This knows nothing of lines.
pub spec fn worth(terms: DayTerms, day: [Work], work: Work) -> Int {
  opaque
  earlier = day.count(other => is_paid_before(day, other, work))
  terms.cents_for(earlier + 1) - terms.cents_for(earlier)
}

pub fn pay_for_lines(terms: DayTerms, lines: [Line]) -> List<Pay> {
  claim result.size == lines.size
  claim result.sum(pay => pay.amount.units) == terms.cents_for(minutes_worked(lines))
  claim result.sum(pay => pay.paid_minutes) == terms.minutes_paid_for(minutes_worked(lines))
  claim every pay in result {
    0 <= pay.paid_minutes <= pay.rounded_minutes and pay.amount >= 0
  }

  claim every i, line in lines {
    if line.worked.size == 0 { result[i] == no_pay }
  }

  // Each line earns what its own minutes are worth.
  claim if has_no_repeats(work_in(lines)) {
    every i, line in lines {
      result[i].amount.units == work_of(line).sum(work => worth(terms, work_in(lines), work))
    }
  }

  var queue = places_of(lines)
  spec places = queue
  queue.sort_by(place => (place.arrived_at, place.worker, place.minute))
  spec day = work_in(lines)
  var shares = List.filled(lines.size, no_pay)
  for earlier, place in queue {
    invariant shares.sum(pay => pay.amount.units) == terms.cents_for(earlier)

    invariant if has_no_repeats(day) {
      every i in 0..lines.size {
        shares[i].amount.units == earned_by(i, terms, day, queue[..earlier])
      }
    }

    prove if has_no_repeats(day) {
      worth(terms, day, work_at(place)) == terms.cents_for(earlier + 1) - terms.cents_for(earlier)
    } by {
      position_counts_earlier_work(day, places, queue, earlier)
    }

    shares[place.line] = shares[place.line].plus(terms.pay_for_minute(earlier))
  }

  prove every i in 0..lines.size {
    earned_by(i, terms, day, queue) == work_of(lines[i]).sum(work => worth(terms, day, work))
  } by {
    sorting_keeps_earnings(i, terms, day, places, queue)
  }

  shares
}

// One minute's place in the queue to be paid. Workers are paid in the order that they arrived. A
// tie goes by their numbers, since a provider could change the order of filing.
data Place { arrived_at: Int, worker: Str, minute: Int, line: Size }

fn places_of(lines: [Line]) -> List<Place> {
  claim result.size == lines.sum(line => line.worked.size)
  claim every place in result {
    place.line < lines.size and lines[place.line].worked.size > 0
  }

  claim result.map(place => work_at(place)) == work_in(lines)
  claim every i, line in lines { work_for(i, result) == work_of(line) }
  claim every place in result { place.arrived_at == arrival(work_in(lines), place.worker) }

  arrivals = arrivals_of(lines)
  var places = List<Place>()
  for at, line in lines {
    invariant every place in places { place.line < at and lines[place.line].worked.size > 0 }
    invariant every i in 0..at { work_for(i, places) == work_of(lines[i]) }

    if line.worked.is_empty() { continue }
    arrived_at = arrivals.get(line.worker) else panic("a worker with any time has arrived")
    places.append(line.worked.map(minute => Place {
      arrived_at,
      worker: line.worker,
      minute,
      line: at,
    }))
  }

  places
}

// Each worker's first minute that counts.
fn arrivals_of(lines: [Line]) -> Map<Text, Int> {
  claim every worker: Text {
    if result.get(worker) is some(minute) { minute == arrival(work_in(lines), worker) }
  }

  var arrivals = Map<Text, Int>()
  for at, line in lines {
    invariant every worker: Text {
      if arrivals.get(worker) is some(minute) { work_in(lines[..at]).has(Work { worker, minute }) }
    }

    invariant every worker: Text {
      every work in work_in(lines[..at]) {
        if work.worker == worker {
          arrivals.get(worker) is some(minute) and minute <= work.minute
        }
      }
    }

    first = line.worked.min() else continue
    arrivals[line.worker] = min(first, arrivals.get(line.worker) else first)
  }

  arrivals
}

// However the same time is cut into lines, it earns the same, and uses as much of the allowance.
pub proof fn splitting_leaves_a_day_alone(terms: DayTerms, whole: [Line], split: [Line]) {
  require minutes_worked(whole) == minutes_worked(split)

  claim if pay_for_lines(terms, whole) returns before
      and pay_for_lines(terms, split) returns after {
    after.sum(pay => pay.amount.units) == before.sum(pay => pay.amount.units)
      and after.sum(pay => pay.paid_minutes) == before.sum(pay => pay.paid_minutes)
  }
}

// Nor does any one visit gain. `whole` and `split` are the same work, cut into lines in any two
// ways and in any order. `pieces` has the positions of the lines that the one at `visit` became.
pub proof fn splitting_leaves_a_visit_alone(
  terms: DayTerms,
  whole: [Line],
  visit: Size,
  split: [Line],
  pieces: [Size],
) {
  require visit < whole.size, every piece in pieces { piece < split.size }
  require has_no_repeats(work_in(whole)), is_permutation(work_in(split), work_in(whole))
  require is_permutation(pieces.flat_map(piece => work_of(split[piece])), work_of(whole[visit]))

  claim if pay_for_lines(terms, whole) returns before
      and pay_for_lines(terms, split) returns after {
    pieces.sum(piece => after[piece].amount.units) == before[visit].amount.units
  }

  pieces_are_worth_the_whole(terms, work_in(whole), work_of(whole[visit]), split, pieces)
}
