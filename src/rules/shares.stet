// Shares a day's pay on one order among its lines. The day's minutes are paid in an order that
// depends only on who worked when, so no way of cutting it into lines moves pay between visits.
import ./tariff { DayTerms, Minimum, Minutes, Pay, Tariff, no_pay }
import ./timesheet { Span }

part proofs/minimums, proofs/shares

// `worked` has the stretches of time that count for this line.
pub data Line { worker: Text, worked: List<Span> }

pub spec fn minutes_worked(lines: [Line]) -> Int {
  lines.sum(line => line.worked.sum(span => span.end - span.start))
}

// One minute of one worker's time.
pub spec data Work { worker: [u8], minute: Int }

spec fn work_during(worker: [u8], span: Span) -> [Work] {
  range_list(span.start, span.end).map(minute => Work { worker, minute })
}

pub spec fn work_of(line: Line) -> [Work] {
  line.worked.flat_map(span => work_during(line.worker, span))
}

pub spec fn work_in(lines: [Line]) -> [Work] { lines.flat_map(line => work_of(line)) }

// Screening gives a worker's minute to one line at most, and the database checks that.
pub spec fn has_no_repeats(day: [Work]) -> Bool { day.all_distinct(work => work) }

spec fn arrival(day: [Work], worker: [u8]) -> Int {
  opaque

  claim every work in day {
    if work.worker == worker { result <= work.minute }
  }

  claim if day.any(work => work.worker == worker) {
    any work in day { work.worker == worker and work.minute == result }
  }

  last = day.last() else return 0
  rest = day[..day.size - 1]
  if last.worker != worker { return arrival(rest, worker) }
  if rest.any(work => work.worker == worker) {
    min(arrival(rest, worker), last.minute)
  } else {
    last.minute
  }
}

spec fn is_paid_before(day: [Work], a: Work, b: Work) -> Bool {
  (arrival(day, a.worker), a.worker, a.minute) < (arrival(day, b.worker), b.worker, b.minute)
}

// Whether any of the worker's time counts in the hour that begins at `start`. An hour with none
// ends a visit.
spec fn works_in_hour(day: [Work], worker: [u8], start: Int) -> Bool {
  any work in day { work.worker == worker and start <= work.minute < start + 60 }
}

// What's left of `minimum` after the time that counts in the worker's visit, up to `end`.
spec fn lacking_by(day: [Work], worker: [u8], end: Int, minimum: Int) -> Int {
  opaque

  decreases end - arrival(day, worker)

  claim 0 <= result <= max(minimum, 0)

  if minimum <= 0 { return 0 }
  if not works_in_hour(day, worker, end - 60) { return minimum }
  counted = if day.has(Work { worker, minute: end - 1 }) { 1 } else { 0 }
  lacking_by(day, worker, end - 1, minimum - counted)
}

// The minutes that are added straight after this one, which has to be the last of its visit.
pub spec fn added_after(terms: DayTerms, day: [Work], work: Work) -> Int {
  opaque

  claim result >= 0
  claim if terms.has_overlap or terms.tariff.minimum_minutes == 0 { result == 0 }

  if terms.has_overlap or works_in_hour(day, work.worker, work.minute + 1) { return 0 }
  lacking_by(day, work.worker, work.minute + 1, terms.tariff.minimum_minutes)
}

pub spec fn added_to(terms: DayTerms, day: [Work], part: [Work]) -> Int {
  part.sum(work => added_after(terms, day, work))
}

// A day gets what its visits lack, and nothing if there's no minimum or it has an overlap.
pub spec fn is_right_to_add(terms: DayTerms, lines: [Line], added: Int) -> Bool {
  if terms.has_overlap or terms.tariff.minimum_minutes == 0 { return added == 0 }
  day = work_in(lines)
  not has_no_repeats(day) or added == added_to(terms, day, day)
}

spec fn added_before(terms: DayTerms, day: [Work], work: Work) -> Int {
  day.sum(other => if is_paid_before(day, other, work) {
    added_after(terms, day, other)
  } else {
    0
  })
}

// What one minute, with any that are added after it, adds to its day's pay, in cents. This knows
// nothing of lines.
pub spec fn worth(terms: DayTerms, day: [Work], work: Work) -> Int {
  opaque
  earlier = day.count(other => is_paid_before(day, other, work)) + added_before(terms, day, work)
  terms.cents_for(earlier + 1 + added_after(terms, day, work)) - terms.cents_for(earlier)
}

pub fn pay_for_lines(terms: DayTerms, lines: [Line]) -> List<Pay> {
  claim result.size == lines.size
  claim result.sum(pay => pay.amount.units)
    == terms.cents_for(minutes_worked(lines) + result.sum(pay => pay.added_minutes))
  claim result.sum(pay => pay.paid_minutes)
    == terms.minutes_paid_for(minutes_worked(lines) + result.sum(pay => pay.added_minutes))
  claim every pay in result {
    0 <= pay.paid_minutes <= pay.rounded_minutes and pay.amount >= 0 and pay.added_minutes >= 0
  }

  claim is_right_to_add(terms, lines, result.sum(pay => pay.added_minutes))

  claim every i, line in lines {
    if line.worked.size == 0 { result[i] == no_pay }
  }

  // Each line earns what its own minutes are worth.
  claim if has_no_repeats(work_in(lines)) {
    every i, line in lines {
      result[i].amount.units == work_of(line).sum(work => worth(terms, work_in(lines), work))
    }
  }

  // It gets the minutes that are added after its own.
  claim if has_no_repeats(work_in(lines)) {
    every i, line in lines {
      result[i].added_minutes == added_to(terms, work_in(lines), work_of(line))
    }
  }

  var queue = stretches_of(lines)
  spec stretches = queue
  queue.sort_by(stretch => (stretch.arrived_at, stretch.worker, stretch.span.start))
  added = minutes_to_add(terms.minimum(), queue)
  spec day = work_in(lines)
  prove if has_no_repeats(day) {
    every at in 0..queue.size { added[at] == added_to(terms, day, work_at(queue[at])) }
  } by {
    queue_finds_visits(terms, day, stretches, queue, added)
  }

  var shares = List.filled(lines.size, no_pay), earlier: Minutes = 0
  for at, stretch in queue {
    invariant earlier == length_of(queue[..at]) + added[..at].sum()
    invariant shares.sum(pay => pay.added_minutes) == added[..at].sum()
    invariant if has_no_repeats(day) { added[..at].sum() == added_among(terms, day, queue[..at]) }
    invariant shares.sum(pay => pay.paid_minutes) == terms.minutes_paid_for(earlier)
    invariant shares.sum(pay => pay.amount.units) == terms.cents_for(earlier)
    invariant if has_no_repeats(day) {
      every i in 0..lines.size {
        shares[i].amount.units == earned_by(i, terms, day, queue[..at])
      }
    }

    invariant if has_no_repeats(day) {
      every i in 0..lines.size {
        shares[i].added_minutes == added_for(i, terms, day, queue[..at])
      }
    }

    minutes = stretch.span.minutes()
    prove if has_no_repeats(day) {
      work_at(stretch).sum(work => worth(terms, day, work))
        == terms.cents_for(earlier + minutes + added[at]) - terms.cents_for(earlier)
    } by {
      stretch_is_worth_what_it_adds(terms, day, stretches, queue, at)
    }

    pay = terms.pay_for_stretch(earlier, minutes, added[at])
    shares[stretch.line] = shares[stretch.line].plus(pay)
    earlier += minutes + added[at]
  }

  prove every i in 0..lines.size {
    earned_by(i, terms, day, queue) == work_of(lines[i]).sum(work => worth(terms, day, work))
  } by {
    sorting_keeps_earnings(i, terms, day, stretches, queue)
  }

  prove every i in 0..lines.size {
    added_for(i, terms, day, queue) == added_to(terms, day, work_of(lines[i]))
  } by {
    sorting_keeps_additions(i, terms, day, stretches, queue)
  }

  proof sorting_keeps_all_additions(terms, day, stretches, queue)
  shares
}

// An unbroken part of a line, in the queue to be paid. Workers are paid in the order that they
// arrived. A tie goes by their numbers, since a provider could change the order of filing.
data Stretch { arrived_at: Int, worker: Str, span: Span, line: Size }

const minutes_between_visits = 60

fn Stretch.shares_visit_with(self, next: Stretch) -> Bool {
  @worker == next.worker and next.span.start - @span.end < minutes_between_visits
}

// The minutes to add after each stretch in the queue. A visit is one worker's time until a long
// break, whichever lines it's on, or each piece of a split one would get a minimum of its own.
fn minutes_to_add(minimum: Minimum, queue: [Stretch]) -> List<Minutes> {
  claim result.size == queue.size
  claim every at in 0..queue.size { result[at] == added_in_queue(minimum, queue, at) }
  claim if minimum == 0 { result.sum() == 0 }

  var added = List<Minutes>(), lacking: Minutes = minimum
  for at, stretch in queue {
    invariant added.size == at and lacking == lacking_in_queue(minimum, queue, at)

    lacking = max(lacking - stretch.span.minutes(), 0)
    if queue.get(at + 1) is some(next) and stretch.shares_visit_with(next) {
      added.push(0)
    } else {
      added.push(lacking)
      lacking = minimum
    }
  }

  added
}

fn stretches_of(lines: [Line]) -> List<Stretch> {
  claim length_of(result) == minutes_worked(lines)
  claim every each in result { each.line < lines.size and lines[each.line].worked.size > 0 }
  claim work_among(result) == work_in(lines)
  claim every i, line in lines { work_for(i, result) == work_of(line) }
  claim every each in result { each.arrived_at == arrival(work_in(lines), each.worker) }

  arrivals = arrivals_of(lines)
  var stretches = List<Stretch>()
  for at, line in lines {
    invariant length_of(stretches) == minutes_worked(lines[..at])
    invariant work_among(stretches) == work_in(lines[..at])
    invariant every each in stretches { each.line < at and lines[each.line].worked.size > 0 }
    invariant every i in 0..at { work_for(i, stretches) == work_of(lines[i]) }

    if line.worked.is_empty() { continue }
    arrived_at = arrivals.get(line.worker) else panic("a worker with any time has arrived")
    own = line.worked.map(span => Stretch { arrived_at, worker: line.worker, span, line: at })
    proof stretches_hold_their_spans(own, line.worker, line.worked)
    stretches.append(own)
  }

  stretches
}

// Each worker's first minute that counts.
fn arrivals_of(lines: [Line]) -> Map<Text, Int> {
  claim every worker: Text {
    if result.get(worker) is some(minute) { minute == arrival(work_in(lines), worker) }
  }

  var arrivals = Map<Text, Int>()
  for at, line in lines {
    invariant every worker: Text {
      if arrivals.get(worker) is some(minute) { work_in(lines[..at]).has(Work { worker, minute }) }
    }

    invariant every worker: Text {
      every work in work_in(lines[..at]) {
        if work.worker == worker {
          arrivals.get(worker) is some(minute) and minute <= work.minute
        }
      }
    }

    first = line.first_minute() else continue
    arrivals[line.worker] = min(first, arrivals.get(line.worker) else first)
  }

  arrivals
}

fn Line.first_minute(self) -> Int? {
  claim if result is some(minute) { work_of(self).has(Work { worker: @worker, minute }) }
  claim every work in work_of(self) {
    work.worker == @worker and result is some(minute) and minute <= work.minute
  }

  prove every span in @worked {
    work_during(@worker, span)[0] == Work { worker: @worker, minute: span.start }
  }

  @worked.min_by(span => span.start)?.start
}

// A visit has an hour's break on each side, and none within it. Its time that counts is brought up
// to just the minimum, and a longer one gets nothing. What's added comes after its last minute.
pub proof fn a_visit_gets_what_it_lacks(terms: DayTerms, day: [Work], worker: [u8], visit: Span) {
  require day.has(Work { worker, minute: visit.end - 1 })
  require every minute in visit.start..visit.end { works_in_hour(day, worker, minute - 59) }
  require not works_in_hour(day, worker, visit.start - 60)
  require not works_in_hour(day, worker, visit.end)
  require not terms.has_overlap

  spec worked = work_during(worker, visit).filter(work => day.has(work))
  spec lacks = max(terms.tariff.minimum_minutes - worked.size, 0)
  claim added_to(terms, day, worked) == lacks
  claim added_after(terms, day, Work { worker, minute: visit.end - 1 }) == lacks

  lacking_counts_down(day, worker, visit.start, visit.end, terms.tariff.minimum_minutes)
  prove added_after(terms, day, Work { worker, minute: visit.end - 1 }) == lacks

  // Each of the other minutes has more work within the hour.
  spec earlier =
    work_during(worker, visit)[..visit.end - visit.start - 1].filter(work => day.has(work))
  prove worked == earlier + [Work { worker, minute: visit.end - 1 }]
  prove every work in earlier { added_after(terms, day, work) == 0 } by {
    prove works_in_hour(day, worker, min(work.minute + 60, visit.end - 1) - 59)
    prove works_in_hour(day, worker, work.minute + 1)
  }
}

// A break of under an hour never earns a second minimum. Nothing is added to a line if its worker
// is back within the hour, whichever line that's on.
pub proof fn a_short_break_earns_nothing(terms: DayTerms, lines: [Line], at: Size) {
  require at < lines.size, has_no_repeats(work_in(lines))
  require every work in work_of(lines[at]) {
    any next in work_in(lines) {
      next.worker == work.worker and 0 <= next.minute - (work.minute + 1) < 60
    }
  }

  claim if pay_for_lines(terms, lines) returns pays { pays[at].added_minutes == 0 }
}

// With no minimum, a minute is worth what it adds to the minutes that were worked before it.
pub proof fn no_minimum_changes_nothing(terms: DayTerms, day: [Work], work: Work) {
  require terms.tariff.minimum_minutes == 0

  spec earlier = day.count(other => is_paid_before(day, other, work))
  claim worth(terms, day, work) == terms.cents_for(earlier + 1) - terms.cents_for(earlier)
}

// Out of the same allowance, a day never earns less than the time that was worked would alone.
pub proof fn a_minimum_costs_a_day_nothing(terms: DayTerms, lines: [Line]) {
  claim if pay_for_lines(terms, lines) returns pays {
    pays.sum(pay => pay.amount.units) >= terms.cents_for(minutes_worked(lines))
  }
}

// Two ways to cut one day's time into lines. If there's no minimum, only the total has to agree.
pub spec fn are_same_time(tariff: Tariff, a: [Line], b: [Line]) -> Bool {
  minutes_worked(a) == minutes_worked(b)
    and (tariff.minimum_minutes == 0
      or (has_no_repeats(work_in(a)) and is_permutation(work_in(b), work_in(a))))
}

// However it's cut, the same time has the same minutes added.
pub proof fn splitting_adds_no_minutes(
  terms: DayTerms,
  whole: [Line],
  split: [Line],
  before: Int,
  after: Int,
) {
  require are_same_time(terms.tariff, whole, split)
  require is_right_to_add(terms, whole, before), is_right_to_add(terms, split, after)

  claim after == before

  if terms.tariff.minimum_minutes > 0 {
    total_added_ignores_order(terms, work_in(split), work_in(whole))
  }
}

// However the same time is cut into lines, it earns the same, and uses as much of the allowance.
pub proof fn splitting_leaves_a_day_alone(terms: DayTerms, whole: [Line], split: [Line]) {
  require are_same_time(terms.tariff, whole, split)

  claim if pay_for_lines(terms, whole) returns before
      and pay_for_lines(terms, split) returns after {
    after.sum(pay => pay.amount.units) == before.sum(pay => pay.amount.units)
      and after.sum(pay => pay.paid_minutes) == before.sum(pay => pay.paid_minutes)
  }

  if terms.tariff.minimum_minutes > 0 {
    total_added_ignores_order(terms, work_in(split), work_in(whole))
  }
}

// Nor does any one visit gain. `whole` and `split` are the same work, cut into lines in any two
// ways and in any order. `pieces` has the positions of the lines that the one at `visit` became.
pub proof fn splitting_leaves_a_visit_alone(
  terms: DayTerms,
  whole: [Line],
  visit: Size,
  split: [Line],
  pieces: [Size],
) {
  require visit < whole.size, every piece in pieces { piece < split.size }
  require has_no_repeats(work_in(whole)), is_permutation(work_in(split), work_in(whole))
  require is_permutation(pieces.flat_map(piece => work_of(split[piece])), work_of(whole[visit]))

  claim if pay_for_lines(terms, whole) returns before
      and pay_for_lines(terms, split) returns after {
    pieces.sum(piece => after[piece].amount.units) == before[visit].amount.units
  }

  pieces_are_worth_the_whole(terms, work_in(whole), work_of(whole[visit]), split, pieces)
}

// A piece that's listed after a duplicate gives up the minutes in `lost` to it, and gains nothing.
pub proof fn losing_minutes_gains_no_pay(
  terms: DayTerms,
  whole: [Line],
  visit: Size,
  split: [Line],
  pieces: [Size],
  lost: [Work],
) {
  require visit < whole.size, every piece in pieces { piece < split.size }
  require has_no_repeats(work_in(whole)), is_permutation(work_in(split), work_in(whole))

  spec kept = pieces.flat_map(piece => work_of(split[piece]))

  require is_permutation(kept + lost, work_of(whole[visit]))

  claim if pay_for_lines(terms, whole) returns before
      and pay_for_lines(terms, split) returns after {
    pieces.sum(piece => after[piece].amount.units) <= before[visit].amount.units
  }

  spec day = work_in(whole)
  pieces_are_worth_the_whole(terms, day, kept, split, pieces)
  part_is_worth_no_more(terms, day, kept, lost, work_of(whole[visit]))
}
