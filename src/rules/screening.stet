// Decides which of a worker's claimed minutes count as time worked.
import json { Json }
import sql { Row }
import ./timesheet { Span }

part proofs/screening

// Why a line is paid what it is.
pub table Reason      | explanation: Literal {
  as_ordered          | "The visit is within the order."
  unknown_order       | "The provider has no order with this id."
  not_ordered         | "The order doesn't cover this day."
  paused              | "The help was paused on this day."
  no_contract         | "The provider had no contract for this service on this day."
  worker_not_enrolled | "The worker wasn't on the provider's roster on this day."
  disputed            | "It was reported that nobody came on this day."
  overlap             | "A claim that comes first has this worker on another order at the same time."
  duplicate           | "This time was already claimed for this worker and order."
  minimum             | "Minutes were added to bring a short visit up to the contract's minimum."
  rounding            | "The day's total time on this order was rounded under the contract."
  weekly_limit        | "The order's time for this week was used up."
}

pub Reason is Json, Row

// One line's time on one day. `refusal` is why none of it counts, whatever else the worker did.
pub data LineDay { batch_id: Int, order_id: Int, span: Span, refusal: Reason? }

// The lower rank keeps a contested minute. A batch is one filing, so a line's place in it is no
// part of this, or a provider could move pay between homes by how it cut and listed its visits.
fn LineDay.rank(self) -> (Int, Int) { (@batch_id, @order_id) }

// `loss` is why the rest of the line's minutes don't count.
pub data Finding { worked: Set<Int>, loss: Reason? }

// Takes one worker's lines in order of rank, and then as they were listed. A refused line holds no
// time, so a claim for an empty home doesn't block the one for where the worker really was.
pub fn screen(lines: [LineDay]) -> List<Finding> {
  require every i in 1..lines.size { lines[i - 1].rank() <= lines[i].rank() }
  claim result.size == lines.size

  // No minute counts twice.
  claim every i in 0..lines.size {
    every j in 0..i {
      every minute: Int {
        not (result[i].worked.has(minute) and result[j].worked.has(minute))
      }
    }
  }

  // A line that isn't refused keeps each of its minutes that no earlier one claims, and no others.
  claim every i in 0..lines.size {
    every minute: Int {
      result[i].worked.has(minute)
        == (claims(lines[i], minute) and not (any j in 0..i { claims(lines[j], minute) }))
    }
  }

  // A refused line counts for nothing, and no minute is lost without a reason.
  claim every i in 0..lines.size { is_explained(lines[i], result[i]) }

  // It's called an overlap exactly when some of its time counts on another order.
  claim every i, line in lines {
    if line.refusal is none { (result[i].loss == :overlap) == is_contested(lines, i) }
  }

  held = timesheet.give_out_minutes(lines.map(line => if line.refusal is none {
    some(line.span)
  } else {
    none
  }))

  prove every i in 0..lines.size {
    every j in 0..i {
      if lines[i].refusal is none and lines[j].refusal is none and share_time(lines[j], lines[i]) {
        held[i].size < lines[i].span.end - lines[i].span.start
      }
    }
  } by {
    prove not held[i].has(max(lines[i].span.start, lines[j].span.start))
  }

  List.filled_by(lines.size, at => finding(lines, held, at))
}

spec fn claims(line: LineDay, minute: Int) -> Bool {
  line.refusal is none and line.span.start <= minute < line.span.end
}

spec fn is_explained(line: LineDay, found: Finding) -> Bool {
  if line.refusal is some(reason) {
    found.worked.size == 0 and found.loss == some(reason)
  } else {
    lost = line.span.end - line.span.start - found.worked.size
    if found.loss is some(reason) {
      lost > 0 and reason is :overlap | :duplicate
    } else {
      lost == 0
    }
  }
}

spec fn is_contested(lines: [LineDay], at: Int) -> Bool {
  0 <= at < lines.size and any i in 0..at {
    lines[i].order_id != lines[at].order_id
      and any minute: Int { claims(lines[at], minute) and is_first(lines, i, minute) }
  }
}

// The minute counts for this line.
spec fn is_first(lines: [LineDay], at: Int, minute: Int) -> Bool {
  0 <= at < lines.size
    and claims(lines[at], minute)
    and not (any j in 0..at { claims(lines[j], minute) })
}

spec fn share_time(a: LineDay, b: LineDay) -> Bool {
  max(a.span.start, b.span.start) < min(a.span.end, b.span.end)
}

// `held` has the minutes that count for each line.
fn finding(lines: [LineDay], held: [Set<Int>], at: Size) -> Finding {
  (line, worked) = (lines[at], held[at])
  if line.refusal is some(reason) { return Finding { worked: Set(), loss: reason } }
  if worked.size == line.span.minutes() { return Finding { worked, loss: none } }

  // Another order's claim for this time is no overlap if it lost that time too.
  for i, other in lines[..at] {
    if other.order_id == line.order_id or not other.span.overlaps(line.span) { continue }
    if held[i].any(minute => line.span.has(minute)) { return Finding { worked, loss: :overlap } }
  }

  Finding { worked, loss: :duplicate }
}

spec fn is_ranked(lines: [LineDay]) -> Bool {
  every j in 0..lines.size {
    every i in 0..j { lines[i].rank() <= lines[j].rank() }
  }
}

// The line at `at` is cut in two. One half keeps its place, and the other comes at `later`.
spec fn is_split(whole: [LineDay], split: [LineDay], at: Int, later: Int) -> Bool {
  0 <= at < later <= whole.size
    and split.size == whole.size + 1
    and (are_halves(whole[at], split[at], split[later])
      or are_halves(whole[at], split[later], split[at]))
    and (every i in 0..later { i == at or split[i] == whole[i] })
    and (every i in later..whole.size { split[i + 1] == whole[i] })
}

spec fn are_halves(line: LineDay, first: LineDay, second: LineDay) -> Bool {
  first.order_id == second.order_id == line.order_id
    and first.refusal == second.refusal == line.refusal
    and first.span.start == line.span.start
    and first.span.end == second.span.start
    and second.span.end == line.span.end
}

// The halves of a line never hold a minute that the whole wouldn't.
pub proof fn splitting_gains_no_time(
  whole: [LineDay],
  split: [LineDay],
  at: Int,
  later: Int,
  minute: Int,
) {
  require is_split(whole, split, at, later), is_ranked(whole), is_ranked(split)

  claim if screen(whole) returns before and screen(split) returns after {
    if after[at].worked.has(minute) or after[later].worked.has(minute) {
      before[at].worked.has(minute)
    }
  }
}

// Everyone has the same minutes and the same overlaps as before, unless a claim for the later
// half's time comes between the two. That's a change in who comes first.
pub proof fn splitting_leaves_findings_alone(
  whole: [LineDay],
  split: [LineDay],
  at: Int,
  later: Int,
  minute: Int,
  other: Int,
) {
  require is_split(whole, split, at, later), is_ranked(whole), is_ranked(split)
  require every i in at + 1..later { not share_time(split[i], split[later]) }

  claim if screen(whole) returns before and screen(split) returns after {
    before[at].worked.has(minute)
        == (after[at].worked.has(minute) or after[later].worked.has(minute))
      and (before[at].loss == :overlap)
        == (after[at].loss == :overlap or after[later].loss == :overlap)
  }

  spec moved = if other < later { other } else { other + 1 }
  claim if screen(whole) returns before and screen(split) returns after {
    if 0 <= other < whole.size and other != at {
      before[other].worked.has(minute) == after[moved].worked.has(minute)
        and (before[other].loss == :overlap) == (after[moved].loss == :overlap)
    }
  }

  prove is_contested(whole, at) == (is_contested(split, at) or is_contested(split, later))
  if 0 <= other < whole.size and other != at {
    prove is_contested(whole, other) == is_contested(split, moved)
    if claims(whole[other], minute) {
      prove (any j in 0..other { claims(whole[j], minute) })
        == (any j in 0..moved { claims(split[j], minute) })
    }
  }
}

// A line that only repeats time that counts on its own order is a duplicate, and everyone else
// keeps the same minutes and overlaps. `repeated` is `lines` with that line put in at `at`.
pub proof fn a_repeat_changes_nothing(
  lines: [LineDay],
  repeated: [LineDay],
  at: Int,
  other: Int,
  minute: Int,
) {
  require 0 <= at <= lines.size, 0 <= other < lines.size, repeated.size == lines.size + 1
  require every i in 0..at { repeated[i] == lines[i] }
  require every i in at..lines.size { repeated[i + 1] == lines[i] }
  require is_ranked(lines), is_ranked(repeated), repeated[at].refusal is none
  require every each in repeated[at].span.start..repeated[at].span.end {
    any i in 0..at {
      lines[i].order_id == repeated[at].order_id and is_first(lines, i, each)
    }
  }

  claim if screen(repeated) returns after {
    after[at].loss == :duplicate and not after[at].worked.has(minute)
  }

  spec moved = if other < at { other } else { other + 1 }
  claim if screen(lines) returns before and screen(repeated) returns after {
    before[other].worked.has(minute) == after[moved].worked.has(minute)
      and (before[other].loss == :overlap) == (after[moved].loss == :overlap)
  }

  prove every each: Int { not is_first(repeated, at, each) }
  prove every i in 0..lines.size {
    every each: Int {
      is_first(lines, i, each) == is_first(repeated, if i < at { i } else { i + 1 }, each)
    }
  }

  prove is_contested(lines, other) == is_contested(repeated, moved)
}

// Every minute that `a` claims, `b` claims too, in the same batch and for the same order.
spec fn is_covered(a: [LineDay], b: [LineDay]) -> Bool {
  every i in 0..a.size {
    every minute: Int {
      if claims(a[i], minute) {
        any j in 0..b.size { b[j].rank() == a[i].rank() and claims(b[j], minute) }
      }
    }
  }
}

spec fn order_holds(lines: [LineDay], found: [Finding], order_id: Int, minute: Int) -> Bool {
  lines.size == found.size and any i in 0..lines.size {
    lines[i].order_id == order_id and found[i].worked.has(minute)
  }
}

spec fn order_has_overlap(lines: [LineDay], found: [Finding], order_id: Int) -> Bool {
  lines.size == found.size
    and any i in 0..lines.size { lines[i].order_id == order_id and found[i].loss == :overlap }
}

// However each batch's time is cut into lines and listed, an order is left with the same minutes
// and overlaps. Its pay depends on nothing else that's found here.
pub proof fn cutting_a_batch_leaves_orders_alone(
  whole: [LineDay],
  split: [LineDay],
  order_id: Int,
  minute: Int,
) {
  require is_covered(whole, split), is_covered(split, whole)
  require every line in whole + split { line.refusal != :overlap }  // See `Plan.refusal`.
  require screen(whole) returns _, screen(split) returns _

  spec before = screen(whole)
  spec after = screen(split)
  claim order_holds(whole, before, order_id, minute) == order_holds(split, after, order_id, minute)
  claim order_has_overlap(whole, before, order_id) == order_has_overlap(split, after, order_id)

  findings_carry_over(whole, split, order_id, minute)
  findings_carry_over(split, whole, order_id, minute)
}
