// Shares a day's pay on one order among its lines.
import ./minimums {
  added_after, added_among, added_before, added_for, added_in_queue, added_to, is_right_to_add,
  minutes_to_add,
}
import ./paying_order {
  Line, Stretch, Work, has_no_repeats, queue_of, is_paid_before, is_queue_for, length_of,
  minutes_worked, stretches_of, work_at, work_for, work_in, work_of,
}
import ./tariff { DayTerms, Minutes, Pay, no_pay }

part proofs/shares

// What one minute, with any that are added after it, adds to its day's pay, in cents. This knows
// nothing of lines.
pub spec fn worth(terms: DayTerms, day: [Work], work: Work) -> Int {
  opaque
  earlier = day.count(other => is_paid_before(day, other, work)) + added_before(terms, day, work)
  terms.cents_for(earlier + 1 + added_after(terms, day, work)) - terms.cents_for(earlier)
}

pub fn pay_for_lines(terms: DayTerms, lines: [Line]) -> List<Pay> {
  claim result.size == lines.size
  claim result.sum(pay => pay.amount.units)
    == terms.cents_for(minutes_worked(lines) + result.sum(pay => pay.added_minutes))
  claim result.sum(pay => pay.paid_minutes)
    == terms.minutes_paid_for(minutes_worked(lines) + result.sum(pay => pay.added_minutes))
  claim every pay in result {
    0 <= pay.paid_minutes <= pay.rounded_minutes and pay.amount >= 0 and pay.added_minutes >= 0
  }

  claim is_right_to_add(terms, lines, result.sum(pay => pay.added_minutes))

  claim every i, line in lines {
    if line.worked.size == 0 { result[i] == no_pay }
  }

  // Each line earns what its own minutes are worth.
  claim if has_no_repeats(work_in(lines)) {
    every i, line in lines {
      result[i].amount.units == work_of(line).sum(work => worth(terms, work_in(lines), work))
    }
  }

  // It gets the minutes that are added after its own.
  claim if has_no_repeats(work_in(lines)) {
    every i, line in lines {
      result[i].added_minutes == added_to(terms, work_in(lines), work_of(line))
    }
  }

  queue = queue_of(lines)
  added = minutes_to_add(terms.minimum(), queue)
  shares = pay_in_turn(terms, queue, added, lines.size)
  proof turns_pay_each_line_its_worth(terms, lines, stretches_of(lines), queue, added)
  shares
}

// Each stretch earns what it adds to the day's pay so far, and that goes to its line.
fn pay_in_turn(terms: DayTerms, queue: [Stretch], added: [Minutes], line_count: Size) -> List<Pay> {
  proved require added.size == queue.size
  claim result.size == line_count and are_shares_after(terms, queue, added, queue.size, result)

  var shares = List.filled(line_count, no_pay), earlier: Minutes = 0
  for at, stretch in queue {
    invariant earlier == minutes_before(queue, added, at)
    invariant are_shares_after(terms, queue, added, at, shares)

    minutes = stretch.span.minutes()
    pay = terms.pay_for_stretch(earlier, minutes, added[at])
    shares[stretch.line] = shares[stretch.line].plus(pay)
    earlier += minutes + added[at]
  }

  shares
}

// A break of under an hour never earns a second minimum. Nothing is added to a line if its worker
// is back within the hour, whichever line that's on.
pub proof fn a_short_break_earns_nothing(terms: DayTerms, lines: [Line], at: Size) {
  require at < lines.size, has_no_repeats(work_in(lines))
  require every work in work_of(lines[at]) {
    any next in work_in(lines) {
      next.worker == work.worker and 0 <= next.minute - (work.minute + 1) < 60
    }
  }

  claim if pay_for_lines(terms, lines) returns pays { pays[at].added_minutes == 0 }

  // Each of its minutes has more work within the hour, so none is the last of a visit.
  prove every work in work_of(lines[at]) { added_after(terms, work_in(lines), work) == 0 }
}

// With no minimum, a minute is worth what it adds to the minutes that were worked before it.
pub proof fn no_minimum_changes_nothing(terms: DayTerms, day: [Work], work: Work) {
  require terms.tariff.minimum_minutes == 0

  spec earlier = day.count(other => is_paid_before(day, other, work))
  claim worth(terms, day, work) == terms.cents_for(earlier + 1) - terms.cents_for(earlier)
}

// Out of the same allowance, a day never earns less than the time that was worked would alone.
pub proof fn a_minimum_costs_a_day_nothing(terms: DayTerms, lines: [Line]) {
  claim if pay_for_lines(terms, lines) returns pays {
    pays.sum(pay => pay.amount.units) >= terms.cents_for(minutes_worked(lines))
  }
}
