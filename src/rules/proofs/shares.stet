// Why the queue pays each minute what it's worth.
part of shares

// ## What paying in turn gives

// The time in the first `count` stretches, with what's added to them.
spec fn minutes_before(queue: [Stretch], added: [Minutes], count: Int) -> Int {
  require 0 <= count <= queue.size == added.size

  length_of(queue[..count]) + added[..count].sum()
}

spec fn cents_in_turn(
  line: Int,
  terms: DayTerms,
  queue: [Stretch],
  added: [Minutes],
  count: Int,
) -> Int {
  require 0 <= count <= queue.size == added.size
  decreases count

  if count == 0 { return 0 }
  so_far = cents_in_turn(line, terms, queue, added, count - 1)
  if queue[count - 1].line != line { return so_far }
  so_far
    + terms.cents_for(minutes_before(queue, added, count))
    - terms.cents_for(minutes_before(queue, added, count - 1))
}

spec fn added_in_turn(line: Int, queue: [Stretch], added: [Minutes], count: Int) -> Int {
  require 0 <= count <= queue.size == added.size
  decreases count

  if count == 0 { return 0 }
  so_far = added_in_turn(line, queue, added, count - 1)
  if queue[count - 1].line != line { return so_far }
  so_far + added[count - 1]
}

// What the lines have once the first `count` stretches are paid.
spec fn are_shares_after(
  terms: DayTerms,
  queue: [Stretch],
  added: [Minutes],
  count: Int,
  shares: [Pay],
) -> Bool {
  require 0 <= count <= queue.size == added.size

  minutes = minutes_before(queue, added, count)
  shares.sum(pay => pay.added_minutes) == added[..count].sum()
    and shares.sum(pay => pay.paid_minutes) == terms.minutes_paid_for(minutes)
    and shares.sum(pay => pay.amount.units) == terms.cents_for(minutes)
    and every line, pay in shares {
      pay.amount.units == cents_in_turn(line, terms, queue, added, count)
        and pay.added_minutes == added_in_turn(line, queue, added, count)
        and 0 <= pay.paid_minutes <= pay.rounded_minutes
        and pay.amount >= 0
        and pay.added_minutes >= 0
        and (pay == no_pay or any each in queue { each.line == line })
    }
}

// ## Why that's what each line is worth

spec fn earned_by(line: Int, terms: DayTerms, day: [Work], stretches: [Stretch]) -> Int {
  stretches.sum(each => if each.line == line {
    work_at(each).sum(work => worth(terms, day, work))
  } else {
    0
  })
}

proof fn sorting_keeps_earnings(
  line: Int,
  terms: DayTerms,
  day: [Work],
  stretches: [Stretch],
  queue: [Stretch],
) {
  require is_permutation(queue, stretches)

  claim earned_by(line, terms, day, queue)
    == work_for(line, stretches).sum(work => worth(terms, day, work))

  paying_order.stretches_add_up(
    stretches.filter(each => each.line == line),
    work => worth(terms, day, work),
  )
}

proof fn stretch_is_worth_what_it_adds(
  terms: DayTerms,
  day: [Work],
  stretches: [Stretch],
  queue: [Stretch],
  at: Int,
) {
  require is_queue_for(day, stretches, queue), 0 <= at < queue.size

  spec earlier = length_of(queue[..at]) + added_among(terms, day, queue[..at])
  spec run = work_at(queue[at])
  claim run.sum(work => worth(terms, day, work))
    == terms.cents_for(earlier + run.size + added_to(terms, day, run)) - terms.cents_for(earlier)

  prove every i in 0..run.size {
    day.count(other => is_paid_before(day, other, run[i])) + added_before(terms, day, run[i])
      == earlier + i
  } by {
    paying_order.position_counts_earlier_work(day, stretches, queue, at, i, run[i])
    minimums.position_counts_earlier_additions(terms, day, stretches, queue, at, i, run[i])
  }

  paying_order.stretch_is_in_day(day, stretches, queue, at)
  minimums.only_the_end_is_added_to(terms, day, queue[at].worker, queue[at].span)
  minutes_in_a_row_add_up(terms, day, run, earlier)
}

proof fn minutes_in_a_row_add_up(terms: DayTerms, day: [Work], run: [Work], earlier: Int) {
  require every i in 0..run.size {
    day.count(other => is_paid_before(day, other, run[i])) + added_before(terms, day, run[i])
      == earlier + i
  }

  require every i in 0..run.size - 1 { added_after(terms, day, run[i]) == 0 }

  claim run.sum(work => worth(terms, day, work))
    == terms.cents_for(earlier + run.size + added_to(terms, day, run)) - terms.cents_for(earlier)

  if run.size > 0 {
    prove added_to(terms, day, run[..run.size - 1]) == 0
    minutes_in_a_row_add_up(terms, day, run[..run.size - 1], earlier)
  }
}

proof fn turns_add_up(
  line: Int,
  terms: DayTerms,
  day: [Work],
  stretches: [Stretch],
  queue: [Stretch],
  added: [Minutes],
  count: Int,
) {
  require is_queue_for(day, stretches, queue), 0 <= count <= queue.size == added.size
  require every at in 0..queue.size { added[at] == added_to(terms, day, work_at(queue[at])) }
  decreases count

  claim added[..count].sum() == added_among(terms, day, queue[..count])
  claim cents_in_turn(line, terms, queue, added, count)
    == earned_by(line, terms, day, queue[..count])
  claim added_in_turn(line, queue, added, count) == added_for(line, terms, day, queue[..count])

  if count > 0 {
    turns_add_up(line, terms, day, stretches, queue, added, count - 1)
    stretch_is_worth_what_it_adds(terms, day, stretches, queue, count - 1)
  }
}

proof fn turns_pay_each_line_its_worth(
  terms: DayTerms,
  lines: [Line],
  stretches: [Stretch],
  queue: [Stretch],
  added: [Minutes],
) {
  spec day = work_in(lines)

  require added.size == queue.size, not has_no_repeats(day) or is_queue_for(day, stretches, queue)
  require every i, line in lines { work_for(i, stretches) == work_of(line) }
  require every at in 0..queue.size { added[at] == added_in_queue(terms.minimum(), queue, at) }

  claim if has_no_repeats(day) { added.sum() == added_to(terms, day, day) }
  claim if has_no_repeats(day) {
    every i, line in lines {
      cents_in_turn(i, terms, queue, added, queue.size)
          == work_of(line).sum(work => worth(terms, day, work))
        and added_in_turn(i, queue, added, queue.size) == added_to(terms, day, work_of(line))
    }
  }

  if has_no_repeats(day) {
    minimums.queue_finds_visits(terms, day, stretches, queue, added)
    minimums.sorting_keeps_all_additions(terms, day, stretches, queue)
    prove every i, line in lines {
      cents_in_turn(i, terms, queue, added, queue.size)
          == work_of(line).sum(work => worth(terms, day, work))
        and added_in_turn(i, queue, added, queue.size) == added_to(terms, day, work_of(line))
    } by {
      turns_add_up(i, terms, day, stretches, queue, added, queue.size)
      sorting_keeps_earnings(i, terms, day, stretches, queue)
      minimums.sorting_keeps_additions(i, terms, day, stretches, queue)
    }
  }
}
