// Why the queue pays each minute what it's worth.
part of shares

spec fn earned_by(line: Int, terms: DayTerms, day: [Work], stretches: [Stretch]) -> Int {
  stretches.sum(each => if each.line == line {
    work_at(each).sum(work => worth(terms, day, work))
  } else {
    0
  })
}

proof fn sorting_keeps_earnings(
  line: Int,
  terms: DayTerms,
  day: [Work],
  stretches: [Stretch],
  queue: [Stretch],
) {
  require is_permutation(queue, stretches)

  claim earned_by(line, terms, day, queue)
    == work_for(line, stretches).sum(work => worth(terms, day, work))

  paying_order.stretches_add_up(
    stretches.filter(each => each.line == line),
    work => worth(terms, day, work),
  )
}

proof fn stretch_is_worth_what_it_adds(
  terms: DayTerms,
  day: [Work],
  stretches: [Stretch],
  queue: [Stretch],
  at: Int,
) {
  require is_queue_for(day, stretches, queue), 0 <= at < queue.size

  spec earlier = length_of(queue[..at]) + added_among(terms, day, queue[..at])
  spec run = work_at(queue[at])
  claim run.sum(work => worth(terms, day, work))
    == terms.cents_for(earlier + run.size + added_to(terms, day, run)) - terms.cents_for(earlier)

  prove every i in 0..run.size {
    day.count(other => is_paid_before(day, other, run[i])) + added_before(terms, day, run[i])
      == earlier + i
  } by {
    paying_order.position_counts_earlier_work(day, stretches, queue, at, i, run[i])
    minimums.position_counts_earlier_additions(terms, day, stretches, queue, at, i, run[i])
  }

  paying_order.stretch_is_in_day(day, stretches, queue, at)
  minimums.only_the_end_is_added_to(terms, day, queue[at].worker, queue[at].span)
  minutes_in_a_row_add_up(terms, day, run, earlier)
}

proof fn minutes_in_a_row_add_up(terms: DayTerms, day: [Work], run: [Work], earlier: Int) {
  require every i in 0..run.size {
    day.count(other => is_paid_before(day, other, run[i])) + added_before(terms, day, run[i])
      == earlier + i
  }

  require every i in 0..run.size - 1 { added_after(terms, day, run[i]) == 0 }

  claim run.sum(work => worth(terms, day, work))
    == terms.cents_for(earlier + run.size + added_to(terms, day, run)) - terms.cents_for(earlier)

  if run.size > 0 {
    prove added_to(terms, day, run[..run.size - 1]) == 0
    minutes_in_a_row_add_up(terms, day, run[..run.size - 1], earlier)
  }
}
