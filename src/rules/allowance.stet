// Pays an order's days, in order, out of its weekly allowance.
import ./calendar { Week, week_of }
import ./minimums { is_right_to_add }
import ./paying_order { Line, has_no_repeats, minutes_worked, work_in }
import ./plan { Plan }
import ./shares { pay_for_lines }
import ./splitting { are_same_time }
import ./tariff { DayTerms, Minutes, Pay, Tariff }

// What's left to spend at some point in a week.
pub data Balance { week: Week, minutes_left: Minutes }

// The time that was ordered for the weeks after `from`, up to and including `to`.
spec fn ordered_between(order: Plan, from: Int, to: Int) -> Int {
  range_list(from + 1, to + 1).sum(week => order.minutes_ordered(week))
}

// What's left in `week` if nothing more is spent. Each week adds its own time to as much of the
// last one's as both let it keep.
spec fn Balance.left_in(self, order: Plan, week: Int) -> Int {
  decreases week - @week

  if week <= @week { return @minutes_left }
  order.minutes_ordered(week)
    + min(@left_in(order, week - 1), min(order.may_save(week - 1), order.may_save(week)))
}

pub fn before_the_start(order: Plan) -> Balance {
  claim result.minutes_left == 0 and result.week + 1 == week_of(order.period.starts_on)

  Balance { week: week_of(order.period.starts_on) - 1, minutes_left: 0 }
}

// Moves on to `week`, with nothing spent on the way.
pub fn Balance.carried_to(self, order: Plan, week: Week) -> Balance {
  require @week <= week
  claim result.week == week and result.minutes_left == @left_in(order, week)

  // No time is invented on the way, which `pay_days` needs to show that none is spent twice.
  claim result.minutes_left <= @minutes_left + ordered_between(order, @week, week)

  var balance = self
  while balance.week < week {
    // The loop follows `left_in`, a week at a time.
    invariant balance.minutes_left == @left_in(order, balance.week)
    invariant balance.minutes_left <= @minutes_left + ordered_between(order, @week, balance.week)

    next = balance.week + 1
    carried = min(balance.minutes_left, order.carry_limit_into(next))
    balance = Balance { week: next, minutes_left: order.granted(next) + carried }
  }

  balance
}

// One day's work on an order.
pub data WorkDay { week: Week, tariff: Tariff, has_overlap: Bool, lines: List<Line> }

// `balance` is what's left at the end of the day.
pub data PaidDay { terms: DayTerms, shares: List<Pay>, balance: Balance }

spec fn PaidDay.minutes_paid(self) -> Int { @shares.sum(pay => pay.paid_minutes) }

spec fn PaidDay.minutes_added(self) -> Int { @shares.sum(pay => pay.added_minutes) }

// The day starts with what `before` left it, earns all that its terms allow, and uses up just that.
spec fn is_paid_from(order: Plan, before: Balance, day: WorkDay, paid: PaidDay) -> Bool {
  paid.terms.tariff == day.tariff
    and paid.terms.has_overlap == day.has_overlap
    and paid.terms.minutes_left == before.left_in(order, day.week)
    and is_right_to_add(paid.terms, day.lines, paid.minutes_added())
    and paid.minutes_paid()
      == paid.terms.minutes_paid_for(minutes_worked(day.lines) + paid.minutes_added())
    and paid.balance.week == day.week
    and paid.balance.minutes_left == paid.terms.minutes_left - paid.minutes_paid()
}

spec fn are_paid_in_turn(order: Plan, opening: Balance, days: [WorkDay], paid: [PaidDay]) -> Bool {
  paid.size == days.size and every i in 0..days.size {
    is_paid_from(order, if i == 0 { opening } else { paid[i - 1].balance }, days[i], paid[i])
  }
}

spec fn paid_in(days: [PaidDay], week: Week) -> Int {
  days.sum(day => if day.balance.week == week { day.minutes_paid() } else { 0 })
}

// The days have to be in order, and `opening` is from a week before them all.
pub fn pay_days(order: Plan, opening: Balance, days: [WorkDay]) -> List<PaidDay> {
  require every day in days { day.week > opening.week }
  claim result.size == days.size
  claim every i in 0..days.size { result[i].balance.week == days[i].week }

  // No week is paid beyond its own amount and what the order lets it carry.
  claim every day in days {
    paid_in(result, day.week) <= order.granted(day.week) + order.carry_limit_into(day.week)
  }

  // No minute is spent twice: all that's paid, with what's left, was there at first or was ordered
  // since.
  claim if result.last() is some(last) {
    result.sum(day => day.minutes_paid()) + last.balance.minutes_left
      <= opening.minutes_left + ordered_between(order, opening.week, last.balance.week)
  }

  claim are_paid_in_turn(order, opening, days, result)
  claim every i, day in days {
    if pay_for_lines(result[i].terms, day.lines) returns expected { result[i].shares == expected }
  }

  var paid = List<PaidDay>(), balance = opening
  for at, day in days {
    invariant paid.size == at and balance.week >= opening.week

    invariant every week: Week {
      if week > balance.week { paid_in(paid, week) == 0 }
    }

    invariant if balance.week > opening.week {
      paid_in(paid, balance.week) + balance.minutes_left
        <= order.granted(balance.week) + order.carry_limit_into(balance.week)
    }

    invariant balance == if at == 0 { opening } else { paid[at - 1].balance }
    invariant paid.sum(each => each.minutes_paid()) + balance.minutes_left
      <= opening.minutes_left + ordered_between(order, opening.week, balance.week)
    invariant are_paid_in_turn(order, opening, days[..at], paid)
    invariant every i in 0..at {
      if pay_for_lines(paid[i].terms, days[i].lines) returns expected { paid[i].shares == expected }
    }

    balance = balance.carried_to(order, day.week)
    terms = DayTerms {
      tariff: day.tariff,
      minutes_left: balance.minutes_left,
      has_overlap: day.has_overlap,
    }

    by_line = pay_for_lines(terms, day.lines)
    balance.minutes_left -= by_line.sum(pay => pay.paid_minutes)
    paid.push(PaidDay { terms, shares: by_line, balance })
  }

  paid
}

spec fn are_same_totals(a: [WorkDay], b: [WorkDay]) -> Bool {
  a.size == b.size and every i in 0..a.size {
    (a[i].week, a[i].tariff, a[i].has_overlap) == (b[i].week, b[i].tariff, b[i].has_overlap)
      and are_same_time(a[i].tariff, a[i].lines, b[i].lines)
  }
}

// However an order's days are cut into lines, each is paid on the same terms. So the lemmas in
// splitting.stet, which are about one day, hold for all of its weeks together.
pub proof fn splitting_leaves_an_order_alone(
  order: Plan,
  opening: Balance,
  whole: [WorkDay],
  split: [WorkDay],
  at: Size,
) {
  require are_same_totals(whole, split), at < whole.size
  require pay_days(order, opening, whole) returns _, pay_days(order, opening, split) returns _

  spec before = pay_days(order, opening, whole)
  spec after = pay_days(order, opening, split)
  claim after[at].terms == before[at].terms and after[at].balance == before[at].balance

  same_totals_get_same_terms(order, opening, whole, before, split, after, at)
}

// Settlement starts from a stored balance, which gives what paying all the days again would.
pub proof fn resuming_pays_the_same(
  order: Plan,
  opening: Balance,
  days: [WorkDay],
  done: Size,
  at: Size,
) {
  require 0 < done <= at < days.size
  require every day in days {
    day.tariff.minimum_minutes == 0 or has_no_repeats(work_in(day.lines))
  }

  require pay_days(order, opening, days) returns _

  spec afresh = pay_days(order, opening, days)
  spec stored = afresh[done - 1].balance

  require pay_days(order, stored, days[done..]) returns _

  spec resumed = pay_days(order, stored, days[done..])
  claim resumed[at - done].terms == afresh[at].terms
    and resumed[at - done].balance == afresh[at].balance

  same_totals_get_same_terms(
    order,
    stored,
    days[done..],
    afresh[done..],
    days[done..],
    resumed,
    at - done,
  )
}

proof fn same_totals_get_same_terms(
  order: Plan,
  opening: Balance,
  a: [WorkDay],
  paid_a: [PaidDay],
  b: [WorkDay],
  paid_b: [PaidDay],
  at: Int,
) {
  require are_same_totals(a, b), 0 <= at < a.size
  require are_paid_in_turn(order, opening, a, paid_a), are_paid_in_turn(order, opening, b, paid_b)

  claim paid_a[at].terms == paid_b[at].terms and paid_a[at].balance == paid_b[at].balance

  if at > 0 {
    same_totals_get_same_terms(order, opening, a, paid_a, b, paid_b, at - 1)
  }

  splitting.splitting_adds_no_minutes(
    paid_a[at].terms,
    a[at].lines,
    b[at].lines,
    paid_a[at].minutes_added(),
    paid_b[at].minutes_added(),
  )
}
