// Pays an order's days, in order, out of its weekly allowance.
import ./calendar { Week, week_of }
import ./plan { Plan }
import ./shares { Line, minutes_worked, pay_for_lines }
import ./tariff { DayTerms, Minutes, Pay, Tariff }

// What's left to spend at some point in a week.
pub data Balance { week: Week, minutes_left: Minutes }

pub fn before_the_start(order: Plan) -> Balance {
  Balance { week: week_of(order.period.starts_on) - 1, minutes_left: 0 }
}

// Moves on to `week`, with nothing spent on the way.
pub fn Balance.carried_to(self, order: Plan, week: Week) -> Balance {
  require @week <= week
  claim result.week == week
  claim if week == @week { result == self }
  claim if week > @week {
    order.granted(week) <= result.minutes_left <= order.granted(week) + order.carry_limit_into(week)
  }

  // Only time that went unused is carried.
  claim if week == @week + 1 { result.minutes_left <= order.granted(week) + @minutes_left }

  var balance = self
  while balance.week < week {
    next = balance.week + 1
    carried = min(balance.minutes_left, order.carry_limit_into(next))
    balance = Balance { week: next, minutes_left: order.granted(next) + carried }
  }

  balance
}

// One day's work on an order.
pub data WorkDay { week: Week, tariff: Tariff, has_overlap: Bool, lines: List<Line> }
pub data PaidDay { shares: List<Pay>, balance: Balance }

spec fn paid_in(days: [PaidDay], week: Week) -> Int {
  days.sum(day => if day.balance.week == week {
    day.shares.sum(pay => pay.paid_minutes)
  } else {
    0
  })
}

// The days have to be in order, and `opening` is from a week before them all.
pub fn pay_days(order: Plan, opening: Balance, days: [WorkDay]) -> List<PaidDay> {
  require every day in days { day.week > opening.week }
  claim result.size == days.size
  claim every i in 0..days.size { result[i].balance.week == days[i].week }

  // No week is paid beyond its own amount and what the order lets it carry.
  claim every day in days {
    paid_in(result, day.week) <= order.granted(day.week) + order.carry_limit_into(day.week)
  }

  var paid = List<PaidDay>(), balance = opening
  for at, day in days {
    invariant paid.size == at and balance.week >= opening.week

    invariant every week: Week {
      if week > balance.week { paid_in(paid, week) == 0 }
    }

    invariant if balance.week > opening.week {
      paid_in(paid, balance.week) + balance.minutes_left
        <= order.granted(balance.week) + order.carry_limit_into(balance.week)
    }

    balance = balance.carried_to(order, day.week)
    terms = DayTerms {
      tariff: day.tariff,
      minutes_left: balance.minutes_left,
      has_overlap: day.has_overlap,
    }

    balance.minutes_left -= terms.pay_for_day(day.lines.sum(line => line.worked.size)).paid_minutes
    paid.push(PaidDay { shares: pay_for_lines(terms, day.lines), balance })
  }

  paid
}
