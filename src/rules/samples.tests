// Values for the rules' tests, which count days and weeks from Monday 2027-02-01.
import time { Date }
import ./calendar { Period, Week, week_of }
import ./paying_order { Line }
import ./plan { Amount, CarryLimit, Plan, WeeklyMinutes }
import ./tariff { Rounding, Tariff }
import ./timesheet { Span }

pub fn day(offset: Int) -> Date {
  Date { year: 2027, month: 2, day: 1 }.plus_days(offset) else panic("that's a date")
}

pub fn week(offset: Int) -> Week { week_of(day(0)) + offset }

pub fn days(first: Int, last: Int) -> Period {
  Period { starts_on: day(first), ends_on: day(last) }
}

pub fn amount(from_week: Int, weekly_minutes: WeeklyMinutes, carry: CarryLimit = 0) -> Amount {
  Amount { monday: day(from_week * 7), weekly_minutes, carry_limit_minutes: carry }
}

pub fn weekly(minutes: WeeklyMinutes, carry: CarryLimit = 0) -> Plan {
  Plan { period: Period { starts_on: day(0) }, amounts: [amount(0, minutes, carry)] }
}

pub fn quarters(rounding: Rounding) -> Tariff {
  Tariff { hourly_rate: 24, rounding, step_minutes: 15 }
}

// One worker's lines of these lengths, each starting as the last one ends.
pub fn back_to_back(lengths: [Int]) -> List<Line> {
  List.filled_by(lengths.size, at => {
    start = lengths[..at].sum()
    Line { worker: "W1", worked: [Span { start, end: start + lengths[at] }] }
  })
}
