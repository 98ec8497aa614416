// Works out, from when a provider's batches came, how far its visits can be judged.
import time { Date, YearMonth }
import ./calendar { Week, sunday_of, week_of }

// A month's claims are due by this day of the next month.
const claims_due_day = 15

// Claims come monthly, so having none for a recent week means nothing. Returns the latest month
// whose visits can be judged. A provider can't put that off for long by sending nothing.
pub fn last_known_month(today: Date, has_reported_last_month: Bool) -> YearMonth {
  claim result.months_until(today.year_month())
    == if has_reported_last_month or today.day >= 16 { 1 } else { 2 }
  claim 0 < time.epoch_day(today) - time.epoch_day(result.last_day()) <= 31 + 15

  months_ago = if has_reported_last_month or today.day > claims_due_day { 1 } else { 2 }
  today.year_month().plus_months(-months_ago) else panic("today is long after the year 0")
}

pub fn last_whole_week_of(month: YearMonth) -> Week {
  claim 0 <= time.epoch_day(month.last_day()) - (result * 7 + 3) < 7

  last_day = month.last_day()
  if last_day.weekday() == 7 { week_of(last_day) } else { week_of(last_day) - 1 }
}

// A provider's latest batch for a month.
pub data Filing { provider_id: Int, month: YearMonth, received_on: Date }

// A batch that came before its month was over can't have had all of that month's visits.
fn Filing.reports_month_before(self, today: Date) -> Bool {
  @month.months_until(today.year_month()) == 1 and @received_on > @month.last_day()
}

// `own` has one provider's filings.
pub fn judged_month(own: [Filing], today: Date) -> YearMonth {
  last_known_month(today, own.any(filing => filing.reports_month_before(today)))
}

// They are until a batch for the judged month has come after that month's last whole week.
pub fn are_claims_overdue(own: [Filing], month: YearMonth) -> Bool {
  judged_through = sunday_of(last_whole_week_of(month))
  not own.any(filing => filing.month == month and filing.received_on > judged_through)
}
