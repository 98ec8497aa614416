// Gathers how each order has been served in its last weeks that can be judged.
import sql { Row }
import time { Date, YearMonth }
import server/db { Tx }
import server/http { Staff }
import ./access { Login, Viewer }
import ./order_book { Order }
import ./residents { Resident }
import ./rules/attendance { Mark, ended_unserved, first_week_covered, weeks_covered }
import ./rules/calendar { Week, days_of, monday_of, week_of }
import ./rules/filings { Filing, last_known_month, last_whole_week_of }
import ./rules/plan
import ./local_time

part proofs/history

pub data History {
  order: Order,
  resident: Resident,
  last_visit_on: Date?,
  last_week: Week,
  marks: List<Mark>,  // One for each week that's covered, oldest first.
  are_claims_overdue: Bool,
}

fn History.first_week(self) -> Week { first_week_covered(@last_week) }

pub fn History.mondays_marked(self, wanted: Mark) -> List<Date> {
  claim every at, mark in @marks {
    if mark == wanted { result.has(days_of(@last_week - 12 + at)[0]) }
  }

  var mondays = List<Date>()
  for at, mark in @marks {
    if mark == wanted { mondays.push(monday_of(@first_week() + at)) }
  }

  mondays
}

// The same weeks, as they count for or against the provider.
pub fn History.provider_marks(self) -> List<Mark> {
  List.filled_by(@marks.size, at => {
    attendance.provider_mark(@order.plan, @first_week() + at, @marks[at])
  })
}

// These are known at once, so they go on past the last judged week.
pub fn History.no_show_days(self, today: Date) -> List<Date> {
  claim every day: Date {
    result.has(day)
      == (@order.plan.went_unvisited(day) and week_of(day) >= @last_week - 12 and day <= today)
  }

  @order.plan.standing_no_shows(monday_of(@first_week()), today)
}

pub data Heading is Row { order_id: Int, resident: Resident, last_visit_on: Date? }

// All that the reports read from the database about past weeks.
pub data ReportRows {
  headings: List<Heading>,
  orders: Map<Int, Order>,
  worked: Map<(Int, Week), Int>,  // The minutes of help, by order and week.
  filings: List<Filing>,
}

// Covers every order that ran in those weeks or has yet to end, whether or not it has any claims.
pub fn load(edit tx: Tx, staff: Staff<Login>, today: Date) -> ReportRows {
  agency = access.agency(staff)
  earliest_month = last_known_month(today, has_reported_last_month: false)
  since = monday_of(first_week_covered(last_whole_week_of(earliest_month)))
  headings = tx.all<Heading>("""
    select o.id as order_id, r.id, r.name, r.address, (
      select h.day from {help_given(agency)} h
      where h.order_id = o.id order by h.day desc limit 1) as last_visit_on
    from {agency.orders()} o join {access.residents(staff)} r on r.id = o.resident_id
    where o.ends_on is null or o.ends_on >= {since}
    order by o.id
    """)
  orders = order_book.load(edit tx, agency, headings.map(heading => heading.order_id))
  worked = minutes_by_week(edit tx, agency, since)
  ReportRows { headings, orders, worked, filings: latest_filings(edit tx, agency, earliest_month) }
}

spec fn ReportRows.had_no_help(self, order: Order, week: Int) -> Bool {
  every key, minutes in @worked { key.0 != order.id or key.1 != week or minutes == 0 }
}

// `last_week` is the latest that can be judged.
pub spec fn ReportRows.went_without(self, heading: Heading, week: Int, last_week: Int) -> Bool {
  order = @orders.get(heading.order_id) else return false
  (attendance.is_judged(order.plan, week) and @had_no_help(order, week))
    or (ended_unserved(order.plan, heading.last_visit_on, last_week)
      and order.plan.days_owed(week) > 0)
}

// This week is over, and ended at most a month, 15 days for its claims, and part of a week ago.
pub spec fn is_recent(week: Int, today: Date) -> Bool {
  0 < time.epoch_day(today) - (week * 7 + 3) <= 31 + 15 + 6
}

pub fn ReportRows.histories(self, today: Date) -> List<History> {
  @headings.map(heading => @history_of(heading, today))
}

pub fn ReportRows.history_of(self, heading: Heading, today: Date) -> History {
  claim @orders.get(heading.order_id) == result.order and result.resident == heading.resident

  // Nothing that a provider sends or holds back can put off being judged for long.
  claim is_recent(result.last_week, today) and result.marks.size == 13
  claim every at, mark in result.marks {
    (mark is :missed) == @went_without(heading, result.last_week - 12 + at, result.last_week)
  }

  // However short an order is, it can't end with a day owed, no help, and nothing missed.
  claim every day: Date {
    if ended_unserved(result.order.plan, heading.last_visit_on, result.last_week)
        and result.order.plan.owes(day)
        and week_of(day) >= result.last_week - 12 {
      result.marks.has(:missed)
    }
  }

  // However the pauses fall, nobody goes a week's worth of days without help and has nothing
  // missed.
  claim every first in result.last_week - 12..=result.last_week {
    every last in first..=result.last_week {
      if result.order.plan.days_owed_from(first, last) >= 7
          and (every week in first..=last { @had_no_help(result.order, week) }) {
        result.marks.has(:missed)
      }
    }
  }

  order = @orders.get(heading.order_id) else panic("both were read from one snapshot")
  own = @filings.filter(filing => filing.provider_id == order.provider_id)
  month = filings.judged_month(own, today)
  last_week = last_whole_week_of(month)
  marks = @marks_of(order, heading.last_visit_on, last_week)
  proof going_without_is_seen(self, heading, order, last_week, marks)
  History {
    order,
    resident: heading.resident,
    last_visit_on: heading.last_visit_on,
    last_week,
    marks,
    are_claims_overdue: filings.are_claims_overdue(own, month),
  }
}

fn ReportRows.marks_of(self, order: Order, last_visit_on: Date?, last_week: Week) -> List<Mark> {
  List.filled_by(weeks_covered, at => {
    week = first_week_covered(last_week) + at
    minutes = @worked.get((order.id, week)) else 0
    attendance.mark(order.plan, week, minutes, last_visit_on, last_week)
  })
}

data FilingRow is Row { provider_id: Int, month: YearMonth, received_at: Moment }

fn latest_filings(edit tx: Tx, agency: Viewer, since: YearMonth) -> List<Filing> {
  batches = tx.all<FilingRow>("""
    select provider_id, month, max(received_at) as received_at from {agency.batches()}
    where month >= {since} group by provider_id, month
    """)
  batches.map(batch => Filing {
    provider_id: batch.provider_id,
    month: batch.month,
    received_on: local_time.date_of(batch.received_at),
  })
}

data Help is Row { order_id: Int?, day: Date, minutes: Int }

// Time that was worked counts as help, even if the weekly limit left it unpaid. On a day with a
// locked door it doesn't, even though it's paid.
fn help_given(agency: Viewer) -> sql.Rows<Help> {
  locked_doors = agency.alerts().where(order_book.is_locked_door())
  """
    select d.order_id, d.day, d.worked_minutes as minutes from {agency.claim_days()} d
    where d.worked_minutes > 0 and not exists (
      select 1 from {locked_doors} l where l.order_id = d.order_id and l.day = d.day)
    """
}

data WeekRow is Row { order_id: Int?, monday: Date, minutes: Int }

fn minutes_by_week(edit tx: Tx, agency: Viewer, since: Date) -> Map<(Int, Week), Int> {
  rows = tx.all<WeekRow>("""
    select order_id, date_trunc('week', day::timestamp)::date as monday,
      sum(minutes)::bigint as minutes
    from {help_given(agency)} h where day >= {since} group by 1, 2
    """)
  Map.of(rows, row => {
    order_id = row.order_id else panic("time only counts on an order")
    ((order_id, week_of(row.monday)), row.minutes)
  })
}
