// Shows coordinators who hasn't been getting their help.
import json { Json }
import time { Date }
import server/db { Tx }
import server/http { Staff }
import server/verbs { Verbs }
import ./access { Login }
import ./api { Service }
import ./history { Heading, History, ReportRows, is_recent }
import ./local_time
import ./residents { Resident }
import ./rules/calendar { days_of, sunday_of, week_of }

pub fn add_routes(edit router: http.Router<Login>) {
  router.query("GET /reports/missed-visits", report)
}

pub data Shortfall is Json {
  order_id: Int,
  resident: Resident,
  provider_id: Int,
  service: Service,
  missed_weeks: List<Date>,
  short_weeks: List<Date>,
  no_show_days: List<Date>,
  last_visit_on: Date?,
  judged_through: Date,
  claims_overdue: Bool,  // If so, the visits may have been made, and just not claimed.
  due_today: Bool,       // It's false for an order that's paused or has ended.
}

pub fn Shortfall.new(past: History, today: Date) -> Shortfall {
  Shortfall {
    order_id: past.order.id,
    resident: past.resident,
    provider_id: past.order.provider_id,
    service: past.order.service,
    missed_weeks: past.mondays_marked(:missed),
    short_weeks: past.mondays_marked(:short),
    no_show_days: past.no_show_days(today),
    last_visit_on: past.last_visit_on,
    judged_through: sunday_of(past.last_week),
    claims_overdue: past.are_claims_overdue,
    due_today: past.order.plan.is_due(today),
  }
}

data Report is Json { items: List<Shortfall> }

fn report(staff: Staff<Login>, edit tx: Tx) -> Report {
  today = local_time.today()
  Report { items: shortfalls(history.load(edit tx, staff, today), today) }
}

// Each week that the resident went without, of the 13 up to `last_week`, is listed under their
// name.
spec fn lists_missed_weeks(
  items: [Shortfall],
  rows: ReportRows,
  heading: Heading,
  last_week: Int,
) -> Bool {
  order = rows.orders.get(heading.order_id) else return false
  every week in last_week - 12..=last_week {
    if rows.went_without(heading, week, last_week) {
      any item in items {
        item.order_id == order.id
          and item.resident == heading.resident
          and item.missed_weeks.has(days_of(week)[0])
      }
    }
  }
}

// So is each day on which nobody came, from the first of those weeks through today.
spec fn lists_no_shows(
  items: [Shortfall],
  rows: ReportRows,
  heading: Heading,
  last_week: Int,
  today: Date,
) -> Bool {
  order = rows.orders.get(heading.order_id) else return false
  every day in order.plan.no_shows {
    if order.plan.owes(day) and week_of(day) >= last_week - 12 and day <= today {
      any item in items {
        item.order_id == order.id
          and item.resident == heading.resident
          and item.no_show_days.has(day)
      }
    }
  }
}

// Those who are still owed help come first, and among them those who have missed most.
fn shortfalls(rows: ReportRows, today: Date) -> List<Shortfall> {
  // Nobody who went without is left out, whatever their provider has filed.
  claim every heading in rows.headings {
    any last_week: Int {
      is_recent(last_week, today)
        and lists_missed_weeks(result, rows, heading, last_week)
        and lists_no_shows(result, rows, heading, last_week, today)
    }
  }

  histories = rows.histories(today)
  all = histories.map(past => Shortfall(past, today))
  spec candidates = all
  items = all
    .filter(item => item.missed_weeks.size + item.short_weeks.size + item.no_show_days.size > 0)
    .sorted_by(item => (not item.due_today, -item.missed_weeks.size, -item.short_weeks.size))

  prove every i, past in histories {
    every week in past.last_week - 12..=past.last_week {
      if rows.went_without(rows.headings[i], week, past.last_week) {
        candidates[i].missed_weeks.has(days_of(week)[0])
      }
    }
  }

  prove every i, heading in rows.headings {
    is_recent(histories[i].last_week, today)
      and lists_missed_weeks(items, rows, heading, histories[i].last_week)
      and lists_no_shows(items, rows, heading, histories[i].last_week, today)
  }

  items
}
