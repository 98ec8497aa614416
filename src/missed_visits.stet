// Shows coordinators who hasn't been getting their help.
import json { Json }
import time { Date }
import server/db { Tx }
import server/http { Staff }
import server/verbs { Verbs }
import ./access
import ./api { Service }
import ./history { History }
import ./local_time
import ./residents { Resident }
import ./rules/calendar { sunday_of }

pub fn add_routes(edit router: http.Router<Text>) {
  router.query("GET /reports/missed-visits", report)
}

pub data Shortfall is Json {
  order_id: Int,
  resident: Resident,
  provider_id: Int,
  service: Service,
  missed_weeks: List<Date>,
  short_weeks: List<Date>,
  last_visit_on: Date?,
  judged_through: Date,
  claims_overdue: Bool,  // If so, the visits may have been made, and just not claimed.
  due_today: Bool,       // It's false for an order that's paused or has ended.
}

pub fn Shortfall.new(past: History, today: Date) -> Shortfall {
  Shortfall {
    order_id: past.order.id,
    resident: past.resident,
    provider_id: past.order.provider_id,
    service: past.order.service,
    missed_weeks: past.mondays_marked(:missed),
    short_weeks: past.mondays_marked(:short),
    last_visit_on: past.last_visit_on,
    judged_through: sunday_of(past.last_week),
    claims_overdue: past.are_claims_overdue,
    due_today: past.order.plan.is_due(today),
  }
}

data Report is Json { items: List<Shortfall> }

// Those who are still owed help come first, and among them those who have missed most.
fn report(staff: Staff<Text>, edit tx: Tx) -> Report {
  today = local_time.today()
  items = history.load(edit tx, access.agency(staff), today)
    .map(past => Shortfall(past, today))
    .filter(item => item.missed_weeks.size + item.short_weeks.size > 0)
    .sorted_by(item => (not item.due_today, -item.missed_weeks.size, -item.short_weeks.size))
  Report { items }
}
