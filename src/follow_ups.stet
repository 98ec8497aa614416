// Shows coordinators the alerts that they have yet to decide.
import json { Json }
import sql { Row }
import time { Date }
import server/db { Tx }
import server/http { Staff }
import server/verbs { Verbs }
import ./access { Login }
import ./api { AlertKind, AlertState, Service }
import ./residents { Resident }

pub fn add_routes(edit router: http.Router<Login>) {
  router.query("GET /reports/follow-ups", report)
}

data FollowUp is Json {
  id: Int,
  order_id: Int,
  day: Date,
  kind: AlertKind,
  state: AlertState,
  note: Text?,
  resident: Resident,
  provider_id: Int,
  service: Service,
}

// In a row, `id` is the resident's.
FollowUp is Row { id as "alert_id" }

data Report is Json { items: List<FollowUp> }

// It asks nothing of the order's dates or pauses, since only a decision takes an alert off the
// list. An unanswered door comes first, since someone may have fallen.
fn report(staff: Staff<Login>, edit tx: Tx) -> Report {
  agency = access.agency(staff)
  items = tx.all<FollowUp>("""
    select a.id as alert_id, a.order_id, a.day, a.kind, a.state, a.note,
      r.id, r.name, r.address, o.provider_id, o.service
    from {agency.alerts()} a
    join {agency.orders()} o on o.id = a.order_id
    join {access.residents(staff)} r on r.id = o.resident_id
    where a.state = {AlertState.open}
    order by a.kind <> {AlertKind.no_answer}, a.day, a.id
    """)
  Report { items }
}
