// Shows coordinators the alerts that they have yet to decide.
import json { Json }
import sql { Row }
import time { Date }
import server/db
import server/http { Staff }
import server/verbs { Verbs }
import ./access { Login }
import ./api { AlertKind, AlertState, Service }
import ./residents { Resident }

pub fn add_routes(edit router: http.Router<Login>) {
  router.stream("GET /reports/follow-ups", report)
}

data FollowUp is Json {
  id: Int,
  order_id: Int,
  day: Date,
  kind: AlertKind,
  state: AlertState,
  note: Text?,
  resident: Resident,
  provider_id: Int,
  service: Service,
}

// In a row, `id` is the resident's.
FollowUp is Row { id as "alert_id" }

// It asks nothing of the order's dates or pauses, since only a decision takes an alert off the
// list. An unanswered door comes first, since someone may have fallen.
fn open_alerts(staff: Staff<Login>) -> sql.Statement<FollowUp> {
  agency = access.agency(staff)
  """
    select a.id as alert_id, a.order_id, a.day, a.kind, a.state, a.note,
      r.id, r.name, r.address, o.provider_id, o.service
    from {agency.alerts()} a
    join {agency.orders()} o on o.id = a.order_id
    join {access.residents(staff)} r on r.id = o.resident_id
    where a.state = {AlertState.open}
    order by a.kind <> {AlertKind.no_answer}, a.day, a.id
    """
}

// A provider decides how many alerts there are, so the list is sent as it's read.
fn report(staff: Staff<Login>, edit out: http.Stream) {
  out.send_with(http.json(200, ""), to => {
    to.add(`{"items":[`)
    var is_first = true
    db.each_batch<FollowUp>(open_alerts(staff), items => {
      for item in items {
        if not is_first { to.add(",") }
        to.add(json.encode(item))
        is_first = false
      }
    })

    to.add("]}")
  })
}
