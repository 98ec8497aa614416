// A report that nobody came on a day that was due, or that the worker wasn't let in.
import error
import json { Json }
import server/db { Page, Tx }
import server/http { Created, Staff }
import server/verbs { Verbs }
import ./access { Alert, Login, Reporter, Turn, Viewer }
import ./api { AlertKind, AlertState, Paging, ShortText }
import ./local_time
import ./order_book
import ./rules/calendar { Day }
import ./settlement

pub fn add_routes(edit router: http.Router<Login>) {
  router.query("GET /alerts", list_alerts)
  router.query("GET /alerts/:id", show_alert)
  router.change("POST /orders/:id/alerts", raise_alert)
  router.change("PUT /alerts/:id/outcome", decide_alert)
}

data Filter is http.Query { order_id: Int? = none, state: AlertState? = none }

fn list_alerts(viewer: Viewer, edit tx: Tx, filter: Filter, paging: Paging) -> Page<Alert> {
  var rows = viewer.alerts()
  if filter.order_id is some(id) { rows = rows.where("order_id = {id}") }
  if filter.state is some(state) { rows = rows.where("state = {state}") }
  tx.page<Alert>(rows, "id", paging.page())
}

fn show_alert(viewer: Viewer, edit tx: Tx, id: Int) -> Alert {
  error.found(tx.find<Alert>(viewer.alerts(), id))
}

data NewAlert is Json { day: Day, kind: AlertKind, note: ShortText }

fn raise_alert(by: Reporter, edit tx: Tx, id: Int, new: NewAlert) -> Created<Alert> {
  NewAlert { day, kind, note } = new
  if kind is :no_show { by.require_agency() }
  if day > local_time.today() {
    fail error.with_field(error.bad_request("that day hasn't come yet"), "day")
  }

  turn = by.take_turn(edit tx)
  order = order_book.find(edit tx, by.viewer(), id)
  if not order.plan.is_due(day) {
    fail error.conflict("that day is paused or not ordered", code: "not_due")
  }

  added = tx.execute_one<Int>("""
    insert into {turn.alerts()} (provider_id, order_id, day, kind, state, note, is_from_provider)
    values ({order.provider_id}, {id}, {day}, {kind}, {AlertState.open}, {note}, {by.is_provider()})
    on conflict (order_id, day, kind) do nothing returning id
    """)
    else fail error.conflict("that has been reported for that day", code: "already_reported")

  alert = show_alert(by.viewer(), edit tx, added)
  revisit(edit tx, turn, alert)
  Created(alert)
}

type Decided = AlertState where it != :open, "must be upheld or dismissed"

data Outcome is Json { state: Decided, note: ShortText }

fn decide_alert(staff: Staff<Login>, edit tx: Tx, id: Int, outcome: Outcome) {
  turn = access.take_turn(edit tx, staff)
  tx.must_change(
    "update {turn.alerts()} set state = {outcome.state}, outcome_note = {outcome.note} where id = {id}"
  )
  revisit(edit tx, turn, show_alert(turn.agency(), edit tx, id))
}

fn revisit(edit tx: Tx, turn: Turn, alert: Alert) {
  if alert.kind is :no_answer { return }
  settlement.revisit(
    edit tx,
    turn,
    :alert,
    "order_id = {alert.order_id} and day = {alert.day}",
    alert.day,
  )
}
