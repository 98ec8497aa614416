// Days when a resident isn't to be visited. A pause belongs to the resident, so it also covers an
// order that's placed or transferred while it lasts.
import error
import json { Json }
import sql { Row }
import time { Date }
import server/db { Page, Tx }
import server/http { Created, Staff }
import server/row
import server/verbs { Verbs }
import ./access { Login, OrderPause, Turn }
import ./api { Added, Paging, Service, ShortText }
import ./rules/calendar { Day }
import ./settlement

pub fn add_routes(edit router: http.Router<Login>) {
  router.query("GET /residents/:resident_id/pauses", list_pauses)
  router.change("POST /residents/:resident_id/pauses", add_pause)
  router.change("PUT /pauses/:id", amend_pause)
  router.change("DELETE /pauses/:id", remove_pause)
}

data Pause is Json, Row {
  id: Int,
  resident_id: Int,
  service: Service?,
  starts_on: Date,
  ends_on: Date?,
  reason: Text,
}

fn list_pauses(staff: Staff<Login>, edit tx: Tx, resident_id: Int, paging: Paging) -> Page<Pause> {
  api.check_exists(edit tx, access.residents(staff), resident_id)
  tx.page<Pause>(access.pauses(staff).where("resident_id = {resident_id}"), "id", paging.page())
}

// With no service, it pauses them all.
data NewPause is Json {
  service: Service? = none,
  starts_on: Day,
  ends_on: Day? = none,
  reason: ShortText,
}

fn add_pause(staff: Staff<Login>, edit tx: Tx, resident_id: Int, new: NewPause) -> Created<Added> {
  turn = access.take_turn(edit tx, staff)
  api.check_dates(new.starts_on, new.ends_on)
  api.check_exists(edit tx, turn.residents(), resident_id)

  before = pauses_within_orders(edit tx, turn, resident_id)
  added = row.required(tx.execute_one<Added>("""
    insert into {turn.pauses()} (resident_id, service, starts_on, ends_on, reason)
    values ({resident_id}, {new.service}, {new.starts_on}, {new.ends_on}, {new.reason})
    returning id
    """))
  revisit(edit tx, turn, resident_id, before)
  Created(added)
}

fn amend_pause(staff: Staff<Login>, edit tx: Tx, id: Int, new: NewPause) {
  turn = access.take_turn(edit tx, staff)
  api.check_dates(new.starts_on, new.ends_on)
  pause = error.found(tx.find<Pause>(turn.pauses(), id))

  before = pauses_within_orders(edit tx, turn, pause.resident_id)
  NewPause { service, starts_on, ends_on, reason } = new
  tx.save(turn.pauses(), pause, Pause { ..pause, service, starts_on, ends_on, reason })
  revisit(edit tx, turn, pause.resident_id, before)
}

fn remove_pause(staff: Staff<Login>, edit tx: Tx, id: Int) {
  turn = access.take_turn(edit tx, staff)
  pause = error.found(tx.find<Pause>(turn.pauses(), id))
  before = pauses_within_orders(edit tx, turn, pause.resident_id)
  tx.delete(turn.pauses(), pause)
  revisit(edit tx, turn, pause.resident_id, before)
}

fn pauses_within_orders(edit tx: Tx, turn: Turn, resident_id: Int) -> Set<OrderPause> {
  Set.of(tx.all<OrderPause>("""
    select * from {turn.pauses_cut_to_orders()} p
    where order_id in (select o.id from {turn.orders()} o where o.resident_id = {resident_id})
    """))
}

// Settles just the orders whose own days the change reached. Deciding any other again could move
// pay that was stored under an older rule, and its provider's ledger would then name this pause.
fn revisit(edit tx: Tx, turn: Turn, resident_id: Int, before: Set<OrderPause>) {
  after = pauses_within_orders(edit tx, turn, resident_id)
  changed = before.difference(after).keys() + after.difference(before).keys()
  since = changed.map(part => part.period.starts_on).min() else return
  ids = changed.map(part => part.order_id)
  settlement.revisit(edit tx, turn, :pause, "order_id = any({ids})", since)
}
