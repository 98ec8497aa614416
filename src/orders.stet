// Service orders: so many minutes a week of one service, for one resident, from one provider.
import error
import json { Json }
import sql { Row }
import time { Date }
import server/db { Page, Tx }
import server/http { Created, Staff }
import server/row
import server/verbs { Verbs }
import ./access { Login, Turn, Viewer }
import ./api { Added, Paging, Service }
import ./local_time
import ./order_book
import ./rules/calendar { Day, Period, sunday_of, week_of }
import ./rules/plan { Amount, CarryLimit, WeeklyMinutes }
import ./settlement

pub fn add_routes(edit router: http.Router<Login>) {
  router.query("GET /orders", list_orders)
  router.query("GET /orders/:id", show_order)
  router.change("POST /orders", place_order)
  router.change("PUT /orders/:id/amounts", set_amount)
  router.change("PUT /orders/:id/start", set_start)
  router.change("PUT /orders/:id/end", set_end)
  router.change("POST /orders/:id/transfer", transfer_order)
  router.change("DELETE /orders/:id", remove_order)
}

data Summary is Json, Row {
  id: Int,
  resident_id: Int,
  provider_id: Int,
  service: Service,
  starts_on: Date,
  ends_on: Date?,
}

data Filter is http.Query { resident_id: Int? = none, provider_id: Int? = none }

fn list_orders(viewer: Viewer, edit tx: Tx, filter: Filter, paging: Paging) -> Page<Summary> {
  var rows = viewer.orders()
  if filter.resident_id is some(id) { rows = rows.where("resident_id = {id}") }
  if filter.provider_id is some(id) { rows = rows.where("provider_id = {id}") }
  tx.page<Summary>(rows, "id", paging.page())
}

data Recipient is Json, Row { id: Int, name: Text, address: Text? }

data Detail is Json {
  id: Int,
  resident: Recipient,
  provider_id: Int,
  service: Service,
  starts_on: Date,
  ends_on: Date?,
  amounts: List<Amount>,
  pauses: List<Period>,
}

fn show_order(viewer: Viewer, edit tx: Tx, id: Int) -> Detail {
  order = order_book.find(edit tx, viewer, id)
  residents = viewer.order_residents(local_time.today())
  Detail {
    id,
    resident: row.required(tx.one<Recipient>("select * from {residents} r where order_id = {id}")),
    provider_id: order.provider_id,
    service: order.service,
    starts_on: order.plan.period.starts_on,
    ends_on: order.plan.period.ends_on,
    amounts: order.plan.amounts,
    pauses: order.plan.pauses,
  }
}

data NewOrder is Json {
  resident_id: Int,
  provider_id: Int,
  service: Service,
  starts_on: Day,
  ends_on: Day? = none,
  weekly_minutes: WeeklyMinutes,
  carry_limit_minutes: CarryLimit = 0,
}

fn place_order(staff: Staff<Login>, edit tx: Tx, new: NewOrder) -> Created<Added> {
  turn = access.take_turn(edit tx, staff)
  Created(place(edit tx, turn, new))
}

// The database refuses, with a 409, an order that shares a week with another for the same resident
// and service. That week would have two allowances.
fn place(edit tx: Tx, turn: Turn, new: NewOrder) -> Added {
  api.check_dates(new.starts_on, new.ends_on)
  api.check_exists(edit tx, turn.residents(), new.resident_id)
  _ = tx.one<Int>("""
    select id from {turn.contracts()}
    where provider_id = {new.provider_id} and service = {new.service}
      and daterange(starts_on, ends_on, '[]') @> {new.starts_on}::date
    """)
    else fail error.conflict("the provider has no contract for that", code: "no_contract")

  added = row.required(tx.execute_one<Added>("""
    insert into {turn.orders()} (resident_id, provider_id, service, starts_on, ends_on)
    values ({new.resident_id}, {new.provider_id}, {new.service}, {new.starts_on}, {new.ends_on})
    returning id
    """))
  NewOrder { weekly_minutes, carry_limit_minutes, .. } = new
  first = Amount { monday: new.starts_on.monday(), weekly_minutes, carry_limit_minutes }
  save_amount(edit tx, turn, added.id, first)
  added
}

fn save_amount(edit tx: Tx, turn: Turn, order_id: Int, amount: Amount) {
  tx.execute("""
    insert into {turn.amounts()} (order_id, monday, weekly_minutes, carry_limit_minutes)
    values ({order_id}, {amount.monday}, {amount.weekly_minutes}, {amount.carry_limit_minutes})
    on conflict (order_id, monday) do update
    set weekly_minutes = excluded.weekly_minutes, carry_limit_minutes = excluded.carry_limit_minutes
    """)
}

type Monday = Day where it.weekday() == 1, "must be a Monday"

data NewAmount is Json {
  monday: Monday,
  weekly_minutes: WeeklyMinutes,
  carry_limit_minutes: CarryLimit = 0,
}

fn set_amount(staff: Staff<Login>, edit tx: Tx, id: Int, new: NewAmount) {
  turn = access.take_turn(edit tx, staff)
  NewAmount { monday, weekly_minutes, carry_limit_minutes } = new
  period = order_book.find(edit tx, turn.agency(), id).plan.period
  if monday < period.starts_on.monday() or period.ends_before(monday) {
    fail error.conflict("that isn't one of the order's weeks", code: "outside_order")
  }

  save_amount(edit tx, turn, id, Amount { monday, weekly_minutes, carry_limit_minutes })
  settlement.revisit(edit tx, turn, :order, "order_id = {id}", monday)
}

data Start is Json { starts_on: Day }

fn set_start(staff: Staff<Login>, edit tx: Tx, id: Int, new: Start) {
  turn = access.take_turn(edit tx, staff)
  order = order_book.find(edit tx, turn.agency(), id)
  api.check_dates(new.starts_on, order.plan.period.ends_on)

  tx.must_change("update {turn.orders()} set starts_on = {new.starts_on} where id = {id}")
  first = order.plan.amounts[0]
  if new.starts_on < first.monday {
    save_amount(edit tx, turn, id, Amount { ..first, monday: new.starts_on.monday() })
  }

  since = min(order.plan.period.starts_on, new.starts_on)
  settlement.revisit(edit tx, turn, :order, "order_id = {id}", since)
}

// A null `ends_on` makes the order run until further notice.
data End is Json { ends_on: Day?? }

fn set_end(staff: Staff<Login>, edit tx: Tx, id: Int, new: End) {
  turn = access.take_turn(edit tx, staff)
  ends_on = error.check_field("ends_on", new.ends_on, "is needed")
  period = order_book.find(edit tx, turn.agency(), id).plan.period
  api.check_dates(period.starts_on, ends_on)
  move_end(edit tx, turn, id, period, ends_on)
}

fn move_end(edit tx: Tx, turn: Turn, id: Int, period: Period, ends_on: Date?) {
  tx.must_change("update {turn.orders()} set ends_on = {ends_on} where id = {id}")
  if period.agrees_until(Period { ..period, ends_on }) is some(since) {
    settlement.revisit(edit tx, turn, :order, "order_id = {id}", since)
  }
}

data Transfer is Json { provider_id: Int, monday: Monday }

// Ends the order on the Sunday before, and places what's left of it with the other provider.
fn transfer_order(staff: Staff<Login>, edit tx: Tx, id: Int, to: Transfer) -> Created<Added> {
  turn = access.take_turn(edit tx, staff)
  order = order_book.find(edit tx, turn.agency(), id)
  period = order.plan.period
  if to.provider_id == order.provider_id {
    fail error.conflict("that provider already has the order", code: "same_provider")
  }

  if to.monday <= period.starts_on or period.ends_before(to.monday) {
    fail error.conflict("that isn't one of the order's later weeks", code: "outside_order")
  }

  week = week_of(to.monday)
  move_end(edit tx, turn, id, period, sunday_of(week - 1))

  current = order.plan.amount_in(week) else panic("an order has an amount from its first week")
  successor = place(edit tx, turn, NewOrder {
    resident_id: order.resident_id,
    provider_id: to.provider_id,
    service: order.service,
    starts_on: to.monday,
    ends_on: period.ends_on,
    weekly_minutes: current.weekly_minutes,
    carry_limit_minutes: current.carry_limit_minutes,
  })

  for amount in order.plan.amounts {
    if amount.monday > to.monday { save_amount(edit tx, turn, successor.id, amount) }
  }

  Created(successor)
}

// For an order that was placed by mistake.
fn remove_order(staff: Staff<Login>, edit tx: Tx, id: Int) {
  turn = access.take_turn(edit tx, staff)
  if tx.one<Int>("select claim_id from {turn.claim_days()} where order_id = {id} limit 1")
      is not none {
    fail error.conflict("the order has claims, so end it instead", code: "has_claims")
  }

  if tx.one<Int>("select id from {turn.alerts()} where order_id = {id} limit 1") is not none {
    fail error.conflict("the order has alerts, so end it instead", code: "has_alerts")
  }

  tx.must_change("delete from {turn.orders()} where id = {id}")
}
