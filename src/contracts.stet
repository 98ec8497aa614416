// What a provider is paid for a service, and how its time is rounded.
import error
import json { Json }
import sql { Row }
import time { Date }
import server/db { Page, Tx }
import server/http { Created, Staff }
import server/row
import server/verbs { Verbs }
import ./access { Login, Turn, Viewer }
import ./api { Added, Paging, Service }
import ./rules/calendar { Day, Period }
import ./rules/tariff { HourlyRate, Minimum, Rounding, RoundingStep }
import ./settlement

pub fn add_routes(edit router: http.Router<Login>) {
  router.query("GET /contracts", list_contracts)
  router.change("POST /providers/:provider_id/contracts", add_contract)
  router.change("PUT /contracts/:id", amend_contract)
}

data Contract is Json, Row {
  id: Int,
  provider_id: Int,
  service: Service,
  starts_on: Date,
  ends_on: Date?,
  hourly_rate: HourlyRate,
  rounding: Rounding,
  step_minutes: RoundingStep,
  minimum_minutes: Minimum,
}

fn list_contracts(viewer: Viewer, edit tx: Tx, paging: Paging) -> Page<Contract> {
  tx.page<Contract>(viewer.contracts(), "id", paging.page())
}

data Terms is Json {
  service: Service,
  starts_on: Day,
  ends_on: Day? = none,
  hourly_rate: HourlyRate,
  rounding: Rounding,
  step_minutes: RoundingStep,
  minimum_minutes: Minimum = 0,
}

// The database refuses, with a 409, a contract that shares a day with another for the same service.
fn add_contract(staff: Staff<Login>, edit tx: Tx, provider_id: Int, new: Terms) -> Created<Added> {
  turn = access.take_turn(edit tx, staff)
  api.check_dates(new.starts_on, new.ends_on)
  api.check_exists(edit tx, turn.providers(), provider_id)

  added = row.required(tx.execute_one<Added>("""
    insert into {turn.contracts()}
      (provider_id, service, starts_on, ends_on, hourly_rate, rounding, step_minutes,
        minimum_minutes)
    values ({provider_id}, {new.service}, {new.starts_on}, {new.ends_on}, {new.hourly_rate},
      {new.rounding}, {new.step_minutes}, {new.minimum_minutes})
    returning id
    """))
  revisit(edit tx, turn, provider_id, new.service, new.starts_on)
  Created(added)
}

fn amend_contract(staff: Staff<Login>, edit tx: Tx, id: Int, new: Terms) {
  turn = access.take_turn(edit tx, staff)
  api.check_dates(new.starts_on, new.ends_on)
  contract = error.found(tx.find<Contract>(turn.contracts(), id))
  error.check(new.service == contract.service, "a contract's service can't be changed")

  tx.must_change("""
    update {turn.contracts()}
    set starts_on = {new.starts_on}, ends_on = {new.ends_on}, hourly_rate = {new.hourly_rate},
      rounding = {new.rounding}, step_minutes = {new.step_minutes},
      minimum_minutes = {new.minimum_minutes}
    where id = {id}
    """)
  if contract.first_day_changed_by(new) is some(since) {
    revisit(edit tx, turn, contract.provider_id, contract.service, since)
  }
}

// Ending or extending a contract mustn't cost as much as pricing all of its claims again.
fn Contract.first_day_changed_by(self, new: Terms) -> Date? {
  if (@hourly_rate, @rounding, @step_minutes, @minimum_minutes)
      != (new.hourly_rate, new.rounding, new.step_minutes, new.minimum_minutes) {
    return min(@starts_on, new.starts_on)
  }

  before = Period { starts_on: @starts_on, ends_on: @ends_on }
  before.agrees_until(Period { starts_on: new.starts_on, ends_on: new.ends_on })
}

fn revisit(edit tx: Tx, turn: Turn, provider_id: Int, service: Service, since: Date) {
  orders = turn.orders().where("provider_id = {provider_id} and service = {service}")
  settlement.revisit(edit tx, turn, :contract, "order_id in (select o.id from {orders} o)", since)
}
