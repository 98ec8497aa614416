// Loads whole orders, for the code that applies rules to them.
import error
import sql { Row }
import time { Date }
import server/db { Tx }
import ./access { Alert, OrderPause, Viewer }
import ./api { AlertKind, Service }
import ./rules/calendar { Period }
import ./rules/plan { Amount, Contract, Plan }

pub data Order { id: Int, resident_id: Int, provider_id: Int, service: Service, plan: Plan }

data OrderRow is Row {
  id: Int,
  resident_id: Int,
  provider_id: Int,
  service: Service,
  period: Period,
}

data AmountRow is Row { order_id: Int, amount: Amount }
data AlertRow is Row { order_id: Int, day: Date, kind: AlertKind }
data ContractRow is Row { provider_id: Int, service: Service, contract: Contract }

// A coordinator has agreed that the worker wasn't let in.
pub fn is_locked_door() -> sql.Where<Alert> { "kind = 'no_answer' and state = 'upheld'" }

// A no-show counts from when it's raised, until it's dismissed.
fn is_no_show() -> sql.Where<Alert> { "kind = 'no_show' and state in ('open', 'upheld')" }

// Leaves out any order that the viewer can't see.
pub fn load(edit tx: Tx, viewer: Viewer, ids: [Int]) -> Map<Int, Order> {
  all_contracts = tx.all<ContractRow>("select * from {viewer.contracts()} order by id")
  var orders = Map<Int, Order>()
  for found in tx.all<OrderRow>(
    "select * from {viewer.orders()} where id = any({ids}) order by id"
  ) {
    OrderRow { id, resident_id, provider_id, service, period } = found
    contracts = all_contracts
      .filter(row => row.provider_id == provider_id and row.service == service)
      .map(row => row.contract)
    terms = Plan { period, amounts: [], contracts }
    orders[id] = Order { id, resident_id, provider_id, service, plan: terms }
  }

  amounts = tx.all<AmountRow>(
    "select * from {viewer.amounts()} where order_id = any({ids}) order by monday"
  )
  for found in amounts {
    edit order = orders.get(found.order_id) else panic("an amount is seen with its order")
    order.plan.amounts.push(found.amount)
  }

  // A tie that was left to the database could show a provider which pause had been changed.
  pauses = tx.all<OrderPause>("""
    select * from {viewer.pauses_cut_for_providers()} p where order_id = any({ids})
    order by starts_on, ends_on
    """)
  for found in pauses {
    edit order = orders.get(found.order_id) else panic("a pause is seen with its order")
    order.plan.pauses.push(found.period)
  }

  in_force = viewer.alerts().where_any([is_locked_door(), is_no_show()])
  alerts =
    tx.all<AlertRow>("select order_id, day, kind from {in_force} a where order_id = any({ids})")
  for found in alerts {
    edit order = orders.get(found.order_id) else panic("an alert is seen with its order")
    match found.kind {
      :no_show => order.plan.no_shows.push(found.day)
      :no_answer => order.plan.locked_doors.push(found.day)
    }
  }

  orders
}

// Fails with 404 if the viewer can't see it.
pub fn find(edit tx: Tx, viewer: Viewer, id: Int) -> Order {
  var orders = load(edit tx, viewer, [id])
  error.found(orders.swap_remove(id))
}
