// Brings the stored decisions up to date after a change. A decision depends only on the facts as
// they now stand, so this works out again all that the change can reach, in two passes:
// 1. Each worker's day is screened, to find which of the claimed minutes count.
// 2. Each order is paid from its first week that changed, since a week's balance reaches the next.
import sql { Row }
import time { Date }
import server/db { Tx }
import ./access { ClaimDays, Turn }
import ./ledger { Cause }
import ./minute_ranges { MinuteRanges }
import ./order_book { Order }
import ./rules/allowance { Balance, WorkDay }
import ./rules/calendar { week_of }
import ./rules/plan { Plan }
import ./rules/screening { Reason, Visit }
import ./rules/shares { Line }
import ./rules/tariff { Minutes, Pay, Usd, no_pay }
import ./rules/timesheet { Span }

// A claim's time on one day, and what was decided about it.
pub data ClaimDay is Row {
  claim_id: Int,
  day: Date,
  provider_id: Int,
  order_id: Int?,
  worker: Text,
  span: Span,
  worked: MinuteRanges,
  worked_minutes: Minutes,
  loss: Reason?,
  pay: Pay,
  minutes_left: Minutes?,  // The order's balance at the end of the day, if any time counted.
}

fn ClaimDay.change_to(self, amount: Usd, cause: Cause) -> ledger.Change {
  ledger.Change {
    provider_id: @provider_id,
    claim_id: @claim_id,
    amount: amount - @pay.amount,
    cause,
  }
}

// Where a claim's day was added or removed, or a fact about one has changed.
pub data Touched is Row { worker: Text, day: Date, order_id: Int? }

pub fn touched_among(edit tx: Tx, days: sql.Rows<ClaimDays>) -> List<Touched> {
  tx.all<Touched>("select worker, day, order_id from {days} order by worker, day, order_id")
}

// Settles `days` again, after a change to a fact that holds from `since`. That can change the
// allowance of its whole week.
pub fn revisit(edit tx: Tx, turn: Turn, cause: Cause, days: sql.Where<ClaimDays>, since: Date) {
  reached = turn.viewer().claim_days().where(days).where("day >= {since.monday()}")
  settle(edit tx, turn, cause, touched_among(edit tx, reached))
}

// Takes back the claims' pay, frees their time, and returns where they were.
pub fn remove_claims(edit tx: Tx, turn: Turn, ids: [Int]) -> List<Touched> {
  removed = tx.execute_all<ClaimDay>(
    "delete from {turn.claim_days()} where claim_id = any({ids}) returning *"
  )
  ledger.post(edit tx, turn, removed.map(gone => gone.change_to(0, :batch)))
  removed.map(gone => Touched { worker: gone.worker, day: gone.day, order_id: gone.order_id })
}

// A change to a contract can reach years of claims, so they're loaded in pieces.
const shifts_at_once = 2_000
const orders_at_once = 100

pub fn settle(edit tx: Tx, turn: Turn, cause: Cause, touched: [Touched]) {
  var stale = StaleOrders {}
  for place in touched { stale.add(place.order_id, place.day, cause) }

  shifts = Set.of(touched.map(place => (copy place.worker, place.day))).keys()
  for piece in shifts.chunks(shifts_at_once) {
    for changed in screen_shifts(edit tx, turn, piece) {
      stale.add(changed.order_id, changed.day, :overlap)
    }
  }

  for piece in stale.orders.values().chunks(orders_at_once) { pay_orders(edit tx, turn, piece) }
}

// An order to pay again, from a Monday.
data Stale { id: Int, monday: Date, cause: Cause }
type StaleOrders { orders: Map<Int, Stale> = Map() }

// An order keeps the first cause that it's given.
fn StaleOrders.add(edit self, order_id: Int?, day: Date, cause: Cause) {
  id = order_id else return
  edit order = @orders.get_or_insert(id, Stale { id, monday: day.monday(), cause })
  order.monday = min(order.monday, day.monday())
}

fn save(edit tx: Tx, turn: Turn, days: [ClaimDay]) {
  _ = tx.insert_all(turn.claim_days(), days, """
    (claim_id, day) do update set
      worked = excluded.worked, worked_minutes = excluded.worked_minutes, loss = excluded.loss,
      rounded_minutes = excluded.rounded_minutes, paid_minutes = excluded.paid_minutes,
      amount = excluded.amount, minutes_left = excluded.minutes_left
    """)
}

// ## Screening

data ShiftRow is Row { stored: ClaimDay, is_enrolled: Bool }

// A shift is one worker's day, for all providers. Returns the claims' days that changed.
fn screen_shifts(edit tx: Tx, turn: Turn, shifts: [(Text, Date)]) -> List<ClaimDay> {
  (workers, days) = (shifts.map(shift => copy shift.0), shifts.map(shift => shift.1))
  rows = tx.all<ShiftRow>("""
    select d.*, exists (
      select 1 from {turn.rosters()} r
      where r.provider_id = d.provider_id and r.worker = d.worker
        and daterange(r.starts_on, r.ends_on, '[]') @> d.day) as is_enrolled
    from unnest({workers}::text[], {days}::date[]) as shift (worker, day)
    join {turn.claim_days()} d on d.worker = shift.worker and d.day = shift.day
    order by d.claim_id, d.day
    """)
  orders = order_book.load(edit tx, turn.viewer(), rows.filter_map(row => row.stored.order_id))

  var changed = List<ClaimDay>()
  for _, shift in rows.group_by(row => (copy row.stored.worker, row.stored.day)) {
    for at, found in screening.screen(shift.map(row => row.visit(orders))) {
      before = shift[at].stored
      worked = MinuteRanges(found.worked)
      after = ClaimDay { ..before, worked, worked_minutes: found.worked.size, loss: found.loss }
      if after != before { changed.push(after) }
    }
  }

  save(edit tx, turn, changed)
  changed
}

fn ShiftRow.visit(self, orders: Map<Int, Order>) -> Visit {
  ClaimDay { order_id, span, day, .. } = @stored
  id = order_id else return Visit { order_id, span, refusal: :unknown_order }
  order = orders.get(id) else panic("a claim's order is never deleted")
  Visit { order_id, span, refusal: order.plan.refusal(day, @is_enrolled) }
}

// ## Paying

data LastBalance is Row { order_id: Int, day: Date, minutes_left: Minutes? }

fn pay_orders(edit tx: Tx, turn: Turn, stale: [Stale]) {
  (ids, mondays) = (stale.map(order => order.id), stale.map(order => order.monday))
  orders = order_book.load(edit tx, turn.viewer(), ids)
  balances = balances_before(edit tx, turn, ids, mondays)
  days_by_order = tx.all<ClaimDay>("""
    select d.* from unnest({ids}::bigint[], {mondays}::date[]) as stale (order_id, monday)
    join {turn.claim_days()} d on d.order_id = stale.order_id and d.day >= stale.monday
    order by d.day, d.start_minute, d.claim_id
    """)
    .group_by(day => day.order_id)

  var changed = List<ClaimDay>(), owed = List<ledger.Change>()
  for each in stale {
    Stale { id, cause, .. } = each
    order = orders[id]
    stored = days_by_order.get(some(id)) else continue
    opening = balances.get(id) else allowance.before_the_start(order.plan)
    for at, after in with_pay(order.plan, opening, stored) {
      if after == stored[at] { continue }
      owed.push(stored[at].change_to(after.pay.amount, cause))
      changed.push(after)
    }
  }

  save(edit tx, turn, changed)
  ledger.post(edit tx, turn, owed)
}

// Each order's balance after its last day of work before its Monday, if it had one.
fn balances_before(edit tx: Tx, turn: Turn, ids: [Int], mondays: [Date]) -> Map<Int, Balance> {
  rows = tx.all<LastBalance>("""
    select latest.* from unnest({ids}::bigint[], {mondays}::date[]) as stale (order_id, monday),
    lateral (
      select stale.order_id, d.day, d.minutes_left from {turn.claim_days()} d
      where d.order_id = stale.order_id and d.day < stale.monday and d.minutes_left is not null
      order by d.day desc limit 1) latest
    """)
  Map.of(rows, last => {
    minutes_left = last.minutes_left else panic("the query leaves out nulls")
    (last.order_id, Balance { week: week_of(last.day), minutes_left })
  })
}

// Takes one order's days in order of time, and returns them with their pay.
fn with_pay(order: Plan, opening: Balance, stored: [ClaimDay]) -> List<ClaimDay> {
  var days = stored.map(day => ClaimDay { ..day, pay: no_pay, minutes_left: none })

  dates = lines_by_date(stored)
  work = dates.map(lines => {
    date = stored[lines[0]].day
    WorkDay {
      week: week_of(date),
      tariff: order.tariff_on(date) else panic("time only counts under a contract"),
      has_overlap: lines.any(at => stored[at].loss == :overlap),
      lines: lines.map(at => Line { worker: stored[at].worker, worked: stored[at].worked.spans() }),
    }
  })

  for i, paid in allowance.pay_days(order, opening, work) {
    for line, at in dates[i] {
      days[at].pay = paid.shares[line]
      days[at].minutes_left = paid.balance.minutes_left
    }
  }

  days
}

// The positions of the lines on each date on which any time counted.
fn lines_by_date(stored: [ClaimDay]) -> List<List<Int>> {
  List
    .filled_by(stored.size, at => at)
    .group_by(at => stored[at].day)
    .values()
    .filter(lines => lines.any(at => stored[at].worked_minutes > 0))
}
