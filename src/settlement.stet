// Brings the stored decisions up to date after a change. A decision depends only on the facts as
// they now stand, so this works out again all that the change can reach, in two passes:
// 1. Each worker's day is screened, to find which of the claimed minutes count.
// 2. Each order is paid from its first week that changed, since a week's balance reaches the next.
import sql { Row }
import time { Date }
import server/db { Tx }
import ./access { ClaimDays, Turn }
import ./ledger { Cause }
import ./minute_ranges { MinuteRanges }
import ./order_book { Order }
import ./rules/allowance { Balance, WorkDay }
import ./rules/calendar { Period, week_of }
import ./rules/paying_order { Line }
import ./rules/pieces
import ./rules/plan { Plan }
import ./rules/screening { Reason, LineDay }
import ./rules/tariff { Minutes, Pay, Usd, no_pay }
import ./rules/timesheet { Span }

// A claim's time on one day, and what was decided about it.
pub data ClaimDay is Row {
  claim_id: Int,
  day: Date,
  provider_id: Int,
  order_id: Int?,
  worker: Text,
  span: Span,
  worked: MinuteRanges,
  worked_minutes: Minutes,
  loss: Reason?,
  pay: Pay,
  minutes_left: Minutes?,  // The order's balance at the end of the day, if any time counted.
}

fn ClaimDay.change_to(self, amount: Usd, cause: Cause) -> ledger.Change {
  ledger.Change {
    provider_id: @provider_id,
    claim_id: @claim_id,
    amount: amount - @pay.amount,
    cause,
  }
}

// Where a claim's day was added or removed, or a fact about one has changed.
pub data Touched is Row { worker: Text, day: Date, order_id: Int? }

pub fn touched_among(edit tx: Tx, days: sql.Rows<ClaimDays>) -> List<Touched> {
  tx.all<Touched>("select worker, day, order_id from {days} order by worker, day, order_id")
}

// A change can reach years of claims, and a provider can pile them up anywhere. So they're counted
// first, and loaded in pieces of about this many lines.
const lines_at_once = 2_000

data DaySize is Row { day: Date, lines: Int }

// Settles `days` again, after a change to a fact that holds from `since`. That can change the
// allowance of its whole week.
pub fn revisit(edit tx: Tx, turn: Turn, cause: Cause, days: sql.Where<ClaimDays>, since: Date) {
  reached = turn.agency().claim_days().where(days).where("day >= {since.monday()}")
  sizes = tx.all<DaySize>("select day, count(*) as lines from {reached} group by day order by day")
  var stale = StaleOrders {}
  for piece in pieces.cut(sizes, lines_at_once, size => size.lines) {
    dates = piece.map(size => size.day)
    touched = touched_among(edit tx, (copy reached).where("day = any({dates}::date[])"))
    screen(edit tx, turn, cause, touched, edit stale)
  }

  pay(edit tx, turn, stale)
}

// Takes back the claims' pay, frees their time, and returns where they were.
pub fn remove_claims(edit tx: Tx, turn: Turn, cause: Cause, ids: [Int]) -> List<Touched> {
  removed = tx.execute_all<ClaimDay>(
    "delete from {turn.claim_days()} where claim_id = any({ids}) returning *"
  )
  ledger.post(edit tx, turn, removed.map(gone => gone.change_to(0, cause)))
  removed.map(gone => Touched { worker: gone.worker, day: gone.day, order_id: gone.order_id })
}

pub fn settle(edit tx: Tx, turn: Turn, cause: Cause, touched: [Touched]) {
  var stale = StaleOrders {}
  screen(edit tx, turn, cause, touched, edit stale)
  pay(edit tx, turn, stale)
}

// An order to pay again, from a Monday.
data Stale { monday: Date, cause: Cause }
type StaleOrders { by_id: Map<Int, Stale> = Map() }

// An order that the change itself touched keeps that cause, even if an overlap reaches it too.
fn StaleOrders.add(edit self, order_id: Int?, day: Date, cause: Cause) {
  edit order = @by_id.get_or_insert(order_id else return, Stale { monday: day.monday(), cause })
  order.monday = min(order.monday, day.monday())
  if cause is not :overlap { order.cause = cause }
}

fn save(edit tx: Tx, turn: Turn, days: [ClaimDay]) {
  _ = tx.insert_all(turn.claim_days(), days, """
    (claim_id, day) do update set
      worked = excluded.worked, worked_minutes = excluded.worked_minutes, loss = excluded.loss,
      added_minutes = excluded.added_minutes, rounded_minutes = excluded.rounded_minutes,
      paid_minutes = excluded.paid_minutes, amount = excluded.amount,
      minutes_left = excluded.minutes_left
    """)
}

// ## Screening

// One worker's day, with the number of lines that all providers have on it.
data Shift is Row { worker: Text, day: Date, lines: Int }

fn screen(edit tx: Tx, turn: Turn, cause: Cause, touched: [Touched], edit stale: StaleOrders) {
  for place in touched { stale.add(place.order_id, place.day, cause) }

  (workers, days) = (touched.map(place => copy place.worker), touched.map(place => place.day))
  shifts = tx.all<Shift>("""
    select shift.worker, shift.day, (
      select count(*) from {turn.claim_days()} d
      where d.worker = shift.worker and d.day = shift.day) as lines
    from unnest({workers}::text[], {days}::date[]) as shift (worker, day)
    group by shift.worker, shift.day order by shift.worker, shift.day
    """)
  for piece in pieces.cut(shifts, lines_at_once, shift => shift.lines) {
    for changed in screen_shifts(edit tx, turn, piece) {
      stale.add(changed.order_id, changed.day, :overlap)
    }
  }
}

// `named_order` is the id on the line, even if its provider has no such order.
data ShiftRow is Row { stored: ClaimDay, batch_id: Int, named_order: Int }

data RosterRow is Row { provider_id: Int, worker: Text, period: Period }
type Rosters = Map<(Int, Text), List<RosterRow>>  // by provider and worker

// Returns the claims' days that changed.
fn screen_shifts(edit tx: Tx, turn: Turn, shifts: [Shift]) -> List<ClaimDay> {
  (workers, days) = (shifts.map(shift => copy shift.worker), shifts.map(shift => shift.day))
  rows = tx.all<ShiftRow>("""
    select d.*, c.batch_id, c.order_id as named_order
    from unnest({workers}::text[], {days}::date[]) as shift (worker, day)
    join {turn.claim_days()} d on d.worker = shift.worker and d.day = shift.day
    join {turn.claims()} c on c.id = d.claim_id
    order by c.batch_id, c.order_id, d.claim_id, d.day
    """)
  orders = order_book.load(edit tx, turn.agency(), rows.filter_map(row => row.stored.order_id))
  rosters = tx.all<RosterRow>("select * from {turn.rosters()} where worker = any({workers})")
    .group_by(row => (row.provider_id, copy row.worker))

  var changed = List<ClaimDay>()
  for _, shift in rows.group_by(row => (copy row.stored.worker, row.stored.day)) {
    for at, found in screening.screen(shift.map(row => row.line_day(orders, rosters))) {
      before = shift[at].stored
      worked = MinuteRanges(found.worked)
      after = ClaimDay { ..before, worked, worked_minutes: found.worked.size, loss: found.loss }
      if after != before { changed.push(after) }
    }
  }

  save(edit tx, turn, changed)
  changed
}

fn ShiftRow.line_day(self, orders: Map<Int, Order>, rosters: Rosters) -> LineDay {
  refusal: Reason? = if @stored.order_id is some(id) {
    order = orders.get(id) else panic("a claim's order is never deleted")
    is_enrolled = rosters.get((@stored.provider_id, @stored.worker)) is some(own)
      and own.any(row => row.period.has(@stored.day))
    order.plan.refusal(@stored.day, is_enrolled)
  } else {
    :unknown_order
  }

  LineDay { batch_id: @batch_id, order_id: @named_order, span: @stored.span, refusal }
}

// ## Paying

data OrderWeek is Row { order_id: Int, monday: Date, lines: Int }

// If an order's weeks fall in several pieces, each starts from the balance that the last one saved.
fn pay(edit tx: Tx, turn: Turn, stale: StaleOrders) {
  (ids, mondays) = (stale.by_id.keys(), stale.by_id.map((_, order) => order.monday))
  weeks = tx.all<OrderWeek>("""
    select stale.order_id, date_trunc('week', d.day::timestamp)::date as monday, count(*) as lines
    from unnest({ids}::bigint[], {mondays}::date[]) as stale (order_id, monday)
    join {turn.claim_days()} d on d.order_id = stale.order_id and d.day >= stale.monday
    group by 1, 2 order by 1, 2
    """)
  for piece in pieces.cut(weeks, lines_at_once, week => week.lines) {
    pay_weeks(edit tx, turn, stale, piece)
  }
}

fn pay_weeks(edit tx: Tx, turn: Turn, stale: StaleOrders, weeks: [OrderWeek]) {
  by_order = weeks.group_by(week => week.order_id)
  ids = by_order.keys()
  firsts = by_order.map((_, own) => own[0].monday)
  lasts = by_order.map((_, own) => own[own.size - 1].monday)
  orders = order_book.load(edit tx, turn.agency(), ids)
  balances = balances_before(edit tx, turn, ids, firsts)
  days_by_order = tx.all<ClaimDay>("""
    select d.*
    from unnest({ids}::bigint[], {firsts}::date[], {lasts}::date[]) as weeks (order_id, first, last)
    join {turn.claim_days()} d
      on d.order_id = weeks.order_id and d.day >= weeks.first and d.day < weeks.last + 7
    order by d.day, d.start_minute, d.claim_id
    """)
    .group_by(day => day.order_id)

  var changed = List<ClaimDay>(), owed = List<ledger.Change>()
  for id, order in orders {
    stored = days_by_order[some(id)]
    opening = balances.get(id) else allowance.before_the_start(order.plan)
    for at, after in with_pay(order.plan, opening, stored) {
      if after == stored[at] { continue }
      owed.push(stored[at].change_to(after.pay.amount, stale.by_id[id].cause))
      changed.push(after)
    }
  }

  save(edit tx, turn, changed)
  ledger.post(edit tx, turn, owed)
}

data LastBalance is Row { order_id: Int, day: Date, minutes_left: Minutes? }

// Each order's balance after its last day of work before its Monday, if it had one.
fn balances_before(edit tx: Tx, turn: Turn, ids: [Int], mondays: [Date]) -> Map<Int, Balance> {
  rows = tx.all<LastBalance>("""
    select latest.* from unnest({ids}::bigint[], {mondays}::date[]) as stale (order_id, monday),
    lateral (
      select stale.order_id, d.day, d.minutes_left from {turn.claim_days()} d
      where d.order_id = stale.order_id and d.day < stale.monday and d.minutes_left is not null
      order by d.day desc limit 1) latest
    """)
  Map.of(rows, last => {
    minutes_left = last.minutes_left else panic("the query leaves out nulls")
    (last.order_id, Balance { week: week_of(last.day), minutes_left })
  })
}

// Takes one order's days in order of time, and returns them with their pay.
fn with_pay(order: Plan, opening: Balance, stored: [ClaimDay]) -> List<ClaimDay> {
  var days = stored.map(day => ClaimDay { ..day, pay: no_pay, minutes_left: none })

  dates = lines_by_date(stored)
  work = dates.map(lines => {
    date = stored[lines[0]].day
    WorkDay {
      week: week_of(date),
      tariff: order.tariff_on(date) else panic("time only counts under a contract"),
      has_overlap: lines.any(at => stored[at].loss == :overlap),
      lines: lines.map(at => Line { worker: stored[at].worker, worked: stored[at].worked.spans() }),
    }
  })

  for i, paid in allowance.pay_days(order, opening, work) {
    for line, at in dates[i] {
      days[at].pay = paid.shares[line]
      days[at].minutes_left = paid.balance.minutes_left
    }
  }

  days
}

// The positions of the lines on each date on which any time counted.
fn lines_by_date(stored: [ClaimDay]) -> List<List<Int>> {
  List
    .filled_by(stored.size, at => at)
    .group_by(at => stored[at].day)
    .values()
    .filter(lines => lines.any(at => stored[at].worked_minutes > 0))
}
