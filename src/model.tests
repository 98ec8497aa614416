// A slow, plain version of the rules, which works out February's pay and the reports from scratch,
// a minute at a time. It calls none of the server's code. Days and minutes count from the start of
// February 1.

pub data Days { first: Int, last: Int? }
pub fn Days.has(self, day: Int) -> Bool { @first <= day <= (@last else day) }
pub fn Days.meets(self, other: Days) -> Bool { @has(other.first) or other.has(@first) }

pub fn Days.weeks(self) -> Days {
  Days { first: @first.floor_div(7), last: @last.map(day => day.floor_div(7)) }
}

pub data Price { cents_an_hour: Int, rounding: Text, step: Int, minimum: Int }
pub data Contract { firm: Int, service: Text, days: Days, price: Price }
pub data Pause { resident: Int, service: Text?, days: Days }
pub data Amount { weekly: Int, carry: Int }

// `amounts` has what was set from each week.
pub data Order { resident: Int, firm: Int, service: Text, days: Days, amounts: Map<Int, Amount> }

// `batch` is a position in the world's `batches`.
pub data Visit {
  reference: Text,
  batch: Int,
  firm: Int,
  order: Int,
  worker: Int,
  start: Int,
  end: Int,
}

pub data Alert { order: Int, day: Int, kind: Text, state: Text }

// `month` is one of 2027's, from 1.
pub data Batch { firm: Int, month: Int, sent_on: Int }

// The ids are the server's.
pub data World {
  contracts: Map<Int, Contract> = Map(),
  rosters: Map<(Int, Int), List<Days>> = Map(),  // by firm and worker
  orders: Map<Int, Order> = Map(),
  pauses: Map<Int, Pause> = Map(),
  alerts: Map<Int, Alert> = Map(),
  visits: List<Visit> = [],  // Those that still stand, in the order that they were filed.
  batches: List<Batch> = [],
  today: Int = 28,
}

// ## What may be saved

// `id` is that of the contract which this would replace.
pub fn World.has_room_for_contract(self, new: Contract, id: Int?) -> Bool {
  not @contracts.any((other_id, other) => {
    id != other_id
      and other.firm == new.firm
      and other.service == new.service
      and other.days.meets(new.days)
  })
}

pub fn World.has_room_for_order(self, new: Order, id: Int?) -> Bool {
  not @orders.any((other_id, other) => {
    id != other_id
      and other.resident == new.resident
      and other.service == new.service
      and other.days.weeks().meets(new.days.weeks())
  })
}

pub fn World.price_of(self, order: Order, day: Int) -> Price? {
  for _, each in @contracts {
    if each.firm == order.firm and each.service == order.service and each.days.has(day) {
      return each.price
    }
  }

  none
}

pub fn Order.amount_in(self, week: Int) -> Amount {
  latest = @amounts.keys().filter(from => from <= week).max()
    else return Amount { weekly: 0, carry: 0 }
  @amounts[latest]
}

// ## Pay

// A minute that counts, or that's added after one, with the position of its visit.
data Counted { visit: Int, worker: Int, minute: Int, is_added: Bool = false }

// `changes` has the minutes that a visit gained or lost for each reason.
data Tally { changes: Map<Text, Int> = Map(), paid: Int = 0, cents: Int = 0 }

fn Tally.adjust(edit self, reason: Str, minutes: Int) {
  @changes.get_or_insert(reason, 0) += minutes
}

// The keys are an order and a day.
pub type Reckoning {
  counted: Map<(Int, Int), List<Counted>> = Map(),
  contested: Set<(Int, Int)> = Set(),
  tallies: List<Tally> = [],
  pub day_totals: List<Text> = [],  // "order day cents", for each day that earns anything
  pub verdicts: List<Text> = [],    // All that's said of each visit.
}

pub fn World.reckon(self) -> Reckoning {
  var books = Reckoning {}
  @count_minutes(edit books)
  for id in @orders.keys().sorted() { @pay_order(id, edit books) }
  for index, visit in @visits { books.verdicts.push(visit.verdict(books.tallies[index])) }
  books
}

fn World.count_minutes(self, edit books: Reckoning) {
  var whereabouts = Map<(Int, Int), Int>()  // The order that each worker's minute counts on.
  books.tallies = @visits.map(_ => Tally {})

  // An earlier batch wins, then the order with the lower id, and then the line listed first.
  turns = List.filled_by(@visits.size, at => (@visits[at].batch, @visits[at].order, at)).sorted()
  for (_, _, index) in turns {
    visit = @visits[index]
    var tally = Tally {}, lost_by_day = Map<Int, Int>(), days_elsewhere = Set<Int>()
    for minute in visit.start..visit.end {
      day = minute.floor_div(1440)
      if @refusal(visit, day) is some(reason) {
        tally.adjust(reason, -1)
        continue
      }

      if whereabouts.get((visit.worker, minute)) is some(order) {
        lost_by_day.increment(day)
        if order != visit.order { days_elsewhere.add(day) }
      } else {
        whereabouts[(visit.worker, minute)] = visit.order
        counted = Counted { visit: index, worker: visit.worker, minute }
        books.counted.get_or_insert((visit.order, day), []).push(counted)
      }
    }

    for day, lost in lost_by_day {
      tally.adjust(if days_elsewhere.has(day) { "overlap" } else { "duplicate" }, -lost)
    }

    for day in days_elsewhere { books.contested.add((visit.order, day)) }
    books.tallies[index] = tally
  }
}

fn World.pay_order(self, id: Int, edit books: Reckoning) {
  order = @orders[id]
  var left = 0
  for day in order.days.weeks().first * 7..28 {
    if day % 7 == 0 {
      amount = order.amount_in(day / 7)
      left = min(left, min(order.amount_in(day / 7 - 1).carry, amount.carry))
      if @days_due(order, day / 7) > 0 { left += amount.weekly }
    }

    var minutes = in_paying_order(books.counted.get((id, day)) else continue)
    price = @price_of(order, day) else panic("a minute only counts under a contract")
    if not books.contested.has((id, day)) { minutes = topped_up(minutes, price.minimum) }

    var rounded = 0, paid = 0
    for at, minute in minutes {
      var now_rounded = price.rounded(at + 1)
      if books.contested.has((id, day)) { now_rounded = min(now_rounded, at + 1) }
      now_paid = min(now_rounded, left)

      edit tally = books.tallies[minute.visit]
      if minute.is_added { tally.adjust("minimum", 1) }
      tally.adjust("rounding", now_rounded - rounded - 1)
      tally.adjust("weekly_limit", (now_paid - paid) - (now_rounded - rounded))
      tally.paid += now_paid - paid
      tally.cents += price.cents(now_paid) - price.cents(paid)
      rounded = now_rounded
      paid = now_paid
    }

    left -= paid
    if paid > 0 { books.day_totals.push("{id} {day} {price.cents(paid)}") }
  }
}

// Whoever has the earliest minute that's still waiting is paid for all of theirs.
fn in_paying_order(minutes: [Counted]) -> List<Counted> {
  var waiting = minutes.sorted_by(each => (each.minute, each.worker)), queue = List<Counted>()
  while waiting.size > 0 {
    worker = waiting[0].worker
    queue.append(waiting.filter(each => each.worker == worker))
    waiting.retain(each => each.worker != worker)
  }

  queue
}

// Whenever a worker leaves the home for an hour or more, she gets what her minutes there since the
// last such break lacked of the minimum.
fn topped_up(minutes: [Counted], minimum: Int) -> List<Counted> {
  present = Set.of(minutes.map(each => (each.worker, each.minute)))
  var queue = List<Counted>(), stayed = 0
  for each in minutes {
    queue.push(each)
    stayed += 1
    var away = 0
    while away < 60 and not present.has((each.worker, each.minute + 1 + away)) { away += 1 }
    if away < 60 { continue }
    for _ in stayed..minimum { queue.push(Counted { ..each, is_added: true }) }
    stayed = 0
  }

  queue
}

// In the order that a verdict lists them, which also breaks a tie for the main one.
const reasons: List<Text> = [
  "unknown_order", "not_ordered", "paused", "no_contract", "worker_not_enrolled", "disputed",
  "overlap", "duplicate", "minimum", "rounding", "weekly_limit",
]

fn Visit.verdict(self, tally: Tally) -> Text {
  var adjustments = "", main = "as_ordered", worst = 0
  is_short = tally.paid < @end - @start
  for reason in reasons {
    minutes = tally.changes.get(reason) else 0
    if minutes != 0 { adjustments.add(", {reason} {minutes}") }
    if is_short and minutes < worst {
      main = reason
      worst = minutes
    }
  }

  paid = if not is_short { "fully" } else if tally.paid > 0 { "partly" } else { "not_at_all" }
  "{@reference}: {dollars(tally.cents)} {paid} {main}, {tally.paid} of {@end - @start}{adjustments}"
}

pub fn dollars(cents: Int) -> Text { "{cents / 100}.{(cents % 100).zero_pad(2)}" }

pub fn World.is_due(self, order: Order, day: Int) -> Bool {
  order.days.has(day) and not @pauses.any((_, pause) => {
    pause.resident == order.resident
      and (pause.service else order.service) == order.service
      and pause.days.has(day)
  })
}

fn World.days_due(self, order: Order, week: Int) -> Int {
  [0, 1, 2, 3, 4, 5, 6].count(weekday => @is_due(order, week * 7 + weekday))
}

// The days on which a no-show stands on this order.
fn World.no_show_days(self, id: Int) -> List<Int> {
  @alerts.values()
    .filter(
      alert => alert.order == id and alert.kind == "no_show" and alert.state is "open" | "upheld"
    )
    .map(alert => alert.day)
    .filter(day => @is_due(@orders[id], day))
}

fn World.refusal(self, visit: Visit, day: Int) -> Text? {
  order = @orders.get(visit.order) else return "unknown_order"
  if order.firm != visit.firm { return "unknown_order" }
  if not order.days.has(day) { return "not_ordered" }
  if not @is_due(order, day) { return "paused" }
  if @price_of(order, day) is none { return "no_contract" }
  if @rosters.get((visit.firm, visit.worker)) is some(periods)
      and periods.any(days => days.has(day)) {
    return if @no_show_days(visit.order).has(day) { "disputed" } else { none }
  }

  "worker_not_enrolled"
}

fn Price.cents(self, minutes: Int) -> Int { (minutes * @cents_an_hour + 30) / 60 }

fn Price.rounded(self, minutes: Int) -> Int {
  extra = minutes % @step
  goes_up = (@rounding == "up" and extra > 0) or (@rounding == "nearest" and extra >= @step - extra)
  minutes - extra + if goes_up { @step } else { 0 }
}

// ## Reports

// The ids of the open alerts.
pub fn World.follow_ups(self) -> List<Int> {
  ["no_answer", "no_show"].flat_map(kind => {
    @alerts.keys()
      .filter(id => @alerts[id].kind == kind and @alerts[id].state == "open")
      .sorted_by(id => (@alerts[id].day, id))
  })
}

// The last days of December to July.
const month_ends = [-32, -1, 27, 58, 88, 119, 149, 180]

pub fn World.this_month(self) -> Int { month_ends.count(end => end < @today) }

fn World.judged_month(self, firm: Int) -> Int {
  last = @this_month() - 1
  has_come = @batches.any(
    batch => batch.firm == firm and batch.month == last and batch.sent_on > month_ends[last]
  )
  if has_come or @today >= month_ends[last] + 16 { last } else { last - 1 }
}

// `marks` has the Monday and the mark of each week that isn't excused.
data Served { id: Int, last_sunday: Int, marks: List<(Int, Text)> }

fn Served.mondays(self, mark: Str) -> List<Int> {
  @marks.filter(week => week.1 == mark).map(week => week.0)
}

fn World.was_locked(self, id: Int, day: Int) -> Bool {
  @alerts.any((_, alert) => alert == Alert { order: id, day, kind: "no_answer", state: "upheld" })
}

// The minutes of help that an order's resident got, for each day on which she got any.
fn World.help_on(self, id: Int, books: Reckoning) -> Map<Int, Int> {
  var help = Map<Int, Int>()
  for (order, day), minutes in books.counted {
    if order == id and not @was_locked(id, day) { help[day] = minutes.size }
  }

  help
}

fn World.served(self, books: Reckoning) -> List<Served> {
  @orders.keys().sorted().map(id => {
    (order, help) = (@orders[id], @help_on(id, books))
    var last_sunday = month_ends[@judged_month(order.firm)], marks = List<(Int, Text)>()
    while last_sunday.floor_mod(7) != 6 { last_sunday -= 1 }

    ended_unserved = order.days.last is some(last) and last <= last_sunday and help.is_empty()
    for monday in last_sunday + 1 - 13 * 7..last_sunday by 7 {
      due = @days_due(order, monday / 7)
      var in_short_weeks = 0
      for week in monday / 7 - 12..=monday / 7 {
        days = @days_due(order, week)
        in_short_weeks = if days < 4 { in_short_weeks + days } else { 0 }
      }

      if due == 0 or (due < 4 and in_short_weeks < 7 and not ended_unserved) { continue }
      worked = [0, 1, 2, 3, 4, 5, 6].sum(weekday => help.get(monday + weekday) else 0)
      enough = (order.amount_in(monday / 7).weekly * due * 3).ceil_div(7 * 4)
      marks.push(
        (monday, if worked == 0 { "missed" } else if worked < enough { "short" } else { "met" })
      )
    }

    Served { id, last_sunday, marks }
  })
}

// The weeks that count in the provider's record.
fn World.record_of(self, past: Served) -> List<(Int, Text)> {
  past.marks.filter(((monday, mark)) => {
    week = Days { first: monday, last: monday + 6 }
    was_locked = [0, 1, 2, 3, 4, 5, 6].any(weekday => {
      @was_locked(past.id, monday + weekday) and @is_due(@orders[past.id], monday + weekday)
    })

    mark == "met" or not was_locked or @no_show_days(past.id).any(day => week.has(day))
  })
}

pub data Shortfall {
  order: Int,
  resident: Int,
  missed: List<Int>,
  short: List<Int>,
  no_shows: List<Int>,
  last_visit: Int?,
  judged_through: Int,
  is_overdue: Bool,
  is_due_today: Bool,
}

pub fn World.shortfalls(self, books: Reckoning) -> List<Shortfall> {
  @served(books)
    .map(past => {
      order = @orders[past.id]
      month = @judged_month(order.firm)
      Shortfall {
        order: past.id,
        resident: order.resident,
        missed: past.mondays("missed"),
        short: past.mondays("short"),
        no_shows: @no_show_days(past.id).filter(day => day > past.last_sunday - 13 * 7).sorted(),
        last_visit: @help_on(past.id, books).keys().max(),
        judged_through: past.last_sunday,
        is_overdue: not @batches.any(batch => {
          batch.firm == order.firm and batch.month == month and batch.sent_on > past.last_sunday
        }),
        is_due_today: @is_due(order, @today),
      }
    })
    .filter(item => not (item.missed + item.short + item.no_shows).is_empty())
    .sorted_by(item => (not item.is_due_today, -item.missed.size, -item.short.size))
}

// Each candidate is a firm, and the percentage of its weeks that it met.
pub data Takeover { order: Int, reason: Text, candidates: List<(Int, Int?)> }

pub fn World.takeovers(self, books: Reckoning) -> List<Takeover> {
  var found = List<Takeover>()
  everyone = @served(books)
  for past in everyone.sorted_by(each => -each.mondays("missed").size) {
    order = @orders[past.id]
    day = max(@today - @today % 7 + 7, order.days.first)
    is_handed_on = @orders.any((_, later) => {
      later.resident == order.resident
        and later.service == order.service
        and later.firm != order.firm
        and later.days.first > order.days.first
        and later.days.first - @today <= 28
    })

    is_failing = @record_of(past).last_items(4).count(week => week.1 != "met") >= 3
    if is_handed_on or not order.days.has(day) { continue }
    no_shows = @orders.keys()
      .filter(id => {
        other = @orders[id]
        (other.resident, other.service, other.firm) == (order.resident, order.service, order.firm)
          and other.days.first <= order.days.first
      })
      .sum(id => @no_show_days(id).count(each => @today - each < 28))
    if not is_failing and no_shows < 3 and @price_of(order, day) is not none { continue }

    rival = 3 - order.firm
    record = everyone
      .filter(each => @orders[each.id].firm == rival and @orders[each.id].service == order.service)
      .flat_map(each => @record_of(each))
    percent = (100 * record.count(week => week.1 == "met")).checked_div(record.size)
    can_take_over = @price_of(Order { ..order, firm: rival }, day) is not none
    found.push(Takeover {
      order: past.id,
      reason: if is_failing {
        "missing_visits"
      } else if no_shows >= 3 {
        "no_shows"
      } else {
        "no_contract"
      },
      candidates: if can_take_over { [(rival, percent)] } else { [] },
    })
  }

  found
}
