// A slow, plain version of the rules, which works out February's pay from scratch, a minute at a
// time. It calls none of the server's code. Days and minutes count from the start of February 1.

pub data Days { first: Int, last: Int }
fn Days.has(self, day: Int) -> Bool { @first <= day <= @last }

pub data Firm { contract: Days, cents_an_hour: Int, rounding: Text, rosters: List<Days> }

// `amounts` has the weekly minutes and the carry limit that were set from each week.
pub data Order { firm: Int, last_day: Int, amounts: Map<Int, (Int, Int)>, pause: Days? = none }
pub data Visit { reference: Text, order: Int, worker: Int, start: Int, end: Int }

// `visits` has those that still stand, in the order that they were filed.
pub data World { firms: List<Firm>, orders: List<Order>, visits: List<Visit> = [] }

// A minute that counts, with the positions of its visit and that visit's worker.
data Counted { visit: Int, worker: Int, minute: Int }

// `changes` has the minutes that a visit gained or lost for each reason.
data Tally { changes: Map<Text, Int> = Map(), paid: Int = 0, cents: Int = 0 }

fn Tally.adjust(edit self, reason: Str, minutes: Int) {
  @changes.get_or_insert(reason, 0) += minutes
}

// The keys are an order's position and a day.
pub type Reckoning {
  counted: Map<(Int, Int), List<Counted>> = Map(),
  contested: Set<(Int, Int)> = Set(),
  tallies: List<Tally> = [],
  pub day_totals: List<Text> = [],  // "order day cents", for each day that earns anything
  pub verdicts: List<Text> = [],    // All that's said of each visit.
}

pub fn World.reckon(self) -> Reckoning {
  var books = Reckoning {}
  @count_minutes(edit books)
  for index in 0..@orders.size { @pay_order(index, edit books) }
  for index, visit in @visits { books.verdicts.push(visit.verdict(books.tallies[index])) }
  books
}

fn World.count_minutes(self, edit books: Reckoning) {
  var whereabouts = Map<(Int, Int), List<Int>>()
  for index, visit in @visits {
    var tally = Tally {}, lost_by_day = Map<Int, Int>(), days_elsewhere = Set<Int>()
    for minute in visit.start..visit.end {
      day = minute.floor_div(1440)
      if @refusal(visit, day) is some(reason) {
        tally.adjust(reason, -1)
        continue
      }

      edit claimed_by = whereabouts.get_or_insert((visit.worker, minute), [])
      if claimed_by.is_empty() {
        counted = Counted { visit: index, worker: visit.worker, minute }
        books.counted.get_or_insert((visit.order, day), []).push(counted)
      } else {
        lost_by_day.increment(day)
      }

      if claimed_by.any(other => other != visit.order) { days_elsewhere.add(day) }
      claimed_by.push(visit.order)
    }

    for day, lost in lost_by_day {
      tally.adjust(if days_elsewhere.has(day) { "overlap" } else { "duplicate" }, -lost)
    }

    for day in days_elsewhere { books.contested.add((visit.order, day)) }
    books.tallies.push(tally)
  }
}

fn World.pay_order(self, index: Int, edit books: Reckoning) {
  order = @orders[index]
  firm = @firms[order.firm]
  var left = 0, amount = (0, 0)
  for day in 0..28 {
    if day % 7 == 0 {
      left = min(left, amount.1)
      amount = order.amounts.get(day / 7) else amount
      left = min(left, amount.1)
      if [0, 1, 2, 3, 4, 5, 6].any(later => order.is_due(day + later)) { left += amount.0 }
    }

    minutes = in_paying_order(books.counted.get((index, day)) else continue)
    var rounded = 0, paid = 0
    for at, minute in minutes {
      var now_rounded = firm.rounded(at + 1)
      if books.contested.has((index, day)) { now_rounded = min(now_rounded, at + 1) }
      now_paid = min(now_rounded, left)

      edit tally = books.tallies[minute.visit]
      tally.adjust("rounding", now_rounded - rounded - 1)
      tally.adjust("weekly_limit", (now_paid - paid) - (now_rounded - rounded))
      tally.paid += now_paid - paid
      tally.cents += firm.cents(now_paid) - firm.cents(paid)
      rounded = now_rounded
      paid = now_paid
    }

    left -= paid
    if paid > 0 { books.day_totals.push("{index} {day} {firm.cents(paid)}") }
  }
}

// Whoever has the earliest minute that's still waiting is paid for all of theirs.
fn in_paying_order(minutes: [Counted]) -> List<Counted> {
  var waiting = minutes.sorted_by(each => (each.minute, each.worker)), queue = List<Counted>()
  while waiting.size > 0 {
    worker = waiting[0].worker
    queue.append(waiting.filter(each => each.worker == worker))
    waiting.retain(each => each.worker != worker)
  }

  queue
}

// In the order that a verdict lists them, which also breaks a tie for the main one.
const reasons: List<Text> = [
  "unknown_order", "not_ordered", "paused", "no_contract", "worker_not_enrolled", "overlap",
  "duplicate", "rounding", "weekly_limit",
]

fn Visit.verdict(self, tally: Tally) -> Text {
  var adjustments = "", main = "as_ordered", worst = 0
  is_short = tally.paid < @end - @start
  for reason in reasons {
    minutes = tally.changes.get(reason) else 0
    if minutes != 0 { adjustments.add(", {reason} {minutes}") }
    if is_short and minutes < worst {
      main = reason
      worst = minutes
    }
  }

  paid = if not is_short { "fully" } else if tally.paid > 0 { "partly" } else { "not_at_all" }
  "{@reference}: {dollars(tally.cents)} {paid} {main}, {tally.paid} of {@end - @start}{adjustments}"
}

pub fn dollars(cents: Int) -> Text { "{cents / 100}.{(cents % 100).zero_pad(2)}" }

fn Order.is_due(self, day: Int) -> Bool {
  day <= @last_day and not (@pause is some(days) and days.has(day))
}

fn World.refusal(self, visit: Visit, day: Int) -> Text? {
  order = @orders[visit.order]
  firm = @firms[order.firm]
  if day > order.last_day { return "not_ordered" }
  if not order.is_due(day) { return "paused" }
  if not firm.contract.has(day) { return "no_contract" }
  if not firm.rosters[visit.worker].has(day) { return "worker_not_enrolled" }
  none
}

fn Firm.cents(self, minutes: Int) -> Int { (minutes * @cents_an_hour + 30) / 60 }

fn Firm.rounded(self, minutes: Int) -> Int {
  extra = minutes % 15
  goes_up = (@rounding == "up" and extra > 0) or (@rounding == "nearest" and extra >= 8)
  minutes - extra + if goes_up { 15 } else { 0 }
}
