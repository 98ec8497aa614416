// Draws random changes that suit a model's world. It never calls the server. There are two firms,
// two residents and three workers, all numbered from 1.
import random
import ./model { Alert, Amount, Contract, Days, Order, Pause, Price, Visit, World }

// What someone asks for, which the server may well refuse.
pub type Change =
  | batch(firm: Int, visits: List<Visit>, replaces: Text?, withdraws: List<Text>)
  | empty_batch(firm: Int, month: Int)
  | void(line_number: Int)
  | alert(alert: Alert, from_firm: Int?)
  | outcome(id: Int, state: Text)
  | new_pause(Pause)
  | pause(id: Int, pause: Pause)
  | unpause(id: Int)
  | new_order(Order)
  | amount(id: Int, week: Int, amount: Amount)
  | start(id: Int, first: Int)
  | end(id: Int, last: Int?)
  | transfer(id: Int, week: Int)
  | new_contract(Contract)
  | contract(id: Int, contract: Contract)
  | roster(firm: Int, worker: Int, days: Days)
  | unenroll(firm: Int, worker: Int, first: Int)
  | wait(until: Int)

// The kinds of change, and how often each is drawn.
pub table Step | weight: Int {
  batch        | 12
  void         | 3
  alert        | 5
  outcome      | 4
  pause        | 3
  new_order    | 1
  amount       | 2
  start        | 2
  end          | 1
  transfer     | 3
  new_contract | 2
  contract     | 4
  roster       | 3
  unenroll     | 1
  empty_batch  | 2
  wait         | 2
}

const services: List<Text> = ["housekeeping", "meals"]

pub type Draws { dice: random.Rng, lines_drawn: Int = 0 }

pub fn Draws.new(seed: u64) -> Draws { Draws { dice: random.new(seed) } }

// The rosters, contracts and orders that a history begins with.
pub fn Draws.opening(edit self) -> List<Change> {
  var changes = List<Change>()
  for firm in 1..=2 {
    for worker in 1..=2 {
      changes.push(:roster(firm, worker, Days { first: -30, last: none }))
    }

    // Each contract gives way to another at some time in the month.
    for service in services {
      renewal = @dice.below(28)
      changes.push(@new_contract(firm, service, Days { first: -30, last: renewal - 1 }))
      changes.push(@new_contract(firm, service, Days { first: renewal, last: none }))
    }
  }

  for (resident, firm, service) in [
    (1, 1, "housekeeping"),
    (1, 1, "meals"),
    (2, 2, "housekeeping"),
  ] {
    changes.push(@new_order(resident, firm, service, Days { first: 0, last: none }))
  }

  changes
}

pub fn Draws.step(edit self) -> Step {
  @pick(Step.all.flat_map(kind => List.filled(kind.weight, kind)))
}

// Returns none if the world has nothing for that kind of change to act on.
pub fn Draws.change(edit self, world: World, step: Step) -> Change? {
  (firm, resident, service) = (1 + @dice.below(2), 1 + @dice.below(2), @pick(services))
  order = @pick(world.orders.keys())
  days = @most_of_the_month()
  match step {
    :batch => @batch(world, firm)
    :void => @void()
    :alert => @alert(world, order)
    :outcome => @outcome(world)
    :pause => @pause(world, resident)
    :new_order => @new_order(resident, firm, service, days)
    :amount => Change.amount(order, @dice.below(5) - 1, @amount())
    :start => Change.start(order, days.first)
    :end => Change.end(order, days.last)
    :transfer => @transfer(world, order)
    :new_contract => @new_contract(firm, service, @a_few_days())
    :contract => @amended_contract(world)
    :empty_batch => Change.empty_batch(firm, world.this_month() - @dice.below(3))
    :wait => @wait(world)
    :unenroll => @unenrollment(world, firm)
    :roster => @enrollment(firm, days)
  }
}

// ## Values

pub fn Draws.pick<T: Copy>(edit self, choices: [T]) -> T { choices[@dice.below(choices.size)] }
pub fn Draws.one_in(edit self, count: Int) -> Bool { @dice.below(count) == 0 }

fn Draws.most_of_the_month(edit self) -> Days {
  Days { first: @dice.below(24) - 10, last: if @one_in(4) { none } else { 14 + @dice.below(20) } }
}

fn Draws.a_few_days(edit self) -> Days {
  first = @dice.below(24)
  Days { first, last: if @one_in(12) { none } else { first + @pick([0, 1, 3, 6, 13]) } }
}

fn Draws.amount(edit self) -> Amount {
  Amount { weekly: 1 + @dice.below(240), carry: 100 * @dice.below(4) }
}

fn Draws.price(edit self) -> Price {
  Price {
    cents_an_hour: 2000 + @dice.below(100),
    rounding: @pick(["up", "down", "nearest"]),
    step: @pick([1, 2, 7, 15, 30, 60]),
    minimum: @pick([0, 0, 20, 45, 90, 240]),
  }
}

// Visits crowd around a few midnights, so that they often overlap, start together, and cross days
// and weeks.
fn Draws.visit(edit self, world: World, firm: Int) -> Visit {
  @lines_drawn += 1
  orders = world.orders.keys()
  own = orders.filter(id => world.orders[id].firm == firm)
  offset = if @one_in(2) { @dice.below(160) } else { @pick([0, 100]) }
  start = @pick([0, 3, 7, 14, 17, 24]) * 1440 - 100 + offset
  Visit {
    reference: "line {@lines_drawn}",
    batch: world.batches.size,
    firm,
    order: if own.is_empty() or @one_in(10) { @pick(orders) } else { @pick(own) },
    worker: @pick([1, 1, 1, 2, 2, 3]),
    start,
    end: start + 1 + @dice.below(100),
  }
}

// An order and one of the days that have been claimed on it.
fn Draws.claimed_day(edit self, world: World) -> (Int, Int) {
  visit = @pick(world.visits)
  (visit.order, @pick([visit.start, visit.end]).floor_div(1440))
}

// ## Changes

fn Draws.batch(edit self, world: World, firm: Int) -> Change {
  var visits = List<Visit>(), withdraws = List<Text>(), replaces: Text? = none
  own = world.visits.filter(visit => visit.firm == firm)
  if own.size > 0 and @one_in(2) {
    original = @pick(own).reference
    if @one_in(3) { withdraws.push(original) } else { replaces = original }
  }

  for _ in 0..=@dice.below(6) { visits.push(@visit(world, firm)) }
  :batch(firm, visits, replaces, withdraws)
}

// It may pick a line that no longer stands.
fn Draws.void(edit self) -> Change? {
  if @lines_drawn == 0 { return none }
  Change.void(1 + @dice.below(@lines_drawn))
}

// Half are aimed at a day that has been claimed, and the rest at any that's near today.
fn Draws.alert(edit self, world: World, order: Int) -> Change {
  var aim = (order, world.today + 1 - @dice.below(32))
  if not world.visits.is_empty() and @one_in(2) { aim = @claimed_day(world) }
  @from_anyone(aim.0, aim.1, @pick(["no_show", "no_show", "no_answer"]))
}

// The world has to have a visit.
pub fn Draws.unanswered_visit(edit self, world: World) -> Change {
  (order, day) = @claimed_day(world)
  @from_anyone(order, day, "no_answer")
}

fn Draws.from_anyone(edit self, order: Int, day: Int, kind: Str) -> Change {
  firm = if @one_in(4) { some(1 + @dice.below(2)) } else { none }
  :alert(Alert { order, day, kind, state: "open" }, firm)
}

fn Draws.outcome(edit self, world: World) -> Change? {
  if world.alerts.is_empty() { return none }
  Change.outcome(@pick(world.alerts.keys()), @pick(["upheld", "dismissed"]))
}

// Adds, amends or removes one of the resident's pauses.
pub fn Draws.pause(edit self, world: World, resident: Int) -> Change {
  service = if @one_in(3) { none } else { some(@pick(services)) }
  pause = Pause { resident, service, days: @a_few_days() }
  own = world.pauses.keys().filter(id => world.pauses[id].resident == resident)
  if own.is_empty() or @one_in(3) { return :new_pause(pause) }
  id = @pick(own)
  if @one_in(2) { :pause(id, pause) } else { :unpause(id) }
}

fn Draws.new_order(edit self, resident: Int, firm: Int, service: Str, days: Days) -> Change {
  amounts = Map.of_pairs([(days.weeks().first, @amount())])
  :new_order(Order { resident, firm, service, days, amounts })
}

pub fn Draws.short_order(edit self, resident: Int) -> Change {
  @new_order(resident, 1 + @dice.below(2), @pick(services), @a_few_days())
}

fn Draws.transfer(edit self, world: World, order: Int) -> Change {
  week = if @one_in(3) { world.today / 7 + @pick([1, 4, 5, 6, 52]) } else { @dice.below(5) }
  :transfer(order, week)
}

fn Draws.new_contract(edit self, firm: Int, service: Str, days: Days) -> Change {
  :new_contract(Contract { firm, service, days, price: @price() })
}

// It's usually one term alone, since a second would have the claims settled again anyway.
fn Draws.amended_contract(edit self, world: World) -> Change {
  id = @pick(world.contracts.keys())
  var contract = copy world.contracts[id]
  price = @price()
  for _ in 0..@pick([1, 1, 1, 3]) {
    match @dice.below(6) {
      0 => contract.price.cents_an_hour = price.cents_an_hour
      1 => contract.price.rounding = price.rounding
      2 => contract.price.step = price.step
      3 => contract.price.minimum = price.minimum
      4 => contract.days.first = min(@dice.below(28), contract.days.last else 28)
      else => contract.days.last = max(@dice.below(40), contract.days.first)
    }
  }

  :contract(id, contract)
}

fn Draws.enrollment(edit self, firm: Int, long_period: Days) -> Change {
  :roster(firm, 1 + @dice.below(3), if @one_in(2) { @a_few_days() } else { long_period })
}

fn Draws.unenrollment(edit self, world: World, firm: Int) -> Change {
  worker = 1 + @dice.below(3)
  starts = (world.rosters.get((firm, worker)) else []).map(period => period.first)
  :unenroll(
    firm,
    worker,
    if starts.is_empty() or @one_in(5) { @dice.below(28) } else { @pick(starts) },
  )
}

// These lie either side of the months' ends and the days that claims are due, from March until
// February has left the reports.
const turning_points = [42, 43, 58, 59, 73, 74, 89, 104, 120, 135]

// Returns none once the last of those has come.
pub fn Draws.wait(edit self, world: World) -> Change? {
  ahead = turning_points.filter(each => each > world.today)
  if ahead.is_empty() { return none }
  Change.wait(@pick(ahead.first_items(3)))
}
