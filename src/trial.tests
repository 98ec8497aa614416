// Makes the same random changes to the server and to the model, which also says whether each should
// be accepted.
import json
import random
import ./model { Alert, Amount, Batch, Contract, Days, Order, Pause, Price, Visit, World }
import ./replies
import ./rules/samples { day }
import ./rules/tariff { Usd }
import ./scene { Line, Provider, add, admin, change, time_of }

table Step     | weight: Int {
  batch        | 12
  void         | 3
  alert        | 5
  outcome      | 4
  pause        | 3
  new_order    | 1
  amount       | 2
  start        | 2
  end          | 1
  transfer     | 3
  new_contract | 2
  contract     | 4
  roster       | 3
  unenroll     | 1
  empty_batch  | 2
  wait         | 2
}

const services: List<Text> = ["housekeeping", "meals"]

// There are two firms, two residents and three workers, all numbered from 1.
pub type Trial {
  pub world: World = World {},
  providers: List<Provider>,
  lines_sent: Int = 0,
  steps_taken: Int = 0,
  accepted: Set<Step> = Set(),
  dice: random.Rng,
}

pub fn Trial.new(seed: u64) -> Trial {
  providers = ["Acme", "Bright"].map(name => scene.add_provider(name))
  for name in ["Ada", "Ben"] { _ = scene.add_resident(name) }

  var run = Trial { providers, dice: random.new(seed) }
  for firm in 1..=2 {
    for worker in 1..=2 { run.enroll(firm, worker, Days { first: -30, last: none }) }

    // Each contract gives way to another at some time in the month.
    for service in services {
      renewal = run.dice.below(28)
      expect run.add_contract(firm, service, Days { first: -30, last: renewal - 1 })
      expect run.add_contract(firm, service, Days { first: renewal, last: none })
    }
  }

  for (resident, firm, service) in [
    (1, 1, "housekeeping"),
    (1, 1, "meals"),
    (2, 2, "housekeeping"),
  ] {
    expect run.place_order(resident, firm, service, Days { first: 0, last: none })
  }

  run.accepted = Set.of([:new_contract, :new_order, :roster])
  run
}

// A history goes on until the server has accepted every kind of change.
pub fn Trial.is_over(self) -> Bool { @steps_taken >= 85 and @accepted.size == Step.all.size }

pub fn Trial.take_step(edit self) {
  @make_change(@pick(Step.all.flat_map(kind => List.filled(kind.weight, kind))))
}

// Mostly alerts, so that several fall in one week, or on one order within 28 days.
pub fn Trial.take_alert_step(edit self) {
  others: List<Step> = [:pause, :start, :end, :transfer, :new_order]
  @make_change(if @one_in(8) { @pick(others) } else if @one_in(2) { :alert } else { :outcome })
}

// Knocks at a door that's claimed for, or decides an alert, so that many visits meet a locked one.
pub fn Trial.take_door_step(edit self) {
  if @world.visits.is_empty() or @one_in(8) { return @make_change(:batch) }
  if @one_in(2) { return @make_change(:outcome) }
  visit = @pick(@world.visits)
  _ = @send_alert(visit.order, @pick([visit.start, visit.end]).floor_div(1440), "no_answer")
}

// Gives a new resident an order of a few days, and perhaps a pause. The next batches may visit her.
pub fn Trial.add_short_order(edit self) {
  resident = scene.add_resident("Cy")
  expect @place_order(resident, 1 + @dice.below(2), @pick(services), @a_few_days())
  if @one_in(3) { @change_pause(resident) }
}

fn Trial.make_change(edit self, step: Step) {
  (firm, resident, service) = (1 + @dice.below(2), 1 + @dice.below(2), @pick(services))
  order = @pick(@world.orders.keys())
  days = @most_of_the_month()

  var is_accepted = true
  match step {
    :batch => @file_batch(firm)
    :void => is_accepted = @void_claim()
    :alert => is_accepted = @raise_alert(order)
    :outcome => is_accepted = @decide_alert()
    :pause => @change_pause(resident)
    :new_order => is_accepted = @place_order(resident, firm, service, days)
    :amount => is_accepted = @change_amount(order)
    :start => is_accepted =
      @move_order(order, "start", Days { ..@world.orders[order].days, first: days.first })
    :end =>
      is_accepted = @move_order(order, "end", Days { ..@world.orders[order].days, last: days.last })
    :transfer => is_accepted = @transfer(order)
    :new_contract => is_accepted = @add_contract(firm, service, @a_few_days())
    :contract => is_accepted = @change_contract()
    :empty_batch => @file_empty_batch(firm)
    :wait => @wait()
    :unenroll => is_accepted = @remove_period(firm, 1 + @dice.below(3))
    :roster => @enroll(firm, 1 + @dice.below(3), if @one_in(2) { @a_few_days() } else { days })
  }

  @steps_taken += 1
  if is_accepted { @accepted.add(step) }
}

// ## Drawing values

fn Trial.pick<T: Copy>(edit self, choices: [T]) -> T { choices[@dice.below(choices.size)] }
fn Trial.one_in(edit self, count: Int) -> Bool { @dice.below(count) == 0 }

fn Trial.most_of_the_month(edit self) -> Days {
  Days { first: @dice.below(24) - 10, last: if @one_in(4) { none } else { 14 + @dice.below(20) } }
}

fn Trial.a_few_days(edit self) -> Days {
  first = @dice.below(24)
  Days { first, last: if @one_in(12) { none } else { first + @pick([0, 1, 3, 6, 13]) } }
}

fn Trial.new_amount(edit self) -> Amount {
  Amount { weekly: 1 + @dice.below(240), carry: 100 * @dice.below(4) }
}

fn Trial.new_price(edit self) -> Price {
  Price {
    cents_an_hour: 2000 + @dice.below(100),
    rounding: @pick(["up", "down", "nearest"]),
    step: @pick([1, 2, 7, 15, 30, 60]),
    minimum: @pick([0, 0, 20, 45, 90, 240]),
  }
}

// Visits crowd around a few midnights, so that they often overlap, start together, and cross days
// and weeks.
fn Trial.new_visit(edit self, firm: Int) -> Visit {
  @lines_sent += 1
  orders = @world.orders.keys()
  own = orders.filter(id => @world.orders[id].firm == firm)
  offset = if @one_in(2) { @dice.below(160) } else { @pick([0, 100]) }
  start = @pick([0, 3, 7, 14, 17, 24]) * 1440 - 100 + offset
  Visit {
    reference: "line {@lines_sent}",
    batch: @world.batches.size,
    firm,
    order: if own.is_empty() or @one_in(10) { @pick(orders) } else { @pick(own) },
    worker: @pick([1, 1, 1, 2, 2, 3]),
    start,
    end: start + 1 + @dice.below(100),
  }
}

// ## Making changes

fn dated(days: Days) -> json.Writer {
  json.object().put("starts_on", day(days.first)).put("ends_on", days.last.map(last => day(last)))
}

fn Trial.file_batch(edit self, firm: Int) {
  var lines = List<Line>(), withdraws = List<Text>(), replaces: Text? = none
  own = @world.visits.filter(visit => visit.firm == firm)
  if own.size > 0 and @one_in(2) {
    original = @pick(own).reference
    @world.visits.retain(visit => visit.reference != original)
    if @one_in(3) { withdraws.push(original) } else { replaces = original }
  }

  for _ in 0..=@dice.below(6) {
    visit = @new_visit(firm)
    lines.push(Line {
      reference: visit.reference,
      order_id: visit.order,
      worker: "W{visit.worker}",
      starts_at: time_of(visit.start),
      ends_at: time_of(visit.end),
      replaces,
    })

    @world.visits.push(visit)
  }

  @providers[firm - 1].file(lines, withdraws)
  @world.batches.push(Batch { firm, month: 2, sent_on: @world.today })
}

// It may pick a line that no longer stands. The model just forgets one that's voided.
fn Trial.void_claim(edit self) -> Bool {
  if @lines_sent == 0 { return false }
  number = 1 + @dice.below(@lines_sent)
  id = admin().get("/claims?reference=line%20{number}").int_at("items.0.id")
  is_valid = @world.visits.any(visit => visit.reference == "line {number}")
  expect admin().post("/claims/{id}/void", `{"reason":"false"}`).status()
    == if is_valid { 204 } else { 409 }
  @world.visits.retain(visit => visit.reference != "line {number}")
  is_valid
}

// Half are aimed at a day that has been claimed, and the rest at any that's near today.
fn Trial.raise_alert(edit self, take order: Int) -> Bool {
  var offset = @world.today + 1 - @dice.below(32)
  if not @world.visits.is_empty() and @one_in(2) {
    visit = @pick(@world.visits)
    order = visit.order
    offset = @pick([visit.start, visit.end]).floor_div(1440)
  }

  @send_alert(order, offset, @pick(["no_show", "no_show", "no_answer"]))
}

fn Trial.send_alert(edit self, order: Int, offset: Int, kind: Str) -> Bool {
  firm = if @one_in(4) { some(1 + @dice.below(2)) } else { none }
  client = if firm is some(id) { @providers[id - 1].client } else { admin() }
  status = if firm is not none and kind == "no_show" {
    403
  } else if offset > @world.today {
    400
  } else if firm is some(id) and id != @world.orders[order].firm {
    404
  } else if not @world.is_due(@world.orders[order], offset)
      or @world.alerts.any(
        (_, each) => each.order == order and each.day == offset and each.kind == kind
      ) {
    409
  } else {
    201
  }

  reply = scene.raise(client, order, kind, "{day(offset)}")
  expect reply.status() == status
  if status != 201 { return false }
  @world.alerts[reply.int_at("id")] = Alert { order, day: offset, kind, state: "open" }
  true
}

fn Trial.decide_alert(edit self) -> Bool {
  if @world.alerts.is_empty() { return false }
  (id, state) = (@pick(@world.alerts.keys()), @pick(["upheld", "dismissed"]))
  scene.decide(id, state)
  @world.alerts[id].state = state
  true
}

fn Trial.file_empty_batch(edit self, firm: Int) {
  month = @world.this_month() - @dice.below(3)
  body = json.object().put("month", "2027-0{month}").put("lines", List<Line>()).finish()
  _ = add(@providers[firm - 1].client, "/batches", body)
  @world.batches.push(Batch { firm, month, sent_on: @world.today })
}

// These lie either side of the months' ends and the days that claims are due, from March until
// February has left the reports.
const turning_points = [42, 43, 58, 59, 73, 74, 89, 104, 120, 135]

pub fn Trial.wait(edit self) {
  ahead = turning_points.filter(each => each > @world.today)
  if ahead.is_empty() { return }
  next = @pick(ahead.first_items(3))
  scene.skip_days(next - @world.today)
  @world.today = next
}

fn Trial.change_pause(edit self, resident: Int) {
  service = if @one_in(3) { none } else { some(@pick(services)) }
  pause = Pause { resident, service, days: @a_few_days() }
  body = dated(pause.days).put("service", service).put("reason", "away").finish()
  own = @world.pauses.keys().filter(id => @world.pauses[id].resident == resident)
  if own.is_empty() or @one_in(3) {
    @world.pauses[add(admin(), "/residents/{resident}/pauses", body)] = pause
    return
  }

  id = @pick(own)
  if @one_in(2) {
    change("/pauses/{id}", body)
    @world.pauses[id] = pause
  } else {
    expect admin().delete("/pauses/{id}").status() == 204
    _ = @world.pauses.swap_remove(id)
  }
}

fn Trial.place_order(edit self, resident: Int, firm: Int, service: Str, days: Days) -> Bool {
  amount = @new_amount()
  order = Order {
    resident,
    firm,
    service,
    days,
    amounts: Map.of_pairs([(days.weeks().first, amount)]),
  }

  body = dated(days)
    .put("resident_id", resident)
    .put("provider_id", firm)
    .put("service", service)
    .put("weekly_minutes", amount.weekly)
    .put("carry_limit_minutes", amount.carry)
    .finish()
  reply = admin().post("/orders", body)
  is_valid =
    @world.price_of(order, days.first) is not none and @world.has_room_for_order(order, none)
  expect reply.status() == if is_valid { 201 } else { 409 }
  if is_valid { @world.orders[reply.int_at("id")] = order }
  is_valid
}

fn Trial.change_amount(edit self, id: Int) -> Bool {
  (week, amount) = (@dice.below(5) - 1, @new_amount())
  body = json.object()
    .put("monday", day(week * 7))
    .put("weekly_minutes", amount.weekly)
    .put("carry_limit_minutes", amount.carry)
    .finish()
  is_valid = @world.orders[id].days.weeks().has(week)
  expect admin().put("/orders/{id}/amounts", body).status() == if is_valid { 204 } else { 409 }
  if is_valid { @world.orders[id].amounts[week] = amount }
  is_valid
}

// `edge` is the one that moves, "start" or "end".
fn Trial.move_order(edit self, id: Int, edge: Str, days: Days) -> Bool {
  var order = Order { ..@world.orders[id], days }
  date = if edge == "start" { some(days.first) } else { days.last }
  body = "\{\"{edge}s_on\":{json.encode(date.map(offset => day(offset)))}}"
  status = if not days.has(days.first) {
    400
  } else if @world.has_room_for_order(order, id) {
    204
  } else {
    409
  }

  expect admin().put("/orders/{id}/{edge}", body).status() == status
  if status != 204 { return false }

  // The first amount reaches back to an earlier start.
  if order.amounts.keys().min() is some(week) and days.weeks().first < week {
    order.amounts[days.weeks().first] = order.amount_in(week)
  }

  @world.orders[id] = order
  true
}

fn Trial.transfer(edit self, id: Int) -> Bool {
  week = if @one_in(3) { @world.today / 7 + @pick([1, 4, 5, 6, 52]) } else { @dice.below(5) }
  order = @world.orders[id]
  var successor = Order {
    ..order,
    firm: 3 - order.firm,
    days: Days { ..order.days, first: week * 7 },
  }

  successor.amounts[week] = order.amount_in(week)
  successor.amounts.retain((from, _) => from >= week)

  body = json.object().put("provider_id", successor.firm).put("monday", day(week * 7)).finish()
  reply = admin().post("/orders/{id}/transfer", body)
  is_valid = order.days.has(week * 7 - 1)
    and order.days.has(week * 7)
    and @world.price_of(successor, week * 7) is not none
  expect reply.status() == if is_valid { 201 } else { 409 }
  if is_valid {
    @world.orders[id].days.last = week * 7 - 1
    @world.orders[reply.int_at("id")] = successor
    expect replies.order_shown(reply.int_at("id")) == successor
  }

  is_valid
}

fn terms_of(contract: Contract) -> Text {
  dated(contract.days)
    .put("service", contract.service)
    .put("hourly_rate", Usd.units(contract.price.cents_an_hour))
    .put("rounding", contract.price.rounding)
    .put("step_minutes", contract.price.step)
    .put("minimum_minutes", contract.price.minimum)
    .finish()
}

fn Trial.add_contract(edit self, firm: Int, service: Str, days: Days) -> Bool {
  contract = Contract { firm, service, days, price: @new_price() }
  reply = admin().post("/providers/{firm}/contracts", terms_of(contract))
  is_valid = @world.has_room_for_contract(contract, none)
  expect reply.status() == if is_valid { 201 } else { 409 }
  if is_valid { @world.contracts[reply.int_at("id")] = contract }
  is_valid
}

// It's usually one term alone, since a second would have the claims settled again anyway.
fn Trial.change_contract(edit self) -> Bool {
  id = @pick(@world.contracts.keys())
  var contract = copy @world.contracts[id]
  price = @new_price()
  for _ in 0..@pick([1, 1, 1, 3]) {
    match @dice.below(6) {
      0 => contract.price.cents_an_hour = price.cents_an_hour
      1 => contract.price.rounding = price.rounding
      2 => contract.price.step = price.step
      3 => contract.price.minimum = price.minimum
      4 => contract.days.first = min(@dice.below(28), contract.days.last else 28)
      else => contract.days.last = max(@dice.below(40), contract.days.first)
    }
  }

  is_valid = @world.has_room_for_contract(contract, id)
  expect admin().put("/contracts/{id}", terms_of(contract)).status()
    == if is_valid { 204 } else { 409 }
  if is_valid { @world.contracts[id] = contract }
  is_valid
}

fn Trial.enroll(edit self, firm: Int, worker: Int, days: Days) {
  edit periods = @world.rosters.get_or_insert((firm, worker), [])
  periods.retain(period => not period.meets(days))
  periods.push(days)
  change("/providers/{firm}/workers/W{worker}", dated(days).put("name", "Wanda").finish())
}

fn Trial.remove_period(edit self, firm: Int, worker: Int) -> Bool {
  starts = @world.rosters.get_or_insert((firm, worker), []).map(period => period.first)
  first = if starts.is_empty() or @one_in(5) { @dice.below(28) } else { @pick(starts) }
  reply = admin().delete("/providers/{firm}/workers/W{worker}/periods/{day(first)}")
  expect reply.status() == if starts.has(first) { 204 } else { 404 }
  @world.rosters[(firm, worker)].retain(period => period.first != first)
  starts.has(first)
}
