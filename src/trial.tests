// Makes the same random changes to the server and to the model, which also says whether each should
// be accepted.
import json
import ./draws { Change, Draws, Step }
import ./model { Alert, Amount, Batch, Contract, Days, Order, Pause, Visit, World }
import ./replies
import ./rules/samples { day }
import ./rules/tariff { Usd }
import ./scene { Line, Provider, add, admin, change, time_of }

pub type Trial {
  pub world: World = World {},
  providers: List<Provider>,
  steps_taken: Int = 0,
  accepted: Set<Step> = Set(),
  draws: Draws,
}

pub fn Trial.new(seed: u64) -> Trial {
  providers = ["Acme", "Bright"].map(name => scene.add_provider(name))
  for name in ["Ada", "Ben"] { _ = scene.add_resident(name) }

  var run = Trial { providers, draws: Draws(seed) }
  opening = run.draws.opening()
  for each in opening { expect run.make(each) }
  run.accepted = Set.of([:new_contract, :new_order, :roster])
  run
}

// A history goes on until the server has accepted every kind of change.
pub fn Trial.is_over(self) -> Bool { @steps_taken >= 85 and @accepted.size == Step.all.size }

pub fn Trial.take_step(edit self) { @try_step(@draws.step()) }

// Mostly alerts, so that several fall in one week, or on one order within 28 days.
pub fn Trial.take_alert_step(edit self) {
  others: List<Step> = [:pause, :start, :end, :transfer, :new_order]
  if @draws.one_in(8) { return @try_step(@draws.pick(others)) }
  @try_step(if @draws.one_in(2) { :alert } else { :outcome })
}

// Knocks at a door that's claimed for, or decides an alert, so that many visits meet a locked one.
pub fn Trial.take_door_step(edit self) {
  if @world.visits.is_empty() or @draws.one_in(8) { return @try_step(:batch) }
  if @draws.one_in(2) { return @try_step(:outcome) }
  _ = @make(@draws.unanswered_visit(@world))
}

// Gives a new resident an order of a few days, and perhaps a pause. The next batches may visit her.
pub fn Trial.add_short_order(edit self) {
  resident = scene.add_resident("Cy")
  expect @make(@draws.short_order(resident))
  if @draws.one_in(3) { expect @make(@draws.pause(@world, resident)) }
}

pub fn Trial.wait(edit self) { expect @make(@draws.wait(@world) else return) }

fn Trial.try_step(edit self, step: Step) {
  @steps_taken += 1
  if @make(@draws.change(@world, step) else return) { @accepted.add(step) }
}

// Returns whether it was accepted. The kinds that don't say are never refused.
fn Trial.make(edit self, wanted: Change) -> Bool {
  match wanted {
    :batch(firm, visits, replaces, withdraws) => @file_batch(firm, visits, replaces, withdraws)
    :empty_batch(firm, month) => @file_empty_batch(firm, month)
    :void(line_number) => return @void_claim(line_number)
    :alert(alert, from_firm) => return @raise_alert(alert, from_firm)
    :outcome(id, state) => @decide_alert(id, state)
    :new_pause(pause) => @add_pause(pause)
    :pause(id, pause) => @amend_pause(id, pause)
    :unpause(id) => @remove_pause(id)
    :new_order(order) => return @place_order(order)
    :amount(id, week, amount) => return @set_amount(id, week, amount)
    :start(id, first) => return @move_order(id, "start", Days { ..@world.orders[id].days, first })
    :end(id, last) => return @move_order(id, "end", Days { ..@world.orders[id].days, last })
    :transfer(id, week) => return @transfer(id, week)
    :new_contract(contract) => return @add_contract(contract)
    :contract(id, contract) => return @amend_contract(id, contract)
    :roster(firm, worker, days) => @enroll(firm, worker, days)
    :unenroll(firm, worker, first) => return @remove_period(firm, worker, first)
    :wait(until) => @wait_until(until)
  }

  true
}

// ## Each kind of change

fn dated(days: Days) -> json.Writer {
  json.object().put("starts_on", day(days.first)).put("ends_on", days.last.map(last => day(last)))
}

fn Trial.file_batch(edit self, firm: Int, visits: [Visit], replaces: Text?, withdraws: [Text]) {
  lines = visits.map(visit => Line {
    reference: visit.reference,
    order_id: visit.order,
    worker: "W{visit.worker}",
    starts_at: time_of(visit.start),
    ends_at: time_of(visit.end),
    replaces,
  })

  @providers[firm - 1].file(lines, withdraws)
  @world.visits.retain(visit => replaces != visit.reference and not withdraws.has(visit.reference))
  @world.visits.extend(visits)
  @world.batches.push(Batch { firm, month: 2, sent_on: @world.today })
}

// The model just forgets a line that's voided.
fn Trial.void_claim(edit self, number: Int) -> Bool {
  id = admin().get("/claims?reference=line%20{number}").int_at("items.0.id")
  is_valid = @world.visits.any(visit => visit.reference == "line {number}")
  expect admin().post("/claims/{id}/void", `{"reason":"false"}`).status()
    == if is_valid { 204 } else { 409 }
  @world.visits.retain(visit => visit.reference != "line {number}")
  is_valid
}

fn Trial.raise_alert(edit self, alert: Alert, firm: Int?) -> Bool {
  (order, offset, kind) = (alert.order, alert.day, alert.kind)
  client = if firm is some(id) { @providers[id - 1].client } else { admin() }
  status = if firm is not none and kind == "no_show" {
    403
  } else if offset > @world.today {
    400
  } else if firm is some(id) and id != @world.orders[order].firm {
    404
  } else if not @world.is_due(@world.orders[order], offset)
      or @world.alerts.any(
        (_, each) => each.order == order and each.day == offset and each.kind == kind
      ) {
    409
  } else {
    201
  }

  reply = scene.raise(client, order, kind, "{day(offset)}")
  expect reply.status() == status
  if status != 201 { return false }
  @world.alerts[reply.int_at("id")] = alert
  true
}

fn Trial.decide_alert(edit self, id: Int, state: Str) {
  scene.decide(id, state)
  @world.alerts[id].state = state
}

fn Trial.file_empty_batch(edit self, firm: Int, month: Int) {
  body = json.object().put("month", "2027-0{month}").put("lines", List<Line>()).finish()
  _ = add(@providers[firm - 1].client, "/batches", body)
  @world.batches.push(Batch { firm, month, sent_on: @world.today })
}

fn Trial.wait_until(edit self, next: Int) {
  scene.skip_days(next - @world.today)
  @world.today = next
}

fn body_of(pause: Pause) -> Text {
  dated(pause.days).put("service", pause.service).put("reason", "away").finish()
}

fn Trial.add_pause(edit self, pause: Pause) {
  @world.pauses[add(admin(), "/residents/{pause.resident}/pauses", body_of(pause))] = pause
}

fn Trial.amend_pause(edit self, id: Int, pause: Pause) {
  change("/pauses/{id}", body_of(pause))
  @world.pauses[id] = pause
}

fn Trial.remove_pause(edit self, id: Int) {
  expect admin().delete("/pauses/{id}").status() == 204
  _ = @world.pauses.swap_remove(id)
}

fn Trial.place_order(edit self, order: Order) -> Bool {
  Order { resident, firm, service, days, .. } = order
  amount = order.amount_in(days.weeks().first)
  body = dated(days)
    .put("resident_id", resident)
    .put("provider_id", firm)
    .put("service", service)
    .put("weekly_minutes", amount.weekly)
    .put("carry_limit_minutes", amount.carry)
    .finish()
  reply = admin().post("/orders", body)
  is_valid =
    @world.price_of(order, days.first) is not none and @world.has_room_for_order(order, none)
  expect reply.status() == if is_valid { 201 } else { 409 }
  if is_valid { @world.orders[reply.int_at("id")] = order }
  is_valid
}

fn Trial.set_amount(edit self, id: Int, week: Int, amount: Amount) -> Bool {
  body = json.object()
    .put("monday", day(week * 7))
    .put("weekly_minutes", amount.weekly)
    .put("carry_limit_minutes", amount.carry)
    .finish()
  is_valid = @world.orders[id].days.weeks().has(week)
  expect admin().put("/orders/{id}/amounts", body).status() == if is_valid { 204 } else { 409 }
  if is_valid { @world.orders[id].amounts[week] = amount }
  is_valid
}

// `edge` is the one that moves, "start" or "end".
fn Trial.move_order(edit self, id: Int, edge: Str, days: Days) -> Bool {
  var order = Order { ..@world.orders[id], days }
  date = if edge == "start" { some(days.first) } else { days.last }
  body = "\{\"{edge}s_on\":{json.encode(date.map(offset => day(offset)))}}"
  status = if not days.has(days.first) {
    400
  } else if @world.has_room_for_order(order, id) {
    204
  } else {
    409
  }

  expect admin().put("/orders/{id}/{edge}", body).status() == status
  if status != 204 { return false }

  // The first amount reaches back to an earlier start.
  if order.amounts.keys().min() is some(week) and days.weeks().first < week {
    order.amounts[days.weeks().first] = order.amount_in(week)
  }

  @world.orders[id] = order
  true
}

fn Trial.transfer(edit self, id: Int, week: Int) -> Bool {
  order = @world.orders[id]
  var successor = Order {
    ..order,
    firm: 3 - order.firm,
    days: Days { ..order.days, first: week * 7 },
  }

  successor.amounts[week] = order.amount_in(week)
  successor.amounts.retain((from, _) => from >= week)

  body = json.object().put("provider_id", successor.firm).put("monday", day(week * 7)).finish()
  reply = admin().post("/orders/{id}/transfer", body)
  is_valid = order.days.has(week * 7 - 1)
    and order.days.has(week * 7)
    and @world.price_of(successor, week * 7) is not none
  expect reply.status() == if is_valid { 201 } else { 409 }
  if is_valid {
    @world.orders[id].days.last = week * 7 - 1
    @world.orders[reply.int_at("id")] = successor
    expect replies.order_shown(reply.int_at("id")) == successor
  }

  is_valid
}

fn terms_of(contract: Contract) -> Text {
  dated(contract.days)
    .put("service", contract.service)
    .put("hourly_rate", Usd.units(contract.price.cents_an_hour))
    .put("rounding", contract.price.rounding)
    .put("step_minutes", contract.price.step)
    .put("minimum_minutes", contract.price.minimum)
    .finish()
}

fn Trial.add_contract(edit self, contract: Contract) -> Bool {
  reply = admin().post("/providers/{contract.firm}/contracts", terms_of(contract))
  is_valid = @world.has_room_for_contract(contract, none)
  expect reply.status() == if is_valid { 201 } else { 409 }
  if is_valid { @world.contracts[reply.int_at("id")] = contract }
  is_valid
}

fn Trial.amend_contract(edit self, id: Int, contract: Contract) -> Bool {
  is_valid = @world.has_room_for_contract(contract, id)
  expect admin().put("/contracts/{id}", terms_of(contract)).status()
    == if is_valid { 204 } else { 409 }
  if is_valid { @world.contracts[id] = contract }
  is_valid
}

fn Trial.enroll(edit self, firm: Int, worker: Int, days: Days) {
  edit periods = @world.rosters.get_or_insert((firm, worker), [])
  periods.retain(period => not period.meets(days))
  periods.push(days)
  change("/providers/{firm}/workers/W{worker}", dated(days).put("name", "Wanda").finish())
}

fn Trial.remove_period(edit self, firm: Int, worker: Int, first: Int) -> Bool {
  starts = @world.rosters.get_or_insert((firm, worker), []).map(period => period.first)
  reply = admin().delete("/providers/{firm}/workers/W{worker}/periods/{day(first)}")
  expect reply.status() == if starts.has(first) { 204 } else { 404 }
  @world.rosters[(firm, worker)].retain(period => period.first != first)
  starts.has(first)
}
