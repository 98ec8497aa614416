// Makes the same random changes to the server and to the model.
import json
import random
import ./model { Days, Firm, Order, Visit, World }
import ./rules/samples { day }
import ./scene { Line, Provider, add, add_contractor, add_order, admin, change }

// On the server, the firms, contracts, orders and residents have their index plus one as their id.
pub type Trial {
  pub world: World,
  providers: List<Provider>,
  pause_ids: Map<Int, Int> = Map(),
  lines_sent: Int = 0,
  dice: random.Rng,
}

pub fn Trial.new(seed: u64) -> Trial {
  providers = ["Acme", "Bright"].map(name => add_contractor(name))
  all_month = Days { first: 0, last: 27 }
  firm = Firm {
    contract: all_month,
    cents_an_hour: 2400,
    rounding: "nearest",
    rosters: [all_month, all_month],
  }

  var world = World { firms: [firm, firm], orders: [] }
  for (index, carry) in [(0, 0), (0, 200), (1, 90)] {
    _ = add_order(providers[index], "Ada", carry)
    world.orders.push(Order {
      firm: index,
      last_day: 27,
      amounts: Map.of_pairs([(0, (120, carry))]),
    })
  }

  Trial { world, providers, dice: random.new(seed) }
}

pub fn Trial.take_step(edit self) {
  (firm, order) = (@dice.below(2), @dice.below(3))
  match @dice.below(12) {
    0 | 1 => @change_pause(order)
    2 => @change_amount(order)
    3 => @change_end(order)
    4 => @change_contract(firm)
    5 => @change_roster(firm)
    else => @file_batch(firm)
  }
}

fn Trial.file_batch(edit self, firm: Int) {
  var lines = List<Line>(), withdraws = List<Text>(), replaces: Text? = none
  own = @world.visits.filter(visit => @world.orders[visit.order].firm == firm)
  if own.size > 0 and @dice.below(2) == 0 {
    original = own[@dice.below(own.size)].reference
    @world.visits.retain(visit => visit.reference != original)
    if @dice.below(3) == 0 { withdraws.push(original) } else { replaces = original }
  }

  for _ in 0..=@dice.below(4) {
    visit = @new_visit(firm)
    lines.push(Line {
      reference: visit.reference,
      order_id: visit.order + 1,
      worker: "W{visit.worker + 1}",
      starts_at: time_of(visit.start),
      ends_at: time_of(visit.end),
      replaces,
    })

    @world.visits.push(visit)
  }

  @providers[firm].file(lines, withdraws)
}

fn time_of(minute: Int) -> Text { "{day(0).start_of_day() + 6h + 1m * minute}" }

// Visits crowd around a few midnights, so that they often overlap, and cross days and weeks.
fn Trial.new_visit(edit self, firm: Int) -> Visit {
  @lines_sent += 1
  start = [3, 7, 14, 17, 24][@dice.below(5)] * 1440 - 100 + @dice.below(160)
  Visit {
    reference: "line {@lines_sent}",
    order: if firm == 0 { @dice.below(2) } else { 2 },
    worker: @dice.below(2),
    start,
    end: start + 1 + @dice.below(100),
  }
}

fn dated(days: Days, rest: Str) -> Text {
  "\{\"starts_on\":\"{day(days.first)}\",\"ends_on\":\"{day(days.last)}\",{rest}}"
}

fn Trial.most_of_the_month(edit self) -> Days {
  Days { first: @dice.below(12) - 4, last: 14 + @dice.below(20) }
}

fn Trial.change_pause(edit self, order: Int) {
  first = @dice.below(24)
  days = Days { first, last: first + @dice.below(14) }
  body = dated(days, `"reason":"away"`)
  @world.orders[order].pause = days
  match @pause_ids.get(order) {
    none => @pause_ids[order] = add(admin(), "/residents/{order + 1}/pauses", body)
    some(id) if first % 2 == 0 => change("/pauses/{id}", body)
    some(id) => {
      expect admin().delete("/pauses/{id}").status() == 204
      _ = @pause_ids.swap_remove(order)
      @world.orders[order].pause = none
    }
  }
}

fn Trial.change_amount(edit self, order: Int) {
  (week, minutes, carry) = (@dice.below(4), 1 + @dice.below(200), 100 * @dice.below(4))
  has_ended = @world.orders[order].last_day < week * 7
  if not has_ended { @world.orders[order].amounts[week] = (minutes, carry) }
  body = json.object()
    .put("monday", day(week * 7))
    .put("weekly_minutes", minutes)
    .put("carry_limit_minutes", carry)
    .finish()
  status = admin().put("/orders/{order + 1}/amounts", body).status()
  expect status == if has_ended { 409 } else { 204 }
}

fn Trial.change_end(edit self, order: Int) {
  last_day = @most_of_the_month().last
  @world.orders[order].last_day = last_day
  change("/orders/{order + 1}/end", json.object().put("ends_on", day(last_day)).finish())
}

fn Trial.change_contract(edit self, index: Int) {
  days = @most_of_the_month()
  edit firm = @world.firms[index]
  firm.contract = days
  if @dice.below(2) == 0 {
    firm.cents_an_hour = 2000 + @dice.below(100)
    firm.rounding = ["up", "down", "nearest"][@dice.below(3)]
  }

  rate = model.dollars(firm.cents_an_hour)
  terms = scene.contract(firm.rounding, "{day(days.first)}", "{day(days.last)}")
  change("/contracts/{index + 1}", terms.replace(":24", ":{rate}"))
}

fn Trial.change_roster(edit self, firm: Int) {
  (worker, days) = (@dice.below(2), @most_of_the_month())
  @world.firms[firm].rosters[worker] = days
  change("/providers/{firm + 1}/workers/W{worker + 1}", dated(days, `"name":"Wanda"`))
}

// Everything that the server says of each standing claim, in the model's words.
pub fn verdicts_shown() -> List<Text> {
  page = json.parse(admin().get("/claims?limit=500").body)
  var lines = List<Text>()
  for line in page.at("items").items() {
    if line.at("state").text() != "standing" { continue }
    verdict = line.at("verdict")
    var shown = "{line.at("reference").text()}: {verdict.at("amount").json()} "
    shown.add("{verdict.at("paid").text()} {verdict.at("reason").text()}, ")
    shown.add("{verdict.at("paid_minutes").int()} of {verdict.at("claimed_minutes").int()}")
    for each in verdict.at("adjustments").items() {
      shown.add(", {each.at("reason").text()} {each.at("minutes").int()}")
    }

    lines.push(shown)
  }

  lines
}
