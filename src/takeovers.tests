import keys
import server/scenarios
import ./scene {
  add, add_alert, add_contractor, add_order, add_provider, admin, change, contract, test_keys,
  visit, with_server, with_server_on,
}

with scenarios
with Keys, keys.KeyChecks = test_keys()

fn shown() -> scenarios.Reply { admin().get("/reports/takeovers") }

test "a failing order is offered to the most reliable providers, until it's transferred" {
  with_server(() => {
    firms = ["Acme", "Slack", "Untried", "Bright"].map(name => add_contractor(name))
    _ = add_provider("No Contract")
    (ada, _, cy) =
      (add_order(firms[0], "Ada"), add_order(firms[1], "Ben"), add_order(firms[3], "Cy"))
    firms[0].file([visit("a", ada, "2027-02-02T09:00", 120)])
    firms[1].file([])
    firms[3].file(["01", "08", "15", "22"].map(day => visit(day, cy, "2027-02-{day}T09:00", 120)))

    reply = shown()
    expect reply.int_at("items.size") == 2 and reply.int_at("items.1.order.order_id") == ada
    expect reply.text_at("items.1.reason") == "missing_visits"
    expect reply.int_at("items.1.candidates.size") == 3
    expect [0, 1, 2].map(i => reply.text_at("items.1.candidates.{i}.name"))
      == ["Bright", "Untried", "Slack"]

    _ = add(admin(), "/orders/{ada}/transfer", `{"provider_id":4,"monday":"2027-03-15"}`)
    expect shown().int_at("items.size") == 1
    expect firms[0].client.get("/reports/takeovers").status() == 403
  })
}

test "an order whose provider's contract is running out needs another provider" {
  with_server(() => {
    _ = add_order(add_contractor("Acme"), "Ada")
    expect shown().int_at("items.size") == 0
    change("/contracts/1", contract(ends_on: "2027-03-07"))
    expect shown().text_at("items.0.reason") == "no_contract"
  })
}

fn orders_shown() -> List<Int> {
  reply = shown()
  List.filled_by(reply.int_at("items.size"), at => reply.int_at("items.{at}.order.order_id"))
}

test "a failing order stays on the list until its transfer is at most 28 days away" {
  with_server_on("2027-01-08", () => {
    (acme, best) = (add_contractor("Acme"), add_contractor("Best"))
    orders = ["2028-01-03", "2027-02-08", "2027-02-01"].map(monday => {
      id = add_order(acme, "Ada", starts_on: "2026-09-07", weekly_minutes: 240)
      transfer = json.object().put("provider_id", best.id).put("monday", monday).finish()
      _ = add(admin(), "/orders/{id}/transfer", transfer)
      id
    })

    expect orders_shown() == orders[..2]
    scenarios.move_clock(48h)
    expect orders_shown() == orders[..2]
    scenarios.move_clock(24h)
    expect orders_shown() == orders[..1]
  })
}

test "three no-shows in 28 days list an order, counting those on its provider's earlier ones" {
  (renews_with_acme, is_renewal_placed_first) = (each(true, false), each(true, false))
  with_server_on("2027-01-08", () => {
    (acme, best) = (add_contractor("Acme"), add_contractor("Best"))
    ada = scene.add_resident("Ada")
    original = scene.order(acme, ada, starts_on: "2026-11-30", ends_on: "2026-12-27")
    renewal = scene.order(if renews_with_acme { acme } else { best }, ada, starts_on: "2026-12-28")
    for body in if is_renewal_placed_first { [renewal, original] } else { [original, renewal] } {
      _ = add(admin(), "/orders", body)
    }

    (first, second) = if is_renewal_placed_first { (2, 1) } else { (1, 2) }
    for day in ["2026-12-12", "2026-12-22"] { _ = add_alert(admin(), first, "no_show", day) }
    expect orders_shown().is_empty()
    _ = add_alert(admin(), second, "no_show", "2027-01-05")
    if renews_with_acme {
      expect orders_shown() == [second] and shown().text_at("items.0.reason") == "no_shows"
    } else {
      expect orders_shown().is_empty()
    }

    scenarios.move_clock(24h)
    expect orders_shown().is_empty()
  })
}

test "no-shows for another resident or service don't count, and a transfer ends the listing" {
  with_server_on("2027-01-08", () => {
    (acme, _) = (add_contractor("Acme"), add_contractor("Best"))
    ben = add_order(acme, "Ben", starts_on: "2026-11-30")
    _ = add(admin(), "/providers/1/contracts", contract(service: "meals"))
    meals = scene.order(acme, scene.add_resident("Ada"), service: "meals", starts_on: "2026-11-30")
    for order in [ben, add(admin(), "/orders", meals)] {
      _ = add_alert(admin(), order, "no_show", "2027-01-04")
    }

    ada = add(admin(), "/orders", scene.order(acme, 2, starts_on: "2026-12-07"))
    for day in ["2027-01-05", "2027-01-06"] { _ = add_alert(admin(), ada, "no_show", day) }
    expect orders_shown().is_empty()
    _ = add_alert(admin(), ada, "no_show", "2027-01-08")
    expect orders_shown() == [ada]

    _ = add(admin(), "/orders/{ada}/transfer", `{"provider_id":2,"monday":"2027-01-18"}`)
    expect orders_shown().is_empty()
  })
}

// Best's order is always listed, and has Acme as its candidate.
fn acmes_percent_met() -> Int { shown().int_at("items.0.candidates.0.percent_met") }

test "an upheld locked door takes its week off the provider's record, but not the resident's" {
  with_server_on("2027-01-08", () => {
    (acme, best) = (add_contractor("Acme"), add_contractor("Best"))
    ada = add_order(acme, "Ada", starts_on: "2026-11-30")
    ben = add_order(best, "Ben", starts_on: "2026-09-07", weekly_minutes: 240)
    acme.file([visit("a", ada, "2026-12-02T09:00", 120)])
    expect orders_shown() == [ben, ada] and acmes_percent_met() == 25

    id = add_alert(acme.client, ada, "no_answer", "2026-12-09")
    expect orders_shown() == [ben, ada] and acmes_percent_met() == 25

    scene.decide(id, "upheld")
    expect orders_shown() == [ben] and acmes_percent_met() == 33
    expect admin().get("/reports/missed-visits").json_at("items.1.missed_weeks")
      == `["2026-12-07","2026-12-14","2026-12-21"]`

    _ = add_alert(admin(), ada, "no_show", "2026-12-10")
    expect orders_shown() == [ben, ada] and acmes_percent_met() == 25
    expect shown().text_at("items.1.reason") == "missing_visits"
  })
}

test "the last four judged weeks reach back past one that's skipped" {
  with_server_on("2027-01-08", () => {
    acme = add_contractor("Acme")
    ada = add_order(acme, "Ada", starts_on: "2026-09-07")
    acme.file([visit("a", ada, "2026-12-02T09:00", 120)])
    scene.decide(add_alert(acme.client, ada, "no_answer", "2026-12-09"), "upheld")
    expect orders_shown() == [ada]
  })
}

test "of six untried providers, the five cheapest are offered, cheapest first" {
  with_server_on("2027-01-08", () => {
    acme = add_contractor("Acme", service: "errands")
    ada = add_order(acme, "Ada", service: "errands", starts_on: "2026-11-30")
    acme.file([])
    rates: List<Usd> = [27, 22, 26, 21, 25, 23]
    for rate in rates {
      firm = add_provider("Firm at {rate}")
      _ = add(admin(), "/providers/{firm.id}/contracts", contract("errands", hourly_rate: rate))
    }

    reply = shown()
    expect orders_shown() == [ada] and reply.text_at("items.0.reason") == "missing_visits"
    expect reply.int_at("items.0.candidates.size") == 5
    expect List.filled_by(5, at => reply.json_at("items.0.candidates.{at}.hourly_rate"))
      == ["21.00", "22.00", "23.00", "25.00", "26.00"]
    expect not reply.contains("percent_met")
  })
}
