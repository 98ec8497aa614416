import keys
import server/scenarios
import ./december
import ./scene {
  add, add_contractor, add_order, add_provider, admin, change, contract, test_keys, visit,
  with_server,
}

with scenarios
with Keys, keys.KeyChecks = test_keys()

fn shown() -> scenarios.Reply { admin().get("/reports/takeovers") }

test "a failing order is offered to the most reliable providers, until it's transferred" {
  with_server(() => {
    firms = ["Acme", "Slack", "Untried", "Bright"].map(name => add_contractor(name))
    _ = add_provider("No Contract")
    (ada, _, cy) =
      (add_order(firms[0], "Ada"), add_order(firms[1], "Ben"), add_order(firms[3], "Cy"))
    firms[0].file([visit("a", ada, "02T09:00", 120)])
    firms[1].file([])
    firms[3].file(["01", "08", "15", "22"].map(day => visit(day, cy, "{day}T09:00", 120)))

    reply = shown()
    expect reply.int_at("items.size") == 2 and reply.int_at("items.1.order.order_id") == ada
    expect reply.text_at("items.1.reason") == "missing_visits"
    expect reply.int_at("items.1.candidates.size") == 3
    expect [0, 1, 2].map(i => reply.text_at("items.1.candidates.{i}.name"))
      == ["Bright", "Untried", "Slack"]

    _ = add(admin(), "/orders/{ada}/transfer", `{"provider_id":4,"monday":"2027-03-15"}`)
    expect shown().int_at("items.size") == 1
    expect firms[0].client.get("/reports/takeovers").status() == 403
  })
}

test "an order whose provider's contract is running out needs another provider" {
  with_server(() => {
    _ = add_order(add_contractor("Acme"), "Ada")
    expect shown().int_at("items.size") == 0
    change("/contracts/1", contract(ends_on: "2027-03-07"))
    expect shown().text_at("items.0.reason") == "no_contract"
  })
}

fn orders_shown() -> List<Int> {
  reply = shown()
  List.filled_by(reply.int_at("items.size"), at => reply.int_at("items.{at}.order.order_id"))
}

test "a failing order stays on the list until its transfer is at most 28 days away" {
  december.with_server(() => {
    (acme, best) = (december.add_contractor("Acme"), december.add_contractor("Best"))
    orders = ["2028-01-03", "2027-02-08", "2027-02-01"].map(monday => {
      id = december.add_order(acme, "Ada")
      transfer = json.object().put("provider_id", best.id).put("monday", monday).finish()
      _ = add(admin(), "/orders/{id}/transfer", transfer)
      id
    })

    expect orders_shown() == orders[..2]
    scenarios.move_clock(48h)
    expect orders_shown() == orders[..2]
    scenarios.move_clock(24h)
    expect orders_shown() == orders[..1]
  })
}
