// Tries every route, as every kind of caller. A new route needs a request in `set_up_provider`.
import json
import keys
import server/access_test { Customer }
import server/request_search
import server/scenarios
import server/test_db
import ./scene { add, add_contractor, add_order, admin, test_keys, visit, with_server }

with scenarios
with Keys, keys.KeyChecks = test_keys()

fn set_up_provider(name: Str) -> Customer {
  provider = add_contractor(name)
  resident = scene.add_resident(name)
  order = add(admin(), "/orders", scene.order(provider, resident))
  _ = add(admin(), "/residents/{resident}/pauses", scene.pause("2027-02-08", "2027-02-09"))

  spare = add_order(add_contractor("{name}'s rival"), name)
  transfer = json.object().put("provider_id", provider.id).put("monday", "2027-02-15").finish()
  successor = add(admin(), "/orders/{spare}/transfer", transfer)

  // Undo it, so that the same request can work again.
  expect admin().delete("/orders/{successor}").status() == 204
  scene.change("/orders/{spare}/end", `{"ends_on":null}`)

  roster = "/providers/{provider.id}/workers/W2"
  expect admin().delete("{roster}/periods/2026-01-01").status() == 204
  scene.change(roster, json.object().put("name", name).put("starts_on", "2026-01-01").finish())

  // Each provider has its own hour, since an overlap is meant to change another provider's pay.
  start = "2027-02-01T{10 + provider.id}:00"
  provider.file([visit("{name} 1", order, start, 60)])
  provider.file([visit("{name} 2", order, start, 45).replacing("{name} 1")])
  extra = provider.send([visit("{name} 3", order, start, 30)]).int_at("lines.0.id")
  reason = json.object().put("reason", "{name} never came").finish()
  expect admin().post("/claims/{extra}/void", reason).status() == 204
  alert = scene.add_alert(provider.client, order, "no_answer", "2027-02-02", "{name} knocked twice")
  scene.change("/alerts/{alert}/outcome", scene.outcome("upheld", "{name} was at the doctor's"))
  _ = scene.add_alert(provider.client, order, "no_answer", "2027-02-03", "{name} knocked again")
  first = provider.client.get("/claims").int_at("items.0.id")
  _ = provider.client.get("/claims/{first}/overlaps")
  _ = provider.client.get("/claims?after={provider.client.get("/claims?limit=1").text_at("next")}")
  Customer {
    people: [provider.client],
    staff: [admin()],
    staff_only: [
      "/accounts/*",
      "/residents/*",
      "/pauses/*",
      "/reports/*",
      "PUT /alerts/:id/outcome",
      "POST /claims/:id/void",
      "POST /providers",
      "POST /providers/:provider_id/contracts",
      "PUT /providers/:provider_id/workers/:worker",
      "DELETE /providers/:provider_id/workers/:worker/periods/:starts_on",
      "PUT /contracts/:id",
      "POST /orders",
      "DELETE /orders/:id",
      "POST /orders/:id/transfer",
      "PUT /orders/:id/amounts",
      "PUT /orders/:id/start",
      "PUT /orders/:id/end",
    ],
    refused: [(provider.client, "POST PUT DELETE /* except /batches /orders/:id/alerts")],
    never_sees: [
      ([provider.client], "select reason from pause"),
      ([provider.client], "select outcome_note from alert where outcome_note is not null"),
    ],
  }
}

test "each route keeps providers apart" {
  set_time_limit(10m)
  access_test.run(with_server, set_up_provider, read_rows: test_db.rows)
}

// The search only sends requests as `people`, and most writes are the agency's.
fn set_up_search(name: Str) -> Customer {
  customer = set_up_provider(name)
  Customer { people: customer.staff + customer.people }
}

// Each seed takes several seconds, so all 128 would take a quarter of an hour.
test "no request breaks a rule or gets a 500" {
  set_time_limit(10m)
  seed: request_search.Seed = each(0, 1, 2, 3)
  request_search.run(with_server, seed, set_up_search, requests: 150)
}
