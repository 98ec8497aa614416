import json
import keys
import server/scenarios
import ./scene {
  add, add_contractor, add_order, add_provider, admin, change, contract, test_keys, visit,
  with_server, with_server_on,
}

with scenarios
with Keys, keys.KeyChecks = test_keys()

// The usual contract, but for a number that `contract` has no room for.
fn contract_with(field: Str, number: Str) -> Text {
  var terms = json.decode<json.Tree>(contract())
  _ = terms.put(field, json.decode<json.Tree>(number))
  terms.json()
}

test "a provider has one contract for a service on any day" {
  with_server(() => {
    path = "/providers/{add_provider("Acme").id}/contracts"
    first = add(admin(), path, contract())
    expect admin().post(path, contract(starts_on: "2029-12-31")).status() == 409
    expect admin().post(path, contract(service: "meals")).status() == 201

    expect admin().put("/contracts/{first}", contract(ends_on: "2026-12-31")).status() == 204
    expect admin().post(path, contract(starts_on: "2027-01-01")).status() == 201
    expect admin().put("/contracts/{first}", contract()).status() == 409
  })
}

test "a contract's terms are checked, and its provider can only read them" {
  with_server(() => {
    (acme, bright) = (add_provider("Acme"), add_provider("Bright"))
    path = "/providers/{acme.id}/contracts"
    expect admin().post(path, contract(ends_on: "2025-12-31")).text_at("field") == "ends_on"
    expect admin().post(path, contract(starts_on: "0026-01-01")).text_at("field") == "starts_on"
    expect admin().post(path, contract_with("hourly_rate", "24.001")).status() == 400
    expect admin().post(path, contract(step_minutes: 0)).status() == 400
    expect admin().post("/providers/9/contracts", contract()).status() == 404

    id = add(admin(), path, contract())
    expect acme.client.put("/contracts/{id}", contract(rounding: "up")).status() == 403
    expect acme.client.get("/contracts").json_at("items.0.hourly_rate") == "24.00"
    expect bright.client.get("/contracts").int_at("items.size") == 0
  })
}

test "a contract's minimum is a whole number from 0 to 240, and 0 if it's left out" {
  with_server(() => {
    acme = add_provider("Acme")
    path = "/providers/{acme.id}/contracts"
    id = add(admin(), path, contract(minimum_minutes: 240))
    for wrong in ["-1", "241", "7.5"] {
      terms = contract_with("minimum_minutes", wrong)
      for reply in [admin().post(path, terms), admin().put("/contracts/{id}", terms)] {
        expect reply.status() == 400 and reply.text_at("field") == "minimum_minutes"
      }
    }

    expect acme.client.get("/contracts").int_at("items.0.minimum_minutes") == 240
    change("/contracts/{id}", contract(minimum_minutes: 1))
    expect acme.client.get("/contracts").int_at("items.0.minimum_minutes") == 1
    change("/contracts/{id}", contract())
    expect acme.client.get("/contracts").int_at("items.0.minimum_minutes") == 0
  })
}

test "a contract's service can't be changed, and trying to changes nothing else" {
  with_server_on("2027-01-08", () => {
    acme = add_contractor("Acme", service: "errands")
    ada = add_order(acme, "Ada", service: "errands", starts_on: "2026-11-30")
    acme.file([visit("a", ada, "2026-12-01T09:00", 60)])
    as_agreed = admin().get("/contracts").body
    expect acme.verdicts() == ["a 24.00 as_ordered"]

    expect admin().put("/contracts/1", contract(service: "meals", hourly_rate: 30)).status() == 400
    expect admin().get("/contracts").body == as_agreed
    expect acme.verdicts() == ["a 24.00 as_ordered"]
  })
}
