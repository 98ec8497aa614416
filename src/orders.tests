import keys
import server/scenarios
import ./scene {
  add, add_contractor, add_order, add_provider, add_resident, admin, change, order, test_keys,
  visit, with_server, with_server_on,
}

with scenarios
with Keys, keys.KeyChecks = test_keys()

test "a provider sees its own orders, and where to go" {
  with_server(() => {
    (acme, bright) = (add_contractor("Acme"), add_contractor("Bright"))
    id = add_order(acme, "Ada")
    change("/residents/1", `{"name":"Ada","address":"2 Elm Street"}`)
    expect acme.client.get("/orders/{id}").text_at("resident.address") == "2 Elm Street"
    expect acme.client.get("/residents").status() == 403
    expect bright.client.get("/orders/{id}").status() == 404
    expect bright.client.get("/orders?provider_id={acme.id}").int_at("items.size") == 0
    expect admin().get("/orders?provider_id={acme.id}").int_at("items.size") == 1
  })
}

test "a provider stops seeing the address when its order's last day has passed" {
  with_server_on("2027-01-08", () => {
    scenarios.move_clock(-4h)  // It's 23:00 on January 7 at the agency, and January 8 in UTC.
    acme = add_contractor("Acme")
    id = add_order(acme, "Ada", starts_on: "2026-09-07", weekly_minutes: 240)
    change("/orders/{id}/end", `{"ends_on":"2027-01-07"}`)
    in_full = `{"id":1,"name":"Ada","address":"Ada Lane"}`
    expect acme.client.get("/orders/{id}").json_at("resident") == in_full

    scenarios.move_clock(1h)
    expect acme.client.get("/orders/{id}").json_at("resident") == `{"id":1,"name":"Ada"}`
    expect scene.add_coordinator("Cora").get("/orders/{id}").json_at("resident") == in_full
    acme.file([visit("a", id, "2026-12-02T09:00", 60)])
    expect acme.verdicts() == ["a 24.00 as_ordered"]
  })
}

test "an order needs a contract" {
  with_server(() => {
    body = order(add_provider("Acme"), add_resident("Ada"))
    expect admin().post("/orders", body).text_at("code") == "no_contract"
  })
}

test "two orders for the same help never share a week" {
  with_server(() => {
    (acme, ada) = (add_contractor("Acme"), add_resident("Ada"))
    first = add(admin(), "/orders", order(acme, ada))
    change("/orders/{first}/end", `{"ends_on":"2027-02-08"}`)
    expect admin().post("/orders", order(acme, ada, starts_on: "2027-02-14")).status() == 409
    expect admin().post("/orders", order(acme, ada, starts_on: "2027-02-15")).status() == 201
    expect admin().put("/orders/{first}/end", `{"ends_on":null}`).status() == 409
    expect admin().put("/orders/{first}/end", `{}`).status() == 400
  })
}

test "an amount changes from the Monday of one of the order's weeks" {
  with_server(() => {
    id = add_order(add_contractor("Acme"), "Ada")
    path = "/orders/{id}/amounts"
    expect admin().put(path, `{"monday":"2027-02-09","weekly_minutes":60}`).status() == 400
    expect admin().put(path, `{"monday":"2027-01-25","weekly_minutes":60}`).status() == 409
    change(path, `{"monday":"2027-02-08","weekly_minutes":60}`)
    change(path, `{"monday":"2027-02-08","weekly_minutes":90}`)

    shown = admin().get("/orders/{id}")
    expect shown.int_at("amounts.size") == 2 and shown.int_at("amounts.1.weekly_minutes") == 90
  })
}

test "a transfer moves an order's later weeks, with their amounts and pauses" {
  with_server(() => {
    (acme, bright) = (add_contractor("Acme"), add_contractor("Bright"))
    first = add_order(acme, "Ada", carry: 600)
    change("/orders/{first}/amounts", `{"monday":"2027-02-22","weekly_minutes":60}`)
    _ = add(admin(), "/residents/1/pauses", scene.pause("2027-02-17", "2027-02-17"))
    acme.file([
      visit("a", first, "2027-02-14T09:00", 60),
      visit("b", first, "2027-02-15T09:00", 60),
    ])

    second = add(admin(), "/orders/{first}/transfer", `{"provider_id":2,"monday":"2027-02-15"}`)
    bright.file(["15", "17", "22"].map(day => visit(day, second, "2027-02-{day}T09:00", 180)))
    expect acme.verdicts() == ["a 24.00 as_ordered", "b 0.00 not_ordered"]
    expect bright.verdicts() == ["15 48.00 weekly_limit", "17 0.00 paused", "22 24.00 weekly_limit"]
  })
}

test "a transfer that's refused leaves the order running" {
  with_server(() => {
    id = add_order(add_contractor("Acme"), "Ada")
    _ = add_provider("Bright")
    for (body, code) in [
      (`{"provider_id":1,"monday":"2027-02-15"}`, "same_provider"),
      (`{"provider_id":2,"monday":"2027-02-01"}`, "outside_order"),
      (`{"provider_id":2,"monday":"2027-02-15"}`, "no_contract"),
    ] {
      expect admin().post("/orders/{id}/transfer", body).text_at("code") == code
    }

    expect not admin().get("/orders/{id}").contains("ends_on")
  })
}

test "an order can be deleted only while no claim stands on it" {
  with_server(() => {
    acme = add_contractor("Acme")
    id = add_order(acme, "Ada")
    acme.file([visit("a", id, "2027-02-01T09:00", 60)])
    expect admin().delete("/orders/{id}").text_at("code") == "has_claims"
    acme.file([], withdraws: ["a"])
    expect admin().delete("/orders/{id}").status() == 204
  })
}

test "a wrong start date can be put right after claims have come" {
  with_server(() => {
    acme = add_contractor("Acme")
    id = add_order(acme, "Ada", starts_on: "2027-02-10", carry: 600)
    acme.file([visit("a", id, "2027-02-02T09:00", 60), visit("b", id, "2027-02-11T09:00", 180)])
    as_placed = acme.verdicts()
    expect as_placed == ["a 0.00 not_ordered", "b 48.00 weekly_limit"]

    change("/orders/{id}/start", `{"starts_on":"2027-02-02"}`)
    expect acme.verdicts() == ["a 24.00 as_ordered", "b 72.00 as_ordered"]
    change("/orders/{id}/start", `{"starts_on":"2027-02-10"}`)
    expect acme.verdicts() == as_placed
  })
}
