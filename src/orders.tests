import keys
import server/scenarios
import ./scene {
  add, add_contractor, add_order, add_provider, add_resident, admin, change, order, test_keys,
  with_server,
}

with scenarios
with Keys, keys.KeyChecks = test_keys()

test "a provider sees its own orders, and where to go" {
  with_server(() => {
    (acme, bright) = (add_contractor("Acme"), add_contractor("Bright"))
    id = add_order(acme, "Ada")
    change("/residents/1", `{"name":"Ada","address":"2 Elm Street"}`)
    expect acme.client.get("/orders/{id}").text_at("resident.address") == "2 Elm Street"
    expect acme.client.get("/residents").status() == 403
    expect bright.client.get("/orders/{id}").status() == 404
    expect bright.client.get("/orders?provider_id={acme.id}").int_at("items.size") == 0
    expect admin().get("/orders?provider_id={acme.id}").int_at("items.size") == 1
  })
}

test "an order needs a contract" {
  with_server(() => {
    body = order(add_provider("Acme"), add_resident("Ada"))
    expect admin().post("/orders", body).text_at("code") == "no_contract"
  })
}

test "two orders for the same help never share a week" {
  with_server(() => {
    (acme, ada) = (add_contractor("Acme"), add_resident("Ada"))
    first = add(admin(), "/orders", order(acme, ada))
    change("/orders/{first}/end", `{"ends_on":"2027-02-08"}`)
    expect admin().post("/orders", order(acme, ada, starts_on: "2027-02-14")).status() == 409
    expect admin().post("/orders", order(acme, ada, starts_on: "2027-02-15")).status() == 201
    expect admin().put("/orders/{first}/end", `{"ends_on":null}`).status() == 409
    expect admin().put("/orders/{first}/end", `{}`).status() == 400
  })
}

test "an amount changes from the Monday of one of the order's weeks" {
  with_server(() => {
    id = add_order(add_contractor("Acme"), "Ada")
    path = "/orders/{id}/amounts"
    expect admin().put(path, `{"monday":"2027-02-09","weekly_minutes":60}`).status() == 400
    expect admin().put(path, `{"monday":"2027-01-25","weekly_minutes":60}`).status() == 409
    change(path, `{"monday":"2027-02-08","weekly_minutes":60}`)
    change(path, `{"monday":"2027-02-08","weekly_minutes":90}`)

    shown = admin().get("/orders/{id}")
    expect shown.int_at("amounts.size") == 2 and shown.int_at("amounts.1.weekly_minutes") == 90
  })
}
