import keys
import server/scenarios
import ./scene { add, add_contractor, add_order, admin, change, pause, test_keys, with_server }

with scenarios
with Keys, keys.KeyChecks = test_keys()

test "a provider sees when its order is paused, but not why" {
  with_server(() => {
    acme = add_contractor("Acme")
    order = "/orders/{add_order(acme, "Ada")}"
    id = add(admin(), "/residents/1/pauses", `{"starts_on":"2027-02-03","reason":"in hospital"}`)
    meals = `{"service":"meals","starts_on":"2027-02-01","reason":"family visit"}`
    _ = add(admin(), "/residents/1/pauses", meals)

    expect acme.client.get(order).json_at("pauses") == `[{"starts_on":"2027-02-03"}]`
    expect acme.client.get("/residents/1/pauses").status() == 403
    expect admin().get("/residents/1/pauses").text_at("items.0.reason") == "in hospital"

    expect admin().put("/pauses/{id}", pause(3, 2)).status() == 400
    change("/pauses/{id}", pause(3, 9))
    expect acme.client.get(order).text_at("pauses.0.ends_on") == "2027-02-09"

    expect admin().delete("/pauses/{id}").status() == 204
    expect acme.client.get(order).int_at("pauses.size") == 0
  })
}
