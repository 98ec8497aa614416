import keys
import server/scenarios
import ./december
import ./scene { add_provider, admin, change, test_keys, with_server }

with scenarios
with Keys, keys.KeyChecks = test_keys()

test "coordinators keep each provider's roster" {
  with_server(() => {
    (acme, bright) = (add_provider("Acme"), add_provider("Bright"))
    (path, wanda) = ("/providers/{acme.id}/workers", `{"name":"Wanda","starts_on":"2026-01-01"}`)
    expect acme.client.put("{path}/W1", wanda).status() == 403
    expect admin().put("{path}/w-1", wanda).status() == 404
    expect admin().put("{path}/W1", wanda).status() == 204
    expect admin().put("{path}/W1", wanda.replace("Wanda", "Wendy")).status() == 204

    expect acme.client.get("/workers").json_at("items")
      == `[{"provider_id":1,"worker":"W1","name":"Wendy","starts_on":"2026-01-01"}]`
    expect bright.client.get("/workers").int_at("items.size") == 0
  })
}

test "a worker who comes back keeps her earlier pay" {
  december.with_server(() => {
    acme = december.add_contractor("Acme")
    (ada, path) = (december.add_order(acme, "Ada"), "/providers/{acme.id}/workers/W1")
    change(path, `{"name":"Wanda","starts_on":"2026-01-01","ends_on":"2026-09-30"}`)
    acme.file(
      ["09-09", "10-14", "12-02"].map(day => december.visit(day, ada, "09:00", "11:00", day))
    )
    expect acme.verdicts() == [
      "09-09 48.00 as_ordered",
      "10-14 0.00 worker_not_enrolled",
      "12-02 0.00 worker_not_enrolled",
    ]

    change(path, `{"name":"Wanda","starts_on":"2026-12-01"}`)
    expect acme.verdicts()
      == ["09-09 48.00 as_ordered", "10-14 0.00 worker_not_enrolled", "12-02 48.00 as_ordered"]
    expect acme.client.get("/providers/{acme.id}/statements").json_at("items.0.taken_back")
      == "0.00"
  })
}
