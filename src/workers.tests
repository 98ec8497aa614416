import keys
import server/scenarios
import ./scene { add_provider, admin, test_keys, with_server }

with scenarios
with Keys, keys.KeyChecks = test_keys()

test "coordinators keep each provider's roster" {
  with_server(() => {
    (acme, bright) = (add_provider("Acme"), add_provider("Bright"))
    (path, wanda) = ("/providers/{acme.id}/workers", `{"name":"Wanda","starts_on":"2026-01-01"}`)
    expect acme.client.put("{path}/W1", wanda).status() == 403
    expect admin().put("{path}/w-1", wanda).status() == 404
    expect admin().put("{path}/W1", wanda).status() == 204
    expect admin().put("{path}/W1", wanda.replace("Wanda", "Wendy")).status() == 204

    expect acme.client.get("/workers").json_at("items")
      == `[{"provider_id":1,"worker":"W1","name":"Wendy","starts_on":"2026-01-01"}]`
    expect bright.client.get("/workers").int_at("items.size") == 0
  })
}
