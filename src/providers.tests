import keys
import server/scenarios { anonymous }
import ./scene { admin, test_keys, with_server }

with scenarios
with Keys, keys.KeyChecks = test_keys()

test "a provider's name is used once" {
  with_server(() => {
    expect anonymous().post("/providers", `{"name":"Acme"}`).status() == 401
    expect admin().post("/providers", `{"name":"Acme"}`).status() == 201
    expect admin().post("/providers", `{"name":"Acme"}`).text_at("code") == "name_taken"
  })
}

test "a provider sees only itself, and can't add another" {
  with_server(() => {
    (acme, _) = (scene.add_provider("Acme"), scene.add_provider("Bright"))
    expect acme.client.get("/providers").json_at("items") == `[{"id":1,"name":"Acme"}]`
    expect acme.client.post("/providers", `{"name":"Shell"}`).status() == 403
    expect scene.add_coordinator("Cora").get("/providers").int_at("items.size") == 2
  })
}
