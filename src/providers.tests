import keys
import server/scenarios { anonymous }
import ./scene { admin, test_keys, with_server }

with scenarios
with Keys, keys.KeyChecks = test_keys()

test "a provider's name is used once" {
  with_server(() => {
    expect anonymous().post("/providers", `{"name":"Acme"}`).status() == 401
    expect admin().post("/providers", `{"name":"Acme"}`).status() == 201
    expect admin().post("/providers", `{"name":"Acme"}`).text_at("code") == "name_taken"
  })
}
