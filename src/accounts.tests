import keys
import tasks
import server/scenarios
import ./scene { add_contractor, add_coordinator, add_order, admin, test_keys, visit, with_server }

with scenarios
with Keys, keys.KeyChecks = test_keys()

test "only the admin hands out tokens, and a replaced or revoked one stops working" {
  with_server(() => {
    (cora, dev) = (add_coordinator("Cora"), add_coordinator("Dev"))
    expect cora.get("/providers").status() == 200
    expect cora.get("/accounts").status() == 403
    expect cora.post("/accounts/1/token", "").status() == 403

    expect admin().post("/accounts/1/token", "").status() == 201
    expect cora.get("/providers").status() == 401

    expect admin().delete("/accounts/2/token").status() == 204
    expect dev.get("/providers").status() == 401
    expect admin().get("/accounts").json_at("items.1.has_token") == "false"
  })
}

test "a provider's account names a real provider" {
  with_server(() => {
    expect admin().post("/accounts", `{"name":"A","role":"provider"}`).status() == 400
    unknown = `{"name":"A","role":"provider","provider_id":9}`
    expect admin().post("/accounts", unknown).status() == 404
  })
}

test "a batch that's waiting its turn isn't filed once its token is revoked" {
  with_server(() => {
    acme = add_contractor("Acme")
    acme.file([visit("a", add_order(acme, "Ada"), "2027-02-01T09:00", 60)])
    (_, reply, _) = tasks.all(
      () => scene.hold_the_turn(5s),
      () => {
        scenarios.wait(1s)
        acme.send([], withdraws: ["a"])
      },
      () => {
        scenarios.wait(2s)
        expect admin().delete("/accounts/1/token").status() == 204
      },
    )
    expect reply.status() == 401
    expect admin().get("/claims/1").text_at("state") == "standing"
  })
}

test "whoever's token ends, and however, their waiting write is refused and others' go through" {
  (account, method) = (each(1, 2), each("DELETE", "POST"))
  with_server(() => {
    (acme, cora) = (scene.add_provider("Acme"), add_coordinator("Cora"))
    (_, statuses, _) = tasks.all(
      () => scene.hold_the_turn(5s),
      () => tasks.map_index(2, i => {
        scenarios.wait(1s)
        (if i == 0 { acme.send([]) } else { cora.post("/providers", `{"name":"Shell"}`) }).status()
      }),
      () => {
        scenarios.wait(2s)
        path = "/accounts/{account}/token"
        ended = if method == "POST" { admin().post(path, "") } else { admin().delete(path) }
        expect ended.status() == if method == "POST" { 201 } else { 204 }
      },
    )
    expect statuses == if account == 1 { [401, 201] } else { [201, 401] }
    expect admin().get("/batches").int_at("items.size") == if account == 1 { 0 } else { 1 }
    expect admin().get("/providers").int_at("items.size") == if account == 2 { 1 } else { 2 }
  })
}

test "asking for a token again makes a new one, even with the same Idempotency-Key" {
  with_server(() => {
    _ = add_coordinator("Cora")
    keyed = admin().with_header("idempotency-key", "once")
    (first, second) = (keyed.post("/accounts/1/token", ""), keyed.post("/accounts/1/token", ""))
    expect first.status() == 201 and second.status() == 201
    expect first.text_at("token") != second.text_at("token")
    expect scene.with_token("first", first.text_at("token")).get("/providers").status() == 401
    expect scene.with_token("second", second.text_at("token")).get("/providers").status() == 200
  })
}
