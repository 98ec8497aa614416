import keys
import tasks
import server/scenarios
import ./scene { admin, test_keys, with_server }

with scenarios
with Keys, keys.KeyChecks = test_keys()

// Does `meanwhile` while a batch from each of `senders` waits its turn. They all have to be filed.
fn with_writers_waiting(senders: [scene.Provider], meanwhile: fn()) {
  (_, _, statuses) = tasks.all(
    () => {
      scenarios.wait(2s)
      began = Clock.monotonic()
      meanwhile()
      expect Clock.monotonic() - began < 1s
    },
    () => scene.hold_the_turn(45s),
    () => tasks.map_index(senders.size, i => {
      scenarios.wait(1s)
      senders[i].send([]).status()
    }),
  )
  expect statuses.all(status => status == 201)
}

test "one provider's waiting batches don't hold up a coordinator's report" {
  with_server(() => {
    with_writers_waiting(List.filled(20, scene.add_provider("Acme")), () => {
      expect admin().get("/reports/missed-visits").status() == 200
    })
  })
}

test "however many writers wait, every kind of caller can read, and the admin can end a token" {
  with_server(() => {
    cora = scene.add_coordinator("Cora")
    providers = List.filled_by(20, i => scene.add_provider("Firm {i}"))
    with_writers_waiting(providers + providers, () => {
      for reader in [admin(), cora, providers[0].client] {
        expect reader.get("/claims").status() == 200
      }

      expect admin().delete("/accounts/1/token").status() == 204
    })
  })
}

test "providers that send slowly don't hold up other writers" {
  with_server(() => {
    slow = scene.add_provider("Acme").client.with_slow_body(20s)
    padded = `{"month":"2027-02","lines":[]}` + " ".repeat(100_000)
    (_, statuses) = tasks.all(
      () => {
        scenarios.wait(2s)
        began = Clock.monotonic()
        _ = scene.add_resident("Ada")
        expect Clock.monotonic() - began < 1s
      },
      () => tasks.map_index(8, _ => slow.post("/batches", padded).status()),
    )
    expect statuses.all(status => status == 201)
    expect admin().post("/residents", padded).status() == 413
  })
}
