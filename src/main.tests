import json
import keys
import tasks
import server/access_test { Customer }
import server/request_search
import server/scenarios
import server/test_db
import ./replies
import ./scene {
  add, add_contractor, add_order, admin, test_keys, verdicts_shown, visit, with_server,
}
import ./trial { Trial }

with scenarios
with Keys, keys.KeyChecks = test_keys()

// The server settles only what a change can reach, and the model has never heard of a claim that
// was corrected or voided, and takes no notice of a dismissed alert.
test "after any changes, the pay and the reports are as if it had all been worked out afresh" {
  set_time_limit(10m)
  seed = u64(each(0..32))
  with_server(() => {
    var run = Trial(seed)
    with db.Pool = db.new_pool(), Db = test_db.of_scene() {
      while not run.is_over() {
        run.take_step()
        books = run.world.reckon()
        expect books.verdicts == verdicts_shown()
        expect run.world.shortfalls(books) == replies.shortfalls_shown()
        expect run.world.takeovers(books) == replies.takeovers_shown()
        expect run.world.follow_ups() == replies.follow_ups_shown()
        expect books.day_totals == db.all<Text>("""
          select concat_ws(' ', order_id, day - '2027-02-01', (sum(amount) * 100)::int)
          from claim_day group by order_id, day having sum(paid_minutes) > 0 order by order_id, day
          """)
      }
    }
  })
}

// Nothing is claimed, so an order is listed only for its no-shows at first, and then for its missed
// weeks, less those with a locked door.
test "after any alerts, the reports are as the model has them" {
  set_time_limit(10m)
  seed = u64(each(0..8))
  with_server(() => {
    var run = Trial(seed)
    for _ in 0..3 {
      for _ in 0..60 {
        run.take_alert_step()
        books = run.world.reckon()
        expect run.world.shortfalls(books) == replies.shortfalls_shown()
        expect run.world.takeovers(books) == replies.takeovers_shown()
        expect run.world.follow_ups() == replies.follow_ups_shown()
      }

      run.wait()
    }
  })
}

test "whichever claimed days had a locked door, the reports count just the help that was given" {
  set_time_limit(10m)
  seed = u64(each(0..6))
  with_server(() => {
    var run = Trial(seed)
    for _ in 0..60 {
      run.take_door_step()
      books = run.world.reckon()
      expect books.verdicts == verdicts_shown()
      expect run.world.shortfalls(books) == replies.shortfalls_shown()
      expect run.world.takeovers(books) == replies.takeovers_shown()
    }
  })
}

test "however short the orders are, the reports are as the model has them as the months pass" {
  set_time_limit(10m)
  seed = u64(each(0..4))
  with_server(() => {
    var run = Trial(seed)
    for _ in 0..20 { run.add_short_order() }
    for _ in 0..6 {
      for _ in 0..12 {
        books = run.world.reckon()
        expect run.world.shortfalls(books) == replies.shortfalls_shown()
        expect run.world.takeovers(books) == replies.takeovers_shown()
        run.take_door_step()
      }

      run.wait()
    }
  })
}

fn set_up_provider(name: Str) -> Customer {
  provider = add_contractor(name)
  resident = scene.add_resident(name)
  order = scene.add(scene.admin(), "/orders", scene.order(provider, resident))
  _ = scene.add(
    scene.admin(),
    "/residents/{resident}/pauses",
    scene.pause("2027-02-08", "2027-02-09"),
  )

  spare = add_order(add_contractor("{name}'s rival"), name)
  transfer = json.object().put("provider_id", provider.id).put("monday", "2027-02-15").finish()
  successor = scene.add(scene.admin(), "/orders/{spare}/transfer", transfer)

  // Undo it, so that the same request can work again.
  expect scene.admin().delete("/orders/{successor}").status() == 204
  scene.change("/orders/{spare}/end", `{"ends_on":null}`)

  roster = "/providers/{provider.id}/workers/W2"
  expect scene.admin().delete("{roster}/periods/2026-01-01").status() == 204
  scene.change(roster, json.object().put("name", name).put("starts_on", "2026-01-01").finish())

  // Each provider has its own hour, since an overlap is meant to change another provider's pay.
  start = "2027-02-01T{10 + provider.id}:00"
  provider.file([visit("{name} 1", order, start, 60)])
  provider.file([visit("{name} 2", order, start, 45).replacing("{name} 1")])
  extra = provider.send([visit("{name} 3", order, start, 30)]).int_at("lines.0.id")
  reason = json.object().put("reason", "{name} never came").finish()
  expect scene.admin().post("/claims/{extra}/void", reason).status() == 204
  alert = scene.add_alert(provider.client, order, "no_answer", "2027-02-02", "{name} knocked twice")
  scene.change("/alerts/{alert}/outcome", scene.outcome("upheld", "{name} was at the doctor's"))
  _ = scene.add_alert(provider.client, order, "no_answer", "2027-02-03", "{name} knocked again")
  first = provider.client.get("/claims").int_at("items.0.id")
  _ = provider.client.get("/claims/{first}/overlaps")
  _ = provider.client.get("/claims?after={provider.client.get("/claims?limit=1").text_at("next")}")
  Customer {
    people: [provider.client],
    staff: [scene.admin()],
    staff_only: [
      "/accounts/*",
      "/residents/*",
      "/pauses/*",
      "/reports/*",
      "PUT /alerts/:id/outcome",
      "POST /claims/:id/void",
      "POST /providers",
      "POST /providers/:provider_id/contracts",
      "PUT /providers/:provider_id/workers/:worker",
      "DELETE /providers/:provider_id/workers/:worker/periods/:starts_on",
      "PUT /contracts/:id",
      "POST /orders",
      "DELETE /orders/:id",
      "POST /orders/:id/transfer",
      "PUT /orders/:id/amounts",
      "PUT /orders/:id/start",
      "PUT /orders/:id/end",
    ],
    refused: [(provider.client, "POST PUT DELETE /* except /batches /orders/:id/alerts")],
    never_sees: [
      ([provider.client], "select reason from pause"),
      ([provider.client], "select outcome_note from alert where outcome_note is not null"),
    ],
  }
}

test "each route keeps providers apart" {
  set_time_limit(10m)
  access_test.run(with_server, set_up_provider, read_rows: test_db.rows)
}

// The search only sends requests as `people`, and most writes are the agency's.
fn set_up_search(name: Str) -> Customer {
  customer = set_up_provider(name)
  Customer { people: customer.staff + customer.people }
}

// Each seed takes several seconds, so all 128 would take a quarter of an hour.
test "no request breaks a rule or gets a 500" {
  set_time_limit(10m)
  seed: request_search.Seed = each(0, 1, 2, 3)
  request_search.run(with_server, seed, set_up_search, requests: 150)
}

// Does `meanwhile` while a batch from each of `senders` waits its turn. They all have to be filed.
fn with_writers_waiting(senders: [scene.Provider], meanwhile: fn()) {
  (_, _, statuses) = tasks.all(
    () => {
      scenarios.wait(2s)
      began = Clock.monotonic()
      meanwhile()
      expect Clock.monotonic() - began < 1s
    },
    () => scene.hold_the_turn(45s),
    () => tasks.map_index(senders.size, i => {
      scenarios.wait(1s)
      senders[i].send([]).status()
    }),
  )
  expect statuses.all(status => status == 201)
}

test "one provider's waiting batches don't hold up a coordinator's report" {
  with_server(() => {
    with_writers_waiting(List.filled(20, scene.add_provider("Acme")), () => {
      expect admin().get("/reports/missed-visits").status() == 200
    })
  })
}

test "however many writers wait, every kind of caller can read, and the admin can end a token" {
  with_server(() => {
    cora = scene.add_coordinator("Cora")
    providers = List.filled_by(20, i => scene.add_provider("Firm {i}"))
    with_writers_waiting(providers + providers, () => {
      for reader in [admin(), cora, providers[0].client] {
        expect reader.get("/claims").status() == 200
      }

      expect admin().delete("/accounts/1/token").status() == 204
    })
  })
}

test "providers that send slowly don't hold up other writers" {
  with_server(() => {
    slow = scene.add_provider("Acme").client.with_slow_body(20s)
    padded = `{"month":"2027-02","lines":[]}` + " ".repeat(100_000)
    (_, statuses) = tasks.all(
      () => {
        scenarios.wait(2s)
        began = Clock.monotonic()
        _ = scene.add_resident("Ada")
        expect Clock.monotonic() - began < 1s
      },
      () => tasks.map_index(8, _ => slow.post("/batches", padded).status()),
    )
    expect statuses.all(status => status == 201)
    expect admin().post("/residents", padded).status() == 413
  })
}

test "a load balancer needs no token to ask whether the server is up" {
  with_server(() => { expect scenarios.anonymous().get("/healthz").status() == 200 })
}

test "the server won't start with an admin's token of under 16 bytes"
    with Keys, keys.KeyChecks = test_keys("fifteen letters") {
  test_db.run(main, [], autostart: false, () => {
    refused = scenarios.start_command("TIME_ZONE=America/Chicago")
    expect refused.wait_for_exit(5s) == 2 and refused.stderr().contains("ADMIN_TOKEN")
    expect refused.stderr().contains("under 16 bytes")
  })
}
