import keys
import tasks
import server/scenarios { TestClient }
import ./scene {
  add, add_alert, add_contractor, add_coordinator, add_order, admin, decide, entries_of,
  orders_that_missed, outcome, raise, test_keys, visit, with_server_on,
}

with scenarios
with Keys, keys.KeyChecks = test_keys()

fn is_conflict(reply: scenarios.Reply, code: Str) -> Bool {
  reply.status() == 409 and reply.text_at("code") == code
}

fn ids_at(client: TestClient, path: Str) -> List<Int> {
  json.parse(client.get(path).body).at("items").items().map(item => item.at("id").int())
}

test "a coordinator raises either kind, and a provider only a no_answer on its own order" {
  with_server_on("2027-01-08", () => {
    (acme, best, cora) = (add_contractor("Acme"), add_contractor("Best"), add_coordinator("Cora"))
    ada = add_order(acme, "Ada", starts_on: "2026-11-30")
    expect raise(acme.client, ada, "no_show", "2027-01-08").status() == 403
    expect raise(best.client, ada, "no_answer", "2027-01-08").status() == 404
    expect raise(cora, ada + 1, "no_show", "2027-01-08").status() == 404

    raised = raise(cora, ada, "no_show", "2027-01-08")
    expect raised.status() == 201
    expect raised.body
      == `{"id":1,"order_id":1,"day":"2027-01-08","kind":"no_show","state":"open","note":"She phoned"}`
    expect cora.get("/alerts/1").body == raised.body
    expect raise(cora, ada, "no_answer", "2027-01-08").status() == 201
    expect raise(acme.client, ada, "no_answer", "2027-01-07", "Locked").text_at("note") == "Locked"
  })
}

test "an alert needs a day that has come and is due, and a note of 1 to 200 characters" {
  with_server_on("2027-01-08", () => {
    ada = add_order(add_contractor("Acme"), "Ada", starts_on: "2026-11-30")
    away = `{"starts_on":"2026-12-24","ends_on":"2026-12-26","reason":"with her son"}`
    _ = add(admin(), "/residents/1/pauses", away)
    for day in ["2026-11-29", "2026-12-26"] {
      expect is_conflict(raise(admin(), ada, "no_show", day), "not_due")
    }

    statuses = ["", " ", "é".repeat(201), "é".repeat(200)].map(note => {
      raise(admin(), ada, "no_show", "2026-11-30", note).status()
    })

    expect statuses == [400, 400, 400, 201]

    // It's now the 9th in Greenwich, but not at the agency.
    scenarios.move_clock(18h)
    expect raise(admin(), ada, "no_show", "2027-01-09").status() == 400
    scenarios.move_clock(3h)
    expect raise(admin(), ada, "no_show", "2027-01-09").status() == 201
  })
}

test "of those who report the same thing at once, just one is accepted" {
  with_server_on("2027-01-08", () => {
    acme = add_contractor("Acme")
    ada = add_order(acme, "Ada", starts_on: "2026-11-30")
    callers = [acme.client, acme.client, admin(), add_coordinator("Cora")]
    replies = tasks.map_index(4, i => raise(callers[i], ada, "no_answer", "2027-01-08"))
    expect replies.count(reply => reply.status() == 201) == 1
    expect replies.count(reply => is_conflict(reply, "already_reported")) == 3
    expect ids_at(admin(), "/alerts").size == 1
  })
}

test "a provider sees the alerts on its own orders, with only the notes that it wrote" {
  with_server_on("2027-01-08", () => {
    (acme, best) = (add_contractor("Acme"), add_contractor("Best"))
    ada = add_order(acme, "Ada", starts_on: "2026-11-30")
    ben = add_order(acme, "Ben", starts_on: "2026-11-30")
    _ = add_alert(admin(), ada, "no_show", "2027-01-04")
    _ = add_alert(admin(), ada, "no_answer", "2027-01-05")
    _ = add_alert(acme.client, ben, "no_answer", "2027-01-06", "Locked")
    _ = add(admin(), "/orders/{ada}/transfer", `{"provider_id":2,"monday":"2027-01-04"}`)

    shown = json.parse(acme.client.get("/alerts").body)
    expect shown.at("items").items().map(item => item.at("note").opt_text() else "-")
      == ["-", "-", "Locked"]
    expect not acme.client.get("/alerts/2").contains("note")
    expect ids_at(best.client, "/alerts").is_empty()
      and best.client.get("/alerts/1").status() == 404

    expect ids_at(acme.client, "/alerts?order_id={ada}") == [1, 2]
    next = acme.client.get("/alerts?limit=2").text_at("next")
    expect ids_at(acme.client, "/alerts?after={next}") == [3]
  })
}

test "an order with an alert can't be deleted" {
  with_server_on("2027-01-08", () => {
    acme = add_contractor("Acme")
    ada = add_order(acme, "Ada", starts_on: "2026-11-30")
    _ = add_alert(acme.client, ada, "no_answer", "2027-01-06")
    acme.file([visit("a", ada, "2026-12-02T09:00", 120)])
    expect is_conflict(admin().delete("/orders/{ada}"), "has_claims")
    acme.file([], withdraws: ["a"])
    expect is_conflict(admin().delete("/orders/{ada}"), "has_alerts")
  })
}

test "a coordinator decides an alert, and can change that, but not open it again" {
  with_server_on("2027-01-08", () => {
    (acme, cora) = (add_contractor("Acme"), add_coordinator("Cora"))
    ada = add_order(acme, "Ada", starts_on: "2026-11-30")
    _ = add_alert(cora, ada, "no_show", "2027-01-08")
    _ = add_alert(acme.client, ada, "no_answer", "2027-01-08")
    expect acme.client.put("/alerts/2/outcome", outcome("upheld")).status() == 403
    expect cora.put("/alerts/3/outcome", outcome("upheld")).status() == 404
    for body in [outcome("open"), outcome("upheld", ""), outcome("upheld", "é".repeat(201))] {
      expect cora.put("/alerts/1/outcome", body).status() == 400
    }

    for state in ["upheld", "dismissed"] {
      expect cora.put("/alerts/1/outcome", outcome(state, "It's {state}")).status() == 204
      shown = cora.get("/alerts/1")
      expect shown.text_at("note") == "She phoned"
        and shown.text_at("outcome_note") == "It's {state}"
      expect ids_at(acme.client, "/alerts?state={state}") == [1]
      expect ids_at(cora, "/alerts?state=open") == [2]
    }

    expect is_conflict(raise(cora, ada, "no_show", "2027-01-08"), "already_reported")
  })
}

test "a repeat of a provider's request doesn't show what a coordinator has since written" {
  with_server_on("2027-01-08", () => {
    acme = add_contractor("Acme")
    ada = add_order(acme, "Ada", starts_on: "2026-11-30")
    keyed = acme.client.with_header("idempotency-key", "door")
    first = raise(keyed, ada, "no_answer", "2027-01-08")
    decide(1, "dismissed")
    expect raise(keyed, ada, "no_answer", "2027-01-08").body == first.body
  })
}

// ## Pay

test "a disputed day earns nothing and uses no allowance, even if its claim is corrected" {
  with_server_on("2027-01-08", () => {
    acme = add_contractor("Acme")
    ada = add_order(acme, "Ada", starts_on: "2026-11-30")
    acme.file([visit("a", ada, "2026-12-01T09:00", 120), visit("b", ada, "2026-12-03T09:00", 120)])
    undisputed = acme.verdicts()
    expect undisputed == ["a 48.00 as_ordered", "b 0.00 weekly_limit"]

    decide(add_alert(acme.client, ada, "no_answer", "2026-12-01"), "upheld")
    expect acme.verdicts() == undisputed

    id = add_alert(admin(), ada, "no_show", "2026-12-01")
    expect acme.verdicts() == ["a 0.00 disputed", "b 48.00 as_ordered"]
    expect entries_of(acme) == ["48.00 batch", "-48.00 alert", "48.00 alert"]
    decide(id, "dismissed")
    expect acme.verdicts() == undisputed
    decide(id, "upheld")
    expect acme.verdicts() == ["a 0.00 disputed", "b 48.00 as_ordered"]

    moved = visit("a2", ada, "2026-12-01T14:00", 120, worker: "W2")
    acme.file([moved.replacing("a")])
    expect acme.verdicts() == ["b 48.00 as_ordered", "a2 0.00 disputed"]
  })
}

test "a disputed visit frees its worker's time, and counts as no help" {
  with_server_on("2027-01-08", () => {
    (acme, best) = (add_contractor("Acme"), add_contractor("Best"))
    ada = add_order(acme, "Ada", starts_on: "2026-11-30")
    ben = add_order(best, "Ben", starts_on: "2026-11-30")
    acme.file([visit("a", ada, "2026-12-02T09:00", 120)])
    best.file([visit("b", ben, "2026-12-02T09:00", 120)])
    undisputed = acme.verdicts() + best.verdicts()
    expect undisputed == ["a 48.00 as_ordered", "b 0.00 overlap"]

    id = add_alert(admin(), ada, "no_show", "2026-12-02")
    expect entries_of(acme) == ["48.00 batch", "-48.00 alert"]
    expect entries_of(best) == ["48.00 overlap"]
    expect orders_that_missed("2026-11-30") == [ada]

    decide(id, "dismissed")
    expect acme.verdicts() + best.verdicts() == undisputed
    expect entries_of(best) == ["48.00 overlap", "-48.00 overlap"]
    expect orders_that_missed("2026-11-30") == [ben]
  })
}

test "a no-show reaches just its own side of midnight, and gives way to a pause" {
  with_server_on("2027-01-08", () => {
    acme = add_contractor("Acme")
    ada = add_order(acme, "Ada", starts_on: "2026-11-30")
    _ = add_alert(admin(), ada, "no_show", "2026-12-03")
    acme.file([visit("a", ada, "2026-12-02T23:00", 120)])
    expect acme.verdicts() == ["a 24.00 disputed"]
    expect acme.client.get("/claims/1").text_at("verdict.paid") == "partly"

    away = `{"starts_on":"2026-12-03","ends_on":"2026-12-03","reason":"with her son"}`
    pause = add(admin(), "/residents/1/pauses", away)
    expect acme.verdicts() == ["a 24.00 paused"]
    expect admin().get("/reports/missed-visits").json_at("items.0.no_show_days") == "[]"
    expect ids_at(admin(), "/reports/follow-ups") == [1]

    expect admin().delete("/pauses/{pause}").status() == 204
    expect acme.verdicts() == ["a 24.00 disputed"]
    expect admin().get("/reports/missed-visits").json_at("items.0.no_show_days") == `["2026-12-03"]`
  })
}

test "a day isn't paid, whichever of its claim and its no-show is saved first" {
  claims_first = each(true, false)
  with_server_on("2027-01-08", () => {
    acme = add_contractor("Acme")
    ada = add_order(acme, "Ada", starts_on: "2026-11-30")
    _ = tasks.all(
      () => scene.hold_the_turn(5s),
      () => {
        scenarios.wait(if claims_first { 1s } else { 2s })
        acme.file([visit("a", ada, "2026-12-02T09:00", 120)])
      },
      () => {
        scenarios.wait(if claims_first { 2s } else { 1s })
        add_alert(admin(), ada, "no_show", "2026-12-02")
      },
    )
    expect acme.verdicts() == ["a 0.00 disputed"]
    expect entries_of(acme) == if claims_first { ["48.00 batch", "-48.00 alert"] } else { [] }
  })
}

test "a no-show takes back its day's pay once, however its first try ends" {
  set_time_limit(5m)
  with_server_on("2027-01-08", () => {
    acme = add_contractor("Acme")
    ada = add_order(acme, "Ada", starts_on: "2026-11-30")
    acme.file([visit("a", ada, "2026-12-02T09:00", 120)])

    keyed = admin().with_header("idempotency-key", "call")
    _ = simulate(() => raise(keyed, ada, "no_show", "2026-12-02"))
    _ = add_alert(keyed, ada, "no_show", "2026-12-02")
    expect entries_of(acme) == ["48.00 batch", "-48.00 alert"]
  })
}
