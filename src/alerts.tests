import keys
import tasks
import server/scenarios { TestClient }
import ./december { add_contractor, add_recent_order, with_server }
import ./scene { add, add_alert, add_coordinator, admin, decide, outcome, raise, test_keys }

with scenarios
with Keys, keys.KeyChecks = test_keys()

fn is_conflict(reply: scenarios.Reply, code: Str) -> Bool {
  reply.status() == 409 and reply.text_at("code") == code
}

fn ids_at(client: TestClient, path: Str) -> List<Int> {
  json.parse(client.get(path).body).at("items").items().map(item => item.at("id").int())
}

test "a coordinator raises either kind, and a provider only a no_answer on its own order" {
  with_server(() => {
    (acme, best, cora) = (add_contractor("Acme"), add_contractor("Best"), add_coordinator("Cora"))
    ada = add_recent_order(acme, "Ada")
    expect raise(acme.client, ada, "no_show", "2027-01-08").status() == 403
    expect raise(best.client, ada, "no_answer", "2027-01-08").status() == 404
    expect raise(cora, ada + 1, "no_show", "2027-01-08").status() == 404

    raised = raise(cora, ada, "no_show", "2027-01-08")
    expect raised.status() == 201
    expect raised.body
      == `{"id":1,"order_id":1,"day":"2027-01-08","kind":"no_show","state":"open","note":"She phoned"}`
    expect cora.get("/alerts/1").body == raised.body
    expect raise(cora, ada, "no_answer", "2027-01-08").status() == 201
    expect raise(acme.client, ada, "no_answer", "2027-01-07", "Locked").text_at("note") == "Locked"
  })
}

test "an alert needs a day that has come and is due, and a note of 1 to 200 characters" {
  with_server(() => {
    ada = add_recent_order(add_contractor("Acme"), "Ada")
    away = `{"starts_on":"2026-12-24","ends_on":"2026-12-26","reason":"with her son"}`
    _ = add(admin(), "/residents/1/pauses", away)
    for day in ["2026-11-29", "2026-12-26"] {
      expect is_conflict(raise(admin(), ada, "no_show", day), "not_due")
    }

    statuses = ["", " ", "é".repeat(201), "é".repeat(200)].map(note => {
      raise(admin(), ada, "no_show", "2026-11-30", note).status()
    })

    expect statuses == [400, 400, 400, 201]

    // It's now the 9th in Greenwich, but not at the agency.
    scenarios.move_clock(18h)
    expect raise(admin(), ada, "no_show", "2027-01-09").status() == 400
    scenarios.move_clock(3h)
    expect raise(admin(), ada, "no_show", "2027-01-09").status() == 201
  })
}

test "of those who report the same thing at once, just one is accepted" {
  with_server(() => {
    acme = add_contractor("Acme")
    ada = add_recent_order(acme, "Ada")
    callers = [acme.client, acme.client, admin(), add_coordinator("Cora")]
    replies = tasks.map_index(4, i => raise(callers[i], ada, "no_answer", "2027-01-08"))
    expect replies.count(reply => reply.status() == 201) == 1
    expect replies.count(reply => is_conflict(reply, "already_reported")) == 3
    expect ids_at(admin(), "/alerts").size == 1
  })
}

test "a provider sees the alerts on its own orders, with only the notes that it wrote" {
  with_server(() => {
    (acme, best) = (add_contractor("Acme"), add_contractor("Best"))
    (ada, ben) = (add_recent_order(acme, "Ada"), add_recent_order(acme, "Ben"))
    _ = add_alert(admin(), ada, "no_show", "2027-01-04")
    _ = add_alert(admin(), ada, "no_answer", "2027-01-05")
    _ = add_alert(acme.client, ben, "no_answer", "2027-01-06", "Locked")
    _ = add(admin(), "/orders/{ada}/transfer", `{"provider_id":2,"monday":"2027-01-04"}`)

    shown = json.parse(acme.client.get("/alerts").body)
    expect shown.at("items").items().map(item => item.at("note").opt_text() else "-")
      == ["-", "-", "Locked"]
    expect not acme.client.get("/alerts/2").contains("note")
    expect ids_at(best.client, "/alerts").is_empty()
      and best.client.get("/alerts/1").status() == 404

    expect ids_at(acme.client, "/alerts?order_id={ada}") == [1, 2]
    next = acme.client.get("/alerts?limit=2").text_at("next")
    expect ids_at(acme.client, "/alerts?after={next}") == [3]
  })
}

test "an order with an alert can't be deleted" {
  with_server(() => {
    acme = add_contractor("Acme")
    ada = add_recent_order(acme, "Ada")
    _ = add_alert(acme.client, ada, "no_answer", "2027-01-06")
    acme.file([december.visit("a", ada, "09:00", "11:00")])
    expect is_conflict(admin().delete("/orders/{ada}"), "has_claims")
    acme.file([], withdraws: ["a"])
    expect is_conflict(admin().delete("/orders/{ada}"), "has_alerts")
  })
}

test "a coordinator decides an alert, and can change that, but not open it again" {
  with_server(() => {
    (acme, cora) = (add_contractor("Acme"), add_coordinator("Cora"))
    ada = add_recent_order(acme, "Ada")
    _ = add_alert(cora, ada, "no_show", "2027-01-08")
    _ = add_alert(acme.client, ada, "no_answer", "2027-01-08")
    expect acme.client.put("/alerts/2/outcome", outcome("upheld")).status() == 403
    expect cora.put("/alerts/3/outcome", outcome("upheld")).status() == 404
    for body in [outcome("open"), outcome("upheld", ""), outcome("upheld", "é".repeat(201))] {
      expect cora.put("/alerts/1/outcome", body).status() == 400
    }

    for state in ["upheld", "dismissed"] {
      expect cora.put("/alerts/1/outcome", outcome(state, "It's {state}")).status() == 204
      shown = cora.get("/alerts/1")
      expect shown.text_at("note") == "She phoned"
        and shown.text_at("outcome_note") == "It's {state}"
      expect ids_at(acme.client, "/alerts?state={state}") == [1]
      expect ids_at(cora, "/alerts?state=open") == [2]
    }

    expect is_conflict(raise(cora, ada, "no_show", "2027-01-08"), "already_reported")
  })
}

test "a repeat of a provider's request doesn't show what a coordinator has since written" {
  with_server(() => {
    acme = add_contractor("Acme")
    ada = add_recent_order(acme, "Ada")
    keyed = acme.client.with_header("idempotency-key", "door")
    first = raise(keyed, ada, "no_answer", "2027-01-08")
    decide(1, "dismissed")
    expect raise(keyed, ada, "no_answer", "2027-01-08").body == first.body
  })
}
