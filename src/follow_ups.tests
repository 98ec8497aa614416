import keys
import server/scenarios
import server/test_db
import ./scene {
  add, add_alert, add_contractor, add_order, admin, change, decide, test_keys, with_server_on,
}

with scenarios
with Keys, keys.KeyChecks = test_keys()

fn shown(field: Str) -> List<Text> {
  report = json.parse(admin().get("/reports/follow-ups").body)
  report.at("items").items().map(item => item.at(field).json().replace(`"`, ""))
}

test "an alert stays on the list until it's decided, even once its order has ended" {
  with_server_on("2027-01-08", () => {
    (acme, best) = (add_contractor("Acme"), add_contractor("Best"))
    ada = add_order(acme, "Ada", starts_on: "2026-11-30")
    _ = add_alert(admin(), ada, "no_show", "2027-01-04")
    _ = add_alert(acme.client, ada, "no_answer", "2027-01-07", "Locked")
    _ = add_alert(acme.client, ada, "no_answer", "2027-01-06", "Dark")
    expect shown("day") == ["2027-01-06", "2027-01-07", "2027-01-04"]
    change("/orders/{ada}/end", `{"ends_on":"2027-01-03"}`)
    expect shown("day") == ["2027-01-06", "2027-01-07", "2027-01-04"]
    expect admin().delete("/orders/{ada}").text_at("code") == "has_alerts"
    expect acme.client.get("/reports/follow-ups").status() == 403

    for id in 1..=3 { decide(id, "upheld") }
    expect shown("day").is_empty()
    seen = acme.client.get("/alerts")
    expect json.parse(seen.body)
        .at("items")
        .items()
        .map(item => item.at("note").opt_text() else "-")
      == ["-", "Locked", "Dark"]
    expect not seen.contains("outcome_note")
    expect best.client.get("/alerts").int_at("items.size") == 0
    expect best.client.get("/alerts/2").status() == 404
  })
}

test "an item says whom to call, and alerts of one kind and day are listed by id" {
  with_server_on("2027-01-08", () => {
    (acme, best) = (add_contractor("Acme"), add_contractor("Best"))
    _ = scene.add_resident("Cy")
    ada = add_order(acme, "Ada", starts_on: "2026-11-30")
    ben = add_order(best, "Ben", starts_on: "2026-11-30")
    for order in [ben, ada] { _ = add_alert(admin(), order, "no_show", "2027-01-04") }

    // The alert is still Acme's once its day is Best's.
    _ = add(admin(), "/orders/{ada}/transfer", `{"provider_id":2,"monday":"2026-12-28"}`)
    expect shown("provider_id") == ["2", "1"]
    expect admin().get("/reports/follow-ups").json_at("items.0")
      == `{"id":1,"order_id":2,"day":"2027-01-04","kind":"no_show","state":"open",`
        + `"note":"She phoned","resident":{"id":3,"name":"Ben","address":"Ben Lane"},`
        + `"provider_id":2,"service":"housekeeping"}`
  })
}

test "a list that's read in several pieces is sent whole, and in order" {
  with_server_on("2027-01-08", () => {
    _ = add_order(add_contractor("Acme"), "Ada", starts_on: "2026-11-30")
    with db.Pool = db.new_pool(), db.Db = test_db.of_scene() {
      _ = db.execute("""
        insert into alert (id, provider_id, order_id, day, kind, state, note, is_from_provider)
        select n, 1, 1, date '2027-01-08' - n, 'no_answer', 'open', repeat('é', 200), true
        from generate_series(1, 1000) n
        """)
    }

    expect shown("id") == List.filled_by(1000, at => "{1000 - at}")
  })
}
