import json
import keys
import random
import server/scenarios
import ./rules/calendar { Period }
import ./rules/samples { day }
import ./scene {
  add_contractor, add_order, add_provider, admin, change, test_keys, visit, with_server,
  with_server_on,
}

with scenarios
with Keys, keys.KeyChecks = test_keys()

test "coordinators keep each provider's roster" {
  with_server(() => {
    (acme, bright) = (add_provider("Acme"), add_provider("Bright"))
    (path, wanda) = ("/providers/{acme.id}/workers", `{"name":"Wanda","starts_on":"2026-01-01"}`)
    expect acme.client.put("{path}/W1", wanda).status() == 403
    expect admin().put("{path}/w-1", wanda).status() == 404
    expect admin().put("{path}/W1", wanda).status() == 204
    expect admin().put("{path}/W1", `{"name":"Wendy","starts_on":"2026-01-01"}`).status() == 204

    expect acme.client.get("/workers").json_at("items")
      == `[{"provider_id":1,"worker":"W1","name":"Wendy","starts_on":"2026-01-01"}]`
    expect bright.client.get("/workers").int_at("items.size") == 0
  })
}

// The worker's rows, read a few at a time so that a page ends among them.
fn rows_of(provider: scene.Provider, worker: Str) -> List<Enrollment> {
  var rows = List<Enrollment>(), after = ""
  loop {
    page = json.parse(provider.client.get("/workers?limit=3&after={after}").body)
    rows.append(page.at("items").decode<List<Enrollment>>())
    after = page.at("next").opt_text() else return rows.filter(row => row.worker == worker)
  }
}

test "a worker who comes back keeps her earlier pay" {
  with_server_on("2027-01-08", () => {
    acme = add_contractor("Acme")
    ada = add_order(acme, "Ada", starts_on: "2026-09-07", weekly_minutes: 240)
    path = "/providers/{acme.id}/workers/W1"
    change(path, `{"name":"Wanda","starts_on":"2026-01-01","ends_on":"2026-09-30"}`)
    acme.file(["09-09", "10-14", "12-02"].map(day => visit(day, ada, "2026-{day}T09:00", 120)))
    after_leaving = acme.verdicts()
    expect after_leaving == [
      "09-09 48.00 as_ordered",
      "10-14 0.00 worker_not_enrolled",
      "12-02 0.00 worker_not_enrolled",
    ]

    change(path, `{"name":"Wanda","starts_on":"2026-12-01"}`)
    expect acme.verdicts()
      == ["09-09 48.00 as_ordered", "10-14 0.00 worker_not_enrolled", "12-02 48.00 as_ordered"]
    expect acme.client.get("/providers/{acme.id}/statements").json_at("items.0.taken_back")
      == "0.00"
    expect rows_of(acme, "W1").map(row => "{row.starts_on}") == ["2026-01-01", "2026-12-01"]

    expect acme.client.delete("{path}/periods/2026-12-01").status() == 403
    expect admin().delete("{path}/periods/2026-12-02").status() == 404
    expect admin().delete("{path}/periods/2026-12-01").status() == 204
    expect acme.verdicts() == after_leaving
    expect admin().delete("{path}/periods/2026-12-01").status() == 404

    change(path, `{"name":"Wanda","starts_on":"2026-09-15"}`)
    expect rows_of(acme, "W1").size == 1
    expect acme.verdicts()
      == ["09-09 0.00 worker_not_enrolled", "10-14 48.00 as_ordered", "12-02 48.00 as_ordered"]
  })
}

test "a change to a worker's periods leaves her colleagues, and her other provider, alone" {
  with_server(() => {
    (acme, bright) = (add_contractor("Acme"), add_contractor("Bright"))
    others = rows_of(acme, "W2") + rows_of(bright, "W1")
    change("/providers/{acme.id}/workers/W1", `{"name":"Wanda","starts_on":"2026-01-01"}`)
    expect admin().delete("/providers/{acme.id}/workers/W1/periods/2026-01-01").status() == 204
    expect rows_of(acme, "W1").is_empty()
    expect rows_of(acme, "W2") + rows_of(bright, "W1") == others
  })
}

// She has a visit on every day of February, so its verdict says whether she was enrolled.
test "an enrollment replaces the periods that share a day with it, and changes no other day" {
  set_time_limit(5m)
  var dice = random.new(u64(each(0..4)))
  with_server(() => {
    acme = add_contractor("Acme")
    (ada, path) = (add_order(acme, "Ada"), "/providers/{acme.id}/workers/W9")
    february = day(0).through(day(27))
    acme.file(february.map(date => visit("{date}", ada, "{date}T09:00", 15, "W9")))

    var periods = List<Period>()
    for step in 0..30 {
      first = dice.below(25)
      last = if dice.below(8) == 0 { none } else { some(day(first + dice.below(4))) }
      new = Period { starts_on: day(first), ends_on: last }
      name = "Wanda {step}"
      change(
        path,
        json.object()
          .put("name", name)
          .put("starts_on", new.starts_on)
          .put("ends_on", last)
          .finish(),
      )
      periods.retain(period => not february.any(date => period.has(date) and new.has(date)))
      periods.push(new)

      expect rows_of(acme, "W9") == periods.sorted_by(period => period.starts_on).map(period => {
        Period { starts_on, ends_on } = period
        Enrollment { provider_id: acme.id, worker: "W9", name, starts_on, ends_on }
      })

      expect acme.verdicts() == february.map(date => {
        is_enrolled = periods.any(period => period.has(date))
        "{date} {if is_enrolled { "6.00 as_ordered" } else { "0.00 worker_not_enrolled" }}"
      })
    }
  })
}
