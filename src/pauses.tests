import json
import keys
import random
import server/scenarios
import ./rules/calendar { Period }
import ./rules/samples { day }
import ./scene {
  add, add_contractor, add_order, admin, change, pause, test_keys, visit, with_server,
  with_server_on,
}

with scenarios
with Keys, keys.KeyChecks = test_keys()

test "a provider sees when its order is paused, but not why" {
  with_server(() => {
    acme = add_contractor("Acme")
    order = "/orders/{add_order(acme, "Ada")}"
    id = add(admin(), "/residents/1/pauses", `{"starts_on":"2027-02-03","reason":"in hospital"}`)
    meals = `{"service":"meals","starts_on":"2027-02-01","reason":"family visit"}`
    _ = add(admin(), "/residents/1/pauses", meals)

    expect acme.client.get(order).json_at("pauses") == `[{"starts_on":"2027-02-03"}]`
    expect acme.client.get("/residents/1/pauses").status() == 403
    expect admin().get("/residents/1/pauses").text_at("items.0.reason") == "in hospital"

    expect admin().put("/pauses/{id}", pause("2027-02-03", "2027-02-02")).status() == 400
    change("/pauses/{id}", pause("2027-02-03", "2027-02-09"))
    expect acme.client.get(order).text_at("pauses.0.ends_on") == "2027-02-09"

    expect admin().delete("/pauses/{id}").status() == 204
    expect acme.client.get(order).int_at("pauses.size") == 0
  })
}

const since_december = `{"starts_on":"2026-12-10","reason":"in hospital"}`
const home_in_january = `{"starts_on":"2026-12-10","ends_on":"2027-01-05","reason":"in hospital"}`

test "a provider sees just the part of a pause that's within its order, and a coordinator all" {
  with_server_on("2027-01-08", () => {
    acme = add_contractor("Acme")
    ada = "/orders/{add_order(acme, "Ada", starts_on: "2026-11-30")}"
    ben = "/orders/{add_order(acme, "Ben", starts_on: "2026-11-30")}"
    change("{ada}/end", `{"ends_on":"2026-12-13"}`)
    id = add(admin(), "/residents/1/pauses", since_december)
    before = acme.client.get(ada)
    expect before.json_at("pauses") == `[{"starts_on":"2026-12-10","ends_on":"2026-12-13"}]`
    expect admin().get(ada).json_at("pauses") == `[{"starts_on":"2026-12-10"}]`

    change("/pauses/{id}", home_in_january)
    expect acme.client.get(ada).body == before.body
    expect admin().get(ada).json_at("pauses")
      == `[{"starts_on":"2026-12-10","ends_on":"2027-01-05"}]`

    winter = `{"starts_on":"2026-10-10","ends_on":"2027-01-20","reason":"with his son"}`
    _ = add(admin(), "/residents/2/pauses", winter)
    expect acme.client.get(ben).json_at("pauses")
      == `[{"starts_on":"2026-11-30","ends_on":"2027-01-20"}]`
    expect admin().get(ben).json_at("pauses")
      == `[{"starts_on":"2026-10-10","ends_on":"2027-01-20"}]`
  })
}

test "a former provider's ledger doesn't show when its resident came home" {
  with_server_on("2027-01-08", () => {
    acme = add_contractor("Acme")
    ada = add_order(acme, "Ada", starts_on: "2026-11-30")
    change("/orders/{ada}/end", `{"ends_on":"2026-12-13"}`)
    id = add(admin(), "/residents/1/pauses", since_december)
    acme.file([visit("a", ada, "2026-12-08T09:00", 15)])
    scene.outdate_verdicts()

    change("/pauses/{id}", home_in_january)
    expect scene.entries_of(acme) == ["6.00 batch"]
  })
}

fn pauses_shown(client: scenarios.TestClient, order_id: Int) -> List<Period> {
  json.decode<List<Period>>(client.get("/orders/{order_id}").json_at("pauses"))
}

// The order begins on day 7, and may end on day 20. Pauses begin and end on each side of those, and
// are recorded in any order, which mustn't show either.
test "however pauses fall, a provider sees just their days within its order" {
  (order_end, seed) = (each(some(20), none), u64(each(0..2)))
  edges = [0, 6, 7, 8, 19, 20, 21, 27]
  var pauses = edges.flat_map(first => {
    ends = edges.filter(last => last >= first).map(last => some(day(last))) + [none]
    ends.map(ends_on => Period { starts_on: day(first), ends_on })
  })

  var dice = random.new(seed)
  dice.shuffle(edit pauses)
  with_server(() => {
    acme = add_contractor("Acme")
    ada = add_order(acme, "Ada", starts_on: "{day(7)}")
    if order_end is some(last) {
      change("/orders/{ada}/end", json.object().put("ends_on", day(last)).finish())
    }

    var whole = List<Period>(), within = List<Period>()
    for period in pauses {
      ends_on = period.ends_on.map(last => "{last}")
      _ = add(admin(), "/residents/1/pauses", pause("{period.starts_on}", ends_on))
      days = day(7).through(day(order_end else 40)).filter(date => period.has(date))
      last = days.last() else continue
      whole.push(period)
      within.push(Period { starts_on: days[0], ends_on: if last == day(40) { none } else { last } })
    }

    expect pauses_shown(acme.client, ada)
      == within.sorted_by(period => (period.starts_on, period.ends_on else day(40)))
    expect Set.of(pauses_shown(admin(), ada)) == Set.of(whole)
  })
}
