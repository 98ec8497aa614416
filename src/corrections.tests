import json
import keys
import tasks
import server/scenarios
import ./scene {
  add_contractor, add_order, admin, entries_of, orders_that_missed, test_keys, visit, with_server,
  with_server_on,
}

with scenarios
with Keys, keys.KeyChecks = test_keys()

test "a correction replaces the original, and frees its time and its allowance" {
  with_server(() => {
    (acme, bright) = (add_contractor("Acme"), add_contractor("Bright"))
    (ada, ben) = (add_order(acme, "Ada"), add_order(bright, "Ben"))
    acme.file([visit("a", ada, "2027-02-01T09:00", 120), visit("b", ada, "2027-02-03T09:00", 60)])
    bright.file([visit("c", ben, "2027-02-01T10:00", 60)])
    expect acme.verdicts() + bright.verdicts()
      == ["a 48.00 as_ordered", "b 0.00 weekly_limit", "c 0.00 overlap"]

    acme.file([visit("a2", ada, "2027-02-01T09:00", 60).replacing("a")])
    expect acme.verdicts() + bright.verdicts()
      == ["b 24.00 as_ordered", "a2 24.00 as_ordered", "c 24.00 as_ordered"]
    expect acme.client.get("/claims?reference=a").text_at("items.0.state") == "replaced"
  })
}

test "a correction may split a visit, and gains nothing by it" {
  with_server(() => {
    acme = add_contractor("Acme", rounding: "up")
    ada = add_order(acme, "Ada")
    acme.file([visit("a", ada, "2027-02-01T09:00", 32)])
    expect acme.verdicts() == ["a 18.00 as_ordered"]

    halves = [visit("b", ada, "2027-02-01T09:00", 16), visit("c", ada, "2027-02-01T09:16", 16)]
    acme.file(halves.map(line => line.replacing("a")))
    expect acme.verdicts() == ["b 12.00 as_ordered", "c 6.00 rounding"]
  })
}

test "only a provider's own standing claim can be corrected or withdrawn" {
  with_server(() => {
    (acme, bright) = (add_contractor("Acme"), add_contractor("Bright"))
    ada = add_order(acme, "Ada")
    acme.file([visit("a", ada, "2027-02-01T09:00", 60)])
    correction = visit("b", ada, "2027-02-02T09:00", 60).replacing("a")
    expect bright.send([], withdraws: ["a"]).text_at("code") == "unknown_claim"
    expect acme.send([correction.replacing("b")]).text_at("code") == "unknown_claim"
    expect acme.send([correction], withdraws: ["a"]).text_at("field") == "withdraws[0]"
    expect acme.verdicts() == ["a 24.00 as_ordered"]

    acme.file([], withdraws: ["a"])
    expect acme.verdicts().is_empty()
    expect acme.send([correction]).text_at("code") == "already_corrected"
  })
}

test "of two corrections to one claim that are sent at once, just one stands" {
  with_server(() => {
    acme = add_contractor("Acme")
    ada = add_order(acme, "Ada")
    acme.file([visit("a", ada, "2027-02-01T09:00", 60)])
    statuses = tasks.map_index(2, i => {
      acme.send([visit("fix{i}", ada, "2027-02-0{i + 2}T09:00", 60).replacing("a")]).status()
    })

    expect statuses.sorted() == [201, 409] and acme.verdicts().size == 1
  })
}

const nobody_came: Str = `{"reason":"Nobody came"}`

test "voiding a false claim pays the true one, and shows who really went without" {
  with_server_on("2027-01-08", () => {
    (acme, best) = (add_contractor("Acme"), add_contractor("Best"))
    ada = add_order(acme, "Ada", starts_on: "2026-09-07")
    ben = add_order(best, "Ben", starts_on: "2026-09-07")
    cora = scene.add_coordinator("Cora")
    acme.file([visit("false", ada, "2026-12-02T08:00", 480)])
    best.file([visit("true", ben, "2026-12-02T09:00", 120)])
    expect acme.verdicts() + best.verdicts() == ["false 48.00 weekly_limit", "true 0.00 overlap"]
    expect orders_that_missed("2026-11-30") == [ben]

    expect acme.client.post("/claims/1/void", nobody_came).status() == 403
    expect cora.post("/claims/1/void", nobody_came).status() == 204
    expect entries_of(acme) == ["48.00 batch", "-48.00 void"]
    expect entries_of(best) == ["48.00 overlap"]
    expect orders_that_missed("2026-11-30") == [ada]
    shown = acme.client.get("/claims/1")
    expect shown.text_at("state") == "voided" and shown.text_at("void_reason") == "Nobody came"
    expect not shown.contains("verdict")

    again = visit("again", ada, "2026-12-02T08:00", 120)
    for reply in [
      cora.post("/claims/1/void", nobody_came),
      acme.send([again.replacing("false")]),
      acme.send([], withdraws: ["false"]),
    ] {
      expect reply.status() == 409 and reply.text_at("code") == "already_corrected"
    }

    acme.file([again])
    expect acme.verdicts() + best.verdicts() == ["again 24.00 overlap", "true 48.00 as_ordered"]
  })
}

test "a void needs a known claim, and a reason of 1 to 200 characters" {
  with_server(() => {
    acme = add_contractor("Acme")
    acme.file([visit("a", add_order(acme, "Ada"), "2027-02-01T09:00", 60)])
    expect admin().post("/claims/2/void", nobody_came).status() == 404
    expect admin().post("/claims/1/void", `{}`).status() == 400
    statuses = [" ".repeat(3), "é".repeat(201), "é".repeat(200)].map(reason => {
      admin().post("/claims/1/void", json.object().put("reason", reason).finish()).status()
    })

    expect statuses == [400, 400, 204]
  })
}

test "voiding a correction frees its allowance, and doesn't bring the original back" {
  with_server(() => {
    acme = add_contractor("Acme")
    ada = add_order(acme, "Ada")
    acme.file([visit("a", ada, "2027-02-01T09:00", 60), visit("b", ada, "2027-02-03T09:00", 60)])
    acme.file([visit("a2", ada, "2027-02-01T09:00", 120).replacing("a")])
    expect admin().post("/claims/1/void", nobody_came).text_at("code") == "already_corrected"
    expect admin().post("/claims/3/void", nobody_came).status() == 204
    expect acme.verdicts() == ["b 24.00 as_ordered"]
    expect entries_of(acme).last_items(2) == ["-48.00 void", "24.00 void"]
  })
}

test "of the voids and corrections that wait behind a long change, just one ends the claim" {
  with_server(() => {
    acme = add_contractor("Acme")
    acme.file([visit("a", add_order(acme, "Ada"), "2027-02-01T09:00", 60)])
    (_, statuses) = tasks.all(
      () => scene.hold_the_turn(45s),
      () => tasks.map_index(3, i => {
        scenarios.wait(1s)
        if i == 2 { return acme.send([], withdraws: ["a"]).status() }
        admin().post("/claims/1/void", nobody_came).status()
      }),
    )
    expect statuses.filter(status => status != 409) is [201 | 204]
    expect acme.verdicts().is_empty() and entries_of(acme).size == 2
  })
}
