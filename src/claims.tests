import keys
import server/scenarios
import ./scene {
  add, add_contractor, add_order, admin, change, contract, pause, test_keys, visit, with_server,
  with_server_on,
}

with scenarios
with Keys, keys.KeyChecks = test_keys()

test "each line is paid fully, partly or not at all, with a reason" {
  with_server(() => {
    acme = add_contractor("Acme")
    ada = add_order(acme, "Ada")
    reply = acme.send([
      visit("fri", ada, "2027-02-05T09:00", 30),
      visit("mon", ada, "2027-02-01T09:00", 55),
      visit("wed", ada, "2027-02-03T09:00", 95),
    ])
    expect [0, 1, 2].map(i => reply.text_at("lines.{i}.verdict.paid"))
      == ["not_at_all", "fully", "partly"]
    expect reply.json_at("lines.2.verdict.adjustments")
      == `[{"reason":"rounding","minutes":-5},{"reason":"weekly_limit","minutes":-30}]`
    expect acme.verdicts()
      == ["fri 0.00 weekly_limit", "mon 24.00 as_ordered", "wed 24.00 weekly_limit"]
    expect acme.client.get("/claims/3").body == reply.json_at("lines.2")
  })
}

test "nothing is paid without an order, a contract and an enrolled worker, or during a pause" {
  with_server(() => {
    (acme, bright) = (add_contractor("Acme"), add_contractor("Bright"))
    (ada, ben) = (add_order(acme, "Ada"), add_order(bright, "Ben"))
    _ = add(admin(), "/residents/1/pauses", pause("2027-02-08", "2027-02-09"))
    change("/contracts/1", contract(ends_on: "2027-02-14"))
    change("/orders/{ada}/end", `{"ends_on":"2027-02-21"}`)
    acme.file([
      visit("a", 99, "2027-02-01T09:00", 60),
      visit("b", ben, "2027-02-02T09:00", 60),
      visit("c", ada, "2027-02-03T09:00", 60, worker: "W9"),
      visit("d", ada, "2027-02-07T23:30", 60),
      visit("e", ada, "2027-02-09T09:00", 60),
      visit("f", ada, "2027-02-14T09:00", 60),
      visit("g", ada, "2027-02-15T09:00", 60),
      visit("h", ada, "2027-02-22T09:00", 60),
    ])
    expect acme.verdicts() == [
      "a 0.00 unknown_order",
      "b 0.00 unknown_order",
      "c 0.00 worker_not_enrolled",
      "d 12.00 paused",
      "e 0.00 paused",
      "f 24.00 as_ordered",
      "g 0.00 no_contract",
      "h 0.00 not_ordered",
    ]
  })
}

test "only the agency can see which of another provider's claims a line overlaps" {
  with_server(() => {
    (acme, bright) = (add_contractor("Acme"), add_contractor("Bright"))
    (ada, ben) = (add_order(acme, "Ada"), add_order(bright, "Ben"))
    acme.file([visit("a", ada, "2027-02-01T09:00", 60), visit("b", ada, "2027-02-01T10:30", 60)])
    bright.file([visit("c", ben, "2027-02-01T09:30", 60)])

    rivals = admin().get("/claims/3/overlaps")
    expect rivals.int_at("items.size") == 1 and rivals.text_at("items.0.reference") == "a"
    expect bright.client.get("/claims/3/overlaps").int_at("items.size") == 0
    expect bright.client.get("/claims?worker=W1").int_at("items.size") == 1
    expect bright.client.get("/claims/1").status() == 404
  })
}

test "a line on an unknown order stays unpaid until it's corrected, even once an order has that id" {
  with_server_on("2027-01-08", () => {
    acme = add_contractor("Acme", service: "errands")
    ada = add_order(acme, "Ada", service: "errands", starts_on: "2026-11-30")
    acme.file([visit("early", ada + 1, "2026-12-01T09:00", 60)])
    expect acme.verdicts() == ["early 0.00 unknown_order"]

    ben = add_order(acme, "Ben", service: "errands", starts_on: "2026-11-30")
    expect ben == ada + 1 and acme.verdicts() == ["early 0.00 unknown_order"]
    change("/contracts/1", contract(service: "errands", hourly_rate: 30))
    acme.file([visit("a", ada, "2026-12-01T14:00", 60)])
    expect acme.verdicts() == ["early 0.00 unknown_order", "a 30.00 as_ordered"]

    acme.file([visit("again", ben, "2026-12-01T09:00", 60).replacing("early")])
    expect acme.verdicts() == ["a 30.00 as_ordered", "again 30.00 as_ordered"]
  })
}

test "a line's overlaps list only the claims that still stand" {
  with_server_on("2027-01-08", () => {
    acme = add_contractor("Acme", service: "errands")
    ada = add_order(acme, "Ada", service: "errands", starts_on: "2026-11-30")
    ben = add_order(acme, "Ben", service: "errands", starts_on: "2026-11-30")
    acme.file([visit("a", ada, "2026-12-01T09:00", 60), visit("b", ben, "2026-12-01T09:30", 60)])
    expect acme.verdicts() == ["a 24.00 as_ordered", "b 12.00 overlap"]
    rivals = acme.client.get("/claims/2/overlaps")
    expect rivals.int_at("items.size") == 1 and rivals.text_at("items.0.reference") == "a"

    acme.file([], withdraws: ["a"])
    expect acme.verdicts() == ["b 24.00 as_ordered"]
    expect acme.client.get("/claims/2/overlaps").int_at("items.size") == 0
  })
}
