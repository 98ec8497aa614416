import error
import keys
import tasks
import server/scenarios
import server/test_db
import ./scene {
  add, add_contractor, add_order, admin, change, contract, pause, test_keys, verdicts_shown, visit,
  with_server, with_server_on,
}

with scenarios
with Keys, keys.KeyChecks = test_keys()

test "the database itself refuses to count a worker's minute twice" {
  with_server(() => {
    acme = add_contractor("Acme")
    (ada, ben) = (add_order(acme, "Ada"), add_order(acme, "Ben"))
    acme.file([visit("a", ada, "2027-02-01T09:00", 60), visit("b", ben, "2027-02-01T09:30", 60)])

    with db.Pool = db.new_pool(), db.Db = test_db.of_scene() {
      expect db.all<Text>("select amount from claim_day order by claim_id") == ["24.00", "12.00"]
      expect db.execute(
        "update claim_day set worked = multirange(int8range(start_minute, end_minute))"
      ) fails error.Error { status: 409, .. }
    }
  })
}

test "a worker isn't paid for two homes at once, even by rounding up" {
  with_server(() => {
    (acme, bright) = (add_contractor("Acme"), add_contractor("Bright", rounding: "up"))
    acme.file([visit("a", add_order(acme, "Ada"), "2027-02-01T09:00", 60)])
    bright.file([visit("b", add_order(bright, "Ben"), "2027-02-01T09:55", 60)])
    expect acme.verdicts() + bright.verdicts() == ["a 24.00 as_ordered", "b 22.00 overlap"]
  })
}

test "when providers claim a worker's hour at the same moment, just one is paid" {
  with_server(() => {
    providers = ["Acme", "Bright", "Care"].map(name => add_contractor(name))
    orders = providers.map(provider => add_order(provider, "Ada"))
    _ = tasks.map_index(3, i => providers[i].send([visit("a", orders[i], "2027-02-01T09:00", 60)]))
    expect providers.flat_map(provider => provider.verdicts()).sorted()
      == ["a 0.00 overlap", "a 0.00 overlap", "a 24.00 as_ordered"]
  })
}

test "a visit gains nothing by being split across batches, at midnight or around a colleague" {
  with_server(() => {
    acme = add_contractor("Acme", rounding: "up")
    ada = add_order(acme, "Ada")
    acme.file([visit("a1", ada, "2027-02-01T09:05", 5)])
    acme.file([
      visit("a2", ada, "2027-02-01T09:00", 5),
      visit("whole", ada, "2027-02-08T23:55", 10),
      visit("b1", ada, "2027-02-15T23:55", 5),
      visit("b2", ada, "2027-02-16T00:00", 5),
      visit("c1", ada, "2027-02-22T09:00", 5),
      visit("colleague", ada, "2027-02-22T09:01", 10, worker: "W2"),
      visit("c2", ada, "2027-02-22T09:05", 5),
    ])
    expect acme.verdicts() == [
      "a1 0.00 rounding",
      "a2 6.00 as_ordered",
      "whole 12.00 as_ordered",
      "b1 6.00 as_ordered",
      "b2 6.00 as_ordered",
      "c1 6.00 as_ordered",
      "colleague 6.00 as_ordered",
      "c2 0.00 rounding",
    ]
  })
}

test "a visit gains nothing by being split around its worker's own earlier line" {
  with_server(() => {
    acme = add_contractor("Acme", rounding: "down")
    ada = add_order(acme, "Ada")
    change("/orders/{ada}/amounts", `{"monday":"2027-02-01","weekly_minutes":240}`)
    acme.file([visit("short", ada, "2027-02-01T10:00", 20)])
    acme.file([visit("whole", ada, "2027-02-01T09:00", 180)])
    expect acme.verdicts() == ["short 6.00 rounding", "whole 66.00 duplicate"]

    halves = [visit("a", ada, "2027-02-01T09:00", 85), visit("b", ada, "2027-02-01T10:25", 95)]
    acme.file(halves.map(line => line.replacing("whole")))
    expect acme.verdicts() == ["short 6.00 rounding", "a 24.00 duplicate", "b 42.00 as_ordered"]
  })
}

test "splitting a visit doesn't move it behind a colleague who arrived in the same minute" {
  with_server(() => {
    acme = add_contractor("Acme", rounding: "down")
    ada = add_order(acme, "Ada")
    acme.file([
      visit("whole", ada, "2027-02-01T09:00", 25),
      visit("colleague", ada, "2027-02-01T09:00", 25, "W2"),
    ])
    expect acme.verdicts() == ["whole 6.00 rounding", "colleague 12.00 as_ordered"]

    halves = [visit("a", ada, "2027-02-01T09:00", 15), visit("b", ada, "2027-02-01T09:15", 10)]
    acme.file(halves.map(line => line.replacing("whole")))
    expect acme.verdicts() == ["colleague 12.00 as_ordered", "a 6.00 as_ordered", "b 0.00 rounding"]
  })
}

// Sends a batch in each order that its lines can be listed in. `verdicts` is sorted by reference.
fn expect_however_listed(provider: scene.Provider, lines: [scene.Line], verdicts: [Text]) {
  for number, listing in scene.listings_of(lines) {
    tag = "{lines.size}/{number}/"
    sent = listing.map(line => scene.Line { ..line, reference: tag + line.reference })
    provider.file(sent)
    expect provider.verdicts().sorted() == verdicts.map(verdict => tag + verdict)
    provider.file([], withdraws: sent.map(line => copy line.reference))
  }
}

test "within a batch, the order with the lower id keeps a minute, however the lines are listed" {
  is_ada_first = each(true, false)
  with_server_on("2027-01-08", () => {
    acme = add_contractor("Acme")
    change("/contracts/1", contract(rounding: "up", step_minutes: 60))
    names = if is_ada_first { ["Ada", "Ben"] } else { ["Ben", "Ada"] }
    ids = names.map(name => add_order(acme, name, starts_on: "2026-09-07", weekly_minutes: 240))
    (ada, ben) = if is_ada_first { (ids[0], ids[1]) } else { (ids[1], ids[0]) }

    early = visit("a", ada, "2026-12-02T08:00", 10)
    first_half = visit("b", ada, "2026-12-02T09:00", 20)
    other_home = visit("c", ben, "2026-12-02T09:39", 1)
    second_half = visit("d", ada, "2026-12-02T09:20", 20)
    expect_however_listed(
      acme,
      [early, first_half, other_home, second_half],
      if is_ada_first {
        ["a 24.00 as_ordered", "b 0.00 rounding", "c 0.00 overlap", "d 0.00 rounding"]
      } else {
        ["a 4.00 as_ordered", "b 8.00 as_ordered", "c 24.00 as_ordered", "d 7.60 overlap"]
      },
    )

    whole = visit("b", ada, "2026-12-02T09:00", 40)
    expect_however_listed(
      acme,
      [early, whole, other_home],
      if is_ada_first {
        ["a 24.00 as_ordered", "b 0.00 rounding", "c 0.00 overlap"]
      } else {
        ["a 4.00 as_ordered", "b 15.60 overlap", "c 24.00 as_ordered"]
      },
    )
  })
}

test "between duplicates in a batch, the line listed first keeps the time" {
  with_server(() => {
    acme = add_contractor("Acme")
    ada = add_order(acme, "Ada")
    acme.file([visit("z", ada, "2027-02-01T09:30", 60), visit("a", ada, "2027-02-01T09:00", 60)])
    expect acme.verdicts() == ["z 24.00 as_ordered", "a 12.00 duplicate"]
  })
}

test "a repeat is an overlap only if some of its time counts on another order" {
  with_server_on("2027-01-08", () => {
    acme = add_contractor("Acme")
    ada = add_order(acme, "Ada", starts_on: "2026-11-30")
    ben = add_order(acme, "Ben", starts_on: "2026-11-30")
    lines = [visit("a", ada, "2026-12-01T11:00", 10), visit("b", ben, "2026-12-01T11:08", 10)]

    acme.file(lines)
    expect acme.verdicts() == ["a 6.00 as_ordered", "b 3.20 overlap"]

    acme.file(lines.map(line => scene.Line { ..line, reference: "{line.reference} again" }))
    expect verdicts_shown() == [
      "a: 6.00 fully as_ordered, 15 of 10, rounding 5",
      "b: 3.20 partly overlap, 8 of 10, overlap -2",
      "a again: 0.00 not_at_all duplicate, 0 of 10, duplicate -10",
      "b again: 0.00 not_at_all overlap, 0 of 10, overlap -10",
    ]

    acme.file([visit("longer", ada, "2026-12-01T11:00", 12)])
    expect verdicts_shown()[4] == "longer: 0.00 not_at_all overlap, 0 of 12, overlap -12"
    expect acme.verdicts()[0] == "a 4.00 as_ordered"
  })
}

test "a half that's filed after a rival claim is paid as a late claim, and its day earns less" {
  with_server(() => {
    acme = add_contractor("Acme", rounding: "up")
    (ada, ben) = (add_order(acme, "Ada"), add_order(acme, "Ben"))
    acme.file([
      visit("early", ada, "2027-02-01T08:00", 5),
      visit("a", ada, "2027-02-01T09:00", 5),
      visit("b", ada, "2027-02-01T09:05", 5),
      visit("rival", ben, "2027-02-01T09:09", 60),
    ])
    expect acme.verdicts()[..3] == ["early 6.00 as_ordered", "a 0.00 rounding", "b 0.00 rounding"]

    acme.file([visit("late b", ada, "2027-02-01T09:05", 5).replacing("b")])
    expect acme.verdicts() == [
      "early 2.00 as_ordered",
      "a 2.00 as_ordered",
      "rival 24.00 as_ordered",
      "late b 1.60 overlap",
    ]

    acme.file([visit("whole", ada, "2027-02-01T09:00", 10)], withdraws: ["a", "late b"])
    expect acme.verdicts()[2] == "whole 3.60 overlap"
  })
}

test "halves around a rival claim earn more than the whole only if one is in a later batch" {
  with_server(() => {
    acme = add_contractor("Acme", rounding: "up")
    (ada, ben) = (add_order(acme, "Ada"), add_order(acme, "Ben"))
    (whole, rival) =
      (visit("whole", ada, "2027-02-01T09:00", 10), visit("rival", ben, "2027-02-01T09:02", 4))
    acme.file([visit("early", ada, "2027-02-01T08:00", 1), whole, rival])
    expect acme.verdicts()[..2] == ["early 6.00 as_ordered", "whole 0.00 rounding"]

    acme.file([visit("late", ada, "2027-02-01T09:00", 10).replacing("whole")])
    expect acme.verdicts()[2] == "late 2.40 overlap"

    (a, b) = (visit("a", ada, "2027-02-01T09:00", 5), visit("b", ada, "2027-02-01T09:05", 5))
    acme.file([a, visit("between", ben, "2027-02-01T09:02", 4), b], withdraws: ["late", "rival"])
    expect acme.verdicts()
      == ["early 6.00 as_ordered", "a 0.00 rounding", "between 0.00 overlap", "b 0.00 rounding"]

    acme.file([visit("late b", ada, "2027-02-01T09:05", 5).replacing("b")])
    expect acme.verdicts() == [
      "early 0.40 as_ordered",
      "a 2.00 as_ordered",
      "between 0.40 overlap",
      "late b 1.60 overlap",
    ]
  })
}

test "an overlap before midnight doesn't stop the rest of a visit from being rounded up" {
  with_server(() => {
    acme = add_contractor("Acme", rounding: "up")
    (ada, ben) = (add_order(acme, "Ada"), add_order(acme, "Ben"))
    acme.file([visit("a", ada, "2027-02-01T23:00", 60), visit("b", ben, "2027-02-01T23:50", 15)])
    expect acme.verdicts() == ["a 24.00 as_ordered", "b 6.00 as_ordered"]
  })
}

test "a late claim takes back the time that its week had carried forward" {
  with_server(() => {
    acme = add_contractor("Acme")
    ada = add_order(acme, "Ada", carry: 600)
    acme.file([visit("a", ada, "2027-02-01T09:00", 30)])
    acme.file([visit("b", ada, "2027-02-15T09:00", 330)])
    expect acme.verdicts() == ["a 12.00 as_ordered", "b 132.00 as_ordered"]

    acme.file([visit("late", ada, "2027-02-09T09:00", 60)])
    expect acme.verdicts()
      == ["a 12.00 as_ordered", "b 108.00 weekly_limit", "late 24.00 as_ordered"]
  })
}

test "an order with more lines than are loaded at once carries its time from piece to piece" {
  set_time_limit(5m)
  with_server(() => {
    acme = add_contractor("Acme")
    ada = add_order(acme, "Ada", carry: 600)
    copies = List.filled_by(lines_at_once, n => visit("copy {n}", ada, "2027-02-14T09:00", 30))
    acme.file(
      [visit("a", ada, "2027-02-01T09:00", 60), visit("b", ada, "2027-02-21T09:00", 600)] + copies
    )
    expect acme.verdicts()[..3]
      == ["a 24.00 as_ordered", "b 108.00 weekly_limit", "copy 0 12.00 as_ordered"]

    change(
      "/orders/{ada}/amounts",
      `{"monday":"2027-02-01","weekly_minutes":180,"carry_limit_minutes":600}`,
    )
    expect acme.verdicts()[1] == "b 180.00 weekly_limit"
  })
}

test "a pause that's recorded late takes back pay, and frees the worker's time" {
  with_server(() => {
    (acme, bright) = (add_contractor("Acme"), add_contractor("Bright"))
    acme.file([visit("a", add_order(acme, "Ada"), "2027-02-03T09:00", 60)])
    bright.file([visit("b", add_order(bright, "Ben"), "2027-02-03T09:00", 60)])

    id = add(admin(), "/residents/1/pauses", pause("2027-02-02", "2027-02-04"))
    expect acme.verdicts() + bright.verdicts() == ["a 0.00 paused", "b 24.00 as_ordered"]
    change("/pauses/{id}", pause("2027-02-09", "2027-02-09"))
    expect acme.verdicts() + bright.verdicts() == ["a 24.00 as_ordered", "b 0.00 overlap"]
  })
}

test "a change to a roster, an order or a contract reaches claims that were already decided" {
  with_server(() => {
    acme = add_contractor("Acme")
    ada = add_order(acme, "Ada")
    acme.file([visit("a", ada, "2027-02-10T09:00", 180, worker: "W9")])

    change("/providers/{acme.id}/workers/W9", `{"name":"Nina","starts_on":"2027-02-10"}`)
    expect acme.verdicts() == ["a 48.00 weekly_limit"]
    change("/orders/{ada}/amounts", `{"monday":"2027-02-08","weekly_minutes":180}`)
    expect acme.verdicts() == ["a 72.00 as_ordered"]
    change("/contracts/1", contract(hourly_rate: 30))
    expect acme.verdicts() == ["a 90.00 as_ordered"]
    change("/contracts/1", contract(ends_on: "2027-02-09", hourly_rate: 30))
    expect acme.verdicts() == ["a 0.00 no_contract"]
    _ = add(admin(), "/providers/{acme.id}/contracts", contract(starts_on: "2027-02-10"))
    expect acme.verdicts() == ["a 72.00 as_ordered"]
    change("/orders/{ada}/end", `{"ends_on":"2027-02-09"}`)
    expect acme.verdicts() == ["a 0.00 not_ordered"]
  })
}
