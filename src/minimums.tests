// The owner's worked examples of a minimum for each visit, and what it mustn't do for a split one.
import keys
import sql
import server/db { Schema }
import server/scenarios
import server/test_db
import ./database
import ./main
import ./scene {
  Provider, add, add_alert, add_contractor, add_order, admin, change, contract, entries_of,
  test_keys, verdicts_shown, visit, with_server_on,
}

with scenarios
with Keys, keys.KeyChecks = test_keys()

// Its first contract is for housekeeping, and has no minimum.
fn add_errands_firm(name: Str) -> Provider {
  firm = add_contractor(name)
  terms = contract(service: "errands", minimum_minutes: 30)
  _ = add(admin(), "/providers/{firm.id}/contracts", terms)
  firm
}

fn add_errands_order(provider: Provider, resident: Str) -> Int {
  add_order(provider, resident, service: "errands", starts_on: "2026-11-30")
}

fn five_minutes(order_id: Int, day: Int) -> scene.Line {
  visit("{day}", order_id, "2026-12-0{day}T09:00", 5)
}

test "a short visit is brought up to the minimum, and a longer one isn't" {
  with_server_on("2027-01-08", () => {
    acme = add_errands_firm("Acme")
    ada = add_errands_order(acme, "Ada")
    acme.file([
      visit("a", ada, "2026-12-01T09:00", 5),
      visit("b", ada, "2026-12-02T09:00", 30),
      visit("c", ada, "2026-12-03T09:00", 40),
    ])
    expect verdicts_shown() == [
      "a: 12.00 fully as_ordered, 30 of 5, minimum 25",
      "b: 12.00 fully as_ordered, 30 of 30",
      "c: 18.00 fully as_ordered, 45 of 40, rounding 5",
    ]
  })
}

test "each of a day's visits has its minutes added before the day is rounded" {
  with_server_on("2027-01-08", () => {
    acme = add_errands_firm("Acme")
    ada = add_errands_order(acme, "Ada")
    acme.file([visit("a", ada, "2026-12-01T09:00", 10), visit("b", ada, "2026-12-01T17:00", 20)])
    expect verdicts_shown() == [
      "a: 12.00 fully as_ordered, 30 of 10, minimum 20",
      "b: 12.00 fully as_ordered, 30 of 20, minimum 10",
    ]

    change("/contracts/2", contract(service: "errands", minimum_minutes: 20))
    expect verdicts_shown() == [
      "a: 6.00 fully as_ordered, 15 of 10, minimum 10, rounding -5",
      "b: 12.00 fully as_ordered, 30 of 20, rounding 10",
    ]
  })
}

test "added minutes use the week's allowance, and never pass it" {
  with_server_on("2027-01-08", () => {
    acme = add_errands_firm("Acme")
    ada = add_errands_order(acme, "Ada")
    long = visit("1", ada, "2026-12-01T09:00", 105)
    acme.file([long, five_minutes(ada, 2), five_minutes(ada, 3)])
    expect verdicts_shown() == [
      "1: 42.00 fully as_ordered, 105 of 105",
      "2: 6.00 fully as_ordered, 15 of 5, minimum 25, weekly_limit -15",
      "3: 0.00 not_at_all weekly_limit, 0 of 5, minimum 25, weekly_limit -30",
    ]
  })
}

test "added minutes hold none of the worker's time, and a day with an overlap gets none" {
  with_server_on("2027-01-08", () => {
    acme = add_errands_firm("Acme")
    (ada, ben) = (add_errands_order(acme, "Ada"), add_errands_order(acme, "Ben"))
    acme.file([visit("a", ada, "2026-12-01T11:00", 5), visit("b", ben, "2026-12-01T11:05", 10)])
    expect acme.verdicts() == ["a 12.00 as_ordered", "b 12.00 as_ordered"]

    acme.file([visit("c", ben, "2026-12-01T11:03", 10).replacing("b")])
    expect verdicts_shown() == [
      "a: 12.00 fully as_ordered, 30 of 5, minimum 25",
      "c: 3.20 partly overlap, 8 of 10, overlap -2",
    ]

    acme.file([visit("d", ben, "2026-12-01T17:00", 7)])
    expect verdicts_shown()[2] == "d: 2.80 fully as_ordered, 7 of 7"
  })
}

test "a visit with no minutes that count gets no minimum" {
  with_server_on("2027-01-08", () => {
    acme = add_errands_firm("Acme")
    ada = add_errands_order(acme, "Ada")
    away = `{"starts_on":"2026-12-01","ends_on":"2026-12-01","reason":"with her son"}`
    _ = add(admin(), "/residents/1/pauses", away)
    _ = add_alert(admin(), ada, "no_show", "2026-12-02")
    again = scene.Line { ..five_minutes(ada, 3), reference: "again" }
    acme.file([five_minutes(ada, 1), five_minutes(ada, 2), five_minutes(ada, 3), again])
    expect verdicts_shown() == [
      "1: 0.00 not_at_all paused, 0 of 5, paused -5",
      "2: 0.00 not_at_all disputed, 0 of 5, disputed -5",
      "3: 12.00 fully as_ordered, 30 of 5, minimum 25",
      "again: 0.00 not_at_all duplicate, 0 of 5, duplicate -5",
    ]
  })
}

test "each side of midnight has its own day's minimum" {
  with_server_on("2027-01-08", () => {
    acme = add_errands_firm("Acme")
    acme.file([visit("a", add_errands_order(acme, "Ada"), "2026-12-01T23:50", 50)])
    expect verdicts_shown() == ["a: 30.00 fully as_ordered, 75 of 50, minimum 20, rounding 5"]

    change("/contracts/2", contract(service: "errands", ends_on: "2026-12-01", minimum_minutes: 15))
    renewal = contract(service: "errands", starts_on: "2026-12-02", minimum_minutes: 60)
    _ = add(admin(), "/providers/{acme.id}/contracts", renewal)
    expect verdicts_shown() == ["a: 30.00 fully as_ordered, 75 of 50, minimum 25"]
  })
}

test "added minutes aren't help, and go when the contract is sent again without its minimum" {
  with_server_on("2027-01-08", () => {
    acme = add_errands_firm("Acme")
    ada = add_errands_order(acme, "Ada")
    acme.file([1, 2, 3, 4].map(day => five_minutes(ada, day)))
    expect entries_of(acme) == List.filled(4, "12.00 batch")
    expect admin().get("/reports/missed-visits").json_at("items.0.short_weeks") == `["2026-11-30"]`

    change("/contracts/2", contract(service: "errands"))
    expect admin().get("/contracts").int_at("items.1.minimum_minutes") == 0
    expect verdicts_shown()
      == [1, 2, 3, 4].map(day => "{day}: 0.00 not_at_all rounding, 0 of 5, rounding -5")
    expect entries_of(acme)[4..] == List.filled(4, "-12.00 contract")
  })
}

test "lines that touch or share time get one minimum, even from different batches" {
  with_server_on("2027-01-08", () => {
    acme = add_errands_firm("Acme")
    ada = add_errands_order(acme, "Ada")
    acme.file([visit("b", ada, "2026-12-02T09:05", 5), visit("a", ada, "2026-12-02T09:00", 5)])
    expect verdicts_shown() == [
      "b: 12.00 fully as_ordered, 30 of 5, minimum 20, rounding 5",
      "a: 0.00 not_at_all rounding, 0 of 5, rounding -5",
    ]

    acme.file([visit("c", ada, "2026-12-02T09:08", 12)])
    expect verdicts_shown()[2]
      == "c: 6.00 fully as_ordered, 15 of 12, duplicate -2, minimum 10, rounding -5"
    expect acme.verdicts() == ["b 6.00 as_ordered", "a 0.00 rounding", "c 6.00 as_ordered"]
  })
}

test "another worker makes another visit, and a break of a minute doesn't" {
  with_server_on("2027-01-08", () => {
    acme = add_errands_firm("Acme")
    ada = add_errands_order(acme, "Ada")
    colleague = visit("c", ada, "2026-12-02T09:20", 5, worker: "W2")
    acme.file([
      visit("a", ada, "2026-12-02T09:00", 10),
      visit("b", ada, "2026-12-02T09:11", 9),
      colleague,
    ])
    expect acme.verdicts() == ["a 6.00 as_ordered", "b 6.00 as_ordered", "c 12.00 as_ordered"]
  })
}

test "lines a minute apart get one minimum, in one batch or four, and in any order" {
  batch_size = each(4, 1)
  with_server_on("2027-01-08", () => {
    acme = add_errands_firm("Acme")
    ada = add_errands_order(acme, "Ada")
    acme.file([visit("real", ada, "2026-12-03T09:00", 90)])
    pieces = [
      visit("a", ada, "2026-12-01T09:00", 4),
      visit("b", ada, "2026-12-01T09:05", 4),
      visit("c", ada, "2026-12-01T09:10", 4),
      visit("d", ada, "2026-12-01T09:15", 4),
    ]

    for number, listing in scene.listings_of(pieces) {
      lines = listing.map(line => scene.Line { ..line, reference: "{line.reference}{number}" })
      for batch in lines.chunks(batch_size) { acme.file(batch) }
      expect verdicts_shown().sorted() == [
        "a{number}: 0.00 not_at_all rounding, 0 of 4, rounding -4",
        "b{number}: 6.00 fully as_ordered, 15 of 4, rounding 11",
        "c{number}: 0.00 not_at_all rounding, 0 of 4, rounding -4",
        "d{number}: 6.00 fully as_ordered, 15 of 4, minimum 14, rounding -3",
        "real: 36.00 fully as_ordered, 90 of 90",
      ]

      acme.file([], withdraws: lines.map(line => copy line.reference))
    }
  })
}

test "a break of 59 minutes is within a visit, and one of 60 ends it" {
  with_server_on("2027-01-08", () => {
    acme = add_errands_firm("Acme")
    ada = add_errands_order(acme, "Ada")
    acme.file([visit("a", ada, "2026-12-01T09:00", 10), visit("b", ada, "2026-12-01T10:09", 10)])
    expect acme.verdicts() == ["a 6.00 as_ordered", "b 6.00 as_ordered"]

    acme.file([visit("c", ada, "2026-12-01T10:10", 10).replacing("b")])
    expect acme.verdicts() == ["a 12.00 as_ordered", "c 12.00 as_ordered"]
  })
}

test "going to another home during a break doesn't end a visit, and the break holds no time" {
  with_server_on("2027-01-08", () => {
    acme = add_errands_firm("Acme")
    (ada, ben) = (add_errands_order(acme, "Ada"), add_errands_order(acme, "Ben"))
    acme.file([
      visit("a", ada, "2026-12-08T09:00", 10),
      visit("b", ben, "2026-12-08T09:10", 10),
      visit("c", ada, "2026-12-08T09:20", 10),
    ])
    expect acme.verdicts() == ["a 6.00 as_ordered", "b 12.00 as_ordered", "c 6.00 as_ordered"]
  })
}

test "repeating a line leaves its day's minimums alone, whoever claimed some of its time too" {
  is_ben_with_acme = each(true, false)
  with_server_on("2027-01-08", () => {
    acme = add_errands_firm("Acme")
    firm = if is_ben_with_acme { copy acme } else { add_errands_firm("Best") }
    (ada, ben) = (add_errands_order(acme, "Ada"), add_errands_order(firm, "Ben"))
    morning = visit("a", ada, "2026-12-01T11:00", 5)
    rival = visit("b", ben, "2026-12-01T11:03", 10)
    evening = visit("c", ada, "2026-12-01T17:00", 10)
    if is_ben_with_acme {
      acme.file([morning, rival, evening])
    } else {
      acme.file([morning, evening])
      firm.file([rival])
    }

    before = verdicts_shown()
    expect before.sorted() == [
      "a: 12.00 fully as_ordered, 30 of 5, minimum 25",
      "b: 3.20 partly overlap, 8 of 10, overlap -2",
      "c: 12.00 fully as_ordered, 30 of 10, minimum 20",
    ]

    acme.file([scene.Line { ..morning, reference: "again" }])
    expect verdicts_shown() == before + ["again: 0.00 not_at_all duplicate, 0 of 5, duplicate -5"]
  })
}

// How many of the migrations come before "add_minimum".
const steps_before_minimums = 23

test "a contract from before there were minimums has none, and its claims keep their pay" {
  old_rows: Sql = """
    insert into provider (name) values ('Acme');
    insert into contract values (1, 1, 'errands', '2026-01-01', null, 24, 'nearest', 15);
    insert into roster values (1, 'W1', 'Wanda', '2026-01-01', null);
    insert into resident values (1, 'Ada', 'Ada Lane');
    insert into service_order values (1, 1, 1, 'errands', '2026-11-30', null);
    insert into order_amount values (1, '2026-11-30', 120, 0);
    insert into batch values (1, 1, '2026-12', now());
    with filed as (
      insert into claim values (1, 1, 1, 'a', 1, 'W1', '2026-12-01 09:00Z', '2026-12-01 09:10Z')),
    decided as (
      insert into claim_day values (1, '2026-12-01', 1, 1, 'W1', 29935260, 29935270,
        int8multirange(int8range(29935260, 29935270)), 10, null, 15, 15, 6, 105))
    insert into ledger (provider_id, claim_id, amount, cause, posted_at, month)
      values (1, 1, 6, 'batch', now(), '2027-01')
    """
  steps = database.Migrations.steps[..steps_before_minimums]
  test_db.run(main.main, steps, settings: ["TIME_ZONE=UTC"], inserts: [old_rows], () => {
    expect admin().get("/contracts").int_at("items.0.minimum_minutes") == 0
    expect verdicts_shown() == ["a: 6.00 fully as_ordered, 15 of 10, rounding 5"]

    change("/contracts/1", contract(service: "errands", minimum_minutes: 30))
    expect verdicts_shown() == ["a: 12.00 fully as_ordered, 30 of 10, minimum 20"]
  })
}
