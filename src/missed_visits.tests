import keys
import server/scenarios
import ./rules/samples
import ./scene {
  add, add_alert, add_contractor, add_order, admin, decide, pause, skip_days, test_keys, visit,
  with_server, with_server_on,
}

with scenarios
with Keys, keys.KeyChecks = test_keys()

fn shown() -> scenarios.Reply { admin().get("/reports/missed-visits") }

test "coordinators see who has missed visits, worst first, and not who was paused" {
  with_server(() => {
    acme = add_contractor("Acme")
    [served, patchy, _, _] =
      ["Ada", "Ben", "Cy", "Di"].map(name => add_order(acme, name)) else panic("there are four")
    _ = add(admin(), "/residents/4/pauses", pause("2027-02-01", "2027-02-28"))
    acme.file(["01", "08", "15", "22"].map(day => visit(day, served, "2027-02-{day}T09:00", 120)))
    acme.file([
      visit("a", patchy, "2027-02-02T09:00", 120),
      visit("b", patchy, "2027-02-09T09:00", 30),
    ])

    reply = shown()
    expect reply.int_at("items.size") == 2
    expect reply.text_at("items.0.resident.name") == "Cy"
      and reply.int_at("items.0.missed_weeks.size") == 4
    expect reply.json_at("items.1.missed_weeks") == `["2027-02-15","2027-02-22"]`
    expect reply.json_at("items.1.short_weeks") == `["2027-02-08"]`
    expect reply.text_at("items.1.last_visit_on") == "2027-02-09"
    expect reply.json_at("items.1.claims_overdue") == "false"
    expect acme.client.get("/reports/missed-visits").status() == 403
  })
}

test "a provider's silence counts as missed visits once its claims are overdue" {
  with_server(() => {
    _ = add_order(add_contractor("Acme"), "Ada")
    skip_days(14)
    expect shown().int_at("items.size") == 0
    skip_days(1)
    expect shown().int_at("items.0.missed_weeks.size") == 4
    expect shown().json_at("items.0.claims_overdue") == "true"
  })
}

test "a batch that comes before its month is over doesn't make the rest look missed" {
  with_server(() => {
    acme = add_contractor("Acme")
    _ = add_order(acme, "Ada")
    march = `{"month":"2027-03","lines":[]}`
    _ = add(acme.client, "/batches", march)
    skip_days(32)
    expect shown().text_at("items.0.judged_through") == "2027-02-28"
    _ = add(acme.client, "/batches", march)
    expect shown().text_at("items.0.judged_through") == "2027-03-28"
  })
}

test "a batch that came before the visits were due doesn't pass for the month's claims" {
  with_server(() => {
    acme = add_contractor("Acme")
    _ = add_order(acme, "Ada")
    march = `{"month":"2027-03","lines":[]}`
    _ = add(acme.client, "/batches", march)
    skip_days(46)
    expect shown().text_at("items.0.judged_through") == "2027-03-28"
    expect shown().json_at("items.0.claims_overdue") == "true"
    _ = add(acme.client, "/batches", march)
    expect shown().json_at("items.0.claims_overdue") == "false"
  })
}

test "a resident who is away for most of every week is shown if nobody comes on the other days" {
  with_server(() => {
    acme = add_contractor("Acme")
    (served, forgotten) = (add_order(acme, "Ada"), add_order(acme, "Ben"))
    for resident in 1..=2 {
      for (thursday, sunday) in [("04", "07"), ("11", "14"), ("18", "21"), ("25", "28")] {
        away = pause("2027-02-{thursday}", "2027-02-{sunday}")
        _ = add(admin(), "/residents/{resident}/pauses", away)
      }
    }

    acme.file(["02", "09", "16", "23"].map(day => visit(day, served, "2027-02-{day}T09:00", 120)))

    reply = shown()
    expect reply.int_at("items.size") == 1 and reply.int_at("items.0.order_id") == forgotten
    expect reply.json_at("items.0.missed_weeks") == `["2027-02-15","2027-02-22"]`
  })
}

test "an order is listed as soon as a no-show is raised, and until that's dismissed" {
  with_server_on("2027-01-08", () => {
    ada = add_order(add_contractor("Acme"), "Ada", starts_on: "2026-11-30")
    expect shown().int_at("items.size") == 0

    id = add_alert(admin(), ada, "no_show", "2027-01-05")
    listed = shown()
    expect listed.json_at("items.0.no_show_days") == `["2027-01-05"]`
    expect listed.json_at("items.0.missed_weeks") == "[]"
      and listed.json_at("items.0.short_weeks") == "[]"
    expect admin().get("/reports/follow-ups").int_at("items.0.id") == id
    expect admin().get("/reports/takeovers").int_at("items.size") == 0

    decide(id, "upheld")
    expect admin().get("/reports/follow-ups").int_at("items.size") == 0
    expect shown().body == listed.body
    decide(id, "dismissed")
    expect shown().int_at("items.size") == 0
  })
}

test "no-shows are shown from the first of the 13 weeks through today, earliest first" {
  with_server_on("2027-01-08", () => {
    acme = add_contractor("Acme")
    ada = add_order(acme, "Ada", starts_on: "2026-09-07", weekly_minutes: 240)
    for day in ["2027-01-08", "2026-09-28", "2026-09-27"] {
      _ = add_alert(admin(), ada, "no_show", day)
    }

    _ = add_alert(admin(), ada, "no_answer", "2027-01-07")
    expect shown().json_at("items.0.no_show_days") == `["2026-09-27","2026-09-28","2027-01-08"]`

    // December can now be judged, so the weeks begin on 28 September.
    acme.file([])
    expect shown().json_at("items.0.no_show_days") == `["2026-09-28","2027-01-08"]`
  })
}

test "visits that are claimed on days with an upheld locked door are paid, but are no help" {
  with_server_on("2027-01-08", () => {
    acme = add_contractor("Acme")
    ada = add_order(acme, "Ada", starts_on: "2026-11-30")
    days = ["12-02", "12-09", "12-16", "12-23"]
    acme.file(days.map(day => visit(day, ada, "2026-{day}T09:00", 120)))
    alerts = days[1..].map(day => add_alert(acme.client, ada, "no_answer", "2026-{day}"))
    expect shown().int_at("items.size") == 0

    for id in alerts { decide(id, "upheld") }
    expect shown().int_at("items.size") == 1
    expect shown().json_at("items.0.missed_weeks") == `["2026-12-07","2026-12-14","2026-12-21"]`
    expect shown().text_at("items.0.last_visit_on") == "2026-12-02"
    expect admin().get("/reports/takeovers").int_at("items.size") == 0

    decide(alerts[2], "dismissed")
    expect shown().json_at("items.0.missed_weeks") == `["2026-12-07","2026-12-14"]`
    expect shown().text_at("items.0.last_visit_on") == "2026-12-23"
    expect scene.entries_of(acme) == List.filled(4, "48.00 batch")
  })
}

test "an order that ends with no help has missed each of its weeks, however few their days" {
  with_server_on("2027-01-08", () => {
    acme = add_contractor("Acme")
    ada = add_order(acme, "Ada", starts_on: "2026-11-06", ends_on: "2026-11-11")
    expect shown().int_at("items.size") == 1
    expect shown().json_at("items.0.missed_weeks") == `["2026-11-02","2026-11-09"]`

    acme.file([visit("a", ada, "2026-11-10T09:00", 30)])
    expect shown().int_at("items.size") == 0

    decide(add_alert(acme.client, ada, "no_answer", "2026-11-10"), "upheld")
    expect shown().json_at("items.0.missed_weeks") == `["2026-11-02","2026-11-09"]`
    expect not shown().contains("last_visit_on")
  })
}

test "each of a run of short orders is listed, once its last week can be judged" {
  with_server_on("2027-01-08", () => {
    acme = add_contractor("Acme")
    ada = scene.add_resident("Ada")
    mondays = List.filled_by(12, week => samples.day(7 * (week - 17)))
    expect "{mondays[0]} {mondays[11]}" == "2026-10-05 2026-12-21"
    orders = mondays.map(monday => {
      wednesday = monday.plus_days(2) else panic("that's a date")
      add(admin(), "/orders", scene.order(acme, ada, starts_on: "{monday}", ends_on: "{wednesday}"))
    })

    _ = add_order(acme, "Ben", starts_on: "2026-12-25", ends_on: "2026-12-30")
    cy = add_order(acme, "Cy", starts_on: "2026-11-30", ends_on: "2026-12-06")
    acme.file([visit("a", cy, "2026-12-02T09:00", 120)])

    reply = shown()
    expect reply.int_at("items.size") == 12
    for at, monday in mondays {
      expect reply.int_at("items.{at}.order_id") == orders[at]
      expect reply.json_at("items.{at}.missed_weeks") == "[\"{monday}\"]"
    }
  })
}

test "an order that ended with no help is listed only if a day due is within the 13 weeks" {
  with_server_on("2027-01-08", () => {
    acme = add_contractor("Acme", service: "errands")
    ada = add_order(acme, "Ada", service: "errands", starts_on: "2026-10-02", ends_on: "2026-12-20")
    _ = add_order(acme, "Ben", service: "errands", starts_on: "2026-09-25", ends_on: "2026-12-20")
    _ = add(admin(), "/residents/1/pauses", pause("2026-10-05"))
    _ = add(admin(), "/residents/2/pauses", pause("2026-09-28"))
    expect shown().int_at("items.size") == 0

    acme.file([])
    reply = shown()
    expect reply.int_at("items.size") == 1 and reply.int_at("items.0.order_id") == ada
    expect reply.json_at("items.0.missed_weeks") == `["2026-09-28"]`
  })
}
