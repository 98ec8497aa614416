import json
import server/scenarios { anonymous }
import server/two_worlds
import ./ledger
import ./scene { add_contractor, add_order, admin, contract, pause, test_keys, visit, with_server }

with scenarios
with Keys, keys.KeyChecks = test_keys()

test "no reply to a provider depends on why its resident's help is paused" {
  set_time_limit(10m)
  two_worlds.run(with_server, worlds => {
    acme = add_contractor("Acme")
    ada = add_order(acme, "Ada")
    _ = worlds.secretly_either(
      owner: admin(),
      outsiders: [acme.client, anonymous()],
      () => admin().post("/residents/1/pauses", pause("2027-02-02", "2027-02-04")),
      () => admin().post("/residents/1/pauses", pause("2027-02-02", "2027-02-04", "with her son")),
    )
    acme.file([visit("a", ada, "2027-02-03T09:00", 60)])
    acme.file([visit("b", ada, "2027-02-04T23:30", 60).replacing("a")])
    _ = acme.client.post("/claims/2/void", `{"reason":"Nobody came"}`)
    acme.file([], withdraws: ["b"])
    _ = acme.client.post("/orders/{ada}/transfer", `{"provider_id":1,"monday":"2027-02-15"}`)
  })
}

// The order runs from the 8th to the 21st. Its claim would earn more if it were decided again.
test "no reply to a provider depends on its resident's pauses outside its order" {
  set_time_limit(10m)
  two_worlds.run(with_server, worlds => {
    acme = add_contractor("Acme")
    resident = scene.add_resident("Ada")
    ada = scene.add(admin(), "/orders", scene.order(acme, resident, starts_on: "2027-02-08"))
    scene.change("/orders/{ada}/end", `{"ends_on":"2027-02-21"}`)
    for (first, last) in [("02", "10"), ("03", "09"), ("19", "24"), ("01", "01")] {
      _ = scene.add(admin(), "/residents/1/pauses", pause("2027-02-{first}", "2027-02-{last}"))
    }

    acme.file([visit("a", ada, "2027-02-16T09:00", 15)])
    scene.outdate_verdicts()
    _ = worlds.secretly(owner: admin(), outsiders: [acme.client], () => {
      scene.change("/pauses/1", pause("2027-02-05", "2027-02-10"))
      scene.change("/pauses/3", pause("2027-02-19", "2027-02-27"))
      _ = scene.add(admin(), "/residents/1/pauses", pause("2027-02-06", "2027-02-07"))
      admin().delete("/pauses/4")
    })

    acme.file([visit("b", ada, "2027-02-06T09:00", 60), visit("c", ada, "2027-02-26T09:00", 60)])
    _ = scene.raise(acme.client, ada, "no_answer", "2027-02-26")
    _ = acme.client.post("/claims/1/void", `{"reason":"Nobody came"}`)
    _ = acme.client.post("/orders/{ada}/transfer", `{"provider_id":1,"monday":"2027-02-15"}`)
  })
}

test "no reply to a former provider depends on where its resident lives" {
  set_time_limit(10m)
  two_worlds.run(with_server, worlds => {
    (acme, bright) = (add_contractor("Acme"), add_contractor("Bright"))
    ada = add_order(acme, "Ada")
    _ = scene.add(admin(), "/orders/{ada}/transfer", `{"provider_id":2,"monday":"2027-03-01"}`)
    _ = worlds.secretly_either(
      owner: bright.client,
      outsiders: [acme.client],
      () => admin().put("/residents/1", `{"name":"Ada","address":"2 Elm Street"}`),
      () => admin().put("/residents/1", `{"name":"Ada","address":"9 Oak Road"}`),
    )
    acme.file([visit("a", ada, "2027-02-03T09:00", 60)])
    _ = acme.client.post("/claims/1/void", `{"reason":"Nobody came"}`)
    _ = acme.client.post("/orders/2/transfer", `{"provider_id":1,"monday":"2027-03-08"}`)
  })
}

test "no reply to a provider depends on what a coordinator wrote on an alert" {
  set_time_limit(10m)
  two_worlds.run(with_server, worlds => {
    acme = add_contractor("Acme")
    ada = add_order(acme, "Ada")
    _ = scene.add_alert(acme.client, ada, "no_answer", "2027-02-02", "Locked")
    _ = worlds.secretly_either(
      owner: admin(),
      outsiders: [acme.client],
      () => annotate(ada, "She had a fall"),
      () => annotate(ada, "Her son complained"),
    )
    _ = scene.raise(acme.client, ada, "no_answer", "2027-02-03")
    acme.file([visit("a", ada, "2027-02-03T09:00", 60)])
    _ = acme.client.post("/claims/1/void", `{"reason":"Nobody came"}`)
    _ = acme.client.post("/orders/{ada}/transfer", `{"provider_id":1,"monday":"2027-02-15"}`)
  })
}

// Raises an alert of each kind and decides alert 1, all with this note.
fn annotate(order: Int, note: Str) -> scenarios.Reply {
  for kind in ["no_show", "no_answer"] {
    _ = scene.add_alert(admin(), order, kind, "2027-02-03", note)
  }

  admin().put("/alerts/1/outcome", scene.outcome("upheld", note))
}

// Both worlds have as many rows, since ids come from shared counters. Bright keeps clear of Acme's
// hours, since an overlap is meant to show.
test "no reply to a provider depends on what another was ordered, claimed or paid" {
  set_time_limit(10m)
  two_worlds.run(with_server, worlds => {
    (acme, bright) = (add_contractor("Acme"), add_contractor("Bright"))
    _ = worlds.secretly_either(
      owner: acme.client,
      outsiders: [bright.client],
      () => serve(acme, "Ada", weekly_minutes: 45, start: "2027-02-01T09:00"),
      () => serve(acme, "Cy", weekly_minutes: 300, start: "2027-02-09T10:00"),
    )

    ben = add_order(bright, "Ben")
    bright.file([visit("a", ben, "2027-02-01T14:00", 60), visit("b", 1, "2027-02-09T14:00", 60)])
    expect bright.send([], withdraws: ["Ada"]).text_at("code") == "unknown_claim"
    bright.file([visit("Ada", ben, "2027-02-09T15:00", 60)])
  })
}

// Makes order 1, and a claim on it whose reference is the resident's name.
fn serve(
  provider: scene.Provider,
  resident: Str,
  weekly_minutes: Int,
  start: Str,
) -> scenarios.Reply {
  order = add_order(provider, resident)
  amount = json.object().put("monday", "2027-02-01").put("weekly_minutes", weekly_minutes).finish()
  scene.change("/orders/{order}/amounts", amount)
  provider.send([visit(resident, order, start, 90)])
}

test "a provider's ledger doesn't tell it that a rival's resident was paused" {
  with_server(() => {
    (acme, bright) = (add_contractor("Acme"), add_contractor("Bright"))
    acme.file([visit("a", add_order(acme, "Ada"), "2027-02-03T09:00", 60)])
    bright.file([visit("b", add_order(bright, "Ben"), "2027-02-03T09:00", 60)])
    _ = scene.add(admin(), "/residents/1/pauses", pause("2027-02-02", "2027-02-04"))
    expect acme.client.get("/ledger").text_at("items.1.cause") == "pause"
    expect bright.client.get("/ledger").text_at("items.0.cause") == "overlap"
  })
}

// Bright brings meals to the resident whom Acme cleans for, so a change to Ada comes near both.
test "a provider's ledger is the same whatever made a rival's claim give way" {
  cause = each(ledger.Cause.all)
  with_server(() => {
    (acme, bright) = (add_contractor("Acme"), add_contractor("Bright"))
    acme.file([visit("a", add_order(acme, "Ada"), "2027-02-03T09:00", 60)])
    _ = scene.add(admin(), "/providers/2/contracts", contract(service: "meals"))
    meals = scene.add(admin(), "/orders", scene.order(bright, 1, service: "meals"))
    bright.file([visit("b", meals, "2027-02-03T09:00", 60)])

    match cause {
      :overlap => return
      :batch => acme.file([], withdraws: ["a"])
      :void => _ = admin().post("/claims/1/void", `{"reason":"Nobody came"}`)
      :pause => {
        no_cleaning = pause("2027-02-02", "2027-02-04", service: "housekeeping")
        _ = scene.add(admin(), "/residents/1/pauses", no_cleaning)
      }
      :alert => _ = scene.add_alert(admin(), 1, "no_show", "2027-02-03")
      :order => scene.change("/orders/1/end", `{"ends_on":"2027-02-02"}`)
      :contract => scene.change("/contracts/1", contract(ends_on: "2027-02-02"))
      :roster => scene.change("/providers/1/workers/W1", `{"name":"W","starts_on":"2027-02-04"}`)
    }

    expect acme.client.get("/ledger").text_at("items.1.cause") == cause.name
    entries = bright.client.get("/ledger")
    expect entries.int_at("items.size") == 1 and entries.text_at("items.0.cause") == "overlap"
  })
}

test "a provider can't take another's order, or write its own contract" {
  with_server(() => {
    (acme, bright) = (add_contractor("Acme"), add_contractor("Bright"))
    for (path, body) in [
      ("/orders/{add_order(acme, "Ada")}/transfer", `{"provider_id":2,"monday":"2027-02-15"}`),
      ("/providers/{bright.id}/contracts", contract(service: "meals")),
    ] {
      expect bright.client.post(path, body).status() == 403
      expect admin().post(path, body).status() == 201
    }
  })
}
