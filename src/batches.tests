import keys
import server/scenarios
import ./scene { add_contractor, add_order, admin, test_keys, visit, with_server, with_server_on }

with scenarios
with Keys, keys.KeyChecks = test_keys()

test "a batch with an impossible line is refused whole, and the reply names the line" {
  with_server(() => {
    acme = add_contractor("Acme")
    ada = add_order(acme, "Ada")
    good = visit("a", ada, "2027-02-01T09:00", 60)
    for bad in [
      visit("b", ada, "2027-02-02T09:00", 0),
      visit("b", ada, "2027-02-02T09:00", 24 * 60 + 1),
      visit("b", ada, "2027-02-28T23:00", 600),
      scene.Line { ..visit("b", ada, "2027-02-02T09:00", 60), ends_at: "2027-02-02T16:00:30Z" },
    ] {
      reply = acme.send([good, bad])
      expect reply.status() == 400 and reply.text_at("field") == "lines[1].ends_at"
    }

    expect acme.client.post("/batches", `{"month":"2027-04","lines":[]}`).status() == 400
    expect admin().post("/batches", `{"month":"2027-02","lines":[]}`).status() == 403
    expect acme.client.get("/batches").int_at("items.size") == 0
  })
}

test "each provider uses a reference once" {
  with_server(() => {
    (acme, bright) = (add_contractor("Acme"), add_contractor("Bright"))
    line = visit("a", add_order(acme, "Ada"), "2027-02-01T09:00", 60)
    expect acme.send([line, line]).text_at("field") == "lines[1].reference"
    acme.file([line])
    expect acme.send([line]).text_at("code") == "reference_used"
    bright.file([line])
    expect acme.client.get("/batches").int_at("items.size") == 1
  })
}

test "a batch's month is in 2000 or later" {
  with_server(() => {
    acme = add_contractor("Acme")
    expect acme.client.post("/batches", `{"month":"2000-01","lines":[]}`).status() == 201
    for slip in [`{"month":"0027-02","lines":[]}`, `{"month":"1999-12","lines":[]}`] {
      reply = acme.client.post("/batches", slip)
      expect reply.status() == 400 and reply.text_at("field") == "month"
    }
  })
}

test "a reference has at most 64 characters, and a worker's number has no small letters" {
  with_server_on("2027-01-08", () => {
    acme = add_contractor("Acme", service: "errands")
    ada = add_order(acme, "Ada", service: "errands", starts_on: "2026-11-30")
    too_long = acme.send([visit("a".repeat(65), ada, "2026-12-01T09:00", 60)])
    expect too_long.status() == 400 and too_long.text_at("field") == "lines[0].reference"
    misspelled = acme.send([visit("a", ada, "2026-12-01T09:00", 60, worker: "w1")])
    expect misspelled.status() == 400 and misspelled.text_at("field") == "lines[0].worker"
    acme.file([visit("a".repeat(64), ada, "2026-12-01T09:00", 60)])
  })
}
