import keys
import server/scenarios
import server/test_db
import ./scene { add_contractor, add_order, test_keys, visit, with_server }

with scenarios
with Keys, keys.KeyChecks = test_keys()

test "a correction shows on a later statement, and leaves the earlier one alone" {
  with_server(() => {
    acme = add_contractor("Acme")
    ada = add_order(acme, "Ada")
    acme.file([visit("a", ada, "2027-02-01T09:00", 120)])
    scene.skip_days(35)
    acme.file([visit("b", ada, "2027-02-01T09:00", 30).replacing("a")])

    statements = acme.client.get("/providers/{acme.id}/statements")
    expect statements.json_at("items.0")
      == `{"month":"2027-03","earned":48.00,"taken_back":0.00,"owed":48.00}`
    expect statements.json_at("items.1")
      == `{"month":"2027-04","earned":12.00,"taken_back":48.00,"owed":-36.00}`
    expect acme.client.get("/ledger?claim_id=1&month=2027-04").json_at("items.0.amount") == "-48.00"
    expect add_contractor("Bright").client.get("/providers/{acme.id}/statements").status() == 404
  })
}

test "a batch is paid once, however its first try ends" {
  set_time_limit(5m)
  with_server(() => {
    var acme = add_contractor("Acme")
    ada = add_order(acme, "Ada")
    acme.file([visit("a", ada, "2027-02-01T09:00", 120)])

    acme.client = acme.client.with_header("idempotency-key", "february")
    lines = [visit("b", ada, "2027-02-01T09:00", 30).replacing("a")]
    _ = simulate(() => acme.send(lines))
    expect acme.send(lines).json_at("lines.0.verdict.amount") == "12.00"
    expect acme.client.get("/ledger").int_at("items.size") == 3
    expect acme.client.get("/providers/{acme.id}/statements").json_at("items.0.owed") == "12.00"
  })
}

test "the database refuses pay that the ledger doesn't show, and any change to an entry" {
  with_server(() => {
    acme = add_contractor("Acme")
    acme.file([visit("a", add_order(acme, "Ada"), "2027-02-01T09:00", 60)])
    with db.Pool = db.new_pool(), db.Db = test_db.of_scene() {
      expect db.execute("update claim_day set amount = 99") fails error.Error { status: 500, .. }
      expect db.execute("update claim set state = 'replaced'") fails error.Error { status: 500, .. }
      expect db.execute("update ledger set month = '2027-01'") fails error.Error { status: 500, .. }
      expect db.execute("delete from ledger") fails error.Error { status: 500, .. }
      expect db.execute("update claim_day set amount = 24") == 1
    }
  })
}

test "a connection that goes silent doesn't block the retry" {
  with_server(() => {
    var acme = add_contractor("Acme")
    ada = add_order(acme, "Ada")
    acme.file([visit("a", ada, "2027-02-01T09:00", 120)])

    acme.client = acme.client.with_header("idempotency-key", "february")
    lines = [visit("b", ada, "2027-02-01T09:00", 30).replacing("a")]
    _ = simulate(replay: "stalled(sql_request, 7)", () => acme.send(lines))
    expect acme.send(lines).json_at("lines.0.verdict.amount") == "12.00"
  })
}
