// Helpers for the tests that run the real server beside an empty database, on a simulated network
// and clock. A test that doesn't say otherwise gets the defaults that are written here.
import json
import keys { FakeKeys }
import time
import server/db { Schema }
import server/scenarios { TestClient, as_user }
import server/test_db
import ./database
import ./main
import ./rules/samples
import ./rules/tariff { Usd }

const admin_token: Str = "the admin's token for tests"

// The test database accepts any client, so its password is empty.
pub fn test_keys(token: Str = admin_token) -> FakeKeys {
  FakeKeys.with_keys([("DATABASE_URL", "".bytes), ("ADMIN_TOKEN", token.bytes)])
}

// The scene begins on Monday 2027-03-01.
pub fn with_server(scene: fn()) {
  test_db.run(main.main, database.Migrations.steps, settings: ["TIME_ZONE=America/Chicago"], scene)
}

// The scene begins on `today`, at 09:00 UTC, which is 03:00 at the agency in winter.
pub fn with_server_on(today: Str, scene: fn()) {
  first_day = time.Date.parse(today) else panic("that's a date")
  with_server(() => {
    scenarios.move_clock(24h * time.days_between(time.date(Clock.now()), first_day))
    scene()
  })
}

pub fn with_token(name: Str, token: Str) -> TestClient {
  as_user(name).with_header("authorization", "Bearer {token}")
}

pub fn admin() -> TestClient { with_token("admin", admin_token) }

// Finishes a request with a field that's left out if it's none, where `put` would write null.
fn finish_with<T: json.Json>(take body: json.Writer, name: Str, value: T?) -> Text {
  if value is some(given) { body.put(name, given).finish() } else { body.finish() }
}

// Posts a new row, which has to be accepted, and returns its id.
pub fn add(client: TestClient, path: Str, body: Str) -> Int {
  reply = client.post(path, body)
  expect reply.status() == 201
  reply.int_at("id")
}

fn sign_up(name: Str, account: Str) -> TestClient {
  id = add(admin(), "/accounts", account)
  with_token(name, admin().post("/accounts/{id}/token", "").text_at("token"))
}

pub fn add_coordinator(name: Str) -> TestClient {
  sign_up(name, json.object().put("name", name).put("role", "coordinator").finish())
}

// Its batches report on `month`, which is the one before that in which it was added.
pub data Provider { id: Int, client: TestClient, month: Text }

pub fn add_provider(name: Str) -> Provider {
  id = add(admin(), "/providers", json.object().put("name", name).finish())
  account = json.object().put("name", name).put("role", "provider").put("provider_id", id).finish()
  month = time.date(Clock.now()).year_month().plus_months(-1) else panic("that's a month")
  Provider { id, client: sign_up(name, account), month: "{month}" }
}

pub fn contract(
  service: Str = "housekeeping",
  starts_on: Str = "2026-01-01",
  ends_on: Str = "2029-12-31",
  hourly_rate: Usd = 24,
  rounding: Str = "nearest",
  step_minutes: Int = 15,
  minimum_minutes: Int? = none,
) -> Text {
  terms = json.object()
    .put("service", service)
    .put("starts_on", starts_on)
    .put("ends_on", ends_on)
    .put("hourly_rate", hourly_rate)
    .put("rounding", rounding)
    .put("step_minutes", step_minutes)
  finish_with(terms, "minimum_minutes", minimum_minutes)
}

// A provider that's ready to claim: it has a contract, and workers W1 and W2.
pub fn add_contractor(
  name: Str,
  service: Str = "housekeeping",
  rounding: Str = "nearest",
) -> Provider {
  provider = add_provider(name)
  _ = add(admin(), "/providers/{provider.id}/contracts", contract(service, rounding: rounding))
  worker = json.object().put("name", "{name}'s worker").put("starts_on", "2026-01-01").finish()
  for number in ["W1", "W2"] { change("/providers/{provider.id}/workers/{number}", worker) }
  provider
}

pub fn change(path: Str, body: Str) { expect admin().put(path, body).status() == 204 }

pub fn add_resident(name: Str) -> Int {
  add(admin(), "/residents", json.object().put("name", name).put("address", "{name} Lane").finish())
}

// February 2027 is exactly four weeks, from a Monday.
pub fn order(
  provider: Provider,
  resident_id: Int,
  service: Str = "housekeeping",
  starts_on: Str = "2027-02-01",
  ends_on: Text? = none,
  weekly_minutes: Int = 120,
  carry: Int = 0,
) -> Text {
  terms = json.object()
    .put("resident_id", resident_id)
    .put("provider_id", provider.id)
    .put("service", service)
    .put("starts_on", starts_on)
    .put("weekly_minutes", weekly_minutes)
    .put("carry_limit_minutes", carry)
  finish_with(terms, "ends_on", ends_on)
}

// Adds a resident and an order for them, and returns the order's id.
pub fn add_order(
  provider: Provider,
  resident: Str,
  service: Str = "housekeeping",
  starts_on: Str = "2027-02-01",
  ends_on: Text? = none,
  weekly_minutes: Int = 120,
  carry: Int = 0,
) -> Int {
  id = add_resident(resident)
  add(admin(), "/orders", order(provider, id, service, starts_on, ends_on, weekly_minutes, carry))
}

pub fn pause(
  starts_on: Str,
  ends_on: Text? = none,
  reason: Str = "in hospital",
  service: Text? = none,
) -> Text {
  body = json.object().put("starts_on", starts_on).put("ends_on", ends_on).put("reason", reason)
  finish_with(body, "service", service)
}

// Raises an alert. `day` is a whole date.
pub fn raise(
  client: TestClient,
  order_id: Int,
  kind: Str,
  day: Str,
  note: Str = "She phoned",
) -> scenarios.Reply {
  body = json.object().put("day", day).put("kind", kind).put("note", note).finish()
  client.post("/orders/{order_id}/alerts", body)
}

// Raises an alert that has to be accepted, and returns its id.
pub fn add_alert(
  client: TestClient,
  order_id: Int,
  kind: Str,
  day: Str,
  note: Str = "She phoned",
) -> Int {
  reply = raise(client, order_id, kind, day, note)
  expect reply.status() == 201
  reply.int_at("id")
}

pub fn outcome(state: Str, note: Str = "Called her back") -> Text {
  json.object().put("state", state).put("note", note).finish()
}

pub fn decide(alert_id: Int, state: Str) { change("/alerts/{alert_id}/outcome", outcome(state)) }

pub data Line is json.Json {
  reference: Text,
  order_id: Int,
  worker: Text,
  starts_at: Text,
  ends_at: Text,
  replaces: Text? = none,
}

pub fn Line.replacing(self, reference: Str) -> Line { Line { ..self, replaces: reference } }

// `start` is the agency's time in winter, as in "2027-02-03T09:00". The end is sent in UTC.
pub fn visit(reference: Str, order_id: Int, start: Str, minutes: Int, worker: Str = "W1") -> Line {
  starts_at = "{start}:00-06:00"
  began = time.parse(starts_at) else panic("that's a time")
  Line { reference, order_id, worker, starts_at, ends_at: "{began + 1m * minutes}" }
}

// Each order that the lines can be listed in.
pub fn listings_of(lines: [Line]) -> List<List<Line>> {
  if lines.is_empty() { return [[]] }
  listings_of(lines[1..])
    .flat_map(rest => List.filled_by(lines.size, at => rest[..at] + lines[..1] + rest[at..]))
}

// A local time, in minutes from the start of February 2027.
pub fn time_of(minute: Int) -> Text { "{samples.day(0).start_of_day() + 6h + 1m * minute}" }

data Batch is json.Json { month: Text, lines: List<Line>, withdraws: List<Text> }

pub fn Provider.send(self, lines: [Line], withdraws: [Text] = []) -> scenarios.Reply {
  @client.post("/batches", json.encode(Batch { month: @month, lines, withdraws }))
}

// Sends a batch that has to be accepted.
pub fn Provider.file(self, lines: [Line], withdraws: [Text] = []) {
  expect @send(lines, withdraws).status() == 201
}

// The provider's standing claims, each as "reference amount reason".
pub fn Provider.verdicts(self) -> List<Text> {
  page = json.parse(@client.get("/claims?limit=500").body)
  var lines = List<Text>()
  for line in page.at("items").items() {
    verdict = line.at("verdict")
    reason = verdict.at("reason").opt_text() else continue
    lines.push("{line.at("reference").text()} {verdict.at("amount").json()} {reason}")
  }

  lines
}

// Everything that the server says of each standing claim, whoever sent it.
pub fn verdicts_shown() -> List<Text> {
  page = json.parse(admin().get("/claims?limit=500").body)
  var lines = List<Text>()
  for line in page.at("items").items() {
    if line.at("state").text() != "standing" { continue }
    verdict = line.at("verdict")
    var shown = "{line.at("reference").text()}: {verdict.at("amount").json()} "
    shown.add("{verdict.at("paid").text()} {verdict.at("reason").text()}, ")
    shown.add("{verdict.at("paid_minutes").int()} of {verdict.at("claimed_minutes").int()}")
    for each in verdict.at("adjustments").items() {
      shown.add(", {each.at("reason").text()} {each.at("minutes").int()}")
    }

    lines.push(shown)
  }

  lines
}

// The provider's ledger, each entry as "amount cause".
pub fn entries_of(provider: Provider) -> List<Text> {
  page = json.parse(provider.client.get("/ledger").body)
  page.at("items").items().map(entry => "{entry.at("amount").json()} {entry.at("cause").text()}")
}

pub fn orders_that_missed(monday: Str) -> List<Int> {
  report = json.parse(admin().get("/reports/missed-visits").body)
  report.at("items")
    .items()
    .filter(item => item.at("missed_weeks").items().any(week => week.text() == monday))
    .map(item => item.at("order_id").int())
}

// Leaves the stored verdicts as if they had been decided under an older rule, by giving every
// contract a minimum behind the server's back.
pub fn outdate_verdicts() {
  with db.Pool = db.new_pool(), db.Db = test_db.of_scene() {
    _ = db.execute("update contract set minimum_minutes = 30")
  }
}

// Keeps every writer waiting, as a long change does.
pub fn hold_the_turn(span: Duration) {
  with db.Pool = db.new_pool(), db.Db = test_db.of_scene() {
    db.transaction_no_retry(tx => {
      // A transaction that's idle for long is ended.
      for _ in 0..span.ms() / 500 {
        _ = tx.one<Int>("select id from turn for update")
        scenarios.wait(500ms)
      }
    })
  }
}

// Time passes quickest while the server is off.
pub fn skip_days(count: Int) {
  scenarios.kill()
  scenarios.wait(24h * count)
  scenarios.start([])
}
