// Helpers for the tests that run the real server beside an empty database, on a simulated network
// and clock. A scene begins on Monday 2027-03-01.
import json
import keys { FakeKeys }
import server/db { Schema }
import server/scenarios { TestClient, as_user }
import server/test_db
import ./database
import ./main

const admin_token: Str = "the admin's token for tests"

// The test database accepts any client, so its password is empty.
pub fn test_keys() -> FakeKeys {
  FakeKeys.with_keys([("DATABASE_URL", "".bytes), ("ADMIN_TOKEN", admin_token.bytes)])
}

pub fn with_server(scene: fn()) { test_db.run(main.main, database.Migrations.steps, scene) }

pub fn with_token(name: Str, token: Str) -> TestClient {
  as_user(name).with_header("authorization", "Bearer {token}")
}

pub fn admin() -> TestClient { with_token("admin", admin_token) }

// Posts a new row, which has to be accepted, and returns its id.
pub fn add(client: TestClient, path: Str, body: Str) -> Int {
  reply = client.post(path, body)
  expect reply.status() == 201
  reply.int_at("id")
}

fn sign_up(name: Str, account: Str) -> TestClient {
  id = add(admin(), "/accounts", account)
  with_token(name, admin().post("/accounts/{id}/token", "").text_at("token"))
}

pub fn add_coordinator(name: Str) -> TestClient {
  sign_up(name, json.object().put("name", name).put("role", "coordinator").finish())
}

pub data Provider { id: Int, client: TestClient }

pub fn add_provider(name: Str) -> Provider {
  id = add(admin(), "/providers", json.object().put("name", name).finish())
  account = json.object().put("name", name).put("role", "provider").put("provider_id", id).finish()
  Provider { id, client: sign_up(name, account) }
}

// A housekeeping contract at $24 an hour, which rounds to quarters of an hour.
pub fn contract(
  rounding: Str = "nearest",
  starts_on: Str = "2026-01-01",
  ends_on: Str = "2029-12-31",
) -> Text {
  json.object()
    .put("service", "housekeeping")
    .put("starts_on", starts_on)
    .put("ends_on", ends_on)
    .put("hourly_rate", 24)
    .put("rounding", rounding)
    .put("step_minutes", 15)
    .finish()
}
