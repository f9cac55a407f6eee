// Helpers for tests that run the real server beside an empty database, on a simulated network and
// clock.
import json
import keys { FakeKeys }
import server/db { Schema }
import server/scenarios { TestClient, as_user }
import server/test_db
import ./database
import ./main

const admin_token: Str = "the admin's token for tests"

// The test database accepts any client, so its password is empty.
pub fn fake_keys() -> FakeKeys {
  FakeKeys.with_keys([("DATABASE_URL", "".bytes), ("ADMIN_TOKEN", admin_token.bytes)])
}

pub fn with_server(steps: fn()) { test_db.run(main.main, database.Migrations.steps, steps) }

fn with_token(name: Str, token: Str) -> TestClient {
  as_user(name).with_header("authorization", "Bearer {token}")
}

pub fn admin() -> TestClient { with_token("admin", admin_token) }

fn add_account(name: Str, body: Str) -> TestClient {
  id = admin().post("/accounts", body).int_at("id")
  with_token(name, admin().post("/accounts/{id}/token", "").text_at("token"))
}

pub fn add_coordinator(name: Str) -> TestClient {
  add_account(name, json.object().put("name", name).put("role", "coordinator").finish())
}

// A crew or a site, and someone who works there.
pub data Party { id: Int, client: TestClient }

pub fn add_crew(name: Str) -> Party {
  id = admin().post("/crews", json.object().put("name", name).finish()).int_at("id")
  account = json.object().put("name", name).put("role", "crew").put("crew_id", id).finish()
  Party { id, client: add_account(name, account) }
}

// Its loads are due six hours after they leave.
pub fn add_site(name: Str) -> Party {
  site = json.object().put("name", name).put("travel_hours", 6).finish()
  id = admin().post("/sites", site).int_at("id")
  account = json.object().put("name", name).put("role", "site").put("site_id", id).finish()
  Party { id, client: add_account(name, account) }
}
