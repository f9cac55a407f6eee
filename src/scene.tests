// Helpers for tests that run the real server beside an empty database, on a simulated network and
// clock.
import json
import keys { FakeKeys }
import server/db { Schema }
import server/scenarios { Reply, TestClient, anonymous, as_user, kill, start, wait }
import server/test_db
import ./database
import ./main
import ./mixture { OilContent, Percent }

const admin_token: Str = "the admin's token for tests"

// The test database accepts any client, so its password is empty.
pub fn fake_keys() -> FakeKeys {
  FakeKeys.with_keys([("DATABASE_URL", "".bytes), ("ADMIN_TOKEN", admin_token.bytes)])
}

pub fn with_server(steps: fn()) { test_db.run(main.main, database.Migrations.steps, steps) }

// Time passes quickest while the server is off.
pub fn skip(time: Duration) {
  kill()
  wait(time)
  start([])
}

// ## People and containers

pub fn with_token(name: Str, token: Str) -> TestClient {
  as_user(name).with_header("authorization", "Bearer {token}")
}

pub fn admin() -> TestClient { with_token("admin", admin_token) }

fn add_account(name: Str, body: Str) -> TestClient {
  id = admin().post("/accounts", body).int_at("id")
  with_token(name, admin().post("/accounts/{id}/token", "").text_at("token"))
}

pub fn add_coordinator(name: Str) -> TestClient {
  add_account(name, json.object().put("name", name).put("role", "coordinator").finish())
}

// A crew or a site, and someone who works there.
pub data Party { id: Int, client: TestClient }

pub fn add_crew(name: Str) -> Party {
  add_member(name, admin().post("/crews", json.object().put("name", name).finish()).int_at("id"))
}

pub fn add_member(name: Str, crew_id: Int) -> Party {
  account = json.object().put("name", name).put("role", "crew").put("crew_id", crew_id).finish()
  Party { id: crew_id, client: add_account(name, account) }
}

// Its loads are due six hours after they leave.
pub fn add_site(name: Str) -> Party {
  site = json.object().put("name", name).put("travel_hours", 6).finish()
  add_clerk(name, admin().post("/sites", site).int_at("id"))
}

pub fn add_clerk(name: Str, site_id: Int) -> Party {
  account = json.object().put("name", name).put("role", "site").put("site_id", site_id).finish()
  Party { id: site_id, client: add_account(name, account) }
}

pub fn add_tank(name: Str, crew: Party, capacity: Int) -> Int {
  body = json.object().put("name", name).put("kind", "tank").put("crew_id", crew.id)
  admin().post("/containers", body.put("capacity_liters", capacity).finish()).int_at("id")
}

pub fn add_truck(name: Str, capacity: Int) -> Int {
  body = json.object().put("name", name).put("kind", "truck")
  admin().post("/containers", body.put("capacity_liters", capacity).finish()).int_at("id")
}

pub fn set_retired(container: Int, is_retired: Bool) -> Reply {
  admin().patch("/containers/{container}", json.object().put("is_retired", is_retired).finish())
}

// ## Records

// Who sends a record: a crew's member, or any other client, such as `admin()`.
pub trait Recorder { send(self, path: Str, body: Str) -> Reply }

pub Party is Recorder {
  fn send(self, path: Str, body: Str) -> Reply { @client.post(path, body) }
}

pub TestClient is Recorder {
  fn send(self, path: Str, body: Str) -> Reply { @post(path, body) }
}

// Begins a body with this ticket, or else with one that hasn't been used.
fn with_ticket(ticket: Text?) -> json.Writer {
  json.object().put("ticket", ticket else "T{Random.below(1 << 60)}")
}

fn with_percent(take body: json.Writer, percent: (Percent, Percent)?) -> json.Writer {
  (low, high) = percent else return body
  body.put("oil_percent", OilContent { low, high })
}

pub fn collect(
  by: any Recorder,
  container: Int,
  liters: Int,
  percent: (Percent, Percent)? = none,
  ticket: Text? = none,
) -> Reply {
  body = with_percent(with_ticket(ticket).put("liters", liters), percent)
  by.send("/containers/{container}/collections", body.finish())
}

// Sends a transfer, a skim or a decant, for a test that has to choose among their routes.
pub fn pump(
  by: any Recorder,
  route: Str,
  from: Int,
  to: Int,
  liters: Int,
  percent: (Percent, Percent)?,
  ticket: Text?,
) -> Reply {
  body = with_percent(with_ticket(ticket).put("to_id", to).put("liters", liters), percent)
  by.send("/containers/{from}/{route}", body.finish())
}

pub fn transfer(by: any Recorder, from: Int, to: Int, liters: Int, ticket: Text? = none) -> Reply {
  pump(by, "transfers", from, to, liters, none, ticket)
}

pub fn skim(
  by: any Recorder,
  from: Int,
  to: Int,
  liters: Int,
  percent: (Percent, Percent),
  ticket: Text? = none,
) -> Reply {
  pump(by, "skims", from, to, liters, percent, ticket)
}

pub fn decant(
  by: any Recorder,
  from: Int,
  to: Int,
  liters: Int,
  percent: (Percent, Percent),
  ticket: Text? = none,
) -> Reply {
  pump(by, "decants", from, to, liters, percent, ticket)
}

pub fn drain(by: any Recorder, container: Int, liters: Int, ticket: Text? = none) -> Reply {
  by.send("/containers/{container}/drains", with_ticket(ticket).put("liters", liters).finish())
}

pub fn lose(by: any Recorder, container: Int, liters: Int, ticket: Text? = none) -> Reply {
  by.send("/containers/{container}/losses", with_ticket(ticket).put("liters", liters).finish())
}

pub fn sample(
  by: any Recorder,
  container: Int,
  low: Percent,
  high: Percent,
  ticket: Text? = none,
) -> Reply {
  body = with_percent(with_ticket(ticket), (low, high))
  by.send("/containers/{container}/samples", body.finish())
}

pub fn reassess(
  container: Int,
  ticket: Str,
  low: Percent,
  high: Percent,
  is_new_oil: Bool? = none,
) -> Reply {
  var body = with_percent(with_ticket(ticket), (low, high))
  if is_new_oil is some(is_declared) { body = body.put("is_new_oil", is_declared) }
  admin().post("/containers/{container}/reassessments", body.finish())
}

pub fn dispatch(by: any Recorder, truck: Int, site: Party, ticket: Text? = none) -> Reply {
  by.send("/containers/{truck}/dispatches", with_ticket(ticket).put("site_id", site.id).finish())
}

pub fn confirm(site: Party, load: Int, liters: Int) -> Reply {
  site.client.post("/loads/{load}/receipt", json.object().put("liters", liters).finish())
}

pub fn extend(by: TestClient, load: Int, hours: Int) -> Reply {
  by.post("/loads/{load}/extension", json.object().put("travel_hours", hours).finish())
}

pub fn void(by: TestClient, entry: Int, reason: Str = "Typed wrongly.") -> Reply {
  by.post("/entries/{entry}/void", json.object().put("reason", reason).finish())
}

// ## Starting points

pub data Camp { crew: Party, tank: Int, truck: Int }

// The sizes of a camp's containers, and the one collection that its tank starts with. These
// defaults put 50 to 100 L of oil in the tank.
pub data Amounts {
  tank_capacity: Int = 2000,
  truck_capacity: Int = 800,
  liters: Int = 1000,
  percent: (Percent, Percent)? = (5, 10),
}

// The tank has 800 to 1,000 L of oil.
pub const full_tank = Amounts {
  tank_capacity: 10_000,
  truck_capacity: 1000,
  liters: 10_000,
  percent: (8, 10),
}

// Adds a crew, its tank with one collection in it, and an empty truck.
pub fn set_up_camp(amounts: Amounts = Amounts {}) -> Camp {
  crew = add_crew("Bodo")
  tank = add_tank("Tank", crew, amounts.tank_capacity)
  expect collect(crew, tank, amounts.liters, amounts.percent).status() == 201
  Camp { crew, tank, truck: add_truck("Truck", amounts.truck_capacity) }
}

// Sends some of the tank to a site, and returns the load's id.
pub fn Camp.haul(self, liters: Int, site: Party) -> Int {
  expect transfer(@crew, @tank, @truck, liters).status() == 201
  dispatch(@crew, @truck, site).int_at("load_id")
}

pub data TwoCrews { a: Party, b: Party, tank_a: Int, tank_b: Int, truck: Int, site: Party }

// Adds crews A and B in that order, with an empty tank each, an empty truck and a site.
pub fn set_up_two_crews() -> TwoCrews {
  (a, b) = (add_crew("A"), add_crew("B"))
  (tank_a, tank_b) = (add_tank("A", a, 10_000), add_tank("B", b, 10_000))
  TwoCrews { a, b, tank_a, tank_b, truck: add_truck("Truck", 9000), site: add_site("Onne") }
}

// ## Reading back

// The code of a reply that has to be a 409.
pub fn conflict(reply: Reply) -> Text {
  expect reply.status() == 409
  reply.text_at("code")
}

// Describes an amount in a reply, as in "1000 L, 50 to 125.5 oil".
pub fn amount_at(reply: Reply, path: Str) -> Text {
  low = reply.json_at("{path}.oil_low").without_trailing_zeros()
  high = reply.json_at("{path}.oil_high").without_trailing_zeros()
  "{reply.int_at("{path}.liters")} L, {low} to {high} oil"
}

pub fn contents(container: Int) -> Text {
  amount_at(admin().get("/containers/{container}"), "contents")
}

// What an observer sees, which always has to balance.
pub fn totals() -> Reply {
  reply = anonymous().get("/public/totals")
  expect reply.int_at("unaccounted_liters") == 0
  expect range_at(reply, "unaccounted_oil_liters") == "0 to 0"
  reply
}

pub fn range_at(reply: Reply, path: Str) -> Text {
  ["low", "high"]
    .map(end => "{reply.json_at("{path}.{end}").without_trailing_zeros()}")
    .join(" to ")
}

pub fn recovered() -> Text { range_at(totals(), "recovered_oil_liters") }

// Describes what the totals say that reassessments have changed, as in "low +10 -0, high +0 -2.5".
pub fn reassessed_in(reply: Reply) -> Text {
  ["low", "high"]
    .map(end => {
      raised = reply.json_at("reassessed_oil_liters.{end}_raised").without_trailing_zeros()
      lowered = reply.json_at("reassessed_oil_liters.{end}_lowered").without_trailing_zeros()
      "{end} +{raised} -{lowered}"
    })
    .join(", ")
}

pub fn reassessed() -> Text { reassessed_in(totals()) }

pub fn missing_list() -> Reply { anonymous().get("/public/missing-loads") }
