// Ending a token while its holder has requests under way.
import keys
import tasks
import server/scenarios { Reply, TestClient, wait }
import server/test_db
import ./scene { Party, admin, with_server }

with scenarios
with Keys, keys.KeyChecks = scene.fake_keys()

test "a request whose token is revoked or replaced while its body arrives gets 401" {
  (method, at, delay) = (each("DELETE", "POST"), each(0..4), each(2s, 10s))
  with_server(() => {
    (ngozi, camp) = (scene.add_coordinator("Ngozi"), scene.set_up_camp())
    onne = scene.add_site("Onne")
    load = camp.haul(500, onne)
    requests: List<(TestClient, Int, Text, Text)> = [
      (ngozi, 2, "/accounts/2/token", "\{}"),
      (ngozi, 2, "/accounts", `{"name":"Ebi","role":"coordinator"}`),
      (camp.crew.client, 3, "/containers/{camp.tank}/losses", `{"ticket":"L1","liters":100}`),
      (onne.client, 4, "/loads/{load}/receipt", `{"liters":500}`),
    ]
    (holder, account, path, body) = requests[at]
    (held, ending) = tasks.all(
      () => holder.with_slow_body(delay).post(path, body),
      () => {
        wait(500ms)
        admin().call(method, "/accounts/{account}/token", "")
      },
    )

    expect held.status() == 401
    expect ending.status() == if method == "DELETE" { 204 } else { 201 }
    if method == "POST" { expect given_in(ending).get("/crews").status() == 200 }
    expect admin().get("/accounts").int_at("items.size") == 4
    expect admin().get("/entries").text_at("items.0.kind") == "dispatch"
  })
}

test "a slow request is saved if it's someone else's token that was revoked meanwhile" {
  delay = each(2s, 10s)
  with_server(() => {
    (ngozi, _) = (scene.add_coordinator("Ngozi"), scene.add_coordinator("Ebi"))
    statuses = tasks.all(
      () => ngozi.with_slow_body(delay).post("/crews", `{"name":"Goi"}`).status(),
      () => {
        wait(500ms)
        admin().delete("/accounts/3/token").status()
      },
    )

    expect statuses == (201, 204)
  })
}

fn given_in(reply: Reply) -> TestClient { scene.with_token("holder", reply.text_at("token")) }

table Holder  | account: Int {
  coordinator | 2
  member      | 3
  clerk       | 4
}

data Write { by: Holder, path: Text, body: Text = "", method: Text = "POST" }

const reading: Str = `"oil_percent":{"low":6,"high":9}`

// Each route that writes has a request here, which works after set_up_writes.
const writes: List<Write> = [
  Write { by: :coordinator, path: "/accounts", body: `{"name":"Ebi","role":"coordinator"}` },
  Write { by: :coordinator, path: "/accounts/2/token" },
  Write { by: :coordinator, path: "/accounts/3/token" },
  Write { by: :coordinator, path: "/accounts/3/token", method: "DELETE" },
  Write { by: :coordinator, path: "/crews", body: `{"name":"Goi"}` },
  Write { by: :coordinator, path: "/sites", body: `{"name":"Eleme","travel_hours":6}` },
  Write {
    by: :coordinator,
    path: "/containers",
    body: `{"name":"Van","kind":"truck","capacity_liters":9}`,
  },
  Write { by: :coordinator, path: "/containers/3", body: `{"is_retired":true}`, method: "PATCH" },
  Write { by: :coordinator, path: "/containers/2/return" },
  Write { by: :coordinator, path: "/loads/2/extension", body: `{"travel_hours":9}` },
  slip(:coordinator, "reassessments", reading),
  slip(:member, "collections", `"liters":1`),
  slip(:member, "transfers", `"liters":1,"to_id":1`),
  slip(:member, "skims", `"liters":1,"to_id":1,` + reading),
  slip(:member, "decants", `"liters":1,"to_id":1,` + reading),
  slip(:member, "drains", `"liters":1`),
  slip(:member, "losses", `"liters":1`),
  slip(:member, "samples", reading),
  slip(:member, "dispatches", `"site_id":1`),
  Write { by: :member, path: "/entries/6/void", body: `{"reason":"Typed wrongly."}` },
  Write { by: :clerk, path: "/loads/1/receipt", body: `{"liters":100}` },
]

fn slip(by: Holder, route: Str, fields: Str) -> Write {
  Write { by, path: "/containers/4/{route}", body: `{"ticket":"A1",` + fields + "}" }
}

// Truck 2 is away with an overdue load, 3 is away with one that isn't due, and 4 is partly filled.
fn set_up_writes() {
  _ = scene.add_coordinator("Ngozi")
  (camp, onne) = (scene.set_up_camp(), scene.add_site("Onne"))
  _ = camp.haul(100, onne)
  scene.skip(6h)
  _ = scene.Camp { ..copy camp, truck: scene.add_truck("Second", 800) }.haul(100, onne)
  _ = scene.transfer(camp.crew, camp.tank, scene.add_truck("Third", 800), 100)
}

test "on every route, at whatever point a token is ended, it changes nothing after the answer" {
  (method, write) = (each("DELETE", "POST"), writes[each(0..writes.size)])
  with_server(() => {
    set_up_writes()
    scenarios.set_peer("sql", :slow(100ms))
    token_path = "/accounts/{write.by.account}/token"

    // The token is ended later each time, until the write gets in ahead of that.
    for step in 0..60 {
      holder = given_in(admin().post(token_path, ""))
      (rows_at_answer, reply) = tasks.all(
        () => {
          wait(30ms * step)
          expect admin().call(method, token_path, "").status() < 300
          test_db.read_rows()
        },
        () => {
          wait(600ms)
          holder.call(write.method, write.path, write.body)
        },
      )

      expect test_db.read_rows() == rows_at_answer
      if reply.status() != 401 {
        expect step > 0 and reply.status() < 300
        return
      }
    }

    panic("the write was never saved")
  })
}
