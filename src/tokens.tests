// Ending a token while its holder has requests under way.
import keys
import tasks
import server/scenarios { Reply, TestClient, wait }
import ./scene { Party, admin, with_server }

with scenarios
with Keys, keys.KeyChecks = scene.fake_keys()

test "a request whose token is revoked or replaced while its body arrives gets 401" {
  (method, at, delay) = (each("DELETE", "POST"), each(0..4), each(2s, 10s))
  with_server(() => {
    (ngozi, camp) = (scene.add_coordinator("Ngozi"), scene.set_up_camp())
    onne = scene.add_site("Onne")
    load = camp.haul(500, onne)
    requests: List<(TestClient, Int, Text, Text)> = [
      (ngozi, 2, "/accounts/2/token", "\{}"),
      (ngozi, 2, "/accounts", `{"name":"Ebi","role":"coordinator"}`),
      (camp.crew.client, 3, "/containers/{camp.tank}/losses", `{"ticket":"L1","liters":100}`),
      (onne.client, 4, "/loads/{load}/receipt", `{"liters":500}`),
    ]
    (holder, account, path, body) = requests[at]
    (held, ending) = tasks.all(
      () => holder.with_slow_body(delay).post(path, body),
      () => {
        wait(500ms)
        admin().call(method, "/accounts/{account}/token", "")
      },
    )

    expect held.status() == 401
    expect ending.status() == if method == "DELETE" { 204 } else { 201 }
    if method == "POST" { expect given_in(ending).get("/crews").status() == 200 }
    expect admin().get("/accounts").int_at("items.size") == 4
    expect admin().get("/entries").text_at("items.0.kind") == "dispatch"
  })
}

fn given_in(reply: Reply) -> TestClient { scene.with_token("holder", reply.text_at("token")) }
