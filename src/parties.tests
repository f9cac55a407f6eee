import keys
import server/scenarios
import ./scene { admin, with_server }

with scenarios
with Keys, keys.KeyChecks = scene.fake_keys()

test "crews and sites are listed, and each has its own name" {
  (path, body) = each(("/crews", `{"name":"Bodo"}`), ("/sites", `{"name":"Bodo","travel_hours":6}`))
  with_server(() => {
    expect admin().post(path, body).status() == 201
    expect admin().post(path, body).text_at("code") == "name_taken"
    expect admin().post(path, body.replace("Bodo", " ")).status() == 400
    expect admin().get(path).int_at("items.size") == 1
  })
}

fn add_crew_named(name: Str) -> scenarios.Reply {
  admin().post("/crews", json.object().put("name", name).finish())
}

test "names that differ in case or spaces are different, and have up to 100 letters" {
  with_server(() => {
    for name in ["Bodo", "bodo", "Bodo "] { expect add_crew_named(name).status() == 201 }
    expect scene.conflict(add_crew_named("Bodo")) == "name_taken"
    expect add_crew_named("b".repeat(100)).status() == 201
    expect add_crew_named("b".repeat(101)).status() == 400
  })
}
