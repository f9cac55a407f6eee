import keys
import server/scenarios
import ./scene { admin, with_server }

with scenarios
with Keys, keys.KeyChecks = scene.fake_keys()

test "crews and sites are listed, and each has its own name" {
  (path, body) = each(("/crews", `{"name":"Bodo"}`), ("/sites", `{"name":"Bodo","travel_hours":6}`))
  with_server(() => {
    expect admin().post(path, body).status() == 201
    expect admin().post(path, body).text_at("code") == "name_taken"
    expect admin().post(path, body.replace("Bodo", " ")).status() == 400
    expect admin().get(path).int_at("items.size") == 1
  })
}
