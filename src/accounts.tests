import keys
import server/scenarios { anonymous }
import ./scene { admin, with_server }

with scenarios
with Keys, keys.KeyChecks = scene.fake_keys()

test "only coordinators hand out tokens" {
  with_server(() => {
    expect scene.add_crew("Bodo").client.post("/accounts/2/token", "").status() == 403
    expect anonymous().post("/accounts/2/token", "").status() == 401
    expect admin().post("/accounts/3/token", "").status() == 404
  })
}

test "a token stops working once it's replaced or revoked" {
  method = each("POST", "DELETE")
  with_server(() => {
    ngozi = scene.add_coordinator("ngozi")
    expect ngozi.get("/accounts").text_at("items.1.name") == "ngozi"
    _ = admin().call(method, "/accounts/2/token", "")
    expect ngozi.get("/accounts").status() == 401
  })
}

test "whoever it belongs to, a token stops working just if a route says that it has ended" {
  (method, at) = (each("POST", "DELETE"), each(0..4))
  with_server(() => {
    people = [
      admin(),
      scene.add_coordinator("ngozi"),
      scene.add_crew("Bodo").client,
      scene.add_site("Onne").client,
    ]
    has_ended = admin().call(method, "/accounts/{at + 1}/token", "").status() < 300
    for other, person in people {
      expect person.get("/crews").status() == if has_ended and other == at { 401 } else { 200 }
    }
  })
}

test "the admin's token is a setting, so no route says that it has replaced or revoked it" {
  method = each("POST", "DELETE")
  with_server(() => {
    expect scene.add_coordinator("ngozi").call(method, "/accounts/1/token", "").status() == 409
  })
}

test "an account belongs to the crew or the site that its role needs" {
  with_server(() => {
    _ = scene.add_crew("Bodo")
    for (body, status) in [
      (`{"name":"ebi","role":"crew","crew_id":1}`, 201),
      (`{"name":"ebi","role":"crew","crew_id":2}`, 404),
      (`{"name":"ebi","role":"site","site_id":1}`, 404),
      (`{"name":"ebi","role":"crew"}`, 400),
      (`{"name":"ebi","role":"site"}`, 400),
      (`{"name":"ebi","role":"coordinator","crew_id":1}`, 400),
    ] {
      expect admin().post("/accounts", body).status() == status
    }
  })
}
