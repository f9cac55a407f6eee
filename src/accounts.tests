import keys
import server/scenarios { anonymous }
import ./scene { admin, with_server }

with scenarios
with Keys, keys.KeyChecks = scene.fake_keys()

test "only coordinators hand out tokens" {
  with_server(() => {
    expect scene.add_account("ebi", "crew").post("/accounts/2/token", "").status() == 403
    expect anonymous().post("/accounts/2/token", "").status() == 401
    expect admin().post("/accounts/3/token", "").status() == 404
  })
}

test "a token stops working once it's replaced or revoked" {
  method = each("POST", "DELETE")
  with_server(() => {
    ngozi = scene.add_account("ngozi", "coordinator")
    expect ngozi.get("/accounts").text_at("items.1.name") == "ngozi"
    _ = admin().call(method, "/accounts/2/token", "")
    expect ngozi.get("/accounts").status() == 401
  })
}
