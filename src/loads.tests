import keys
import tasks
import server/scenarios
import ./scene { Camp, admin, confirm, contents, dispatch, set_up_camp, transfer, with_server }

with scenarios
with Keys, keys.KeyChecks = scene.fake_keys()

test "only a truck with something in it is dispatched" {
  with_server(() => {
    Camp { crew, tank, truck } = set_up_camp()
    onne = scene.add_site("Onne")
    expect dispatch(crew, tank, onne).text_at("code") == "not_a_truck"
    expect dispatch(crew, truck, onne).text_at("code") == "empty"
    _ = transfer(crew, tank, truck, 500)
    expect dispatch(crew, truck, scene.Party { ..onne, id: 99 }).status() == 404
  })
}

test "a dispatch's sender and container are checked before its site" {
  with_server(() => {
    scene.TwoCrews { a, b, tank_a, truck, site, .. } = scene.set_up_two_crews()
    nowhere = scene.Party { ..site, id: 99 }
    expect dispatch(b, tank_a, nowhere).status() == 403
    expect scene.conflict(dispatch(a, tank_a, nowhere)) == "not_a_truck"
    expect scene.conflict(dispatch(a, truck, nowhere)) == "empty"
    for container in [tank_a, truck] {
      expect scene.set_retired(container, true).status() == 200
      expect scene.conflict(dispatch(a, container, nowhere)) == "retired"
    }
  })
}

test "a truck is away from its dispatch until the site's receipt" {
  with_server(() => {
    Camp { crew, tank, truck } = set_up_camp()
    onne = scene.add_site("Onne")
    _ = transfer(crew, tank, truck, 500)
    load = dispatch(crew, truck, onne).int_at("load_id")
    expect contents(truck) == "0 L, 0 to 0 oil"
    expect transfer(crew, tank, truck, 1).text_at("code") == "away"
    expect dispatch(crew, truck, onne).text_at("code") == "away"

    expected = onne.client.get("/loads?is_received=false")
    expect scene.amount_at(expected, "items.0.sent") == "500 L, 25 to 50 oil"
    expect scene.amount_at(confirm(onne, load, 400), "amount") == "400 L, 20 to 40 oil"
    expect onne.client.get("/loads?is_received=false").int_at("items.size") == 0
    expect crew.client.get("/loads/{load}").int_at("received_liters") == 400
    expect transfer(crew, tank, truck, 1).status() == 201
  })
}

test "a load is confirmed once, and only by the site that it was sent to" {
  with_server(() => {
    camp = set_up_camp()
    (onne, eleme) = (scene.add_site("Onne"), scene.add_site("Eleme"))
    load = camp.haul(500, onne)
    expect confirm(camp.crew, load, 500).status() == 403
    expect admin().post("/loads/{load}/receipt", `{"liters":500}`).status() == 403
    expect confirm(eleme, load, 500).status() == 404
    expect eleme.client.get("/loads").int_at("items.size") == 0
    expect eleme.client.get("/loads/{load}").status() == 404
    expect tasks.map_index(2, _ => confirm(onne, load, 500).status()).sorted() == [201, 409]
    expect confirm(onne, load, 500).text_at("code") == "already_recorded"
    expect confirm(onne, load, 499).text_at("code") == "received"
  })
}

test "a truck can return without a receipt, and a late one doesn't end its next trip" {
  with_server(() => {
    (camp, onne) = (set_up_camp(), scene.add_site("Onne"))
    path = "/containers/{camp.truck}"
    expect admin().post("{path}/return", "").text_at("code") == "not_away"
    first = camp.haul(500, onne)
    expect admin().post("{path}/return", "").text_at("code") == "not_due"
    scene.skip(6h)
    expect admin().post("{path}/return", "").status() == 200

    second = camp.haul(300, onne)
    expect confirm(onne, first, 500).status() == 201
    expect admin().get(path).int_at("load_id") == second
  })
}

test "liquid that's poured into a truck as it leaves is either in the load or still in the tank" {
  set_time_limit(10m)
  with_server(() => {
    (camp, onne) = (set_up_camp(), scene.add_site("Onne"))
    _ = transfer(camp.crew, camp.tank, camp.truck, 500)
    statuses = simulate(only: [], () => tasks.map_index(2, i => {
      if i == 0 {
        dispatch(camp.crew, camp.truck, onne).status()
      } else {
        transfer(camp.crew, camp.tank, camp.truck, 100).status()
      }
    }))

    loads = admin().get("/loads")
    expect loads.int_at("items.size") == 1
    sent = loads.int_at("items.0.sent.liters")
    expect (statuses, sent) == ([201, 201], 600) or (statuses, sent) == ([201, 409], 500)
    expect contents(camp.truck) == "0 L, 0 to 0 oil" and scene.recovered() == "50 to 100"
  })
}

test "whatever fails during a dispatch, sending it again makes one load" {
  set_time_limit(10m)
  with_server(() => {
    (camp, onne) = (set_up_camp(), scene.add_site("Onne"))
    _ = transfer(camp.crew, camp.tank, camp.truck, 500)
    _ = simulate(() => dispatch(camp.crew, camp.truck, onne, ticket: "D1"))

    retry = dispatch(camp.crew, camp.truck, onne, ticket: "D1")
    expect retry.status() == 201 or retry.text_at("code") == "already_recorded"
    expect admin().get("/loads").int_at("items.size") == 1
    expect scene.amount_at(scene.totals(), "balance.on_the_road") == "500 L, 25 to 50 oil"
  })
}
