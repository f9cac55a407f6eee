import keys
import tasks
import server/scenarios { day }
import ./scene { Camp, admin, collect, contents, drain, lose, set_up_camp, transfer, with_server }

with scenarios
with Keys, keys.KeyChecks = scene.fake_keys()

test "a collection adds its oil, which could be any share if nobody has measured it" {
  with_server(() => {
    bodo = scene.add_crew("Bodo")
    tank = scene.add_tank("Tank", bodo, 1500)
    expect collect(bodo, tank, 1000, (5, 12.5)).status() == 201
    expect contents(tank) == "1000 L, 50 to 125 oil"
    expect collect(bodo, tank, 501).text_at("code") == "not_enough_room"
    expect collect(bodo, tank, 500).status() == 201
    expect contents(tank) == "1500 L, 50 to 625 oil"

    entries = admin().get("/entries?container_id={tank}&kind=collection")
    expect entries.int_at("items.size") == 2
    expect entries.json_at("items.1.percent_high") == "12.50"
    expect admin().get("/entries?container_id=99").int_at("items.size") == 0
  })
}

test "a collection with a number that's out of range is refused" {
  with_server(() => {
    tank = scene.add_tank("Tank", scene.add_crew("Bodo"), 1500)
    for body in [
      `{"liters":1}`,
      `{"ticket":"A 1","liters":1}`,
      `{"ticket":"A1","liters":0}`,
      `{"ticket":"A1","liters":1.5}`,
      `{"ticket":"A1","liters":9223372036854775807}`,
      `{"ticket":"A1","liters":1,"oil_percent":{"low":-1,"high":5}}`,
      `{"ticket":"A1","liters":1,"oil_percent":{"low":6,"high":5}}`,
      `{"ticket":"A1","liters":1,"oil_percent":{"low":6,"high":100.01}}`,
      `{"ticket":"A1","liters":1,"oil_percent":{"low":0.001,"high":5}}`,
    ] {
      expect admin().post("/containers/{tank}/collections", body).status() == 400
    }
  })
}

test "a crew collects into its own containers and into trucks, unless they're retired" {
  with_server(() => {
    (bodo, goi) = (scene.add_crew("Bodo"), scene.add_crew("Goi"))
    (tank, truck) = (scene.add_tank("Tank", bodo, 100), scene.add_truck("Truck", 100))
    expect collect(goi, tank, 10).status() == 403
    expect collect(goi, truck, 10).status() == 201
    expect collect(goi, 99, 10).status() == 404

    expect scene.set_retired(truck, true).text_at("code") == "not_empty"
    expect scene.set_retired(tank, true).status() == 200
    expect collect(bodo, tank, 10).text_at("code") == "retired"
  })
}

test "a ticket counts once, whoever sends it and whenever" {
  with_server(() => {
    bodo = scene.add_crew("Bodo")
    tank = scene.add_tank("Tank", bodo, 1000)
    (path, body) = ("/containers/{tank}/collections", `{"ticket":"A1","liters":100}`)
    senders = [bodo.client, admin()]
    expect tasks.map_index(2, i => senders[i].post(path, body).status()).sorted() == [201, 409]

    scene.skip(day * 30)
    expect bodo.client.post(path, body.replace("A1", "a1")).text_at("code") == "already_recorded"
    expect contents(tank) == "100 L, 0 to 100 oil"
  })
}

test "a transfer carries its share of the oil" {
  with_server(() => {
    Camp { crew, tank, truck } = set_up_camp()
    expect transfer(crew, tank, truck, 250).status() == 201
    expect contents(tank) == "750 L, 37.5 to 75 oil"
    expect contents(truck) == "250 L, 12.5 to 25 oil"
  })
}

test "a transfer that's refused moves nothing" {
  with_server(() => {
    Camp { crew, tank, truck } = set_up_camp()
    expect transfer(crew, tank, truck, 801).text_at("code") == "not_enough_room"
    expect transfer(crew, truck, tank, 1).text_at("code") == "not_enough_liquid"
    expect transfer(crew, tank, tank, 1).status() == 400
    expect transfer(crew, tank, 99, 1).status() == 404
    expect transfer(scene.add_crew("Goi"), tank, truck, 1).status() == 403
    _ = scene.set_retired(truck, true)
    expect transfer(crew, tank, truck, 1).text_at("code") == "retired"
    expect contents(tank) == "1000 L, 50 to 100 oil" and contents(truck) == "0 L, 0 to 0 oil"
  })
}

test "a drain leaves the oil behind, and a loss doesn't" {
  with_server(() => {
    Camp { crew, tank, .. } = set_up_camp()
    expect drain(crew, tank, 951).text_at("code") == "not_enough_water"
    expect drain(crew, tank, 920).status() == 201
    expect contents(tank) == "80 L, 50 to 80 oil"
    expect lose(crew, tank, 81).text_at("code") == "not_enough_liquid"
    expect lose(crew, tank, 40).status() == 201
    expect contents(tank) == "40 L, 25 to 40 oil"
  })
}

test "two transfers at once can't both move the same liquid" {
  with_server(() => {
    Camp { crew, tank, truck } = set_up_camp()
    trucks = [truck, scene.add_truck("Other", 800)]
    expect tasks.map_index(2, i => transfer(crew, tank, trucks[i], 600).status()).sorted()
      == [201, 409]
    expect contents(tank) == "400 L, 20 to 40 oil"
    expect trucks.map(contents).sorted() == ["0 L, 0 to 0 oil", "600 L, 30 to 60 oil"]
  })
}

test "two crews at once can't overfill a truck" {
  with_server(() => {
    Camp { crew, truck, .. } = set_up_camp()
    crews = [crew, scene.add_crew("Goi")]
    expect tasks.map_index(2, i => collect(crews[i], truck, 500).status()).sorted() == [201, 409]
    expect contents(truck) == "500 L, 0 to 500 oil"
  })
}

test "whatever fails during a transfer, sending it again moves the liquid once" {
  set_time_limit(10m)
  with_server(() => {
    Camp { crew, tank, truck } = set_up_camp()
    (path, body) = ("/containers/{tank}/transfers", `{"ticket":"A1","to_id":2,"liters":200}`)
    _ = simulate(() => crew.client.post(path, body))

    retry = crew.client.post(path, body)
    expect retry.status() == 201 or retry.text_at("code") == "already_recorded"
    expect contents(tank) == "800 L, 40 to 80 oil" and contents(truck) == "200 L, 10 to 20 oil"
  })
}

test "a different record under a used ticket isn't mistaken for a repeat" {
  records = [
    ("collections", `{"ticket":"A1","liters":100}`),
    ("collections", `{"ticket":"A1","liters":101}`),
    ("collections", `{"ticket":"A1","liters":100,"oil_percent":{"low":6,"high":7}}`),
    ("transfers", `{"ticket":"A1","liters":100,"to_id":2}`),
    ("transfers", `{"ticket":"A1","liters":100,"to_id":3}`),
    ("drains", `{"ticket":"A1","liters":100}`),
    ("losses", `{"ticket":"A1","liters":100}`),
    ("samples", `{"ticket":"A1","oil_percent":{"low":6,"high":7}}`),
    ("samples", `{"ticket":"A1","oil_percent":{"low":60,"high":70}}`),
    ("reassessments", `{"ticket":"A1","oil_percent":{"low":6,"high":7}}`),
    ("reassessments", `{"ticket":"A1","oil_percent":{"low":6,"high":8}}`),
    ("drains", `{"ticket":"A1","liters":101}`),
    ("losses", `{"ticket":"A1","liters":101}`),
    ("transfers", `{"ticket":"A1","liters":101,"to_id":2}`),
    ("skims", `{"ticket":"A1","liters":100,"to_id":2,"oil_percent":{"low":6,"high":7}}`),
    ("skims", `{"ticket":"A1","liters":101,"to_id":2,"oil_percent":{"low":6,"high":7}}`),
    ("skims", `{"ticket":"A1","liters":100,"to_id":3,"oil_percent":{"low":6,"high":7}}`),
    ("skims", `{"ticket":"A1","liters":100,"to_id":2,"oil_percent":{"low":6,"high":8}}`),
    ("skims", `{"ticket":"A1","liters":100,"to_id":2,"oil_percent":{"low":1,"high":2}}`),
    ("decants", `{"ticket":"A1","liters":100,"to_id":2,"oil_percent":{"low":6,"high":7}}`),
    ("decants", `{"ticket":"A1","liters":100,"to_id":2,"oil_percent":{"low":5,"high":7}}`),
    ("decants", `{"ticket":"A1","liters":100,"to_id":2,"oil_percent":{"low":60,"high":70}}`),
    ("dispatches", `{"ticket":"A1","site_id":1}`),
    ("dispatches", `{"ticket":"A1","site_id":2}`),
  ]
  first = each(0..records.size)
  with_server(() => {
    // Only a truck takes every kind of record.
    truck = scene.add_truck("Truck", 2000)
    _ = collect(scene.add_crew("Bodo"), truck, 1000, (5, 10))
    for name in ["Second", "Third"] { _ = scene.add_truck(name, 800) }
    for name in ["Onne", "Eleme"] { _ = scene.add_site(name) }

    path = "/containers/{truck}"
    expect admin().post("{path}/{records[first].0}", records[first].1).status() == 201
    for at, (route, body) in records {
      code = admin().post("{path}/{route}", body).text_at("code")
      expect code == if at == first { "already_recorded" } else { "ticket_taken" }
    }
  })
}

test "a crew isn't told that its slip is recorded because another crew's was" {
  with_server(() => {
    (bodo, goi) = (scene.add_crew("Bodo"), scene.add_crew("Goi"))
    truck = scene.add_truck("Truck", 9000)
    (path, slip) = ("/containers/{truck}/collections", `{"ticket":"1","liters":1000}`)
    expect bodo.client.post(path, slip).status() == 201
    expect goi.client.post(path, slip).text_at("code") == "ticket_taken"
    for client in [scene.add_member("Ledum", bodo.id).client, admin()] {
      expect client.post(path, slip).text_at("code") == "already_recorded"
    }

    expect goi.client.post(path, `{"ticket":"B-1","liters":1000}`).status() == 201
    expect contents(truck) == "2000 L, 0 to 2000 oil"

    (drains, drain_slip) = ("/containers/{truck}/drains", `{"ticket":"2","liters":100}`)
    expect bodo.client.post(drains, drain_slip).status() == 201
    expect goi.client.post(drains, drain_slip).text_at("code") == "ticket_taken"
    expect scene.recovered() == "0 to 1900"
  })
}

test "whatever its kind, a record is a repeat unless its two senders are in different crews" {
  (route, body) = each(
    ("collections", `{"ticket":"1","liters":100}`),
    ("transfers", `{"ticket":"1","liters":100,"to_id":1}`),
    ("skims", `{"ticket":"1","liters":100,"to_id":1,"oil_percent":{"low":40,"high":50}}`),
    ("skims", `{"ticket":"1","liters":100,"to_id":1,"oil_percent":{"low":0,"high":1}}`),
    ("decants", `{"ticket":"1","liters":100,"to_id":1,"oil_percent":{"low":0,"high":1}}`),
    ("decants", `{"ticket":"1","liters":100,"to_id":1,"oil_percent":{"low":40,"high":50}}`),
    ("drains", `{"ticket":"1","liters":100}`),
    ("losses", `{"ticket":"1","liters":100}`),
    ("samples", `{"ticket":"1","oil_percent":{"low":6,"high":7}}`),
    ("samples", `{"ticket":"1","oil_percent":{"low":0,"high":0}}`),
    ("dispatches", `{"ticket":"1","site_id":1}`),
  )
  with_server(() => {
    (bodo, goi, _) = (scene.add_crew("Bodo"), scene.add_crew("Goi"), scene.add_site("Onne"))
    _ = scene.add_tank("Tank", bodo, 9000)
    senders: List<(scenarios.TestClient, Int?)> = [
      (bodo.client, bodo.id),
      (scene.add_member("Ledum", bodo.id).client, bodo.id),
      (goi.client, goi.id),
      (admin(), none),
    ]
    for at, (first, first_crew) in senders {
      truck = scene.add_truck("Truck {at}", 2000)
      _ = collect(bodo, truck, 1000, (5, 10))
      path = "/containers/{truck}/{route}"
      expect first.post(path, body).status() == 201
      for (second, second_crew) in senders {
        is_repeat = first_crew == second_crew or first_crew is none or second_crew is none
        code = second.post(path, body).text_at("code")
        expect code == if is_repeat { "already_recorded" } else { "ticket_taken" }
      }
    }

    // It's the same if the two crews send it at once.
    tanker = scene.add_truck("Tanker", 2000)
    _ = collect(bodo, tanker, 1000, (5, 10))
    crews = [bodo, goi]
    replies = tasks
      .map_index(2, i => crews[i].client.post("/containers/{tanker}/{route}", body))
      .sorted_by(reply => reply.status())
    expect replies[0].status() == 201 and replies[1].text_at("code") == "ticket_taken"
  })
}
