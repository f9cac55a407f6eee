import keys
import tasks
import server/scenarios { day }
import ./scene { Camp, admin, collect, contents, drain, lose, set_up_camp, transfer, with_server }

with scenarios
with Keys, keys.KeyChecks = scene.fake_keys()

test "a collection adds its oil, which could be any share if nobody has measured it" {
  with_server(() => {
    bodo = scene.add_crew("Bodo")
    tank = scene.add_tank("Tank", bodo, 1500)
    expect collect(bodo, tank, 1000, (5, 12.5)).status() == 201
    expect contents(tank) == "1000 L, 50 to 125 oil"
    expect collect(bodo, tank, 501).text_at("code") == "not_enough_room"
    expect collect(bodo, tank, 500).status() == 201
    expect contents(tank) == "1500 L, 50 to 625 oil"

    entries = admin().get("/entries?container_id={tank}&kind=collection")
    expect entries.int_at("items.size") == 2
    expect entries.json_at("items.1.percent_high") == "12.50"
    expect admin().get("/entries?container_id=99").int_at("items.size") == 0
  })
}

test "a collection with a number that's out of range is refused" {
  with_server(() => {
    tank = scene.add_tank("Tank", scene.add_crew("Bodo"), 1500)
    for body in [
      `{"liters":1}`,
      `{"ticket":"A 1","liters":1}`,
      `{"ticket":"A1","liters":0}`,
      `{"ticket":"A1","liters":1.5}`,
      `{"ticket":"A1","liters":9223372036854775807}`,
      `{"ticket":"A1","liters":1,"oil_percent":{"low":-1,"high":5}}`,
      `{"ticket":"A1","liters":1,"oil_percent":{"low":6,"high":5}}`,
      `{"ticket":"A1","liters":1,"oil_percent":{"low":6,"high":100.01}}`,
      `{"ticket":"A1","liters":1,"oil_percent":{"low":0.001,"high":5}}`,
    ] {
      expect admin().post("/containers/{tank}/collections", body).status() == 400
    }
  })
}

test "a crew collects into its own containers and into trucks, unless they're retired" {
  with_server(() => {
    (bodo, goi) = (scene.add_crew("Bodo"), scene.add_crew("Goi"))
    (tank, truck) = (scene.add_tank("Tank", bodo, 100), scene.add_truck("Truck", 100))
    expect collect(goi, tank, 10).status() == 403
    expect collect(goi, truck, 10).status() == 201
    expect collect(goi, 99, 10).status() == 404

    expect scene.set_retired(truck, true).text_at("code") == "not_empty"
    expect scene.set_retired(tank, true).status() == 200
    expect collect(bodo, tank, 10).text_at("code") == "retired"
  })
}

test "a transfer carries its share of the oil" {
  with_server(() => {
    Camp { crew, tank, truck } = set_up_camp()
    expect transfer(crew, tank, truck, 250).status() == 201
    expect contents(tank) == "750 L, 37.5 to 75 oil"
    expect contents(truck) == "250 L, 12.5 to 25 oil"
  })
}

test "a transfer that's refused moves nothing" {
  with_server(() => {
    Camp { crew, tank, truck } = set_up_camp()
    expect transfer(crew, tank, truck, 801).text_at("code") == "not_enough_room"
    expect transfer(crew, truck, tank, 1).text_at("code") == "not_enough_liquid"
    expect transfer(crew, tank, tank, 1).status() == 400
    expect transfer(crew, tank, 99, 1).status() == 404
    expect transfer(scene.add_crew("Goi"), tank, truck, 1).status() == 403
    _ = scene.set_retired(truck, true)
    expect transfer(crew, tank, truck, 1).text_at("code") == "retired"
    expect contents(tank) == "1000 L, 50 to 100 oil" and contents(truck) == "0 L, 0 to 0 oil"
  })
}

test "a drain leaves the oil behind, and a loss doesn't" {
  with_server(() => {
    Camp { crew, tank, .. } = set_up_camp()
    expect drain(crew, tank, 951).text_at("code") == "not_enough_water"
    expect drain(crew, tank, 920).status() == 201
    expect contents(tank) == "80 L, 50 to 80 oil"
    expect lose(crew, tank, 81).text_at("code") == "not_enough_liquid"
    expect lose(crew, tank, 40).status() == 201
    expect contents(tank) == "40 L, 25 to 40 oil"
  })
}

test "two transfers at once can't both move the same liquid" {
  with_server(() => {
    Camp { crew, tank, truck } = set_up_camp()
    trucks = [truck, scene.add_truck("Other", 800)]
    expect tasks.map_index(2, i => transfer(crew, tank, trucks[i], 600).status()).sorted()
      == [201, 409]
    expect contents(tank) == "400 L, 20 to 40 oil"
    expect trucks.map(contents).sorted() == ["0 L, 0 to 0 oil", "600 L, 30 to 60 oil"]
  })
}

test "two crews at once can't overfill a truck" {
  with_server(() => {
    Camp { crew, truck, .. } = set_up_camp()
    crews = [crew, scene.add_crew("Goi")]
    expect tasks.map_index(2, i => collect(crews[i], truck, 500).status()).sorted() == [201, 409]
    expect contents(truck) == "500 L, 0 to 500 oil"
  })
}

test "whatever fails during a transfer, sending it again moves the liquid once" {
  set_time_limit(10m)
  with_server(() => {
    Camp { crew, tank, truck } = set_up_camp()
    (path, body) = ("/containers/{tank}/transfers", `{"ticket":"A1","to_id":2,"liters":200}`)
    _ = simulate(() => crew.client.post(path, body))

    retry = crew.client.post(path, body)
    expect retry.status() == 201 or retry.text_at("code") == "already_recorded"
    expect contents(tank) == "800 L, 40 to 80 oil" and contents(truck) == "200 L, 10 to 20 oil"
  })
}
