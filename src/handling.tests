import keys
import tasks
import server/scenarios { day, kill, start, wait }
import ./scene { admin, collect, contents, with_server }

with scenarios
with Keys, keys.KeyChecks = scene.fake_keys()

test "a collection adds its oil, which could be any share if nobody has measured it" {
  with_server(() => {
    bodo = scene.add_crew("Bodo")
    tank = scene.add_tank("Tank", bodo, 1500)
    expect collect(bodo, tank, 1000, (5, 12.5)).status() == 201
    expect contents(tank) == "1000 L, 50 to 125 oil"
    expect collect(bodo, tank, 501).text_at("code") == "not_enough_room"
    expect collect(bodo, tank, 500).status() == 201
    expect contents(tank) == "1500 L, 50 to 625 oil"

    entries = admin().get("/entries?container_id={tank}&kind=collection")
    expect entries.int_at("items.size") == 2
    expect entries.json_at("items.1.percent_high") == "12.50"
    expect admin().get("/entries?container_id=99").int_at("items.size") == 0
  })
}

test "a collection with a number that's out of range is refused" {
  with_server(() => {
    tank = scene.add_tank("Tank", scene.add_crew("Bodo"), 1500)
    for body in [
      `{"liters":1}`,
      `{"ticket":"A 1","liters":1}`,
      `{"ticket":"A1","liters":0}`,
      `{"ticket":"A1","liters":1.5}`,
      `{"ticket":"A1","liters":9223372036854775807}`,
      `{"ticket":"A1","liters":1,"oil_percent":{"low":-1,"high":5}}`,
      `{"ticket":"A1","liters":1,"oil_percent":{"low":6,"high":5}}`,
      `{"ticket":"A1","liters":1,"oil_percent":{"low":6,"high":100.01}}`,
      `{"ticket":"A1","liters":1,"oil_percent":{"low":0.001,"high":5}}`,
    ] {
      expect admin().post("/containers/{tank}/collections", body).status() == 400
    }
  })
}

test "a crew collects into its own containers and into trucks, unless they're retired" {
  with_server(() => {
    (bodo, goi) = (scene.add_crew("Bodo"), scene.add_crew("Goi"))
    (tank, truck) = (scene.add_tank("Tank", bodo, 100), scene.add_truck("Truck", 100))
    expect collect(goi, tank, 10).status() == 403
    expect collect(goi, truck, 10).status() == 201
    expect collect(goi, 99, 10).status() == 404

    expect scene.set_retired(truck, true).text_at("code") == "not_empty"
    expect scene.set_retired(tank, true).status() == 200
    expect collect(bodo, tank, 10).text_at("code") == "retired"
  })
}

test "a ticket counts once, whoever sends it and whenever" {
  with_server(() => {
    bodo = scene.add_crew("Bodo")
    tank = scene.add_tank("Tank", bodo, 1000)
    (path, body) = ("/containers/{tank}/collections", `{"ticket":"A1","liters":100}`)
    senders = [bodo.client, admin()]
    expect tasks.map_index(2, i => senders[i].post(path, body).status()).sorted() == [201, 409]

    kill()
    wait(day * 30)
    start([])
    expect bodo.client.post(path, body.replace("A1", "a1")).text_at("code") == "already_recorded"
    expect contents(tank) == "100 L, 0 to 100 oil"
  })
}
