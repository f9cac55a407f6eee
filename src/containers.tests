import keys
import server/scenarios
import ./scene { admin, with_server }

with scenarios
with Keys, keys.KeyChecks = scene.fake_keys()

test "a new container is empty, and is listed under its crew" {
  with_server(() => {
    bodo = scene.add_crew("Bodo")
    tank = scene.add_tank("Tank", bodo, 5000)
    _ = scene.add_truck("Truck", 9000)
    expect scene.contents(tank) == "0 L, 0 to 0 oil"
    expect bodo.client.get("/containers").int_at("items.size") == 2
    expect bodo.client.get("/containers?crew_id={bodo.id}").int_at("items.size") == 1
    expect scene.add_site("Onne").client.get("/containers").status() == 403
  })
}

test "a container needs a capacity, and a crew unless it's a truck" {
  with_server(() => {
    _ = scene.add_crew("Bodo")
    for (body, status) in [
      (`{"name":"A","kind":"boat","capacity_liters":9}`, 400),
      (`{"name":"A","kind":"truck","crew_id":1,"capacity_liters":9}`, 400),
      (`{"name":"A","kind":"boat","crew_id":1,"capacity_liters":0}`, 400),
      (`{"name":"A","kind":"boat","crew_id":1,"capacity_liters":100000001}`, 400),
      (`{"name":"A","kind":"boat","crew_id":2,"capacity_liters":9}`, 404),
      (`{"name":"A","kind":"boat","crew_id":1,"capacity_liters":9}`, 201),
      (`{"name":"A","kind":"truck","capacity_liters":9}`, 409),
    ] {
      expect admin().post("/containers", body).status() == status
    }
  })
}

test "a container can be retired, and brought back" {
  with_server(() => {
    truck = scene.add_truck("Truck", 9000)
    for is_retired in [true, false] {
      expect scene.set_retired(truck, is_retired).status() == 200
      expect admin().get("/containers/{truck}").json_at("is_retired") == "{is_retired}"
    }
  })
}
