import keys
import server/scenarios
import ./scene { add_truck, admin, collect, with_server }

with scenarios
with Keys, keys.KeyChecks = scene.fake_keys()

fn read_recommendations() -> List<Recommendation> {
  json.decode<Recommendations>(admin().get("/truck-recommendations").body).items
}

pub fn waiting_crews() -> List<Outlook> { read_recommendations().map(item => item.outlook) }

pub fn recommended() -> List<Text> {
  read_recommendations().map(item => "{item.outlook.crew}: {item.truck?.name else "waits"}")
}

fn add_crew_holding(name: Str, liters: Int, capacity: Int) {
  crew = scene.add_crew(name)
  tank = scene.add_tank(name, crew, capacity)
  if liters > 0 { expect collect(crew, tank, liters).status() == 201 }
}

test "trucks go first to the crews that fill soonest, and not to those with the least room" {
  with_server(() => {
    add_crew_holding("Idle", 0, capacity: 5)
    add_crew_holding("Later", 10, capacity: 100)
    add_crew_holding("Tied", 10, capacity: 100)
    add_crew_holding("Sooner", 5000, capacity: 10_000)
    expect recommended() == ["Sooner: waits", "Later: waits", "Tied: waits"]

    for name in ["A", "B"] { _ = add_truck(name, 9000) }
    expect recommended() == ["Sooner: A", "Later: B", "Tied: waits"]
  })
}

test "a crew gets the smallest truck that empties it, or else the largest" {
  with_server(() => {
    add_crew_holding("First", 500, capacity: 500)
    add_crew_holding("Second", 20_000, capacity: 30_000)
    for capacity in [9000, 499, 500, 501] { _ = add_truck("{capacity} L", capacity) }
    expect recommended() == ["First: 500 L", "Second: 9000 L"]
  })
}

test "a truck isn't recommended while it's full, away or retired" {
  with_server(() => {
    (camp, onne) = (scene.set_up_camp(), scene.add_site("Onne"))
    _ = scene.transfer(camp.crew, camp.tank, camp.truck, 800)
    expect recommended() == ["Bodo: waits"]
    load = scene.dispatch(camp.crew, camp.truck, onne).int_at("load_id")
    expect recommended() == ["Bodo: waits"]
    _ = scene.confirm(onne, load, 800)
    expect recommended() == ["Bodo: Truck"]
    _ = scene.set_retired(camp.truck, true)
    expect recommended() == ["Bodo: waits"]
  })
}

test "a partly filled truck is chosen by the room that it has left" {
  with_server(() => {
    add_crew_holding("Bodo", 500, capacity: 600)
    (small, large) = (add_truck("Small", 600), add_truck("Large", 9000))
    haulers = scene.add_crew("Haulers")
    _ = collect(haulers, small, 100)
    expect recommended() == ["Bodo: Small"]
    _ = collect(haulers, small, 1)
    expect recommended() == ["Bodo: Large"]
    _ = collect(haulers, large, 8600)
    expect recommended() == ["Bodo: Small"]
    expect admin().get("/truck-recommendations").int_at("items.0.truck.room_liters") == 499
  })
}

test "a crew's truck is chosen for all that its containers hold together" {
  with_server(() => {
    crew = scene.add_crew("Bodo")
    for name in ["First", "Second"] { _ = collect(crew, scene.add_tank(name, crew, 5000), 300) }
    for capacity in [599, 600, 9400] { _ = add_truck("{capacity} L", capacity) }
    expect recommended() == ["Bodo: 600 L"]
  })
}

test "a crew doesn't jump the queue by trucking its liquid from its boat to its tank" {
  with_server(() => {
    add_crew_holding("Goi", 1000, capacity: 3000)
    bodo = scene.add_crew("Bodo")
    (boat, tank) = (scene.add_tank("Boat", bodo, 1000), scene.add_tank("Tank", bodo, 3000))
    truck = add_truck("Truck", 1000)
    _ = collect(bodo, boat, 1000)
    expect recommended() == ["Goi: Truck", "Bodo: waits"]

    expect scene.transfer(bodo, boat, truck, 1000).status() == 201
    expect scene.transfer(bodo, truck, tank, 1000).status() == 201
    expect recommended() == ["Goi: Truck", "Bodo: waits"]
  })
}
