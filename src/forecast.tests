import keys
import server/db { Schema }
import server/scenarios
import server/test_db
import ./database
import ./main
import ./scene { Camp, admin, collect, set_up_camp, with_server }
import ./trucks

with scenarios
with Keys, keys.KeyChecks = scene.fake_keys()

// The seconds until 1,000 L of room is gone, if 500 L has come in since this long ago.
fn fills_in(since: Duration) -> Int? {
  now = Moment.from_seconds(1_800_000_000)
  storage = Storage { crew_id: Id<Crews>(1), crew: "Bodo", stored_liters: 500, room_liters: 1000 }

  storage.outlook([Inflow { liters: 500, at: now - since }], now).seconds_until_full
}

expect fills_in(5h) == 10 * 3600
expect fills_in(0s) == 2 * 3600
expect fills_in(0s - 5m) == 2 * 3600  // The database's clock is ahead of ours.
expect seconds_until_full(0, Pace { liters: 0, seconds: 3600 }) == 0

// ## Which crews are listed

fn names_in(list: Str, hours: Int = 24) -> List<Text> {
  reply = admin().get("/forecast?hours={hours}")
  json.decode<List<Outlook>>(reply.json_at(list)).map(outlook => outlook.crew)
}

test "the crews that will run out are listed soonest first" {
  with_server(() => {
    for (name, capacity, liters) in [
      ("Idle", 10, 0),
      ("Slow", 100_000_000, 1),
      ("Today", 1100, 100),
      ("Soon", 20_000, 10_000),
      ("Full", 10, 10),
    ] {
      crew = scene.add_crew(name)
      tank = scene.add_tank(name, crew, capacity)
      if liters > 0 { _ = collect(crew, tank, liters) }
    }

    expect names_in("running_out") == ["Full", "Soon", "Today"]
    expect names_in("others") == ["Slow", "Idle"]
    expect names_in("running_out", hours: 1) == ["Full", "Soon"]

    // A crew that has stopped because it's full still needs room.
    scene.skip(25h)
    expect names_in("running_out") == ["Full"]
  })
}

test "a crew is listed only while it has storage" {
  with_server(() => {
    _ = scene.add_crew("Bodo")
    tank = scene.add_tank("Tank", scene.add_crew("Goi"), 400)
    expect names_in("running_out") == [] and names_in("others") == ["Goi"]
    _ = scene.set_retired(tank, true)
    expect names_in("running_out") == [] and names_in("others") == []
  })
}

test "the forecast looks 24 hours ahead unless it's told otherwise" {
  with_server(() => {
    for (name, capacity) in [("In time", 2500), ("Just after", 2501)] {
      crew = scene.add_crew(name)
      _ = collect(crew, scene.add_tank(name, crew, capacity), 100)
    }

    reply = admin().get("/forecast")
    expect reply.int_at("running_out.size") == 1 and reply.text_at("others.0.crew") == "Just after"
  })
}

test "the forecast looks ahead by whole hours, from none to a year's" {
  with_server(() => {
    for (hours, status) in [("0", 200), ("8760", 200), ("-1", 400), ("1.5", 400), ("8761", 400)] {
      expect admin().get("/forecast?hours={hours}").status() == status
    }
  })
}

// ## The pace

// The crews that are filling, soonest first. The queue for trucks has to show just the same.
fn filling_crews() -> List<Outlook> {
  crews = json.decode<Forecast>(admin().get("/forecast?hours=8760").body).running_out
  expect trucks.waiting_crews() == crews
  crews
}

// Each filling crew's pace, as in "Bodo: 50 L/h".
fn paces() -> List<Text> {
  filling_crews().map(outlook => "{outlook.crew}: {outlook.liters_per_hour} L/h")
}

fn seconds_left() -> List<Int> {
  filling_crews().filter_map(outlook => outlook.seconds_until_full)
}

test "the pace counts only what comes in from outside the crew's storage" {
  with_server(() => {
    Camp { crew, tank, truck } = set_up_camp()
    (second, retired) = (scene.add_tank("Second", crew, 1000), scene.add_tank("Old", crew, 9000))
    _ = scene.set_retired(retired, true)
    _ = scene.transfer(crew, tank, second, 500)
    _ = scene.void(crew.client, collect(crew, tank, 700).int_at("id"))
    _ = collect(crew, truck, 800)
    _ = scene.transfer(crew, truck, tank, 200)
    _ = scene.drain(crew, tank, 600)

    reply = crew.client.get("/forecast")
    expect reply.int_at("running_out.0.liters_per_hour") == 1200
    expect reply.int_at("running_out.0.room_liters") == 2400
    expect reply.int_at("running_out.0.seconds_until_full") == 2 * 3600
  })
}

test "the pace looks back 24 hours, and runs from whichever inflow makes it highest" {
  with_server(() => {
    crew = scene.add_crew("Bodo")
    tank = scene.add_tank("Tank", crew, 2000)
    _ = collect(crew, tank, 1000)
    scene.skip(20h)
    _ = collect(crew, tank, 190)
    expect paces() == ["Bodo: 190 L/h"]  // 190 L in the last hour

    scene.skip(4h - 1m)
    expect paces() == ["Bodo: 50 L/h"]  // 1,190 L in 24 hours
    scene.skip(2m)
    expect paces() == ["Bodo: 48 L/h"]  // 190 L in 4 hours
    scene.skip(20h)
    expect paces() == []
  })
}

// A collects 100 L, and this much later it collects 8,000 L and B 2,000 L.
fn set_up_surge(after: Duration) {
  (a, b) = (scene.add_crew("A"), scene.add_crew("B"))
  (ours, theirs) = (scene.add_tank("A", a, 10_000), scene.add_tank("B", b, 10_000))
  _ = scene.add_truck("Truck", 9000)
  _ = collect(a, ours, 100)
  scene.skip(after)
  _ = collect(a, ours, 8000)
  _ = collect(b, theirs, 2000)
}

test "one small, old entry doesn't cost a crew its truck" {
  with_server(() => {
    set_up_surge(after: 23h)
    expect trucks.recommended() == ["A: Truck", "B: waits"]
    expect paces() == ["A: 8000 L/h", "B: 2000 L/h"] and seconds_left() == [855, 14_400]
  })
}

test "two hours after a surge, a crew's pace is taken over those two hours" {
  with_server(() => {
    set_up_surge(after: 12h)
    scene.skip(2h)
    expect trucks.recommended() == ["A: Truck", "B: waits"]
    expect paces() == ["A: 4000 L/h", "B: 1000 L/h"] and seconds_left() == [1710, 28_800]
  })
}

test "one small, new entry doesn't hide a large one before it" {
  with_server(() => {
    crew = scene.add_crew("A")
    tank = scene.add_tank("Tank", crew, 10_000)
    _ = collect(crew, tank, 6000)
    scene.skip(3h)
    _ = collect(crew, tank, 300)
    expect paces() == ["A: 2100 L/h"] and seconds_left() == [6342]
  })
}

test "liquid from another crew's tank counts toward the pace of the crew that gets it" {
  with_server(() => {
    Camp { crew, tank, .. } = set_up_camp()
    theirs = scene.add_tank("Goi's tank", scene.add_crew("Goi"), 400)
    _ = scene.transfer(crew, tank, theirs, 300)
    expect paces() == ["Goi: 300 L/h", "Bodo: 1000 L/h"]
  })
}

test "a truck that has hauled a crew's liquid away can bring it more" {
  with_server(() => {
    (camp, onne) = (set_up_camp(), scene.add_site("Onne"))
    _ = scene.confirm(onne, camp.haul(800, onne), 800)
    _ = collect(camp.crew, camp.truck, 200)
    _ = scene.transfer(camp.crew, camp.truck, camp.tank, 200)
    expect paces() == ["Bodo: 1200 L/h"]
  })
}

test "from a truck that two crews have filled, a crew gets its own liters back first" {
  with_server(() => {
    (bodo, goi) = (scene.add_crew("Bodo"), scene.add_crew("Goi"))
    ours = scene.add_tank("Bodo's tank", bodo, 10_000)
    theirs = scene.add_tank("Goi's tank", goi, 10_000)
    truck = scene.add_truck("Truck", 1000)
    for (crew, tank, liters) in [(bodo, ours, 400), (goi, theirs, 600)] {
      _ = collect(crew, tank, 1000)
      _ = scene.transfer(crew, tank, truck, liters)
    }

    _ = scene.transfer(bodo, truck, ours, 500)
    expect paces() == ["Bodo: 1100 L/h", "Goi: 1000 L/h"]
    reply = admin().get("/forecast")
    expect reply.int_at("running_out.0.seconds_until_full") == 29_127
    expect reply.int_at("running_out.1.seconds_until_full") == 34_560
  })
}

test "the order in which crews were added decides whose liters are drained from a shared tank" {
  (is_host_first, hosts_pace, guests_pace) =
    each((true, "A: 6000 L/h", "B: 2000 L/h"), (false, "B: 6000 L/h", "A: 1000 L/h"))
  with_server(() => {
    scene.TwoCrews { a, b, tank_a, tank_b, .. } = scene.set_up_two_crews()
    (host, hosts_tank) = if is_host_first { (a, tank_a) } else { (b, tank_b) }
    (guest, guests_tank) = if is_host_first { (b, tank_b) } else { (a, tank_a) }
    _ = collect(host, hosts_tank, 5000)
    _ = collect(guest, guests_tank, 1000)
    expect scene.transfer(guest, guests_tank, hosts_tank, 1000).status() == 201
    expect scene.drain(host, hosts_tank, 1000).status() == 201
    expect scene.transfer(host, hosts_tank, guests_tank, 1000).status() == 201
    expect paces() == [hosts_pace, guests_pace]
  })
}

test "a crew that only shifts yesterday's liquid isn't filling" {
  with_server(() => {
    Camp { crew, tank, truck } = set_up_camp()
    scene.skip(25h)
    expect scene.transfer(crew, tank, truck, 800).status() == 201
    expect scene.transfer(crew, truck, tank, 800).status() == 201
    expect paces() == []
  })
}

test "a sample doesn't start the time that the pace is taken over" {
  with_server(() => {
    Camp { crew, tank, .. } = set_up_camp()
    scene.skip(20h)
    _ = scene.sample(crew, tank, 6, 9)
    scene.skip(10h)
    _ = collect(crew, tank, 100)
    expect paces() == ["Bodo: 100 L/h"]
  })
}

type Stop = Int where 0 <= it <= 4
type Poured = Int where 1 <= it <= 100
type Hops = List<(Stop, Poured)> where it.size <= 12

test "however liquid is passed around, each liter counts once toward a crew's pace" (hops: Hops) {
  set_time_limit(10m)
  with_server(() => {
    (bodo, goi) = (scene.add_crew("Bodo"), scene.add_crew("Goi"))
    stops = [
      scene.add_tank("Boat", bodo, 100),
      scene.add_truck("Truck", 100),
      scene.add_tank("Barge", goi, 100),
      scene.add_truck("Tanker", 100),
      scene.add_tank("Tank", bodo, 100),
    ]
    _ = collect(bodo, stops[0], 100)

    // Each hop pours from all of the other containers, and the last brings everything home.
    var held = [100, 0, 0, 0, 0], most_with_goi = 0
    for (to, wanted) in hops + [(0, 100)] {
      for from in 0..stops.size {
        liters = min(wanted, held[from])
        if from == to or liters == 0 { continue }
        expect scene.transfer(admin(), stops[from], stops[to], liters).status() == 201
        held[from] -= liters
        held[to] += liters
      }

      most_with_goi = max(most_with_goi, held[2])
    }

    crews = json.decode<Forecast>(admin().get("/forecast?hours=0").body).others
    expect crews.size == 2
    for outlook in crews {
      least = if outlook.crew == "Bodo" { 100 } else { most_with_goi }
      expect least <= outlook.liters_per_hour <= 100
    }
  })
}

// More entries than the forecast reads at a time.
const busy_day: Sql = """
  insert into crew (name) values ('Bodo');
  with tank as (
    insert into container (name, kind, crew_id, capacity_liters, liters)
    values ('Tank', 'tank', 1, 9000, 5001))
  insert into entry (kind, ticket, to_id, liters, oil_low, oil_high, recorded_by, recorded_at)
  select 'collection', n, 1, 1, 0, 0, 1, now() + interval '1 hour' from generate_series(1, 5001) n
  """

test "each entry of a busy day counts once toward the pace" {
  set_time_limit(2m)
  test_db.run(main.main, database.Migrations.steps, inserts: [busy_day], () => {
    expect paces() == ["Bodo: 5001 L/h"]
  })
}
