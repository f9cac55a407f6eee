// Giving a delayed load longer to arrive.
import json
import keys
import tasks
import server/scenarios { Reply }
import ./scene { Party, admin, amount_at, confirm, extend, with_server }

with scenarios
with Keys, keys.KeyChecks = scene.fake_keys()

data Trip { crew: Party, site: Party, truck: Int, dispatch: Int, load: Int, dispatched_at: Moment }

fn moment_at(reply: Reply, path: Str) -> Moment { json.decode<Moment>(reply.json_at(path)) }

// Dispatches a new truck that has 1,000 L, with 200 to 300 L of oil.
fn send_truck(name: Str, crew: Party, site: Party) -> Trip {
  truck = scene.add_truck(name, 1000)
  expect scene.collect(crew, truck, 1000, (20, 30)).status() == 201
  entry = scene.dispatch(crew, truck, site)
  load = entry.int_at("load_id")
  dispatched_at = moment_at(admin().get("/loads/{load}"), "dispatched_at")
  Trip { crew, site, truck, dispatch: entry.int_at("id"), load, dispatched_at }
}

fn with_trip(steps: fn(Trip)) {
  with_server(() => steps(send_truck("Truck", scene.add_crew("Bodo"), scene.add_site("Onne"))))
}

// These tests call the time of the dispatch 08:00, so the load is first due at 14:00.
fn Trip.oclock(self, hour: Int) -> Moment { @dispatched_at + 1h * (hour - 8) }
fn Trip.skip_to(self, hour: Int) { scene.skip(@oclock(hour) - Clock.now()) }

fn Trip.shown(self) -> Reply { admin().get("/loads/{@load}") }
fn Trip.due_at(self) -> Moment { moment_at(@shown(), "due_at") }
fn Trip.extend_to(self, hours: Int) -> Reply { extend(admin(), @load, hours) }
fn Trip.return_truck(self) -> Reply { admin().post("/containers/{@truck}/return", "") }

// At 09:00 the load is given 10 hours, so it's due at 18:00.
fn with_extended_trip(steps: fn(Trip)) {
  with_trip(trip => {
    trip.skip_to(9)
    expect trip.extend_to(10).status() == 200
    steps(trip)
  })
}

const whole_load: Str = "1000 L, 200 to 300 oil"

fn balance(place: Str) -> Text { amount_at(scene.totals(), "balance.{place}") }

test "an extended load is on the road past its first due time, and is then delivered" {
  with_trip(trip => {
    trip.skip_to(9)
    (before, journal) = (trip.shown(), admin().get("/entries").body)
    reply = trip.extend_to(10)
    expect reply.status() == 200 and moment_at(reply, "due_at") == trip.oclock(18)
    expect reply.body == before.body.replace(before.text_at("due_at"), reply.text_at("due_at"))
    expect trip.site.client.get("/loads/{trip.load}").body == reply.body
    expect admin().get("/entries").body == journal

    trip.skip_to(15)
    expect scene.missing_list().int_at("items.size") == 0
    expect balance("on_the_road") == whole_load
    expect trip.return_truck().text_at("code") == "not_due"

    trip.skip_to(17)
    expect confirm(trip.site, trip.load, 1000).status() == 201
    expect balance("delivered") == whole_load
  })
}

test "an extended load that never arrives is missing at its new due time" {
  with_extended_trip(trip => {
    trip.skip_to(18)
    expect moment_at(scene.missing_list(), "items.0.due_at") == trip.oclock(18)
    expect balance("missing") == whole_load and scene.recovered() == "0 to 0"
    expect trip.return_truck().status() == 200
  })
}

test "a load can be given the same hours again or more, but not fewer" {
  with_extended_trip(trip => {
    trip.skip_to(10)
    expect trip.extend_to(10).status() == 200 and trip.due_at() == trip.oclock(18)
    for hours in [9, 6] {
      reply = trip.extend_to(hours)
      expect reply.status() == 409 and reply.text_at("code") == "not_later"
      expect trip.due_at() == trip.oclock(18)
    }

    expect trip.extend_to(12).status() == 200 and trip.due_at() == trip.oclock(20)
    expect trip.extend_to(720).status() == 200 and trip.due_at() == trip.oclock(8) + 24h * 30
  })
}

test "only a coordinator extends a load, and only to whole hours from 1 to 720" {
  with_trip(trip => {
    trip.skip_to(9)
    for body in [`{"travel_hours":0}`, `{"travel_hours":721}`, `{"travel_hours":7.5}`, `{}`] {
      expect admin().post("/loads/{trip.load}/extension", body).status() == 400
    }

    expect extend(trip.crew.client, trip.load, 10).status() == 403
    expect extend(trip.site.client, trip.load, 10).status() == 403
    expect extend(scenarios.anonymous(), trip.load, 10).status() == 401
    expect extend(admin(), 99, 10).status() == 404
    expect trip.due_at() == trip.oclock(14)
  })
}

test "a load that has a receipt can't be extended, and voiding that keeps its extension" {
  with_extended_trip(trip => {
    trip.skip_to(11)
    receipt = confirm(trip.site, trip.load, 1000).int_at("id")
    for hours in [9, 10, 12] {
      reply = trip.extend_to(hours)
      expect reply.status() == 409 and reply.text_at("code") == "received"
    }

    trip.skip_to(12)
    expect scene.void(trip.site.client, receipt).status() == 200
    expect balance("on_the_road") == whole_load and trip.due_at() == trip.oclock(18)
  })
}

test "an extended load can be canceled after its first due time, and then can't be extended" {
  with_extended_trip(trip => {
    trip.skip_to(15)
    expect scene.void(admin(), trip.dispatch).status() == 200
    expect scene.contents(trip.truck) == whole_load
    expect trip.extend_to(12).status() == 404
  })
}

test "an extension changes neither its site's hours nor another load" {
  with_trip(trip => {
    second = send_truck("Second", trip.crew, trip.site)
    trip.skip_to(9)
    expect trip.extend_to(10).status() == 200
    trip.skip_to(10)
    third = send_truck("Third", trip.crew, trip.site)
    for other in [second, third] { expect other.due_at() == other.dispatched_at + 6h }
    expect admin().get("/sites").int_at("items.0.travel_hours") == 6
  })
}

test "an extension can't take an overdue load off the observers' list" {
  hour = each(14, 15)
  is_truck_back = each(false, true)
  with_trip(trip => {
    trip.skip_to(hour)
    if is_truck_back { expect trip.return_truck().status() == 200 }
    listed = scene.missing_list().body
    for hours in [8, 720] {
      reply = trip.extend_to(hours)
      expect reply.status() == 409 and reply.text_at("code") == "overdue"
    }

    expect scene.missing_list().body == listed
    expect balance("missing") == whole_load and scene.recovered() == "0 to 0"
  })
}

test "hours that leave an overdue load overdue get the usual answers" {
  with_extended_trip(trip => {
    trip.skip_to(20)
    expect trip.extend_to(10).status() == 200 and trip.due_at() == trip.oclock(18)
    expect trip.extend_to(9).text_at("code") == "not_later"
    expect trip.extend_to(12).status() == 200
    expect moment_at(scene.missing_list(), "items.0.due_at") == trip.oclock(20)
    expect balance("missing") == whole_load
  })
}

test "an extension is refused if its load falls due at any point before it's saved" {
  lead = 50ms * each(1..=16)
  with_trip(trip => {
    scene.skip(trip.oclock(14) - 5s - Clock.now())
    expect balance("on_the_road") == whole_load
    scenarios.wait(trip.oclock(14) - lead - Clock.now())
    scenarios.set_peer("sql", :slow(100ms))  // The request then takes about 650 ms.
    status = trip.extend_to(10).status()

    is_late = Clock.now() >= trip.oclock(14)
    listed = scene.missing_list().int_at("items.size")
    expect (status, listed) == if is_late { (409, 1) } else { (200, 0) }
  })
}

test "of two extensions at once, the longer one stands" {
  set_time_limit(10m)
  with_trip(trip => {
    replies = simulate(only: [], () => tasks.map_index(2, i => trip.extend_to(10 + 2 * i)))
    expect replies[0].status() == 200 or replies[0].text_at("code") == "not_later"
    expect replies[1].status() == 200 and trip.due_at() == trip.oclock(20)
  })
}

test "an extension that races a receipt is saved before it or refused" {
  set_time_limit(10m)
  with_trip(trip => {
    statuses = simulate(only: [], () => tasks.map_index(2, i => {
      if i == 0 {
        trip.extend_to(10).status()
      } else {
        confirm(trip.site, trip.load, 1000).status()
      }
    }))

    outcome = (statuses, trip.due_at())
    expect outcome == ([200, 201], trip.oclock(18)) or outcome == ([409, 201], trip.oclock(14))
    expect balance("delivered") == whole_load
  })
}

test "whatever fails during an extension, sending it again extends the load once" {
  set_time_limit(10m)
  with_trip(trip => {
    _ = simulate(() => trip.extend_to(10))
    expect trip.extend_to(10).status() == 200 and trip.due_at() == trip.oclock(18)
  })
}

test "a repeat under one idempotency key is answered as the load is now" {
  with_trip(trip => {
    keyed = admin().with_header("idempotency-key", "delay-1")
    expect extend(keyed, trip.load, 10).status() == 200
    expect confirm(trip.site, trip.load, 1000).status() == 201
    expect extend(keyed, trip.load, 10).text_at("code") == "received"
  })
}
