// Skimming the top of a settled tank, and decanting its bottom.
import keys
import tasks
import server/scenarios
import ./mixture { Percent }
import ./scene { Camp, admin, contents, decant, recovered, skim, with_server }

with scenarios
with Keys, keys.KeyChecks = scene.fake_keys()

// Runs the steps on a camp with a half-full tank. Afterwards, no oil may be unaccounted for or
// reassessed.
fn with_camp_at(percent: (Percent, Percent)?, steps: fn(Camp)) {
  amounts = scene.Amounts { tank_capacity: 20_000, truck_capacity: 12_000, liters: 10_000, percent }
  with_server(() => {
    steps(scene.set_up_camp(amounts))
    expect scene.reassessed() == "low +0 -0, high +0 -0"
  })
}

// Its tank has 800 to 1,000 L of oil.
fn with_camp(steps: fn(Camp)) { with_camp_at((8, 10), steps) }

fn count_of(kind: Str) -> Int { admin().get("/entries?kind={kind}").int_at("items.size") }

test "a skim takes the oil with it, so honest samples of both containers agree" {
  with_camp(camp => {
    Camp { crew, tank, truck } = camp
    entry = skim(crew, tank, truck, 1000, (85, 90))
    expect entry.status() == 201 and entry.text_at("kind") == "skim"
    expect entry.json_at("percent_low") == "85.00" and entry.json_at("percent_high") == "90.00"
    expect scene.amount_at(entry, "amount") == "1000 L, 800 to 900 oil"
    expect contents(truck) == "1000 L, 800 to 900 oil" and contents(tank) == "9000 L, 0 to 100 oil"
    expect recovered() == "800 to 1000"

    expect scene.sample(crew, truck, 85, 90).text_at("kind") == "sample"
    expect scene.sample(crew, tank, 0, 0.5).text_at("kind") == "sample"
    expect recovered() == "850 to 945"
    expect scene.drain(crew, tank, 9000).status() == 201
    expect recovered() == "850 to 900"
  })
}

test "what goes missing from a skimmed load is as oily as the skim" {
  with_camp(camp => {
    Camp { crew, tank, truck } = camp
    id = skim(crew, tank, truck, 500, (80, 90)).int_at("id")
    expect contents(truck) == "500 L, 400 to 450 oil" and contents(tank) == "9500 L, 400 to 550 oil"

    onne = scene.add_site("Onne")
    load = scene.dispatch(crew, truck, onne).int_at("load_id")
    expect scene.confirm(onne, load, 450).status() == 201
    expect scene.amount_at(scene.totals(), "balance.missing") == "50 L, 40 to 45 oil"
    expect recovered() == "760 to 955"
    expect scene.void(crew.client, id).text_at("code") == "not_latest"
  })
}

test "a decant leaves the oil behind, as far as it fits" {
  (liters, in_truck, in_tank) = each(
    (9000, "9000 L, 0 to 45 oil", "1000 L, 800 to 955 oil"),
    (9100, "9100 L, 0 to 100 oil", "900 L, 800 to 900 oil"),
  )
  with_camp(camp => {
    expect decant(camp.crew, camp.tank, camp.truck, liters, (0, 0.5)).text_at("kind") == "decant"
    expect contents(camp.truck) == in_truck and contents(camp.tank) == in_tank
  })
}

test "a skim that reads more oil than there was is disputed, and still counts until it's voided" {
  with_camp(camp => {
    Camp { crew, tank, truck } = camp
    path = "/containers/{tank}/skims"
    slip = `{"ticket":"S1","to_id":2,"liters":1300,"oil_percent":{"low":85,"high":90}}`
    entry = crew.client.post(path, slip)
    expect entry.text_at("kind") == "disputed_skim"
    expect contents(truck) == "1300 L, 800 to 1000 oil" and contents(tank) == "8700 L, 0 to 0 oil"
    expect ["disputed_skim", "skim", "transfer"].map(count_of) == [1, 0, 0]
    expect crew.client.post(path, slip).text_at("code") == "already_recorded"

    expect scene.void(crew.client, entry.int_at("id")).status() == 200
    expect contents(tank) == "10000 L, 800 to 1000 oil" and contents(truck) == "0 L, 0 to 0 oil"
    expect crew.client.post(path, slip).text_at("code") == "ticket_taken"
  })
}

test "a skim carries no less than a plain transfer would, and agrees if the ranges touch" {
  readings: List<(Percent, Percent, Text)> = [
    (1, 2, "disputed_skim"),
    (7, 7.99, "disputed_skim"),
    (7, 8, "skim"),
  ]
  (low, high, kind) = each(readings)
  with_camp(camp => {
    entry = skim(camp.crew, camp.tank, camp.truck, 1000, (low, high))
    expect entry.text_at("kind") == kind
    expect scene.amount_at(entry, "amount") == "1000 L, 80 to 100 oil"
  })
}

test "a decant carries no more than a plain transfer would, and agrees if the ranges touch" {
  readings: List<(Percent, Percent, Text)> = [
    (20, 25, "disputed_decant"),
    (10.01, 11, "disputed_decant"),
    (10, 11, "decant"),
  ]
  (low, high, kind) = each(readings)
  with_camp(camp => {
    entry = decant(camp.crew, camp.tank, camp.truck, 1000, (low, high))
    expect entry.text_at("kind") == kind and count_of(kind) == 1
    expect scene.amount_at(entry, "amount") == "1000 L, 80 to 100 oil"
  })
}

test "a decant is disputed if more oil had to go with it than its reading says" {
  with_camp(camp => {
    entry = decant(camp.crew, camp.tank, camp.truck, 9500, (0, 1))
    expect entry.text_at("kind") == "disputed_decant"
    expect scene.amount_at(entry, "amount") == "9500 L, 300 to 500 oil"
    expect contents(camp.tank) == "500 L, 500 to 500 oil"
  })
}

test "a skim of an exact estimate leaves two exact ones" {
  with_camp_at((9, 9), camp => {
    expect skim(camp.crew, camp.tank, camp.truck, 500, (80, 90)).text_at("kind") == "skim"
    expect contents(camp.truck) == "500 L, 400 to 400 oil"
    expect contents(camp.tank) == "9500 L, 500 to 500 oil"
  })
}

test "a skim's reading doesn't narrow an estimate that nobody has measured" {
  with_camp_at(none, camp => {
    expect skim(camp.crew, camp.tank, camp.truck, 1000, (85, 90)).text_at("kind") == "skim"
    expect contents(camp.truck) == "1000 L, 0 to 1000 oil"
    expect contents(camp.tank) == "9000 L, 0 to 9000 oil"
  })
}

test "a skim of a whole tank takes all of its oil" {
  with_camp(camp => {
    expect skim(camp.crew, camp.tank, camp.truck, 10_000, (9, 9.5)).text_at("kind") == "skim"
    expect contents(camp.truck) == "10000 L, 800 to 1000 oil"
    expect contents(camp.tank) == "0 L, 0 to 0 oil"
  })
}

test "a skim or a decant that's refused saves nothing, and leaves its ticket free" {
  (route, other_route) = each(("skims", "decants"), ("decants", "skims"))
  with_camp(camp => {
    Camp { crew, tank, truck } = camp
    (_, goi) = (scene.add_truck("Small", 999), scene.add_crew("Goi"))
    path = "/containers/{tank}/{route}"
    slip = `{"ticket":"S1","to_id":2,"liters":1000,"oil_percent":{"low":85,"high":90}}`
    unmeasured = `{"ticket":"S1","to_id":2,"liters":1000}`
    for body in [
      slip.replace(`85,"high":90`, `80,"high":90.01`),
      slip.replace(`85,"high":90`, `90,"high":85`),
      slip.replace(`{"low":85,"high":90}`, "null"),
      slip.replace(`"to_id":2`, `"to_id":1`),
      slip.replace("1000", "0"),
      unmeasured,
    ] {
      expect crew.client.post(path, body).status() == 400
    }

    too_much = slip.replace("1000", "10001")
    expect crew.client.post(path, too_much).text_at("code") == "not_enough_liquid"
    into_small = slip.replace(`"to_id":2`, `"to_id":3`)
    expect crew.client.post(path, into_small).text_at("code") == "not_enough_room"
    expect crew.client.post(path, slip.replace(`"to_id":2`, `"to_id":99`)).status() == 404
    expect goi.client.post(path, slip).status() == 403
    expect admin().get("/entries").int_at("items.size") == 1
    expect contents(tank) == "10000 L, 800 to 1000 oil" and contents(truck) == "0 L, 0 to 0 oil"

    expect crew.client.post(path, slip).status() == 201
    for (used_route, body) in [
      (route, slip.replace("90", "89")),
      (other_route, slip),
      ("transfers", unmeasured),
    ] {
      reply = crew.client.post("/containers/{tank}/{used_route}", body)
      expect reply.text_at("code") == "ticket_taken"
    }
  })
}

test "skims and decants count toward a crew's pace as transfers do" {
  with_camp(camp => {
    Camp { crew, tank, truck } = camp
    theirs = scene.add_tank("Goi's tank", scene.add_crew("Goi"), 10_000)
    expect skim(crew, tank, truck, 1000, (85, 90)).status() == 201
    expect scene.transfer(crew, truck, tank, 1000).status() == 201
    expect contents(tank) == "10000 L, 800 to 1000 oil"

    expect decant(crew, tank, theirs, 4000, (0, 0.5)).status() == 201
    expect contents(theirs) == "4000 L, 0 to 20 oil" and contents(tank) == "6000 L, 800 to 980 oil"

    reply = crew.client.get("/truck-recommendations")
    for at, (name, pace, seconds) in [("Bodo", 10_000, 5040), ("Goi", 4000, 5400)] {
      expect reply.text_at("items.{at}.outlook.crew") == name
      expect reply.int_at("items.{at}.outlook.liters_per_hour") == pace
      expect reply.int_at("items.{at}.outlook.seconds_until_full") == seconds
    }

    expect reply.int_at("items.0.truck.id") == truck
  })
}

test "neither end of a skim or a decant may be retired, or away with a load" {
  with_camp(camp => {
    Camp { crew, tank, truck } = camp
    retired = scene.add_truck("Old", 1000)
    _ = scene.set_retired(retired, true)
    _ = camp.haul(100, scene.add_site("Onne"))
    for (other, code) in [(retired, "retired"), (truck, "away")] {
      for (from, to) in [(tank, other), (other, tank)] {
        expect skim(crew, from, to, 1, (85, 90)).text_at("code") == code
        expect decant(crew, from, to, 1, (0, 1)).text_at("code") == code
      }
    }
  })
}

test "two skims at once can't both take the same oil" {
  with_camp(camp => {
    trucks = [camp.truck, scene.add_truck("Other", 1000)]
    replies = tasks.map_index(2, i => skim(camp.crew, camp.tank, trucks[i], 1000, (85, 90)))
    expect replies.map(reply => reply.text_at("kind")).sorted() == ["disputed_skim", "skim"]
    expect trucks.map(contents).sorted() == ["1000 L, 0 to 100 oil", "1000 L, 800 to 900 oil"]
    expect contents(camp.tank) == "8000 L, 0 to 0 oil"
  })
}

test "whatever fails during a skim, sending it again moves the oil once" {
  set_time_limit(10m)
  with_camp(camp => {
    path = "/containers/{camp.tank}/skims"
    slip = `{"ticket":"S1","to_id":2,"liters":500,"oil_percent":{"low":80,"high":90}}`
    _ = simulate(() => camp.crew.client.post(path, slip))

    retry = camp.crew.client.post(path, slip)
    expect retry.status() == 201 or retry.text_at("code") == "already_recorded"
    expect contents(camp.truck) == "500 L, 400 to 450 oil"
    expect contents(camp.tank) == "9500 L, 400 to 550 oil"
  })
}
