import keys
import tasks
import server/scenarios { Reply, TestClient, day }
import ./mixture { Percent }
import ./scene {
  Camp, Party, admin, collect, conflict, contents, dispatch, pump, recovered, set_up_camp, transfer,
  with_server,
}

with scenarios
with Keys, keys.KeyChecks = scene.fake_keys()

// ## Repeats

test "a ticket counts once, whoever sends it and whenever" {
  with_server(() => {
    bodo = scene.add_crew("Bodo")
    tank = scene.add_tank("Tank", bodo, 1000)
    (path, body) = ("/containers/{tank}/collections", `{"ticket":"A1","liters":100}`)
    senders = [bodo.client, admin()]
    expect tasks.map_index(2, i => senders[i].post(path, body).status()).sorted() == [201, 409]

    scene.skip(day * 30)
    expect bodo.client.post(path, body.replace("A1", "a1")).text_at("code") == "already_recorded"
    expect contents(tank) == "100 L, 0 to 100 oil"
  })
}

test "a different record under a used ticket isn't mistaken for a repeat" {
  records = [
    ("collections", `{"ticket":"A1","liters":100}`),
    ("collections", `{"ticket":"A1","liters":101}`),
    ("collections", `{"ticket":"A1","liters":100,"oil_percent":{"low":6,"high":7}}`),
    ("transfers", `{"ticket":"A1","liters":100,"to_id":2}`),
    ("transfers", `{"ticket":"A1","liters":100,"to_id":3}`),
    ("drains", `{"ticket":"A1","liters":100}`),
    ("losses", `{"ticket":"A1","liters":100}`),
    ("samples", `{"ticket":"A1","oil_percent":{"low":6,"high":7}}`),
    ("samples", `{"ticket":"A1","oil_percent":{"low":60,"high":70}}`),
    ("reassessments", `{"ticket":"A1","oil_percent":{"low":6,"high":7}}`),
    ("reassessments", `{"ticket":"A1","oil_percent":{"low":6,"high":8}}`),
    ("drains", `{"ticket":"A1","liters":101}`),
    ("losses", `{"ticket":"A1","liters":101}`),
    ("transfers", `{"ticket":"A1","liters":101,"to_id":2}`),
    ("skims", `{"ticket":"A1","liters":100,"to_id":2,"oil_percent":{"low":6,"high":7}}`),
    ("skims", `{"ticket":"A1","liters":101,"to_id":2,"oil_percent":{"low":6,"high":7}}`),
    ("skims", `{"ticket":"A1","liters":100,"to_id":3,"oil_percent":{"low":6,"high":7}}`),
    ("skims", `{"ticket":"A1","liters":100,"to_id":2,"oil_percent":{"low":6,"high":8}}`),
    ("skims", `{"ticket":"A1","liters":100,"to_id":2,"oil_percent":{"low":1,"high":2}}`),
    ("decants", `{"ticket":"A1","liters":100,"to_id":2,"oil_percent":{"low":6,"high":7}}`),
    ("decants", `{"ticket":"A1","liters":100,"to_id":2,"oil_percent":{"low":5,"high":7}}`),
    ("decants", `{"ticket":"A1","liters":100,"to_id":2,"oil_percent":{"low":60,"high":70}}`),
    ("dispatches", `{"ticket":"A1","site_id":1}`),
    ("dispatches", `{"ticket":"A1","site_id":2}`),
  ]
  first = each(0..records.size)
  with_server(() => {
    // Only a truck takes every kind of record.
    truck = scene.add_truck("Truck", 2000)
    _ = collect(scene.add_crew("Bodo"), truck, 1000, (5, 10))
    for name in ["Second", "Third"] { _ = scene.add_truck(name, 800) }
    for name in ["Onne", "Eleme"] { _ = scene.add_site(name) }

    path = "/containers/{truck}"
    expect admin().post("{path}/{records[first].0}", records[first].1).status() == 201
    for at, (route, body) in records {
      code = admin().post("{path}/{route}", body).text_at("code")
      expect code == if at == first { "already_recorded" } else { "ticket_taken" }
    }
  })
}

test "a crew isn't told that its slip is recorded because another crew's was" {
  with_server(() => {
    (bodo, goi) = (scene.add_crew("Bodo"), scene.add_crew("Goi"))
    truck = scene.add_truck("Truck", 9000)
    (path, slip) = ("/containers/{truck}/collections", `{"ticket":"1","liters":1000}`)
    expect bodo.client.post(path, slip).status() == 201
    expect goi.client.post(path, slip).text_at("code") == "ticket_taken"
    for client in [scene.add_member("Ledum", bodo.id).client, admin()] {
      expect client.post(path, slip).text_at("code") == "already_recorded"
    }

    expect goi.client.post(path, `{"ticket":"B-1","liters":1000}`).status() == 201
    expect contents(truck) == "2000 L, 0 to 2000 oil"

    (drains, drain_slip) = ("/containers/{truck}/drains", `{"ticket":"2","liters":100}`)
    expect bodo.client.post(drains, drain_slip).status() == 201
    expect goi.client.post(drains, drain_slip).text_at("code") == "ticket_taken"
    expect scene.recovered() == "0 to 1900"
  })
}

test "whatever its kind, a record is a repeat unless its two senders are in different crews" {
  (route, body) = each(
    ("collections", `{"ticket":"1","liters":100}`),
    ("transfers", `{"ticket":"1","liters":100,"to_id":1}`),
    ("skims", `{"ticket":"1","liters":100,"to_id":1,"oil_percent":{"low":40,"high":50}}`),
    ("skims", `{"ticket":"1","liters":100,"to_id":1,"oil_percent":{"low":0,"high":1}}`),
    ("decants", `{"ticket":"1","liters":100,"to_id":1,"oil_percent":{"low":0,"high":1}}`),
    ("decants", `{"ticket":"1","liters":100,"to_id":1,"oil_percent":{"low":40,"high":50}}`),
    ("drains", `{"ticket":"1","liters":100}`),
    ("losses", `{"ticket":"1","liters":100}`),
    ("samples", `{"ticket":"1","oil_percent":{"low":6,"high":7}}`),
    ("samples", `{"ticket":"1","oil_percent":{"low":0,"high":0}}`),
    ("dispatches", `{"ticket":"1","site_id":1}`),
  )
  with_server(() => {
    (bodo, goi, _) = (scene.add_crew("Bodo"), scene.add_crew("Goi"), scene.add_site("Onne"))
    _ = scene.add_tank("Tank", bodo, 9000)
    senders: List<(scenarios.TestClient, Int?)> = [
      (bodo.client, bodo.id),
      (scene.add_member("Ledum", bodo.id).client, bodo.id),
      (goi.client, goi.id),
      (admin(), none),
    ]
    for at, (first, first_crew) in senders {
      truck = scene.add_truck("Truck {at}", 2000)
      _ = collect(bodo, truck, 1000, (5, 10))
      path = "/containers/{truck}/{route}"
      expect first.post(path, body).status() == 201
      for (second, second_crew) in senders {
        is_repeat = first_crew == second_crew or first_crew is none or second_crew is none
        code = second.post(path, body).text_at("code")
        expect code == if is_repeat { "already_recorded" } else { "ticket_taken" }
      }
    }

    // It's the same if the two crews send it at once.
    tanker = scene.add_truck("Tanker", 2000)
    _ = collect(bodo, tanker, 1000, (5, 10))
    crews = [bodo, goi]
    replies = tasks
      .map_index(2, i => crews[i].client.post("/containers/{tanker}/{route}", body))
      .sorted_by(reply => reply.status())
    expect replies[0].status() == 201 and replies[1].text_at("code") == "ticket_taken"
  })
}

test "a slip that was voided to reach an earlier mistake isn't called recorded when it's sent again" {
  with_server(() => {
    crew = scene.add_crew("Bodo")
    tank = scene.add_tank("Tank", crew, 2000)
    (path, slip) = ("/containers/{tank}/collections", `{"ticket":"A2","liters":500}`)
    mistake = scene.collect(crew, tank, 100).int_at("id")
    for id in [crew.client.post(path, slip).int_at("id"), mistake] {
      expect scene.void(crew.client, id).status() == 200
    }

    _ = scene.collect(crew, tank, 1000)
    expect crew.client.post(path, slip).text_at("code") == "ticket_taken"
    expect crew.client.post(path, slip.replace("A2", "A2-again")).status() == 201
    expect contents(tank) == "1500 L, 0 to 1500 oil"
  })
}

test "a voided slip isn't called recorded when it's sent again with its idempotency key" {
  with_server(() => {
    Camp { crew, tank, .. } = set_up_camp()
    client = crew.client.with_header("idempotency-key", "A2")
    (path, slip) = ("/containers/{tank}/collections", `{"ticket":"A2","liters":500}`)
    expect scene.void(crew.client, client.post(path, slip).int_at("id")).status() == 200
    expect client.post(path, slip).status() == 409
  })
}

// ## Repeats of a dispatch

test "a dispatch that's sent again is a repeat only if it names the same site" {
  with_server(() => {
    (camp, onne, eleme) = (set_up_camp(), scene.add_site("Onne"), scene.add_site("Eleme"))
    _ = transfer(camp.crew, camp.tank, camp.truck, 500)
    load = dispatch(camp.crew, camp.truck, onne, ticket: "D1").int_at("load_id")
    expect dispatch(camp.crew, camp.truck, onne, ticket: "D1").text_at("code") == "already_recorded"
    expect dispatch(camp.crew, camp.truck, eleme, ticket: "D1").text_at("code") == "ticket_taken"

    _ = scene.confirm(onne, load, 500)
    expect dispatch(camp.crew, camp.truck, onne, ticket: "D1").text_at("code") == "already_recorded"
    expect dispatch(camp.crew, camp.truck, eleme, ticket: "D1").text_at("code") == "ticket_taken"
  })
}

test "a truck's next load isn't mistaken for its last, if it's sent under the same ticket" {
  with_server(() => {
    (camp, onne, eleme) = (set_up_camp(), scene.add_site("Onne"), scene.add_site("Eleme"))
    _ = transfer(camp.crew, camp.tank, camp.truck, 500)
    _ = scene.confirm(
      onne,
      dispatch(camp.crew, camp.truck, onne, ticket: "D1").int_at("load_id"),
      500,
    )

    // The truck holds another amount, and then just as much as before.
    for liters in [300, 200] {
      expect transfer(camp.crew, camp.tank, camp.truck, liters).status() == 201
      expect dispatch(camp.crew, camp.truck, eleme, ticket: "D1").text_at("code") == "ticket_taken"
      expect dispatch(camp.crew, camp.truck, onne, ticket: "D1").text_at("code") == "ticket_taken"
    }

    expect contents(camp.truck) == "500 L, 25 to 50 oil"
    expect admin().get("/loads").int_at("items.size") == 1
  })
}

test "a canceled dispatch isn't reported as recorded" {
  with_server(() => {
    (camp, onne) = (set_up_camp(), scene.add_site("Onne"))
    _ = transfer(camp.crew, camp.tank, camp.truck, 500)
    expect scene.void(admin(), dispatch(camp.crew, camp.truck, onne, ticket: "D1").int_at("id"))
        .status()
      == 200
    expect dispatch(camp.crew, camp.truck, onne, ticket: "D1").text_at("code") == "ticket_taken"
    expect transfer(camp.crew, camp.truck, camp.tank, 500).status() == 201
    expect dispatch(camp.crew, camp.truck, onne, ticket: "D1").text_at("code") == "ticket_taken"
  })
}

// ## One slip that both ends record
// Its sender records liquid that was moved, and its receiver a collection.

data Tank { id: Int, crew: Party }

fn add_crews_tank(name: Str) -> Tank {
  crew = scene.add_crew(name)
  Tank { id: scene.add_tank(name, crew, 10_000), crew }
}

const usual: (Percent, Percent) = (20, 30)

// Each kind of entry that moves liquid, with a reading that makes it that kind.
table Pumping     | route: Str  | reading: (Percent, Percent)? {
  transfer        | "transfers" | none
  skim            | "skims"     | usual
  disputed_skim   | "skims"     | (0, 1)
  decant          | "decants"   | usual
  disputed_decant | "decants"   | (90, 100)
}

fn is_taken(reply: Reply) -> Bool {
  reply.status() == 409 and reply.text_at("code") == "ticket_taken"
}

test "a slip counts once, whichever end records it first" {
  with_server(() => {
    (a, b) = (add_crews_tank("A"), add_crews_tank("B"))
    expect collect(a.crew, a.id, 2000, usual, ticket: "A-1").status() == 201
    expect transfer(a.crew, a.id, b.id, 1000, ticket: "W-1").status() == 201
    expect is_taken(collect(b.crew, b.id, 1000, usual, ticket: "W-1"))
    expect is_taken(collect(b.crew, b.id, 990, usual, ticket: "w-1"))
    expect recovered() == "400 to 600"
    expect transfer(a.crew, a.id, b.id, 1000, ticket: "W-1").text_at("code") == "already_recorded"

    collection = collect(b.crew, b.id, 500, usual, ticket: "W-2").int_at("id")
    expect recovered() == "500 to 750"
    for pumping in Pumping.all {
      expect is_taken(pump(a.crew, pumping.route, a.id, b.id, 500, pumping.reading, ticket: "W-2"))
    }

    expect scene.void(b.crew.client, collection).status() == 200
    expect transfer(a.crew, a.id, b.id, 500, ticket: "W-2").status() == 201
    expect contents(b.id) == "1500 L, 300 to 450 oil" and recovered() == "400 to 600"
  })
}

// Liquid that's pumped from one crew's tank to another's, which either end may record.
data Handover { pumping: Pumping, from: Tank, to: Tank }
type End = sender | receiver

// It's sent by that end's crew, unless `by` names someone else.
fn Handover.record(self, end: End, ticket: Str, liters: Int, by: TestClient? = none) -> Reply {
  match end {
    :sender => {
      client = by else @from.crew.client
      pump(client, @pumping.route, @from.id, @to.id, liters, @pumping.reading, ticket)
    }
    :receiver => collect(by else @to.crew.client, @to.id, liters, usual, ticket)
  }
}

test "the second end is refused by the ticket alone, until the first is voided" {
  pumping = each(Pumping.all)
  (first, second) = each((End.sender, End.receiver), (End.receiver, End.sender))
  with_server(() => {
    (a, b) = (add_crews_tank("A"), add_crews_tank("B"))
    _ = collect(a.crew, a.id, 2000, usual, ticket: "A-1")
    handover = Handover { pumping, from: a, to: b }
    entry = handover.record(first, "W-1", 500)
    if first == :sender { expect entry.text_at("kind") == pumping.name }

    before = (contents(b.id), recovered())
    for (ticket, liters) in [("W-1", 500), ("w-1", 499), ("W-1", 20_000)] {
      expect is_taken(handover.record(second, ticket, liters))
      expect is_taken(handover.record(second, ticket, liters, by: admin()))
    }

    expect (contents(b.id), recovered()) == before
    expect scene.void(admin(), entry.int_at("id")).status() == 200
    expect handover.record(second, "W-1", 500).status() == 201
  })
}

test "a ticket can still be shared by entries that count nothing twice" {
  with_server(() => {
    (a, b, c, d) =
      (add_crews_tank("A"), add_crews_tank("B"), add_crews_tank("C"), add_crews_tank("D"))
    for tank in [a, b] {
      expect collect(tank.crew, tank.id, 2000, usual, ticket: "1").status() == 201
    }

    expect transfer(a.crew, a.id, c.id, 100, ticket: "2").status() == 201
    expect scene.sample(c.crew, c.id, 20, 30, ticket: "2").status() == 201
    expect collect(d.crew, d.id, 100, usual, ticket: "2").status() == 201
    expect transfer(b.crew, b.id, c.id, 100, ticket: "2").status() == 201
  })
}

test "if both ends record a slip at once, just one of them is saved" {
  set_time_limit(10m)
  with_server(() => {
    (a, b) = (add_crews_tank("A"), add_crews_tank("B"))
    _ = collect(a.crew, a.id, 2000, usual, ticket: "A-1")
    replies = simulate(only: [], () => tasks.map_index(2, i => {
      if i == 0 {
        transfer(a.crew, a.id, b.id, 1000, ticket: "W-1")
      } else {
        collect(b.crew, b.id, 1000, usual, ticket: "W-1")
      }
    }))

    expect replies.count(is_taken) == 1 and replies.count(reply => reply.status() == 201) == 1
    expect contents(b.id) == "1000 L, 200 to 300 oil"
  })
}

// ## The order of refusals

test "a record's sender is checked before its ticket, and that before its container" {
  with_server(() => {
    scene.TwoCrews { a, b, tank_a, .. } = scene.set_up_two_crews()
    expect collect(a, tank_a, 1000, ticket: "A-1").status() == 201
    expect scene.drain(a, tank_a, 1000, ticket: "A-2").status() == 201
    expect scene.set_retired(tank_a, true).status() == 200

    expect conflict(scene.drain(a, tank_a, 1000, ticket: "A-2")) == "already_recorded"
    expect conflict(scene.drain(a, tank_a, 999, ticket: "A-2")) == "ticket_taken"
    expect conflict(scene.drain(a, tank_a, 1000, ticket: "A-3")) == "retired"
    expect scene.drain(b, tank_a, 1000, ticket: "A-2").status() == 403
  })
}

test "a slip's other end is checked before its source, and that before its target" {
  with_server(() => {
    scene.TwoCrews { a, tank_a, truck, site, .. } = scene.set_up_two_crews()
    expect collect(a, truck, 1000, ticket: "W-1").status() == 201
    expect scene.dispatch(a, truck, site, ticket: "D-1").status() == 201
    expect conflict(transfer(a, tank_a, truck, 500, ticket: "W-1")) == "ticket_taken"
    expect conflict(transfer(a, tank_a, truck, 500, ticket: "W-2")) == "away"

    expect scene.set_retired(tank_a, true).status() == 200
    expect conflict(transfer(a, tank_a, truck, 500, ticket: "W-1")) == "ticket_taken"
    expect conflict(transfer(a, tank_a, truck, 500, ticket: "W-2")) == "retired"
  })
}

test "a reassessment's ticket is looked at before what it would raise" {
  with_server(() => {
    Camp { crew, tank, .. } = set_up_camp(scene.full_tank)
    expect scene.reassess(tank, "R1", 8, 10).status() == 201
    expect scene.sample(crew, tank, 8, 9).text_at("kind") == "sample"
    expect scene.reassess(tank, "R1", 8, 10).text_at("code") == "already_recorded"
    expect scene.reassess(tank, "R1", 85, 90).text_at("code") == "ticket_taken"
  })
}
