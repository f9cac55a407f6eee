import json
import keys
import tasks
import server/scenarios
import ./scene { Camp, admin, confirm, contents, recovered, set_up_camp, void, with_server }

with scenarios
with Keys, keys.KeyChecks = scene.fake_keys()

test "entries are voided latest first, and each restores what was there" {
  with_server(() => {
    Camp { crew, tank, truck } = set_up_camp()
    var history = List<(Int, Text)>()
    for step in 0..6 {
      before = "{contents(tank)}; {contents(truck)}; {recovered()}"
      reply = match step {
        0 => scene.collect(crew, tank, 333)
        1 => scene.transfer(crew, tank, truck, 701)
        2 => scene.drain(crew, truck, 650)
        3 => scene.sample(crew, truck, 70, 80)
        4 => scene.sample(crew, truck, 1, 2)
        else => scene.lose(crew, truck, 7)
      }

      history.push((reply.int_at("id"), before))
    }

    for _, (id, before) in reverse history {
      expect void(crew.client, id - 1).text_at("code") == "not_latest"
      expect void(crew.client, id).text_at("void_reason") == "Typed wrongly."
      expect "{contents(tank)}; {contents(truck)}; {recovered()}" == before
    }

    expect admin().get("/entries").int_at("items.size") == 7
  })
}

test "an entry is voided once, and a late retry doesn't bring it back" {
  with_server(() => {
    Camp { crew, tank, .. } = set_up_camp()
    (path, body) = ("/containers/{tank}/losses", `{"ticket":"A1","liters":100}`)
    id = crew.client.post(path, body).int_at("id")
    expect void(scene.add_crew("Goi").client, id).status() == 403
    expect tasks.map_index(2, _ => void(admin(), id).status()).sorted() == [200, 409]
    expect crew.client.post(path, body).text_at("code") == "ticket_taken"
    expect recovered() == "50 to 100"
  })
}

test "a ticket has up to 64 letters, and a void needs a reason of up to 1,000" {
  with_server(() => {
    scene.TwoCrews { a, tank_a, .. } = scene.set_up_two_crews()
    expect scene.collect(a, tank_a, 1000, ticket: "t".repeat(65)).status() == 400
    entry = scene.collect(a, tank_a, 1000, ticket: "t".repeat(64))
    expect entry.status() == 201

    id = entry.int_at("id")
    expect void(a.client, id, reason: " ").status() == 400
    expect void(a.client, id, reason: "r".repeat(1001)).status() == 400
    expect void(a.client, id, reason: "r".repeat(1000)).status() == 200
    expect scene.conflict(void(a.client, id)) == "already_voided"
  })
}

test "liquid isn't put back in a retired container" {
  with_server(() => {
    Camp { crew, tank, .. } = set_up_camp()
    id = scene.lose(crew, tank, 1000).int_at("id")
    _ = scene.set_retired(tank, true)
    expect void(admin(), id).text_at("code") == "retired"
  })
}

// It follows the camp's collection, and the transfer to the truck.
const dispatch_id = 3

test "a coordinator can cancel a load that isn't due, and observers are told" {
  with_server(() => {
    (camp, onne) = (set_up_camp(), scene.add_site("Onne"))
    load = camp.haul(500, onne)
    expect void(camp.crew.client, dispatch_id).status() == 403
    expect void(onne.client, dispatch_id).status() == 403
    expect void(admin(), dispatch_id).status() == 200
    expect contents(camp.truck) == "500 L, 25 to 50 oil"
    expect confirm(onne, load, 500).status() == 404
    expect scene.totals().int_at("canceled_loads") == 1 and recovered() == "50 to 100"
    expect scene.dispatch(camp.crew, camp.truck, onne).status() == 201
  })
}

test "an overdue load can't be canceled" {
  with_server(() => {
    _ = set_up_camp().haul(500, scene.add_site("Onne"))
    scene.skip(6h)
    expect void(admin(), dispatch_id).text_at("code") == "overdue"
    expect scene.missing_list().int_at("items.size") == 1 and recovered() == "25 to 50"
  })
}

test "a void is refused just if its load falls due at any point before it's saved" {
  lead = 50ms + 100ms * each(0..24)
  with_server(() => {
    camp = set_up_camp()
    load = camp.haul(500, scene.add_site("Onne"))
    due_at = json.decode<Moment>(admin().get("/loads/{load}").json_at("due_at"))
    scene.skip(due_at - 5s - Clock.now())
    expect recovered() == "50 to 100"
    scenarios.wait(due_at - lead - Clock.now())
    scenarios.set_peer("sql", :slow(100ms))  // The request then takes about 1.9 s.
    status = void(admin(), dispatch_id).status()

    is_late = Clock.now() >= due_at
    listed = scene.missing_list().int_at("items.size")
    canceled = scene.totals().int_at("canceled_loads")
    expect (status, listed, canceled) == if is_late { (409, 1, 0) } else { (200, 0, 1) }
    expect contents(camp.truck) == if is_late { "0 L, 0 to 0 oil" } else { "500 L, 25 to 50 oil" }
  })
}

test "a load isn't both canceled and received" {
  with_server(() => {
    (camp, onne) = (set_up_camp(), scene.add_site("Onne"))
    load = camp.haul(500, onne)
    statuses = tasks.map_index(2, i => {
      if i == 0 { void(admin(), dispatch_id).status() } else { confirm(onne, load, 500).status() }
    })

    expect statuses == [200, 404] or statuses == [409, 201]
    expect recovered() == "50 to 100"
  })
}

test "only its own site takes a receipt back" {
  with_server(() => {
    (camp, onne) = (set_up_camp(), scene.add_site("Onne"))
    load = camp.haul(500, onne)
    receipt = confirm(onne, load, 50).int_at("id")
    expect void(admin(), dispatch_id).text_at("code") == "received"
    expect void(admin(), receipt).status() == 403
    expect void(scene.add_site("Eleme").client, receipt).status() == 404
    expect onne.client.get("/entries").int_at("items.size") == 2

    expect void(onne.client, receipt).status() == 200
    expect confirm(onne, load, 500).status() == 201
    expect recovered() == "50 to 100"
  })
}

test "voiding a receipt leaves its truck free, so it can have two loads on the road" {
  with_server(() => {
    scene.TwoCrews { a, truck, site, .. } = scene.set_up_two_crews()
    _ = scene.collect(a, truck, 1000, (20, 30))
    load = scene.dispatch(a, truck, site).int_at("load_id")
    expect void(site.client, confirm(site, load, 1000).int_at("id")).status() == 200
    expect not admin().get("/containers/{truck}").contains("load_id")

    expect scene.collect(a, truck, 500, (20, 30)).status() == 201
    expect scene.dispatch(a, truck, site).status() == 201
    expect scene.amount_at(scene.totals(), "balance.on_the_road") == "1500 L, 300 to 450 oil"
  })
}

test "a late retry doesn't bring back a receipt that its site has voided" {
  with_server(() => {
    (camp, onne) = (set_up_camp(), scene.add_site("Onne"))
    load = camp.haul(500, onne)
    expect void(onne.client, confirm(onne, load, 500).int_at("id")).status() == 200
    scene.skip(6h)

    expect confirm(onne, load, 500).status() == 409
    expect scene.missing_list().int_at("items.size") == 1 and recovered() == "25 to 50"
  })
}

test "a site can say the same again, by naming the receipt that it voided last" {
  with_server(() => {
    (camp, onne) = (set_up_camp(), scene.add_site("Onne"))
    load = camp.haul(500, onne)
    first = confirm(onne, load, 500).int_at("id")
    _ = void(onne.client, first)

    path = "/loads/{load}/receipt"
    again = json.object().put("liters", 500).put("replaces_id", first).finish()
    second = onne.client.post(path, again).int_at("id")
    expect onne.client.post(path, again).text_at("code") == "already_recorded"
    _ = void(onne.client, second)
    expect onne.client.post(path, again).text_at("code") == "receipt_voided"
  })
}

test "a collection isn't both voided and passed on" {
  set_time_limit(10m)
  with_server(() => {
    Camp { crew, tank, truck } = set_up_camp()
    id = scene.collect(crew, tank, 1000, (45, 90)).int_at("id")
    statuses = simulate(only: [], () => tasks.map_index(2, i => {
      if i == 0 {
        void(admin(), id).status()
      } else {
        scene.transfer(crew, tank, truck, 500).status()
      }
    }))

    // The transfer's share of the oil says which came first.
    expect (statuses, contents(truck), recovered())
      == if statuses[0] == 200 {
        ([200, 201], "500 L, 25 to 50 oil", "50 to 100")
      } else {
        ([409, 201], "500 L, 125 to 250 oil", "500 to 1000")
      }
  })
}
