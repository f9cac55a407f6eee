import keys
import tasks
import server/scenarios
import ./scene { amount_at, confirm, missing_list, recovered, set_up_camp, totals, with_server }

with scenarios
with Keys, keys.KeyChecks = scene.fake_keys()

test "before the cleanup begins, nothing is recovered or missing" {
  with_server(() => {
    expect recovered() == "0 to 0"
    expect missing_list().int_at("items.size") == 0
  })
}

test "the recovered oil stays the same from the tank to the site" {
  with_server(() => {
    (camp, onne) = (set_up_camp(), scene.add_site("Onne"))
    expect recovered() == "50 to 100"
    _ = scene.drain(camp.crew, camp.tank, 600)
    load = camp.haul(300, onne)
    expect recovered() == "50 to 100"
    expect amount_at(totals(), "balance.on_the_road") == "300 L, 37.5 to 75 oil"

    // The site's meter reads high, which adds liquid but no oil.
    _ = confirm(onne, load, 320)
    expect recovered() == "50 to 100"
    expect amount_at(totals(), "balance.delivered") == "320 L, 37.5 to 75 oil"
    expect totals().int_at("balance.surplus_liters") == 20
    expect missing_list().int_at("items.size") == 0
  })
}

test "a load is missing from when it's due until the site confirms it" {
  with_server(() => {
    (camp, onne) = (set_up_camp(), scene.add_site("Onne"))
    load = camp.haul(400, onne)
    scene.skip(6h - 1m)
    expect missing_list().int_at("items.size") == 0

    scene.skip(1m)
    expect scene.admin().post("/containers/{camp.truck}/return", "").status() == 200
    listed = missing_list()
    expect listed.text_at("items.0.truck") == "Truck" and listed.text_at("items.0.site") == "Onne"
    expect amount_at(listed, "items.0.missing") == "400 L, 20 to 40 oil"
    expect recovered() == "30 to 60"

    _ = confirm(onne, load, 400)
    expect missing_list().int_at("items.size") == 0 and recovered() == "50 to 100"
  })
}

test "a shortfall and a leak aren't recovered" {
  with_server(() => {
    (camp, onne) = (set_up_camp(), scene.add_site("Onne"))
    _ = confirm(onne, camp.haul(400, onne), 399)
    expect amount_at(missing_list(), "items.0.missing") == "1 L, 0.05 to 0.1 oil"
    _ = scene.lose(camp.crew, camp.tank, 99)
    expect amount_at(totals(), "balance.lost") == "99 L, 4.95 to 9.9 oil"
    expect recovered() == "45 to 90"
  })
}

test "observers see how far reassessments moved the estimate, and rises don't cancel falls" {
  with_server(() => {
    tank = scene.set_up_camp(scene.full_tank).tank
    expect scene.reassess(tank, "R1", 9, 9.5).status() == 201
    expect recovered() == "900 to 950" and scene.reassessed() == "low +100 -0, high +0 -50"
    expect scene.reassess(tank, "R2", 1, 2).status() == 201
    expect recovered() == "100 to 200" and scene.reassessed() == "low +100 -800, high +0 -800"
  })
}

test "an observer never sees liquid in two places while it's being moved" {
  with_server(() => {
    (camp, onne) = (set_up_camp(), scene.add_site("Onne"))
    _ = tasks.map_index(2, i => {
      for _ in 0..4 {
        if i == 0 {
          _ = confirm(onne, camp.haul(77, onne), 77)
        } else {
          expect recovered() == "50 to 100"
        }
      }
    })
  })
}

test "missing loads come a page at a time, newest first" {
  with_server(() => {
    (camp, onne) = (set_up_camp(), scene.add_site("Onne"))
    for _ in 0..3 { _ = confirm(onne, camp.haul(100, onne), 0) }

    first = scenarios.anonymous().get("/public/missing-loads?limit=2")
    rest = scenarios.anonymous().get("/public/missing-loads?after={first.text_at("next")}")
    expect first.int_at("items.0.id") == 3 and first.int_at("items.1.id") == 2
    expect rest.int_at("items.0.id") == 1 and rest.int_at("items.size") == 1
  })
}

test "one address can't flood the public routes, or shut the crews out by trying" {
  with_server(() => {
    camp = set_up_camp()
    statuses = List.filled_by(121, _ => missing_list().status())
    expect statuses.count(status => status == 200) == 120 and statuses.last() == 429
    expect scene.drain(camp.crew, camp.tank, 1).status() == 201
  })
}
