import server/access_test { Customer }
import server/scenarios
import server/test_db
import server/two_worlds
import ./scene { admin, with_server }

with scenarios
with Keys, keys.KeyChecks = scene.fake_keys()

// Sends each route that records something a request that works, for the test to copy.
fn set_up_crew_and_site(name: Str) -> Customer {
  (crew, site) = (scene.add_crew(name), scene.add_site("{name}-site"))
  _ = scene.add_coordinator("{name}-coordinator")
  tank = scene.add_tank("{name} tank", crew, 9000)
  camp = scene.Camp { crew, tank, truck: scene.add_truck("{name} truck", 900) }
  _ = scene.collect(crew, tank, 1000, (5, 10))
  _ = scene.drain(crew, tank, 10)
  _ = scene.sample(crew, tank, 6, 9)
  _ = scene.void(crew.client, scene.lose(crew, tank, 10).int_at("id"))
  _ = scene.confirm(site, camp.haul(100, site), 90)

  // This load is another site's, and never arrives.
  _ = camp.haul(100, scene.add_site("{name}-elsewhere"))
  scenarios.move_clock(6h)
  _ = admin().post("/containers/{camp.truck}/return", "")
  _ = scene.extend(admin(), camp.haul(100, site), 10)
  spare = scene.add_truck("{name} spare", 900)
  _ = scene.skim(crew, tank, spare, 1, (85, 90))
  _ = scene.decant(crew, tank, spare, 1, (0, 1))
  _ = scene.transfer(crew, tank, spare, 1)
  _ = scene.reassess(spare, "R1", 20, 25, is_new_oil: true)
  _ = scene.reassess(spare, "R2", 0, 0, is_new_oil: false)

  for list in ["/containers", "/entries", "/loads", "/sites"] {
    _ = crew.client.get("{list}?after={crew.client.get("{list}?limit=1").text_at("next")}")
  }

  both = [crew.client, site.client]
  Customer {
    people: both,
    staff: [admin()],
    staff_only: [
      "/accounts/*",
      "POST /crews",
      "POST /sites",
      "POST /containers",
      "PATCH /containers/:id",
      "/containers/:id/reassessments",
      "/containers/:id/return",
      "/loads/:id/extension",
    ],
    refused: [
      (site.client, "/containers/*"),
      (site.client, "/forecast"),
      (site.client, "/truck-recommendations"),
    ],
    never_changes: [
      (both, "select account::text from account"),
      ([crew.client], "select id, received_liters from load where received_liters is not null"),
      ([site.client], "select id, liters, oil_low, oil_high from container"),
      ([site.client], "select load::text from load where site_id <> {site.id}"),
    ],
  }
}

// The crews are one team and share their records, so this only tests what each role may do.
test "no route lets a role do another's work" {
  set_time_limit(10m)
  exceptions: List<access_test.Exception> = [
    :shared("/*"),
    // Observers are meant to see the truck and the site.
    :shared_reply("GET /public/missing-loads"),
  ]
  access_test.run(with_server, set_up_crew_and_site, exceptions, read_rows: test_db.rows)
}

// The test above can't repeat these requests, since each works only once. Nor a skim or a decant.
test "no sample, transfer, dispatch or truck's return changes an account or what a site has said" {
  with_server(() => {
    (camp, onne) = (scene.set_up_camp(), scene.add_site("Onne"))
    _ = scene.confirm(onne, camp.haul(100, onne), 90)
    before = accounts_and_receipts()

    expect scene.sample(camp.crew, camp.tank, 6, 9).status() == 201
    expect scene.skim(camp.crew, camp.tank, camp.truck, 10, (85, 90)).status() == 201
    expect scene.decant(camp.crew, camp.tank, camp.truck, 10, (0, 1)).status() == 201
    _ = camp.haul(100, onne)
    scene.skip(6h)
    expect admin().post("/containers/{camp.truck}/return", "").status() == 200
    expect accounts_and_receipts() == before
  })
}

fn accounts_and_receipts() -> Text {
  rows = test_db.rows("""
    select account::text from account
    union all select load::text from load where received_liters is not null order by 1
    """)
  "{rows}"
}

// The totals are public, so they do show how much is on the road.
test "neither an observer nor another site can tell where a load is going, or in which truck" {
  set_time_limit(10m)
  two_worlds.run(with_server, worlds => {
    (camp, eleme) = (scene.set_up_camp(), scene.add_site("Eleme"))
    (onne, bonny) = (scene.add_site("Onne"), scene.add_site("Bonny"))
    _ = scene.confirm(eleme, camp.haul(100, eleme), 90)
    spare = scene.add_truck("Spare", 800)
    for truck in [camp.truck, spare] { _ = scene.transfer(camp.crew, camp.tank, truck, 100) }

    _ = worlds.secretly_either(
      owner: admin(),
      outsiders: [eleme.client, scenarios.anonymous()],
      () => scene.dispatch(camp.crew, camp.truck, onne),
      () => scene.dispatch(camp.crew, spare, bonny),
    )
    for outsider in [eleme.client, scenarios.anonymous()] {
      _ = outsider.post("/containers/{spare}/return", "")
      slip = `{"ticket":"S1","to_id":1,"liters":1,"oil_percent":{"low":5,"high":10}}`
      for route in ["skims", "decants"] { _ = outsider.post("/containers/{spare}/{route}", slip) }
    }

    worlds.also_get(["/entries?container_id={spare}", "/loads?is_received=false"])
  })
}

test "an observer can't tell who confirmed a short load" {
  set_time_limit(10m)
  two_worlds.run(with_server, worlds => {
    (camp, onne) = (scene.set_up_camp(), scene.add_site("Onne"))
    load = camp.haul(100, onne)
    _ = worlds.secretly_either(
      owner: admin(),
      outsiders: [scenarios.anonymous()],
      () => scene.confirm(scene.add_clerk("Adaeze", onne.id), load, 90),
      () => scene.confirm(scene.add_clerk("Barine", onne.id), load, 90),
    )
  })
}
