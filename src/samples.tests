import keys
import server/scenarios
import ./scene { Camp, admin, contents, full_tank, sample, set_up_camp, with_server }

with scenarios
with Keys, keys.KeyChecks = scene.fake_keys()

test "a sample narrows the estimate" {
  with_server(() => {
    Camp { crew, tank, truck } = set_up_camp()
    expect sample(crew, tank, 7.25, 20).text_at("kind") == "sample"
    expect contents(tank) == "1000 L, 72.5 to 100 oil"
    expect sample(crew, truck, 1, 2).text_at("code") == "empty"
  })
}

test "oil that's skimmed off and sampled isn't counted in both containers" {
  with_server(() => {
    Camp { crew, tank, truck } = set_up_camp()
    _ = scene.transfer(crew, tank, truck, 100)
    for _ in 0..2 {
      expect sample(crew, truck, 70, 80).text_at("kind") == "disputed_sample"
    }

    expect contents(tank) == "900 L, 45 to 90 oil" and contents(truck) == "100 L, 5 to 10 oil"
    expect admin().get("/entries?kind=disputed_sample").int_at("items.size") == 2
  })
}

test "only a coordinator replaces an estimate" {
  with_server(() => {
    Camp { crew, tank, .. } = set_up_camp()
    path = "/containers/{tank}/reassessments"
    body = `{"ticket":"R1","oil_percent":{"low":20,"high":25},"is_new_oil":true}`
    expect crew.client.post(path, body).status() == 403
    expect scene.amount_at(admin().post(path, body), "amount") == "0 L, 150 to 150 oil"
    expect contents(tank) == "1000 L, 200 to 250 oil"
  })
}

test "a crew can't sample oil away, or drain it off as water" {
  with_server(() => {
    Camp { crew, tank, .. } = set_up_camp(full_tank)
    for _ in 0..2 {
      expect sample(crew, tank, 0, 0).text_at("kind") == "disputed_sample"
    }

    expect scene.recovered() == "800 to 1000"

    expect scene.drain(crew, tank, 9201).text_at("code") == "not_enough_water"
    expect scene.drain(crew, tank, 9200).status() == 201
    expect contents(tank) == "800 L, 800 to 800 oil" and scene.recovered() == "800 to 800"
  })
}

test "a disputed sample doesn't come to agree in another tank" {
  with_server(() => {
    Camp { crew, tank, .. } = set_up_camp(full_tank)
    second = scene.add_tank("Second", crew, 10_000)
    _ = sample(crew, tank, 0, 0)
    _ = scene.transfer(crew, tank, second, 10_000)
    expect sample(crew, second, 0, 0).text_at("kind") == "disputed_sample"
    expect scene.recovered() == "800 to 1000"

    expect sample(crew, second, 9, 12).text_at("kind") == "sample"
    expect scene.recovered() == "900 to 1000" and scene.reassessed() == "low +0 -0, high +0 -0"
  })
}

test "oil that's skimmed off and reassessed isn't counted in both containers" {
  with_server(() => {
    Camp { crew, tank, truck } = set_up_camp(full_tank)
    _ = scene.transfer(crew, tank, truck, 1000)
    refusal = scene.reassess(truck, "R1", 85, 90)
    expect scene.recovered() == "800 to 1000"
    expect refusal.status() == 409 and refusal.text_at("code") == "raises_total"
    expect refusal.contains("count twice") and refusal.contains("is_new_oil")
    expect scene.reassess(truck, "R1", 8, 10.01, is_new_oil: false).text_at("code")
      == "raises_total"
    expect scene.recovered() == "800 to 1000"

    expect scene.reassess(truck, "R1", 9, 10).status() == 201
    expect scene.recovered() == "810 to 1000" and scene.reassessed() == "low +10 -0, high +0 -0"
  })
}

test "oil that a coordinator declares as new counts once, until that's voided" {
  with_server(() => {
    tank = set_up_camp(full_tank).tank
    id = scene.reassess(tank, "R1", 12, 15, is_new_oil: true).int_at("id")
    for is_new_oil in [some(true), false, none] {
      expect scene.reassess(tank, "R1", 12, 15, is_new_oil).text_at("code") == "already_recorded"
    }

    expect scene.recovered() == "1200 to 1500"
    expect scene.reassessed() == "low +400 -0, high +500 -0"

    expect scene.void(admin(), id).status() == 200
    expect scene.recovered() == "800 to 1000" and scene.reassessed() == "low +0 -0, high +0 -0"
  })
}

test "is_new_oil may be left out, but can't be null" {
  with_server(() => {
    path = "/containers/{set_up_camp(full_tank).tank}/reassessments"
    body = `{"ticket":"R1","oil_percent":{"low":8,"high":9},"is_new_oil":null}`
    expect admin().post(path, body).status() == 400
    expect admin().post(path, body.replace(`,"is_new_oil":null`, "")).status() == 201
  })
}
