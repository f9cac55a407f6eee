// One slip that both ends record: its sender as liquid that was moved, and its receiver as a
// collection.
import json
import keys
import tasks
import server/scenarios { Reply }
import ./mixture { OilContent }
import ./scene { Party, contents, recovered, with_server }

with scenarios
with Keys, keys.KeyChecks = scene.fake_keys()

data Tank { id: Int, crew: Party }

fn add_crews_tank(name: Str) -> Tank {
  crew = scene.add_crew(name)
  Tank { id: scene.add_tank(name, crew, 10_000), crew }
}

const usual = OilContent { low: 20, high: 30 }

// Each kind of entry that moves liquid, with a reading that makes it that kind.
table Pumping     | route: Str  | reading: OilContent? {
  transfer        | "transfers" | none
  skim            | "skims"     | usual
  disputed_skim   | "skims"     | OilContent { low: 0, high: 1 }
  decant          | "decants"   | usual
  disputed_decant | "decants"   | OilContent { low: 90, high: 100 }
}

fn Tank.collect(self, ticket: Str, liters: Int) -> Reply {
  body = json.object().put("ticket", ticket).put("liters", liters).put("oil_percent", usual)
  @crew.client.post("/containers/{@id}/collections", body.finish())
}

fn Tank.pump(self, pumping: Pumping, to: Tank, ticket: Str, liters: Int) -> Reply {
  var body = json.object().put("ticket", ticket).put("liters", liters).put("to_id", to.id)
  if pumping.reading is some(reading) { body = body.put("oil_percent", reading) }
  @crew.client.post("/containers/{@id}/{pumping.route}", body.finish())
}

fn is_taken(reply: Reply) -> Bool {
  reply.status() == 409 and reply.text_at("code") == "ticket_taken"
}

test "a slip counts once, whichever end records it first" {
  with_server(() => {
    (a, b) = (add_crews_tank("A"), add_crews_tank("B"))
    expect a.collect("A-1", 2000).status() == 201
    expect a.pump(:transfer, b, "W-1", 1000).status() == 201
    expect is_taken(b.collect("W-1", 1000))
    expect is_taken(b.collect("w-1", 990))
    expect recovered() == "400 to 600"
    expect a.pump(:transfer, b, "W-1", 1000).text_at("code") == "already_recorded"

    collection = b.collect("W-2", 500).int_at("id")
    expect recovered() == "500 to 750"
    for pumping in Pumping.all { expect is_taken(a.pump(pumping, b, "W-2", 500)) }
    expect scene.void(b.crew.client, collection).status() == 200
    expect a.pump(:transfer, b, "W-2", 500).status() == 201
    expect contents(b.id) == "1500 L, 300 to 450 oil" and recovered() == "400 to 600"
  })
}

test "the second end is refused by the ticket alone, until the first is voided" {
  (pumping, is_collected_first) = (each(Pumping.all), each(false, true))
  with_server(() => {
    (a, b) = (add_crews_tank("A"), add_crews_tank("B"))
    _ = a.collect("A-1", 2000)
    first = if is_collected_first { b.collect("W-1", 500) } else { a.pump(pumping, b, "W-1", 500) }
    if not is_collected_first { expect first.text_at("kind") == pumping.name }

    before = (contents(b.id), recovered())
    for (ticket, liters) in [("W-1", 500), ("w-1", 499), ("W-1", 20_000)] {
      for (from, to) in [(a, b), (a.under_admin(), b.under_admin())] {
        expect is_taken(
          if is_collected_first {
            from.pump(pumping, to, ticket, liters)
          } else {
            to.collect(ticket, liters)
          }
        )
      }
    }

    expect (contents(b.id), recovered()) == before
    expect scene.void(scene.admin(), first.int_at("id")).status() == 200
    second = if is_collected_first { a.pump(pumping, b, "W-1", 500) } else { b.collect("W-1", 500) }
    expect second.status() == 201
  })
}

fn Tank.under_admin(self) -> Tank {
  Tank { id: @id, crew: Party { id: @crew.id, client: scene.admin() } }
}

test "a ticket can still be shared by entries that count nothing twice" {
  with_server(() => {
    (a, b, c, d) =
      (add_crews_tank("A"), add_crews_tank("B"), add_crews_tank("C"), add_crews_tank("D"))
    for tank in [a, b] { expect tank.collect("1", 2000).status() == 201 }
    expect a.pump(:transfer, c, "2", 100).status() == 201
    sample = `{"ticket":"2","oil_percent":{"low":20,"high":30}}`
    expect c.crew.client.post("/containers/{c.id}/samples", sample).status() == 201
    expect d.collect("2", 100).status() == 201
    expect b.pump(:transfer, c, "2", 100).status() == 201
  })
}

test "if both ends record a slip at once, just one of them is saved" {
  set_time_limit(10m)
  with_server(() => {
    (a, b) = (add_crews_tank("A"), add_crews_tank("B"))
    _ = a.collect("A-1", 2000)
    replies = simulate(only: [], () => tasks.map_index(2, i => {
      if i == 0 { a.pump(:transfer, b, "W-1", 1000) } else { b.collect("W-1", 1000) }
    }))

    expect replies.count(is_taken) == 1 and replies.count(reply => reply.status() == 201) == 1
    expect contents(b.id) == "1000 L, 200 to 300 oil"
  })
}
