// One slip that both ends record: its sender as liquid that was moved, and its receiver as a
// collection.
import json
import keys
import server/scenarios { Reply }
import ./mixture { OilContent }
import ./scene { Party, contents, recovered, with_server }

with scenarios
with Keys, keys.KeyChecks = scene.fake_keys()

data Tank { id: Int, crew: Party }

fn add_crews_tank(name: Str) -> Tank {
  crew = scene.add_crew(name)
  Tank { id: scene.add_tank(name, crew, 10_000), crew }
}

const usual = OilContent { low: 20, high: 30 }

// Each kind of entry that moves liquid, with a reading that makes it that kind.
table Pumping     | route: Str  | reading: OilContent? {
  transfer        | "transfers" | none
  skim            | "skims"     | usual
  disputed_skim   | "skims"     | OilContent { low: 0, high: 1 }
  decant          | "decants"   | usual
  disputed_decant | "decants"   | OilContent { low: 90, high: 100 }
}

fn Tank.collect(self, ticket: Str, liters: Int) -> Reply {
  body = json.object().put("ticket", ticket).put("liters", liters).put("oil_percent", usual)
  @crew.client.post("/containers/{@id}/collections", body.finish())
}

fn Tank.pump(self, pumping: Pumping, to: Tank, ticket: Str, liters: Int) -> Reply {
  var body = json.object().put("ticket", ticket).put("liters", liters).put("to_id", to.id)
  if pumping.reading is some(reading) { body = body.put("oil_percent", reading) }
  @crew.client.post("/containers/{@id}/{pumping.route}", body.finish())
}

fn is_taken(reply: Reply) -> Bool {
  reply.status() == 409 and reply.text_at("code") == "ticket_taken"
}

test "a slip counts once, whichever end records it first" {
  with_server(() => {
    (a, b) = (add_crews_tank("A"), add_crews_tank("B"))
    expect a.collect("A-1", 2000).status() == 201
    expect a.pump(:transfer, b, "W-1", 1000).status() == 201
    expect is_taken(b.collect("W-1", 1000))
    expect is_taken(b.collect("w-1", 990))
    expect recovered() == "400 to 600"
    expect a.pump(:transfer, b, "W-1", 1000).text_at("code") == "already_recorded"

    collection = b.collect("W-2", 500).int_at("id")
    expect recovered() == "500 to 750"
    for pumping in Pumping.all { expect is_taken(a.pump(pumping, b, "W-2", 500)) }
    expect scene.void(b.crew.client, collection).status() == 200
    expect a.pump(:transfer, b, "W-2", 500).status() == 201
    expect contents(b.id) == "1500 L, 300 to 450 oil" and recovered() == "400 to 600"
  })
}
