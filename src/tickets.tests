// One slip that both ends record: its sender as liquid that was moved, and its receiver as a
// collection.
import keys
import tasks
import server/scenarios { Reply, TestClient }
import ./mixture { Percent }
import ./scene { Party, admin, collect, conflict, contents, pump, recovered, transfer, with_server }

with scenarios
with Keys, keys.KeyChecks = scene.fake_keys()

data Tank { id: Int, crew: Party }

fn add_crews_tank(name: Str) -> Tank {
  crew = scene.add_crew(name)
  Tank { id: scene.add_tank(name, crew, 10_000), crew }
}

const usual: (Percent, Percent) = (20, 30)

// Each kind of entry that moves liquid, with a reading that makes it that kind.
table Pumping     | route: Str  | reading: (Percent, Percent)? {
  transfer        | "transfers" | none
  skim            | "skims"     | usual
  disputed_skim   | "skims"     | (0, 1)
  decant          | "decants"   | usual
  disputed_decant | "decants"   | (90, 100)
}

fn is_taken(reply: Reply) -> Bool {
  reply.status() == 409 and reply.text_at("code") == "ticket_taken"
}

test "a slip counts once, whichever end records it first" {
  with_server(() => {
    (a, b) = (add_crews_tank("A"), add_crews_tank("B"))
    expect collect(a.crew, a.id, 2000, usual, ticket: "A-1").status() == 201
    expect transfer(a.crew, a.id, b.id, 1000, ticket: "W-1").status() == 201
    expect is_taken(collect(b.crew, b.id, 1000, usual, ticket: "W-1"))
    expect is_taken(collect(b.crew, b.id, 990, usual, ticket: "w-1"))
    expect recovered() == "400 to 600"
    expect transfer(a.crew, a.id, b.id, 1000, ticket: "W-1").text_at("code") == "already_recorded"

    collection = collect(b.crew, b.id, 500, usual, ticket: "W-2").int_at("id")
    expect recovered() == "500 to 750"
    for pumping in Pumping.all {
      expect is_taken(pump(a.crew, pumping.route, a.id, b.id, 500, pumping.reading, ticket: "W-2"))
    }

    expect scene.void(b.crew.client, collection).status() == 200
    expect transfer(a.crew, a.id, b.id, 500, ticket: "W-2").status() == 201
    expect contents(b.id) == "1500 L, 300 to 450 oil" and recovered() == "400 to 600"
  })
}

// Liquid that's pumped from one crew's tank to another's, which either end may record.
data Handover { pumping: Pumping, from: Tank, to: Tank }
type End = sender | receiver

// It's sent by that end's crew, unless `by` names someone else.
fn Handover.record(self, end: End, ticket: Str, liters: Int, by: TestClient? = none) -> Reply {
  match end {
    :sender => {
      client = by else @from.crew.client
      pump(client, @pumping.route, @from.id, @to.id, liters, @pumping.reading, ticket)
    }
    :receiver => collect(by else @to.crew.client, @to.id, liters, usual, ticket)
  }
}

test "the second end is refused by the ticket alone, until the first is voided" {
  pumping = each(Pumping.all)
  (first, second) = each((End.sender, End.receiver), (End.receiver, End.sender))
  with_server(() => {
    (a, b) = (add_crews_tank("A"), add_crews_tank("B"))
    _ = collect(a.crew, a.id, 2000, usual, ticket: "A-1")
    handover = Handover { pumping, from: a, to: b }
    entry = handover.record(first, "W-1", 500)
    if first == :sender { expect entry.text_at("kind") == pumping.name }

    before = (contents(b.id), recovered())
    for (ticket, liters) in [("W-1", 500), ("w-1", 499), ("W-1", 20_000)] {
      expect is_taken(handover.record(second, ticket, liters))
      expect is_taken(handover.record(second, ticket, liters, by: admin()))
    }

    expect (contents(b.id), recovered()) == before
    expect scene.void(admin(), entry.int_at("id")).status() == 200
    expect handover.record(second, "W-1", 500).status() == 201
  })
}

test "a ticket can still be shared by entries that count nothing twice" {
  with_server(() => {
    (a, b, c, d) =
      (add_crews_tank("A"), add_crews_tank("B"), add_crews_tank("C"), add_crews_tank("D"))
    for tank in [a, b] {
      expect collect(tank.crew, tank.id, 2000, usual, ticket: "1").status() == 201
    }

    expect transfer(a.crew, a.id, c.id, 100, ticket: "2").status() == 201
    expect scene.sample(c.crew, c.id, 20, 30, ticket: "2").status() == 201
    expect collect(d.crew, d.id, 100, usual, ticket: "2").status() == 201
    expect transfer(b.crew, b.id, c.id, 100, ticket: "2").status() == 201
  })
}

test "if both ends record a slip at once, just one of them is saved" {
  set_time_limit(10m)
  with_server(() => {
    (a, b) = (add_crews_tank("A"), add_crews_tank("B"))
    _ = collect(a.crew, a.id, 2000, usual, ticket: "A-1")
    replies = simulate(only: [], () => tasks.map_index(2, i => {
      if i == 0 {
        transfer(a.crew, a.id, b.id, 1000, ticket: "W-1")
      } else {
        collect(b.crew, b.id, 1000, usual, ticket: "W-1")
      }
    }))

    expect replies.count(is_taken) == 1 and replies.count(reply => reply.status() == 201) == 1
    expect contents(b.id) == "1000 L, 200 to 300 oil"
  })
}

test "a record's sender is checked before its ticket, and that before its container" {
  with_server(() => {
    scene.TwoCrews { a, b, tank_a, .. } = scene.set_up_two_crews()
    expect collect(a, tank_a, 1000, ticket: "A-1").status() == 201
    expect scene.drain(a, tank_a, 1000, ticket: "A-2").status() == 201
    expect scene.set_retired(tank_a, true).status() == 200

    expect conflict(scene.drain(a, tank_a, 1000, ticket: "A-2")) == "already_recorded"
    expect conflict(scene.drain(a, tank_a, 999, ticket: "A-2")) == "ticket_taken"
    expect conflict(scene.drain(a, tank_a, 1000, ticket: "A-3")) == "retired"
    expect scene.drain(b, tank_a, 1000, ticket: "A-2").status() == 403
  })
}

test "a slip's other end is checked before its source, and that before its target" {
  with_server(() => {
    scene.TwoCrews { a, tank_a, truck, site, .. } = scene.set_up_two_crews()
    expect collect(a, truck, 1000, ticket: "W-1").status() == 201
    expect scene.dispatch(a, truck, site, ticket: "D-1").status() == 201
    expect conflict(transfer(a, tank_a, truck, 500, ticket: "W-1")) == "ticket_taken"
    expect conflict(transfer(a, tank_a, truck, 500, ticket: "W-2")) == "away"

    expect scene.set_retired(tank_a, true).status() == 200
    expect conflict(transfer(a, tank_a, truck, 500, ticket: "W-1")) == "ticket_taken"
    expect conflict(transfer(a, tank_a, truck, 500, ticket: "W-2")) == "retired"
  })
}
