// Runs generated steps on the server and on a plain model, which shares no code with it. The pieces
// are in model/.
import keys
import random
import server/scenarios { TestClient }
import ./model/comparisons {
  expect_no_harm, expect_same_balance, expect_same_layer_entry, expect_same_recommendations,
  figures, is_about_layer,
}
import ./model/drawing { draw_step }
import ./model/rules { Entry, Model }
import ./model/sending { send, set_up_server }
import ./model/steps { Outcome, Reading, Request, Shares, Step, Steps, case_name }
import ./scene { with_server }

with scenarios
with Keys, keys.KeyChecks = scene.fake_keys()

// Without something in each container and a load on its way, most steps would be refused.
const opening: List<Step> = [
  :record(:owner, :tanker, :collect(211, Shares { low: 9, high: 30 })),
  :record(:owner, :tanker, :dispatch(:onne)),
  :record(:owner, :boat, :collect(307, Shares { low: 3, high: 41 })),
  :record(:owner, :tank, :collect(311, Shares { low: 17, high: 90 })),
  :record(:owner, :barge, :collect(293, none)),
  :record(:owner, :truck, :collect(101, Shares { low: 0, high: 7 })),
]

// Returns each kind of step with each way that it ended, as in "drain refused".
fn run_on_both(steps: [Step]) -> Set<Text> {
  clients = set_up_server()
  var model = Model { now: Clock.now() }, seen = Set<Text>(), totals = scene.totals()
  for at, step in opening + steps {
    request = model.request_for(step, ticket: at) else continue
    model.now = Clock.now()
    outcome = send(clients, request)
    expect outcome == model.apply(request)
    if request is :void(_, id) { model.expect_safe_to_resend(clients, id, edit seen) }
    model.now = Clock.now()
    before = replace(edit totals, scene.totals())
    expect_no_harm(request, before, totals)
    if is_about_layer(model, request) { expect figures(totals) == figures(before) }
    if expect_same_layer_entry(model) is some(kind) { seen.add("{kind} in the journal") }
    expect_same_balance(model, totals)
    expect_same_recommendations(model)
    seen.add("{model.kind_of(request)} {outcome.name}")
    scenarios.wait(1s)  // An observer may only make two requests a second.
  }

  for id in 1..=model.entries.size { model.expect_safe_to_resend(clients, id, edit seen) }
  seen
}

// What a voided receipt says still counts if its site has said the same again.
fn Model.counts(self, entry: Entry) -> Bool {
  match entry.sent {
    :record(_) => not entry.is_voided
    :receipt(receipt) => @loads[receipt.load_id - 1].received == receipt.liters
  }
}

// Whatever the rules for repeats are, an entry that's sent again mustn't count twice or come back
// from being voided, and its sender mustn't be told that it's safe unless it counts.
fn Model.expect_safe_to_resend(edit self, clients: [TestClient], id: Int, edit seen: Set<Text>) {
  entry = @entries[id - 1]
  request: Request = match entry.sent {
    :record(record) => :record(record)
    :receipt(receipt) => :confirm(receipt)
  }

  outcome = send(clients, request)
  expect outcome != :accepted
  if outcome == :already_recorded { expect @counts(entry) }
  expect outcome == @apply(request)
  seen.add("{@kind_of(request)} {outcome.name}")
}

fn Model.kind_of(self, request: Request) -> Text {
  match request {
    :record(record) => case_name("{record.act}")
    :void(_, id) => match @entries[id - 1].sent {
      :record(record) => "void_{case_name("{record.act}")}"
      :receipt(_) => "void_receipt"
    }
    else => case_name("{request}")
  }
}

test "the server agrees with a plain model, and balances after every step" (steps: Steps) {
  set_time_limit(10m)
  with_server(() => _ = run_on_both(steps))
}

// ## A long run
// Generated lists are short, so they seldom reach a truck's second load.

// The opening's load is confirmed while its truck is away with the next, which draws seldom reach.
const late_receipt: List<Step> = [
  :wait(6),
  :return_truck(:tanker),
  :record(:owner, :tank, :transfer(:tanker, 50)),
  :record(:owner, :tanker, :dispatch(:eleme)),
  :confirm(:owner, 1, 200),
]

// Draws also seldom have both ends record one slip, or a decant that's disputed.
const rare_slips: List<Step> = [
  :record(:owner, :tank, :decant(:boat, 10, Reading { low: 95, width: 5 })),
  :record(:owner, :boat, :transfer(:barge, 20)),
  :share_ticket(0, :barge, :collect(20, none)),
  :record(:owner, :barge, :collect(20, none)),
  :share_ticket(0, :boat, :transfer(:barge, 20)),
]

test "the server agrees with the model over a long run, which takes every kind of step" {
  set_time_limit(10m)
  var rng = random.new(1)
  steps = late_receipt + rare_slips + List.filled_by(1500, _ => draw_step(edit rng))
  with_server(() => {
    seen = run_on_both(steps)
    var wanted = List<Text>()
    for act in "collect transfer skim decant drain lose sample reassess dispatch".words() {
      for outcome in Outcome.all { wanted.push("{act} {outcome.name}") }
      wanted.push("void_{act} accepted")
    }

    for kind in "confirm void_receipt void_dispatch void_transfer return_truck set_retired".words() {
      wanted += ["{kind} accepted", "{kind} refused"]
    }

    for kind in "skim disputed_skim decant disputed_decant".words() {
      wanted.push("{kind} in the journal")
    }

    wanted += ["confirm already_recorded", "extend accepted", "extend refused"]
    expect wanted.filter(kind => not seen.has(kind)) == []
  })
}
