// Checks what the server shows after a step.
import json
import server/scenarios { Reply }
import ../scene { admin, amount_at }
import ./pace { Storage, storage_of }
import ./rules { Lot, Model, OilLiters, in_liters, lot_of }
import ./steps { Person, Place, Record, Request, case_name }

fn expect_same_flows(model: Model, totals: Reply) {
  var collected = 0, drained = 0, lost = Lot {}
  for entry in model.live_entries() {
    :record(record) = entry.sent else continue
    match record.act {
      :collect(liters, _) => collected += liters
      :drain(liters) => drained += liters
      :lose(liters) => {
        var held = copy entry.before[0].1
        lost.add(held.pour_out(liters))
      }
      :transfer(_, _) | :skim(_, _, _) | :decant(_, _, _) => {}
      :sample(_) | :reassess(_, _) | :dispatch(_) => {}
    }
  }

  expect totals.int_at("balance.collected_liters") == collected
  expect totals.int_at("balance.drained_liters") == drained
  expect amount_at(totals, "balance.lost") == lost.describe()
  expect totals.int_at("canceled_loads") == model.loads.count(load => load.is_canceled)
}

fn rises_and_falls(changes: [Int]) -> Text {
  (rises, falls) = (changes.sum(change => max(change, 0)), changes.sum(change => max(-change, 0)))
  "+{in_liters(rises)} -{in_liters(falls)}"
}

fn expect_same_reassessed(model: Model, totals: Reply) {
  var lows = List<Int>(), highs = List<Int>()
  for entry in model.live_entries() {
    :record(Record { act: :reassess(shares, _), .. }) = entry.sent else continue
    before = entry.before[0].1
    after = lot_of(before.liters, shares)
    lows.push(after.low - before.low)
    highs.push(after.high - before.high)
  }

  expect scene.reassessed_in(totals) == "low {rises_and_falls(lows)}, high {rises_and_falls(highs)}"
}

pub fn expect_same_balance(model: Model, totals: Reply) {
  var stored = Lot {}, on_the_road = Lot {}, delivered = Lot {}, missing = Lot {}, surplus = 0
  containers = admin().get("/containers")
  for at, vessel in model.vessels {
    expect amount_at(containers, "items.{at}.contents") == vessel.lot.describe()
    expect json.parse(containers.json_at("items.{at}")).at("load_id").opt_int() == vessel.away_with
    stored.add(vessel.lot)
  }

  var missing_loads = List<Text>()
  for _, load in reverse model.loads {
    if load.is_canceled { continue }
    if load.received is none and model.now < load.due_at {
      on_the_road.add(load.lot)
      continue
    }

    (arrived, rest) = load.divided(load.received else 0)
    delivered.add(arrived)
    missing.add(rest)
    surplus += max(arrived.liters - load.lot.liters, 0)
    if rest.liters > 0 {
      missing_loads.push("{load.id} to {load.site.name}: {rest.describe()}")
    }
  }

  expect_same_flows(model, totals)
  expect_same_reassessed(model, totals)
  expect totals.int_at("balance.surplus_liters") == surplus
  expect amount_at(totals, "balance.in_storage") == stored.describe()
  expect amount_at(totals, "balance.on_the_road") == on_the_road.describe()
  expect amount_at(totals, "balance.delivered") == delivered.describe()
  expect amount_at(totals, "balance.missing") == missing.describe()

  var recovered = copy stored
  for lot in [on_the_road, delivered] { recovered.add(lot) }
  expect scene.range_at(totals, "recovered_oil_liters") == recovered.oil_text()

  listed = scene.missing_list()
  expect missing_loads == List.filled_by(listed.int_at("items.size"), at => {
    (id, site) = (listed.int_at("items.{at}.id"), listed.text_at("items.{at}.site"))
    "{id} to {site}: {amount_at(listed, "items.{at}.missing")}"
  })
}

// If the last entry is a skim or a decant, this returns the kind that the journal shows for it.
pub fn expect_same_layer_entry(model: Model) -> Text? {
  entry = try model.entries.last()
  :record(Record { act, .. }) = entry.sent else return none
  :skim(_, liters, reading) | :decant(_, liters, reading) = act else return none

  var source = copy entry.before[0].1
  read_as = lot_of(liters, reading.shares())
  part = source.pump_layer(read_as, is_skim: act is :skim(_, _, _))
  is_disputed = read_as.low > part.high or read_as.high < part.low
  kind = "{if is_disputed { "disputed_" } else { "" }}{case_name("{act}")}"

  latest = admin().get("/entries?limit=1")
  expect latest.text_at("items.0.kind") == kind
  expect amount_at(latest, "items.0.amount") == part.describe()
  kind
}

// Requests take a moment, so the server's idea of the pace's period may be a second off ours.
fn Storage.can_fill_in(self, seconds: Int, now: Moment) -> Bool {
  if @room == 0 { return seconds == 0 }
  times = @stretches.map(stretch => {
    period = (now - stretch.since).seconds()
    [period - 1, period, period + 1].map(near => @room * max(near, 3600) / stretch.liters)
  })

  // The highest pace is the one that fills it soonest.
  times.any(near => near.has(seconds)) and times.all(near => near.any(time => seconds <= time))
}

pub fn expect_same_recommendations(model: Model) {
  filling = [Person.bodo, :goi].filter(crew => {
    storage_of(model, crew) is some(storage)
      and (storage.room == 0 or not storage.stretches.is_empty())
  })

  reply = admin().get("/truck-recommendations")
  expect reply.int_at("items.size") == filling.size

  var free = [Place.truck, :tanker].filter(truck => model.room_in(truck) > 0), last = (0, 0)
  for at in 0..filling.size {
    outlook = "items.{at}.outlook"
    crew = Person.from_name(reply.text_at("{outlook}.crew")) else panic("it's one of ours")
    storage = storage_of(model, crew) else panic("a crew with no storage isn't listed")
    seconds = reply.int_at("{outlook}.seconds_until_full")
    expect filling.has(crew) and storage.can_fill_in(seconds, model.now)
    expect reply.int_at("{outlook}.stored_liters") == storage.stored
    expect reply.int_at("{outlook}.room_liters") == storage.room
    expect last < (seconds, crew.party_id)
    last = (seconds, crew.party_id)

    if free.is_empty() {
      expect not reply.json_at("items.{at}").contains(`"truck"`)
      continue
    }

    rooms = free.map(truck => model.room_in(truck))
    best = rooms.filter(room => room >= storage.stored).min() else rooms.max()
    truck = Place.all[reply.int_at("items.{at}.truck.id") - 1]
    expect free.has(truck) and model.room_in(truck) == best
    free.retain(other => other != truck)
  }
}

// One end of the estimate of all the oil that observers are shown, whether it's recovered or not.
fn all_oil(totals: Reply, end: Str) -> OilLiters {
  ["recovered_oil_liters.{end}", "balance.lost.oil_{end}", "balance.missing.oil_{end}"].sum(
    path => json.decode<OilLiters>(totals.json_at(path))
  )
}

// This goes by the public totals alone, since the model's rules could share the server's mistakes.
pub fn expect_no_harm(request: Request, before: Reply, after: Reply) {
  may_lower =
    request is :void(_, _) or request is :record(Record { by: :admin, act: :reassess(_, _), .. })
  if not may_lower { expect all_oil(after, "low") >= all_oil(before, "low") }

  may_raise = request is :void(_, _)
    or request is :record(Record { act: :collect(_, _), .. })
    or request is :record(Record { by: :admin, act: :reassess(_, some(true)), .. })
  if not may_raise { expect all_oil(after, "high") <= all_oil(before, "high") }

  // A site may void a short receipt before its load is due.
  if request is not :confirm(_) | :void(:onne | :eleme, _) {
    expect after.int_at("balance.missing.liters") >= before.int_at("balance.missing.liters")
  }
}

// Whether it's a skim or a decant, or voids one.
pub fn is_about_layer(model: Model, request: Request) -> Bool {
  match request {
    :record(record) => record.act.layer_reading() is not none
    :void(_, id) =>
      model.entries[id - 1].sent is :record(record) and is_about_layer(model, :record(record))
    else => false
  }
}

// All of the public totals but their time.
pub fn figures(totals: Reply) -> Text { totals.body.replace(totals.json_at("as_of"), "") }
