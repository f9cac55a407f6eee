// Runs generated steps on the server and on a plain model, which shares no code with it.
import codec
import json
import keys
import random
import server/scenarios { Reply, TestClient }
import ./scene { admin, amount_at, with_server }

with scenarios
with Keys, keys.KeyChecks = scene.fake_keys()

// ## Steps

// Two crews and two sites. Each has one account, and `party_id` is the crew's or the site's id.
table Person | party_id: Int {
  admin      | 0
  bodo       | 1
  goi        | 2
  onne       | 1
  eleme      | 2
}

table Place | capacity: Int | crew: Person? {
  boat      | 500           | :bodo
  tank      | 900           | :bodo
  barge     | 700           | :goi
  truck     | 400           | none
  tanker    | 600           | none
}

fn Place.id(self) -> Int { Int(self) + 1 }

type Volume = Int where 1 <= it <= 320
type Measured = Int where 0 <= it <= 640
type Share = Int where 0 <= it <= 100
data Shares { low: Share, high: Share } where low <= high
data Reading { low: Share, width: Width } where low + width <= 100
type Width = Int where 0 <= it <= 11  // The last is too wide.
type Site = Person where it is :onne | :eleme
type Hours = Int where 1 <= it <= 12
type TripHours = Int where 1 <= it <= 720

// Counts back from the latest load or entry, so that a step usually names one that exists.
type Recent = Int where 0 <= it <= 2

// Whether a step is sent by the person whose business it is, or by someone else.
type Sender = owner | coordinator | stranger

type Act =
  | collect(Volume, Shares?)
  | transfer(Place, Volume)
  | skim(Place, Volume, Reading)
  | decant(Place, Volume, Reading)
  | drain(Volume)
  | lose(Volume)
  | sample(Shares)
  | reassess(shares: Shares, is_new_oil: Bool?)
  | dispatch(Site)

fn Act.repeats(self, earlier: Act) -> Bool {
  match (self, earlier) {
    (:reassess(shares, _), :reassess(earlier_shares, _)) => shares == earlier_shares
    else => self == earlier
  }
}

fn Reading.shares(self) -> Shares { Shares { low: @low, high: @low + @width } }

fn Act.layer_reading(self) -> Reading? {
  match self {
    :skim(_, _, reading) | :decant(_, _, reading) => reading
    else => none
  }
}

type Step =
  | record(Sender, Place, Act)
  | repeat(Sender, Recent)
  | reuse_ticket(Recent, Act)
  | share_ticket(Recent, Place, Act)
  | void(Sender, Recent)
  | confirm(Sender, Recent, Measured)
  | extend(Sender, Recent, TripHours)
  | return_truck(Place)
  | set_retired(Place, Bool)
  | wait(Hours)

type Steps = List<Step> where it.size <= 24

type Outcome = accepted | refused | already_recorded | ticket_taken

fn Sender.instead_of(self, owner: Person) -> Person {
  match self {
    :owner => owner
    :coordinator => :admin
    :stranger => match owner {
      :admin | :goi => :bodo
      :bodo => :goi
      :onne => :eleme
      :eleme => :onne
    }
  }
}

// ## The model

// The oil is in ten-thousandths of a liter.
data Lot { liters: Int = 0, low: Int = 0, high: Int = 0 }

fn lot_of(liters: Int, shares: Shares) -> Lot {
  Lot { liters, low: liters * shares.low * 100, high: liters * shares.high * 100 }
}

fn Lot.add(edit self, other: Lot) {
  @liters += other.liters
  @low += other.low
  @high += other.high
}

fn Lot.pour_out(edit self, liters: Int) -> Lot {
  part = Lot { liters, low: @low * liters / @liters, high: @high * liters / @liters }
  @add(Lot { liters: -liters, low: -part.low, high: -part.high })
  part
}

fn nearest(wanted: Int, least: Int, most: Int) -> Int {
  if wanted < least { least } else if wanted > most { most } else { wanted }
}

fn Lot.pump_layer(edit self, read_as: Lot, is_skim: Bool) -> Lot {
  var mixed = copy self, part = copy read_as
  plain = mixed.pour_out(part.liters)
  if is_skim {
    part.low = nearest(part.low, plain.low, @low)
    part.high = nearest(part.high, plain.high, @high)
  } else {
    fits_behind = (@liters - part.liters) * 10_000
    part.low = nearest(part.low, max(@low - fits_behind, 0), plain.low)
    part.high = nearest(part.high, max(@high - fits_behind, 0), plain.high)
  }

  @add(Lot { liters: -part.liters, low: -part.low, high: -part.high })
  if @low > @high {
    part.high -= @low - @high
    @high = @low
  }

  part
}

type OilLiters = Decimal(4)

fn in_liters(oil: Int) -> Text { "{OilLiters.units(oil).text().without_trailing_zeros()}" }

fn Lot.oil_text(self) -> Text { "{in_liters(@low)} to {in_liters(@high)}" }

fn Lot.describe(self) -> Text { "{@liters} L, {@oil_text()} oil" }

data Vessel { lot: Lot = Lot {}, is_retired: Bool = false, away_with: Int? = none }

data Load {
  id: Int,
  site: Site,
  lot: Lot,
  dispatched_at: Moment,
  due_at: Moment,
  received: Int? = none,
  is_canceled: Bool = false,
}

// What the site says that it got, and the rest.
fn Load.divided(self, received: Int) -> (Lot, Lot) {
  var rest = copy @lot
  arrived = rest.pour_out(min(received, rest.liters))
  (Lot { ..arrived, liters: received }, rest)
}

data Record { by: Person, place: Place, ticket: Int, act: Act }
data Receipt { by: Person, load_id: Int, liters: Measured, replaces_id: Int? }

fn Record.is_collection_of(self, moved: Record) -> Bool {
  :transfer(to, _) | :skim(to, _, _) | :decant(to, _, _) = moved.act else return false
  @act is :collect(_, _) and @place == to and @ticket == moved.ticket
}

type Sent = record(Record) | receipt(Receipt)

// The server voids an entry by subtracting it. The model puts back what its containers held before.
data Entry {
  id: Int,
  at: Moment,
  by: Person,
  sent: Sent,
  load_id: Int?,
  before: List<(Place, Lot)> = [],
  is_voided: Bool = false,
}

fn Entry.as_record(self) -> Record? {
  :record(record) = @sent else return none
  record
}

fn Entry.touches(self, place: Place) -> Bool { @before.any(((touched, _)) => touched == place) }

// A step, once the model has said who sends it and what it's about.
type Request =
  | record(Record)
  | void(Person, Int)
  | confirm(Receipt)
  | extend(by: Person, load_id: Int, hours: TripHours)
  | return_truck(Place)
  | set_retired(Place, Bool)
  | wait(Hours)

data Model {
  now: Moment,
  vessels: List<Vessel> = Place.all.map(_ => Vessel {}),
  loads: List<Load> = [],
  entries: List<Entry> = [],
}

fn Model.live_entries(self) -> List<Entry> { @entries.filter(entry => not entry.is_voided) }
fn Model.records(self) -> List<Record> { @entries.filter_map(entry => entry.as_record()) }

fn Model.receipts_of(self, load_id: Int) -> List<Entry> {
  @entries.filter(entry => entry.sent is :receipt(receipt) and receipt.load_id == load_id)
}

fn back_from_end<T: Copy>(items: [T], recent: Recent) -> T? { items.get(items.size - 1 - recent) }

// Returns none if the step is about something that hasn't happened yet.
fn Model.request_for(self, step: Step, ticket: Int) -> Request? {
  match step {
    :record(sender, place, act) =>
      :record(Record { by: sender.instead_of(place.crew else :bodo), place, ticket, act })
    :repeat(sender, recent) => {
      record = try back_from_end(@records(), recent)
      :record(Record { ..record, by: sender.instead_of(record.by) })
    }
    :reuse_ticket(recent, act) => :record(Record { ..try back_from_end(@records(), recent), act })
    :share_ticket(recent, place, act) =>
      @request_for(:record(:owner, place, act), (try back_from_end(@records(), recent)).ticket)
    :void(sender, recent) => {
      entry = try back_from_end(@live_entries(), recent)
      :void(sender.instead_of(entry.by), entry.id)
    }
    :confirm(sender, recent, liters) => {
      load = try back_from_end(@loads, recent)
      replaces_id = @receipts_of(load.id).last()?.id
      :confirm(Receipt { by: sender.instead_of(load.site), load_id: load.id, liters, replaces_id })
    }
    :extend(sender, recent, hours) =>
      :extend(sender.instead_of(:admin), (try back_from_end(@loads, recent)).id, hours)
    :return_truck(place) => :return_truck(place)
    :set_retired(place, is_retired) => :set_retired(place, is_retired)
    :wait(hours) => :wait(hours)
  }
}

fn Model.room_in(self, place: Place) -> Int {
  vessel = @vessels[Int(place)]
  if vessel.is_retired or vessel.away_with is not none { return 0 }
  place.capacity - vessel.lot.liters
}

// Returns false, and changes nothing, if the liquid can't be handled like that.
fn Model.handle(edit self, place: Place, act: Act) -> Bool {
  var lot = copy @vessels[Int(place)].lot
  match act {
    :collect(liters, shares) => {
      if @room_in(place) < liters { return false }
      lot.add(lot_of(liters, shares else Shares { low: 0, high: 100 }))
    }
    :transfer(to, liters) => {
      if to == place or @room_in(to) < liters or lot.liters < liters { return false }
      @vessels[Int(to)].lot.add(lot.pour_out(liters))
    }
    :skim(to, liters, reading) | :decant(to, liters, reading) => {
      if to == place or @room_in(to) < liters or lot.liters < liters { return false }
      part = lot.pump_layer(lot_of(liters, reading.shares()), is_skim: act is :skim(_, _, _))
      @vessels[Int(to)].lot.add(part)
    }
    :drain(liters) => {
      if (lot.liters - liters) * 10_000 < lot.low { return false }
      lot.liters -= liters
      lot.high = min(lot.high, lot.liters * 10_000)
    }
    :lose(liters) => {
      if lot.liters < liters { return false }
      _ = lot.pour_out(liters)
    }
    :sample(shares) => {
      if lot.liters == 0 { return false }
      measured = lot_of(lot.liters, shares)
      is_disputed = measured.high < lot.low or measured.low > lot.high
      if not is_disputed {
        lot.low = max(lot.low, measured.low)
        lot.high = min(lot.high, measured.high)
      }
    }
    :reassess(shares, is_new_oil) => {
      if lot.liters == 0 { return false }
      if lot_of(lot.liters, shares).high > lot.high and is_new_oil != true { return false }
      lot = lot_of(lot.liters, shares)
    }
    :dispatch(site) => {
      if place.crew is not none or lot.liters == 0 { return false }
      id = @loads.size + 1
      @loads.push(Load { id, site, lot, dispatched_at: @now, due_at: @now + 6h })
      @vessels[Int(place)].away_with = id
      lot = Lot {}
    }
  }

  @vessels[Int(place)].lot = lot
  true
}

fn Model.record(edit self, record: Record) -> Outcome {
  Record { by, place, ticket, act } = record
  if by != :admin and (act is :reassess(_, _) or by != (place.crew else by)) { return :refused }
  if act.layer_reading() is some(reading) and reading.width > 10 { return :refused }

  for entry in @entries {
    if entry.sent is :record(earlier) and earlier.place == place and earlier.ticket == ticket {
      if by != earlier.by and by != :admin and earlier.by != :admin { return :ticket_taken }
      would_be_new_load = act is :dispatch(_) and @vessels[Int(place)].lot.liters > 0
      return if act.repeats(earlier.act) and not entry.is_voided and not would_be_new_load {
        :already_recorded
      } else {
        :ticket_taken
      }
    }
  }

  for other in @live_entries().filter_map(entry => entry.as_record()) {
    if record.is_collection_of(other) or other.is_collection_of(record) { return :ticket_taken }
  }

  var before: List<(Place, Lot)> = [(place, @vessels[Int(place)].lot)]
  if act is :transfer(to, _) | :skim(to, _, _) | :decant(to, _, _) {
    before.push((to, @vessels[Int(to)].lot))
  }

  if not @handle(place, act) { return :refused }

  load_id = @vessels[Int(place)].away_with
  @entries.push(Entry {
    id: @entries.size + 1,
    at: @now,
    by,
    sent: :record(record),
    load_id,
    before,
  })

  :accepted
}

fn Model.confirm(edit self, receipt: Receipt) -> Outcome {
  Receipt { by, load_id, liters, replaces_id: _ } = receipt
  load = @loads[load_id - 1]
  if by != load.site or load.is_canceled { return :refused }
  if load.received == liters { return :already_recorded }
  if load.received is not none { return :refused }
  if @entries.any(entry => entry.sent == :receipt(receipt)) { return :refused }

  @loads[load_id - 1].received = liters
  @entries.push(Entry { id: @entries.size + 1, at: @now, by, sent: :receipt(receipt), load_id })
  @end_trip(load_id)
  :accepted
}

fn Model.extend(edit self, by: Person, load_id: Int, hours: TripHours) -> Outcome {
  load = @loads[load_id - 1]
  if by != :admin or load.is_canceled or load.received is not none { return :refused }

  due_at = load.dispatched_at + 1h * hours
  if due_at < load.due_at or load.due_at <= @now < due_at { return :refused }
  @loads[load_id - 1].due_at = due_at
  :accepted
}

fn Model.may_void(self, by: Person, entry: Entry) -> Bool {
  if entry.sent is :receipt(_) { return by == entry.by }
  for (place, _) in entry.before {
    if @vessels[Int(place)].is_retired { return false }
    if @live_entries().any(later => later.id > entry.id and later.touches(place)) { return false }
  }

  load = @loads[(entry.load_id else return by == :admin or by == entry.by) - 1]
  by == :admin and load.received is none and @now < load.due_at
}

fn Model.void(edit self, entry: Entry) {
  @entries[entry.id - 1].is_voided = true
  for (place, lot) in entry.before { @vessels[Int(place)].lot = lot }

  id = entry.load_id else return
  if entry.sent is :receipt(_) {
    @loads[id - 1].received = none
  } else {
    @loads[id - 1].is_canceled = true
    @end_trip(id)
  }
}

fn Model.end_trip(edit self, load_id: Int) {
  for edit vessel in @vessels {
    if vessel.away_with == load_id { vessel.away_with = none }
  }
}

fn Model.apply(edit self, request: Request) -> Outcome {
  match request {
    :record(record) => return @record(record)
    :void(by, id) => {
      if not @may_void(by, @entries[id - 1]) { return :refused }
      @void(@entries[id - 1])
    }
    :confirm(receipt) => return @confirm(receipt)
    :extend(by, load_id, hours) => return @extend(by, load_id, hours)
    :return_truck(place) => {
      id = @vessels[Int(place)].away_with else return :refused
      if @now < @loads[id - 1].due_at { return :refused }
      @end_trip(id)
    }
    :set_retired(place, is_retired) => {
      if is_retired and @vessels[Int(place)].lot.liters > 0 { return :refused }
      @vessels[Int(place)].is_retired = is_retired
    }
    :wait(_) => {}  // The model is told the time at each step.
  }

  :accepted
}

// ## The server

// Returns a client for each Person.
fn set_up_server() -> List<TestClient> {
  crews = [scene.add_crew("bodo"), scene.add_crew("goi")]
  sites = [scene.add_site("onne"), scene.add_site("eleme")]
  for place in Place.all {
    _ = match place.crew {
      some(crew) => scene.add_tank(place.name, crews[crew.party_id - 1], place.capacity)
      none => scene.add_truck(place.name, place.capacity)
    }
  }

  [admin(), crews[0].client, crews[1].client, sites[0].client, sites[1].client]
}

// Many clients give a write and its retries one idempotency key, which mustn't change any answer.
fn post_with_key(client: TestClient, path: Str, body: Str) -> Reply {
  client.with_header("idempotency-key", codec.base64("{path}{body}")).post(path, body)
}

fn send_record(client: TestClient, record: Record) -> Reply {
  body = json.object().put("ticket", "T{record.ticket}")
  (route, filled) = match record.act {
    :collect(liters, none) => ("collections", body.put("liters", liters))
    :collect(liters, some(shares)) =>
      ("collections", with_shares(body, shares).put("liters", liters))
    :transfer(to, liters) => ("transfers", body.put("to_id", to.id()).put("liters", liters))
    :skim(to, liters, reading) =>
      ("skims", with_shares(body, reading.shares()).put("to_id", to.id()).put("liters", liters))
    :decant(to, liters, reading) =>
      ("decants", with_shares(body, reading.shares()).put("to_id", to.id()).put("liters", liters))
    :drain(liters) => ("drains", body.put("liters", liters))
    :lose(liters) => ("losses", body.put("liters", liters))
    :sample(shares) => ("samples", with_shares(body, shares))
    :reassess(shares, none) => ("reassessments", with_shares(body, shares))
    :reassess(shares, some(is_new_oil)) =>
      ("reassessments", with_shares(body, shares).put("is_new_oil", is_new_oil))
    :dispatch(site) => ("dispatches", body.put("site_id", site.party_id))
  }

  post_with_key(client, "/containers/{record.place.id()}/{route}", filled.finish())
}

fn with_shares(take body: json.Writer, shares: Shares) -> json.Writer {
  body.object("oil_percent", json.object().put("low", shares.low).put("high", shares.high))
}

fn send_receipt(client: TestClient, receipt: Receipt) -> Reply {
  var body = json.object().put("liters", receipt.liters)
  if receipt.replaces_id is some(id) { body = body.put("replaces_id", id) }
  post_with_key(client, "/loads/{receipt.load_id}/receipt", body.finish())
}

fn send(clients: [TestClient], request: Request) -> Outcome {
  reply = match request {
    :record(record) => send_record(clients[Int(record.by)], record)
    :void(by, id) => scene.void(clients[Int(by)], id)
    :confirm(receipt) => send_receipt(clients[Int(receipt.by)], receipt)
    :extend(by, load_id, hours) => scene.extend(clients[Int(by)], load_id, hours)
    :return_truck(place) => admin().post("/containers/{place.id()}/return", "")
    :set_retired(place, is_retired) => scene.set_retired(place.id(), is_retired)
    :wait(hours) => {
      scene.skip(1h * hours)
      return :accepted
    }
  }

  expect reply.status() < 500
  if reply.status() < 300 { return :accepted }
  if reply.status() != 409 { return :refused }
  Outcome.from_name(reply.text_at("code")) else :refused
}

// ## Comparing them

fn Model.expect_same_flows(self, totals: Reply) {
  var collected = 0, drained = 0, lost = Lot {}
  for entry in @live_entries() {
    :record(record) = entry.sent else continue
    match record.act {
      :collect(liters, _) => collected += liters
      :drain(liters) => drained += liters
      :lose(liters) => {
        var held = copy entry.before[0].1
        lost.add(held.pour_out(liters))
      }
      :transfer(_, _) | :skim(_, _, _) | :decant(_, _, _) => {}
      :sample(_) | :reassess(_, _) | :dispatch(_) => {}
    }
  }

  expect totals.int_at("balance.collected_liters") == collected
  expect totals.int_at("balance.drained_liters") == drained
  expect amount_at(totals, "balance.lost") == lost.describe()
  expect totals.int_at("canceled_loads") == @loads.count(load => load.is_canceled)
}

fn rises_and_falls(changes: [Int]) -> Text {
  (rises, falls) = (changes.sum(change => max(change, 0)), changes.sum(change => max(-change, 0)))
  "+{in_liters(rises)} -{in_liters(falls)}"
}

fn Model.expect_same_reassessed(self, totals: Reply) {
  var lows = List<Int>(), highs = List<Int>()
  for entry in @live_entries() {
    :record(Record { act: :reassess(shares, _), .. }) = entry.sent else continue
    before = entry.before[0].1
    after = lot_of(before.liters, shares)
    lows.push(after.low - before.low)
    highs.push(after.high - before.high)
  }

  expect scene.reassessed_in(totals) == "low {rises_and_falls(lows)}, high {rises_and_falls(highs)}"
}

fn Model.expect_same_balance(self, totals: Reply) {
  var stored = Lot {}, on_the_road = Lot {}, delivered = Lot {}, missing = Lot {}, surplus = 0
  containers = admin().get("/containers")
  for at, vessel in @vessels {
    expect amount_at(containers, "items.{at}.contents") == vessel.lot.describe()
    expect json.parse(containers.json_at("items.{at}")).at("load_id").opt_int() == vessel.away_with
    stored.add(vessel.lot)
  }

  var missing_loads = List<Text>()
  for _, load in reverse @loads {
    if load.is_canceled { continue }
    if load.received is none and @now < load.due_at {
      on_the_road.add(load.lot)
      continue
    }

    (arrived, rest) = load.divided(load.received else 0)
    delivered.add(arrived)
    missing.add(rest)
    surplus += max(arrived.liters - load.lot.liters, 0)
    if rest.liters > 0 {
      missing_loads.push("{load.id} to {load.site.name}: {rest.describe()}")
    }
  }

  @expect_same_flows(totals)
  @expect_same_reassessed(totals)
  expect totals.int_at("balance.surplus_liters") == surplus
  expect amount_at(totals, "balance.in_storage") == stored.describe()
  expect amount_at(totals, "balance.on_the_road") == on_the_road.describe()
  expect amount_at(totals, "balance.delivered") == delivered.describe()
  expect amount_at(totals, "balance.missing") == missing.describe()

  var recovered = copy stored
  for lot in [on_the_road, delivered] { recovered.add(lot) }
  expect scene.range_at(totals, "recovered_oil_liters") == recovered.oil_text()

  listed = scene.missing_list()
  expect missing_loads == List.filled_by(listed.int_at("items.size"), at => {
    (id, site) = (listed.int_at("items.{at}.id"), listed.text_at("items.{at}.site"))
    "{id} to {site}: {amount_at(listed, "items.{at}.missing")}"
  })
}

// If the last entry is a skim or a decant, this returns the kind that the journal shows for it.
fn Model.expect_same_layer_entry(self) -> Text? {
  entry = try @entries.last()
  :record(Record { act, .. }) = entry.sent else return none
  :skim(_, liters, reading) | :decant(_, liters, reading) = act else return none

  var source = copy entry.before[0].1
  read_as = lot_of(liters, reading.shares())
  part = source.pump_layer(read_as, is_skim: act is :skim(_, _, _))
  is_disputed = read_as.low > part.high or read_as.high < part.low
  kind = "{if is_disputed { "disputed_" } else { "" }}{case_name("{act}")}"

  latest = admin().get("/entries?limit=1")
  expect latest.text_at("items.0.kind") == kind
  expect amount_at(latest, "items.0.amount") == part.describe()
  kind
}

// The model follows each liter, and marks it with the crews that have stored it.
data Liter { bodo: Bool = false, goi: Bool = false }

fn Liter.was_with(self, crew: Person?) -> Bool {
  (crew == :bodo and @bodo) or (crew == :goi and @goi)
}

fn Liter.mark(edit self, crew: Person?) {
  if crew == :bodo { @bodo = true }
  if crew == :goi { @goi = true }
}

// After the receiving crew's own liters, those that rank highest leave a container first. A liter
// goes by the earliest of the crews that have stored it, and a later crew's leave sooner. Bodo was
// added before Goi, so a liter that both have stored goes with Bodo's, at the head of those.
table leaving_rank(was_with_bodo: Bool, was_with_goi: Bool) -> Int {
  false | true  => 3
  true  | true  => 2
  true  | false => 1
  false | false => 0
}

// Liquid that an entry moved. It has no `from` if it was collected, and no `to` if it's gone.
data Move { from: Place?, to: Place?, liters: Int, at: Moment }

fn Entry.as_move(self) -> Move? {
  :record(Record { place, act, .. }) = @sent else return none
  (from, to, liters): (Place?, Place?, Int) = match act {
    :collect(liters, _) => (none, place, liters)
    :transfer(to, liters) | :skim(to, liters, _) | :decant(to, liters, _) => (place, to, liters)
    :drain(liters) | :lose(liters) => (place, none, liters)
    :dispatch(_) => (place, none, @before[0].1.liters)
    :sample(_) | :reassess(_, _) => return none
  }

  Move { from, to, liters, at: @at }
}

// `held` has the liters that earlier moves put in each Place. Any others have just been collected,
// or were there before the first move, and have no marks yet.
fn take_liters(edit held: List<List<Liter>>, move: Move) -> List<Liter> {
  from = move.from else return List.filled(move.liters, Liter {})
  edit source = held[Int(from)]
  source.sort_by(liter => (liter.was_with(move.to?.crew), leaving_rank(liter.bodo, liter.goi)))
  List.filled_by(move.liters, _ => source.pop() else Liter {})
}

// The liters of one move that were new to the crew that got them.
data Inflow { liters: Int, at: Moment }

fn inflows_of(crew: Person, moves: [Move]) -> List<Inflow> {
  var held = Place.all.map(_ => List<Liter>()), inflows = List<Inflow>()
  for move in moves {
    var moved = take_liters(edit held, move), new_liters = 0
    for edit liter in moved {
      liter.mark(move.from?.crew)
      if move.to?.crew == crew and not liter.was_with(crew) { new_liters += 1 }
      liter.mark(move.to?.crew)
    }

    if move.to is some(target) { held[Int(target)].append(moved) }
    if new_liters > 0 { inflows.push(Inflow { liters: new_liters, at: move.at }) }
  }

  inflows
}

// An inflow's time, and the liters that came in from it on.
data Stretch { since: Moment, liters: Int }

fn stretches_of(inflows: [Inflow]) -> List<Stretch> {
  List.filled_by(inflows.size, first => {
    Stretch { since: inflows[first].at, liters: inflows[first..].sum(inflow => inflow.liters) }
  })
}

data Storage { stored: Int, room: Int, stretches: List<Stretch> }

fn Model.storage_of(self, crew: Person) -> Storage? {
  places = Place.all.filter(place => place.crew == crew and not @vessels[Int(place)].is_retired)
  if places.is_empty() { return none }

  moves = @live_entries().filter_map(entry => entry.as_move()).filter(move => @now - move.at < 24h)
  Storage {
    stored: places.sum(place => @vessels[Int(place)].lot.liters),
    room: places.sum(place => @room_in(place)),
    stretches: stretches_of(inflows_of(crew, moves)),
  }
}

// Requests take a moment, so the server's idea of the pace's period may be a second off ours.
fn Storage.can_fill_in(self, seconds: Int, now: Moment) -> Bool {
  if @room == 0 { return seconds == 0 }
  times = @stretches.map(stretch => {
    period = (now - stretch.since).seconds()
    [period - 1, period, period + 1].map(near => @room * max(near, 3600) / stretch.liters)
  })

  // The highest pace is the one that fills it soonest.
  times.any(near => near.has(seconds)) and times.all(near => near.any(time => seconds <= time))
}

fn Model.expect_same_recommendations(self) {
  filling = [Person.bodo, :goi].filter(crew => {
    @storage_of(crew) is some(storage) and (storage.room == 0 or not storage.stretches.is_empty())
  })

  reply = admin().get("/truck-recommendations")
  expect reply.int_at("items.size") == filling.size

  var free = [Place.truck, :tanker].filter(truck => @room_in(truck) > 0), last = (0, 0)
  for at in 0..filling.size {
    outlook = "items.{at}.outlook"
    crew = Person.from_name(reply.text_at("{outlook}.crew")) else panic("it's one of ours")
    storage = @storage_of(crew) else panic("a crew with no storage isn't listed")
    seconds = reply.int_at("{outlook}.seconds_until_full")
    expect filling.has(crew) and storage.can_fill_in(seconds, @now)
    expect reply.int_at("{outlook}.stored_liters") == storage.stored
    expect reply.int_at("{outlook}.room_liters") == storage.room
    expect last < (seconds, crew.party_id)
    last = (seconds, crew.party_id)

    if free.is_empty() {
      expect not reply.json_at("items.{at}").contains(`"truck"`)
      continue
    }

    rooms = free.map(truck => @room_in(truck))
    best = rooms.filter(room => room >= storage.stored).min() else rooms.max()
    truck = Place.all[reply.int_at("items.{at}.truck.id") - 1]
    expect free.has(truck) and @room_in(truck) == best
    free.retain(other => other != truck)
  }
}

// What a voided receipt says still counts if its site has said the same again.
fn Model.counts(self, entry: Entry) -> Bool {
  match entry.sent {
    :record(_) => not entry.is_voided
    :receipt(receipt) => @loads[receipt.load_id - 1].received == receipt.liters
  }
}

// Whatever the rules for repeats are, an entry that's sent again mustn't count twice or come back
// from being voided, and its sender mustn't be told that it's safe unless it counts.
fn Model.expect_safe_to_resend(edit self, clients: [TestClient], id: Int, edit seen: Set<Text>) {
  entry = @entries[id - 1]
  request: Request = match entry.sent {
    :record(record) => :record(record)
    :receipt(receipt) => :confirm(receipt)
  }

  outcome = send(clients, request)
  expect outcome != :accepted
  if outcome == :already_recorded { expect @counts(entry) }
  expect outcome == @apply(request)
  seen.add("{@kind_of(request)} {outcome.name}")
}

// One end of the estimate of all the oil that observers are shown, whether it's recovered or not.
fn all_oil(totals: Reply, end: Str) -> OilLiters {
  ["recovered_oil_liters.{end}", "balance.lost.oil_{end}", "balance.missing.oil_{end}"].sum(
    path => json.decode<OilLiters>(totals.json_at(path))
  )
}

// This goes by the public totals alone, since the model's rules could share the server's mistakes.
fn expect_no_harm(request: Request, before: Reply, after: Reply) {
  may_lower =
    request is :void(_, _) or request is :record(Record { by: :admin, act: :reassess(_, _), .. })
  if not may_lower { expect all_oil(after, "low") >= all_oil(before, "low") }

  may_raise = request is :void(_, _)
    or request is :record(Record { act: :collect(_, _), .. })
    or request is :record(Record { by: :admin, act: :reassess(_, some(true)), .. })
  if not may_raise { expect all_oil(after, "high") <= all_oil(before, "high") }

  // A site may void a short receipt before its load is due.
  if request is not :confirm(_) | :void(:onne | :eleme, _) {
    expect after.int_at("balance.missing.liters") >= before.int_at("balance.missing.liters")
  }
}

// Whether it's a skim or a decant, or voids one.
fn Model.is_about_layer(self, request: Request) -> Bool {
  match request {
    :record(record) => record.act.layer_reading() is not none
    :void(_, id) => @entries[id - 1].sent is :record(record) and @is_about_layer(:record(record))
    else => false
  }
}

// All of the public totals but their time.
fn figures(totals: Reply) -> Text { totals.body.replace(totals.json_at("as_of"), "") }

// Without something in each container and a load on its way, most steps would be refused.
const opening: List<Step> = [
  :record(:owner, :tanker, :collect(211, Shares { low: 9, high: 30 })),
  :record(:owner, :tanker, :dispatch(:onne)),
  :record(:owner, :boat, :collect(307, Shares { low: 3, high: 41 })),
  :record(:owner, :tank, :collect(311, Shares { low: 17, high: 90 })),
  :record(:owner, :barge, :collect(293, none)),
  :record(:owner, :truck, :collect(101, Shares { low: 0, high: 7 })),
]

// Returns each kind of step with each way that it ended, as in "drain refused".
fn run_on_both(steps: [Step]) -> Set<Text> {
  clients = set_up_server()
  var model = Model { now: Clock.now() }, seen = Set<Text>(), totals = scene.totals()
  for at, step in opening + steps {
    request = model.request_for(step, ticket: at) else continue
    model.now = Clock.now()
    outcome = send(clients, request)
    expect outcome == model.apply(request)
    if request is :void(_, id) { model.expect_safe_to_resend(clients, id, edit seen) }
    model.now = Clock.now()
    before = replace(edit totals, scene.totals())
    expect_no_harm(request, before, totals)
    if model.is_about_layer(request) { expect figures(totals) == figures(before) }
    if model.expect_same_layer_entry() is some(kind) { seen.add("{kind} in the journal") }
    model.expect_same_balance(totals)
    model.expect_same_recommendations()
    seen.add("{model.kind_of(request)} {outcome.name}")
    scenarios.wait(1s)  // An observer may only make two requests a second.
  }

  for id in 1..=model.entries.size { model.expect_safe_to_resend(clients, id, edit seen) }
  seen
}

fn Model.kind_of(self, request: Request) -> Text {
  match request {
    :record(record) => case_name("{record.act}")
    :void(_, id) => match @entries[id - 1].sent {
      :record(record) => "void_{case_name("{record.act}")}"
      :receipt(_) => "void_receipt"
    }
    else => case_name("{request}")
  }
}

fn case_name(printed: Str) -> Text { printed.trim_prefix(":").cut('(').0 }

test "the server agrees with a plain model, and balances after every step" (steps: Steps) {
  set_time_limit(10m)
  with_server(() => _ = run_on_both(steps))
}

// ## A long run
// Generated lists are short, so they seldom reach a truck's second load.

fn pick<T: Copy>(edit rng: random.Rng, choices: [T]) -> T { choices[rng.below(choices.size)] }

fn draw_act(edit rng: random.Rng) -> Act {
  liters = 1 + rng.below(320)
  (a, b) = (rng.below(101), rng.below(101))
  shares = Shares { low: min(a, b), high: max(a, b) }
  width = rng.below(12)
  reading = Reading { low: pick(edit rng, [0, min(a, 100 - width)]), width }
  match rng.below(20) {
    0..=1 => :collect(liters, shares)
    2 => :collect(liters, none)
    3..=5 => :transfer(pick(edit rng, Place.all), liters)
    6 => :drain(liters)
    7 => :lose(liters)
    8 => :sample(shares)
    9..=10 => :reassess(shares, pick(edit rng, [some(true), false, none]))
    11..=13 => :skim(pick(edit rng, Place.all), liters, reading)
    14..=16 => :decant(pick(edit rng, Place.all), liters, reading)
    else => :dispatch(pick(edit rng, [Person.onne, :eleme]))
  }
}

fn draw_step(edit rng: random.Rng) -> Step {
  sender = if rng.below(2) == 0 { Sender.owner } else { pick(edit rng, Sender.all) }
  (place, recent) = (pick(edit rng, Place.all), rng.below(3))
  match rng.below(34) {
    0..=2 => :confirm(sender, recent, pick(edit rng, [Measured(0), 90, 90, 400]))
    3 => :return_truck(pick(edit rng, [Place.truck, :tanker]))
    4 => :set_retired(place, rng.below(3) == 0)
    5..=6 => :wait(1 + rng.below(12))
    7..=9 => :repeat(sender, recent)
    10..=11 => :reuse_ticket(recent, draw_act(edit rng))
    12..=14 => :void(sender, recent)
    15..=17 => :void(:coordinator, 0)  // A dispatch has to be voided soon, and by a coordinator.
    18..=19 => :extend(sender, recent, 1 + rng.below(24))
    20..=21 => :share_ticket(recent, place, draw_act(edit rng))
    else => :record(sender, place, draw_act(edit rng))
  }
}

// The opening's load is confirmed while its truck is away with the next, which draws seldom reach.
const late_receipt: List<Step> = [
  :wait(6),
  :return_truck(:tanker),
  :record(:owner, :tank, :transfer(:tanker, 50)),
  :record(:owner, :tanker, :dispatch(:eleme)),
  :confirm(:owner, 1, 200),
]

// Draws also seldom have both ends record one slip, or a decant that's disputed.
const rare_slips: List<Step> = [
  :record(:owner, :tank, :decant(:boat, 10, Reading { low: 95, width: 5 })),
  :record(:owner, :boat, :transfer(:barge, 20)),
  :share_ticket(0, :barge, :collect(20, none)),
  :record(:owner, :barge, :collect(20, none)),
  :share_ticket(0, :boat, :transfer(:barge, 20)),
]

test "the server agrees with the model over a long run, which takes every kind of step" {
  set_time_limit(10m)
  var rng = random.new(1)
  steps = late_receipt + rare_slips + List.filled_by(1500, _ => draw_step(edit rng))
  with_server(() => {
    seen = run_on_both(steps)
    var wanted = List<Text>()
    for act in "collect transfer skim decant drain lose sample reassess dispatch".words() {
      for outcome in Outcome.all { wanted.push("{act} {outcome.name}") }
      wanted.push("void_{act} accepted")
    }

    for kind in "confirm void_receipt void_dispatch void_transfer return_truck set_retired".words() {
      wanted += ["{kind} accepted", "{kind} refused"]
    }

    for kind in "skim disputed_skim decant disputed_decant".words() {
      wanted.push("{kind} in the journal")
    }

    wanted += ["confirm already_recorded", "extend accepted", "extend refused"]
    expect wanted.filter(kind => not seen.has(kind)) == []
  })
}
