// The model itself, which says plainly what each request should do.
import ./steps {
  Act, Outcome, Person, Place, Receipt, Recent, Record, Request, Shares, Site, Step, TripHours,
}

// The oil is in ten-thousandths of a liter.
pub data Lot { liters: Int = 0, low: Int = 0, high: Int = 0 }

pub fn lot_of(liters: Int, shares: Shares) -> Lot {
  Lot { liters, low: liters * shares.low * 100, high: liters * shares.high * 100 }
}

pub fn Lot.add(edit self, other: Lot) {
  @liters += other.liters
  @low += other.low
  @high += other.high
}

pub fn Lot.pour_out(edit self, liters: Int) -> Lot {
  part = Lot { liters, low: @low * liters / @liters, high: @high * liters / @liters }
  @add(Lot { liters: -liters, low: -part.low, high: -part.high })
  part
}

fn nearest(wanted: Int, least: Int, most: Int) -> Int {
  if wanted < least { least } else if wanted > most { most } else { wanted }
}

pub fn Lot.pump_layer(edit self, read_as: Lot, is_skim: Bool) -> Lot {
  var mixed = copy self, part = copy read_as
  plain = mixed.pour_out(part.liters)
  if is_skim {
    part.low = nearest(part.low, plain.low, @low)
    part.high = nearest(part.high, plain.high, @high)
  } else {
    fits_behind = (@liters - part.liters) * 10_000
    part.low = nearest(part.low, max(@low - fits_behind, 0), plain.low)
    part.high = nearest(part.high, max(@high - fits_behind, 0), plain.high)
  }

  @add(Lot { liters: -part.liters, low: -part.low, high: -part.high })
  if @low > @high {
    part.high -= @low - @high
    @high = @low
  }

  part
}

pub type OilLiters = Decimal(4)

pub fn in_liters(oil: Int) -> Text { "{OilLiters.units(oil).text().without_trailing_zeros()}" }

pub fn Lot.oil_text(self) -> Text { "{in_liters(@low)} to {in_liters(@high)}" }

pub fn Lot.describe(self) -> Text { "{@liters} L, {@oil_text()} oil" }

pub data Vessel { lot: Lot = Lot {}, is_retired: Bool = false, away_with: Int? = none }

pub data Load {
  id: Int,
  site: Site,
  lot: Lot,
  dispatched_at: Moment,
  due_at: Moment,
  received: Int? = none,
  is_canceled: Bool = false,
}

// What the site says that it got, and the rest.
pub fn Load.divided(self, received: Int) -> (Lot, Lot) {
  var rest = copy @lot
  arrived = rest.pour_out(min(received, rest.liters))
  (Lot { ..arrived, liters: received }, rest)
}

fn Act.repeats(self, earlier: Act) -> Bool {
  match (self, earlier) {
    (:reassess(shares, _), :reassess(earlier_shares, _)) => shares == earlier_shares
    else => self == earlier
  }
}

fn Record.is_collection_of(self, moved: Record) -> Bool {
  :transfer(to, _) | :skim(to, _, _) | :decant(to, _, _) = moved.act else return false
  @act is :collect(_, _) and @place == to and @ticket == moved.ticket
}

pub type Sent = record(Record) | receipt(Receipt)

// The server voids an entry by subtracting it. The model puts back what its containers held before.
pub data Entry {
  id: Int,
  at: Moment,
  by: Person,
  sent: Sent,
  load_id: Int?,
  before: List<(Place, Lot)> = [],
  is_voided: Bool = false,
}

fn Entry.as_record(self) -> Record? {
  :record(record) = @sent else return none
  record
}

fn Entry.touches(self, place: Place) -> Bool { @before.any(((touched, _)) => touched == place) }

pub data Model {
  now: Moment,
  vessels: List<Vessel> = Place.all.map(_ => Vessel {}),
  loads: List<Load> = [],
  entries: List<Entry> = [],
}

pub fn Model.live_entries(self) -> List<Entry> { @entries.filter(entry => not entry.is_voided) }
fn Model.records(self) -> List<Record> { @entries.filter_map(entry => entry.as_record()) }

fn Model.receipts_of(self, load_id: Int) -> List<Entry> {
  @entries.filter(entry => entry.sent is :receipt(receipt) and receipt.load_id == load_id)
}

fn back_from_end<T: Copy>(items: [T], recent: Recent) -> T? { items.get(items.size - 1 - recent) }

// Returns none if the step is about something that hasn't happened yet.
pub fn Model.request_for(self, step: Step, ticket: Int) -> Request? {
  match step {
    :record(sender, place, act) =>
      :record(Record { by: sender.instead_of(place.crew else :bodo), place, ticket, act })
    :repeat(sender, recent) => {
      record = try back_from_end(@records(), recent)
      :record(Record { ..record, by: sender.instead_of(record.by) })
    }
    :reuse_ticket(recent, act) => :record(Record { ..try back_from_end(@records(), recent), act })
    :share_ticket(recent, place, act) =>
      @request_for(:record(:owner, place, act), (try back_from_end(@records(), recent)).ticket)
    :void(sender, recent) => {
      entry = try back_from_end(@live_entries(), recent)
      :void(sender.instead_of(entry.by), entry.id)
    }
    :confirm(sender, recent, liters) => {
      load = try back_from_end(@loads, recent)
      replaces_id = @receipts_of(load.id).last()?.id
      :confirm(Receipt { by: sender.instead_of(load.site), load_id: load.id, liters, replaces_id })
    }
    :extend(sender, recent, hours) =>
      :extend(sender.instead_of(:admin), (try back_from_end(@loads, recent)).id, hours)
    :return_truck(place) => :return_truck(place)
    :set_retired(place, is_retired) => :set_retired(place, is_retired)
    :wait(hours) => :wait(hours)
  }
}

pub fn Model.room_in(self, place: Place) -> Int {
  vessel = @vessels[Int(place)]
  if vessel.is_retired or vessel.away_with is not none { return 0 }
  place.capacity - vessel.lot.liters
}

// Returns false, and changes nothing, if the liquid can't be handled like that.
fn Model.handle(edit self, place: Place, act: Act) -> Bool {
  var lot = copy @vessels[Int(place)].lot
  match act {
    :collect(liters, shares) => {
      if @room_in(place) < liters { return false }
      lot.add(lot_of(liters, shares else Shares { low: 0, high: 100 }))
    }
    :transfer(to, liters) => {
      if to == place or @room_in(to) < liters or lot.liters < liters { return false }
      @vessels[Int(to)].lot.add(lot.pour_out(liters))
    }
    :skim(to, liters, reading) | :decant(to, liters, reading) => {
      if to == place or @room_in(to) < liters or lot.liters < liters { return false }
      part = lot.pump_layer(lot_of(liters, reading.shares()), is_skim: act is :skim(_, _, _))
      @vessels[Int(to)].lot.add(part)
    }
    :drain(liters) => {
      if (lot.liters - liters) * 10_000 < lot.low { return false }
      lot.liters -= liters
      lot.high = min(lot.high, lot.liters * 10_000)
    }
    :lose(liters) => {
      if lot.liters < liters { return false }
      _ = lot.pour_out(liters)
    }
    :sample(shares) => {
      if lot.liters == 0 { return false }
      measured = lot_of(lot.liters, shares)
      is_disputed = measured.high < lot.low or measured.low > lot.high
      if not is_disputed {
        lot.low = max(lot.low, measured.low)
        lot.high = min(lot.high, measured.high)
      }
    }
    :reassess(shares, is_new_oil) => {
      if lot.liters == 0 { return false }
      if lot_of(lot.liters, shares).high > lot.high and is_new_oil != true { return false }
      lot = lot_of(lot.liters, shares)
    }
    :dispatch(site) => {
      if place.crew is not none or lot.liters == 0 { return false }
      id = @loads.size + 1
      @loads.push(Load { id, site, lot, dispatched_at: @now, due_at: @now + 6h })
      @vessels[Int(place)].away_with = id
      lot = Lot {}
    }
  }

  @vessels[Int(place)].lot = lot
  true
}

fn Model.record(edit self, record: Record) -> Outcome {
  Record { by, place, ticket, act } = record
  if by != :admin and (act is :reassess(_, _) or by != (place.crew else by)) { return :refused }
  if act.layer_reading() is some(reading) and reading.width > 10 { return :refused }

  for entry in @entries {
    if entry.sent is :record(earlier) and earlier.place == place and earlier.ticket == ticket {
      if by != earlier.by and by != :admin and earlier.by != :admin { return :ticket_taken }
      would_be_new_load = act is :dispatch(_) and @vessels[Int(place)].lot.liters > 0
      return if act.repeats(earlier.act) and not entry.is_voided and not would_be_new_load {
        :already_recorded
      } else {
        :ticket_taken
      }
    }
  }

  for other in @live_entries().filter_map(entry => entry.as_record()) {
    if record.is_collection_of(other) or other.is_collection_of(record) { return :ticket_taken }
  }

  var before: List<(Place, Lot)> = [(place, @vessels[Int(place)].lot)]
  if act is :transfer(to, _) | :skim(to, _, _) | :decant(to, _, _) {
    before.push((to, @vessels[Int(to)].lot))
  }

  if not @handle(place, act) { return :refused }

  load_id = @vessels[Int(place)].away_with
  @entries.push(Entry {
    id: @entries.size + 1,
    at: @now,
    by,
    sent: :record(record),
    load_id,
    before,
  })

  :accepted
}

fn Model.confirm(edit self, receipt: Receipt) -> Outcome {
  Receipt { by, load_id, liters, replaces_id: _ } = receipt
  load = @loads[load_id - 1]
  if by != load.site or load.is_canceled { return :refused }
  if load.received == liters { return :already_recorded }
  if load.received is not none { return :refused }
  if @entries.any(entry => entry.sent == :receipt(receipt)) { return :refused }

  @loads[load_id - 1].received = liters
  @entries.push(Entry { id: @entries.size + 1, at: @now, by, sent: :receipt(receipt), load_id })
  @end_trip(load_id)
  :accepted
}

fn Model.extend(edit self, by: Person, load_id: Int, hours: TripHours) -> Outcome {
  load = @loads[load_id - 1]
  if by != :admin or load.is_canceled or load.received is not none { return :refused }

  due_at = load.dispatched_at + 1h * hours
  if due_at < load.due_at or load.due_at <= @now < due_at { return :refused }
  @loads[load_id - 1].due_at = due_at
  :accepted
}

fn Model.may_void(self, by: Person, entry: Entry) -> Bool {
  if entry.sent is :receipt(_) { return by == entry.by }
  for (place, _) in entry.before {
    if @vessels[Int(place)].is_retired { return false }
    if @live_entries().any(later => later.id > entry.id and later.touches(place)) { return false }
  }

  load = @loads[(entry.load_id else return by == :admin or by == entry.by) - 1]
  by == :admin and load.received is none and @now < load.due_at
}

fn Model.void(edit self, entry: Entry) {
  @entries[entry.id - 1].is_voided = true
  for (place, lot) in entry.before { @vessels[Int(place)].lot = lot }

  id = entry.load_id else return
  if entry.sent is :receipt(_) {
    @loads[id - 1].received = none
  } else {
    @loads[id - 1].is_canceled = true
    @end_trip(id)
  }
}

fn Model.end_trip(edit self, load_id: Int) {
  for edit vessel in @vessels {
    if vessel.away_with == load_id { vessel.away_with = none }
  }
}

pub fn Model.apply(edit self, request: Request) -> Outcome {
  match request {
    :record(record) => return @record(record)
    :void(by, id) => {
      if not @may_void(by, @entries[id - 1]) { return :refused }
      @void(@entries[id - 1])
    }
    :confirm(receipt) => return @confirm(receipt)
    :extend(by, load_id, hours) => return @extend(by, load_id, hours)
    :return_truck(place) => {
      id = @vessels[Int(place)].away_with else return :refused
      if @now < @loads[id - 1].due_at { return :refused }
      @end_trip(id)
    }
    :set_retired(place, is_retired) => {
      if is_retired and @vessels[Int(place)].lot.liters > 0 { return :refused }
      @vessels[Int(place)].is_retired = is_retired
    }
    :wait(_) => {}  // The model is told the time at each step.
  }

  :accepted
}
