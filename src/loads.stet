// A load is all that a truck held when it left for a disposal site. From then on the liquid is
// counted in the load and not in the truck, so a truck can come back while its load stays missing.
import error
import json { Json }
import sql { Row }
import server/db { Page, Tx }
import server/http { Created }
import server/row
import server/row_ids { Id }
import server/verbs { Verbs }
import ./access {
  Account, Containers, Coordinator, Entries, Loads, Member, Responder, SiteClerk, Sites,
}
import ./containers { Container }
import ./inputs { Paging }
import ./journal { Details, Entry, Movement }
import ./mixture { Liters, Mixture, Oil }
import ./parties { TravelHours }
import ./tickets { Ticket }

pub fn add_routes(edit router: http.Router<access.Bearer>) {
  router.change("POST /containers/:id/dispatches", record_dispatch, key: :ignored)
  router.change("POST /containers/:id/return", return_truck)
  router.query("GET /loads", list_loads)
  router.query("GET /loads/:id", show_load)
  router.change("POST /loads/:id/extension", extend_load, key: :ignored)
  router.change("POST /loads/:id/receipt", record_receipt, key: :ignored)
}

pub data Load is Json, Row {
  id: Id<Loads>,
  truck_id: Id<Containers>,
  site_id: Id<Sites>,
  sent: Mixture,
  dispatched_at: Moment,
  due_at: Moment,
  received_liters: Liters?,
  received_oil_low: Oil?,
  received_oil_high: Oil?,
}

fn Load.is_overdue(self, now: Moment) -> Bool { @received_liters is none and @due_at <= now }

fn Load.check_not_received(self) {
  if @received_liters is not none {
    fail error.conflict("That load has a receipt.", code: "received")
  }
}

fn overdue() -> error.Error { error.conflict("That load is overdue.", code: "overdue") }

data Filter is http.Query { is_received: Bool? = none }

fn list_loads(by: Member, edit tx: Tx, filter: Filter, paging: Paging) -> Page<Load> {
  var rows = access.loads_for(by.account).read_only()
  if filter.is_received is some(is_received) {
    rows = rows.where("(received_liters is not null) = {is_received}")
  }

  tx.page<Load>(rows, "id desc", paging.page())
}

fn show_load(by: Member, edit tx: Tx, id: Id<Loads>) -> Load {
  error.found(tx.find<Load>(access.loads_for(by.account), id))
}

data Dispatch is Json { ticket: Ticket, site_id: Id<Sites> }

fn record_dispatch(
  by: Responder,
  edit tx: Tx,
  id: Id<Containers>,
  new: Dispatch,
) -> Created<Entry> {
  truck = tickets.admit_slip(edit tx, by, id, new.ticket, :dispatch(new.site_id))
  if truck.kind != :truck {
    fail error.conflict("Only trucks carry loads.", code: "not_a_truck")
  }

  truck.check_not_empty()

  // The sender doesn't choose the deadline, or a distant one could keep a load from observers.
  site = parties.find_site(edit tx, new.site_id)
  now = Clock.now()
  sent = truck.contents
  load = row.required(tx.execute_one<Load>("""
    insert into {access.loads_for(by.account)} (
      truck_id, site_id, liters, oil_low, oil_high, dispatched_at, due_at)
    values (
      {truck.id}, {site.id}, {sent.liters}, {sent.oil_low}, {sent.oil_high},
      {now}, {now + 1h * site.travel_hours})
    returning *
    """))

  containers.set_load(edit tx, truck.id, load.id)
  details = Details { kind: :dispatch, ticket: new.ticket, load_id: load.id }
  Created(journal.record(edit tx, by.account, details, Movement.out_of(truck, mixture.empty)))
}

// Returns the load with this many hours for its whole trip.
fn Load.extended(self, hours: TravelHours, now: Moment) -> Load {
  claim if succeeds {
    result == Load { ..self, due_at: @dispatched_at + 1h * hours }
  }

  claim if succeeds { @due_at <= result.due_at <= @dispatched_at + 720h }

  // No load is hidden from observers.
  claim if succeeds and @due_at <= now { result.due_at <= now }

  // Nothing is refused but a received load, an earlier time, or a return to the road.
  claim fails
    == (@received_liters is not none
      or @dispatched_at + 1h * hours < @due_at
      or @due_at <= now < @dispatched_at + 1h * hours)

  @check_not_received()
  later = Load { ..self, due_at: @dispatched_at + 1h * hours }
  if later.due_at < @due_at {
    fail error.conflict("That load already has longer to arrive.", code: "not_later")
  }

  // Observers have been shown it, and only its site can take it off their list.
  if @is_overdue(now) and not later.is_overdue(now) { fail overdue() }
  later
}

data Extension is Json { travel_hours: TravelHours }

fn extend_load(by: Coordinator, edit tx: Tx, id: Id<Loads>, extension: Extension) -> Load {
  rows = access.manage_loads(by)
  load = error.found(tx.find<Load>(rows, id))
  extended = load.extended(extension.travel_hours, Clock.now())
  tx.save(rows, load, extended)
  extended
}

data Receipt is Json { liters: Liters, replaces_id: Id<Entries>? }

// A receipt has no ticket, so one that matches a voided receipt may be a late copy of it. A site
// that means it names the load's last voided receipt, which no copy can have known of.
fn check_not_late_copy(edit tx: Tx, by: SiteClerk, load: Load, receipt: Receipt) {
  voided = tx.all<Entry>("""
    select * from {access.entries_for(by.account)}
    where load_id = {load.id} and kind = 'receipt' and voided_at is not null order by id
    """)
  if voided.any(entry => entry.amount.liters == receipt.liters)
      and receipt.replaces_id != voided.last()?.id {
    fail error.conflict(
      "That receipt was voided. To record it again, send the last voided one's id as replaces_id.",
      code: "receipt_voided",
    )
  }
}

fn record_receipt(by: SiteClerk, edit tx: Tx, id: Id<Loads>, receipt: Receipt) -> Created<Entry> {
  rows = access.loads_for(by.account)
  load = error.found(tx.find<Load>(rows, id))
  if load.received_liters == receipt.liters { fail journal.already_recorded() }
  load.check_not_received()
  check_not_late_copy(edit tx, by, load, receipt)

  // A void locks the truck and then the load, so the other order could deadlock.
  end_trip(edit tx, load)
  delivered = load.sent.arriving_as(receipt.liters).delivered
  tx.save(rows, load, Load {
    ..load,
    received_liters: delivered.liters,
    received_oil_low: delivered.oil_low,
    received_oil_high: delivered.oil_high,
  })

  details = Details { kind: :receipt, ticket: none, load_id: load.id }
  Created(journal.record(edit tx, by.account, details, Movement { amount: delivered.amount() }))
}

// Puts a truck back to work though its load has no receipt. The load stays missing.
fn return_truck(_: Coordinator, edit tx: Tx, id: Id<Containers>) -> Container {
  truck = containers.find(edit tx, id)
  load_id = truck.load_id else fail error.conflict("That container isn't away.", code: "not_away")
  if not row.required(tx.find<Load>(access.loads(), load_id)).is_overdue(Clock.now()) {
    fail error.conflict("Its load isn't due yet.", code: "not_due")
  }

  containers.set_load(edit tx, truck.id, none)
  Container { ..truck, load_id: none }
}

// The load is waited for again, under the deadline that it had. Its truck stays where it is.
pub fn withdraw_receipt(edit tx: Tx, by: Account, id: Id<Loads>) {
  tx.must_change("""
    update {access.loads_for(by)}
    set received_liters = null, received_oil_low = null, received_oil_high = null
    where id = {id}
    """)
}

pub fn cancel(edit tx: Tx, by: Account, id: Id<Loads>) {
  load = row.required(tx.find<Load>(access.loads(), id))
  load.check_not_received()

  // Observers have been shown it, and only its site can clear it now.
  if load.is_overdue(Clock.now()) { fail overdue() }

  tx.must_change("update {access.loads_for(by)} set is_canceled = true where id = {id}")
  end_trip(edit tx, load)
}

// The truck may have returned already, and be away with its next load.
fn end_trip(edit tx: Tx, load: Load) {
  truck = containers.find(edit tx, load.truck_id)
  if truck.load_id == load.id { containers.set_load(edit tx, truck.id, none) }
}
