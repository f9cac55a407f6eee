// What crews record as they handle the liquid.
import error
import json { Json }
import server/db { Tx }
import server/http { Created }
import server/row_ids { Id }
import server/verbs { Verbs }
import ./access { Containers, Responder }
import ./containers { Container }
import ./journal { Details, Entry, Movement, Update }
import ./mixture { Layer, Mixture, OilContent, SomeLiters, Split }
import ./tickets { Slip, Ticket }

pub fn add_routes(edit router: http.Router<access.Bearer>) {
  // The ticket tells a repeat. A reply that's stored under a key wouldn't know of a later void.
  router.change("POST /containers/:id/collections", record_collection, key: :ignored)
  router.change("POST /containers/:id/transfers", record_transfer, key: :ignored)
  router.change("POST /containers/:id/skims", record_skim, key: :ignored)
  router.change("POST /containers/:id/decants", record_decant, key: :ignored)
  router.change("POST /containers/:id/drains", record_drain, key: :ignored)
  router.change("POST /containers/:id/losses", record_loss, key: :ignored)
}

data Collection is Json { ticket: Ticket, liters: SomeLiters, oil_percent: OilContent? }

fn record_collection(
  by: Responder,
  edit tx: Tx,
  id: Id<Containers>,
  new: Collection,
) -> Created<Entry> {
  slip = Slip.collection(new.liters, new.oil_percent)
  container = tickets.admit_slip(edit tx, by, id, new.ticket, slip)
  collected = Mixture(new.liters, new.oil_percent else mixture.unknown_content)
  contents = container.contents.mixed_with(collected, container.capacity_liters) catch e {
    fail refused(e)
  }

  details = Details { kind: :collection, ticket: new.ticket, oil_percent: new.oil_percent }
  Created(journal.record(edit tx, by.account, details, Movement.into(container, contents)))
}

data Transfer is Json { ticket: Ticket, to_id: Id<Containers>, liters: SomeLiters }

fn record_transfer(
  by: Responder,
  edit tx: Tx,
  id: Id<Containers>,
  new: Transfer,
) -> Created<Entry> {
  source = tickets.admit_slip(edit tx, by, id, new.ticket, :transfer(new.to_id, new.liters))
  target = target_for(edit tx, source, new.to_id)
  parts = source.contents.split(new.liters) catch e { fail refused(e) }
  details = Details { kind: :transfer, ticket: new.ticket }
  Created(journal.record(edit tx, by.account, details, pumped(source, parts, target)))
}

fn target_for(edit tx: Tx, source: Container, id: Id<Containers>) -> Container {
  target = containers.find(edit tx, id)
  if source.id == target.id { fail error.bad_request("A transfer needs two containers.") }
  target.check_in_use()
  target
}

// `parts` is the source's contents, divided into what's pumped and what stays.
fn pumped(source: Container, parts: Split, target: Container) -> Movement {
  mixed = target.contents.mixed_with(parts.taken, target.capacity_liters) catch e {
    fail refused(e)
  }

  Movement {
    amount: parts.taken.amount(),
    from: Update { container: source, contents: parts.left },
    to: Update { container: target, contents: mixed },
  }
}

type Reading = OilContent
  where it.high - it.low <= 10, "can't have a high that's more than 10 points above its low"

data LayerTransfer is Json {
  ticket: Ticket,
  to_id: Id<Containers>,
  liters: SomeLiters,
  oil_percent: Reading,
}

fn record_skim(
  by: Responder,
  edit tx: Tx,
  id: Id<Containers>,
  new: LayerTransfer,
) -> Created<Entry> {
  Created(record_layer(by, edit tx, id, :top, new))
}

fn record_decant(
  by: Responder,
  edit tx: Tx,
  id: Id<Containers>,
  new: LayerTransfer,
) -> Created<Entry> {
  Created(record_layer(by, edit tx, id, :bottom, new))
}

// One that's disputed is saved like any other, since the pumping did happen.
fn record_layer(
  by: Responder,
  edit tx: Tx,
  id: Id<Containers>,
  layer: Layer,
  new: LayerTransfer,
) -> Entry {
  slip = Slip.layer(layer, new.to_id, new.liters, new.oil_percent)
  source = tickets.admit_slip(edit tx, by, id, new.ticket, slip)
  target = target_for(edit tx, source, new.to_id)
  parts = source.contents.split_layer(layer, new.liters, new.oil_percent) catch e {
    fail refused(e)
  }

  details = Details {
    kind: journal.layer_kind(layer, parts.taken.agrees_with(new.oil_percent)),
    ticket: new.ticket,
    oil_percent: new.oil_percent,
  }

  journal.record(edit tx, by.account, details, pumped(source, parts, target))
}

data Outflow is Json { ticket: Ticket, liters: SomeLiters }

fn record_drain(by: Responder, edit tx: Tx, id: Id<Containers>, new: Outflow) -> Created<Entry> {
  container = tickets.admit_slip(edit tx, by, id, new.ticket, :drain(new.liters))
  left = container.contents.drained(new.liters) catch e { fail refused(e) }
  details = Details { kind: :drain, ticket: new.ticket }
  Created(journal.record(edit tx, by.account, details, Movement.out_of(container, left)))
}

// A leak or a theft, which unlike a drain takes its share of the oil.
fn record_loss(by: Responder, edit tx: Tx, id: Id<Containers>, new: Outflow) -> Created<Entry> {
  container = tickets.admit_slip(edit tx, by, id, new.ticket, :loss(new.liters))
  parts = container.contents.split(new.liters) catch e { fail refused(e) }
  details = Details { kind: :loss, ticket: new.ticket }
  Created(journal.record(edit tx, by.account, details, Movement.out_of(container, parts.left)))
}

fn refused(refusal: mixture.Refusal) -> error.Error {
  match refusal {
    :not_enough_liquid =>
      error.conflict("The container holds less than that.", code: "not_enough_liquid")
    :not_enough_room => error.conflict("That much doesn't fit.", code: "not_enough_room")
    :not_enough_water =>
      error.conflict("Some of that is known to be oil.", code: "not_enough_water")
  }
}
