// A record about a container comes with a ticket, so that it counts once however often it's sent.
import error
import server/db { Tx }
import server/row_ids { Id }
import ./access { Containers, Responder, Sites }
import ./containers { Container }
import ./journal { Entry }
import ./mixture { Layer, OilContent }

// The sender's own number for an entry, such as that of a paper slip. A container takes each ticket
// once, so a record can be sent again, however much later and by whomever.
pub type Ticket = Text
  where 1 <= it.size <= 64 and it.bytes.all(byte => byte is '!'..='~'),
    "must be 1 to 64 ASCII characters, with no spaces"

// What a record says about its container. A new kind of record needs a case here, which
// `is_repeat` and `check_other_end` then have to cover.
pub type Slip =
  | collection(liters: Int, oil_percent: OilContent?)
  | transfer(to_id: Id<Containers>, liters: Int)
  | layer(layer: Layer, to_id: Id<Containers>, liters: Int, oil_percent: OilContent)
  | drain(liters: Int)
  | loss(liters: Int)
  | sample(oil_percent: OilContent)
  | reassessment(oil_percent: OilContent)
  | dispatch(site_id: Id<Sites>)

// Every route that takes a ticket begins with this, so these refusals come in this order, and
// before the route's own. It returns the container that the slip is about.
pub fn admit_slip(
  edit tx: Tx,
  by: Responder,
  id: Id<Containers>,
  ticket: Ticket,
  slip: Slip,
) -> Container {
  container = containers.find(edit tx, id)
  if not by.may_handle(container.crew_id) {
    fail error.forbidden("That's another crew's container.")
  }

  // This comes before any look at the container's state, which a first try may have changed.
  check_unused(edit tx, by, container, ticket, slip)
  check_other_end(edit tx, container, ticket, slip)
  container.check_in_use()
  container
}

// Why a ticket can't be used, though the slip isn't a repeat.
table Clash       | message: error.Sentence {
  voided          | "That ticket's entry was voided."
  other_crew      | "Another crew has used that ticket."
  other_record    | "That ticket was used for something else."
  moved_here      | "That ticket's liquid was moved here from another container."
  collected_there | "The target has a collection under that ticket."
}

fn taken(clash: Clash) -> error.Error { error.conflict(clash.message, code: "ticket_taken") }

fn check_unused(edit tx: Tx, by: Responder, container: Container, ticket: Ticket, slip: Slip) {
  earlier = tx.one<Entry>("""
    select * from {access.entries_for(by.account)}
    where coalesce(from_id, to_id) = {container.id} and lower(ticket) = lower({ticket})
    """)
    else return

  if earlier.voided_at is not none { fail taken(:voided) }

  // Crews share trucks, and two of their slips can say just the same.
  if by.is_in_other_crew_than(edit tx, earlier.recorded_by) { fail taken(:other_crew) }
  if not is_repeat(edit tx, container, slip, earlier) { fail taken(:other_record) }
  fail journal.already_recorded()
}

// Whether the slip says just what the earlier entry does.
fn is_repeat(edit tx: Tx, container: Container, slip: Slip, earlier: Entry) -> Bool {
  match slip {
    :collection(liters, percent) => earlier.moved(:collection, liters) and earlier.measured(percent)
    :transfer(to_id, liters) => earlier.moved(:transfer, liters) and earlier.to_id == to_id
    :layer(layer, to_id, liters, percent) => [true, false].any(
      agrees => earlier.moved(journal.layer_kind(layer, agrees), liters)
    )
      and earlier.to_id == to_id
      and earlier.measured(percent)
    :drain(liters) => earlier.moved(:drain, liters)
    :loss(liters) => earlier.moved(:loss, liters)
    :sample(percent) => earlier.kind is :sample | :disputed_sample and earlier.measured(percent)
    :reassessment(percent) => earlier.kind == :reassessment and earlier.measured(percent)

    // A dispatch names no amount, so once the truck has been filled again, a repeat looks just like
    // its next load. Calling that recorded would let it leave with nobody waiting for it.
    :dispatch(site_id) => earlier.kind == :dispatch
      and container.contents.liters == 0
      and site_of(edit tx, earlier) == site_id
  }
}

fn site_of(edit tx: Tx, dispatch: Entry) -> Id<Sites>? {
  tx.one<Id<Sites>>("select site_id from {access.loads()} where id = {dispatch.load_id}")
}

// If a slip's sender records a move and its receiver a collection, its oil would count twice.
fn check_other_end(edit tx: Tx, container: Container, ticket: Ticket, slip: Slip) {
  match slip {
    :collection(_, _) => {
      others = entries_into(edit tx, container.id, ticket)
      if others.any(entry => entry.from_id is not none) { fail taken(:moved_here) }
    }
    :transfer(to_id, _) | :layer(_, to_id, _, _) => {
      others = entries_into(edit tx, to_id, ticket)
      if others.any(entry => entry.kind == :collection) { fail taken(:collected_there) }
    }
    :drain(_) | :loss(_) | :sample(_) | :reassessment(_) | :dispatch(_) => {}
  }
}

fn entries_into(edit tx: Tx, id: Id<Containers>, ticket: Ticket) -> List<Entry> {
  tx.all<Entry>("""
    select * from {access.entries()} where to_id = {id} and lower(ticket) = lower({ticket})
    """)
}
