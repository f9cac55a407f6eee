// The journal has an entry for everything that happens to the liquid. An entry may take its amount
// from one container, and may give it to one. Nothing else changes what a container holds.
import error
import json { Json }
import sql { Row }
import server/db { Page, Tx }
import server/http
import server/row
import server/row_ids { Id }
import server/verbs { Verbs }
import ./access { Account, Accounts, Containers, Entries, Loads, Member }
import ./containers { Container }
import ./inputs { Paging }
import ./mixture { Amount, Layer, Mixture, OilContent, Percent }

pub fn add_routes(edit router: http.Router<access.Bearer>) {
  router.query("GET /entries", list_entries)
}

pub type Kind =
  | collection
  | transfer
  | skim
  | disputed_skim
  | decant
  | disputed_decant
  | drain
  | loss
  | sample
  | disputed_sample
  | reassessment
  | dispatch
  | receipt

pub Kind is Json
pub Kind is Row

// A skim's or a decant's kind, which says whether its reading agrees with what it carried.
pub table layer_kind(layer: Layer, agrees: Bool) -> Kind {
  :top    | true  => :skim
  :top    | false => :disputed_skim
  :bottom | true  => :decant
  :bottom | false => :disputed_decant
}

pub data Entry is Json, Row {
  id: Id<Entries>,
  kind: Kind,
  ticket: Text?,
  from_id: Id<Containers>?,
  to_id: Id<Containers>?,
  load_id: Id<Loads>?,
  amount: Amount,
  percent_low: Percent?,
  percent_high: Percent?,
  recorded_by: Id<Accounts>,
  recorded_at: Moment,
  voided_by: Id<Accounts>?,
  voided_at: Moment?,
  void_reason: Text?,
}

pub fn Entry.moved(self, kind: Kind, liters: Int) -> Bool {
  @kind == kind and @amount.liters == liters
}

pub fn Entry.measured(self, percent: OilContent?) -> Bool {
  @percent_low == percent?.low and @percent_high == percent?.high
}

// A container as it was read, and what it's to hold instead.
pub data Update { container: Container, contents: Mixture }

pub data Movement { amount: Amount, from: Update? = none, to: Update? = none }

pub fn Movement.into(container: Container, contents: Mixture) -> Movement {
  Movement { amount: contents.minus(container.contents), to: Update { container, contents } }
}

pub fn Movement.out_of(container: Container, left: Mixture) -> Movement {
  Movement { amount: container.contents.minus(left), from: Update { container, contents: left } }
}

// Whether one container loses just the amount, and another gains just the amount.
spec fn is_balanced(movement: Movement) -> Bool {
  Movement { amount, from, to } = movement
  (if from is some(source) {
    mixture.differ_by(source.container.contents, source.contents, amount)
  })
    and (if to is some(target) {
      mixture.differ_by(target.contents, target.container.contents, amount)
    })
    and (if from is some(source) and to is some(target) {
      source.container.id != target.container.id
    })
}

fn save(edit tx: Tx, update: Update) {
  changed = Container { ..copy update.container, contents: update.contents }
  tx.save(access.containers_for_journal(), update.container, changed)
}

fn apply(edit tx: Tx, movement: Movement) {
  proved require is_balanced(movement)

  // Saving locks a container, so go in order of id, or two opposite transfers could deadlock.
  var (first, second) = (movement.from, movement.to)
  if first is some(a) and second is some(b) and b.container.id < a.container.id {
    swap(edit first, edit second)
  }

  if first is some(update) { save(edit tx, update) }
  if second is some(update) { save(edit tx, update) }
}

// What each kind of entry may do. The totals depend on this, as does counting no oil twice.
spec fn is_allowed(kind: Kind, movement: Movement) -> Bool {
  Movement { amount, from, to } = movement
  match kind {
    :collection => from is none and to is not none and is_liquid(amount)
    :sample => is_estimate(movement) and amount.oil_low >= 0 and amount.oil_high <= 0
    :disputed_sample => is_estimate(movement) and amount.oil_low == 0 and amount.oil_high == 0
    :reassessment => is_estimate(movement)
    :transfer | :skim | :disputed_skim | :decant | :disputed_decant =>
      from is not none and to is not none and is_liquid(amount)
    :drain => is_outflow(movement) and amount.oil_low == 0 and amount.oil_high >= 0
    :loss => is_outflow(movement) and is_liquid(amount)
    :dispatch => is_outflow(movement) and from?.contents == mixture.empty
    :receipt => from is none and to is none
  }
}

spec fn is_liquid(amount: Amount) -> Bool {
  amount.liters > 0 and 0 <= amount.oil_low <= amount.oil_high
}

spec fn is_estimate(movement: Movement) -> Bool {
  movement.from is none and movement.to is not none and movement.amount.liters == 0
}

spec fn is_outflow(movement: Movement) -> Bool {
  movement.from is not none and movement.to is none and movement.amount.liters > 0
}

// What a container gains by an update, which is negative if it loses.
spec fn gain(update: Update?) -> Amount {
  match update {
    some(made) => made.contents.minus(made.container.contents)
    none => mixture.empty.amount()
  }
}

// Oil that's known to be there leaves storage only in ways that observers see.
spec fn hides_no_oil(kind: Kind, movement: Movement) -> Bool {
  if gain(movement.from).oil_low + gain(movement.to).oil_low < 0 {
    kind is :loss | :dispatch | :reassessment
  }
}

// Any other oil that appears in one container may still be counted in another.
spec fn invents_no_oil(details: Details, movement: Movement) -> Bool {
  if gain(movement.from).oil_high + gain(movement.to).oil_high > 0 {
    details.kind == :collection or (details.kind == :reassessment and details.is_new_oil)
  }
}

// Whatever its reading says, a skim is no leaner than a plain transfer, and a decant is no richer.
spec fn follows_its_layer(kind: Kind, movement: Movement) -> Bool {
  held = movement.from?.container.contents else return true
  if held.liters == 0 { return movement.amount.liters == 0 }

  Amount { liters, oil_low, oil_high } = movement.amount
  plain_low = held.oil_low.units * liters / held.liters
  plain_high = held.oil_high.units * liters / held.liters
  match kind {
    :skim | :disputed_skim => oil_low.units >= plain_low and oil_high.units >= plain_high
    :decant | :disputed_decant => oil_low.units <= plain_low and oil_high.units <= plain_high
    else => true
  }
}

// Coordinators find what to reassess by the kind, so it has to say whether the reading was met.
spec fn shows_its_dispute(details: Details, amount: Amount) -> Bool {
  if details.kind is :skim | :disputed_skim | :decant | :disputed_decant {
    details.oil_percent is some(reading)
      and (details.kind is :disputed_skim | :disputed_decant)
        == (amount.liters * reading.low.units > amount.oil_high.units
          or amount.liters * reading.high.units < amount.oil_low.units)
  }
}

// What an entry says besides its movement.
pub data Details {
  kind: Kind,
  ticket: Text?,
  oil_percent: OilContent? = none,
  load_id: Id<Loads>? = none,
  is_new_oil: Bool = false,  // A coordinator has declared that no other container counts its oil.
}

pub fn record(edit tx: Tx, by: Account, details: Details, movement: Movement) -> Entry {
  proved require is_balanced(movement)
  proved require is_allowed(details.kind, movement)
  proved require hides_no_oil(details.kind, movement)
  proved require invents_no_oil(details, movement)
  proved require follows_its_layer(details.kind, movement)
  proved require shows_its_dispute(details, movement.amount)

  apply(edit tx, movement)
  Movement { amount, from, to } = movement
  row.required(tx.execute_one<Entry>("""
    insert into {access.entries_for_journal()} (
      kind, ticket, from_id, to_id, liters, oil_low, oil_high, percent_low, percent_high,
      load_id, recorded_by)
    values (
      {details.kind}, {details.ticket}, {from?.container.id}, {to?.container.id},
      {amount.liters}, {amount.oil_low}, {amount.oil_high},
      {details.oil_percent?.low}, {details.oil_percent?.high}, {details.load_id}, {by.id})
    returning *
    """))
}

// Returns the update that takes an entry back out of one of its containers.
fn undo(edit tx: Tx, entry: Entry, id: Id<Containers>, change: Amount) -> Update {
  // A later entry's share of the oil was worked out from this one's, and would be left wrong.
  later = row.required(tx.one<Int>("""
    select count(*) from {access.entries()}
    where (from_id = {id} or to_id = {id}) and id > {entry.id}
    """))
  if later > 0 {
    fail error.conflict("Void its containers' later entries first.", code: "not_latest")
  }

  container = containers.find(edit tx, id)
  container.check_not_retired()
  contents = container.contents.plus(change) else panic("it held just this before the entry")
  Update { container, contents }
}

// Gives the entry's containers back what they held before it.
pub fn void(edit tx: Tx, by: Account, entry: Entry, reason: Str) -> Entry {
  if entry.voided_at is not none {
    fail error.conflict("That entry has been voided.", code: "already_voided")
  }

  var reversal = Movement { amount: entry.amount }
  if entry.to_id is some(id) {
    reversal.from = undo(edit tx, entry, id, entry.amount.negated())
  }

  if entry.from_id is some(id) { reversal.to = undo(edit tx, entry, id, entry.amount) }
  if reversal.from is some(source) and source.container.id == reversal.to?.container.id {
    panic("a transfer is between two containers")
  }

  apply(edit tx, reversal)
  row.required(tx.execute_one<Entry>("""
    update {access.entries_for_journal()}
    set voided_by = {by.id}, voided_at = now(), void_reason = {reason}
    where id = {entry.id} returning *
    """))
}

// A client takes this to mean that its record is safe, so it's only for one that still counts.
pub fn already_recorded() -> error.Error {
  error.conflict("That has been recorded.", code: "already_recorded")
}

data Filter is http.Query { container_id: Id<Containers>? = none, kind: Kind? = none }

fn list_entries(by: Member, edit tx: Tx, filter: Filter, paging: Paging) -> Page<Entry> {
  var rows = access.entries_for(by.account)
  if filter.kind is some(kind) { rows = rows.where("kind = {kind}") }
  if filter.container_id is some(id) { rows = rows.where_any(["from_id = {id}", "to_id = {id}"]) }
  tx.page<Entry>(rows, "id desc", paging.page())
}
