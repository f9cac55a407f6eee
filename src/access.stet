// Who is calling, and which rows they may reach. A statement takes each table from one of these
// functions. tokens.stet has how a token signs in, and how it ends.

import error
import json { Json }
import keys
import sql { Row }
import server/auth
import server/db { Tx }
import server/http { SignedIn, Staff }
import server/row
import server/row_ids { Id }
import server/tables
import server/verbs

part tokens

// ## Callers

// In order of rank, since the library knows a role by its number.
pub type Role = site | crew | coordinator
pub Role is Json
pub Role is Row

pub data Account is Json, Row {
  id: Id<Accounts>,
  name: Text,
  role: Role,
  crew_id: Id<Crews>?,
  site_id: Id<Sites>?,
}

// Anyone who has an account.
pub check Member { pub account: Account }

pub Member is verbs.Caller<Bearer> {
  checks = []

  fn admit(take by: SignedIn<Bearer>, _given: (), edit tx: Tx) -> Member {
    Member { account: account_of(edit tx, by) }
  }
}

// Someone at a disposal site. A coordinator won't do, since the team mustn't confirm its own loads.
pub check SiteClerk { pub account: Account }

pub SiteClerk is verbs.Caller<Bearer> {
  checks = ["site"]

  fn admit(take by: SignedIn<Bearer>, _given: (), edit tx: Tx) -> SiteClerk {
    account = account_of(edit tx, by)
    if account.role != :site { fail error.forbidden("Only a disposal site may do that.") }
    SiteClerk { account }
  }
}

// A crew's member or a coordinator.
pub check Responder { pub account: Account }

pub Responder is verbs.Caller<Bearer> {
  checks = ["responder"]
  role = Int(Role.crew)

  fn admit(take by: SignedIn<Bearer>, _given: (), edit tx: Tx) -> Responder {
    Responder { account: account_of(edit tx, by) }
  }
}

pub check Coordinator { staff: Staff<Bearer>, account: Account }

pub Coordinator is verbs.Caller<Bearer> {
  checks = []

  fn admit(take by: Staff<Bearer>, _given: (), edit tx: Tx) -> Coordinator {
    coordinator_of(edit tx, by)
  }
}

fn coordinator_of(edit tx: Tx, take staff: Staff<Bearer>) -> Coordinator {
  account = account_of(edit tx, http.caller_of_staff(staff))
  Coordinator { staff, account }
}

pub fn as_responder(by: Coordinator) -> Responder { Responder { account: by.account } }

// Whether they may record what happens to a container of this crew's. A truck has no crew.
pub fn Responder.may_handle(self, owner: Id<Crews>?) -> Bool {
  @account.role == :coordinator or owner is none or owner == @account.crew_id
}

data Membership is Row { crew_id: Id<Crews>? }

// Whether they and that account are members of two different crews. A coordinator is in none.
pub fn Responder.is_in_other_crew_than(self, edit tx: Tx, other: Id<Accounts>) -> Bool {
  ours = @account.crew_id else return false
  found = row.required(Accounts.whole().any_owner_lookup_in<Membership>(edit tx, "id", other))
  found.crew_id is some(theirs) and theirs != ours
}

// ## Tables

pub type Accounts {}

Accounts is tables.OfMember {
  name = "account"
  member_column = "id"
}

pub Accounts is row_ids.Table {
  Key = Int
  fn column() -> row_ids.Column { Accounts.whole().ids_in("id") }
}

pub fn manage_accounts(by: Coordinator) -> sql.Writable<Accounts, sql.Everyone> {
  Accounts.whole().for_staff(by.staff)
}

pub type Crews {}
Crews is tables.Shared { name = "crew" }

pub Crews is row_ids.Table {
  Key = Int
  fn column() -> row_ids.Column { Crews.whole().ids_in("id") }
}

pub fn crews() -> sql.Rows<Crews> { Crews.rows().read_only() }
pub fn manage_crews(_: Coordinator) -> sql.Writable<Crews, sql.Everyone> { Crews.rows() }

pub type Sites {}
Sites is tables.Shared { name = "site" }

pub Sites is row_ids.Table {
  Key = Int
  fn column() -> row_ids.Column { Sites.whole().ids_in("id") }
}

pub fn sites() -> sql.Rows<Sites> { Sites.rows().read_only() }
pub fn manage_sites(_: Coordinator) -> sql.Writable<Sites, sql.Everyone> { Sites.rows() }

pub type Containers {}
Containers is tables.Shared { name = "container" }

pub Containers is row_ids.Table {
  Key = Int
  fn column() -> row_ids.Column { Containers.whole().ids_in("id") }
}

pub fn containers() -> sql.Rows<Containers> { Containers.rows().read_only() }

pub fn manage_containers(_: Coordinator) -> sql.Writable<Containers, sql.Everyone> {
  Containers.rows()
}

// package.stet lets only containers.stet call this.
pub fn trucks_for_trips() -> sql.Writable<Containers, sql.Everyone> {
  Containers.rows().where("kind = 'truck'")
}

pub type Entries {}
Entries is tables.Shared { name = "entry" }

pub Entries is row_ids.Table {
  Key = Int
  fn column() -> row_ids.Column { Entries.whole().ids_in("id") }
}

// The entries that count, which are those that haven't been voided.
pub fn entries() -> sql.Rows<Entries> { Entries.rows().where("voided_at is null").read_only() }

// This has the voided ones too. A site reaches only those about its own loads.
pub fn entries_for(account: Account) -> sql.Rows<Entries> {
  rows = Entries.rows().read_only()
  match account.role {
    :site => rows.where("load_id in (select load.id from {loads_for(account)})")
    :crew | :coordinator => rows
  }
}

// package.stet lets only journal.stet call these two.
pub fn entries_for_journal() -> sql.Writable<Entries, sql.Everyone> { Entries.rows() }
pub fn containers_for_journal() -> sql.Writable<Containers, sql.Everyone> { Containers.rows() }

pub type Loads {}
Loads is tables.Shared { name = "load" }

pub Loads is row_ids.Table {
  Key = Int
  fn column() -> row_ids.Column { Loads.whole().ids_in("id") }
}

// A load is canceled if its dispatch is voided, which puts its liquid back in the truck.
fn sent_loads() -> sql.Writable<Loads, sql.Everyone> { Loads.rows().where("not is_canceled") }

pub fn loads() -> sql.Rows<Loads> { sent_loads().read_only() }
pub fn canceled_loads() -> sql.Rows<Loads> { Loads.rows().where("is_canceled").read_only() }
pub fn manage_loads(_: Coordinator) -> sql.Writable<Loads, sql.Everyone> { sent_loads() }

// A site reaches only the loads that were sent to it.
pub fn loads_for(account: Account) -> sql.Writable<Loads, sql.Everyone> {
  match account.role {
    :site => sent_loads().where("site_id = {account.site_id}")
    :crew | :coordinator => sent_loads()
  }
}
