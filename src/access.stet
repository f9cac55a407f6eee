// Who is calling, and which rows they may reach. A statement takes each table from one of these
// functions.

import error
import json { Json }
import keys
import sql { Row }
import server/auth
import server/db { Tx }
import server/http { SignedIn, Staff }
import server/row
import server/row_ids { Id }
import server/tables
import server/verbs

// ## Callers

// In order of rank, since the library knows a role by its number.
pub type Role = site | crew | coordinator
pub Role is Json
pub Role is Row

// Who a request signed in as, and with which token. The admin's isn't stored, so it has no hash.
pub type Bearer { account_id: Int, token_hash: [u8; 32]? }

pub data Account is Row { id: Id<Accounts>, role: Role, crew_id: Id<Crews>?, site_id: Id<Sites>? }

// Changes share this lock on their caller's token, and one that ends a token takes it alone. It's
// an advisory lock because those are granted in turn, whereas a stream of writes could keep a row's
// shared lock forever. In a read, this locks nothing and returns false.
fn lock_token(edit tx: Tx, account_id: Int, is_ending: Bool) -> Bool {
  locked = tx.one<Text>("""
    select case when {is_ending} then pg_advisory_xact_lock(key)
      else pg_advisory_xact_lock_shared(key) end::text
    from (select hashtextextended(current_schema() || '.token', {account_id}) as key) token
    where current_setting('transaction_read_only') = 'off'
    """)
  locked is not none
}

// The token may have ended since the request signed in, so this checks it again. A change then
// holds it until the commit, and whoever is ending it gets no answer before that.
fn account_of(edit tx: Tx, caller: SignedIn<Bearer>) -> Account {
  Bearer { account_id, token_hash } = caller.id
  own = Accounts.writable(caller.owner()).where("token_hash is not distinct from {token_hash}")
  found = if account_id != admin_id and lock_token(edit tx, account_id, is_ending: false) {
    // If the token has ended since our snapshot was taken, locking its row makes us start again.
    tx.one<Account>("select * from {own} for share")
  } else {
    tx.one<Account>("select * from {own}")
  }

  found else fail error.new(401, "That token has been revoked or replaced.")
}

// Anyone who has an account.
pub check Member { pub account: Account }

pub Member is verbs.Caller<Bearer> {
  checks = []

  fn admit(take by: SignedIn<Bearer>, _given: (), edit tx: Tx) -> Member {
    Member { account: account_of(edit tx, by) }
  }
}

// Someone at a disposal site. A coordinator won't do, since the team mustn't confirm its own loads.
pub check SiteClerk { pub account: Account }

pub SiteClerk is verbs.Caller<Bearer> {
  checks = ["site"]

  fn admit(take by: SignedIn<Bearer>, _given: (), edit tx: Tx) -> SiteClerk {
    account = account_of(edit tx, by)
    if account.role != :site { fail error.forbidden("Only a disposal site may do that.") }
    SiteClerk { account }
  }
}

// A crew's member or a coordinator.
pub check Responder { pub account: Account }

pub Responder is verbs.Caller<Bearer> {
  checks = ["responder"]
  role = Int(Role.crew)

  fn admit(take by: SignedIn<Bearer>, _given: (), edit tx: Tx) -> Responder {
    Responder { account: account_of(edit tx, by) }
  }
}

pub check Coordinator { staff: Staff<Bearer>, account: Account }

pub Coordinator is verbs.Caller<Bearer> {
  checks = []

  fn admit(take by: Staff<Bearer>, _given: (), edit tx: Tx) -> Coordinator {
    coordinator_of(edit tx, by)
  }
}

fn coordinator_of(edit tx: Tx, take staff: Staff<Bearer>) -> Coordinator {
  account = account_of(edit tx, http.caller_of_staff(staff))
  Coordinator { staff, account }
}

pub fn as_responder(by: Coordinator) -> Responder { Responder { account: by.account } }

// A coordinator who may end the token of the account in the path. The writes that held that token
// have finished, and any more wait for this one.
pub check TokenKeeper { coordinator: Coordinator, account_id: Int }

data InPath { id: Int }

pub TokenKeeper is verbs.Caller<Bearer> {
  checks = []

  fn admit(take by: Staff<Bearer>, given: InPath, edit tx: Tx) -> TokenKeeper {
    // Go in order of id, or two coordinators who end each other's tokens could deadlock.
    comes_first = given.id <= by.id.account_id
    if comes_first { _ = lock_token(edit tx, given.id, is_ending: true) }
    coordinator = coordinator_of(edit tx, by)
    if not comes_first { _ = lock_token(edit tx, given.id, is_ending: true) }
    TokenKeeper { coordinator, account_id: given.id }
  }
}

// Whether they may record what happens to a container of this crew's. A truck has no crew.
pub fn Responder.may_handle(self, owner: Id<Crews>?) -> Bool {
  @account.role == :coordinator or owner is none or owner == @account.crew_id
}

data Membership is Row { crew_id: Id<Crews>? }

// Whether they and that account are members of two different crews. A coordinator is in none.
pub fn Responder.is_in_other_crew_than(self, edit tx: Tx, other: Id<Accounts>) -> Bool {
  ours = @account.crew_id else return false
  found = row.required(Accounts.whole().any_owner_lookup_in<Membership>(edit tx, "id", other))
  found.crew_id is some(theirs) and theirs != ours
}

// The first migration adds this account, which is a coordinator's.
pub const admin_id = 1

data TokenOwner is Row { id: Int, role: Role }

// The admin's token is a setting. Every other is stored, as its hash.
pub fn sign_in(request: http.SignInRequest, admin_token: keys.Key) -> auth.SignIn<Bearer> {
  proof = auth.verify_key("ADMIN_TOKEN", request.bearer(), admin_token) catch e {
    return auth.key_unavailable(e)
  }

  if proof is not none {
    admin = Bearer { account_id: admin_id, token_hash: none }
    return auth.by_proof_lookup_with_id(proof, _ => :found(admin, Int(Role.coordinator)), name_of)
  }

  auth.by_hash_with_id(request.bearer(), hash => {
    owner = Accounts.whole().find_by_token<TokenOwner>("token_hash", hash) else return :unknown

    // This has us called again once the body is here. The server's own check after a slow body
    // would answer 503, and not 401, for a token that had ended meanwhile.
    if request.with_body() is none { return :down }
    :found(Bearer { account_id: owner.id, token_hash: hash }, Int(owner.role))
  }, name_of)
}

fn name_of(bearer: Bearer) -> Text { "{bearer.account_id}" }

// ## Tables

pub type Accounts {}

Accounts is tables.OfMember {
  name = "account"
  member_column = "id"
}

pub Accounts is row_ids.Table {
  Key = Int
  fn column() -> row_ids.Column { Accounts.whole().ids_in("id") }
}

pub fn manage_accounts(by: Coordinator) -> sql.Writable<Accounts, sql.Everyone> {
  Accounts.whole().for_staff(by.staff)
}

pub fn TokenKeeper.account(self) -> sql.Writable<Accounts, sql.Everyone> {
  manage_accounts(@coordinator).where("id = {@account_id}")
}

pub type Crews {}
Crews is tables.Shared { name = "crew" }

pub Crews is row_ids.Table {
  Key = Int
  fn column() -> row_ids.Column { Crews.whole().ids_in("id") }
}

pub fn crews() -> sql.Rows<Crews> { Crews.rows().read_only() }
pub fn manage_crews(_: Coordinator) -> sql.Writable<Crews, sql.Everyone> { Crews.rows() }

pub type Sites {}
Sites is tables.Shared { name = "site" }

pub Sites is row_ids.Table {
  Key = Int
  fn column() -> row_ids.Column { Sites.whole().ids_in("id") }
}

pub fn sites() -> sql.Rows<Sites> { Sites.rows().read_only() }
pub fn manage_sites(_: Coordinator) -> sql.Writable<Sites, sql.Everyone> { Sites.rows() }

pub type Containers {}
Containers is tables.Shared { name = "container" }

pub Containers is row_ids.Table {
  Key = Int
  fn column() -> row_ids.Column { Containers.whole().ids_in("id") }
}

pub fn containers() -> sql.Rows<Containers> { Containers.rows().read_only() }

pub fn manage_containers(_: Coordinator) -> sql.Writable<Containers, sql.Everyone> {
  Containers.rows()
}

// package.stet lets only containers.stet call this.
pub fn trucks_for_trips() -> sql.Writable<Containers, sql.Everyone> {
  Containers.rows().where("kind = 'truck'")
}

pub type Entries {}
Entries is tables.Shared { name = "entry" }

pub Entries is row_ids.Table {
  Key = Int
  fn column() -> row_ids.Column { Entries.whole().ids_in("id") }
}

// The entries that count, which are those that haven't been voided.
pub fn entries() -> sql.Rows<Entries> { Entries.rows().where("voided_at is null").read_only() }

// This has the voided ones too. A site reaches only those about its own loads.
pub fn entries_for(account: Account) -> sql.Rows<Entries> {
  rows = Entries.rows().read_only()
  match account.role {
    :site => rows.where("load_id in (select load.id from {loads_for(account)})")
    :crew | :coordinator => rows
  }
}

// package.stet lets only journal.stet call these two.
pub fn entries_for_journal() -> sql.Writable<Entries, sql.Everyone> { Entries.rows() }
pub fn containers_for_journal() -> sql.Writable<Containers, sql.Everyone> { Containers.rows() }

pub type Loads {}
Loads is tables.Shared { name = "load" }

pub Loads is row_ids.Table {
  Key = Int
  fn column() -> row_ids.Column { Loads.whole().ids_in("id") }
}

// A load is canceled if its dispatch is voided, which puts its liquid back in the truck.
fn sent_loads() -> sql.Writable<Loads, sql.Everyone> { Loads.rows().where("not is_canceled") }

pub fn loads() -> sql.Rows<Loads> { sent_loads().read_only() }
pub fn canceled_loads() -> sql.Rows<Loads> { Loads.rows().where("is_canceled").read_only() }
pub fn manage_loads(_: Coordinator) -> sql.Writable<Loads, sql.Everyone> { sent_loads() }

// A site reaches only the loads that were sent to it.
pub fn loads_for(account: Account) -> sql.Writable<Loads, sql.Everyone> {
  match account.role {
    :site => sent_loads().where("site_id = {account.site_id}")
    :crew | :coordinator => sent_loads()
  }
}
