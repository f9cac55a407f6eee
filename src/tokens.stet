// A token is checked when its request signs in, and again in the request's transaction. A write
// then holds it until the commit, and whoever revokes or replaces it waits for that. So once they
// have their answer, the token changes nothing more.
part of access

// ## Signing in

// Who a request signed in as, and with which token. The admin's isn't stored, so it has no hash.
pub type Bearer { account_id: Int, token_hash: [u8; 32]? }

// The first migration adds this account, which is a coordinator's.
pub const admin_id = 1

// No route can revoke or replace the admin's token, so the admin's writes needn't hold it.
fn Bearer.can_be_ended(self) -> Bool { @account_id != admin_id }

data TokenOwner is Row { id: Int, role: Role }

// Until a request's body is here, the server takes `:down` to mean that it should read the body and
// then call `sign_in` again.
const ask_again_with_body: auth.LookupResult<Bearer> = :down

// The admin's token is a setting. Every other is stored, as its hash.
pub fn sign_in(request: http.SignInRequest, admin_token: keys.Key) -> auth.SignIn<Bearer> {
  proof = auth.verify_key("ADMIN_TOKEN", request.bearer(), admin_token) catch e {
    return auth.key_unavailable(e)
  }

  if proof is not none {
    admin = Bearer { account_id: admin_id, token_hash: none }
    return auth.by_proof_lookup_with_id(proof, _ => :found(admin, Int(Role.coordinator)), name_of)
  }

  auth.by_hash_with_id(request.bearer(), hash => {
    owner = Accounts.whole().find_by_token<TokenOwner>("token_hash", hash) else return :unknown

    // A token that ends during a slow body has to get 401, and the server's own check gives 503.
    if request.with_body() is none { return ask_again_with_body }
    :found(Bearer { account_id: owner.id, token_hash: hash }, Int(owner.role))
  }, name_of)
}

fn name_of(bearer: Bearer) -> Text { "{bearer.account_id}" }

// ## Holding a token
// Each token has a lock. Writes share it, and `lock_out_writes` takes it alone, by the same key.
// It's an advisory lock because those are granted in turn, whereas a stream of writes could keep a
// row's shared lock forever.

// The library doesn't tell `admit` whether its transaction may write, but the database can.
const may_write: Sql = "current_setting('transaction_read_only') = 'off'"

fn is_write(edit tx: Tx) -> Bool { row.required(tx.one<Bool>("select {may_write}")) }

// The token may have ended since the request signed in, so this checks it again. A write then holds
// it until the commit.
fn account_of(edit tx: Tx, caller: SignedIn<Bearer>) -> Account {
  Bearer { account_id, token_hash } = caller.id
  own = Accounts.writable(caller.owner()).where("token_hash is not distinct from {token_hash}")
  found = if caller.id.can_be_ended() and is_write(edit tx) {
    // If the token has ended since our snapshot was taken, locking its row makes us start again.
    // The row is locked second, or we could deadlock with whoever is ending the token.
    tx.one<Account>("""
      select * from {own}
      where (select pg_advisory_xact_lock_shared(
        hashtextextended(current_schema() || '.token', {account_id}))) is not null
      for share
      """)
  } else {
    tx.one<Account>("select * from {own}")
  }

  found else fail error.new(401, "That token has been revoked or replaced.")
}

// ## Ending a token

// Waits for the writes that hold this account's token, and keeps any more waiting until the commit.
// The library may also admit a caller in a read, ahead of the body, and that has to lock nothing.
fn lock_out_writes(edit tx: Tx, account_id: Int) {
  _ = tx.one<Text>("""
    select pg_advisory_xact_lock(hashtextextended(current_schema() || '.token', {account_id}))::text
    where {may_write}
    """)
}

// A coordinator who may end the token of the account in the path. The writes that held that token
// have finished, and any more wait for this one.
pub check TokenKeeper { coordinator: Coordinator, account_id: Int }

data InPath { id: Int }

pub TokenKeeper is verbs.Caller<Bearer> {
  checks = []

  fn admit(take by: Staff<Bearer>, given: InPath, edit tx: Tx) -> TokenKeeper {
    // Go in order of id, or two coordinators who end each other's tokens could deadlock.
    comes_first = given.id <= by.id.account_id
    if comes_first { lock_out_writes(edit tx, given.id) }
    coordinator = coordinator_of(edit tx, by)
    if not comes_first { lock_out_writes(edit tx, given.id) }
    TokenKeeper { coordinator, account_id: given.id }
  }
}

pub fn TokenKeeper.account(self) -> sql.Writable<Accounts, sql.Everyone> {
  manage_accounts(@coordinator).where("id = {@account_id}")
}
