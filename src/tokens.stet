// A token is checked when its request signs in, and again in the request's transaction. A write
// then holds it until the commit, and whoever revokes or replaces it waits for that. So once they
// have their answer, the token changes nothing more.
part of access

// ## Signing in

// Who a request signed in as, and with which token. The admin's isn't stored, so it has no hash.
pub type Bearer { account_id: Int, token_hash: [u8; 32]? }

// The first migration adds this account, which is a coordinator's.
pub const admin_id = 1

// No route can revoke or replace the admin's token, so the admin's writes needn't hold it.
fn Bearer.can_be_ended(self) -> Bool { @account_id != admin_id }

data TokenOwner is Row { id: Int, role: Role }

// Until a request's body is here, the server takes `:down` to mean that it should read the body and
// then call `sign_in` again.
const ask_again_with_body: auth.LookupResult<Bearer> = :down

// The admin's token is a setting. Every other is stored, as its hash.
pub fn sign_in(request: http.SignInRequest, admin_token: keys.Key) -> auth.SignIn<Bearer> {
  proof = auth.verify_key("ADMIN_TOKEN", request.bearer(), admin_token) catch e {
    return auth.key_unavailable(e)
  }

  if proof is not none {
    admin = Bearer { account_id: admin_id, token_hash: none }
    return auth.by_proof_lookup_with_id(proof, _ => :found(admin, Int(Role.coordinator)), name_of)
  }

  auth.by_hash_with_id(request.bearer(), hash => {
    owner = Accounts.whole().find_by_token<TokenOwner>("token_hash", hash) else return :unknown

    // A token that ends during a slow body has to get 401, and the server's own check gives 503.
    if request.with_body() is none { return ask_again_with_body }
    :found(Bearer { account_id: owner.id, token_hash: hash }, Int(owner.role))
  }, name_of)
}

fn name_of(bearer: Bearer) -> Text { "{bearer.account_id}" }

// ## Holding a token

// Each token has a lock, whose key is a hash of this name and its account's id. Writes share that
// lock, and one that ends the token takes it alone. It's an advisory lock because those are granted
// in turn, whereas a stream of writes could keep a row's shared lock forever.
const lock_name: Sql = "current_schema() || '.token'"

// The library doesn't tell `admit` whether its transaction may write, but the database can.
const may_write: Sql = "current_setting('transaction_read_only') = 'off'"

type Hold = held | not_needed

// Keeps the token from being ended until the commit, unless this is a read, which saves nothing.
// Keep this a statement of its own. The library resets the connection after one that takes the lock
// and also reads a table's rows, which made writes 5% slower.
fn hold_token(edit tx: Tx, bearer: Bearer) -> Hold {
  if not bearer.can_be_ended() { return :not_needed }

  locked = tx.one<Text>("""
    select pg_advisory_xact_lock_shared(hashtextextended({lock_name}, {bearer.account_id}))::text
    where {may_write}
    """)
  if locked is none { :not_needed } else { :held }
}

// The token may have ended since the request signed in, so this holds it and then checks it again.
fn account_of(edit tx: Tx, caller: SignedIn<Bearer>) -> Account {
  hash = caller.id.token_hash
  own = Accounts.writable(caller.owner()).where("token_hash is not distinct from {hash}")
  hold = hold_token(edit tx, caller.id)
  found = match hold {
    // If the token has ended since our snapshot was taken, locking its row makes us start again.
    :held => tx.one<Account>("select * from {own} for share")
    :not_needed => tx.one<Account>("select * from {own}")
  }

  found else fail error.new(401, "That token has been revoked or replaced.")
}

// ## Ending a token

// Waits for the writes that hold this account's token, and keeps any more waiting until the commit.
// The library may also admit a caller in a read, ahead of the body, and that has to lock nothing.
fn lock_out_writes(edit tx: Tx, account_id: Int) {
  _ = tx.one<Text>("""
    select pg_advisory_xact_lock(hashtextextended({lock_name}, {account_id}))::text
    where {may_write}
    """)
}

// A coordinator who may end the token of the account in the path. The writes that held that token
// have finished, and any more wait for this one.
pub check TokenKeeper { coordinator: Coordinator, account_id: Int }

data InPath { id: Int }

pub TokenKeeper is verbs.Caller<Bearer> {
  checks = []

  fn admit(take by: Staff<Bearer>, given: InPath, edit tx: Tx) -> TokenKeeper {
    // Go in order of id, or two coordinators who end each other's tokens could deadlock.
    comes_first = given.id <= by.id.account_id
    if comes_first { lock_out_writes(edit tx, given.id) }
    coordinator = coordinator_of(edit tx, by)
    if not comes_first { lock_out_writes(edit tx, given.id) }
    TokenKeeper { coordinator, account_id: given.id }
  }
}

pub fn TokenKeeper.account(self) -> sql.Writable<Accounts, sql.Everyone> {
  manage_accounts(@coordinator).where("id = {@account_id}")
}
