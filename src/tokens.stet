// A token is checked when its request signs in, and again in the request's transaction. A write
// then holds it until the commit, and whoever revokes or replaces it waits for that. So once they
// have their answer, the token changes nothing more.
part of access

// ## Signing in

// Who a request signed in as, and with which token. The admin's isn't stored, so it has no hash.
pub type Bearer { account_id: Int, token_hash: [u8; 32]? }

// The first migration adds this account, which is a coordinator's.
pub const admin_id = 1

data TokenOwner is Row { id: Int, role: Role }

// The admin's token is a setting. Every other is stored, as its hash.
pub fn sign_in(request: http.SignInRequest, admin_token: keys.Key) -> auth.SignIn<Bearer> {
  proof = auth.verify_key("ADMIN_TOKEN", request.bearer(), admin_token) catch e {
    return auth.key_unavailable(e)
  }

  if proof is not none {
    admin = Bearer { account_id: admin_id, token_hash: none }
    return auth.by_proof_lookup_with_id(proof, _ => :found(admin, Int(Role.coordinator)), name_of)
  }

  auth.by_hash_with_id(request.bearer(), hash => {
    owner = Accounts.whole().find_by_token<TokenOwner>("token_hash", hash) else return :unknown

    // This has us called again once the body is here. The server's own check after a slow body
    // would answer 503, and not 401, for a token that had ended meanwhile.
    if request.with_body() is none { return :down }
    :found(Bearer { account_id: owner.id, token_hash: hash }, Int(owner.role))
  }, name_of)
}

fn name_of(bearer: Bearer) -> Text { "{bearer.account_id}" }

// ## Holding a token

// The token may have ended since the request signed in, so this checks it again. A change then
// holds it until the commit, and whoever is ending it gets no answer before that.
fn account_of(edit tx: Tx, caller: SignedIn<Bearer>) -> Account {
  Bearer { account_id, token_hash } = caller.id
  own = Accounts.writable(caller.owner()).where("token_hash is not distinct from {token_hash}")
  found = if account_id != admin_id and lock_token(edit tx, account_id, is_ending: false) {
    // If the token has ended since our snapshot was taken, locking its row makes us start again.
    tx.one<Account>("select * from {own} for share")
  } else {
    tx.one<Account>("select * from {own}")
  }

  found else fail error.new(401, "That token has been revoked or replaced.")
}

// Changes share this lock on their caller's token, and one that ends a token takes it alone. It's
// an advisory lock because those are granted in turn, whereas a stream of writes could keep a row's
// shared lock forever. In a read, this locks nothing and returns false.
fn lock_token(edit tx: Tx, account_id: Int, is_ending: Bool) -> Bool {
  locked = tx.one<Text>("""
    select case when {is_ending} then pg_advisory_xact_lock(key)
      else pg_advisory_xact_lock_shared(key) end::text
    from (select hashtextextended(current_schema() || '.token', {account_id}) as key) token
    where current_setting('transaction_read_only') = 'off'
    """)
  locked is not none
}

// ## Ending a token

// A coordinator who may end the token of the account in the path. The writes that held that token
// have finished, and any more wait for this one.
pub check TokenKeeper { coordinator: Coordinator, account_id: Int }

data InPath { id: Int }

pub TokenKeeper is verbs.Caller<Bearer> {
  checks = []

  fn admit(take by: Staff<Bearer>, given: InPath, edit tx: Tx) -> TokenKeeper {
    // Go in order of id, or two coordinators who end each other's tokens could deadlock.
    comes_first = given.id <= by.id.account_id
    if comes_first { _ = lock_token(edit tx, given.id, is_ending: true) }
    coordinator = coordinator_of(edit tx, by)
    if not comes_first { _ = lock_token(edit tx, given.id, is_ending: true) }
    TokenKeeper { coordinator, account_id: given.id }
  }
}

pub fn TokenKeeper.account(self) -> sql.Writable<Accounts, sql.Everyone> {
  manage_accounts(@coordinator).where("id = {@account_id}")
}
