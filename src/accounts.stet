// Coordinators add accounts, and hand out and revoke their tokens.
import error
import json { Json }
import server/auth
import server/db { Page, Tx }
import server/http { Created }
import server/row
import server/row_ids { Id }
import server/verbs { Verbs }
import ./access { Account, Accounts, Coordinator, Crews, Role, Sites, TokenKeeper }
import ./inputs { Name, Paging }
import ./parties

pub fn add_routes(edit router: http.Router<access.Bearer>) {
  router.read("GET /accounts", list_accounts)
  router.change("POST /accounts", add_account)

  // A token is never stored, so a retry can't be sent the same one. It gets a new one.
  router.change("POST /accounts/:id/token", replace_token, key: :ignored)
  router.change("DELETE /accounts/:id/token", revoke_token)
}

data NewAccount is Json { name: Name, role: Role, crew_id: Id<Crews>?, site_id: Id<Sites>? }

fn list_accounts(by: Coordinator, paging: Paging) -> Page<Account> {
  db.page<Account>(access.manage_accounts(by).read_only(), "id", paging.page())
}

fn add_account(by: Coordinator, edit tx: Tx, new: NewAccount) -> Created<Account> {
  error.check(
    (new.role == :crew) == (new.crew_id is not none),
    "A crew_id goes with the role crew.",
  )
  error.check(
    (new.role == :site) == (new.site_id is not none),
    "A site_id goes with the role site.",
  )
  if new.crew_id is some(id) { _ = parties.find_crew(edit tx, id) }
  if new.site_id is some(id) { _ = parties.find_site(edit tx, id) }

  Created(row.required(tx.execute_one<Account>("""
    insert into {access.manage_accounts(by)} (name, role, crew_id, site_id)
    values ({new.name}, {new.role}, {new.crew_id}, {new.site_id})
    returning *
    """)))
}

fn check_token_is_stored(id: Id<Accounts>) {
  if id == Id<Accounts>(access.admin_id) {
    fail error.conflict("Change ADMIN_TOKEN to end that account's token.", code: "admin_token")
  }
}

// The account's last token stops working.
fn replace_token(by: TokenKeeper, edit tx: Tx, id: Id<Accounts>) -> http.Response {
  check_token_is_stored(id)
  token = auth.new_token()
  tx.must_change("update {by.account()} set token_hash = {token.hash}")
  http.json_with_token(201, "token", token)
}

fn revoke_token(by: TokenKeeper, edit tx: Tx, id: Id<Accounts>) {
  check_token_is_stored(id)
  tx.must_change("update {by.account()} set token_hash = null")
}
