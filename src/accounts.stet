// A manager adds accounts, and hands out and revokes their tokens.
import error
import json { Json }
import sql { Row }
import server/auth
import server/db { Page, Tx }
import server/http { Created }
import server/row
import server/row_ids { Id }
import server/verbs { Verbs }
import ./access { Accounts, Credential, Manager, Owners, Role }
import ./inputs { Name, Paging }

pub fn add_routes(edit router: http.Router<Credential>) {
  router.query("GET /accounts", list_accounts)
  router.change("POST /accounts", add_account)
  router.change("DELETE /accounts/:id/token", revoke_token)

  // A token is never stored, so a retry can't be sent the same one. It gets a new one.
  router.change("POST /accounts/:id/token", replace_token, key: :ignored)
}

data Account is Json, Row { id: Id<Accounts>, name: Text, role: Role, owner_id: Id<Owners> }

fn list_accounts(manager: Manager, edit tx: Tx, paging: Paging) -> Page<Account> {
  tx.page<Account>(access.accounts_for_manager(manager), "id", paging.page())
}

data NewAccount is Json { name: Name, role: Role, owner_id: Id<Owners> = access.foundry_id }

fn add_account(manager: Manager, edit tx: Tx, new: NewAccount) -> Created<Account> {
  error.check(
    (new.role == :customer) == (new.owner_id != access.foundry_id),
    "A customer's account needs that customer's owner_id, and staff belong to the foundry.",
  )
  access.check_owner_exists(edit tx, new.owner_id)
  Created(row.required(tx.execute_one<Account>("""
    insert into {access.accounts_for_manager(manager)} (name, role, owner_id)
    values ({new.name}, {new.role}, {new.owner_id}) returning *
    """)))
}

// No route can end ADMIN_TOKEN, so a manager who fears that it has leaked has to be told that.
fn check_token_is_stored(id: Id<Accounts>) {
  if id == access.admin_id {
    fail error.conflict(
      "To change this account's token, restart the server with another ADMIN_TOKEN.",
      code: "token_is_a_setting",
    )
  }
}

// The account's last token stops working.
fn replace_token(manager: Manager, edit tx: Tx, id: Id<Accounts>) -> http.Response {
  check_token_is_stored(id)
  token = auth.new_token()
  tx.must_change(
    "update {access.accounts_for_manager(manager)} set token_hash = {token.hash} where id = {id}"
  )
  http.json_with_token(201, "token", token)
}

fn revoke_token(manager: Manager, edit tx: Tx, id: Id<Accounts>) {
  check_token_is_stored(id)
  tx.must_change(
    "update {access.accounts_for_manager(manager)} set token_hash = null where id = {id}"
  )
}
