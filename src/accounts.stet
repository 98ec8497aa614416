// The admin adds accounts and hands out their tokens. Coordinators can't, or one person could both
// order help and claim for it.
import error
import json { Json }
import sql { Row }
import server/auth
import server/db { Page, Tx }
import server/http { Created }
import server/row
import server/verbs { Verbs }
import ./access { Admin, Login }
import ./api { Added, Paging, ShortText }

pub fn add_routes(edit router: http.Router<Login>) {
  router.query("GET /accounts", list_accounts)
  router.change("POST /accounts", add_account)

  // A token is never stored, so a retry can't be sent the same one. It gets a new one.
  router.change("POST /accounts/:id/token", replace_token, key: :ignored)
  router.change("DELETE /accounts/:id/token", revoke_token)
}

data Account is Json, Row { id: Int, name: Text, provider_id: Int?, has_token: Bool }

fn list_accounts(admin: Admin, edit tx: Tx, paging: Paging) -> Page<Account> {
  rows: sql.Rows<Account> = """
    select id, name, provider_id, token_hash is not null as has_token from {access.accounts(admin)}
    """
  tx.page<Account>(rows, "id", paging.page())
}

// The role is spelled out, so that a forgotten provider_id can't make a coordinator.
type NewRole = coordinator | provider
data NewAccount is Json { name: ShortText, role: NewRole, provider_id: Int? = none }

fn add_account(admin: Admin, edit tx: Tx, new: NewAccount) -> Created<Added> {
  error.check(
    (new.role is :provider) == (new.provider_id is not none),
    "a provider's account needs a provider_id, and a coordinator's can't have one",
  )
  if new.provider_id is some(id) { api.check_exists(edit tx, access.providers(admin), id) }

  Created(row.required(tx.execute_one<Added>("""
    insert into {access.accounts(admin)} (name, provider_id) values ({new.name}, {new.provider_id})
    returning id
    """)))
}

// The account's last token stops working.
fn replace_token(admin: Admin, edit tx: Tx, id: Int) -> http.Response {
  token = auth.new_token()
  tx.must_change("update {access.accounts(admin)} set token_hash = {token.hash} where id = {id}")
  http.json_with_token(201, "token", token)
}

fn revoke_token(admin: Admin, edit tx: Tx, id: Int) {
  tx.must_change("update {access.accounts(admin)} set token_hash = null where id = {id}")
}
