// An admin adds accounts, and hands out their tokens.
import error
import json { Json }
import sql { Row }
import server/auth
import server/db { Page, Tx }
import server/http { Created }
import server/row
import server/row_ids { Id }
import server/verbs { Verbs }
import ./access { Accounts, Admin, Login, Role }
import ./names { Code, Title }
import ./paging { Paging }
import ./sites

pub fn add_routes(edit router: http.Router<Login>) {
  router.read("GET /accounts", list_accounts)
  router.change("POST /accounts", add_account)

  // A token is never stored, so a repeat can't be sent it again, and gets 409 `already_done`.
  router.change("POST /accounts/:id/token", replace_token)
  router.change("DELETE /accounts/:id/token", revoke_token)
}

data Account is Json, Row { id: Id<Accounts>, name: Text, role: Role, site: Code? }

fn list_accounts(admin: Admin, paging: Paging) -> Page<Account> {
  db.page<Account>(access.accounts_for(admin), "id", paging.page())
}

data NewAccount is Json { name: Title, role: Role, site: Code? }

fn add_account(admin: Admin, edit tx: Tx, new: NewAccount) -> Created<Account> {
  error.check(
    (new.role == :technician) == (new.site is not none),
    "a technician needs a site, and nobody else has one",
  )
  if new.site is some(site) { sites.check_exists(edit tx, site) }

  Created(row.required(tx.execute_one<Account>("""
    insert into {access.accounts_for(admin)} (name, role, site)
    values ({new.name}, {new.role}, {new.site})
    returning id, name, role, site
    """)))
}

// The account's last token stops working. `must_change` fails with 404 if no row matches.
fn replace_token(admin: Admin, edit tx: Tx, id: Int) -> http.Response {
  check_token_is_stored(id)
  token = auth.new_token()
  tx.must_change(
    "update {access.accounts_for(admin)} set token_hash = {token.hash} where id = {id}"
  )
  http.json_with_token(201, "token", token)
}

// The account itself stays, since units' histories name it.
fn revoke_token(admin: Admin, edit tx: Tx, id: Int) {
  check_token_is_stored(id)
  tx.must_change("update {access.accounts_for(admin)} set token_hash = null where id = {id}")
}

fn check_token_is_stored(id: Int) {
  if id == access.first_admin {
    fail error.conflict(
      "that account's token is the setting ADMIN_TOKEN, so change that and restart",
      code: "token_is_a_setting",
    )
  }
}
