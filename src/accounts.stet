// Analysts add accounts, and hand out their tokens. A publisher is known by their account's id.
import error
import json { Json }
import sql { Row }
import server/auth
import server/db { Page, Tx }
import server/http { Created }
import server/owned
import server/verbs { Verbs }
import ./access { Analyst, Identity, Role }

pub fn add_routes(edit router: http.Router<access.Identity>) {
  router.read("GET /accounts", list_accounts)
  router.change("POST /accounts", add_account)
  router.change("POST /accounts/:id/token", replace_token)
}

type Name = Text where 1 <= it.char_count() <= 100

data NewAccount is Json { name: Name, role: Role }
data Account is Json, Row { id: Int, name: Text, role: Role }

fn list_accounts(analyst: Analyst, paging: owned.Wanted<100>) -> Page<Account> {
  db.page<Account>(access.accounts(analyst), "id", paging.page())
}

fn add_account(analyst: Analyst, edit tx: Tx, new: NewAccount) -> Created<Account> {
  added = tx.execute_one<Account>("""
    insert into {access.accounts(analyst)} (name, role) values ({new.name}, {new.role})
    on conflict (name) do nothing returning id, name, role
    """)

  Created(added else fail error.conflict("Another account has that name.", code: "name_taken"))
}

// The account's last token stops working.
fn replace_token(analyst: Analyst, edit tx: Tx, id: Int) -> http.Response {
  if id == access.admin_id {
    fail error.conflict("To replace that token, change ADMIN_TOKEN.", code: "token_is_a_setting")
  }

  owner =
    error.found(tx.one<Identity>("select id, role from {access.accounts(analyst)} where id = {id}"))
  if not access.may_have_token(analyst, owner) {
    fail error.new(403, "Only the first analyst may get another analyst's token.")
  }

  token = auth.new_token()
  tx.must_change("update {access.accounts(analyst)} set token_hash = {token.hash} where id = {id}")
  http.json_with_token(201, "token", token)
}
