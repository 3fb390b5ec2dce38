// The admin adds accounts for finance staff and for publishers' people, and hands out their tokens.
import error
import json { Json }
import sql { Row }
import server/auth
import server/db { Page, Tx }
import server/http { Created }
import server/row
import server/row_ids { Id }
import server/verbs { Verbs }
import ./access { Accounts, Admin, Publishers, Role }
import ./fields { Name, Paging }

pub fn add_routes(edit router: access.Router) {
  router.change("POST /accounts", add_account)
  router.read("GET /accounts", list_accounts)

  // A token is never stored, so a retry can't be sent the same one. It gets a new one.
  router.change("POST /accounts/:id/token", replace_token, key: :ignored)
  router.change("DELETE /accounts/:id/token", revoke_token)
}

data Account is Json, Row { id: Id<Accounts>, name: Text, role: Role, publisher_id: Int? }
data NewAccount is Json { name: Name, role: Role, publisher_id: Id<Publishers>? }

fn add_account(admin: Admin, edit tx: Tx, new: NewAccount) -> Created<Account> {
  if new.role is :admin {
    fail error.bad_request("The role has to be finance or publisher.")
  }

  if (new.role is :publisher) != (new.publisher_id is not none) {
    fail error.bad_request("A publisher's account needs a publisher_id, and no other may have one.")
  }

  if new.publisher_id is some(id) and not access.has_publisher(edit tx, id) {
    fail error.new(422, "There's no such publisher.", code: "unknown_publisher")
  }

  Created(row.required(tx.execute_one<Account>("""
    insert into {access.accounts(admin)} (name, role, publisher_id)
    values ({new.name}, {new.role}, {new.publisher_id}) returning id, name, role, publisher_id
    """)))
}

fn list_accounts(admin: Admin, paging: Paging) -> Page<Account> {
  db.page<Account>(access.accounts(admin), "id", paging.page())
}

// The account's last token stops working.
fn replace_token(admin: Admin, edit tx: Tx, id: Id<Accounts>) -> http.Response {
  token = auth.new_token()
  tx.must_change("update {access.accounts(admin)} set token_hash = {token.hash} where id = {id}")
  http.json_with_token(201, "token", token)
}

fn revoke_token(admin: Admin, edit tx: Tx, id: Id<Accounts>) {
  tx.must_change("update {access.accounts(admin)} set token_hash = null where id = {id}")
}
