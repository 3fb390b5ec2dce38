// Who is calling, and which rows they may reach. A statement can only take a table from one of
// these functions, and each of them asks for a caller who has been let in.

import json { Json }
import keys
import sql { Row }
import server/auth
import server/http { Staff }
import server/row_ids { Id }
import server/tables

// ## Callers

// In order of rank, since the library knows a role by its number.
pub type Role = publisher | finance | admin
pub Role is Json
pub Role is Row

// Finance staff, or the admin.
pub type Finance = Staff<Text>

// The admin's token is a setting.
pub fn sign_in(request: http.SignInRequest, admin_token: keys.Key) -> auth.SignIn<Text> {
  proof = auth.verify_key("ADMIN_TOKEN", request.bearer(), admin_token) catch e {
    return auth.key_unavailable(e)
  }

  auth.by_proof(proof, Int(Role.admin))
}

// ## Tables

pub type Table<T> = sql.Writable<T, sql.Everyone>

pub type Publishers {}
Publishers is tables.Shared { name = "publisher" }

pub Publishers is row_ids.Table {
  Key = Int
  fn column() -> row_ids.Column { Publishers.whole().ids_in("id") }
}

pub fn publishers(_: Finance) -> Table<Publishers> { Publishers.rows() }
