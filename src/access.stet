// Who is calling, and which rows they may reach. Everyone works for one company, so whoever is
// signed in may read the stock. A statement takes each table from one of these functions.

import json { Json }
import keys
import sql { Row }
import server/auth
import server/http { Staff }
import server/row_ids
import server/tables
import ./names { Code }

// ## Callers

// In order of rank, since the library knows a role by its number.
pub type Role = technician | depot | admin
pub Role is Json
pub Role is Row

pub type Admin = Staff<Text>

const admin_id: Str = "1"

// The admin's token is a setting.
pub fn sign_in(request: http.SignInRequest, admin_token: keys.Key) -> auth.SignIn<Text> {
  proof = auth.verify_key("ADMIN_TOKEN", request.bearer(), admin_token) catch e {
    return auth.key_unavailable(e)
  }

  auth.by_proof_lookup(proof, _ => :found(copy admin_id, Int(Role.admin)))
}

// ## Tables

pub type Sites {}

Sites is tables.Shared {
  name = "site"
  fixed = ["code"]
}

pub Sites is row_ids.Table {
  Key = Code
  fn column() -> row_ids.Column { Sites.whole().ids_in("code") }
}

pub fn sites_for(_: Admin) -> sql.Writable<Sites, sql.Everyone> { Sites.rows() }
