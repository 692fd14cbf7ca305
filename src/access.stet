// Who is calling, and which rows they may reach. Everyone works for one company, so whoever is
// signed in may read the stock. A statement takes each table from one of these functions.

import error
import json { Json }
import keys
import sql { Row }
import server/auth
import server/db { Tx }
import server/http { SignedIn, Staff }
import server/row
import server/row_ids
import server/tables
import server/verbs
import ./names { Code, Serial }

// ## Callers

// In order of rank, since the library knows a role by its number.
pub type Role = technician | depot | admin
pub Role is Json
pub Role is Row

// A migration adds this account.
pub const first_admin = 1

// An account, and the stored token that it signed in with.
pub type Login { account: Int, token_hash: List<u8>? }

fn account_id(login: Login) -> Text { "{login.account}" }

data TokenOwner is Row { id: Int, role: Role }

// The first admin's token is a setting. Every other is stored, as its hash.
pub fn sign_in(request: http.SignInRequest, admin_token: keys.Key) -> auth.SignIn<Login> {
  proof = auth.verify_key("ADMIN_TOKEN", request.bearer(), admin_token) catch e {
    return auth.key_unavailable(e)
  }

  if proof is not none {
    login = Login { account: first_admin, token_hash: none }
    return auth.by_proof_lookup_with_id(proof, _ => :found(login, Int(Role.admin)), account_id)
  }

  auth.by_hash_with_id(request.bearer(), hash => {
    owner = Accounts.whole().find_by_token<TokenOwner>("token_hash", hash) else return :unknown
    :found(Login { account: owner.id, token_hash: copy hash[..] }, Int(owner.role))
  }, account_id)
}

// A caller whose token still works in this transaction. Every write takes one, or a caller who has
// one, since a token can end between a request's headers and its body.
pub check Recorder { pub account: Int }

data StoredToken is Row { id: Int, token_hash: List<u8>? }

fn Recorder.new(login: Login, edit tx: Tx) -> Recorder {
  claim if succeeds {
    any db.Tx.find<StoredToken> returned some(stored) { stored.token_hash == login.token_hash }
  }

  stored = row.required(tx.find<StoredToken>(Accounts.rows(), login.account))
  if stored.token_hash != login.token_hash { fail error.new(401, "that token has ended") }
  Recorder { account: login.account }
}

pub check Admin { recorder: Recorder }

pub Admin is verbs.Caller<Login> {
  checks = ["admin"]
  fn admit(take by: Staff<Login>, _given: (), edit tx: Tx) -> Admin {
    Admin { recorder: Recorder(by.id, edit tx) }
  }
}

// Someone from the depot, or an admin.
pub check AtDepot { pub recorder: Recorder }

pub AtDepot is verbs.Caller<Login> {
  checks = ["depot"]
  role = Int(Role.depot)
  fn admit(take by: SignedIn<Login>, _given: (), edit tx: Tx) -> AtDepot {
    AtDepot { recorder: Recorder(by.id, edit tx) }
  }
}

// A technician of the site in the path, or an admin.
pub check AtSite { pub recorder: Recorder, pub site: Code }

data SiteInPath { site: Code }
data Posting is Row { id: Int, role: Role, site: Code? }

pub AtSite is verbs.Caller<Login> {
  checks = ["own site"]
  fn admit(take by: SignedIn<Login>, given: SiteInPath, edit tx: Tx) -> AtSite {
    claim if succeeds {
      any db.Tx.find<Posting> returned some(account) {
        account.role == :admin or account.site == some(result.site)
      }
    }

    recorder = Recorder(by.id, edit tx)
    posting = row.required(tx.find<Posting>(Accounts.rows(), recorder.account))
    if posting.role != :admin and posting.site != some(given.site) { fail error.forbidden() }
    _ = error.found(tx.one<Code>("select code from {sites()} where code = {given.site}"))
    AtSite { recorder, site: given.site }
  }
}

// ## Tables

pub type Sites {}

Sites is tables.Shared {
  name = "site"
  fixed = ["code"]
}

pub Sites is row_ids.Table {
  Key = Code
  fn column() -> row_ids.Column { Sites.whole().ids_in("code") }
}

pub fn sites() -> sql.Rows<Sites> { Sites.rows().read_only() }
pub fn sites_for(_: Admin) -> sql.Writable<Sites, sql.Everyone> { Sites.rows() }

pub type Lanes {}

Lanes is tables.Shared {
  name = "lane"
  fixed = ["site", "to_site"]
}

pub fn lanes() -> sql.Rows<Lanes> { Lanes.rows().read_only() }
pub fn lanes_for(_: Admin) -> sql.Writable<Lanes, sql.Everyone> { Lanes.rows() }

pub type Accounts {}

Accounts is tables.Shared {
  name = "account"
  fixed = ["role", "site"]
}

pub Accounts is row_ids.Table {
  Key = Int
  fn column() -> row_ids.Column { Accounts.whole().ids_in("id") }
}

pub fn accounts_for(_: Admin) -> sql.Writable<Accounts, sql.Everyone> { Accounts.rows() }

pub type Families {}

Families is tables.Shared {
  name = "family"
  fixed = ["code"]
}

pub Families is row_ids.Table {
  Key = Code
  fn column() -> row_ids.Column { Families.whole().ids_in("code") }
}

pub fn families() -> sql.Rows<Families> { Families.rows().read_only() }
pub fn families_for(_: Admin) -> sql.Writable<Families, sql.Everyone> { Families.rows() }

pub type Models {}

Models is tables.Shared {
  name = "model"
  fixed = ["code", "family"]
}

pub Models is row_ids.Table {
  Key = Code
  fn column() -> row_ids.Column { Models.whole().ids_in("code") }
}

pub fn models() -> sql.Rows<Models> { Models.rows().read_only() }
pub fn models_for(_: Admin) -> sql.Writable<Models, sql.Everyone> { Models.rows() }

pub type Bases {}

Bases is tables.Shared {
  name = "base"
  fixed = ["site", "family"]
}

pub fn bases() -> sql.Rows<Bases> { Bases.rows().read_only() }
pub fn bases_for(_: Admin) -> sql.Writable<Bases, sql.Everyone> { Bases.rows() }

pub fn bases_at(caller: AtSite) -> sql.Writable<Bases, sql.Everyone> {
  Bases.rows().restrict_to("site = {caller.site}")
}

pub type Fits {}
Fits is tables.Shared { name = "fit" }

pub fn fits() -> sql.Rows<Fits> { Fits.rows().read_only() }
pub fn fits_for(_: Admin) -> sql.Writable<Fits, sql.Everyone> { Fits.rows() }

pub type Periods {}
Periods is tables.Shared { name = "base_period" }

pub fn periods() -> sql.Rows<Periods> { Periods.rows().read_only() }
pub fn periods_for(_: Admin) -> sql.Writable<Periods, sql.Everyone> { Periods.rows() }

pub type Units {}

Units is tables.Shared {
  name = "unit"
  fixed = ["serial", "family"]
}

pub Units is row_ids.Table {
  Key = Serial
  fn column() -> row_ids.Column { Units.whole().ids_in("serial") }
}

pub fn units() -> sql.Rows<Units> { Units.rows().read_only() }
pub fn units_for(_: Recorder) -> sql.Writable<Units, sql.Everyone> { Units.rows() }

pub type Events {}
Events is tables.Shared { name = "event" }

pub fn events() -> sql.Rows<Events> { Events.rows().read_only() }
pub fn events_for(_: Recorder) -> sql.Writable<Events, sql.Everyone> { Events.rows() }

pub type Legs {}
Legs is tables.Shared { name = "leg" }

pub fn legs() -> sql.Rows<Legs> { Legs.rows().read_only() }
pub fn legs_for(_: Recorder) -> sql.Writable<Legs, sql.Everyone> { Legs.rows() }
