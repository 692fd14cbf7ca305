// The edge sites.
import error
import json { Json }
import sql { Row }
import server/db { Page, Tx }
import server/http { SignedIn }
import server/row
import server/row_ids { Id }
import server/verbs { Verbs }
import ./access { Admin, Login, Sites }
import ./names { Code, Title }
import ./paging { Paging }

pub fn add_routes(edit router: http.Router<Login>) {
  router.read("GET /sites", list_sites)
  router.change("PUT /sites/:site", put_site)
}

// How long something is expected to take, until there's a history to go by.
pub type QuotedDays = Int where 1 <= it <= 365

data Site is Json, Row { code: Id<Sites>, name: Text, transit_days: Int }

pub fn check_exists(edit tx: Tx, site: Code) {
  if tx.one<Code>("select code from {access.sites()} where code = {site}") is none {
    fail error.new(404, "there's no such site", code: "unknown_site")
  }
}

fn list_sites(_: SignedIn<Login>, paging: Paging) -> Page<Site> {
  db.page<Site>(access.sites(), "code", paging.page())
}

data SiteDetails is Json { name: Title, transit_days: QuotedDays }

fn put_site(admin: Admin, edit tx: Tx, site: Code, details: SiteDetails) -> Site {
  row.required(tx.execute_one<Site>("""
    insert into {access.sites_for(admin)} (code, name, transit_days)
    values ({site}, {details.name}, {details.transit_days})
    on conflict (code) do update set name = excluded.name, transit_days = excluded.transit_days
    returning *
    """))
}
