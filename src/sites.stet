// The edge sites.
import json { Json }
import sql { Row }
import server/db { Tx }
import server/http
import server/row
import server/row_ids { Id }
import server/verbs { Verbs }
import ./access { Admin, Sites }
import ./names { Code, Title }

pub fn add_routes(edit router: http.Router<Text>) { router.change("PUT /sites/:site", put_site) }

// How long something is expected to take, until there's a history to go by.
pub type QuotedDays = Int where 1 <= it <= 365

data Site is Json, Row { code: Id<Sites>, name: Text, transit_days: Int }
data SiteDetails is Json { name: Title, transit_days: QuotedDays }

fn put_site(admin: Admin, edit tx: Tx, site: Code, details: SiteDetails) -> Site {
  row.required(tx.execute_one<Site>("""
    insert into {access.sites_for(admin)} (code, name, transit_days)
    values ({site}, {details.name}, {details.transit_days})
    on conflict (code) do update set name = excluded.name, transit_days = excluded.transit_days
    returning *
    """))
}
