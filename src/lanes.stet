// A lane lets one site send spares straight to another. It only goes one way.
import error
import json { Json }
import sql { Row }
import server/db { Page, Tx }
import server/http { SignedIn }
import server/row
import server/row_ids { Id }
import server/verbs { Verbs }
import ./access { Admin, Login, Sites }
import ./names { Code }
import ./paging { Paging }
import ./sites { QuotedDays }

pub fn add_routes(edit router: http.Router<Login>) {
  router.query("GET /sites/:site/lanes", list_lanes)
  router.change("PUT /sites/:site/lanes/:to", put_lane)
  router.change("DELETE /sites/:site/lanes/:to", close_lane)
}

// The sites that this one has a lane to.
pub fn neighbors_of(edit tx: Tx, site: Code) -> List<Code> {
  tx.all<Code>("select to_site from {access.lanes()} where site = {site}")
}

data Neighbors is Row { site: Code, neighbors: List<Code> }

// The same for every site that has a lane.
pub fn all_neighbors(edit tx: Tx) -> Map<Code, List<Code>> {
  found = tx.all<Neighbors>(
    "select site, array_agg(to_site) as neighbors from {access.lanes()} group by site"
  )
  Map.of(found, each => (each.site, each.neighbors))
}

// ## Routes

data Lane is Json { site: Id<Sites>, to: Code, transit_days: Int }
Lane is Row { to as "to_site" }

fn list_lanes(_: SignedIn<Login>, edit tx: Tx, site: Code, paging: Paging) -> Page<Lane> {
  sites.check_exists(edit tx, site)
  tx.page<Lane>(access.lanes().where("site = {site}"), "to_site", paging.page())
}

data LaneDetails is Json { transit_days: QuotedDays }

fn put_lane(admin: Admin, edit tx: Tx, site: Code, to: Code, details: LaneDetails) -> Lane {
  check_ends(edit tx, site, to)
  row.required(tx.execute_one<Lane>("""
    insert into {access.lanes_for(admin)} (site, to_site, transit_days)
    values ({site}, {to}, {details.transit_days})
    on conflict (site, to_site) do update set transit_days = excluded.transit_days
    returning *
    """))
}

fn close_lane(admin: Admin, edit tx: Tx, site: Code, to: Code) {
  check_ends(edit tx, site, to)
  closed = tx.execute_and_count(
    "delete from {access.lanes_for(admin)} where site = {site} and to_site = {to}"
  )
  if closed == 0 {
    fail error.new(404, "there's no such lane", code: "unknown_lane")
  }
}

fn check_ends(edit tx: Tx, site: Code, to: Code) {
  error.check(site != to, "a lane has to go to another site")
  sites.check_exists(edit tx, site)
  sites.check_exists(edit tx, to)
}
