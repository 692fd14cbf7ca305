// Lists the units that match some filters, a page at a time.
import server/db { Page }
import server/http { SignedIn }
import server/verbs { Verbs }
import ./access { Login }
import ./lifecycle { Condition, Place }
import ./names { Code }
import ./overdue
import ./paging { Paging }
import ./unit_view { UnitView }
import ./units { Unit }

// As a `query`, every list would be a transaction, and would wait for a connection behind slow
// writes. Only one with `is_overdue` has to be, so that opens its own.
pub fn add_routes(edit router: http.Router<Login>) { router.read("GET /units", list_units) }

data Filter is http.Query {
  family: Code?,
  model: Code?,
  site: Code?,
  place: Place?,
  condition: Condition?,
  is_flagged: Bool?,
  is_overdue: Bool?,
}

fn list_units(_: SignedIn<Login>, filter: Filter, paging: Paging) -> Page<UnitView> {
  var rows = access.units()
  if filter.family is some(family) { rows = rows.where("family = {family}") }
  if filter.model is some(model) { rows = rows.where("model = {model}") }
  if filter.site is some(site) { rows = rows.where("site = {site}") }
  if filter.place is some(place) { rows = rows.where("place = {place}") }
  if filter.condition is some(condition) { rows = rows.where("condition = {condition}") }
  if filter.is_flagged is some(is_flagged) {
    rows = rows.where("(no_fault_returns >= {lifecycle.returns_to_flag}) = {is_flagged}")
  }

  page = if filter.is_overdue is some(is_overdue) {
    overdue.page(rows, is_overdue, paging.page())
  } else {
    db.page<Unit>(rows, "serial", paging.page())
  }

  Page { items: page.items.map(unit => UnitView(unit)), next: page.next }
}
