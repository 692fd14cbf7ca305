// Sends the depot's working parts to the sites.
import error
import json { Json }
import server/db { Tx }
import server/http { SignedIn }
import server/verbs { Verbs }
import ./access { AtDepot, Login }
import ./allocation { Outlook }
import ./catalog
import ./forecast
import ./lifecycle
import ./names { Code, Serial }
import ./reports { Figure }
import ./unit_view { UnitView }
import ./units { Report, Unit }

pub fn add_routes(edit router: http.Router<Login>) {
  router.change("POST /depot/shipments", ship)
  router.query("GET /families/:family/plan", show_plan)
}

// What one more part does to a site's chance of running out.
pub data Effect { chance_before: Figure, chance_after: Figure }

data Shipment is Json { unit: UnitView, effect: Effect }

// The site is chosen in the transaction that records the shipment, and that's serializable. So of
// two shipments at once, one is chosen with the other already counted.
fn ship(caller: AtDepot, edit tx: Tx, report: Report) -> Shipment {
  unit = units.get(edit tx, report.serial)
  if unit.state.place != :depot { fail units.refused(:wrong_place, unit.state) }
  if unit.state.condition != :working { fail units.refused(:not_working, unit.state) }

  var sites = outlooks(edit tx, unit.family)
  (site, effect) = send(edit sites, unit.model)
    else fail error.conflict("no site that the unit fits is at any risk", code: "not_needed")

  shipped = units.apply(edit tx, caller.recorder, unit, :ship(site), report.note)
  Shipment { unit: UnitView(shipped), effect }
}

pub type PlanSize = Int where 1 <= it <= 200

pub data PlanRequest is http.Query { limit: PlanSize = 200 }
data Planned { serial: Serial, model: Code, is_flagged: Bool, site: Code, effect: Effect }
data Plan is Json { items: List<Planned> }

// Shows the next shipments, as they'd go if they were made now and in this order. It saves nothing.
fn show_plan(_: SignedIn<Login>, edit tx: Tx, family: Code, wanted: PlanRequest) -> Plan {
  _ = catalog.find_family(edit tx, family)
  var sites = outlooks(edit tx, family), items = List<Planned>(), unneeded = Set<Code>()
  for unit in ready_units(edit tx, family) {
    if items.size == wanted.limit { break }
    if unneeded.has(unit.model) { continue }
    (site, effect) = send(edit sites, unit.model) else {
      unneeded.add(unit.model)
      continue
    }

    is_flagged = unit.state.is_flagged()
    items.push(Planned { serial: unit.serial, model: unit.model, is_flagged, site, effect })
  }

  Plan { items }
}

// Flagged units go last, so the neediest sites get the trusted ones. Otherwise, models that fit the
// fewest sites go first, so that a part which could go anywhere isn't spent where another would do.
fn ready_units(edit tx: Tx, family: Code) -> List<Unit> {
  tx.all<Unit>("""
    select unit.* from {access.units()}
    join (
      select model, count(*) as sites from {access.fits()} where family = {family} group by model
    ) reach on reach.model = unit.model
    where family = {family} and place = 'depot' and condition = 'working'
    order by no_fault_returns >= {lifecycle.returns_to_flag}, reach.sites, serial
    """)
}

pub fn outlooks(edit tx: Tx, family: Code) -> List<Outlook> {
  forecast.load(edit tx, :family(family)).map(each => each.outlook)
}

fn send(edit sites: List<Outlook>, model: Code) -> (Code, Effect)? {
  at = try allocation.send(edit sites, model)
  (sites[at].site, effect_on(sites[at]))
}

// `chosen` already counts the part.
pub fn effect_on(chosen: Outlook) -> Effect {
  Effect {
    chance_before: Figure.units(chosen.demand.chance_of_running_out(chosen.stock.cover() - 1)),
    chance_after: Figure.units(chosen.chance_of_running_out()),
  }
}
