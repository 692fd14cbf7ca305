// Sends the depot's working parts to the sites.
import error
import json { Json }
import server/db { Tx }
import server/http { SignedIn }
import server/verbs { Verbs }
import ./access { AtDepot, Login }
import ./allocation
import ./catalog
import ./figures { Effect }
import ./forecast
import ./lifecycle
import ./names { Code, Serial }
import ./paging { FirstLines }
import ./unit_view { UnitView }
import ./units { Report, Unit }

pub fn add_routes(edit router: http.Router<Login>) {
  router.change("POST /depot/shipments", ship)
  router.query("GET /families/:family/plan", show_plan)
}

data Shipment is Json { unit: UnitView, effect: Effect }

// The site is chosen in the transaction that records the shipment, and that's serializable. So of
// two shipments at once, one is chosen with the other already counted.
fn ship(caller: AtDepot, edit tx: Tx, report: Report) -> Shipment {
  unit = units.get(edit tx, report.serial)

  // `State.next` checks these too, but only once there's a site. They come first so that a unit
  // which can't be shipped is told why, and not that no site needs it.
  if unit.state.place != :depot { fail units.refused(:wrong_place, unit.state) }
  if unit.state.condition != :working { fail units.refused(:not_working, unit.state) }

  var sites = forecast.outlooks(edit tx, :family(unit.family))
  at = allocation.send(edit sites, unit.model)
    else fail error.conflict("no site that the unit fits is at any risk", code: "not_needed")

  shipped = units.apply(edit tx, caller.recorder, unit, :ship(sites[at].site), report.note)
  Shipment { unit: UnitView(shipped), effect: figures.effect_on(sites[at]) }
}

data Planned { serial: Serial, model: Code, is_flagged: Bool, site: Code, effect: Effect }
data Plan is Json { items: List<Planned> }

// Shows the next shipments, as they'd go if they were made now and in this order. It saves nothing.
fn show_plan(_: SignedIn<Login>, edit tx: Tx, family: Code, wanted: FirstLines) -> Plan {
  _ = catalog.find_family(edit tx, family)
  var sites = forecast.outlooks(edit tx, :family(family))
  var items = List<Planned>(), unneeded = Set<Code>()
  for unit in ready_units(edit tx, family) {
    if items.size == wanted.limit { break }
    if unneeded.has(unit.model) { continue }
    at = allocation.send(edit sites, unit.model) else {
      unneeded.add(unit.model)
      continue
    }

    items.push(Planned {
      serial: unit.serial,
      model: unit.model,
      is_flagged: unit.state.is_flagged(),
      site: sites[at].site,
      effect: figures.effect_on(sites[at]),
    })
  }

  Plan { items }
}

// Flagged units go last, so the neediest sites get the trusted ones. Otherwise, models that fit the
// fewest sites go first, so that a part which could go anywhere isn't spent where another would do.
fn ready_units(edit tx: Tx, family: Code) -> List<Unit> {
  tx.all<Unit>("""
    select unit.* from {access.units()}
    join (
      select model, count(*) as sites from {access.fits()} where family = {family} group by model
    ) reach on reach.model = unit.model
    where family = {family} and place = 'depot' and condition = 'working'
    order by no_fault_returns >= {lifecycle.returns_to_flag}, reach.sites, serial
    """)
}
