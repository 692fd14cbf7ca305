// Sends the depot's working parts to the sites.
import error
import json { Json }
import server/db { Tx }
import server/http
import server/verbs { Verbs }
import ./access { AtDepot }
import ./allocation { Outlook }
import ./forecast
import ./names { Code }
import ./reports { Figure }
import ./units { Report, UnitView }

pub fn add_routes(edit router: http.Router<Text>) { router.change("POST /depot/shipments", ship) }

// What one more part does to a site's chance of running out.
data Effect { chance_before: Figure, chance_after: Figure }

data Shipment is Json { unit: UnitView, effect: Effect }

// The site is chosen in the transaction that records the shipment, and that's serializable. So of
// two shipments at once, one is chosen with the other already counted.
fn ship(caller: AtDepot, edit tx: Tx, report: Report) -> Shipment {
  unit = units.get(edit tx, report.serial)
  if unit.state.place != :depot { fail units.refused(:wrong_place, unit.state) }
  if unit.state.condition != :working { fail units.refused(:not_working, unit.state) }

  var sites = outlooks(edit tx, unit.family)
  (site, effect) = send(edit sites, unit.model)
    else fail error.conflict("no site that the unit fits is at any risk", code: "not_needed")

  shipped = units.apply(edit tx, caller.recorder, unit, :ship(site), report.note)
  Shipment { unit: shipped.view(), effect }
}

fn outlooks(edit tx: Tx, family: Code) -> List<Outlook> {
  forecast.load(edit tx, :family(family)).map(each => each.outlook)
}

fn send(edit sites: List<Outlook>, model: Code) -> (Code, Effect)? {
  at = try allocation.send(edit sites, model)
  chosen = sites[at]
  effect = Effect {
    chance_before: Figure.units(chosen.demand.chance_of_running_out(chosen.stock.cover() - 1)),
    chance_after: Figure.units(chosen.chance_of_running_out()),
  }

  (chosen.site, effect)
}
