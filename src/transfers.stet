// Sends spares from one site's shelf to another site.
import error
import json { Json }
import server/db { Tx }
import server/http
import server/verbs { Verbs }
import ./access { AtSite, Login }
import ./allocation { Outlook }
import ./lanes
import ./lifecycle { Action }
import ./names { Code }
import ./reports { Figure }
import ./sharing { Refusal, Sender }
import ./shipments { Effect }
import ./units { Report, UnitView }

pub fn add_routes(edit router: http.Router<Login>) {
  router.change("POST /sites/:site/transfers", transfer)
}

data Transfer is Json { unit: UnitView, effect: Effect, cost: Figure }

// As for a shipment, the receiver is chosen in the serializable transaction that records the move.
fn transfer(caller: AtSite, edit tx: Tx, report: Report) -> Transfer {
  unit = units.get(edit tx, report.serial)
  if not unit.state.is_at(:shelf, caller.site) { fail units.refused(:wrong_place, unit.state) }
  if unit.state.condition != :working { fail units.refused(:not_working, unit.state) }

  var sites = shipments.outlooks(edit tx, unit.family)
  sender = sender_at(caller.site, lanes.neighbors_of(edit tx, caller.site), positions_of(sites))
  made = sharing.transfer(edit sites, sender, unit.model) catch refusal { fail refused(refusal) }

  receiver = sites[made.to]
  action = Action.transfer(from: caller.site, to: receiver.site)
  sent = units.apply(edit tx, caller.recorder, unit, action, report.note)
  Transfer {
    unit: sent.view(),
    effect: shipments.effect_on(receiver),
    cost: Figure.units(made.cost),
  }
}

fn refused(refusal: Refusal) -> error.Error {
  match refusal {
    :needed_here => error.conflict("an empty bay here is waiting for it", code: "needed_here")
    :not_needed => error.conflict("no neighbor would gain enough by it", code: "not_needed")
  }
}

fn positions_of(sites: [Outlook]) -> Map<Code, Size> {
  var positions = Map<Code, Size>()
  for at, outlook in sites { positions[outlook.site] = at }
  positions
}

// A neighbor that doesn't use the family has no position, and no part of it fits there.
fn sender_at(site: Code, neighbors: [Code], positions: Map<Code, Size>) -> Sender {
  Sender { own: positions.get(site), neighbors: neighbors.filter_map(to => positions.get(to)) }
}
