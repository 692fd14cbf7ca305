// Sends spares from one site's shelf to another site.
import error
import json { Json }
import tasks
import server/db { Tx }
import server/http { SignedIn }
import server/verbs { Verbs }
import ./access { AtSite, Login }
import ./allocation { Outlook }
import ./catalog
import ./figures { Effect, Figure }
import ./forecast
import ./lanes
import ./lifecycle { Action }
import ./names { Code, Serial }
import ./paging { FirstLines }
import ./sharing { Refusal, Sender, Spare }
import ./unit_view { UnitView }
import ./units { Report, Unit }

pub fn add_routes(edit router: http.Router<Login>) {
  router.change("POST /sites/:site/transfers", transfer)
  router.query("GET /families/:family/transfers", list_transfers)
}

data Transfer is Json { unit: UnitView, effect: Effect, cost: Figure }

// As for a shipment, the receiver is chosen in the serializable transaction that records the move.
fn transfer(caller: AtSite, edit tx: Tx, report: Report) -> Transfer {
  unit = units.get(edit tx, report.serial)

  // `State.next` checks these too, but only once there's a receiver. They come first because
  // `sharing.transfer` takes the unit to be working and on this shelf, and would refuse any other
  // for the wrong reason.
  if not unit.state.is_at(:shelf, caller.site) { fail units.refused(:wrong_place, unit.state) }
  if unit.state.condition != :working { fail units.refused(:not_working, unit.state) }

  // Only these sites are forecast, since a shorter transaction conflicts with fewer others.
  neighbors = lanes.neighbors_of(edit tx, caller.site)
  var sites = forecast.outlooks(edit tx, :family_at(unit.family, neighbors + [caller.site]))
  sender = sender_at(caller.site, neighbors, positions_of(sites))
  made = sharing.transfer(edit sites, sender, unit.model) catch refusal { fail refused(refusal) }

  receiver = sites[made.to]
  action = Action.transfer(from: caller.site, to: receiver.site)
  sent = units.apply(edit tx, caller.recorder, unit, action, report.note)
  Transfer {
    unit: UnitView(sent),
    effect: figures.effect_on(receiver),
    cost: Figure.units(made.cost),
  }
}

fn refused(refusal: Refusal) -> error.Error {
  match refusal {
    :needed_here => error.conflict("an empty bay here is waiting for it", code: "needed_here")
    :not_needed => error.conflict("no neighbor would gain enough by it", code: "not_needed")
  }
}

data Line {
  serial: Serial,
  model: Code,
  is_flagged: Bool,
  from_site: Code,
  site: Code,
  effect: Effect,
  cost: Figure,
}

data Lines is Json { items: List<Line> }

// Shows the transfers to make now, as they'd go if they were made in this order. It saves nothing.
fn list_transfers(_: SignedIn<Login>, edit tx: Tx, family: Code, wanted: FirstLines) -> Lines {
  _ = catalog.find_family(edit tx, family)
  var sites = forecast.outlooks(edit tx, :family(family)), items = List<Line>()
  var spares = spares_with_lanes(edit tx, family, positions_of(sites))
  while items.size < wanted.limit {
    // Each line weighs every spare, so let the core's other requests have a turn.
    if not tasks.yield_now() { fail error.new(504, "the list took too long") }
    spare = spares.swap_remove(sharing.best_spare(sites, spares) else break)
    made = sharing.transfer(edit sites, spare.sender, spare.model) catch _ {
      panic("the best spare is one that would be accepted")
    }

    items.push(Line {
      serial: spare.serial,
      model: spare.model,
      is_flagged: spare.is_flagged,
      from_site: spare.sender.site,
      site: sites[made.to].site,
      effect: figures.effect_on(sites[made.to]),
      cost: Figure.units(made.cost),
    })
  }

  Lines { items }
}

fn spares_with_lanes(edit tx: Tx, family: Code, positions: Map<Code, Size>) -> List<Spare> {
  senders = Map.of_pairs(lanes.all_neighbors(edit tx)
    .map((site, neighbors) => { (site, Frozen.of(sender_at(site, neighbors, positions))) }))

  shelved = tx.all<Unit>("""
    select * from {access.units()} where family = {family} and place = 'shelf' and condition = 'working'
    """)
  shelved.filter_map(unit => {
    sender = try senders.get(try unit.state.site)
    Spare { serial: unit.serial, model: unit.model, is_flagged: unit.state.is_flagged(), sender }
  })
}

fn positions_of(sites: [Outlook]) -> Map<Code, Size> {
  var positions = Map<Code, Size>()
  for at, outlook in sites { positions[outlook.site] = at }
  positions
}

// A neighbor that doesn't use the family has no position, and no part of it fits there.
fn sender_at(site: Code, neighbors: [Code], positions: Map<Code, Size>) -> Sender {
  Sender {
    site,
    own: positions.get(site),
    neighbors: neighbors.filter_map(to => positions.get(to)),
  }
}
