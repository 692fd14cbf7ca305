// A unit as replies show it.
import json { Json }
import server/db { Tx }
import server/http { SignedIn }
import server/row_ids { Id }
import server/verbs { Verbs }
import ./access { Login, Units }
import ./lifecycle { Condition, Place }
import ./names { Code, Serial }
import ./units { Unit }

pub fn add_routes(edit router: http.Router<Login>) { router.query("GET /units/:serial", show_unit) }

pub data UnitView {
  serial: Id<Units>,
  model: Code,
  family: Code,
  place: Place,
  site: Code?,
  from_site: Code?,
  condition: Condition,
  no_fault_returns: Int,
  is_flagged: Bool,
}

pub UnitView is Json { writes_null = true }

pub fn UnitView.new(unit: Unit) -> UnitView {
  UnitView {
    serial: Id<Units>(unit.serial),
    model: unit.model,
    family: unit.family,
    place: unit.state.place,
    site: unit.state.site,
    from_site: unit.state.from_site,
    condition: unit.state.condition,
    no_fault_returns: unit.state.no_fault_returns,
    is_flagged: unit.state.is_flagged(),
  }
}

fn show_unit(_: SignedIn<Login>, edit tx: Tx, serial: Serial) -> UnitView {
  UnitView(units.get(edit tx, serial))
}
