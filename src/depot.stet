// What the depot records.
import json { Json }
import server/db { Tx }
import server/http { Created }
import server/verbs { Verbs }
import ./access { AtDepot, Login }
import ./lifecycle { Action, State }
import ./names { Code, Serial }
import ./sites
import ./unit_view { UnitView }
import ./units { Note, Report }

pub fn add_routes(edit router: http.Router<Login>) {
  router.change("POST /units", register)
  router.change("POST /depot/arrivals", receive)
  router.change("POST /depot/tests", record_test)
  router.change("POST /depot/repairs", repair)
  router.change("POST /depot/scrap", scrap)
  router.change("POST /depot/losses", lose)
  router.change("POST /depot/corrections", correct_model)
}

// `site` is for a spare that was on a site's shelf before the service knew of it.
data NewUnit is Json { serial: Serial, model: Code, site: Code?, is_tested: Bool? }

fn register(caller: AtDepot, edit tx: Tx, new: NewUnit) -> Created<UnitView> {
  if new.site is some(site) { sites.check_exists(edit tx, site) }
  state = State {
    place: if new.site is none { :depot } else { :shelf },
    site: new.site,
    condition: if new.is_tested == some(true) { :working } else { :untested },
  }

  Created(UnitView(units.register(edit tx, caller.recorder, new.serial, new.model, state)))
}

fn receive(caller: AtDepot, edit tx: Tx, report: Report) -> UnitView {
  UnitView(units.record(edit tx, caller.recorder, report, :arrive_at_depot))
}

data TestResult is Json { serial: Serial, passed: Bool, note: Note? }

fn record_test(caller: AtDepot, edit tx: Tx, tested: TestResult) -> UnitView {
  report = Report { serial: tested.serial, note: tested.note }
  action: Action = if tested.passed { :pass_test } else { :fail_test }
  UnitView(units.record(edit tx, caller.recorder, report, action))
}

fn repair(caller: AtDepot, edit tx: Tx, report: Report) -> UnitView {
  UnitView(units.record(edit tx, caller.recorder, report, :repair))
}

fn scrap(caller: AtDepot, edit tx: Tx, report: Report) -> UnitView {
  UnitView(units.record(edit tx, caller.recorder, report, :scrap))
}

// For any unit that isn't where it's recorded as being, such as a shipment that never arrives.
fn lose(caller: AtDepot, edit tx: Tx, report: Report) -> UnitView {
  UnitView(units.record(edit tx, caller.recorder, report, :lose))
}

data Correction is Json { serial: Serial, model: Code, note: Note? }

fn correct_model(caller: AtDepot, edit tx: Tx, correction: Correction) -> UnitView {
  unit = units.get(edit tx, correction.serial)
  UnitView(units.correct_model(edit tx, caller.recorder, unit, correction.model, correction.note))
}
