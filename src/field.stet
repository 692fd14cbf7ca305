// What a site's technicians record.
import error
import json { Json }
import server/db { Tx }
import server/http
import server/verbs { Verbs }
import ./access { AtSite, Login }
import ./bases
import ./lifecycle { State }
import ./names { Code, Serial }
import ./unit_view { UnitView }
import ./units { Note, Report, Unit }

pub fn add_routes(edit router: http.Router<Login>) {
  router.change("POST /sites/:site/swaps", swap_unit)
  router.change("POST /sites/:site/installs", install)
  router.change("POST /sites/:site/returns", send_back)
  router.change("POST /sites/:site/arrivals", receive)
}

data Swap is Json {
  failed: Serial,
  failed_model: Code?,   // It's needed if the service has never heard of that unit.
  replacement: Serial?,  // Without one, the bay is left empty.
  note: Note?,
}

data Swapped is Json { failed: UnitView, replacement: UnitView? }

fn swap_unit(caller: AtSite, edit tx: Tx, swap: Swap) -> Swapped {
  failed = failed_unit(caller, edit tx, swap)
  bases.check_has_running_part(edit tx, caller.site, failed.family)
  pulled = units.apply(edit tx, caller.recorder, failed, :pull(caller.site), swap.note)
  serial = swap.replacement else {
    bases.empty_a_bay(caller, edit tx, pulled.family)
    return Swapped { failed: UnitView(pulled), replacement: none }
  }

  spare = units.get(edit tx, serial)
  if spare.family != pulled.family {
    fail error.conflict("the replacement is of another family", code: "incompatible")
  }

  installed = units.apply(edit tx, caller.recorder, spare, :install(caller.site), swap.note)
  Swapped { failed: UnitView(pulled), replacement: UnitView(installed) }
}

// The parts that came in a site's servers are only counted, so one is registered when it first
// fails.
fn failed_unit(caller: AtSite, edit tx: Tx, swap: Swap) -> Unit {
  if units.find(edit tx, swap.failed) is some(unit) {
    if swap.failed_model is some(model) and model != unit.model {
      fail error.conflict("that serial number is another model's", code: "other_model")
    }

    return unit
  }

  model = error.check_field("failed_model", swap.failed_model, "is needed for a new serial number")
  state = State { place: :installed, site: caller.site, condition: :working }
  units.register(edit tx, caller.recorder, swap.failed, model, state)
}

// Fills a bay that an earlier swap left empty.
fn install(caller: AtSite, edit tx: Tx, report: Report) -> UnitView {
  installed = units.record(edit tx, caller.recorder, report, :install(caller.site))
  bases.fill_a_bay(caller, edit tx, installed.family)
  UnitView(installed)
}

fn send_back(caller: AtSite, edit tx: Tx, report: Report) -> UnitView {
  UnitView(units.record(edit tx, caller.recorder, report, :send_back(caller.site)))
}

fn receive(caller: AtSite, edit tx: Tx, report: Report) -> UnitView {
  UnitView(units.record(edit tx, caller.recorder, report, :arrive_at_site(caller.site)))
}
