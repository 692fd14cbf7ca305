// Each unit's row, and the three ways to write it: registering, moving and correcting its model.
// Each adds an entry to its history.
import error
import json { Json }
import sql { Row }
import server/db { Tx }
import ./access { Recorder, Units }
import ./bases
import ./catalog
import ./history
import ./legs
import ./lifecycle { Action, Refusal, State }
import ./names { Code, Serial }

pub type Note = Text where it.char_count() <= 1000

pub data Unit { serial: Serial, model: Code, family: Code, state: State, last_event: Int }
pub Unit is Row { keyed_by = ["serial"] }

pub fn find(edit tx: Tx, serial: Serial) -> Unit? { tx.find<Unit>(access.units(), serial) }

pub fn get(edit tx: Tx, serial: Serial) -> Unit {
  find(edit tx, serial) else fail error.new(404, "there's no such unit", code: "unknown_unit")
}

// ## Writing

pub fn register(edit tx: Tx, by: Recorder, serial: Serial, model: Code, state: State) -> Unit {
  family = catalog.family_of(edit tx, model)
  if find(edit tx, serial) is not none {
    fail error.conflict("that serial number is already registered", code: "serial_taken")
  }

  unit = Unit { serial, model, family, state, last_event: 1 }
  tx.insert(access.units_for(by), unit)
  history.add(edit tx, by, unit, :register, none)
  unit
}

// Returns the unit as the action leaves it, or fails with 409 if that can't happen to it now.
pub fn apply(edit tx: Tx, by: Recorder, unit: Unit, action: Action, note: Note?) -> Unit {
  // The row that's saved is what `next` made of the unit.
  claim before db.Tx.save<Units, sql.Everyone, Unit>(_, _, _, saved) {
    any State.next(state, asked, _) returned next {
      state == unit.state
        and asked == action
        and saved == Unit { ..unit, state: next, last_event: saved.last_event }
    }
  }

  // `next` is only told that the unit fits if that was found for its own model, at that site.
  claim before State.next(_, _, fits) {
    if fits and action is :install(site) | :ship(site) | :transfer(_, site) {
      bases.fits(site: site, model: unit.model) returned true
    }
  }

  fits = action.site() is some(site) and bases.fits(edit tx, site, unit.family, unit.model)
  state = unit.state.next(action, fits) catch refusal { fail refused(refusal, unit.state) }

  changed = Unit { ..copy unit, state, last_event: unit.last_event + 1 }
  tx.save(access.units_for(by), unit, changed)
  history.add(edit tx, by, changed, history.kind_of(action), note)
  legs.follow(edit tx, by, unit.serial, unit.family, unit.state, state)
  changed
}

// A correction isn't a move, so the unit stays as it is, and any trip or repair of its goes on.
pub fn correct_model(edit tx: Tx, by: Recorder, unit: Unit, model: Code, note: Note?) -> Unit {
  // The unit ends up as that model, and is otherwise as it was, in the reply and in its row.
  claim if succeeds {
    result == Unit { ..unit, model, last_event: result.last_event }
  }

  claim before db.Tx.save<Units, sql.Everyone, Unit>(_, _, _, saved) {
    saved == Unit { ..unit, model, last_event: unit.last_event + 1 }
  }

  // Nothing is timed afresh, so a correction can't hide that a trip or repair is slow.
  claim never uses access.legs_for

  // A unit never leaves its family.
  claim if succeeds {
    any catalog.family_of(_, asked) returned family { asked == model and family == unit.family }
  }

  // Naming the model that it has adds no entry.
  claim if model == unit.model { history.add never called }

  if catalog.family_of(edit tx, model) != unit.family {
    fail error.conflict("that model is in another family", code: "other_family")
  }

  if model == unit.model { return unit }
  if unit.state.place == :scrapped { fail refused(:wrong_place, unit.state) }

  corrected = Unit { ..copy unit, model, last_event: unit.last_event + 1 }
  tx.save(access.units_for(by), unit, corrected)
  history.add(edit tx, by, corrected, :correct_model, note, old_model: unit.model)
  corrected
}

pub fn refused(refusal: Refusal, state: State) -> error.Error {
  match refusal {
    :wrong_place => error.conflict(
      "the unit is recorded as somewhere else (its place is {state.place})",
      code: "wrong_place",
    )
    :not_working => error.conflict("the unit is {state.condition}", code: "not_working")
    :incompatible => error.conflict("the unit's model doesn't fit that site", code: "incompatible")
    :needs_repair => error.conflict("the unit has failed a test", code: "needs_repair")
  }
}

// A request that names a unit and has nothing else to say of it.
pub data Report is Json { serial: Serial, note: Note? }

pub fn record(edit tx: Tx, by: Recorder, report: Report, action: Action) -> Unit {
  unit = get(edit tx, report.serial)
  apply(edit tx, by, unit, action, report.note)
}
