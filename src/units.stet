// Each unit's row and its history. Only this module writes them.
import error
import json { Json }
import sql { Row }
import server/db { Page, Tx }
import server/http { SignedIn }
import server/row_ids { Id }
import server/verbs { Verbs }
import ./access { Recorder, Units }
import ./catalog
import ./lifecycle { Condition, Place, State }
import ./names { Code, Serial }
import ./paging { Paging }

pub fn add_routes(edit router: http.Router<Text>) {
  router.read("GET /units", list_units)
  router.query("GET /units/:serial", show_unit)
  router.query("GET /units/:serial/history", list_history)
}

pub type Note = Text where it.char_count() <= 1000

pub data Unit { serial: Serial, model: Code, family: Code, state: State, last_event: Int }
pub Unit is Row { keyed_by = ["serial"] }

pub fn find(edit tx: Tx, serial: Serial) -> Unit? { tx.find<Unit>(access.units(), serial) }

pub fn get(edit tx: Tx, serial: Serial) -> Unit {
  find(edit tx, serial) else fail error.new(404, "there's no such unit", code: "unknown_unit")
}

// ## Writing

pub fn register(edit tx: Tx, by: Recorder, serial: Serial, model: Code, state: State) -> Unit {
  family = catalog.family_of(edit tx, model)
  if find(edit tx, serial) is not none {
    fail error.conflict("that serial number is already registered", code: "serial_taken")
  }

  unit = Unit { serial, model, family, state, last_event: 1 }
  tx.insert(access.units_for(by), unit)
  add_event(edit tx, by, unit, "register", none)
  unit
}

fn add_event(edit tx: Tx, by: Recorder, unit: Unit, action: Str, note: Note?) {
  tx.execute("""
    insert into {access.events_for(by)}
      (serial, number, family, account, action, place, site, condition, note)
    values ({unit.serial}, {unit.last_event}, {unit.family}, {by.account}, {action},
      {unit.state.place}, {unit.state.site}, {unit.state.condition}, {note})
    """)
}

// ## Reading

pub data UnitView {
  serial: Id<Units>,
  model: Code,
  family: Code,
  place: Place,
  site: Code?,
  condition: Condition,
  no_fault_returns: Int,
  is_flagged: Bool,
}

pub UnitView is Json { writes_null = true }

pub fn Unit.view(self) -> UnitView {
  UnitView {
    serial: Id<Units>(@serial),
    model: @model,
    family: @family,
    place: @state.place,
    site: @state.site,
    condition: @state.condition,
    no_fault_returns: @state.no_fault_returns,
    is_flagged: @state.is_flagged(),
  }
}

fn show_unit(_: SignedIn<Text>, edit tx: Tx, serial: Serial) -> UnitView {
  get(edit tx, serial).view()
}

data Filter is http.Query {
  family: Code?,
  model: Code?,
  site: Code?,
  place: Place?,
  condition: Condition?,
  is_flagged: Bool?,
}

fn list_units(_: SignedIn<Text>, filter: Filter, paging: Paging) -> Page<UnitView> {
  var rows = access.units()
  if filter.family is some(family) { rows = rows.where("family = {family}") }
  if filter.model is some(model) { rows = rows.where("model = {model}") }
  if filter.site is some(site) { rows = rows.where("site = {site}") }
  if filter.place is some(place) { rows = rows.where("place = {place}") }
  if filter.condition is some(condition) { rows = rows.where("condition = {condition}") }
  if filter.is_flagged is some(is_flagged) {
    rows = rows.where("(no_fault_returns >= {lifecycle.returns_to_flag}) = {is_flagged}")
  }

  page = db.page<Unit>(rows, "serial", paging.page())
  Page { items: page.items.map(unit => unit.view()), next: page.next }
}

// An event has the unit's place and condition as the action left them.
data Event is Json, Row {
  number: Int,
  at: Moment,
  account: Int,
  action: Text,
  place: Place,
  site: Code?,
  condition: Condition,
  note: Text?,
}

fn list_history(_: SignedIn<Text>, edit tx: Tx, serial: Serial, paging: Paging) -> Page<Event> {
  _ = get(edit tx, serial)
  tx.page<Event>(access.events().where("serial = {serial}"), "number", paging.page())
}
