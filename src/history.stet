// Each unit's history, which has an entry for every change to it.
import format { Flat }
import json { Json }
import sql { Row }
import server/db { Page, Tx }
import server/http { SignedIn }
import server/verbs { Verbs }
import ./access { Events, Login, Recorder }
import ./lifecycle { Action, Condition, Place }
import ./names { Code, Serial }
import ./paging { Paging }
import ./units { Note, Unit }

pub fn add_routes(edit router: http.Router<Login>) {
  router.query("GET /units/:serial/history", list_history)
}

// What an entry gives as its `action`. These are saved by name.
pub type Kind =
  | register
  | pull
  | install
  | send_back
  | arrive
  | pass_test
  | fail_test
  | repair
  | ship
  | transfer
  | scrap
  | lose
  | correct_model

pub Kind is Row

pub table kind_of(action: Action) -> Kind {
  :pull(_)                               => :pull
  :install(_)                            => :install
  :send_back(_)                          => :send_back
  :arrive_at_site(_) or :arrive_at_depot => :arrive
  :pass_test                             => :pass_test
  :fail_test                             => :fail_test
  :repair                                => :repair
  :ship(_)                               => :ship
  :transfer(..)                          => :transfer
  :scrap                                 => :scrap
  :lose                                  => :lose
}

// Adds the entry for a change that has left the unit as it now is.
//
// A transfer's entry keeps its lane's `transit_days` as `lane_days`, since the lane may be changed
// or closed. Only that entry's are read. But a correction on the way has a sender too, and the
// constraint `a_transfer_has_a_lane` refuses a sender with no days, so it repeats the last entry's.
pub fn add(
  edit tx: Tx,
  by: Recorder,
  unit: Unit,
  kind: Kind,
  note: Note?,
  old_model: Code? = none,
) {
  new_model = old_model.map(_ => unit.model)
  tx.execute("""
    insert into {access.events_for(by)}
      (serial, number, family, account, action, place, site, from_site, condition, note,
        old_model, new_model, lane_days)
    values ({unit.serial}, {unit.last_event}, {unit.family}, {by.account}, {kind},
      {unit.state.place}, {unit.state.site}, {unit.state.from_site}, {unit.state.condition}, {note},
      {old_model}, {new_model},
      coalesce(
        (select event.lane_days from {access.events()}
         where event.serial = {unit.serial} and event.number = {unit.last_event - 1}
           and event.from_site = {unit.state.from_site}),
        (select lane.transit_days from {access.lanes()}
         where lane.site = {unit.state.from_site} and lane.to_site = {unit.state.site})))
    """)
}

// The entries that put a unit somewhere, or changed its condition. A correction does neither.
pub fn moves() -> sql.Rows<Events> { access.events().where("action <> {Kind.correct_model}") }

// An event has the unit's place and condition as the action left them. Its JSON leaves out whatever
// it doesn't have.
data Event is Json, Row {
  number: Int,
  at: Moment,
  account: Int,
  action: Text,
  place: Place,
  site: Code?,
  condition: Condition,
  note: Text?,
  old_model: Code?,  // Only a correction has these two.
  new_model: Code?,
}

// The sender is apart from the rest because it's shown even if it's null.
data Entry is Row { event: Flat<Event>, from_site: Code? }
Entry is Json { writes_null = true }

fn list_history(_: SignedIn<Login>, edit tx: Tx, serial: Serial, paging: Paging) -> Page<Entry> {
  _ = units.get(edit tx, serial)
  tx.page<Entry>(access.events().where("serial = {serial}"), "number", paging.page())
}
