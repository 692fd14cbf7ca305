// A unit is overdue once it has waited more than twice the days that are quoted for what it's
// waiting for.
import sql
import server/db { Page, PageRequest }
import ./access { Units }
import ./history
import ./units { Unit }

// Returns a page of those of the rows that are overdue, or of those that aren't.
//
// Postgres would take ten times as long to compile the condition as to run it. Only a transaction
// can turn that off for one statement, and a setting for the whole session wouldn't get through a
// pooler.
pub fn page(rows: sql.Rows<Units>, wanted: Bool, request: PageRequest) -> Page<Unit> {
  db.snapshot(tx => {
    _ = tx.one<Text>("select set_config('jit', 'off', true)")
    tx.page<Unit>(rows.where("({is_overdue()}) = {wanted}"), "serial", request)
  })
}

// Each rule finds its rows by their keys. With a join, Postgres would plan by how many units it
// expects, and for a new family it would go through all that's under way once for each of them.
fn is_overdue() -> sql.Where<Units> {
  """
    case
      when {is_settled()} then false
      when unit.from_site is not null then {is_late_on_a_transfer()}
      when unit.place = 'shelf' then {is_left_on_a_shelf()}
      else {is_late_on_a_leg()}
    end is true
    """
}

const allowed_per_quoted_day: Sql = "2 * interval '24 hours'"

// A working unit that isn't on its way anywhere is in use or is a spare, and may stay there for
// good. Most units are, so this also saves looking for their legs.
fn is_settled() -> sql.Where<Units> {
  "unit.condition = 'working' and unit.place not in ('to_site', 'to_depot')"
}

// A transfer goes by the days that its lane had when it was sent.
fn is_late_on_a_transfer() -> sql.Where<Units> {
  """
    (select now() - event.at > {allowed_per_quoted_day} * event.lane_days
     from {history.moves()} where event.serial = unit.serial order by event.number desc limit 1)
    """
}

// A unit that isn't working is waiting to be sent back, from the move that put it on the shelf.
fn is_left_on_a_shelf() -> sql.Where<Units> {
  """
    (select now() - event.at > {allowed_per_quoted_day}
       * (select transit_days from {access.sites()} where site.code = unit.site)
     from {history.moves()} where event.serial = unit.serial order by event.number desc limit 1)
    """
}

// This is null for a unit that's on no trip or repair, such as one that's lost.
fn is_late_on_a_leg() -> sql.Where<Units> {
  """
    (select now() - leg.began_at > {allowed_per_quoted_day} * case leg.kind
       when 'repair' then (select repair_days from {access.families()} where family.code = leg.family)
       else (select transit_days from {access.sites()} where site.code = leg.site) end
     from {access.legs()} where leg.serial = unit.serial and leg.ended_at is null)
    """
}
