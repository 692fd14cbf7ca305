// A base is one site's installed parts of one family: how many there are, and which models fit.
import error
import json { Json }
import sql { Row }
import time
import server/db { Page, Tx }
import server/http { SignedIn }
import server/row
import server/row_ids { Id }
import server/verbs { Verbs }
import ./access { Admin, AtSite, Login, Sites }
import ./catalog
import ./names { Code }
import ./paging { Paging }
import ./sites

pub fn add_routes(edit router: http.Router<Login>) {
  router.query("GET /sites/:site/installed", list_bases)
  router.change("PUT /sites/:site/installed/:family", put_base)
}

pub type Bays = Int where 0 <= it <= 100_000

pub data Base is Json, Row {
  site: Id<Sites>,
  family: Code,
  installed: Bays,
  empty_bays: Bays,  // Those of `installed` whose part was pulled, and hasn't been replaced.
  models: List<Code>,
}

pub fn all() -> sql.Rows<Base> {
  """
    select site, family, installed, empty_bays,
      array(
        select fit.model from {access.fits()}
        where fit.site = base.site and fit.family = base.family order by fit.model) as models
    from {access.bases()}
    """
}

pub fn find(edit tx: Tx, site: Code, family: Code) -> Base? {
  tx.one<Base>("select * from {all()} bases where site = {site} and family = {family}")
}

pub fn fits(edit tx: Tx, site: Code, family: Code, model: Code) -> Bool {
  find(edit tx, site, family) is some(base) and base.models.has(model)
}

// ## Empty bays

pub fn check_has_running_part(edit tx: Tx, site: Code, family: Code) {
  if not (find(edit tx, site, family) is some(base) and base.empty_bays < base.installed) {
    fail error.conflict("the site has no part of that family installed", code: "none_installed")
  }
}

pub fn empty_a_bay(caller: AtSite, edit tx: Tx, family: Code) {
  tx.must_change(
    "update {access.bases_at(caller)} set empty_bays = empty_bays + 1 where family = {family}"
  )
}

pub fn fill_a_bay(caller: AtSite, edit tx: Tx, family: Code) {
  filled = tx.execute_and_count("""
    update {access.bases_at(caller)} set empty_bays = empty_bays - 1
    where family = {family} and empty_bays > 0
    """)
  if filled == 0 {
    fail error.conflict("no bay is empty, so record a swap", code: "no_empty_bay")
  }
}

// ## Routes

fn list_bases(_: SignedIn<Login>, edit tx: Tx, site: Code, paging: Paging) -> Page<Base> {
  sites.check_exists(edit tx, site)
  tx.page<Base>(all().where("site = {site}"), "family", paging.page())
}

// If `empty_bays` is left out, it stays as the technicians' swaps have left it.
data BaseDetails is Json {
  installed: Bays,
  models: List<Code>,
  empty_bays: Bays?,
  since: time.Date?,  // The day from which `installed` stands, for the failure rates.
}

fn put_base(admin: Admin, edit tx: Tx, site: Code, family: Code, details: BaseDetails) -> Base {
  if details.since is some(date) { check_has_begun(edit tx, date) }
  sites.check_exists(edit tx, site)
  _ = catalog.find_family(edit tx, family)
  before = find(edit tx, site, family)
  empty_bays = details.empty_bays else before?.empty_bays else 0
  if empty_bays > details.installed {
    fail error.conflict("{empty_bays} bays are empty, which is too many", code: "too_many_empty")
  }

  tx.execute("""
    insert into {access.bases_for(admin)} (site, family, installed, empty_bays)
    values ({site}, {family}, {details.installed}, {empty_bays})
    on conflict (site, family) do update
    set installed = excluded.installed, empty_bays = excluded.empty_bays
    """)
  replace_fits(admin, edit tx, site, family, details.models)
  if details.since is some(date) {
    replace_periods(admin, edit tx, site, family, details.installed, date.start_of_day())
  } else if before?.installed != details.installed {
    begin_period(admin, edit tx, site, family, details.installed)
  }

  row.required(find(edit tx, site, family))
}

// This goes by the database's clock, as every recorded time does.
fn check_has_begun(edit tx: Tx, since: time.Date) {
  if since.start_of_day() > row.required(tx.one<Moment>("select now()")) {
    fail error.with_field(error.bad_request("can't be after today in UTC"), "since")
  }
}

fn replace_fits(admin: Admin, edit tx: Tx, site: Code, family: Code, models: [Code]) {
  known = tx.all<Code>(
    "select code from {access.models()} where family = {family} and code = any({models})"
  )
  error.check(Set.of(known) == Set.of(models), "each model has to be one of that family's")

  fits = access.fits_for(admin)
  tx.execute("delete from {fits} where site = {site} and family = {family}")
  _ = tx.insert_all(fits, known.map(model => Fit { site, family, model }))
}

data Fit is Row { site: Code, family: Code, model: Code }

// Earlier counts are kept, so that past failures are set against the parts that were running then.
fn begin_period(admin: Admin, edit tx: Tx, site: Code, family: Code, installed: Bays) {
  periods = access.periods_for(admin)
  tx.execute("""
    update {periods} set ended_at = greatest(began_at, now())
    where site = {site} and family = {family} and ended_at is null
    """)
  tx.execute(
    "insert into {periods} (site, family, installed) values ({site}, {family}, {installed})"
  )
}

// Puts this count in place of all those from `since` on, but doesn't reach back before the first.
fn replace_periods(
  admin: Admin,
  edit tx: Tx,
  site: Code,
  family: Code,
  installed: Bays,
  since: Moment,
) {
  periods = access.periods_for(admin).where("site = {site} and family = {family}")
  first = row.required(tx.one<Moment>("select coalesce(min(began_at), now()) from {periods}"))
  began = max(since, first)
  tx.execute("delete from {periods} where began_at >= {began}")
  tx.execute("update {periods} set ended_at = {began} where ended_at is null or ended_at > {began}")
  tx.execute("""
    insert into {access.periods_for(admin)} (site, family, installed, began_at)
    values ({site}, {family}, {installed}, {began})
    """)
}
