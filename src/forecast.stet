// Reads the installed counts, the stock and the history, and works out how each base stands.
import sql { Row }
import server/db { Tx }
import ./access
import ./allocation { Outlook }
import ./bases { Base }
import ./estimates { Experience }
import ./legs
import ./names { Code }
import ./risk { Demand }
import ./stock { Lot }

const year: Duration = 24h * 365

pub data Forecast {
  family: Code,
  installed: Int,
  failure_rate: F64,  // per part per year
  turnaround: Duration,
  expected_failures: F64,  // in one turnaround
  outlook: Outlook,
}

pub type Scope = site(Code) | family(Code) | family_at(family: Code, sites: List<Code>)

fn Scope.narrow<T: sql.Named>(self, rows: sql.Rows<T>) -> sql.Rows<T> {
  match self {
    :site(site) => rows.where("site = {site}")
    :family(family) => rows.where("family = {family}")
    :family_at(family, sites) => rows.where("family = {family} and site = any({sites})")
  }
}

// Returns one for each base in the scope, in order of site and family.
pub fn load(edit tx: Tx, scope: Scope) -> List<Forecast> {
  facts = tx.all<Facts>("select * from {scope.narrow(all_facts())} facts order by site, family")
  lots = tx.all<LotAt>("select * from {scope.narrow(all_lots())} lots")
    .group_by(found => (found.site, found.family))
  measured = legs.measure(
    edit tx,
    sites: Set.of(facts.map(each => each.base.site.value)).keys(),
    families: Set.of(facts.map(each => each.base.family)).keys(),
  )

  facts.map(each => {
    held =
      lots.get((each.base.site.value, each.base.family)).map(all => all.map(found => found.lot))
    predict(each, held else [], measured)
  })
}

// The same, with only what's needed to choose a site.
pub fn outlooks(edit tx: Tx, scope: Scope) -> List<Outlook> {
  load(edit tx, scope).map(each => each.outlook)
}

fn predict(facts: Facts, lots: [Lot], measured: legs.Measured) -> Forecast {
  (base, site) = (facts.base, facts.base.site.value)
  failure_rate = estimates.failure_rate(
    facts.rated_failure_rate,
    site: Experience { failures: facts.failures, part_years: facts.part_years },
    others: Experience { failures: facts.other_failures, part_years: facts.other_part_years },
  )

  transit = 24h * facts.transit_days
  turnaround = legs.typical_time(measured, :return_trip, site, quoted: transit)
    + legs.typical_time(measured, :repair, base.family, quoted: 24h * facts.repair_days)
    + legs.typical_time(measured, :delivery, site, quoted: transit)

  years = turnaround.float_seconds() / year.float_seconds()
  expected_failures = F64(base.installed) * failure_rate * years
  outlook = Outlook {
    site,
    fitting: base.models,
    stock: stock.count(lots, base.models, base.empty_bays),
    demand: Demand.poisson(expected_failures),
  }

  Forecast {
    family: base.family,
    installed: base.installed,
    failure_rate,
    turnaround,
    expected_failures,
    outlook,
  }
}

data Facts is Row {
  base: Base,
  transit_days: Int,
  repair_days: Int,
  rated_failure_rate: F64,
  failures: Size,
  part_years: F64,
  other_failures: Size,
  other_part_years: F64,
}

fn all_facts() -> sql.Rows<Facts> {
  """
    select bases.*, site.transit_days, family.repair_days,
      family.annual_failure_percent / 100 as rated_failure_rate,
      failures, part_years, other_failures, other_part_years
    from {bases.all()} bases
    join {all_experience()} seen on seen.site = bases.site and seen.family = bases.family
    join {access.sites()} on site.code = bases.site
    join {access.families()} on family.code = bases.family
    """
}

data Seen is Row {
  site: Code,
  family: Code,
  own: Experience,
  other_failures: Size,
  other_part_years: F64,
}

// Every swap counts as a failure, since it needs a spare even if no fault is found later. A base
// always has a period that's still open, so it always has a row here.
fn all_experience() -> sql.Rows<Seen> {
  """
    select site, family, sum(failures)::bigint as failures, sum(part_years) as part_years,
      (sum(sum(failures)) over (partition by family) - sum(failures))::bigint as other_failures,
      sum(sum(part_years)) over (partition by family) - sum(part_years) as other_part_years
    from (
      select site, family, 1 as failures, 0 as part_years
      from {access.events()}
      where action = 'pull' and site is not null and at > now() - {estimates.history}
      union all
      select site, family, 0,
        installed * extract(epoch from coalesce(ended_at, greatest(began_at, now()))
          - greatest(began_at, now() - {estimates.history})) / {year.seconds()}
      from {access.periods()}
      where ended_at is null or ended_at > now() - {estimates.history}) history
    group by family, site
    """
}

data LotAt is Row { site: Code, family: Code, lot: Lot }

// This only leaves out the places that never hold a spare. `stock.count` decides the rest.
fn all_lots() -> sql.Rows<LotAt> {
  """
    select site, family, model, place, condition, count(*) as units from {access.units()}
    where place in ('shelf', 'to_site') and site is not null
    group by site, family, model, place, condition
    """
}
