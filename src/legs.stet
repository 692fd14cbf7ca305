// Times the three legs of the loop, which together are how long a site waits for a failed part's
// replacement when there are none to spare.
import sql { Row }
import server/db { Tx }
import ./access { Recorder }
import ./estimates { Timings }
import ./lifecycle { State }
import ./names { Code, Serial }

pub type Leg =
  | return_trip  // From being sent back to reaching the depot.
  | repair       // From reaching the depot as failed, or being found so there, to passing a test.
  | delivery     // From being shipped to reaching the site.

pub Leg is Row

fn leg_of(state: State) -> Leg? {
  // No clock runs for a unit that's at a site, so a site gains nothing by holding on to it.
  claim if state.place is :shelf | :installed { result is none }

  // A unit is on a trip just while it's on its way to or from the depot, whatever its condition.
  claim (result == some(:return_trip)) == (state.place == :to_depot)
  claim (result == some(:delivery)) == (state.place == :to_site and state.from_site is none)

  // A transfer isn't part of the loop, so its time counts in no turnaround.
  claim if state.place == :to_site and state.from_site is not none { result is none }

  match (state.place, state.condition) {
    (:to_depot, _) => :return_trip
    (:depot, :suspect | :faulty | :repaired) => :repair
    (:to_site, _) if state.from_site is none => :delivery
    else => none
  }
}

// Ends the leg that a unit was on, and begins its next. One that ends in a loss or in scrapping is
// forgotten, since it doesn't show how long the whole leg takes.
pub fn follow(
  edit tx: Tx,
  by: Recorder,
  serial: Serial,
  family: Code,
  before: State,
  after: State,
) {
  if leg_of(before) == leg_of(after) { return }

  legs = access.legs_for(by)
  if after.place is :lost | :scrapped {
    tx.execute("delete from {legs} where serial = {serial} and ended_at is null")
  } else {
    tx.execute(
      "update {legs} set ended_at = greatest(began_at, now()) where serial = {serial} and ended_at is null"
    )
  }

  if leg_of(after) is some(kind) {
    tx.execute("""
      insert into {legs} (serial, kind, site, family) values ({serial}, {kind}, {after.site}, {family})
      """)
  }
}

// Trips are timed for each site, whatever the part, and repairs for each family.
pub type Measured = Map<(Leg, Code), Timings>

data Summary is Row { kind: Leg, subject: Code, timings: Timings }

// Reads the timings of these sites' trips and these families' repairs. A leg only begins to age
// once it has ended.
pub fn measure(edit tx: Tx, sites: [Code], families: [Code]) -> Measured {
  summaries = tx.all<Summary>("""
    select kind, subject,
      count(ended_at) as finished,
      coalesce(sum(seconds) filter (where ended_at is not null), 0)::bigint as finished_seconds,
      coalesce(array_agg(seconds) filter (where ended_at is null), '\{}') as unfinished_seconds
    from (
      select kind, coalesce(site, family) as subject, ended_at,
        date_part('epoch', coalesce(ended_at, greatest(began_at, now())) - began_at)::bigint as seconds
      from {access.legs()}
      where coalesce(ended_at, 'infinity') > now() - {estimates.history}
        and (site = any({sites}) or kind = 'repair' and family = any({families}))) timed
    group by kind, subject
    """)

  Map.of(summaries, summary => ((summary.kind, summary.subject), summary.timings))
}

pub fn typical_time(measured: Measured, leg: Leg, subject: Code, quoted: Duration) -> Duration {
  timings = measured.get((leg, subject)) else return quoted
  Duration.from_seconds(estimates.typical_seconds(quoted.seconds(), timings))
}
