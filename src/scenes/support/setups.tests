// The networks that scenes begin with, and how time passes in them.
import sql
import time
import server/db { Schema }
import server/scenarios { day, kill, start, wait }
import /src/database
import /src/main { with_server, with_server_on }
import /src/plain { Move }
import ./requests {
  add_catalog, add_site, add_spare, make, open_lane, put_drives, put_family, put_installed, ship,
}

// ## Time

// Time passes quickest while the server is off.
pub fn pass_days(days: Int) {
  kill()
  wait(day * days)
  start([])
}

// Moves the clock on to 00:00 UTC on that day, unless the day has begun.
pub fn go_to_day(number: Int) {
  scenarios.move_clock(max(date_of_day(number).start_of_day() - Clock.now(), 0s))
}

// Day 0 is the day after a scene begins.
pub fn date_of_day(number: Int) -> time.Date {
  time.Date.of(2027, 3, 2)?.plus_days(number) else panic("it's before the year 10000")
}

// ## Networks

pub fn with_catalog(scene: fn()) {
  with_server(() => {
    add_catalog()
    scene()
  })
}

// Two sites, "akl" and "nan", that each have 100 drives and take the model "hd-a".
pub fn with_network(scene: fn()) {
  with_catalog(() => {
    for site in ["akl", "nan"] {
      add_site(site)
      expect put_drives(site, 100).status() == 200
    }

    scene()
  })
}

// Each of these sites has 240 drives from day 0, and takes the model "hd-a". Every turnaround is
// 21 + 14 + 21 days, and 2% of parts fail in a year. So a site's chance of running out is 0.521
// with a cover of 0, and then 0.169, 0.039, 0.007 and 0.001.
pub fn with_equal_sites(sites: [Str], scene: fn()) {
  with_catalog(() => {
    for family in ["drive", "psu"] { _ = put_family(family, percent: 2, repair_days: 14) }
    go_to_day(0)
    for site in sites {
      add_site(site, transit_days: 21)
      expect put_drives(site, 240).status() == 200
    }

    scene()
  })
}

// "akl" and "bog" are equal, and each has 240 power supplies too.
pub fn with_twin_sites(scene: fn()) {
  with_equal_sites(["akl", "bog"], () => {
    for site in ["akl", "bog"] {
      expect put_installed(site, "psu", 240, ["ps-a"]).status() == 200
    }

    scene()
  })
}

// "akl", "mel" and "syd" are equal, and there's a lane from akl to syd.
pub fn with_neighbors(scene: fn()) {
  with_equal_sites(["akl", "mel", "syd"], () => {
    expect open_lane("akl", "syd").status() == 200
    scene()
  })
}

// "akl" and "syd" are equal, but only "hd-a" fits akl, and only "hd-b" fits syd.
pub fn with_a_model_each(scene: fn()) {
  with_equal_sites(["akl", "syd"], () => {
    expect put_drives("syd", 240, ["hd-b"]).status() == 200
    scene()
  })
}

pub fn ship_a_drive_to_akl(serial: Str) {
  add_spare(serial)
  expect ship(serial).text_at("unit.site") == "akl"
}

// Sets a drive off on that leg of akl's loop, and returns the days that are quoted for it.
pub fn begin_leg(leg: plain.Leg, serial: Str) -> Int {
  match leg {
    :delivery => ship_a_drive_to_akl(serial)
    :return_trip => for move in [Move.fail_in_server, :send_back] { _ = make(move, serial) }
    :repair => {
      add_spare(serial)
      _ = make(:flunk, serial)
      _ = make(:mend, serial)
    }
  }

  if leg == :repair { 14 } else { 21 }
}

// ## An older build's data

// This is what a build that timed returns from the swap had saved by day 311. A drive from bog was
// sent back on day 300, and has just reached the depot. A power supply is still on akl's shelf.
const timed_from_the_swap: Sql = """
  insert into site values ('akl', 'Auckland', 21), ('bog', 'Bogota', 21);
  insert into family values ('drive', 'Drives', 2, 14), ('psu', 'Power supplies', 2, 14);
  insert into model values ('hd-a', 'A drive', 'drive'), ('ps-a', 'A power supply', 'psu');
  insert into base select site.code, family.code, 240, 0 from site, family;
  insert into base_period (site, family, installed, began_at)
    select site, family, installed, now() - interval '311 days' from base;
  with added as (
    insert into unit values
      ('D1', 'hd-a', 'drive', 'depot', null, 'suspect', 0, 4),
      ('P1', 'ps-a', 'psu', 'shelf', 'akl', 'suspect', 0, 2))
  insert into event (serial, number, family, at, account, action, place, site, condition) values
    ('D1', 1, 'drive', now() - interval '311 days', 1, 'register', 'installed', 'bog', 'working'),
    ('D1', 2, 'drive', now() - interval '311 days', 1, 'pull', 'shelf', 'bog', 'suspect'),
    ('D1', 3, 'drive', now() - interval '11 days', 1, 'send_back', 'to_depot', 'bog', 'suspect'),
    ('D1', 4, 'drive', now(), 1, 'arrive', 'depot', null, 'suspect'),
    ('P1', 1, 'psu', now() - interval '311 days', 1, 'register', 'installed', 'akl', 'working'),
    ('P1', 2, 'psu', now() - interval '311 days', 1, 'pull', 'shelf', 'akl', 'suspect');
  insert into leg (serial, kind, site, family, began_at, ended_at) values
    ('D1', 'return_trip', 'bog', 'drive', now() - interval '311 days', now()),
    ('D1', 'repair', null, 'drive', now(), null),
    ('P1', 'return_trip', 'akl', 'psu', now() - interval '311 days', null)
  """

// That build had the migrations before "index_legs_by_end".
const older_builds_steps = 18

pub fn with_older_builds_data(scene: fn()) {
  steps = database.Migrations.steps[..older_builds_steps]
  with_server_on(steps, [timed_from_the_swap], scene)
}
