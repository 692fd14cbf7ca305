// A scene runs the real server beside its own database, on a simulated network and clock. The rest
// of them are in scenes/, by subject.
import sql
import tasks
import server/db { Schema }
import server/scenarios { anonymous, wait }
import server/test_db
import ./scenes/support/requests { add_site, admin, open_lane }

with main

// The database starts with those migrations and rows, and the server runs the rest of its
// migrations.
pub fn with_server_on(migrations: [db.Step], inserts: [Sql], scene: fn()) {
  test_db.run(main, migrations, inserts: inserts, scene)
}

pub fn with_server(scene: fn()) { with_server_on(database.Migrations.steps, [], scene) }

// ## Health

fn health() -> Int { anonymous().get("/healthz").status() }

test "the health check fails while the database can't be reached, and passes once it can" {
  with_server(() => {
    expect health() == 200
    scenarios.set_peer("sql", :down)
    expect scenarios.becomes_true(10s, () => health() == 503)
    scenarios.set_peer("sql", :ok)
    expect scenarios.becomes_true(
      10s,
      () => health() == 200 and admin().get("/sites").status() == 200,
    )
  })
}

// When it's `silent`, nothing answers, and the connections that were open never work again.
type Cut = refused | dropped | stalled | silent
type OutageSeconds = Int where 0 <= it <= 45
type Crowd = Int where 0 <= it <= 20

test "however the database is cut off, the health check says so within 10 s, and of its return" (
  seconds: OutageSeconds,
  before: Crowd,
  during: Crowd,
) {
  set_time_limit(5m)
  cut = each(Cut.all)
  with_server(() => {
    // These leave connections open.
    _ = tasks.map_index(before + 1, i => add_site("s{i}"))
    expect health() == 200

    if cut == :silent { scenarios.silence_connections("sql") }
    scenarios.set_peer("sql", match cut {
      :refused => :down
      :dropped => :drop
      :stalled | :silent => :stall
    })

    _ = tasks.all(
      () => tasks.map_index(during, i => {
        if i % 2 == 0 { admin().get("/sites") } else { open_lane("s0", "s{i}") }
      }),
      () => {
        outage = Duration.from_seconds(seconds)
        if outage < 10s { wait(outage) } else { expect_health(503, outage) }
        scenarios.set_peer("sql", :ok)
        expect_health(200, 15s)
      },
    )
  })
}

// Keeps asking for that long, as a load balancer does. The status has to come within 10 s. From
// then on it has to stay, and to be what a technician would get.
fn expect_health(status: Int, time: Duration) {
  began = Clock.monotonic()
  expect scenarios.becomes_true(10s, () => health() == status) and Clock.monotonic() - began <= 10s
  while Clock.monotonic() - began < time {
    if Clock.monotonic() - began < 10s {
      _ = health()
    } else {
      expect health() == status and (admin().get("/sites").status() == 200) == (status == 200)
    }

    wait(1s)
  }
}
