// A write is saved once, whatever fails and however often it's sent. every_route.tests also repeats
// each route's write with its key.
import tasks
import server/scenarios { Reply, TestClient, wait }
import server/test_db
import /src/main
import ./support/reads { actions, empty_bays, model_of, outcome, risk }
import ./support/requests {
  add_clerk, add_spare, add_technician, admin, correct, make, open_lane, put_drives, record_swap,
  report, ship, transfer,
}
import ./support/setups { with_equal_sites, with_network }

with main

// All that a swap, an install, a return, a transfer or a correction writes.
data Written { units: List<Text>, empty_bays: Int, entries: Int, failures: Int, open_legs: Int }

fn written() -> Written {
  units = admin().get("/units")
  Written {
    units: List.filled_by(units.int_at("items.size"), i => {
      ["serial", "place", "condition"].map(field => units.text_at("items.{i}.{field}")).join(" ")
    }),
    empty_bays: empty_bays("akl"),
    entries: test_db.rows("select 1 from event").size,
    failures: test_db.rows("select 1 from event where action = 'pull'").size,
    open_legs: test_db.rows("select 1 from leg where ended_at is null").size,
  }
}

// Has `by`, or else a technician, send a request while anything may fail, and then send it again.
fn expect_saved_once(after: Written, by: TestClient? = none, send: fn(TestClient) -> Reply) {
  client = (by else add_technician("akl")).with_header("idempotency-key", "k")
  before = written()
  first = simulate(() => send(client))
  was_told = first.end is :status(200)

  // A write goes on after its client is cut off, for up to 30 s, and `written` takes several reads.
  if not was_told { wait(31s) }
  saved = written()
  expect saved == after or (saved == before and not was_told)

  again = send(client)
  expect again.status() == 200 and written() == after
  if was_told { expect again.body == first.body }
}

test "whatever fails, a swap with a spare is saved once, whole or not at all" {
  set_time_limit(5m)
  with_network(() => {
    add_spare("S1", site: "akl")
    after = Written {
      units: ["F1 shelf suspect", "S1 installed working"],
      empty_bays: 0,
      entries: 4,
      failures: 1,
      open_legs: 0,
    }

    expect_saved_once(after, technician => record_swap(technician, "akl", "F1", "S1"))
  })
}

test "whatever fails, a swap with no spare empties one bay, and counts as one failure" {
  set_time_limit(5m)
  with_network(() => {
    after = Written {
      units: ["F1 shelf suspect"],
      empty_bays: 1,
      entries: 2,
      failures: 1,
      open_legs: 0,
    }

    expect_saved_once(after, technician => record_swap(technician, "akl", "F1"))
  })
}

test "whatever fails, an install fills one bay with one spare, or does neither" {
  set_time_limit(5m)
  with_network(() => {
    add_spare("S1", site: "akl")
    for serial in ["F1", "F2"] { _ = record_swap(admin(), "akl", serial) }
    after = Written {
      units: ["F1 shelf suspect", "F2 shelf suspect", "S1 installed working"],
      empty_bays: 1,
      entries: 6,
      failures: 2,
      open_legs: 0,
    }

    expect_saved_once(after, technician => report(technician, "/sites/akl/installs", "S1"))
  })
}

test "whatever fails, a return is saved once, along with the start of its trip" {
  set_time_limit(5m)
  with_network(() => {
    _ = record_swap(admin(), "akl", "F1")
    after = Written {
      units: ["F1 to_depot suspect"],
      empty_bays: 1,
      entries: 3,
      failures: 1,
      open_legs: 1,
    }

    expect_saved_once(after, technician => report(technician, "/sites/akl/returns", "F1"))
  })
}

test "a clerk whose reply is lost can ask again, and is told the same site" {
  set_time_limit(5m)
  with_network(() => {
    add_spare("S1")
    clerk = add_clerk().with_header("idempotency-key", "k")
    _ = simulate(() => ship("S1", clerk))
    expect ship("S1", clerk).text_at("unit.site") == "akl"
    expect risk("akl").on_the_way == 1 and risk("nan").on_the_way == 0
  })
}

test "whatever fails, a transfer is saved once, and a retry is told the same site" {
  set_time_limit(5m)
  with_network(() => {
    _ = put_drives("akl", 0)
    _ = open_lane("akl", "nan")
    add_spare("S1", site: "akl")
    after = Written {
      units: ["S1 to_site working"],
      empty_bays: 0,
      entries: 2,
      failures: 0,
      open_legs: 0,
    }

    expect_saved_once(after, technician => transfer("S1", "akl", technician))
    expect risk("nan").on_the_way == 1
  })
}

test "whatever fails, a correction is saved once, along with its entry" {
  set_time_limit(5m)
  with_network(() => {
    add_spare("S1")
    after = Written { ..written(), entries: 2 }
    expect_saved_once(after, by: add_clerk(), clerk => correct("S1", "hd-b", clerk))
    expect model_of("S1") == "hd-b"
  })
}

test "a swap that's sent three times at once is saved once, with a key or without" {
  with_network(() => {
    has_key = each(true, false)
    client = if has_key { admin().with_header("idempotency-key", "k") } else { admin() }
    statuses = tasks.map_index(3, _ => record_swap(client, "akl", "F1").status())
    expect statuses.sorted() == if has_key { [200, 200, 200] } else { [200, 409, 409] }
    expect written() == Written {
      units: ["F1 shelf suspect"],
      empty_bays: 1,
      entries: 2,
      failures: 1,
      open_legs: 0,
    }
  })
}

test "a key belongs to one account and one request, and a refusal doesn't use it up" {
  with_equal_sites(["akl", "syd"], () => {
    (first, second) = (add_clerk(), add_clerk())
    unit = `{"serial":"K1","model":"hd-a"}`
    with_key = first.with_header("idempotency-key", "k")
    expect with_key.post("/units", unit).status() == 201
    reused = with_key.post("/units", unit.replace("K1", "K2"))
    expect outcome(reused) == "key_reused" and admin().get("/units/K2").status() == 404
    others = second.with_header("idempotency-key", "k")
    expect others.post("/units", unit.replace("K1", "K2")).status() == 201

    shipper = first.with_header("idempotency-key", "k2")
    expect outcome(ship("K1", shipper)) == "not_working"
    _ = make(:pass, "K1")
    (shipped, again) = (ship("K1", shipper), ship("K1", shipper))
    expect shipped.status() == 200 and again.status() == 200 and again.body == shipped.body
    expect actions("K1") == ["register", "pass_test", "ship"]
  })
}
