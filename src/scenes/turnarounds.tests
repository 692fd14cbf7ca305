// How trips and repairs are timed, and how long they count in the estimates.
import server/db { Db }
import server/scenarios { day }
import server/test_db
import /src/legs
import /src/main
import /src/names { Code }
import /src/plain { Move }
import ./support/reads { plan, risk, serials, turnarounds }
import ./support/requests { add_spare, admin, make, record_swap, record_test, report }
import ./support/setups {
  begin_leg, go_to_day, pass_days, ship_a_drive_to_akl, with_network, with_older_builds_data,
  with_twin_sites,
}

with main

// ## Timing each leg

fn typical_days(leg: legs.Leg, subject: Code) -> Int {
  measured = with db.Pool = db.new_pool(), Db = test_db.of_scene() {
    db.snapshot(tx => legs.measure(edit tx, [Code("akl"), Code("nan")], [Code("drive")]))
  }

  legs.typical_time(measured, leg, subject, quoted: day * 10) / day
}

test "a return is timed from when it's sent, and a repair until the unit passes its test" {
  with_network(() => {
    for serial in ["F1", "F2"] { _ = record_swap(admin(), "akl", serial) }
    pass_days(10)
    for serial in ["F1", "F2"] { _ = report(admin(), "/sites/akl/returns", serial) }
    pass_days(30)
    _ = report(admin(), "/depot/losses", "F2")
    _ = report(admin(), "/depot/arrivals", "F1")
    pass_days(12)
    _ = report(admin(), "/depot/repairs", "F1")
    pass_days(8)
    _ = record_test("F1", true)
    pass_days(50)

    expect typical_days(:return_trip, Code("akl")) == (10 + 30) / 2
    expect typical_days(:repair, Code("drive")) == (10 + 20) / 2
    expect typical_days(:return_trip, Code("nan")) == 10
  })
}

test "a faulty unit that's lost and turns up in a server still needs its repair, and is timed" {
  with_network(() => {
    add_spare("F1")
    _ = record_test("F1", false)
    _ = report(admin(), "/depot/losses", "F1")
    expect record_swap(admin(), "akl", "F1").text_at("failed.condition") == "faulty"
    _ = report(admin(), "/sites/akl/returns", "F1")
    pass_days(30)
    _ = report(admin(), "/depot/arrivals", "F1")

    expect record_test("F1", true).text_at("code") == "needs_repair"
    expect typical_days(:return_trip, Code("akl")) == (10 + 30) / 2
  })
}

test "a working part's return is timed too" {
  with_twin_sites(() => {
    add_spare("S1", site: "akl")
    _ = make(:send_back, "S1")
    go_to_day(41)
    expect turnarounds("akl") == [66.0, 66.0] and serials("is_overdue=true") == []
    go_to_day(43)
    for query in ["is_overdue=true", "is_overdue=true&site=akl"] { expect serials(query) == ["S1"] }
    for query in ["is_overdue=true&site=bog", "is_overdue=false"] { expect serials(query) == [] }
    _ = make(:reach_depot, "S1")
    expect turnarounds("akl") == [67.0, 67.0] and serials("is_overdue=true") == []
  })
}

// ## Slow and stray parts

test "a slow return counts before it arrives, even after a year" {
  with_network(() => {
    _ = record_swap(admin(), "akl", "F1")
    _ = report(admin(), "/sites/akl/returns", "F1")
    pass_days(90)
    expect typical_days(:return_trip, Code("akl")) == (10 + 90) / 2
    pass_days(280)
    expect typical_days(:return_trip, Code("akl")) == (10 + 370) / 2
  })
}

test "a shipment that never arrives counts until it's reported lost" {
  with_twin_sites(() => {
    ship_a_drive_to_akl("S1")
    for (number, days) in [(364, 227.5), (366, 228.5), (400, 245.5)] {
      go_to_day(number)
      expect turnarounds("akl") == [days, days]
    }

    expect risk("akl").on_the_way == 1
    _ = report(admin(), "/depot/losses", "S1")
    expect turnarounds("akl") == [56.0, 56.0] and risk("akl").on_the_way == 0
  })
}

test "a shipment that arrives late counts for a year from then" {
  with_twin_sites(() => {
    ship_a_drive_to_akl("S1")
    go_to_day(400)
    _ = report(admin(), "/sites/akl/arrivals", "S1")
    for (number, days) in [(400, 245.5), (764, 245.5), (766, 56.0)] {
      go_to_day(number)
      expect turnarounds("akl") == [days, days]
    }
  })
}

test "a repair that's left alone counts until the unit is scrapped" {
  with_twin_sites(() => {
    for move in [Move.fail_in_server, :send_back, :reach_depot] { _ = make(move, "F1", "bog") }
    go_to_day(27)
    expect serials("is_overdue=true") == []
    go_to_day(29)
    expect serials("is_overdue=true") == ["F1"]
    go_to_day(500)
    expect turnarounds("akl") == [299.0, 56.0]
    _ = make(:scrap, "F1")
    expect turnarounds("akl") == [56.0, 56.0] and serials("is_overdue=true") == []
  })
}

type LongWait = Int where 22 <= it <= 5000

test "any trip or repair counts for as long as it takes, and for 365 days more" (days: LongWait) {
  set_time_limit(5m)
  leg = each(plain.Leg.all)
  with_twin_sites(() => {
    quoted = begin_leg(leg, "D1")
    slowed = 56.0 + F64(days - quoted) / 2.0
    go_to_day(days)
    expect turnarounds("akl")[0] == slowed

    expect make(leg.ends_with, "D1").status() == 200
    _ = make(:lose, "D1")  // so that it's on no further leg
    go_to_day(days + 364)
    expect turnarounds("akl")[0] == slowed
    go_to_day(days + 366)
    expect turnarounds("akl")[0] == 56.0
  })
}

// ## Time on a shelf

test "a failed part that's left on a shelf earns its site no more spares" {
  with_twin_sites(() => {
    _ = record_swap(admin(), "bog", "P1", model: "ps-a")
    go_to_day(300)
    expect turnarounds("bog") == [56.0, 56.0] and serials("is_overdue=true") == ["P1"]
    for i in 0..6 { add_spare("S{i}") }
    expect plan().map(((_, site)) => site).sorted() == ["akl", "akl", "akl", "bog", "bog", "bog"]

    _ = make(:send_back, "P1", "bog")
    expect serials("is_overdue=true") == []
    go_to_day(311)
    _ = make(:reach_depot, "P1")
    expect turnarounds("bog") == [51.0, 51.0]
  })
}

test "time on a shelf doesn't count in what an older build recorded" {
  with_older_builds_data(() => {
    expect turnarounds("bog") == [51.0, 51.0] and turnarounds("akl") == [56.0, 56.0]
  })
}
