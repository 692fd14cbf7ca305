// Which units are listed as overdue.
import server/scenarios { day }
import /src/main
import /src/plain { Move }
import ./support/reads { risk, serials, turnarounds, whereabouts }
import ./support/requests {
  add_model, add_site, add_spare, add_untested, admin, close_lane, correct, make, open_lane,
  put_drives, put_family, stock_shelf, transfer,
}
import ./support/setups {
  begin_leg, go_to_day, with_equal_sites, with_neighbors, with_older_builds_data, with_twin_sites,
}

with main

// Moves on to that day, and returns the units that are overdue then.
fn overdue_on(number: Int) -> List<Text> {
  go_to_day(number)
  serials("is_overdue=true")
}

// ## Trips and repairs

test "a trip or repair is overdue from twice its quoted days, until it ends" {
  leg = each(plain.Leg.all)
  end = each(leg.ends_with, :lose)
  with_twin_sites(() => {
    quoted = begin_leg(leg, "D1")
    scenarios.move_clock(day * 2 * quoted - 1m)
    expect serials("is_overdue=true") == [] and serials("is_overdue=false") == ["D1"]
    scenarios.move_clock(2m)
    expect serials("is_overdue=true") == ["D1"] and serials("is_overdue=false") == []
    expect make(end, "D1").status() == 200
    expect serials("is_overdue=true") == [] and serials("is_overdue=false") == ["D1"]
  })
}

test "a backlog that's registered as untested is no failure, and its repair is timed from a test" {
  with_equal_sites(["akl", "syd"], () => {
    for serial in ["B1", "B2"] { add_untested(serial, site: "akl") }
    for site in ["akl", "syd"] {
      expect risk(site).annual_failure_percent.to_fixed(2) == "2.00"
      expect risk(site).on_shelf == 0 and risk(site).on_the_way == 0 and risk(site).empty_bays == 0
    }

    for serial in ["B1", "B2"] {
      for move in [Move.send_back, :reach_depot] { expect make(move, serial).status() == 200 }
    }

    expect make(:pass, "B1").int_at("no_fault_returns") == 0
    expect whereabouts("B1") == "depot working" and overdue_on(100) == []
    expect make(:flunk, "B2").status() == 200
    expect overdue_on(127) == [] and overdue_on(129) == ["B2"]
    expect put_family("drive", percent: 2, repair_days: 15).status() == 200
    expect overdue_on(129) == [] and overdue_on(131) == ["B2"]
  })
}

test "overdue units are filtered and paged like any others" {
  with_twin_sites(() => {
    for i in 0..6 {
      add_spare("S{i}", site: if i == 5 { "bog" } else { "akl" })
    }

    for i in [0, 2, 4] { _ = make(:send_back, "S{i}") }
    _ = make(:send_back, "S5", "bog")
    add_site("bog", transit_days: 30)
    go_to_day(43)

    first = admin().get("/units?is_overdue=true&limit=2")
    expect serials("is_overdue=true&limit=2") == ["S0", "S2"]
    expect serials("is_overdue=true&limit=2&after={first.text_at("next")}") == ["S4"]
    expect serials("is_overdue=false&place=to_depot") == ["S5"]
    expect serials("is_overdue=true&family=psu") == []
    expect admin().get("/units?is_overdue=soon").status() == 400
  })
}

// ## Transfers

test "a transfer is overdue from twice the days that its lane had when it was sent, until it ends" {
  end = each(Move.reach_site, :lose)
  with_neighbors(() => {
    stock_shelf("akl", 4)
    _ = open_lane("syd", "akl", 9)
    _ = transfer("A1")
    _ = open_lane("akl", "syd", each(1, 30))
    scenarios.move_clock(day * 6 - 1m)
    expect serials("is_overdue=true") == [] and serials("is_overdue=false&site=syd") == ["A1"]
    scenarios.move_clock(2m)
    expect serials("is_overdue=true") == ["A1"] and serials("is_overdue=false&site=syd") == []
    expect make(end, "A1", "syd").status() == 200 and serials("is_overdue=true") == []
  })
}

test "a unit that's transferred again is overdue by its latest transfer" {
  with_neighbors(() => {
    stock_shelf("akl", 4)
    _ = transfer("A1")
    go_to_day(10)
    _ = make(:reach_site, "A1", "syd")
    _ = put_drives("syd", 0)
    _ = open_lane("syd", "mel", 5)
    expect transfer("A1", "syd").text_at("unit.site") == "mel"
    scenarios.move_clock(day * 10 - 1m)
    expect serials("is_overdue=true") == []
    scenarios.move_clock(2m)
    expect serials("is_overdue=true") == ["A1"]
  })
}

test "a transfer that's corrected on its way keeps its sender, and is overdue just as soon" {
  with_neighbors(() => {
    stock_shelf("akl", 4)
    _ = transfer("A1")
    _ = each(close_lane("akl", "syd"), open_lane("akl", "syd", 1), open_lane("akl", "syd", 30))
    scenarios.move_clock(day * 5)
    expect correct("A1", "hd-b").text_at("from_site") == "akl" and risk("syd").on_the_way == 0
    expect correct("A1", "hd-a").text_at("from_site") == "akl" and risk("syd").on_the_way == 1
    scenarios.move_clock(day - 1m)
    expect serials("is_overdue=true") == []
    scenarios.move_clock(2m)
    expect serials("is_overdue=true") == ["A1"]
    expect correct("A1", "hd-b").status() == 200 and serials("is_overdue=true") == ["A1"]
    expect make(:reach_site, "A1", "syd").status() == 200 and serials("is_overdue=true") == []
  })
}

// ## Shelves

test "a failed part that's left on a shelf is overdue, until it's sent back" {
  with_twin_sites(() => {
    _ = make(:fail_in_server, "F1")
    expect overdue_on(41) == [] and overdue_on(43) == ["F1"]
    for filter in ["site=akl", "place=shelf"] {
      expect serials("is_overdue=true&{filter}") == ["F1"]
    }

    for query in ["is_overdue=true&site=bog", "is_overdue=false"] { expect serials(query) == [] }
    for site in ["akl", "bog"] { expect turnarounds(site) == [56.0, 56.0] }

    _ = make(:send_back, "F1")
    expect overdue_on(43) == [] and overdue_on(84) == [] and overdue_on(86) == ["F1"]
  })
}

test "an untested part on a shelf is overdue by today's transit days, even if it's corrected" {
  with_twin_sites(() => {
    add_spare("W1", site: "akl")
    add_untested("U1", site: "akl")
    add_untested("D1")
    go_to_day(30)
    expect correct("U1", "hd-b").status() == 200
    expect overdue_on(43) == ["U1"]
    add_site("akl", transit_days: 30)
    expect overdue_on(43) == [] and overdue_on(61) == ["U1"]
  })
}

test "time on a shelf is counted from when the part was last put there" {
  with_twin_sites(() => {
    add_spare("S1", site: "akl")
    _ = put_drives("akl", 240, empty_bays: 1)
    expect make(:install, "S1").status() == 200
    go_to_day(100)
    _ = make(:fail_in_server, "S1")
    expect overdue_on(141) == [] and overdue_on(143) == ["S1"]
    _ = make(:lose, "S1")
    expect overdue_on(143) == [] and overdue_on(150) == []
    _ = make(:reach_site, "S1", "bog")
    expect overdue_on(191) == [] and overdue_on(193) == ["S1"]
    expect serials("is_overdue=true&site=bog") == ["S1"]
  })
}

test "a failed part that an older build left on a shelf is overdue, even if it's corrected" {
  with_older_builds_data(() => {
    expect serials("is_overdue=true") == ["P1"]
    add_model("ps-b", "psu")
    expect correct("P1", "ps-b").status() == 200 and serials("is_overdue=true") == ["P1"]
  })
}
