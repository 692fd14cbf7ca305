// Passing spares from one site to another.
import tasks
import /src/main
import ./support/reads { listed, outcome, risk, serials, turnarounds, whereabouts, worth_sending }
import ./support/requests {
  add_clerk, add_site, add_spare, add_technician, add_untested, admin, close_lane,
  leave_a_bay_empty, make, open_lane, put_back, put_drives, record_swap, report,
  return_with_no_fault, ship, stock_shelf, transfer,
}
import ./support/setups { go_to_day, with_equal_sites, with_neighbors, with_network }

with main

test "a site passes spares on while they do more good there, and the depot counts them" {
  with_neighbors(() => {
    stock_shelf("akl", 4)
    expect listed() == ["A1 akl to syd for 0.007", "A2 akl to syd for 0.039"]
    expect outcome(transfer("A1")) == "syd 0.521 to 0.169 for 0.007"
    expect outcome(transfer("A2")) == "syd 0.169 to 0.039 for 0.039"
    expect listed() == []
    expect outcome(transfer("A3")) == "not_needed" and whereabouts("A3") == "shelf working"
    expect risk("akl").on_shelf == 2 and risk("syd").on_the_way == 2

    for i in 0..3 { add_spare("D{i}") }
    expect List.filled_by(3, i => ship("D{i}").text_at("unit.site")) == ["mel", "mel", "akl"]
  })
}

test "a transfer has to be worth a courier, and needs a lane that goes its way" {
  with_neighbors(() => {
    stock_shelf("akl", 5)
    stock_shelf("syd", 2)
    expect outcome(transfer("A1")) == "not_needed"
    for serial in ["S1", "S2"] { expect outcome(transfer(serial, "syd")) == "not_needed" }
  })
}

test "an empty bay comes first, once there's a lane to it" {
  with_neighbors(() => {
    stock_shelf("akl", 4)
    leave_a_bay_empty("mel")
    expect outcome(transfer("A1")) == "syd 0.521 to 0.169 for 0.007"
    _ = open_lane("akl", "mel", 10)
    expect outcome(transfer("A2")) == "mel 1.000 to 0.521 for 0.039"
    expect outcome(transfer("A3")) == "mel 0.521 to 0.169 for 0.169"
    expect outcome(transfer("A4")) == "not_needed"
  })
}

test "a working part that doesn't fit its site goes for nothing, to one that it does fit" {
  with_neighbors(() => {
    _ = put_drives("mel", 240, ["hd-a", "hd-b"])
    leave_a_bay_empty("akl")
    add_spare("B1", "hd-b", "akl")
    add_untested("B2", "hd-b", "akl")
    expect outcome(transfer("B1")) == "not_needed"

    _ = open_lane("akl", "mel")
    expect outcome(transfer("B1")) == "mel 0.521 to 0.169 for 0.000"
    expect outcome(transfer("B2")) == "not_working"
    expect outcome(transfer("B1")) == "wrong_place"
    expect outcome(transfer("B1", "mel")) == "wrong_place"
    expect outcome(transfer("B2", "syd")) == "wrong_place"
    expect transfer("B3").text_at("code") == "unknown_unit"
  })
}

test "a site that doesn't use a family can send a part of it, but is never sent one" {
  with_neighbors(() => {
    add_site("bog")
    add_spare("B1", site: "bog")
    _ = open_lane("bog", "mel")
    expect outcome(transfer("B1", "bog")) == "mel 0.521 to 0.169 for 0.000"

    stock_shelf("syd", 4)
    _ = open_lane("syd", "bog")
    expect outcome(transfer("S1", "syd")) == "not_needed"
  })
}

test "a site keeps the spare that its empty bay is waiting for, whatever is on its way" {
  with_neighbors(() => {
    leave_a_bay_empty("akl", ["hd-a", "hd-b"])
    for i in 0..4 {
      add_spare("B{i}", "hd-b")
      expect ship("B{i}").text_at("unit.site") == "akl"
    }

    stock_shelf("akl", 1)
    expect outcome(transfer("A1")) == "needed_here" and listed() == []
    add_spare("A2", site: "akl")
    expect listed() == ["A1 akl to syd for 0.001"]
    expect outcome(transfer("A1")) == "syd 0.521 to 0.169 for 0.001"
  })
}

test "a transfer is refused for its place, its condition or an empty bay before it needs a lane" {
  with_equal_sites(["akl", "syd"], () => {
    add_untested("N1", "hd-b")
    add_untested("N2", "hd-b", "akl")
    leave_a_bay_empty("akl")
    add_spare("N4", site: "akl")
    expect ["N1", "N2", "N4"].map(serial => outcome(transfer(serial)))
      == ["wrong_place", "not_working", "needed_here"]
  })
}

test "a spare that an empty bay is waiting for can still be sent back to the depot" {
  with_neighbors(() => {
    leave_a_bay_empty("akl")
    stock_shelf("akl", 1)
    technician = add_technician("akl")
    expect outcome(transfer("A1", "akl", technician)) == "needed_here"
    expect report(technician, "/sites/akl/returns", "A1").status() == 200
    expect whereabouts("A1") == "to_depot working"
  })
}

test "a transfer outlasts its lane, counts in no turnaround, and arrives ready to use" {
  with_neighbors(() => {
    stock_shelf("akl", 4)
    sent = add_technician("akl").post("/sites/akl/transfers", `{"serial":"A1","note":"By air"}`)
    expect close_lane("akl", "syd").status() == 204 and outcome(transfer("A2")) == "not_needed"
    expect sent.text_at("unit.from_site") == "akl" and whereabouts("A1") == "to_site working"
    expect admin().get("/units/A1").body == sent.json_at("unit")

    go_to_day(5)
    expect serials("is_overdue=true") == []
    go_to_day(7)
    for query in ["is_overdue=true", "is_overdue=true&site=syd"] { expect serials(query) == ["A1"] }
    expect serials("is_overdue=true&site=akl") == []

    go_to_day(100)
    expect ["akl", "mel", "syd"].all(site => turnarounds(site) == [56.0])
    for site in ["akl", "mel"] {
      expect outcome(make(:reach_site, "A1", site)) == "wrong_place"
    }

    expect make(:reach_site, "A1", "syd").json_at("from_site") == "null"
    expect whereabouts("A1") == "shelf working"
    expect ["akl", "mel", "syd"].all(site => turnarounds(site) == [56.0])

    history = admin().get("/units/A1/history")
    expect history.text_at("items.1.action") == "transfer"
    expect history.text_at("items.1.site") == "syd" and history.text_at("items.1.note") == "By air"
    expect [0, 1, 2].map(i => history.json_at("items.{i}.from_site")) == ["null", `"akl"`, "null"]
    expect record_swap(admin(), "syd", "F1", "A1").status() == 200
  })
}

test "a transfer that's lost counts for neither site, and has to be tested again" {
  with_neighbors(() => {
    stock_shelf("akl", 4)
    _ = transfer("A1")
    expect make(:lose, "A1").json_at("from_site") == "null" and whereabouts("A1") == "lost untested"
    expect risk("akl").on_shelf == 3 and risk("syd").on_the_way == 0
  })
}

test "of two sites that send a neighbor its last worthwhile spare at once, one keeps its own" {
  with_neighbors(() => {
    _ = open_lane("mel", "syd")
    for (site, spares) in [("akl", 4), ("mel", 4), ("syd", 1)] { stock_shelf(site, spares) }
    (at_akl, at_mel) = (add_technician("akl"), add_technician("mel"))
    for outsider in [add_technician("syd"), add_clerk()] {
      expect transfer("A1", "akl", outsider).status() == 403
    }

    expect open_lane("akl", "mel", client: at_akl).status() == 403

    (first, second) = tasks.all(
      () => outcome(transfer("A1", "akl", at_akl)),
      () => outcome(transfer("M1", "mel", at_mel)),
    )
    expect [first, second].sorted() == ["not_needed", "syd 0.169 to 0.039 for 0.007"]
    expect risk("syd").on_the_way == 1
  })
}

test "a transfer and a shipment that are made at once count each other" {
  with_neighbors(() => {
    for (site, spares) in [("akl", 4), ("mel", 2), ("syd", 1)] { stock_shelf(site, spares) }
    add_spare("D1")
    (sent, shipped) =
      tasks.all(() => outcome(transfer("A1")), () => ship("D1").text_at("unit.site"))
    expect (sent, shipped) == ("not_needed", "syd")
      or (sent, shipped) == ("syd 0.169 to 0.039 for 0.007", "mel")
    expect risk("syd").on_the_way == 1
  })
}

test "a site that sends two spares at once still keeps one for its empty bay" {
  with_neighbors(() => {
    _ = put_drives("akl", 1, empty_bays: 1)
    stock_shelf("akl", 2)
    outcomes = tasks.map_index(2, i => outcome(transfer("A{i + 1}")))
    expect outcomes.sorted() == ["needed_here", "syd 0.521 to 0.169 for 0.003"]
  })
}

// ## What's worth sending

test "the list takes each spare from the site that will miss it least, and saves nothing" {
  with_neighbors(() => {
    _ = open_lane("mel", "syd")
    stock_shelf("akl", 4)
    stock_shelf("mel", 5)
    leave_a_bay_empty("syd")
    add_spare("D1")  // It counts for nothing while it's at the depot.
    before = admin().get("/families/drive/risk").body

    lines: List<Text> = [
      "M1 mel to syd for 0.001",
      "A1 akl to syd for 0.007",
      "M2 mel to syd for 0.007",
    ]
    expect listed() == lines and listed("?limit=2") == lines[..2]
    expect admin().get("/families/drive/risk").body == before

    reader = add_technician("syd")
    expect reader.get("/families/drive/transfers").text_at("items.0.model") == "hd-a"
    expect reader.get("/families/psu/transfers").json_at("items") == "[]"
    expect reader.get("/families/fan/transfers").status() == 404
    for limit in [0, 201] {
      expect reader.get("/families/drive/transfers?limit={limit}").status() == 400
    }
  })
}

test "a site that's sent a spare can then afford to pass on its own" {
  with_neighbors(() => {
    _ = open_lane("syd", "mel")
    stock_shelf("akl", 4)
    stock_shelf("syd", 1)
    expect outcome(transfer("S1", "syd")) == "not_needed"
    expect listed()
      == ["A1 akl to syd for 0.007", "S1 syd to mel for 0.169", "A2 akl to syd for 0.039"]
  })
}

test "the list has a flagged unit after those that cost as much, and no untested one" {
  with_network(() => {
    _ = put_drives("nan", 0)
    return_with_no_fault("F1")
    put_back("F1")
    return_with_no_fault("F1")
    _ = ship("F1")
    _ = make(:reach_site, "F1")
    add_spare("S1", site: "akl")
    add_untested("A1", site: "akl")

    _ = put_drives("akl", 100, [])
    _ = put_drives("nan", 200)
    _ = open_lane("akl", "nan")
    expect worth_sending().map(line => (line.serial, line.is_flagged))
      == [("S1", false), ("F1", true)]
  })
}
