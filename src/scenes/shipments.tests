// Where the depot's working parts go.
import tasks
import /src/main
import ./support/reads { outcome, plan, risk, whereabouts }
import ./support/requests {
  add_spare, add_untested, admin, put_back, put_drives, record_swap, record_test, report,
  return_with_no_fault, ship,
}
import ./support/setups { pass_days, with_equal_sites, with_network }

with main

test "a repaired part goes to the site that needs it most, once it's tested" {
  with_network(() => {
    _ = record_swap(admin(), "nan", "F1")
    _ = report(admin(), "/sites/nan/returns", "F1")
    expect ship("F1").text_at("code") == "wrong_place"
    _ = report(admin(), "/depot/arrivals", "F1")
    _ = report(admin(), "/depot/repairs", "F1")
    expect ship("F1").text_at("code") == "not_working"
    _ = record_test("F1", true)

    shipment = ship("F1")
    expect shipment.text_at("unit.site") == "nan"
    expect shipment.json_at("effect.chance_before") == "1.000000"
    expect shipment.json_at("effect.chance_after") == risk("nan").chance_of_running_out.to_fixed(6)
    expect ship("F1").text_at("code") == "wrong_place"
    expect report(admin(), "/sites/akl/arrivals", "F1").text_at("code") == "wrong_place"
    expect report(admin(), "/sites/nan/arrivals", "F1").status() == 200
    expect risk("nan").on_shelf == 1 and risk("nan").on_the_way == 0
  })
}

test "a part only goes where it fits, and stays if no site needs it" {
  with_network(() => {
    _ = put_drives("nan", 1, ["hd-b"])
    for serial in ["B1", "B2"] { add_spare(serial, "hd-b") }
    add_spare("P1", "ps-a")
    expect ship("B1").text_at("unit.site") == "nan"
    expect ship("P1").text_at("code") == "not_needed"

    _ = put_drives("nan", 0, ["hd-b"])
    expect ship("B2").text_at("code") == "not_needed" and whereabouts("B2") == "depot working"
  })
}

test "a shipment is refused for its place or its condition before its need" {
  with_equal_sites(["akl", "syd"], () => {
    add_untested("N1", "hd-b")
    add_untested("N2", "hd-b", "akl")
    add_spare("N3", "hd-b")
    expect ["N1", "N2", "N3"].map(serial => outcome(ship(serial)))
      == ["not_working", "wrong_place", "not_needed"]
  })
}

test "a part on its way is counted, until it's reported lost" {
  with_network(() => {
    for serial in ["S1", "S2", "S3"] { add_spare(serial) }
    expect ship("S1").text_at("unit.site") == "akl"
    expect ship("S2").text_at("unit.site") == "nan"
    _ = report(admin(), "/depot/losses", "S2")
    expect ship("S3").text_at("unit.site") == "nan"
  })
}

test "a site whose deliveries are slow is given more" {
  with_network(() => {
    for serial in ["S1", "S2", "S3"] { add_spare(serial) }
    for serial in ["S1", "S2"] { _ = ship(serial) }
    pass_days(10)
    _ = report(admin(), "/sites/akl/arrivals", "S1")
    pass_days(50)
    _ = report(admin(), "/sites/nan/arrivals", "S2")
    expect risk("akl").turnaround_days == 45.0 and risk("nan").turnaround_days == 70.0
    expect ship("S3").text_at("unit.site") == "nan"
  })
}

test "parts that are shipped at once are each counted before the next is placed" {
  with_network(() => {
    for i in 0..4 { add_spare("S{i}") }
    chosen = tasks.map_index(4, i => ship("S{i}").text_at("unit.site"))
    expect chosen.sorted() == ["akl", "akl", "nan", "nan"]
  })
}

test "a part that two people ship at once goes to one site" {
  with_network(() => {
    add_spare("S1")
    expect tasks.map_index(2, _ => ship("S1").status()).sorted() == [200, 409]
    expect admin().get("/units/S1/history").int_at("items.size") == 2
  })
}

// ## The plan

test "the plan saves a part that fits anywhere for the site that has no other, and comes true" {
  with_network(() => {
    _ = put_drives("akl", 110, ["hd-a", "hd-b"])
    _ = admin().post("/units", `{"serial":"UNTESTED","model":"hd-a"}`)
    add_spare("A1")
    add_spare("B1", "hd-b")
    expect plan() == [("B1", "akl"), ("A1", "nan")]
    expect plan("?limit=1") == [("B1", "akl")]

    for (serial, site) in plan() { expect ship(serial).text_at("unit.site") == site }
    expect plan().is_empty()
  })
}

test "the plan has flagged units last, and leaves out those that no site needs" {
  with_network(() => {
    _ = put_drives("nan", 0, ["hd-b"])
    return_with_no_fault("F1")
    put_back("F1")
    return_with_no_fault("F1")
    add_spare("S1")
    for serial in ["B1", "B2"] { add_spare(serial, "hd-b") }
    expect plan() == [("S1", "akl"), ("F1", "akl")]
  })
}
