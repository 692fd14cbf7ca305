// Registering a unit, and what the depot records of it.
import tasks
import /src/main
import ./support/reads { whereabouts }
import ./support/requests {
  add_clerk, add_site, add_spare, add_technician, admin, put_back, put_drives, record_test, report,
  return_with_no_fault, ship,
}
import ./support/setups { with_catalog, with_network }

with main

test "the depot registers a unit, which is untested unless it says otherwise" {
  with_catalog(() => {
    add_site("akl")
    unit = `{"serial":"d1","model":"hd-a"}`
    expect add_technician("akl").post("/units", unit).status() == 403
    expect add_clerk().post("/units", unit).text_at("serial") == "D1"
    expect whereabouts("D1") == "depot untested"
    expect admin().get("/units/d1/history").int_at("items.0.account") == 3

    add_spare("D2", site: "akl")
    expect whereabouts("D2") == "shelf working"
    for filter in ["site=akl", "place=shelf", "condition=working&family=drive&model=hd-a"] {
      listed = admin().get("/units?{filter}")
      expect listed.int_at("items.size") == 1 and listed.text_at("items.0.serial") == "D2"
    }
  })
}

test "a null is_tested registers an untested unit, but a test has to say whether it was passed" {
  with_network(() => {
    unit = `{"serial":"N0","model":"hd-a","is_tested":null}`
    expect admin().post("/units", unit.replace("null", `"yes"`)).status() == 400
    expect admin().post("/units", unit).status() == 201
    expect whereabouts("N0") == "depot untested" and ship("N0").text_at("code") == "not_working"
    expect admin().post("/depot/tests", `{"serial":"N0","passed":null}`).status() == 400
  })
}

test "a serial number is registered once, even in two spellings at the same time" {
  with_catalog(() => {
    bodies = [`{"serial":"d1","model":"hd-a"}`, `{"serial":"D1","model":"ps-a"}`]
    statuses = tasks.map_index(2, i => admin().post("/units", bodies[i]).status())
    expect statuses.sorted() == [201, 409]
    expect admin().get("/units").int_at("items.size") == 1
  })
}

test "a faulty unit is repaired and tested, and its history says so" {
  with_catalog(() => {
    add_spare("D1")
    expect record_test("D1", false).text_at("condition") == "faulty"
    expect record_test("D1", true).text_at("code") == "needs_repair"
    repaired = add_clerk().post("/depot/repairs", `{"serial":"D1","note":"New board"}`)
    expect repaired.text_at("condition") == "repaired"
    expect record_test("D1", true).text_at("condition") == "working"
    expect record_test("D9", true).text_at("code") == "unknown_unit"

    history = admin().get("/units/D1/history")
    expect history.int_at("items.size") == 4
    expect history.text_at("items.2.action") == "repair"
    expect history.text_at("items.2.note") == "New board"
    expect history.json_at("items.0")
      .ends_with(`"action":"register","place":"depot","condition":"working","from_site":null}`)
  })
}

test "a lost unit can turn up, but a scrapped one can't" {
  with_catalog(() => {
    add_site("akl")
    add_spare("D1", site: "akl")
    expect report(admin(), "/depot/scrap", "D1").text_at("code") == "wrong_place"
    expect report(admin(), "/depot/losses", "D1").text_at("place") == "lost"
    expect report(admin(), "/depot/arrivals", "D1").status() == 200
    expect whereabouts("D1") == "depot untested"

    expect report(admin(), "/depot/scrap", "D1").text_at("place") == "scrapped"
    for path in ["/depot/arrivals", "/depot/repairs", "/depot/losses", "/depot/scrap"] {
      expect report(admin(), path, "D1").text_at("code") == "wrong_place"
    }

    expect admin().post("/units", `{"serial":"D1","model":"hd-a"}`).text_at("code")
      == "serial_taken"
  })
}

test "a unit that keeps coming back with no fault found is flagged" {
  with_network(() => {
    _ = put_drives("nan", 0)
    return_with_no_fault("F1")
    expect admin().get("/units?is_flagged=true").int_at("items.size") == 0
    put_back("F1")
    return_with_no_fault("F1")
    expect admin().get("/units/F1").int_at("no_fault_returns") == 2
    expect admin().get("/units?is_flagged=true").json_at("items.0.is_flagged") == "true"
    expect admin().get("/units?is_flagged=false").int_at("items.size") == 0
  })
}
