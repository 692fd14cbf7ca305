// What a site's technicians record.
import tasks
import /src/main
import ./support/reads { empty_bays, whereabouts }
import ./support/requests {
  add_clerk, add_spare, add_technician, admin, make, put_drives, record_swap, report,
}
import ./support/setups { with_equal_sites, with_network }

with main

test "a swap installs the spare, and the failed unit goes back to the depot" {
  with_network(() => {
    add_spare("S1", site: "akl")
    technician = add_technician("akl")
    swapped = record_swap(technician, "akl", "F1", "S1")
    expect swapped.text_at("replacement.place") == "installed" and empty_bays("akl") == 0
    expect whereabouts("F1") == "shelf suspect"
    expect report(admin(), "/depot/arrivals", "F1").text_at("code") == "wrong_place"
    expect report(technician, "/sites/akl/returns", "F1").text_at("place") == "to_depot"
    expect report(admin(), "/depot/arrivals", "F1").status() == 200
    expect whereabouts("F1") == "depot suspect"
  })
}

test "a swap with anything but one of the site's spares saves nothing" {
  with_network(() => {
    _ = admin().put("/sites/akl/installed/psu", `{"installed":4,"models":["ps-a"]}`)
    _ = admin().post("/units", `{"serial":"UNTESTED","model":"hd-a","site":"akl"}`)
    add_spare("MISFIT", "hd-b", "akl")
    add_spare("PSU", "ps-a", "akl")
    add_spare("ELSEWHERE", site: "nan")
    for (replacement, code) in [
      ("UNTESTED", "not_working"),
      ("MISFIT", "incompatible"),
      ("PSU", "incompatible"),
      ("ELSEWHERE", "wrong_place"),
      ("UNHEARD-OF", "unknown_unit"),
      ("F1", "not_working"),
    ] {
      expect record_swap(admin(), "akl", "F1", replacement).text_at("code") == code
    }

    expect admin().get("/units/F1").status() == 404
  })
}

test "the failed unit has to be one that could be installed there" {
  with_network(() => {
    add_spare("S1", site: "akl")
    add_spare("S2", "hd-b")
    expect record_swap(admin(), "akl", "S1").text_at("code") == "wrong_place"
    expect record_swap(admin(), "akl", "S2").text_at("code") == "other_model"
    expect admin().post("/sites/akl/swaps", `{"failed":"F1"}`).text_at("field") == "failed_model"
    psu = `{"failed":"F1","failed_model":"ps-a"}`
    expect admin().post("/sites/akl/swaps", psu).text_at("code") == "none_installed"
  })
}

test "a failure with no spare leaves a bay empty, until a spare is installed" {
  with_network(() => {
    _ = put_drives("akl", 1)
    expect record_swap(admin(), "akl", "F1").status() == 200 and empty_bays("akl") == 1
    expect record_swap(admin(), "akl", "F2").text_at("code") == "none_installed"
    expect empty_bays("nan") == 0

    for serial in ["S1", "S2"] { add_spare(serial, site: "akl") }
    expect report(admin(), "/sites/akl/installs", "S1").status() == 200 and empty_bays("akl") == 0
    expect report(admin(), "/sites/akl/installs", "S2").text_at("code") == "no_empty_bay"
    expect whereabouts("S2") == "shelf working"
  })
}

test "losing an installed unit leaves its bay filled, and it may be pulled at another site" {
  with_equal_sites(["akl", "syd"], () => {
    add_spare("S1", site: "akl")
    expect record_swap(admin(), "akl", "F1", "S1").status() == 200
    expect make(:lose, "S1").status() == 200 and empty_bays("akl") == 0
    expect record_swap(admin(), "syd", "S1").text_at("failed.site") == "syd"
    expect whereabouts("S1") == "shelf suspect"
      and empty_bays("syd") == 1
      and empty_bays("akl") == 0
  })
}

test "a technician records only what happens at their own site" {
  with_network(() => {
    add_spare("S1", site: "akl")
    (outsider, clerk) = (add_technician("nan"), add_clerk())
    for route in ["swaps", "installs", "returns", "arrivals", "transfers"] {
      expect report(outsider, "/sites/akl/{route}", "S1").status() == 403
      expect report(clerk, "/sites/akl/{route}", "S1").status() == 403
    }

    expect report(outsider, "/sites/nan/returns", "S1").text_at("code") == "wrong_place"
    expect report(outsider, "/depot/losses", "S1").status() == 403
    expect report(admin(), "/sites/nowhere/returns", "S1").status() == 404
  })
}

test "when two swaps take the same spare at once, only one gets it" {
  with_network(() => {
    add_spare("S1", site: "akl")
    statuses = tasks.map_index(2, i => record_swap(admin(), "akl", "F{i}", "S1").status())
    expect statuses.sorted() == [200, 409]
    expect admin().get("/units?condition=suspect").int_at("items.size") == 1
  })
}

test "when two spares are put in the last empty bay at once, one stays on the shelf" {
  with_network(() => {
    _ = record_swap(admin(), "akl", "F1")
    for i in 0..2 { add_spare("S{i}", site: "akl") }
    statuses = tasks.map_index(2, i => report(admin(), "/sites/akl/installs", "S{i}").status())
    expect statuses.sorted() == [200, 409] and empty_bays("akl") == 0
    expect [whereabouts("S0"), whereabouts("S1")].sorted() == ["installed working", "shelf working"]
  })
}
