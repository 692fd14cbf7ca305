// What an admin sets up: the sites, their lanes, the catalog and what's installed.
import server/scenarios { anonymous }
import server/test_db
import /src/main { with_server }
import ./support/requests { add_site, add_technician, admin, close_lane, open_lane, put_drives }
import ./support/setups { with_catalog, with_network }

with main

// ## Sites and lanes

test "a site has one row, however its code is spelled" {
  with_server(() => {
    details = `{"name":"Auckland","transit_days":21}`
    expect anonymous().put("/sites/akl", details).status() == 401
    expect admin().put("/sites/akl", details).text_at("code") == "akl"
    expect admin().put("/sites/AKL", details.replace("21", "30")).int_at("transit_days") == 30
    expect admin().put("/sites/akl", details.replace("21", "0")).status() == 400
    expect test_db.rows("select code from site").size == 1
  })
}

test "a lane goes one way, and can be changed, listed and closed" {
  with_server(() => {
    for site in ["akl", "mel", "syd"] { add_site(site) }
    expect open_lane("akl", "syd", 1).body == `{"site":"akl","to":"syd","transit_days":1}`
    expect open_lane("AKL", "Syd", 365).status() == 200 and open_lane("akl", "mel").status() == 200
    expect admin().get("/sites/syd/lanes").json_at("items") == "[]"

    first = add_technician("syd").get("/sites/akl/lanes?limit=1")
    expect first.json_at("items") == `[{"site":"akl","to":"mel","transit_days":3}]`
    expect admin().get("/sites/akl/lanes?after={first.text_at("next")}").json_at("items")
      == `[{"site":"akl","to":"syd","transit_days":365}]`

    expect open_lane("mel", "syd").status() == 200
    expect close_lane("syd", "akl").text_at("code") == "unknown_lane"
    expect close_lane("akl", "syd").status() == 204 and close_lane("akl", "syd").status() == 404
    expect admin().get("/sites/akl/lanes").json_at("items") == first.json_at("items")
    expect admin().get("/sites/mel/lanes").int_at("items.size") == 1
  })
}

test "a lane joins two sites that exist, and takes as many days as a site may" {
  with_network(() => {
    for (site, to, status) in [("akl", "AKL", 400), ("akl", "syd", 404), ("syd", "akl", 404)] {
      expect open_lane(site, to).status() == status and close_lane(site, to).status() == status
    }

    for days in [0, 366] { expect open_lane("akl", "nan", days).status() == 400 }
    expect admin().get("/sites/syd/lanes").status() == 404
    expect admin().get("/sites/akl/lanes").json_at("items") == "[]"
  })
}

// ## Families and models

test "a model can be renamed, but stays in its family" {
  with_catalog(() => {
    expect admin().put("/models/hd-a", `{"name":"New","family":"drive"}`).text_at("name") == "New"
    expect admin().put("/models/hd-a", `{"name":"New","family":"psu"}`).status() == 409
    expect admin().put("/models/fan-a", `{"name":"New","family":"fan"}`).status() == 404
    expect admin().get("/models").text_at("items.0.family") == "drive"
  })
}

test "a family's rated failures are above zero" {
  with_server(() => {
    family = `{"name":"Drives","annual_failure_percent":1.25,"repair_days":10}`
    expect admin().put("/families/drive", family.replace("1.25", "0")).status() == 400
    expect admin().put("/families/drive", family).status() == 200
    expect admin().get("/families").json_at("items.0.annual_failure_percent") == "1.25"
  })
}

// ## What's installed

test "a site lists the models that fit it, which have to be of the right family" {
  with_catalog(() => {
    add_site("akl")
    expect put_drives("akl", 40, ["hd-b", "HD-A", "hd-a"]).json_at("models") == `["hd-a","hd-b"]`
    expect put_drives("akl", 50, ["hd-b"]).status() == 200
    expect put_drives("akl", 60, ["hd-a", "ps-a"]).status() == 400
    expect put_drives("nan", 60).status() == 404

    listed = admin().get("/sites/akl/installed")
    expect listed.int_at("items.0.installed") == 50
      and listed.json_at("items.0.models") == `["hd-b"]`
  })
}

test "a new count keeps the empty bays, and can't be below them" {
  with_catalog(() => {
    add_site("akl")
    _ = admin().put("/sites/akl/installed/drive", `{"installed":9,"empty_bays":2,"models":[]}`)
    expect put_drives("akl", 2).int_at("empty_bays") == 2
    expect put_drives("akl", 1).text_at("code") == "too_many_empty"

    with_nulls = `{"installed":5,"models":[],"empty_bays":null,"since":null}`
    expect admin().put("/sites/akl/installed/drive", with_nulls).int_at("empty_bays") == 2
  })
}
