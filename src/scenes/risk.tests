// The risk reports, and the failure rates behind them.
import json
import tasks
import server/scenarios { day }
import /src/bases
import /src/main
import ./support/reads { is_near, risk }
import ./support/requests { add_spare, admin, put_drives, record_swap }
import ./support/setups { date_of_day, go_to_day, pass_days, with_network, with_twin_sites }

with main

test "with no history, the risk comes from the maker's rate and the quoted times" {
  with_network(() => {
    // 146 drives at 10% a year lose two in 20 + 10 + 20 days.
    _ = put_drives("nan", 146)
    for i in 0..3 { add_spare("S{i}", site: "nan") }
    expect risk("nan").expected_failures.to_fixed(2) == "2.00"
    expect risk("nan").expected_shortfall.to_fixed(2) == "0.22"

    // Days are written to one place, and chances to six.
    shown = admin().get("/sites/nan/risk")
    expect shown.json_at("items.0.turnaround_days") == "50.0"
    expect shown.json_at("items.0.chance_of_running_out") == "0.142877"

    _ = put_drives("akl", 1)
    listed = admin().get("/families/drive/risk")
    expect listed.text_at("items.0.site") == "nan" and listed.text_at("items.1.site") == "akl"
    expect admin().get("/families/psu/risk").int_at("items.size") == 0
    expect admin().get("/families/fan/risk").status() == 404
    expect admin().get("/sites/nowhere/risk").status() == 404
  })
}

test "an untested, failed or incompatible part isn't a spare" {
  with_network(() => {
    _ = admin().post("/units", `{"serial":"UNTESTED","model":"hd-a","site":"akl"}`)
    _ = record_swap(admin(), "akl", "FAILED")
    add_spare("MISFIT", "hd-b", "akl")
    add_spare("PSU", "ps-a", "akl")
    add_spare("ELSEWHERE", site: "nan")
    expect risk("akl").on_shelf == 0 and risk("akl").empty_bays == 1
    expect admin().get("/sites/akl/risk").json_at("items.0.chance_of_running_out") == "1.000000"

    _ = put_drives("akl", 100, ["hd-b"])
    _ = put_drives("nan", 100, ["hd-b"])
    expect risk("akl").on_shelf == 1 and risk("nan").on_shelf == 0
  })
}

test "failures are set against the parts that were running then, for a year" {
  with_network(() => {
    pass_days(73)
    _ = put_drives("akl", 200)
    for i in 0..9 { _ = record_swap(admin(), "akl", "F{i}") }
    pass_days(73)

    // Akl has had 9 failures in 60 part-years, and nan none in 40. So akl's rate is
    // (3 + 9) / (30 + 40 + 60), and nan's is 3 / (3 / ((3 + 9) / (30 + 60)) + 40).
    expect risk("akl").annual_failure_percent.to_fixed(2) == "9.23"
    expect risk("nan").annual_failure_percent.to_fixed(2) == "4.80"

    // In the last year there have been none in 200 + 100 part-years.
    pass_days(300)
    expect risk("akl").annual_failure_percent.to_fixed(2) == "0.91"
  })
}

// ## Putting a count right

// Returns the drives' failure rate at akl, and at bog.
fn drive_rates() -> List<Text> {
  ["akl", "bog"].map(site => risk(site).annual_failure_percent.to_fixed(3))
}

test "a mistyped count can be put right, as far back as the site's first" {
  with_twin_sites(() => {
    _ = put_drives("akl", 24_000)
    go_to_day(7)
    _ = put_drives("akl", 240)
    expect drive_rates() == ["0.488", "0.488"]

    for since in ["{date_of_day(0)}", "2000-01-01", "0000-01-01"] {
      expect put_drives("akl", 240, since: since).status() == 200
      expect drive_rates() == ["1.884", "1.884"]
    }
  })
}

test "a count can be backdated, but only to a real day that has begun" {
  with_twin_sites(() => {
    go_to_day(100)
    expect put_drives("akl", 480, since: "{date_of_day(50)}").int_at("installed") == 480
    expect drive_rates() == ["0.954", "0.954"]

    scenarios.move_clock(day - 1m)  // It's nearly tomorrow.
    before = drive_rates()
    tomorrow = json.quote("{date_of_day(101)}")
    for since in [
      tomorrow[..],
      `"9999-12-31"`,
      `"2027-02-30"`,
      `"last week"`,
      `"2027-03-02T00:00:00Z"`,
      `""`,
      "20000",
      "true",
    ] {
      body = `{"installed":9000,"models":[],"empty_bays":1,"since":` + since + "}"
      refused = admin().put("/sites/akl/installed/drive", body)
      expect refused.status() == 400 and refused.text_at("field") == "since"
    }

    expect drive_rates() == before
    expect admin().get("/sites/akl/installed").json_at("items.0")
      == `{"site":"akl","family":"drive","installed":480,"empty_bays":0,"models":["hd-a"]}`
    expect put_drives("akl", 9000, since: "{date_of_day(100)}").status() == 200
  })
}

test "of two corrections that are made at once, one stands for the whole stretch" {
  with_twin_sites(() => {
    go_to_day(100)
    statuses = tasks.map_index(2, i => {
      put_drives("akl", [480, 120][i], since: "{date_of_day(50)}").status()
    })

    expect statuses == [200, 200]
    rate = if risk("akl").installed == 480 { "0.954" } else { "1.132" }
    expect drive_rates() == [rate, rate]
  })
}

type ShortWait = Int where 0 <= it <= 150
data Typo { installed: bases.Bays, is_backdated: Bool, left_for_days: ShortWait }
type Typos = List<Typo> where it.size <= 5

// The power supplies are never mistyped, and are otherwise just like the drives.
test "counts that have been replaced leave no trace in any failure rate" (
  first_day: ShortWait,
  typos: Typos,
) {
  set_time_limit(5m)
  with_twin_sites(() => {
    go_to_day(first_day)
    since = "{date_of_day(first_day)}"
    for typo in typos {
      reply = if typo.is_backdated {
        put_drives("akl", typo.installed, since: since)
      } else {
        put_drives("akl", typo.installed)
      }

      expect reply.status() == 200
      scenarios.move_clock(day * typo.left_for_days)
    }

    expect put_drives("akl", 240, since: since).status() == 200
    for site in ["akl", "bog"] {
      expect is_near(risk(site).annual_failure_percent, risk(site, "psu").annual_failure_percent)
    }
  })
}
