// Correcting a unit's model.
import tasks
import server/scenarios { day, wait }
import server/test_db
import /src/main
import /src/plain { Move }
import ./support/reads {
  actions, empty_bays, is_near, listed, model_of, outcome, plan, risk, risks, serials, whereabouts,
}
import ./support/requests {
  add_clerk, add_model, add_spare, add_technician, admin, correct, make, open_lane, record_swap,
  record_test, report, ship, transfer,
}
import ./support/setups { go_to_day, with_a_model_each, with_catalog, with_older_builds_data }

with main

test "a corrected unit is listed, planned and shipped as its new model, and its history says so" {
  with_a_model_each(() => {
    add_spare("X1")
    expect plan() == [("X1", "akl")]
    correction = `{"serial":"X1","model":"hd-b","note":"Misread label"}`
    reply = add_clerk().post("/depot/corrections", correction)
    expect reply.status() == 200 and reply.body == admin().get("/units/X1").body
    expect model_of("X1") == "hd-b" and whereabouts("X1") == "depot working"
    expect serials("model=hd-a") == [] and serials("model=hd-b") == ["X1"]
    expect plan() == [("X1", "syd")]

    expect outcome(ship("X1")) == "syd 0.521 to 0.169"

    expect actions("X1") == ["register", "correct_model", "ship"]
    history = admin().get("/units/X1/history")
    expect history.text_at("items.1.note") == "Misread label"
    expect history.int_at("items.1.account") == 2
    expect history.text_at("items.1.old_model") == "hd-a"
    expect history.text_at("items.1.new_model") == "hd-b"
    for other in [0, 2] {
      expect not history.json_at("items.{other}").contains("_model")
    }
  })
}

test "a unit that's corrected to a model that fits its site is a spare there" {
  with_a_model_each(() => {
    add_spare("A1", "hd-b", "akl")
    expect risk("akl").on_shelf == 0 and risk("akl").chance_of_running_out.to_fixed(3) == "0.521"
    expect correct("A1", "hd-a").status() == 200
    expect risk("akl").on_shelf == 1 and risk("akl").chance_of_running_out.to_fixed(3) == "0.169"
    expect record_swap(admin(), "akl", "F1", "A1").text_at("replacement.place") == "installed"
  })
}

test "a unit that's corrected to a model that doesn't fit its site can be passed on for nothing" {
  with_a_model_each(() => {
    _ = open_lane("akl", "syd")
    add_spare("A1", site: "akl")
    expect listed() == [] and risk("akl").chance_of_running_out.to_fixed(3) == "0.169"
    expect correct("A1", "hd-b").status() == 200
    expect listed() == ["A1 akl to syd for 0.000"]
      and risk("akl").chance_of_running_out.to_fixed(3) == "0.521"
    expect record_swap(admin(), "akl", "F1", "A1").text_at("code") == "incompatible"
    expect outcome(transfer("A1")) == "syd 0.521 to 0.169 for 0.000"
  })
}

test "a correction leaves a failure counted, and a repair under way" {
  with_a_model_each(() => {
    for move in [Move.fail_in_server, :send_back, :reach_depot] { _ = make(move, "F1") }
    go_to_day(20)
    before = risks("/families/drive/risk").sorted_by(found => found.site[..])
    expect correct("F1", "hd-b").text_at("condition") == "suspect"
    for at, after in risks("/families/drive/risk").sorted_by(found => found.site[..]) {
      expect is_near(after.annual_failure_percent, before[at].annual_failure_percent)
      expect after.turnaround_days == before[at].turnaround_days
    }

    go_to_day(27)
    expect serials("is_overdue=true") == []
    go_to_day(29)
    expect serials("is_overdue=true") == ["F1"]
    expect record_test("F1", true).int_at("no_fault_returns") == 1
    expect ship("F1").text_at("unit.site") == "syd"
  })
}

test "a unit can be corrected again, but not by a retry, or to the model that it has" {
  with_catalog(() => {
    _ = admin().post("/units", `{"serial":"X1","model":"hd-a"}`)
    expect correct("X1", "hd-a").status() == 200 and actions("X1") == ["register"]

    with_key = admin().with_header("idempotency-key", "k")
    first = correct("X1", "HD-B", with_key)
    expect first.text_at("model") == "hd-b"
    expect correct("X1", "hd-a").text_at("model") == "hd-a"
    again = correct("X1", "HD-B", with_key)
    expect again.status() == 200 and again.body == first.body
    expect model_of("X1") == "hd-a" and whereabouts("X1") == "depot untested"
    expect actions("X1") == ["register", "correct_model", "correct_model"]
  })
}

test "a correction needs the depot, a known unit and a known model of its family" {
  with_a_model_each(() => {
    add_spare("X1")
    for (serial, model, status, code) in [
      ("X1", "ps-a", 409, "other_family"),
      ("X1", "zz", 404, "unknown_model"),
      ("NOPE", "zz", 404, "unknown_unit"),
    ] {
      reply = correct(serial, model)
      expect reply.status() == status and reply.text_at("code") == code
    }

    expect report(admin(), "/depot/corrections", "X1").status() == 400
    expect correct("X1", "hd-b", add_technician("akl")).status() == 403
    expect model_of("X1") == "hd-a" and actions("X1") == ["register"]
  })
}

test "a scrapped unit keeps its model" {
  with_catalog(() => {
    add_spare("X1")
    _ = make(:scrap, "X1")
    reply = correct("X1", "hd-b")
    expect reply.status() == 409 and reply.text_at("code") == "wrong_place"
    expect correct("X1", "hd-a").text_at("place") == "scrapped"
    expect model_of("X1") == "hd-a" and actions("X1") == ["register", "scrap"]
  })
}

test "wherever a unit is in the loop, a correction changes nothing but its model" {
  with_a_model_each(() => {
    moves: List<Move> = [
      :fail_in_server,
      :send_back,
      :reach_depot,
      :pass,
      :ship,
      :reach_site,
      :install,
      :fail_in_server,
      :send_back,
      :reach_depot,
      :pass,
      :flunk,
      :mend,
      :lose,
    ]

    for move in moves {
      expect make(move, "F1").status() == 200
      scenarios.move_clock(day)
      unit = admin().get("/units/F1").body
      (timed, bays) = (test_db.rows("select * from leg order by id"), empty_bays("akl"))
      for model in ["hd-b", "hd-a"] {
        expect correct("F1", model).status() == 200
        expect admin().get("/units/F1").body == unit.replace("hd-a", model)
        expect test_db.rows("select * from leg order by id") == timed and empty_bays("akl") == bays
      }
    }

    expect serials("is_flagged=true") == ["F1"]
  })
}

test "a unit that's corrected on its way is replaced, and is no spare when it arrives" {
  with_a_model_each(() => {
    for serial in ["X1", "X2"] { add_spare(serial) }
    _ = ship("X1")
    _ = correct("X1", "hd-b")
    expect risk("akl").on_the_way == 0 and risk("syd").on_the_way == 0
    expect outcome(ship("X2")) == "akl 0.521 to 0.169"
    expect make(:reach_site, "X1").status() == 200 and risk("akl").on_shelf == 0
    expect record_swap(admin(), "akl", "F1", "X1").text_at("code") == "incompatible"
  })
}

test "a swap has to name a corrected unit's new model" {
  with_a_model_each(() => {
    add_spare("A1", site: "akl")
    _ = record_swap(admin(), "akl", "F1", "A1")
    expect correct("A1", "hd-b").text_at("place") == "installed"
    expect record_swap(admin(), "akl", "A1").text_at("code") == "other_model"
    expect record_swap(admin(), "akl", "A1", model: "hd-b").text_at("failed.model") == "hd-b"
  })
}

test "a unit that an older build recorded can be corrected" {
  with_older_builds_data(() => {
    add_model("hd-b", "drive")
    expect correct("D1", "hd-b").text_at("model") == "hd-b" and whereabouts("D1") == "depot suspect"
    expect actions("D1") == ["register", "pull", "send_back", "arrive", "correct_model"]
    expect admin().get("/units/D1/history").text_at("items.4.old_model") == "hd-a"
  })
}

// ## Beside other requests

test "a unit that's shipped and corrected at once goes by the model that its history gives" {
  with_a_model_each(() => {
    add_spare("X1")
    (site, corrected) = tasks.all(
      () => {
        wait(10ms)
        ship("X1").text_at("unit.site")
      },
      () => {
        wait(each(0ms, 7ms, 9ms, 10ms, 11ms, 13ms, 20ms))
        correct("X1", "hd-b").status()
      },
    )
    expect corrected == 200 and model_of("X1") == "hd-b" and whereabouts("X1") == "to_site working"
    expect (site, actions("X1")) == ("syd", ["register", "correct_model", "ship"])
      or (site, actions("X1")) == ("akl", ["register", "ship", "correct_model"])
  })
}

test "a spare that's installed and corrected at once is never installed as a model that doesn't fit" {
  with_a_model_each(() => {
    add_spare("A1", site: "akl")
    (swapped, corrected) = tasks.all(
      () => record_swap(admin(), "akl", "F1", "A1").status(),
      () => correct("A1", "hd-b").status(),
    )
    expect corrected == 200 and model_of("A1") == "hd-b"
    expect (swapped, actions("A1")) == (409, ["register", "correct_model"])
      or (swapped, actions("A1")) == (200, ["register", "install", "correct_model"])
  })
}

test "a correction that three people make at once is recorded once" {
  with_catalog(() => {
    add_spare("X1")
    expect tasks.map_index(3, _ => correct("X1", "hd-b").status()) == [200, 200, 200]
    expect actions("X1") == ["register", "correct_model"]
  })
}
