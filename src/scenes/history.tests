// What a unit's history shows.
import json
import server/scenarios { Reply }
import /src/main
import ./support/reads { actions }
import ./support/requests { add_spare, admin, correct, make, open_lane, stock_shelf, transfer }
import ./support/setups { with_equal_sites }

with main

// Returns the JSON of each entry on a page, with its time left blank.
fn entries(page: Reply) -> List<Text> {
  List.filled_by(page.int_at("items.size"), i => {
    page.json_at("items.{i}").replace(page.text_at("items.{i}.at"), "")
  })
}

test "a history is paged, and an entry leaves out what it doesn't have, apart from its sender" {
  with_equal_sites(["akl", "syd"], () => {
    _ = open_lane("akl", "syd")
    stock_shelf("akl", 4)
    _ = [transfer("A1"), correct("A1", "hd-b"), make(:lose, "A1")]

    first = admin().get("/units/A1/history?limit=2")
    expect entries(first) == [
      `{"number":1,"at":"","account":1,"action":"register","place":"shelf","site":"akl",`
        + `"condition":"working","from_site":null}`,
      `{"number":2,"at":"","account":1,"action":"transfer","place":"to_site","site":"syd",`
        + `"condition":"working","from_site":"akl"}`,
    ]

    second = admin().get("/units/A1/history?limit=2&after={first.text_at("next")}")
    expect entries(second) == [
      `{"number":3,"at":"","account":1,"action":"correct_model","place":"to_site","site":"syd",`
        + `"condition":"working","old_model":"hd-a","new_model":"hd-b","from_site":"akl"}`,
      `{"number":4,"at":"","account":1,"action":"lose","place":"lost",`
        + `"condition":"untested","from_site":null}`,
    ]

    expect json.parse(second.body).at("next").opt_text() is none
    expect admin().get("/units/A1").json_at("site") == "null"
  })
}

test "a swap's note has up to 1,000 characters, and is on its pull and its install alone" {
  with_equal_sites(["akl", "syd"], () => {
    add_spare("S1", site: "akl")
    note = "é".repeat(1000)
    swap = `{"failed":"F1","failed_model":"hd-a","replacement":"S1","note":"NOTE"}`
    refused = admin().post("/sites/akl/swaps", swap.replace("NOTE", note + "é"))
    expect refused.status() == 400 and refused.text_at("field") == "note"
    expect admin().get("/units/F1").status() == 404

    expect admin().post("/sites/akl/swaps", swap.replace("NOTE", note)).status() == 200
    for (serial, action) in [("F1", "pull"), ("S1", "install")] {
      expect actions(serial) == ["register", action]
      history = admin().get("/units/{serial}/history")
      expect history.text_at("items.1.note") == note
      expect not history.json_at("items.0").contains("note")
    }
  })
}
