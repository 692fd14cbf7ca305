// How scenes read the server's replies, and its database.
import json { Json }
import sql
import server/db { Db }
import server/scenarios { Reply }
import server/test_db
import /src/plain
import ./requests { admin }

// ## Units

// Returns a unit's place and condition, as in "shelf working".
pub fn whereabouts(serial: Str) -> Text {
  unit = admin().get("/units/{serial}")
  "{unit.text_at("place")} {unit.text_at("condition")}"
}

pub fn model_of(serial: Str) -> Text { admin().get("/units/{serial}").text_at("model") }

// Returns the serial numbers on one page of units.
pub fn serials(query: Str) -> List<Text> {
  listed = admin().get("/units?{query}")
  List.filled_by(listed.int_at("items.size"), i => listed.text_at("items.{i}.serial"))
}

// Returns the action of each entry in a unit's history.
pub fn actions(serial: Str) -> List<Text> {
  history = admin().get("/units/{serial}/history")
  List.filled_by(history.int_at("items.size"), i => history.text_at("items.{i}.action"))
}

pub fn empty_bays(site: Str) -> Int {
  admin().get("/sites/{site}/installed").int_at("items.0.empty_bays")
}

// ## Risks

pub data Risk {
  site: Text,
  family: Text,
  installed: Int,
  on_shelf: Int,
  on_the_way: Int,
  empty_bays: Int,
  annual_failure_percent: F64,
  turnaround_days: F64,
  expected_failures: F64,
  chance_of_running_out: F64,
  expected_shortfall: F64,
}

data Risks is Json { items: List<Risk> }

// Reads a site's report or a family's. Time moves a little between a test's requests, so round an
// estimate before you compare it.
pub fn risks(path: Str) -> List<Risk> { json.decode<Risks>(admin().get(path).body).items }

pub fn risk(site: Str, family: Str = "drive") -> Risk {
  risks("/sites/{site}/risk").first_where(found => found.family == family)
    else panic("the site has that family")
}

// Returns the days for a site's drives, and then for any power supplies.
pub fn turnarounds(site: Str) -> List<F64> {
  risks("/sites/{site}/risk")
    .sorted_by(found => found.family[..])
    .map(found => found.turnaround_days)
}

// An estimate may be off by the drift, and by the report's own `rounding`.
pub fn is_near(reported: F64, expected: F64, rounding: F64 = 0.000001) -> Bool {
  (reported - expected).abs() <= expected * plain.drift + rounding
}

// ## Shipments and transfers

// Returns each planned shipment's serial number and site.
pub fn plan(query: Str = "", family: Str = "drive") -> List<(Text, Text)> {
  reply = admin().get("/families/{family}/plan{query}")
  List.filled_by(reply.int_at("items.size"), i => {
    (reply.text_at("items.{i}.serial"), reply.text_at("items.{i}.site"))
  })
}

pub data Effect { chance_before: F64, chance_after: F64 }
pub data Receiver { site: Text }

// The reply to a transfer, or with no `cost` to a shipment.
pub data Sent is Json { unit: Receiver, effect: Effect, cost: F64? }

// Returns a refusal's code, or a line such as "syd 0.521 to 0.169 for 0.007". A shipment's has no
// "for".
pub fn outcome(reply: Reply) -> Text {
  if reply.status() == 409 { return reply.text_at("code") }
  sent = json.decode<Sent>(reply.body)
  (before, after) = (sent.effect.chance_before.to_fixed(3), sent.effect.chance_after.to_fixed(3))
  cost = sent.cost.map(chance => " for {chance.to_fixed(3)}") else ""
  "{sent.unit.site} {before} to {after}{cost}"
}

pub data Listed {
  serial: Text,
  from_site: Text,
  site: Text,
  is_flagged: Bool,
  effect: Effect,
  cost: F64,
}

data Listing is Json { items: List<Listed> }

pub fn worth_sending(query: Str = "", family: Str = "drive") -> List<Listed> {
  json.decode<Listing>(admin().get("/families/{family}/transfers{query}").body).items
}

// Returns lines such as "A1 akl to syd for 0.007".
pub fn listed(query: Str = "") -> List<Text> {
  worth_sending(query).map(line => {
    "{line.serial} {line.from_site} to {line.site} for {line.cost.to_fixed(3)}"
  })
}

// ## Refusals

pub fn is_already_done(reply: Reply) -> Bool {
  reply.status() == 409 and reply.text_at("code") == "already_done"
}

// Returns why the database refused a statement, or "" if it didn't.
pub fn refusal(statement: Sql) -> Text {
  with db.Pool = db.new_pool(), Db = test_db.of_scene() {
    db.transaction(tx => tx.execute(db.unchecked(statement))) catch e {
      return e.operator_message()
    }
  }

  ""
}
