// The requests that scenes send. The admin sends them, unless a helper takes a client.
import json
import tasks
import server/scenarios { Reply, TestClient, as_user, wait }
import /src/main { admin_token }
import /src/plain { Move }

// ## Callers

pub fn with_token(name: Str, token: Str) -> TestClient {
  as_user(name).with_header("authorization", "Bearer {token}")
}

pub fn admin() -> TestClient { with_token("admin", admin_token) }

fn add_account(name: Str, details: Str) -> TestClient {
  id = admin().post("/accounts", details).int_at("id")
  with_token(name, admin().post("/accounts/{id}/token", "").text_at("token"))
}

pub fn add_admin() -> TestClient { add_account("second admin", `{"name":"Ann","role":"admin"}`) }
pub fn add_clerk() -> TestClient { add_account("clerk", `{"name":"Clerk","role":"depot"}`) }

pub fn add_technician(site: Str) -> TestClient {
  details = json.object().put("name", site).put("role", "technician").put("site", site)
  add_account(site, details.finish())
}

// The request's headers arrive while the client's token works, and its body after `end_token`.
pub fn send_across(
  client: TestClient,
  request: (Str, Str, Str),
  end_token: concurrent fn(),
) -> Reply {
  (method, path, body) = request
  (reply, _) = tasks.all(
    () => client.with_slow_body(2s).call(method, path, body),
    () => {
      wait(1s)
      end_token()
    },
  )

  reply
}

// ## Sites and the catalog

pub fn put_site(site: Str, transit_days: Int) -> Reply {
  details = json.object().put("name", site).put("transit_days", transit_days)
  admin().put("/sites/{site}", details.finish())
}

pub fn add_site(site: Str, transit_days: Int = 20) {
  expect put_site(site, transit_days).status() == 200
}

pub fn open_lane(site: Str, to: Str, transit_days: Int = 3, client: TestClient = admin()) -> Reply {
  client.put("/sites/{site}/lanes/{to}", json.object().put("transit_days", transit_days).finish())
}

pub fn close_lane(site: Str, to: Str) -> Reply { admin().delete("/sites/{site}/lanes/{to}") }

pub fn put_family(family: Str, percent: Int, repair_days: Int) -> Reply {
  details = json.object().put("name", family).put("annual_failure_percent", percent)
  admin().put("/families/{family}", details.put("repair_days", repair_days).finish())
}

pub fn add_model(model: Str, family: Str) {
  details = json.object().put("name", model).put("family", family)
  expect admin().put("/models/{model}", details.finish()).status() == 200
}

// Drives of the models "hd-a" and "hd-b", and power supplies of the model "ps-a".
pub fn add_catalog() {
  for family in ["drive", "psu"] {
    expect put_family(family, percent: 10, repair_days: 10).status() == 200
  }

  for (model, family) in [("hd-a", "drive"), ("hd-b", "drive"), ("ps-a", "psu")] {
    add_model(model, family)
  }
}

pub fn put_installed(
  site: Str,
  family: Str,
  installed: Int,
  models: [Text],
  empty_bays: Int? = none,
  since: Text? = none,
) -> Reply {
  var base = json.object().put("installed", installed).put("models", models)
  if empty_bays is some(bays) { base = base.put("empty_bays", bays) }
  if since is some(date) { base = base.put("since", date) }
  admin().put("/sites/{site}/installed/{family}", base.finish())
}

pub fn put_drives(
  site: Str,
  installed: Int,
  models: [Text] = ["hd-a"],
  empty_bays: Int? = none,
  since: Text? = none,
) -> Reply {
  put_installed(site, "drive", installed, models, empty_bays, since)
}

pub fn leave_a_bay_empty(site: Str, models: [Text] = ["hd-a"]) {
  expect put_drives(site, 240, models, empty_bays: 1).status() == 200
}

// ## Units

// A unit with no `site` is at the depot, and any other is on that site's shelf.
pub fn register(serial: Str, model: Str, site: Text?, is_tested: Bool) -> Reply {
  unit = json.object().put("serial", serial).put("model", model).put("site", site)
  admin().post("/units", unit.put("is_tested", is_tested).finish())
}

pub fn add_spare(serial: Str, model: Str = "hd-a", site: Text? = none) {
  expect register(serial, model, site, is_tested: true).status() == 201
}

pub fn add_untested(serial: Str, model: Str = "hd-a", site: Text? = none) {
  expect register(serial, model, site, is_tested: false).status() == 201
}

// At "akl", these are A1, A2 and so on.
pub fn stock_shelf(site: Str, spares: Int) {
  for number in 1..=spares { add_spare("{site[..1]}{number}", site: site) }
}

pub fn report(client: TestClient, path: Str, serial: Str) -> Reply {
  client.post(path, json.object().put("serial", serial).finish())
}

pub fn record_test(serial: Str, passed: Bool) -> Reply {
  admin().post("/depot/tests", json.object().put("serial", serial).put("passed", passed).finish())
}

pub fn record_swap(
  client: TestClient,
  site: Str,
  failed: Str,
  replacement: Text? = none,
  model: Str = "hd-a",
) -> Reply {
  swap = json.object().put("failed", failed).put("failed_model", model)
  client.post("/sites/{site}/swaps", swap.put("replacement", replacement).finish())
}

pub fn ship(serial: Str, client: TestClient = admin()) -> Reply {
  report(client, "/depot/shipments", serial)
}

pub fn transfer(serial: Str, site: Str = "akl", client: TestClient = admin()) -> Reply {
  report(client, "/sites/{site}/transfers", serial)
}

pub fn correct(serial: Str, model: Str, client: TestClient = admin()) -> Reply {
  client.post(
    "/depot/corrections",
    json.object().put("serial", serial).put("model", model).finish(),
  )
}

// Has the admin record a move. `site` only matters for the moves that a site records.
pub fn make(move: Move, serial: Str, site: Str = "akl") -> Reply {
  match move {
    :fail_in_server => record_swap(admin(), site, serial)
    :install => report(admin(), "/sites/{site}/installs", serial)
    :send_back => report(admin(), "/sites/{site}/returns", serial)
    :reach_site => report(admin(), "/sites/{site}/arrivals", serial)
    :reach_depot => report(admin(), "/depot/arrivals", serial)
    :pass => record_test(serial, true)
    :flunk => record_test(serial, false)
    :mend => report(admin(), "/depot/repairs", serial)
    :ship => ship(serial)
    :lose => report(admin(), "/depot/losses", serial)
    :scrap => report(admin(), "/depot/scrap", serial)
  }
}

pub fn return_with_no_fault(serial: Str) {
  _ = record_swap(admin(), "akl", serial)
  _ = report(admin(), "/sites/akl/returns", serial)
  _ = report(admin(), "/depot/arrivals", serial)
  expect record_test(serial, true).status() == 200
}

pub fn put_back(serial: Str) {
  _ = ship(serial)
  _ = report(admin(), "/sites/akl/arrivals", serial)
  expect report(admin(), "/sites/akl/installs", serial).status() == 200
}
