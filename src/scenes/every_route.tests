// What has to hold of every route, including any that's added later.
import json
import server/access_test { Customer }
import server/request_search
import server/scenarios { day, kill, start }
import server/test_db
import /src/main { with_server }
import ./support/reads { is_already_done }
import ./support/requests {
  add_admin, add_clerk, add_site, add_spare, add_technician, admin, correct, open_lane, put_drives,
  put_family, put_installed, record_swap, record_test, report, send_across, ship, transfer,
  with_token,
}
import ./support/setups { with_catalog, with_network }

with main

// ## Every write

// One request for each route that writes, with the account that sends it. In this order, each
// works. Between them, they name every field of every body.
fn every_write() -> List<(Int, (Str, Str, Str))> {
  (ann, clerk, technician) = (2, 3, 4)
  unit = `{"serial":"F1","note":"A note"}`
  fans = `{"installed":9,"models":["fan-a"],"empty_bays":0,"since":"2027-01-01"}`
  swap = `{"failed":"F1","failed_model":"fan-a","replacement":null,"note":"A note"}`
  [
    (ann, ("POST", "/accounts", `{"name":"Bob","role":"admin","site":null}`)),
    (ann, ("POST", "/accounts/5/token", "\{}")),
    (ann, ("DELETE", "/accounts/5/token", "\{}")),
    (ann, ("PUT", "/families/fan", `{"name":"Fans","annual_failure_percent":5,"repair_days":5}`)),
    (ann, ("PUT", "/models/fan-a", `{"name":"A fan","family":"fan"}`)),
    (ann, ("PUT", "/sites/syd", `{"name":"Sydney","transit_days":9}`)),
    (ann, ("PUT", "/sites/akl/installed/fan", fans)),
    (technician, ("POST", "/sites/akl/swaps", swap)),
    (technician, ("POST", "/sites/akl/returns", unit)),
    (clerk, ("POST", "/depot/arrivals", unit)),
    (clerk, ("POST", "/depot/repairs", unit)),
    (clerk, ("POST", "/depot/tests", `{"serial":"F1","passed":true,"note":"A note"}`)),
    (clerk, ("POST", "/depot/shipments", unit)),
    (technician, ("POST", "/sites/akl/arrivals", unit)),
    (technician, ("POST", "/sites/akl/installs", unit)),
    (clerk, ("POST", "/depot/losses", unit)),
    (clerk, ("POST", "/units", `{"serial":"F2","model":"fan-a"}`)),
    (clerk, ("POST", "/depot/scrap", `{"serial":"F2"}`)),
    (ann, ("PUT", "/sites/akl/lanes/syd", `{"transit_days":3}`)),
    (ann, ("PUT", "/sites/syd/installed/psu", `{"installed":90,"models":["ps-a"]}`)),
    (clerk, ("POST", "/units", `{"serial":"P1","model":"ps-a","site":"akl","is_tested":true}`)),
    (technician, ("POST", "/sites/akl/transfers", `{"serial":"P1"}`)),
    (ann, ("DELETE", "/sites/akl/lanes/syd", "\{}")),
    (ann, ("PUT", "/models/fan-b", `{"name":"Another fan","family":"fan"}`)),
    (clerk, ("POST", "/depot/corrections", `{"serial":"F1","model":"fan-b","note":"A note"}`)),
  ]
}

fn is_path_of(pattern: Str, path: Str) -> Bool {
  (wanted, given) = (pattern.split('/').list(), path.split('/').list())
  if wanted.size != given.size { return false }
  for at, part in wanted {
    if not part.starts_with(":") and part != given[at] { return false }
  }

  true
}

test "every route that writes is in every_write" {
  with_server(() => {
    routes = scenarios.served_routes().filter(((method, _)) => method != "GET")
    expect not routes.is_empty()
    for (method, pattern) in routes {
      expect every_write().any(((_, sent)) => sent.0 == method and is_path_of(pattern, sent.1))
    }
  })
}

test "no route carries out a write again when it's repeated with its key within a day" {
  with_network(() => {
    staff = Map.of_pairs([(2, add_admin()), (3, add_clerk()), (4, add_technician("akl"))])
    calls = List.filled_by(every_write().size, at => {
      (account, (method, path, body)) = every_write()[at]
      client = staff.get(account) else panic("it's one of those three")
      client.with_header("idempotency-key", "k{at}").new_request(method, path, body)
    })

    firsts = calls.map(call => call.send())
    expect firsts.all(first => first.status() < 300)

    // Without these later changes, a PUT or a DELETE could be done again and leave no sign.
    _ = [admin().post("/accounts/5/token", ""), open_lane("akl", "syd", 4)]
    _ = put_family("fan", percent: 6, repair_days: 6)
    _ = put_installed("akl", "fan", 10, [])
    _ = admin().put("/models/fan-a", `{"name":"Renamed","family":"fan"}`)
    add_site("syd")

    scenarios.move_clock(day - 1m)
    kill()
    start([])
    saved = test_db.read_rows()
    for at, call in calls {
      again = call.send()
      expect is_already_done(again)
        or (again.status(), again.body) == (firsts[at].status(), firsts[at].body)
      expect test_db.read_rows() == saved
    }
  })
}

test "in any body, a field may be null just if it may be left out" {
  with_network(() => {
    for (_, (method, path, body)) in every_write() {
      fields = json.decode<Map<Text, json.Tree>>(body)
      for name in fields.keys() {
        var changed = copy fields
        changed[name] = :null
        with_null = admin().call(method, path, json.encode(changed))
        _ = changed.swap_remove(name)
        without = admin().call(method, path, json.encode(changed))
        expect (name, with_null.status() == 400) == (name, without.status() == 400)
      }
    }
  })
}

test "no route takes a write whose token ended while it was on its way" {
  with_network(() => {
    _ = [add_admin(), add_clerk(), add_technician("akl")]
    revoke_or_replace = each("DELETE", "POST")
    for (account, request) in every_write() {
      path = "/accounts/{account}/token"
      client = with_token("leaver", admin().post(path, "").text_at("token"))
      refused = send_across(client, request, () => {
        expect admin().call(revoke_or_replace, path, "").status() < 300
      })

      expect refused.status() == 401

      // It's only refused for its token, and not for being slow.
      renewed = with_token("stayer", admin().post(path, "").text_at("token"))
      expect send_across(renewed, request, () => {}).status() < 300
    }
  })
}

// ## Every caller, and any request

// Takes one unit round the whole loop, so that each route has a request that works.
fn set_up_site(name: Str) -> Customer {
  add_site(name)
  _ = put_drives(name, 2)
  (clerk, technician) = (add_clerk(), add_technician(name))
  (first, second, third) = ("{name}-1", "{name}-2", "{name}-3")
  add_spare(second, site: name)
  add_spare(third)
  _ = record_swap(technician, name, first, second)
  _ = record_swap(technician, name, second)
  _ = report(technician, "/sites/{name}/returns", first)
  _ = report(clerk, "/depot/arrivals", first)
  _ = report(clerk, "/depot/repairs", first)
  _ = record_test(first, true)
  _ = ship(first, clerk)
  _ = report(technician, "/sites/{name}/arrivals", first)
  _ = report(technician, "/sites/{name}/installs", first)
  _ = report(clerk, "/depot/losses", second)
  _ = report(clerk, "/depot/arrivals", second)
  _ = report(clerk, "/depot/scrap", second)

  neighbor = "{name}-neighbor"
  add_site(neighbor)
  _ = open_lane(name, neighbor)
  _ = put_drives(neighbor, 100, ["hd-b"])
  add_spare("{name}-4", "hd-b", name)
  _ = transfer("{name}-4", name, technician)
  _ = correct(third, "hd-b", clerk)

  Customer {
    people: [admin(), clerk, technician],
    refused: [
      (clerk, "POST PUT DELETE /* except /units /depot/*"),
      (technician, "POST PUT DELETE /depot/*"),
      (technician, "POST /units"),
      (technician, "PUT /*"),
      (technician, "DELETE /*"),
      (technician, "/accounts/*"),
      (clerk, "/accounts/*"),
    ],
  }
}

// This finds each route by itself, including any that's added later.
test "each route refuses strangers, and the roles that may not use it" {
  set_time_limit(5m)
  access_test.run(with_catalog, set_up_site, [:shared("/*")])
}

test "no sequence of requests breaks a rule of the database's, or gets a 500" (
  seed: request_search.Seed,
) {
  set_time_limit(5m)
  request_search.run(with_catalog, seed, set_up_site)
}
