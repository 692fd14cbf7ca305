// Compares the server with the plain model in src/plain.tests.
import json
import random
import sql
import time
import server/scenarios { Reply, day, kill, start }
import server/test_db
import /src/main { with_server }
import /src/plain { Change, Move, Network, Tracked }
import /src/walk
import ./support/reads {
  Receiver, Sent, is_near, plan, refusal, risk, risks, serials, worth_sending,
}
import ./support/requests {
  add_model, add_site, add_spare, admin, close_lane, correct, make, open_lane, put_drives,
  put_family, put_installed, put_site, record_swap, register, transfer,
}
import ./support/setups { with_network }

with main

// ## Two units

type Which = Int where 0 <= it <= 1

// Most moves are refused in any one state, so `advance` makes the first that isn't, and gets
// further.
type Step = attempt(Which, Move) | advance(Which) | change_fit
type Steps = List<Step> where it.size <= 30

// Only "akl" takes the units here, so the model needs no estimates to know where they're shipped.
test "the server agrees with a plain model of two units" (steps: Steps) {
  set_time_limit(5m)
  with_network(() => {
    _ = put_drives("nan", 100, [])
    _ = record_swap(admin(), "akl", "U0")
    add_spare("U1")
    var model: List<Tracked> = [Tracked { place: "shelf", condition: "suspect" }, Tracked {}]
    var fits = true, empty = 1

    for step in steps {
      (which, move) = match step {
        :attempt(which, move) => (which, move)
        :advance(which) => {
          allowed = Move.all.filter(move => model[which].after(move, fits, empty) is not none)
          (which, allowed.first_where(move => move == :ship) else allowed.first() else continue)
        }
        :change_fit => {
          fits = not fits
          _ = put_drives("akl", 100, if fits { ["hd-a"] } else { ["hd-b"] })
          continue
        }
      }

      expected = model[which].after(move, fits, empty)
      expect make(move, "U{which}").status() == if expected is none { 409 } else { 200 }
      if expected is some(unit) {
        model[which] = unit
        if move == :fail_in_server { empty += 1 }
        if move == :install { empty -= 1 }
      }

      listed = admin().get("/units")
      for at, unit in model {
        expect listed.text_at("items.{at}.place") == unit.place
        expect listed.text_at("items.{at}.condition") == unit.condition
        expect listed.int_at("items.{at}.no_fault_returns") == unit.no_fault_returns
      }

      counted = risk("akl")
      spares = model.filter(unit => fits and unit.condition == "working")
      expect counted.on_shelf == spares.count(unit => unit.place == "shelf")
      expect counted.on_the_way == spares.count(unit => unit.place == "to_site")
      expect counted.empty_bays == empty
    }
  })
}

// ## A network

// Sends the server the request that a change to the model stands for.
fn request(change: Change) -> Reply {
  match change {
    :register(serial, model, site, is_tested) => register(serial, model, site, is_tested)
    :move(serial, move, site) => make(move, serial, site)
    :swap(site, failed, model, spare) => record_swap(admin(), site, failed, spare, model)
    :recount(site, family, installed, models, empty_bays, since) => {
      date = since.map(number => "{time.date(Moment.epoch() + day * number)}")
      put_installed(site, family, installed, models, empty_bays, date)
    }
    :quote_site(site, days) => put_site(site, days)
    :quote_family(family, quoted) => put_family(family, quoted.percent, quoted.repair_days)
    :set_lane(site, to, some(days)) => open_lane(site, to, days)
    :set_lane(site, to, none) => close_lane(site, to)
    :transfer(serial, site, _) => transfer(serial, site)
    :correct(serial, model) => correct(serial, model)
  }
}

fn now_in_days() -> F64 {
  (Clock.now() - Moment.epoch()).float_seconds() / day.float_seconds()
}

// Makes a change on the server and in the model, and expects both to accept it or both to refuse.
fn change_both(edit network: Network, change: Change) {
  network.now = now_in_days()
  reply = request(change)
  var made = copy change
  if change is :move(serial, :ship, _)
      and network.units.get(serial) is some(unit)
      and unit.is_ready() {
    if reply.status() == 409 {
      expect reply.text_at("code") == "not_needed" and network.is_right_choice(unit.model, none)
      return
    }

    expect network.is_right_choice(unit.model, reply.text_at("unit.site"))
    made = :move(serial, :ship, reply.text_at("unit.site"))
  }

  if change is :transfer(serial, site, _) {
    made = :transfer(serial, site, checked_receiver(network, serial, site, reply) else return)
  }

  expected = network.after(made)
  expect reply.status() == match made {
    _ if expected is none => 409
    :register(..) => 201
    :set_lane(site, to, none) => if network.lanes.has((site, to)) { 204 } else { 404 }
    else => 200
  }

  network = expected else return
}

// Expects the model to agree with the reply to a transfer, and returns the site that it names.
fn checked_receiver(network: Network, serial: Str, site: Str, reply: Reply) -> Text? {
  unit = network.units.get(serial) else panic("a walk only transfers units that it has")
  bar = network.bar_to_sending(unit, site)
  if reply.status() == 409 {
    expect reply.text_at("code") == (bar else "not_needed")
    expect bar is not none or network.is_right_transfer(unit.model, site, none)
    return none
  }

  sent = json.decode<Sent>(reply.body)
  expect bar is none and network.is_right_transfer(unit.model, site, sent.unit.site)
  cost = sent.cost else panic("a transfer has a cost")
  expect network.cost(unit.model, site, 1.0 - plain.drift)
    <= (cost * 1e6).round()
    <= network.cost(unit.model, site, 1.0 + plain.drift)
  sent.unit.site
}

fn expect_same_units(network: Network) {
  listed = admin().get("/units")
  expect listed.int_at("items.size") == network.units.size
  for at, serial in network.units.keys().sorted() {
    unit = network.units.get(serial) else panic("it's one of the keys")
    expect listed.text_at("items.{at}.serial") == serial
    expect listed.text_at("items.{at}.model") == unit.model
    expect listed.json_at("items.{at}.site") == json.encode(unit.site)
    expect listed.json_at("items.{at}.from_site") == json.encode(unit.transfer?.from_site)
    expect listed.text_at("items.{at}.place") == unit.tracked.place
    expect listed.text_at("items.{at}.condition") == unit.tracked.condition
    expect listed.int_at("items.{at}.no_fault_returns") == unit.tracked.no_fault_returns
    expect listed.json_at("items.{at}.is_flagged") == "{unit.is_flagged()}"
  }
}

// Expects the report at `path` to have just these bases, each as the model has it.
fn expect_same_risks(network: Network, path: Str, bases: [plain.Base]) {
  reported = risks(path)
  expect reported.map(risk => (risk.site, risk.family)).sorted()
    == bases.map(base => (base.site, base.family)).sorted()

  expect reported
    .map(risk => {
      (-risk.chance_of_running_out, risk.on_shelf + risk.on_the_way - risk.empty_bays, risk.site)
    })
    .is_sorted()

  for risk in reported {
    base = network.base(risk.site, risk.family)
    expect risk.installed == base.installed and risk.empty_bays == base.empty_bays
    expect risk.on_shelf == network.spares(base, "shelf")
    expect risk.on_the_way == network.spares(base, "to_site")
    expect is_near(risk.annual_failure_percent, network.failure_rate(base) * 100.0)
    expect is_near(risk.turnaround_days, network.turnaround_days(base), rounding: 0.05)
    expect is_near(risk.expected_failures, network.expected_failures(base))

    // A small chance magnifies the drift, so these start from the mean that was just checked.
    (cover, mean) = (network.cover(base), risk.expected_failures)
    expect (risk.chance_of_running_out - plain.chance_of_running_out(cover, mean)).abs() < 0.000002
    expect (risk.expected_shortfall - plain.expected_shortfall(cover, mean)).abs() < 0.00002
  }
}

fn expect_same_family(network: Network, family: Str) {
  bases = network.bases.filter(base => base.family == family)
  expect_same_risks(network, "/families/{family}/risk", bases)
}

fn expect_same_site(network: Network, site: Str) {
  expect_same_risks(network, "/sites/{site}/risk", network.bases.filter(base => base.site == site))
}

fn expect_same_plan(network: Network, family: Str) {
  planned = Map.of_pairs(plan(family: family))
  var supposed = copy network, placed = List<Text>()
  for (serial, model) in network.in_order_of_plan(family) {
    expect supposed.is_right_choice(model, planned.get(serial))
    site = planned.get(serial) else continue
    supposed = supposed.after(:move(serial, :ship, site)) else panic("it's ready, and it fits")
    placed.push(serial)
  }

  expect planned.keys() == placed
}

fn expect_same_transfers(network: Network, family: Str) {
  var supposed = copy network
  for line in worth_sending(family: family) {
    sendable = supposed.sendable(family)
    first =
      sendable.first_where(spare => spare.serial == line.serial) else panic("the model bars it")
    expect first.site == line.from_site and first.is_flagged == line.is_flagged
    expect supposed.is_right_transfer(first.model, first.site, line.site)
    expect sendable.all(other => supposed.may_go_before(first, other))
    supposed =
      supposed.after(:transfer(line.serial, line.from_site, line.site)) else panic("there's a lane")
  }

  expect supposed.sendable(family)
    .all(left => supposed.is_right_transfer(left.model, left.site, none))
}

// Gives both the same random sites, lanes and counts.
fn begin_both(edit rng: random.Rng) -> Network {
  var network = Network {}
  for site in walk.sites { change_both(edit network, walk.quote_site(edit rng, site)) }
  for family in walk.families {
    change_both(edit network, walk.quote_family(edit rng, family))
  }

  for model in walk.models { add_model(model, plain.family_of(model)) }

  // One site is left to be counted later.
  for site in walk.sites[1..] {
    for family in walk.families {
      change_both(edit network, walk.recount(edit rng, network, site, family))
    }
  }

  for _ in 0..12 { change_both(edit network, walk.set_lane(edit rng)) }
  network
}

// Takes both through the same random changes, and compares them after each.
fn walk_both(seed: u64, steps: Int) -> Network {
  var rng = random.new(seed)
  var network = begin_both(edit rng)
  for step in 0..steps {
    change_both(edit network, walk.next_change(edit rng, network))
    scenarios.move_clock(day * walk.days_to_pass(edit rng))
    network.now = now_in_days()
    expect_same_units(network)
    expect serials("is_overdue=true") == network.overdue()
    for family in walk.families { expect_same_family(network, family) }
    expect_same_site(network, walk.sites[step % walk.sites.size])
    expect_same_plan(network, walk.families[step % walk.families.size])
    expect_same_transfers(network, walk.families[step % walk.families.size])
  }

  network
}

// Has the migration work the return trips out again from the units' histories. It runs before there
// can be any corrections, so it isn't asked about a trip that has one partway.
fn expect_same_returns_from_history() {
  returns: Sql = """
    select serial, site, family, began_at, ended_at from leg
    where kind = 'return_trip' and not exists (
      select 1 from event
      where event.serial = leg.serial and action = 'correct_model' and place = 'to_depot'
        and at between began_at and coalesce(ended_at, 'infinity'))
    order by serial, began_at
    """
  recorded = test_db.rows(returns)
  expect refusal("update leg set began_at = '2000-01-01' where kind = 'return_trip'") == ""
  expect refusal("delete from st_step where name = 'time_returns_from_sending'") == ""
  kill()
  start([])
  expect test_db.rows(returns) == recorded
}

test "the server agrees with a plain model of a network, over several years" {
  set_time_limit(5m)
  with_server(() => {
    began = Clock.now()
    network = walk_both(seed: each(1, 2, 3), steps: 600)

    // A walk only shows something if it gets this far.
    expect Clock.now() - began > day * 365 * 3
    expect network.units.any((_, unit) => unit.is_flagged())
    expect Set.of(network.timed(:delivery).map(trip => trip.subject)) == Set.of(walk.sites)
    expect network.timed(:repair).any(repair => repair.end == some(:scrap))
    expect test_db.rows("select 1 from event where action = 'transfer'").size >= 3
    expect test_db.rows("select distinct place from event where action = 'correct_model'").size >= 4
    expect not test_db.rows("select 1 from event where old_model <> '' and from_site <> ''")
      .is_empty()
    for leg in plain.Leg.all {
      expect network.timed(leg).any(one => one.end == some(leg.ends_with))
      expect network.timed(leg).any(one => one.end == some(:lose))
    }

    expect_same_returns_from_history()
  })
}

test "the server agrees with a plain model of a network, on any walk" (seed: u64) {
  set_time_limit(5m)
  with_server(() => {
    _ = walk_both(seed, steps: 120)
    expect_same_returns_from_history()
  })
}

// This doesn't go by the rule for being overdue, but by what it's for.
test "whatever has happened, no part that isn't working lies on a shelf for years unlisted" (
  seed: u64,
) {
  set_time_limit(5m)
  with_server(() => {
    var rng = random.new(seed)
    var network = begin_both(edit rng)
    for _ in 0..60 {
      change_both(edit network, walk.next_change(edit rng, network))
    }

    // Paperwork that leaves a part where it is mustn't hide it.
    scenarios.move_clock(day * 365 * 3)
    for site in walk.sites { add_site(site, transit_days: 365) }
    for serial in serials("place=shelf") {
      for model in walk.models { _ = correct(serial, model) }
    }

    expect serials("place=shelf&is_overdue=false") == serials("place=shelf&condition=working")
  })
}

// A walk has few spares, so its lists are short. These shelves are full.
test "on any shelves, the list comes true, and each transfer does good and leaves no bay waiting" (
  seed: u64,
) {
  set_time_limit(5m)
  with_server(() => {
    var rng = random.new(seed)
    var network = begin_both(edit rng)
    for i in 0..16 {
      change_both(edit network, walk.stock_a_shelf(edit rng, "U{i}"))
    }

    // Once the counts have stood for a year, the estimates don't move between two requests.
    scenarios.move_clock(day * 366)
    network.now = now_in_days()
    expect_same_transfers(network, "drive")

    for line in worth_sending() {
      before = risks("/families/drive/risk").sorted_by(found => found.site[..])
      expect json.decode<Sent>(transfer(line.serial, line.from_site).body)
        == Sent { unit: Receiver { site: line.site }, effect: line.effect, cost: line.cost }

      after = risks("/families/drive/risk").sorted_by(found => found.site[..])
      saved =
        before.sum(risk => risk.expected_shortfall) - after.sum(risk => risk.expected_shortfall)
      expect (saved * 1e6).round() >= 100_000.0
      for at, risk in after {
        expect risk.on_shelf >= min(risk.empty_bays, before[at].on_shelf)
      }
    }

    expect worth_sending().is_empty()
  })
}
