// Makes up what happens next in a network. Most of it is allowed, so that units get round the loop.
import random { Rng }
import ./plain { Change, Family, Move, Network }

// One site has a family's code, which mustn't mix up their figures.
pub const sites: List<Text> = ["nan", "akl", "fan", "syd"]
pub const families: List<Text> = ["drive", "fan"]
pub const models: List<Text> = ["drive-a", "drive-b", "drive-c", "fan-a", "fan-b"]

// With few units, each comes round several times.
const most_units = 18

pub fn next_change(edit rng: Rng, network: Network) -> Change {
  match rng.below(100) {
    0..=7 => recount(edit rng, network, pick(edit rng, sites), pick(edit rng, families))
    8 => quote_site(edit rng, pick(edit rng, sites))
    9 => quote_family(edit rng, pick(edit rng, families))
    10..=19 => any_change(edit rng, network)
    20..=22 => set_lane(edit rng)
    23..=30 => transfer(edit rng, network)
    31..=37 => correct(edit rng, network)
    else => {
      for _ in 0..200 {
        change = any_change(edit rng, network)
        if network.after(change) is not none { return change }
      }

      any_change(edit rng, network)
    }
  }
}

// Some of these add up to exactly a year.
pub fn days_to_pass(edit rng: Rng) -> Int {
  if rng.chance(0.2) { pick(edit rng, [1, 4, 5, 10, 20, 25, 73]) } else { 0 }
}

pub fn quote_site(edit rng: Rng, site: Str) -> Change { :quote_site(site, rng.between(5, 40)) }

pub fn quote_family(edit rng: Rng, family: Str) -> Change {
  :quote_family(family, Family { percent: rng.between(1, 20), repair_days: rng.between(5, 30) })
}

pub fn set_lane(edit rng: Rng) -> Change {
  site = pick(edit rng, sites)
  to = pick(edit rng, sites.filter(other => other != site))
  :set_lane(site, to, if rng.chance(0.8) { rng.between(1, 12) } else { none })
}

// Puts a drive on one of the first three shelves, so that the last has none.
pub fn stock_a_shelf(edit rng: Rng, serial: Str) -> Change {
  model = pick(edit rng, models.filter(model => plain.family_of(model) == "drive"))
  :register(serial, model, pick(edit rng, sites[..3]), is_tested: rng.chance(0.9))
}

// The server chooses the receiver, so that's left blank.
fn transfer(edit rng: Rng, network: Network) -> Change {
  sendable = families.flat_map(family => network.sendable(family))
  if rng.chance(0.7) and rng.choice(sendable) is some(spare) {
    return :transfer(spare.serial, spare.site, "")
  }

  serial = rng.choice(network.units.keys()) else return set_lane(edit rng)
  own = if rng.chance(0.9) { network.units.get(serial)?.site } else { none }
  :transfer(serial, own else pick(edit rng, sites), "")
}

// Few units are on a transfer at any time, so those are often chosen first.
fn correct(edit rng: Rng, network: Network) -> Change {
  sent = network.units.filter_map((serial, unit) => unit.transfer.map(_ => copy serial))
  serials = if not sent.is_empty() and rng.chance(0.5) { sent } else { network.units.keys() }
  serial = rng.choice(serials) else return set_lane(edit rng)
  family = network.units.get(serial).map(unit => plain.family_of(unit.model))
  alike = models.filter(model => some(plain.family_of(model)) == family)
  :correct(serial, pick(edit rng, if rng.chance(0.9) { alike } else { models }))
}

pub fn recount(edit rng: Rng, network: Network, site: Str, family: Str) -> Change {
  today = network.now.floor().to_int() else panic("it's a date")
  :recount(
    site,
    family,
    installed: pick(edit rng, [0, 1, 2, 30, 30, 120, 120, 400]),
    models: models.filter(model => plain.family_of(model) == family and rng.chance(0.7)),
    empty_bays: if rng.chance(0.3) { rng.below(2) } else { none },
    since: if rng.chance(0.4) { today - pick(edit rng, [0, 1, 30, 200, 400, 5000]) } else { none },
  )
}

fn any_change(edit rng: Rng, network: Network) -> Change {
  in_use = network.units.count((_, unit) => unit.tracked.place != "scrapped")
  is_new = in_use == 0 or (in_use < most_units and rng.chance(0.05))
  serial = if is_new { "U{network.units.size}" } else { pick(edit rng, network.units.keys()) }
  unit = network.units.get(serial)
  model = unit?.model else pick(edit rng, models)
  site = if rng.chance(0.9) and unit?.site is some(own) { own } else { pick(edit rng, sites) }

  if is_new and rng.chance(0.6) {
    on_shelf = if rng.chance(0.5) { some(site) } else { none }
    return :register(serial, model, on_shelf, is_tested: rng.chance(0.8))
  }

  weights = Move.all.map(move => weight(move, unit?.tracked.condition == "working"))
  move = Move.all[rng.weighted(weights) else panic("some weights aren't 0")]
  if not is_new and move != :fail_in_server { return :move(serial, move, site) }

  nearby = network.units.filter_map((other, held) => {
    if held.site == some(site) and held.tracked.place == "shelf" { other } else { none }
  })

  :swap(site, serial, model, replacement: if rng.chance(0.7) { rng.choice(nearby) } else { none })
}

// Working units mostly go on toward a server, and the others toward the depot.
table weight(move: Move, is_working: Bool) -> F64 {
  :install            | _                                     => 20.0
  :ship or :fail_in_server or :reach_site or :reach_depot | _ => 6.0
  :send_back or :pass | false                                 => 6.0
  :flunk or :mend     | false                                 => 1.5
  :lose               | _                                     => 0.8
  _                   | _                                     => 0.4
}

fn pick<T: Copy>(edit rng: Rng, choices: [T]) -> T {
  rng.choice(choices) else panic("there's always something to choose")
}
