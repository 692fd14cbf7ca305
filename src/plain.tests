// A plain model of the service, which scenes/against_model.tests compares the server with. It
// follows the words of README.md and NOTES.md, and uses none of the server's code.

// ## One unit

pub type Move =
  | fail_in_server
  | install
  | send_back
  | reach_site
  | reach_depot
  | pass
  | flunk
  | mend
  | ship
  | lose
  | scrap

pub data Tracked { place: Text = "depot", condition: Text = "working", no_fault_returns: Int = 0 }

// Returns the unit as the move leaves it, or none if the move should be refused.
pub fn Tracked.after(self, move: Move, fits: Bool, empty: Int) -> Tracked? {
  is_spare = @condition == "working" and fits
  doubted = if @condition == "working" { "untested" } else { @condition }
  (place, condition) = match (move, @place[..]) {
    (:fail_in_server, "lost") if @condition == "faulty" => ("shelf", "faulty")
    (:fail_in_server, "installed" | "lost") => ("shelf", "suspect")
    (:install, "shelf") if is_spare and empty > 0 => ("installed", "working")
    (:send_back, "shelf") => ("to_depot", @condition[..])
    (:reach_site, "to_site" | "lost") => ("shelf", @condition[..])
    (:reach_depot, "to_depot" | "lost") => ("depot", doubted[..])
    (:pass, "depot") if @condition != "faulty" => ("depot", "working")
    (:flunk, "depot") => ("depot", "faulty")
    (:mend, "depot") => ("depot", "repaired")
    (:ship, "depot") if is_spare => ("to_site", "working")
    (:lose, "depot" | "to_site" | "shelf" | "installed" | "to_depot") => ("lost", doubted[..])
    (:scrap, "depot") => ("scrapped", @condition[..])
    else => return none
  }

  found_nothing = if move == :pass and @condition == "suspect" { 1 } else { 0 }
  Tracked { place, condition, no_fault_returns: @no_fault_returns + found_nothing }
}

// ## The network

// Times are in days since 1970 began.
pub data Entry { at: F64, move: Move, site: Text?, before: Tracked }
pub data Transfer { from_site: Text, at: F64, transit_days: Int }

pub data Unit {
  model: Text,
  site: Text?,
  tracked: Tracked,
  registered_at: F64,
  history: List<Entry> = [],   // Transfers and corrections are left out, as no part of the loop.
  transfer: Transfer? = none,  // The one that it's on.
}

pub data Family { percent: Int, repair_days: Int }
pub data Count { from: F64, site: Text, family: Text, installed: Int }

// One site's parts of one family.
pub data Base { site: Text, family: Text, installed: Int, empty_bays: Int, models: List<Text> }

pub data Network {
  now: F64 = 0.0,
  transit_days: Map<Text, Int> = Map(),
  lanes: Map<(Text, Text), Int> = Map(),  // The transit days from one site to another.
  families: Map<Text, Family> = Map(),
  units: Map<Text, Unit> = Map(),
  bases: List<Base> = [],
  counts: List<Count> = [],  // Every count that an admin has given, in the order given.
}

// A model's code begins with its family's, as in "drive-a".
pub fn family_of(model: Str) -> Text { model.cut('-').0 }

// A request that changes something. A move's `site` only matters if a site records it, or it's a
// shipment. A lane with no `transit_days` is closed.
pub type Change =
  | register(serial: Text, model: Text, site: Text?, is_tested: Bool)
  | move(serial: Text, move: Move, site: Text)
  | swap(site: Text, failed: Text, model: Text, replacement: Text?)
  | recount(
    site: Text,
    family: Text,
    installed: Int,
    models: List<Text>,
    empty_bays: Int?,
    since: Int?,
  )
  | quote_site(site: Text, transit_days: Int)
  | quote_family(family: Text, quoted: Family)
  | set_lane(site: Text, to: Text, transit_days: Int?)
  | transfer(serial: Text, site: Text, to: Text)
  | correct(serial: Text, model: Text)

// Returns the network as the change leaves it, or none if the change should be refused.
pub fn Network.after(self, change: Change) -> Network? {
  match change {
    :register(serial, model, site, is_tested) => {
      tracked = Tracked {
        place: if site is none { "depot" } else { "shelf" },
        condition: if is_tested { "working" } else { "untested" },
      }

      @after_adding(serial, Unit { model, site, tracked, registered_at: @now })
    }
    :move(serial, move, site) => @after_move(serial, move, site)
    :swap(site, failed, model, replacement) => {
      running = Unit { model, site, tracked: Tracked { place: "installed" }, registered_at: @now }
      known = @after_adding(failed, running) else copy self
      pulled = try known.after_move(failed, :fail_in_server, site)
      spare = replacement else return pulled
      if family_of((try pulled.units.get(spare)).model) != family_of(model) { return none }
      pulled.after_move(spare, :install, site)
    }
    :recount(site, family, installed, models, corrected, since) => {
      empty_bays = corrected else @base(site, family).empty_bays
      if empty_bays > installed { return none }
      var next = @with_base(Base { site, family, installed, empty_bays, models })
      first = @counts_of(site, family).first()?.from else @now
      from = if since is some(day) { max(F64(day), first) } else { @now }
      next.counts.push(Count { from, site, family, installed })
      next
    }
    :quote_site(site, days) => {
      var next = copy self
      next.transit_days[site] = days
      next
    }
    :quote_family(family, quoted) => {
      var next = copy self
      next.families[family] = quoted
      next
    }
    :set_lane(site, to, transit_days) => {
      var next = copy self
      if transit_days is some(days) {
        next.lanes[(site, to)] = days
      } else {
        _ = next.lanes.swap_remove((site, to))
      }

      next
    }
    :transfer(serial, site, to) => {
      var next = copy self
      edit sent = try next.units.get(serial)
      sent.tracked.place = "to_site"
      sent.site = to
      sent.transfer = Transfer {
        from_site: site,
        at: @now,
        transit_days: try @lanes.get((site, to)),
      }

      next
    }
    :correct(serial, model) => {
      var next = copy self
      edit unit = try next.units.get(serial)
      if family_of(model) != family_of(unit.model) { return none }
      if unit.tracked.place == "scrapped" and model != unit.model { return none }
      unit.model = model
      next
    }
  }
}

fn Network.after_adding(self, serial: Str, unit: Unit) -> Network? {
  if @units.has(serial) { return none }
  var next = copy self
  next.units[serial] = unit
  next
}

fn Network.after_move(self, serial: Str, move: Move, site: Str) -> Network? {
  unit = try @units.get(serial)
  base = @base(site, family_of(unit.model))
  is_by_site = move is :fail_in_server | :install | :send_back | :reach_site
  if is_by_site and unit.site is some(recorded) and recorded != site { return none }
  if move == :fail_in_server and base.empty_bays == base.installed { return none }
  tracked = try unit.tracked.after(move, base.models.has(unit.model), base.empty_bays)

  var next = match move {
    :fail_in_server => @with_base(Base { ..base, empty_bays: base.empty_bays + 1 })
    :install => @with_base(Base { ..base, empty_bays: base.empty_bays - 1 })
    else => copy self
  }

  edit moved = next.units.get(serial) else panic("it was there before")
  moved.tracked = tracked
  moved.transfer = none
  moved.site = if is_by_site or move == :ship { site } else { none }
  moved.history.push(Entry { at: @now, move, site: moved.site, before: unit.tracked })
  next
}

// A site that was never counted has none of the family.
pub fn Network.base(self, site: Str, family: Str) -> Base {
  @bases.first_where(base => base.site == site and base.family == family)
    else Base { site, family, installed: 0, empty_bays: 0, models: [] }
}

fn Network.with_base(self, base: Base) -> Network {
  others = @bases.filter(other => other.site != base.site or other.family != base.family)
  Network { ..self, bases: others + [base] }
}

fn Network.counts_of(self, site: Str, family: Str) -> List<Count> {
  @counts.filter(count => count.site == site and count.family == family)
}

// Counts a base's spares on the "shelf", or on their way "to_site".
pub fn Network.spares(self, base: Base, place: Str) -> Int {
  @units.count((_, unit) => {
    unit.site == some(base.site)
      and unit.tracked.place == place
      and unit.tracked.condition == "working"
      and base.models.has(unit.model)
  })
}

// ## Estimates
// These are worked out afresh from the whole history.

const year = 365.0

// The server reads the clock a moment after the test does, and times a leg in whole seconds. So an
// estimate may differ from the model's by this share.
pub const drift = 0.0001

fn Network.is_recent(self, at: F64) -> Bool { @now - at < year }

fn Network.failures(self, base: Base) -> F64 {
  units = @units.values().filter(unit => family_of(unit.model) == base.family)
  swaps = units.flat_map(unit => unit.history.filter(entry => entry.move == :fail_in_server))
  F64(swaps.count(swap => swap.site == some(base.site) and @is_recent(swap.at)))
}

// A count only stands for the time that no later one covers.
fn Network.part_years(self, base: Base) -> F64 {
  counts = @counts_of(base.site, base.family)
  var part_days = 0.0
  for at, count in counts {
    from = max(count.from, @now - year)
    until = counts[at + 1..].map(later => later.from).min() else @now
    if from < until { part_days += F64(count.installed) * (until - from) }
  }

  part_days / year
}

fn Network.quoted(self, family: Str) -> Family {
  @families.get(family) else panic("a family is quoted before it's used")
}

fn Network.transit(self, site: Str) -> Int {
  @transit_days.get(site) else panic("a site is quoted before it's used")
}

// Failures per part per year. Each earlier figure counts for as much as three failures.
pub fn Network.failure_rate(self, base: Base) -> F64 {
  others = @bases.filter(other => other.family == base.family and other.site != base.site)
  rated = F64(@quoted(base.family).percent) / 100.0
  elsewhere = (3.0 + others.sum(other => @failures(other)))
    / (3.0 / rated + others.sum(other => @part_years(other)))
  (3.0 + @failures(base)) / (3.0 / elsewhere + @part_years(base))
}

pub table Leg | ends_with: Move {
  return_trip | :reach_depot
  repair      | :pass
  delivery    | :reach_site
}

fn Entry.begins(self, leg: Leg) -> Bool {
  was = @before.condition[..]
  match (leg, @move) {
    (:return_trip, :send_back) | (:delivery, :ship) => true
    (:repair, :reach_depot) => was is "suspect" | "faulty" | "repaired"
    (:repair, :flunk | :mend) => was is "working" | "untested"
    else => false
  }
}

// `subject` is the site of a trip, or the family of a repair. `days` is how long it took, or has
// taken so far.
pub data Timed { serial: Text, subject: Text, began: F64, days: F64, end: Move? }

pub fn Network.timed(self, leg: Leg) -> List<Timed> {
  var found = List<Timed>()
  for serial, unit in @units {
    for at, first in unit.history {
      if not first.begins(leg) { continue }
      last = unit.history[at + 1..].first_where(
        entry => entry.move == leg.ends_with or entry.move is :lose | :scrap
      )
      found.push(Timed {
        serial,
        subject: first.site else family_of(unit.model),
        began: first.at,
        days: (last?.at else @now) - first.at,
        end: last?.move,
      })
    }
  }

  found
}

// The mean, with the quote as one sample, and with as many of the longest unfinished ones as make
// it greatest. An unfinished one lasts until now, so it's always recent.
fn Network.typical_days(self, leg: Leg, subject: Str, quoted: Int) -> F64 {
  recent = @timed(leg).filter(one => one.subject == subject and @is_recent(one.began + one.days))
  var samples = recent.filter(one => one.end == some(leg.ends_with)).map(one => one.days)
  samples.push(F64(quoted))
  var greatest = samples.sum() / F64(samples.size)
  for unfinished in recent.filter(one => one.end is none).sorted_by(one => -one.days) {
    samples.push(unfinished.days)
    greatest = max(greatest, samples.sum() / F64(samples.size))
  }

  greatest
}

pub fn Network.turnaround_days(self, base: Base) -> F64 {
  transit_days = @transit(base.site)
  @typical_days(:return_trip, base.site, transit_days)
    + @typical_days(:repair, base.family, @quoted(base.family).repair_days)
    + @typical_days(:delivery, base.site, transit_days)
}

// Returns the serial numbers of the units that are overdue, in order.
pub fn Network.overdue(self) -> List<Text> {
  var serials = List<Text>()
  for leg in Leg.all {
    for one in @timed(leg) {
      quoted = if leg == :repair { @quoted(one.subject).repair_days } else { @transit(one.subject) }
      if one.end is none and one.days > 2.0 * F64(quoted) { serials.push(one.serial) }
    }
  }

  for serial, unit in @units {
    if unit.transfer is some(sent) and @now - sent.at > 2.0 * F64(sent.transit_days) {
      serials.push(serial)
    }

    if unit.tracked.place == "shelf" and unit.tracked.condition != "working" {
      put_there = unit.history.last_where(entry => entry.move is :fail_in_server | :reach_site)
      site = unit.site else panic("a shelf is at a site")
      days = @now - (put_there?.at else unit.registered_at)
      if days > 2.0 * F64(@transit(site)) { serials.push(serial) }
    }
  }

  serials.sorted()
}

pub fn Network.expected_failures(self, base: Base) -> F64 {
  F64(base.installed) * @failure_rate(base) * @turnaround_days(base) / year
}

pub fn Network.cover(self, base: Base) -> Int {
  @spares(base, "shelf") + @spares(base, "to_site") - base.empty_bays
}

// The chance of each number of failures from 0 to `most`, by Poisson's formula.
fn chances_up_to(most: Int, mean: F64) -> List<F64> {
  var chances = List<F64>(), chance = (-mean).exp()
  for failures in 0..=most {
    chances.push(chance)
    chance *= mean / F64(failures + 1)
  }

  chances
}

pub fn chance_of_running_out(cover: Int, mean: F64) -> F64 {
  1.0 - chances_up_to(cover, mean).sum()
}

// It's the failures less the cover, plus the spares that can be expected to be left over.
pub fn expected_shortfall(cover: Int, mean: F64) -> F64 {
  var left_over = 0.0
  for failures, chance in chances_up_to(cover, mean) { left_over += F64(cover - failures) * chance }
  mean - F64(cover) + left_over
}

// ## Shipments

// In millionths, if the expected failures are `scale` times the model's.
fn Network.chance(self, base: Base, scale: F64) -> F64 {
  (chance_of_running_out(@cover(base), @expected_failures(base) * scale) * 1e6).round()
}

// Says whether a part of this model may go to `site`, or may stay at the depot if that's none. Only
// where two chances are within the drift of each other may it go to either.
pub fn Network.is_right_choice(self, model: Str, site: Text?) -> Bool {
  @is_right_among(@bases.filter(base => base.models.has(model)), site)
}

fn Network.is_right_among(self, fitting: [Base], site: Text?) -> Bool {
  code = site else return fitting.all(base => @chance(base, 1.0 - drift) == 0.0)
  chosen = fitting.first_where(base => base.site == code) else return false
  at_most = @chance(chosen, 1.0 + drift)

  at_most > 0.0 and fitting.all(other => {
    at_least = @chance(other, 1.0 - drift)
    at_least < at_most
      or (at_least == at_most and (@cover(chosen), chosen.site) <= (@cover(other), other.site))
  })
}

pub fn Unit.is_ready(self) -> Bool {
  @tracked.place == "depot" and @tracked.condition == "working"
}

pub fn Unit.is_flagged(self) -> Bool { @tracked.no_fault_returns >= 2 }

// Returns the serial number and model of each unit that a plan should try to place, in order.
pub fn Network.in_order_of_plan(self, family: Str) -> List<(Text, Text)> {
  @units.entry_list()
    .filter(entry => entry.value.is_ready() and family_of(entry.value.model) == family)
    .sorted_by(entry => {
      sites = @bases.count(base => base.models.has(entry.value.model))
      (entry.value.is_flagged(), sites, entry.key[..])
    })
    .map(entry => (entry.key, entry.value.model))
}

// ## Transfers

// Returns the code that a transfer is refused with, whatever any other site needs.
pub fn Network.bar_to_sending(self, unit: Unit, site: Str) -> Text? {
  if unit.tracked.place != "shelf" or unit.site != some(site) { return "wrong_place" }
  if unit.tracked.condition != "working" { return "not_working" }
  base = @base(site, family_of(unit.model))
  left = @spares(base, "shelf") - 1
  if base.models.has(unit.model) and left < base.empty_bays { "needed_here" } else { none }
}

// In millionths, as `chance` is.
pub fn Network.cost(self, model: Str, site: Str, scale: F64) -> F64 {
  base = @base(site, family_of(model))
  if not base.models.has(model) { return 0.0 }
  (chance_of_running_out(@cover(base) - 1, @expected_failures(base) * scale) * 1e6).round()
}

fn Network.receivers(self, model: Str, site: Str) -> List<Base> {
  @bases.filter(base => base.models.has(model) and @lanes.has((site, base.site)))
}

// How far the best gain exceeds the cost, if the estimates err by `lean` in the transfer's favor.
fn Network.margin(self, model: Str, site: Str, lean: F64) -> F64 {
  gain = @receivers(model, site).map(base => @chance(base, 1.0 + lean)).max() else return 0.0
  gain - @cost(model, site, 1.0 - lean)
}

// Says whether a part that nothing bars may go to `to`, or may stay if that's none.
pub fn Network.is_right_transfer(self, model: Str, site: Str, to: Text?) -> Bool {
  if to is none { return @margin(model, site, -drift) < 100_000.0 }
  @margin(model, site, drift) >= 100_000.0 and @is_right_among(@receivers(model, site), to)
}

pub data Sendable { serial: Text, model: Text, site: Text, is_flagged: Bool }

pub fn Network.sendable(self, family: Str) -> List<Sendable> {
  @units.filter_map((serial, unit) => {
    site = try unit.site
    if family_of(unit.model) != family or @bar_to_sending(unit, site) is not none { return none }
    Sendable { serial, model: unit.model, site, is_flagged: unit.is_flagged() }
  })
}

// Says whether a list may have `first` ahead of `other`. Units of one model on one shelf are tied
// however the estimates drift.
pub fn Network.may_go_before(self, first: Sendable, other: Sendable) -> Bool {
  wins_tie = (first.is_flagged, first.serial) <= (other.is_flagged, other.serial)
  if first.model == other.model and first.site == other.site { return wins_tie }
  (at_most, at_least) =
    (@margin(first.model, first.site, drift), @margin(other.model, other.site, -drift))
  at_least < at_most or (at_least == at_most and wins_tie)
}
