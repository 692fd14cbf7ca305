// A plain model of the service, which main.tests compares the server with. It follows the words of
// README.md and NOTES.md, and uses none of the server's code.

// ## One unit

pub type Move =
  | fail_in_server
  | install
  | send_back
  | reach_site
  | reach_depot
  | pass
  | flunk
  | mend
  | ship
  | lose
  | scrap

pub data Tracked { place: Text = "depot", condition: Text = "working", no_fault_returns: Int = 0 }

// Returns the unit as the move leaves it, or none if the move should be refused.
pub fn Tracked.after(self, move: Move, fits: Bool, empty: Int) -> Tracked? {
  is_spare = @condition == "working" and fits
  doubted = if @condition == "working" { "untested" } else { @condition }
  (place, condition) = match (move, @place[..]) {
    (:fail_in_server, "lost") if @condition == "faulty" => ("shelf", "faulty")
    (:fail_in_server, "installed" | "lost") => ("shelf", "suspect")
    (:install, "shelf") if is_spare and empty > 0 => ("installed", "working")
    (:send_back, "shelf") => ("to_depot", @condition[..])
    (:reach_site, "to_site" | "lost") => ("shelf", @condition[..])
    (:reach_depot, "to_depot" | "lost") => ("depot", doubted[..])
    (:pass, "depot") if @condition != "faulty" => ("depot", "working")
    (:flunk, "depot") => ("depot", "faulty")
    (:mend, "depot") => ("depot", "repaired")
    (:ship, "depot") if is_spare => ("to_site", "working")
    (:lose, "depot" | "to_site" | "shelf" | "installed" | "to_depot") => ("lost", doubted[..])
    (:scrap, "depot") => ("scrapped", @condition[..])
    else => return none
  }

  found_nothing = if move == :pass and @condition == "suspect" { 1 } else { 0 }
  Tracked { place, condition, no_fault_returns: @no_fault_returns + found_nothing }
}

// ## The network

pub data Unit { model: Text, site: Text?, tracked: Tracked }

// One site's parts of one family.
pub data Base { site: Text, family: Text, installed: Int, empty_bays: Int, models: List<Text> }

pub data Network { units: Map<Text, Unit> = Map(), bases: List<Base> = [] }

// A model's code begins with its family's, as in "drive-a".
pub fn family_of(model: Str) -> Text { model.cut('-').0 }

// A request that changes something. A move's `site` only matters if a site records it, or it's a
// shipment.
pub type Change =
  | register(serial: Text, model: Text, site: Text?, is_tested: Bool)
  | move(serial: Text, move: Move, site: Text)
  | swap(site: Text, failed: Text, model: Text, replacement: Text?)
  | recount(site: Text, family: Text, installed: Int, models: List<Text>, empty_bays: Int?)

// Returns the network as the change leaves it, or none if the change should be refused.
pub fn Network.after(self, change: Change) -> Network? {
  match change {
    :register(serial, model, site, is_tested) => {
      tracked = Tracked {
        place: if site is none { "depot" } else { "shelf" },
        condition: if is_tested { "working" } else { "untested" },
      }

      @after_adding(serial, Unit { model, site, tracked })
    }
    :move(serial, move, site) => @after_move(serial, move, site)
    :swap(site, failed, model, replacement) => {
      running = Unit { model, site, tracked: Tracked { place: "installed" } }
      known = @after_adding(failed, running) else copy self
      pulled = try known.after_move(failed, :fail_in_server, site)
      spare = replacement else return pulled
      if family_of((try pulled.units.get(spare)).model) != family_of(model) { return none }
      pulled.after_move(spare, :install, site)
    }
    :recount(site, family, installed, models, corrected) => {
      empty_bays = corrected else @base(site, family).empty_bays
      if empty_bays > installed { return none }
      @with_base(Base { site, family, installed, empty_bays, models })
    }
  }
}

fn Network.after_adding(self, serial: Str, unit: Unit) -> Network? {
  if @units.has(serial) { return none }
  var next = copy self
  next.units[serial] = unit
  next
}

fn Network.after_move(self, serial: Str, move: Move, site: Str) -> Network? {
  unit = try @units.get(serial)
  base = @base(site, family_of(unit.model))
  is_by_site = move is :fail_in_server | :install | :send_back | :reach_site
  if is_by_site and unit.site is some(recorded) and recorded != site { return none }
  if move == :fail_in_server and base.empty_bays == base.installed { return none }
  tracked = try unit.tracked.after(move, base.models.has(unit.model), base.empty_bays)

  var next = match move {
    :fail_in_server => @with_base(Base { ..base, empty_bays: base.empty_bays + 1 })
    :install => @with_base(Base { ..base, empty_bays: base.empty_bays - 1 })
    else => copy self
  }

  edit moved = next.units.get(serial) else panic("it was there before")
  moved.tracked = tracked
  moved.site = if is_by_site or move == :ship { site } else { none }
  next
}

// A site that was never counted has none of the family.
pub fn Network.base(self, site: Str, family: Str) -> Base {
  @bases.first_where(base => base.site == site and base.family == family)
    else Base { site, family, installed: 0, empty_bays: 0, models: [] }
}

fn Network.with_base(self, base: Base) -> Network {
  others = @bases.filter(other => other.site != base.site or other.family != base.family)
  Network { ..self, bases: others + [base] }
}

// Counts a base's spares on the "shelf", or on their way "to_site".
pub fn Network.spares(self, base: Base, place: Str) -> Int {
  @units.count((_, unit) => {
    unit.site == some(base.site)
      and unit.tracked.place == place
      and unit.tracked.condition == "working"
      and base.models.has(unit.model)
  })
}
