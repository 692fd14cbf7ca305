// Where a unit can be, and what may happen to it there. Every change to a unit goes through `next`.
import json { Json }
import sql { Row }
import ./names { Code }

pub type Place = depot | to_site | shelf | installed | to_depot | lost | scrapped
pub Place is Json
pub Place is Row

pub type Condition =
  | untested  // It's new, or nobody has vouched for it since it came back or went missing.
  | suspect   // It was pulled from a server as failed, and the depot hasn't looked at it yet.
  | faulty    // It failed a test.
  | repaired  // It has been mended, and hasn't been tested since.
  | working

pub Condition is Json
pub Condition is Row

pub data State is Row {
  place: Place,
  site: Code?,  // The site that it's at, going to or coming from.
  condition: Condition,
  no_fault_returns: Size = 0,
  from_site: Code? = none,  // The site that sent it, while it's on a transfer.
} where (site is none) == (place is :depot | :lost | :scrapped)

pub type Action =
  | pull(Code)
  | install(Code)
  | send_back(Code)
  | arrive_at_site(Code)
  | arrive_at_depot
  | pass_test
  | fail_test
  | repair
  | ship(Code)
  | transfer(from: Code, to: Code)
  | scrap
  | lose

// The site that the action leaves the unit at, going to or coming from.
pub fn Action.site(self) -> Code? {
  match self {
    :pull(site) | :install(site) | :send_back(site) | :arrive_at_site(site) | :ship(site) => site
    :transfer(_, to) => to
    :arrive_at_depot | :pass_test | :fail_test | :repair | :scrap | :lose => none
  }
}

pub type Refusal = wrong_place | not_working | incompatible | needs_repair

pub const returns_to_flag = 2

pub fn State.is_flagged(self) -> Bool {
  claim result == (@no_fault_returns >= 2)

  @no_fault_returns >= returns_to_flag
}

// The moves that the loop allows, from each place. This is what `next` is checked against, so it
// shares none of its helpers.
spec fn State.allows(self, action: Action, fits: Bool) -> Bool {
  is_spare = @condition == :working and fits
  match (@place, action) {
    (:installed, :pull(site)) => @site == some(site)
    (:shelf, :install(site)) => @site == some(site) and is_spare
    (:shelf, :send_back(site)) => @site == some(site)
    (:shelf, :transfer(from, _)) => @site == some(from) and is_spare
    (:to_depot, :arrive_at_depot) => true
    (:depot, :fail_test | :repair | :scrap) => true
    (:depot, :pass_test) => @condition != :faulty
    (:depot, :ship(_)) => is_spare
    (:to_site, :arrive_at_site(site)) => @site == some(site)
    (:installed | :shelf | :to_depot | :depot | :to_site, :lose) => true
    (:lost, :pull(_) | :arrive_at_site(_) | :arrive_at_depot) => true
    else => false
  }
}

// `fits` says whether the unit's model fits `action.site()`.
pub fn State.next(self, action: Action, fits: Bool) -> State {
  // Every move that the loop allows is accepted, and no other.
  claim succeeds == @allows(action, fits)

  // The unit ends up where the move takes it.
  claim if succeeds {
    match action {
      :pull(_) | :arrive_at_site(_) => result.place == :shelf
      :install(_) => result.place == :installed
      :send_back(_) => result.place == :to_depot
      :arrive_at_depot | :pass_test | :fail_test | :repair => result.place == :depot
      :ship(_) | :transfer(..) => result.place == :to_site
      :scrap => result.place == :scrapped
      :lose => result.place == :lost
    }
  }

  // Its condition is what the move shows of it. Being carried or stored shows nothing.
  claim if succeeds {
    match action {
      :pull(_) if @condition != :faulty => result.condition == :suspect
      :pass_test => result.condition == :working
      :fail_test => result.condition == :faulty
      :repair => result.condition == :repaired
      :arrive_at_depot | :lose if @condition == :working => result.condition == :untested
      else => result.condition == @condition
    }
  }

  // A unit is only shipped from the depot, so it's never on its way to two sites.
  claim if succeeds and action is :ship(site) {
    @place == :depot and result.place == :to_site and result.site == some(site)
  }

  // A site only transfers a unit from its own shelf. The unit names its sender until its next move.
  claim if succeeds {
    match action {
      :transfer(from, to) => @place == :shelf
        and @site == some(from)
        and result.site == some(to)
        and result.from_site == some(from)
      else => result.from_site is none
    }
  }

  // A site's other moves only touch its own units and lost ones, and don't pass them to another
  // site.
  claim if succeeds
      and action is :pull(site) | :install(site) | :send_back(site) | :arrive_at_site(site) {
    result.site == some(site) and (@site == some(site) or @place == :lost)
  }

  // A unit that was pulled as failed and then passes, with no repair, had no fault found.
  claim if succeeds {
    was_no_fault_found = @condition == :suspect and result.condition == :working
    result.no_fault_returns == @no_fault_returns + if was_no_fault_found { 1 } else { 0 }
  }

  // The rest follow from those above, and are restated on purpose. Those say what each move does,
  // and will change with the moves. These say what must never happen, whatever the moves are.

  // A unit that there's any reason to doubt stops being working, and so can't count as a spare.
  claim if succeeds and action is :pull(_) | :fail_test | :repair | :lose | :arrive_at_depot {
    result.condition != :working
  }

  // Only a repair makes up for a failed test, wherever the unit goes in between.
  claim if succeeds and @condition == :faulty and action != :repair { result.condition == :faulty }

  // A scrapped unit never comes back.
  claim if @place == :scrapped { fails }

  // Only a working unit that fits is sent to a site or put in a server.
  claim if succeeds and result.place is :to_site | :installed { @condition == :working and fits }

  // A unit is only put in a server from that site's own shelf, so never while it's on its way.
  claim if succeeds and result.place == :installed { @place == :shelf and @site == result.site }

  // A unit only comes to be working by passing a test at the depot.
  claim if succeeds and result.condition == :working and @condition != :working {
    action == :pass_test and @place == :depot
  }

  // Nothing clears a flag.
  claim if succeeds and @is_flagged() { result.is_flagged() }

  if not @is_placed_for(action) { fail Refusal.wrong_place }
  if action is :install(_) | :ship(_) | :transfer(..) {
    if @condition != :working { fail Refusal.not_working }
    if not fits { fail Refusal.incompatible }
  }

  // A fault that comes and goes is still a fault.
  if action == :pass_test and @condition == :faulty { fail Refusal.needs_repair }

  is_no_fault_found = action == :pass_test and @condition == :suspect
  State {
    place: place_after(action),
    site: action.site(),
    condition: condition_after(action, @condition),
    no_fault_returns: @no_fault_returns + if is_no_fault_found { 1 } else { 0 },
    from_site: if action is :transfer(from, _) { from } else { none },
  }
}

// A lost unit can turn up anywhere.
fn State.is_placed_for(self, action: Action) -> Bool {
  match action {
    :pull(site) => @is_at(:installed, site) or @place == :lost
    :install(site) | :send_back(site) | :transfer(site, _) => @is_at(:shelf, site)
    :arrive_at_site(site) => @is_at(:to_site, site) or @place == :lost
    :arrive_at_depot => @place is :to_depot | :lost
    :pass_test | :fail_test | :repair | :ship(_) | :scrap => @place == :depot
    :lose => @place is not :lost | :scrapped
  }
}

pub fn State.is_at(self, place: Place, site: Code) -> Bool {
  @place == place and @site == some(site)
}

table place_after(action: Action) -> Place {
  :pull(_) or :arrive_at_site(_) => :shelf
  :install(_)                    => :installed
  :send_back(_)                  => :to_depot
  :arrive_at_depot or :pass_test or :fail_test or :repair => :depot
  :ship(_) or :transfer(..)      => :to_site
  :scrap                         => :scrapped
  :lose                          => :lost
}

table condition_after(action: Action, before: Condition) -> Condition {
  :pull(_)                  | :faulty  => :faulty  // It was lost, and still needs its repair.
  :pull(_)                  | _        => :suspect
  :pass_test                | _        => :working
  :fail_test                | _        => :faulty
  :repair                   | _        => :repaired
  :arrive_at_depot or :lose | :working => :untested
  _                         | _        => before
}
