// Decides which site gets a working part.
import ./names { Code }
import ./risk { Chance, Demand }
import ./stock { Stock }

// All that the decision knows of one site's parts of one family.
pub data Outlook { site: Code, fitting: List<Code>, stock: Stock, demand: Demand }

pub fn Outlook.chance_of_running_out(self) -> Chance {
  @demand.chance_of_running_out(@stock.cover())
}

pub spec fn Outlook.exact_cover(self) -> Int {
  @stock.on_shelf + @stock.on_the_way - @stock.empty_bays
}

// How far the site's risk would fall if it were sent one more part.
pub spec fn Outlook.gain(self) -> Int {
  @demand.exact_shortfall(@exact_cover()) - @demand.exact_shortfall(@exact_cover() + 1)
}

pub spec fn Outlook.has_unfilled_bay(self) -> Bool {
  @stock.empty_bays > @stock.on_shelf + @stock.on_the_way
}

pub spec fn Outlook.could_use(self, model: Code) -> Bool { @fitting.has(model) and @gain() > 0 }

// By gain, then by the least cover, and then by code.
pub spec fn Outlook.ranks_with_or_above(self, other: Outlook) -> Bool {
  if @gain() != other.gain() { return @gain() > other.gain() }
  if @exact_cover() != other.exact_cover() { return @exact_cover() < other.exact_cover() }
  @site <= other.site
}

// Several sites may be certain to run out, so a tie goes to the one with the least cover, and then
// to the first by code. Codes are compared here, since a database's order depends on its locale.
pub fn Outlook.is_ahead_of(self, other: Outlook) -> Bool {
  (mine, theirs) = (@urgency(), other.urgency())
  mine > theirs or (mine == theirs and @site < other.site)
}

fn Outlook.urgency(self) -> (Int, Int) { (@chance_of_running_out(), -@stock.cover()) }

// Returns the position of the site that a part of this model should go to.
pub fn best_site(sites: [Outlook], model: Code) -> Size? {
  // The part goes to a site that could use it, and that no other such site outranks. It only stays
  // if there's none. These are `best_among`'s claims, with no site left out.
  claim if result is some(best) { best < sites.size and sites[best].could_use(model) }
  claim every site in sites {
    if site.could_use(model) {
      result is some(best) and sites[best].ranks_with_or_above(site)
    }
  }

  // A site that has already run out is never passed over for one that hasn't. This follows from the
  // ranking, and is restated on purpose, so that a change to the ranking can't lose it.
  claim every site in sites {
    if site.fitting.has(model) and site.has_unfilled_bay() {
      result is some(best) and sites[best].has_unfilled_bay()
    }
  }

  best_among(sites, List.filled_by(sites.size, at => at), model)
}

// Does the same for a part that can only reach the sites at these positions.
pub fn best_among(sites: [Outlook], reachable: [Size], model: Code) -> Size? {
  claim if result is some(best) {
    reachable.has(best) and best < sites.size and sites[best].could_use(model)
  }

  claim every at in reachable {
    if sites.get(at) is some(site) and site.could_use(model) {
      result is some(best) and sites[best].ranks_with_or_above(site)
    }
  }

  var chosen: Size? = none
  for at in reachable {
    site = sites[at]
    if site.chance_of_running_out() == 0 or not site.fitting.has(model) { continue }
    if chosen is some(best) and not site.is_ahead_of(sites[best]) { continue }
    chosen = at
  }

  chosen
}

// Chooses a site for a part, and counts the part as on its way there.
pub fn send(edit sites: List<Outlook>, model: Code) -> Size? {
  claim result == best_site(old sites, model)
  claim sites.size == (old sites).size
  claim every at, before in old sites {
    on_the_way = before.stock.on_the_way + if result == some(at) { 1 } else { 0 }
    sites[at] == Outlook { ..before, stock: Stock { ..before.stock, on_the_way } }
  }

  best = try best_site(sites, model)
  sites[best].stock.on_the_way += 1
  best
}
