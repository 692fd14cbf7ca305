// Decides whether a site should pass a spare to a neighbor, and to which.
import ./allocation { Outlook }
import ./names { Code, Serial }
import ./risk { Chance }
import ./stock { Stock }

// Couriers aren't free, so a transfer's gain has to exceed its cost by this much.
const least_margin = risk.certain / 10

// A site's own position among a family's outlooks, and those of the sites that it has lanes to. A
// site that doesn't use the family has no outlook, but may still have such a part on its shelf.
pub data Sender { site: Code, own: Size?, neighbors: List<Size> }
  where not (own is some(at) and neighbors.has(at))

// `gain` is the receiver's chance of running out, and `cost` is the sender's without the part.
pub data Offer { to: Size, gain: Chance, cost: Chance }

pub type Refusal = needed_here | not_needed

// Whether the shelf would be left with fewer spares than the site has empty bays.
spec fn Sender.needs(self, sites: [Outlook], model: Code) -> Bool {
  @own is some(own)
    and sites.get(own) is some(site)
    and site.fitting.has(model)
    and site.stock.on_shelf - 1 < site.stock.empty_bays
}

// How far the sender's risk would rise without the part.
spec fn Sender.loss(self, sites: [Outlook], model: Code) -> Int {
  if @own is some(own) and sites.get(own) is some(site) and site.fitting.has(model) {
    site.demand.exact_shortfall(site.exact_cover() - 1)
      - site.demand.exact_shortfall(site.exact_cover())
  } else {
    0
  }
}

// Whether it could send the part to the neighbor at `to`, for a gain of `margin` over the cost.
spec fn Sender.can_gain(self, sites: [Outlook], model: Code, to: Int, margin: Int) -> Bool {
  not @needs(sites, model)
    and sites.get(to) is some(site)
    and site.fitting.has(model)
    and site.gain() - @loss(sites, model) >= margin
}

// Says where a working part on the sender's shelf would go.
pub fn offer(sites: [Outlook], sender: Sender, model: Code) -> Offer {
  // It's refused just if an empty bay is waiting for the part, or no neighbor gains enough.
  claim (fails Refusal.needed_here) == sender.needs(sites, model)
  claim succeeds == any to in sender.neighbors { sender.can_gain(sites, model, to, 100_000) }

  // The part goes along a lane to a site that it fits, and the figures are the changes in risk.
  claim if succeeds {
    sender.neighbors.has(result.to)
      and sender.can_gain(sites, model, result.to, 100_000)
      and result.gain == sites[result.to].gain()
      and result.cost == sender.loss(sites, model)
  }

  // The neighbors are ranked as the sites are for a shipment.
  claim every at in sender.neighbors {
    if succeeds and sites.get(at) is some(other) and other.fitting.has(model) {
      sites[result.to].ranks_with_or_above(other)
        and if other.has_unfilled_bay() { sites[result.to].has_unfilled_bay() }
    }
  }

  var cost: Chance = 0
  if sender.own is some(own) and sites[own].fitting.has(model) {
    stock = sites[own].stock
    if stock.on_shelf <= stock.empty_bays { fail Refusal.needed_here }
    cost = sites[own].demand.chance_of_running_out(stock.cover() - 1)
  }

  to = allocation.best_among(sites, sender.neighbors, model) else fail Refusal.not_needed
  gain = sites[to].chance_of_running_out()
  if gain - cost < least_margin { fail Refusal.not_needed }
  Offer { to, gain, cost }
}

spec fn total_shortfall(sites: [Outlook]) -> Int {
  sites.sum(site => site.demand.exact_shortfall(site.exact_cover()))
}

// Chooses a receiver for a part, and counts the part for it and no longer for the sender.
pub fn transfer(edit sites: List<Outlook>, sender: Sender, model: Code) -> Offer {
  // It makes the offer that stood, and changes nothing else.
  claim succeeds == any to in sender.neighbors { sender.can_gain(old sites, model, to, 100_000) }
  claim if succeeds { result == offer(old sites, sender, model) } else { sites == old sites }
  claim sites.size == (old sites).size
  claim every at, before in old sites {
    if succeeds {
      is_sender = sender.own == some(at) and before.fitting.has(model)
      on_shelf = before.stock.on_shelf - if is_sender { 1 } else { 0 }
      on_the_way = before.stock.on_the_way + if result.to == at { 1 } else { 0 }
      sites[at] == Outlook { ..before, stock: Stock { ..before.stock, on_shelf, on_the_way } }
    }
  }

  // The last two follow from the rules for an offer, and are restated on purpose, so that a change
  // to those rules can't lose them.

  // The network as a whole is better off by at least a tenth of a part.
  claim if succeeds {
    total_shortfall(sites) <= total_shortfall(old sites) - 100_000
  }

  // Every empty bay that had a spare on the shelf still has one.
  claim every at, before in old sites {
    sites[at].stock.on_shelf >= min(before.stock.on_shelf, before.stock.empty_bays)
  }

  made = offer(sites, sender, model)
  if sender.own is some(own) and sites[own].fitting.has(model) { sites[own].stock.on_shelf -= 1 }
  sites[made.to].stock.on_the_way += 1
  made
}

// A working part on a site's shelf.
pub data Spare { serial: Serial, model: Code, is_flagged: Bool, sender: Frozen<Sender> }

// Serial numbers are compared here, since a database's order depends on its locale.
fn Spare.wins_a_tie_with(self, other: Spare) -> Bool {
  if @is_flagged == other.is_flagged { @serial < other.serial } else { other.is_flagged }
}

// Whether the spare could go anywhere for a gain of `margin` over the cost.
spec fn Spare.can_gain(self, sites: [Outlook], margin: Int) -> Bool {
  any to in @sender.neighbors { @sender.can_gain(sites, @model, to, margin) }
}

// Whether the spare can gain `margin`, no other can gain more, and it wins any tie.
spec fn Spare.leads(self, others: [Spare], sites: [Outlook], margin: Int) -> Bool {
  @can_gain(sites, margin) and every other in others {
    not other.can_gain(sites, margin + 1)
      and if other.can_gain(sites, margin) {
        (other.is_flagged and not @is_flagged)
          or (other.is_flagged == @is_flagged and @serial <= other.serial)
      }
  }
}

// Returns the position of the spare whose transfer's gain would most exceed its cost.
pub fn best_spare(sites: [Outlook], spares: [Spare]) -> Size? {
  claim match result {
    some(best) => best < spares.size and any margin: Int {
      margin >= 100_000 and spares[best].leads(spares, sites, margin)
    }
    none => every spare in spares { not spare.can_gain(sites, 100_000) }
  }

  var chosen: Size? = none, widest = 0
  for at, spare in spares {
    invariant match chosen {
      some(best) =>
        best < at and widest >= 100_000 and spares[best].leads(spares[..at], sites, widest)
      none => widest == 0 and every earlier in spares[..at] { not earlier.can_gain(sites, 100_000) }
    }

    offered = offer(sites, spare.sender, spare.model) catch _ { continue }
    margin = offered.gain - offered.cost
    if margin < widest { continue }
    if margin == widest and chosen is some(best) and not spare.wins_a_tie_with(spares[best]) {
      continue
    }

    chosen = at
    widest = margin
  }

  chosen
}
