// Decides whether a site should pass a spare to a neighbor, and to which.
import ./allocation { Outlook }
import ./names { Code, Serial }
import ./risk { Chance }

// Couriers aren't free, so a transfer's gain has to exceed its cost by this much.
const least_margin = risk.certain / 10

// A site's own position among a family's outlooks, and those of the sites that it has lanes to. A
// site that doesn't use the family has no outlook, but may still have such a part on its shelf.
pub data Sender { site: Code, own: Size?, neighbors: List<Size> }
  where not (own is some(at) and neighbors.has(at))

// `gain` is the receiver's chance of running out, and `cost` is the sender's without the part.
pub data Offer { to: Size, gain: Chance, cost: Chance }

pub type Refusal = needed_here | not_needed

// Says where a working part on the sender's shelf would go.
pub fn offer(sites: [Outlook], sender: Sender, model: Code) -> Offer {
  var cost: Chance = 0
  if sender.own is some(own) and sites[own].fitting.has(model) {
    stock = sites[own].stock
    if stock.on_shelf <= stock.empty_bays { fail Refusal.needed_here }
    cost = sites[own].demand.chance_of_running_out(stock.cover() - 1)
  }

  to = allocation.best_among(sites, sender.neighbors, model) else fail Refusal.not_needed
  gain = sites[to].chance_of_running_out()
  if gain - cost < least_margin { fail Refusal.not_needed }
  Offer { to, gain, cost }
}

// Chooses a receiver for a part, and counts the part for it and no longer for the sender.
pub fn transfer(edit sites: List<Outlook>, sender: Sender, model: Code) -> Offer {
  made = offer(sites, sender, model)
  if sender.own is some(own) and sites[own].fitting.has(model) { sites[own].stock.on_shelf -= 1 }
  sites[made.to].stock.on_the_way += 1
  made
}

// A working part on a site's shelf.
pub data Spare { serial: Serial, model: Code, is_flagged: Bool, sender: Frozen<Sender> }

// Serial numbers are compared here, since a database's order depends on its locale.
fn Spare.wins_a_tie_with(self, other: Spare) -> Bool {
  if @is_flagged == other.is_flagged { @serial < other.serial } else { other.is_flagged }
}

// Returns the position of the spare whose transfer's gain would most exceed its cost.
pub fn best_spare(sites: [Outlook], spares: [Spare]) -> Size? {
  var chosen: Size? = none, widest = 0
  for at, spare in spares {
    offered = offer(sites, spare.sender, spare.model) catch _ { continue }
    margin = offered.gain - offered.cost
    if margin < widest { continue }
    if margin == widest and chosen is some(best) and not spare.wins_a_tie_with(spares[best]) {
      continue
    }

    chosen = at
    widest = margin
  }

  chosen
}
