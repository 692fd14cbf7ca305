// A plain model of the service, which main.tests compares the server with. It follows the words of
// README.md and NOTES.md, and uses none of the server's code.

// ## One unit

pub type Move =
  | fail_in_server
  | install
  | send_back
  | reach_site
  | reach_depot
  | pass
  | flunk
  | mend
  | ship
  | lose
  | scrap

pub data Tracked { place: Text = "depot", condition: Text = "working", no_fault_returns: Int = 0 }

// Returns the unit as the move leaves it, or none if the move should be refused.
pub fn Tracked.after(self, move: Move, fits: Bool, empty: Int) -> Tracked? {
  is_spare = @condition == "working" and fits
  doubted = if @condition == "working" { "untested" } else { @condition }
  (place, condition) = match (move, @place[..]) {
    (:fail_in_server, "lost") if @condition == "faulty" => ("shelf", "faulty")
    (:fail_in_server, "installed" | "lost") => ("shelf", "suspect")
    (:install, "shelf") if is_spare and empty > 0 => ("installed", "working")
    (:send_back, "shelf") => ("to_depot", @condition[..])
    (:reach_site, "to_site" | "lost") => ("shelf", @condition[..])
    (:reach_depot, "to_depot" | "lost") => ("depot", doubted[..])
    (:pass, "depot") if @condition != "faulty" => ("depot", "working")
    (:flunk, "depot") => ("depot", "faulty")
    (:mend, "depot") => ("depot", "repaired")
    (:ship, "depot") if is_spare => ("to_site", "working")
    (:lose, "depot" | "to_site" | "shelf" | "installed" | "to_depot") => ("lost", doubted[..])
    (:scrap, "depot") => ("scrapped", @condition[..])
    else => return none
  }

  found_nothing = if move == :pass and @condition == "suspect" { 1 } else { 0 }
  Tracked { place, condition, no_fault_returns: @no_fault_returns + found_nothing }
}
