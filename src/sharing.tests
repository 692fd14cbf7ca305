import ./allocation { good, other, site }

fn first_to(neighbors: [Size]) -> Sender { Sender { site: Code("site"), own: 0, neighbors } }

test "a spare goes to the neediest neighbor that it fits, and costs what its sender would miss" {
  misfit = Outlook { ..site(9.0), fitting: [other] }
  sites = [site(2.0, on_shelf: 4), site(0.4), site(0.5), site(9.0), misfit]
  expect offer(sites, first_to([1, 2, 4]), good) == Offer { to: 2, gain: 393_469, cost: 142_877 }
  expect offer(sites, first_to([4]), good) fails Refusal.not_needed
  expect offer(sites, first_to([]), good) fails Refusal.not_needed
}

test "the gain has to exceed the cost by a tenth, to the millionth" {
  // With no spare, a site's chance of running out is 1 - exp(-mean).
  (a_tenth, just_under) = (site(-(0.9.ln())), site(-(0.900001.ln())))
  sites = [site(0.0, on_shelf: 1), a_tenth, just_under]
  expect offer(sites, first_to([1]), good) == Offer { to: 1, gain: 100_000, cost: 0 }
  expect offer(sites, first_to([2]), good) fails Refusal.not_needed
}

test "a site keeps a spare for each empty bay, whatever is on its way" {
  sites = [site(0.0, on_shelf: 2, on_the_way: 9, empty_bays: 2), site(9.0, empty_bays: 5)]
  expect offer(sites, first_to([1]), good) fails Refusal.needed_here
  expect offer(sites, first_to([]), good) fails Refusal.needed_here
  expect offer([site(0.0, on_shelf: 3, empty_bays: 2), site(9.0)], first_to([1]), good).cost == 0
}

test "a part that's no use to its sender costs nothing, and leaves its stock as it was" {
  before: List<Outlook> = [Outlook { ..site(9.0, 1, empty_bays: 3), fitting: [other] }, site(0.5)]
  var sites = copy before
  sender = Sender { site: Code("site"), own: each(some(0), none), neighbors: [1] }
  expect transfer(edit sites, sender, good) == Offer { to: 1, gain: 393_469, cost: 0 }
  expect sites == [before[0], site(0.5, on_the_way: 1)]
}

test "two sites that are both sure to run out don't trade" {
  sites = [site(500.0, on_shelf: 9), site(0.1, empty_bays: 1)]
  expect offer(sites, first_to([1]), good) fails Refusal.not_needed
}

test "each transfer is counted at both ends before the next" {
  var sites: List<Outlook> = [site(1.0, on_shelf: 6), site(1.0), site(1.0)]
  for expected in [1, 2, 1, 2] {
    expect transfer(edit sites, first_to([1, 2]), good).to == expected
  }

  expect transfer(edit sites, first_to([1, 2]), good) fails Refusal.not_needed
  expect sites == [site(1.0, on_shelf: 2), site(1.0, on_the_way: 2), site(1.0, on_the_way: 2)]
}

fn spare(serial: Str, own: Size, is_flagged: Bool = false) -> Spare {
  sender = Frozen.of(Sender { site: Code("site"), own, neighbors: [2] })
  Spare { serial: Serial(serial), model: good, is_flagged, sender }
}

test "the cheapest spare goes first, then an unflagged one, and then the first in ASCII order" {
  sites = [site(1.0, on_shelf: 4), site(1.0, on_shelf: 5), site(1.0)]

  // Most locales would put "AA" before "A-Z".
  (first, second) = each(
    (spare("B", 1, is_flagged: true), spare("A", 0)),
    (spare("B", 0), spare("A", 0, is_flagged: true)),
    (spare("A-Z", 0), spare("AA", 0)),
    (spare("A10", 0, is_flagged: true), spare("A9", 0, is_flagged: true)),
  )
  expect best_spare(sites, [first, second]) == 0 and best_spare(sites, [second, first]) == 1
}

test "a spare that would be refused is passed over" {
  sites = [site(0.0, on_shelf: 1, empty_bays: 1), site(1.0, on_shelf: 2), site(1.0)]
  expect best_spare(sites, [spare("A", 0), spare("B", 1)]) == 1
  expect best_spare(sites, [spare("A", 0)]) is none and best_spare(sites, []) is none
}
