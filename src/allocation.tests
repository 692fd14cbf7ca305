pub const good = Code("good")
pub const other = Code("other")

pub fn site(mean: F64, on_shelf: Size = 0, on_the_way: Size = 0, empty_bays: Size = 0) -> Outlook {
  Outlook {
    site: Code("site"),
    fitting: [good],
    stock: Stock { on_shelf, on_the_way, empty_bays },
    demand: Demand.poisson(mean),
  }
}

test "a part goes to the site that's likeliest to run out" {
  expect best_site([site(0.5), site(2.0), site(1.0)], good) == 1
  expect best_site([site(0.5), site(2.0, on_shelf: 3)], good) == 0
  expect best_site([site(0.5), site(2.0, on_the_way: 3)], good) == 0
}

test "a site that's nearly sure to run out isn't given up on" {
  expect best_site([site(0.5), site(30.0)], good) == 1
}

test "of sites that are sure to run out, one that already has comes first" {
  expect best_site([site(500.0), site(0.1, empty_bays: 1)], good) == 1
  expect best_site([site(500.0), site(0.1, on_the_way: 1, empty_bays: 1)], good) == 0
}

test "a tie goes to the least cover, and then to the first code, in whatever order they're listed" {
  expect best_site([site(500.0, on_shelf: 2), site(400.0, on_the_way: 1)], good) == 1

  // Most locales would put "aa" before "a-z".
  (first, second) =
    (Outlook { ..site(1.0), site: Code("a-z") }, Outlook { ..site(1.0), site: Code("aa") })
  expect best_site([first, second], good) == 0 and best_site([second, first], good) == 1
}

test "a part stays if it fits nowhere, or no site needs it" {
  expect best_site([], good) is none
  expect best_site([site(2.0)], other) is none
  expect best_site([site(0.0), site(0.1, on_shelf: 20)], good) is none
}

test "equal sites take turns" {
  var sites: List<Outlook> = [site(1.0), site(1.0)]
  for expected in [0, 1, 0, 1] { expect send(edit sites, good) == expected }
}

type Few = Int where 0 <= it <= 5

test "one part at a time does as well as any way of sharing them" (
  a: u8,
  b: u8,
  c: u8,
  parts: Few,
) {
  before: List<Outlook> = [a, b, c].map(tenths => site(F64(tenths % 50) / 10.0))
  var sites = copy before
  for _ in 0..parts { _ = send(edit sites, good) }
  total = sites.sum(each => each.demand.shortfall(each.stock.cover()))

  for first in 0..=parts {
    for second in 0..=parts - first {
      shares = [first, second, parts - first - second]
      expect total <= [0, 1, 2].sum(at => before[at].demand.shortfall(shares[at]))
    }
  }
}
