const nothing = Experience { failures: 0, part_years: 0.0 }

fn percent(site: Experience, others: Experience) -> Text {
  (failure_rate(0.02, site, others) * 100.0).to_fixed(2)
}

test "with no history, the maker's rate is used" { expect percent(nothing, nothing) == "2.00" }

test "a new site is expected to do as the others have" {
  expect percent(nothing, Experience { failures: 597, part_years: 9850.0 }) == "6.00"
}

test "a long history of a site's own outweighs the rest" {
  expect percent(Experience { failures: 997, part_years: 9850.0 }, nothing) == "10.00"
}

test "a site is never thought safe for having had no failures, nor doomed by an early one" {
  expect percent(Experience { failures: 0, part_years: 150.0 }, nothing) == "1.00"
  expect percent(Experience { failures: 1, part_years: 0.0 }, nothing) == "2.67"
}

fn typical(finished: [Size], unfinished: [Size]) -> Int {
  timings = Timings {
    finished: finished.size,
    finished_seconds: finished.sum(),
    unfinished_seconds: copy unfinished,
  }

  typical_seconds(10, timings)
}

test "the quote gives way to what trips have taken" {
  expect typical([], []) == 10
  expect typical([30, 30, 30], []) == 25
}

test "an unfinished trip only counts once it's slower than the mean" {
  expect typical([30, 30, 30], [1, 11, 25]) == 25
  expect typical([30, 30, 30], [26, 100, 1]) == 40
}
