// These were worked out from the Poisson formula, to 60 digits.
const references: List<(F64, Int, Int, Int)> = [
  // The mean, the cover, the chance of running out, and the shortfall.
  (0.5, 0, 393_469, 500_000),
  (0.5, 1, 90_204, 106_531),
  (2.0, 3, 142_877, 218_018),
  (10.0, 10, 416_960, 1_251_100),
  (1000.0, 1050, 56_029, 798_048),
  (100_000.0, 100_300, 170_976, 29_063_892),
]

test "the risk agrees with the Poisson formula, for small sites and huge ones" {
  for (mean, cover, chance, shortfall) in references {
    demand = Demand.poisson(mean)
    expect demand.chance_of_running_out(cover) == chance
    expect is_near(demand.shortfall(cover), shortfall, demand)
  }
}

// A shortfall adds up chances that were each rounded to a millionth.
fn is_near(shortfall: Int, exact: Int, demand: Demand) -> Bool {
  (shortfall - exact).abs() <= 1 + demand.chances.size / 2
}

test "a site where nothing can fail has no risk, unless a bay is already empty" {
  demand = Demand.poisson(0.0)
  expect demand.chance_of_running_out(0) == 0 and demand.shortfall(0) == 0
  expect demand.chance_of_running_out(-2) == certain and demand.shortfall(-2) == 2 * certain
}

test "with no spares every failure is short of one, and more spares never add risk" (
  thousandths: u16,
) {
  demand = Demand.poisson(F64(thousandths) / 1000.0)
  expect is_near(demand.shortfall(0), Int(thousandths) * 1000, demand)
  for cover in 0..150 {
    expect demand.chance_of_running_out(cover + 1) <= demand.chance_of_running_out(cover)
  }
}
