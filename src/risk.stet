// A site's risk of running out, given how many failures it can expect before it's resupplied.
//
// Failures are taken to be independent, so their number has a Poisson distribution. Chances are
// whole millionths, so that sites are compared exactly.

pub const certain = 1_000_000

pub type Chance = Int where 0 <= it <= certain

// More than `floor + i` parts fail with the chance `chances[i]`. That many is certain for numbers
// below `floor`, and has no chance for those past the list's end.
pub type Demand { floor: Size, chances: List<Chance> }

// `cover` is how many failures the site has spares for. Below 0, it has already run out.
pub fn Demand.chance_of_running_out(self, cover: Int) -> Chance {
  claim if cover < 0 { result == certain }

  if cover < @floor {
    certain
  } else if cover - @floor < @chances.size {
    @chances[cover - @floor]
  } else {
    0
  }
}

// The risk: how many failures can be expected to have no spare, in millionths.
pub fn Demand.shortfall(self, cover: Int) -> Int {
  claim result == @exact_shortfall(cover)

  if cover < @floor { return (@floor - cover) * certain + @chances.sum() }
  if cover - @floor < @chances.size { @chances[cover - @floor..].sum() } else { 0 }
}

pub spec fn Demand.exact_shortfall(self, cover: Int) -> Int {
  covered = min(max(cover - @floor, 0), @chances.size)
  max(@floor - cover, 0) * certain + @chances[covered..].sum()
}

// One more spare is only used if the site would have run out without it.
pub proof fn a_spare_saves_the_chance_of_running_out(demand: Demand, cover: Int) {
  require Int.min_value() <= cover <= Int.max_value()

  claim demand.exact_shortfall(cover) - demand.exact_shortfall(cover + 1)
    == demand.chance_of_running_out(cover)
}

// Counts that are this much less likely than the likeliest add up to far less than a millionth.
const negligible = 1e-12

// This works outward from the likeliest count, since the usual formula's terms overflow a float
// once a few hundred failures are expected.
pub fn Demand.poisson(mean: F64) -> Demand {
  likeliest = mean.to_int(low: 0) else panic("a mean is a finite number, and isn't negative")

  var weights: List<F64> = [1.0], floor = likeliest, weight = 1.0
  while floor > 0 and weight > negligible {
    weight *= F64(floor) / mean
    weights.push(weight)
    floor -= 1
  }

  weights.reverse()
  weight = 1.0
  while weight > negligible {
    weight *= mean / F64(floor + weights.size)
    weights.push(weight)
  }

  Demand { floor, chances: chances_of_more(weights) }
}

// For each of the weights, returns the share of the total that comes after it.
fn chances_of_more(weights: [F64]) -> List<Chance> {
  total = weights.sum()
  var chances = List<Chance>(), later = 0.0
  for weight in reverse weights {
    chance = (later / total * F64(certain)).round().to_int(0, certain)
    chances.push(chance else panic("a part is no more than the total"))
    later += weight
  }

  chances.reverse()
  chances
}
