// Failure rates and turnaround times, from a history that may be short or empty.

// What ended longer ago is forgotten, so that the estimates follow aging parts and new carriers.
pub const history: Duration = 24h * 365

// ## Failure rates

// Ten parts that each ran for half a year are five part-years.
pub data Experience { failures: Size, part_years: F64 }

// What was believed beforehand counts for as much as this many failures.
const weight_of_belief = 3.0

// Returns failures per part per year. A small site sees too few failures to go by, so its rate
// starts from that of all the other sites, which in turn starts from the maker's.
pub fn failure_rate(rated: F64, site: Experience, others: Experience) -> F64 {
  revised(revised(rated, others), site)
}

// This is the mean of a gamma prior, once it's been updated with a Poisson count.
fn revised(believed: F64, seen: Experience) -> F64 {
  (weight_of_belief + F64(seen.failures)) / (weight_of_belief / believed + seen.part_years)
}

// ## Turnaround times

// How long one leg of the loop has taken, in seconds.
pub data Timings { finished: Size, finished_seconds: Size, unfinished_seconds: List<Size> }

// Returns the mean, with the quote counted as one more trip. A trip that's still going counts for
// its time so far if that's above the mean, or a site whose parts are stuck in customs would look
// fine.
pub fn typical_seconds(quoted_seconds: Size, timings: Timings) -> Int {
  spec finished_mean = (quoted_seconds + timings.finished_seconds) / (1 + timings.finished)

  // A trip that's only just begun never makes a site look quicker to reach.
  claim result >= finished_mean
  claim if timings.unfinished_seconds.is_empty() { result == finished_mean }

  var total: Int = quoted_seconds + timings.finished_seconds, trips: Int = 1 + timings.finished
  for seconds in reverse timings.unfinished_seconds.sorted() {
    if seconds <= total / trips { break }
    total += seconds
    trips += 1
  }

  total / trips
}
