// Finds wild readings, such as cosmic rays and flares, which can outweigh a whole planet.
import sorted
import ./logs { Reading }
import ./trials { Hours }

// A glitch is this many times further from its neighbors than readings usually are from each other,
// which is over 7 standard deviations of the noise.
const min_jump = 8.0

// A flare is this many times further above the median than the upper quartile is, which is over 6
// standard deviations.
const min_flare_height = 10.0

// Only neighbors within half of `min_duration` count, so a reading that's alone in a transit
// because the log is sparse is kept. `readings` are in order of time.
pub fn without_glitches(readings: [Reading], min_duration: Hours) -> List<Reading> {
  reach = min_duration / 2.0 / 24.0

  // Item i is the change from reading i - 1 to reading i, if they're neighbors.
  steps = List.filled_by(readings.size + 1, i => step_to(readings, i, reach))
  sizes = steps.filter_map(step => step.map(change => change.abs()))

  // If most neighbors are equal, as in a coarsely rounded log, there's nothing to judge a jump by.
  if sorted.quantiles(sizes, [0.5]) is some([usual]) and usual > 0.0 {
    var kept = List<Reading>()
    for i, reading in readings {
      if not is_glitch(steps[i], steps[i + 1], min_jump * usual) { kept.push(reading) }
    }

    return kept
  }

  copy readings
}

fn step_to(readings: [Reading], i: Int, reach: F64) -> F64? {
  before = try readings.get(i - 1)
  after = try readings.get(i)
  if after.time - before.time > reach { none } else { (after.flux / before.flux).ln() }
}

// The edge of a transit is one jump, and a glitch is a jump and a jump back.
fn is_glitch(step_in: F64?, step_out: F64?, limit: F64) -> Bool {
  match (step_in, step_out) {
    (some(a), some(b)) => min(a, b) < -limit and max(a, b) > limit
    (some(only), none) | (none, some(only)) => only.abs() > limit
    (none, none) => false
  }
}

// Returns the flux above which a reading is too bright to be noise. Left in, such readings make the
// rest of the log look like a dip. `readings` have no drift.
pub fn flare_level(readings: [Reading]) -> F64 {
  fluxes = readings.map(reading => reading.flux)
  if sorted.quantiles(fluxes, [0.5, 0.75]) is some([median, upper]) and upper > median {
    median + min_flare_height * (upper - median)
  } else {
    F64.infinity()
  }
}
