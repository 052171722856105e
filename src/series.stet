// The readings in the whole-number form that's quick to fold, and the way back to real units.
import math
import ./logs { Reading }
import ./tallies { Tally }
import ./trials { Days, Trial }

// A tick is about 5 ms.
const ticks_per_day = F64(1 << 24)

// The weights are scaled to add up to this, and so are the sizes of the dimmings. That's half of
// what a tally can hold, and the rest leaves room for each reading to be rounded up by 1.
const tally_budget = 1 << 30

// `tick` counts from the first reading, which is at phase 0 of every fold.
pub data Point { tick: u64, tally: Tally }

pub type Series { pub readonly points: List<Point>, score_per_root_power: F64 }

// Returns none if the brightness never changes, since there's then no noise to score against.
pub fn Series.of(readings: [Reading]) -> Series? {
  require readings.size < tally_budget

  first = try readings.first()

  // Rounding up gives every reading some weight, so no bin has dimming without it.
  weight_scale = F64(tally_budget) / math.sum_of(readings, reading => reading.weight)
  weights = readings.map(reading => (reading.weight * weight_scale).ceil())
  total_weight = math.sum(weights)

  // Subtracting one flux first makes a constant log's dimmings exactly 0.
  drops = readings.map(reading => first.flux - reading.flux)
  mean_drop = math.dot(weights, drops) / total_weight
  dimmings = drops.map(drop => drop - mean_drop)
  total_size = math.sum_of_pairs(weights, dimmings, (weight, dimming) => weight * dimming.abs())
  if total_size == 0.0 { return none }
  dimming_scale = F64(tally_budget) / total_size

  // Each rounding error is carried to the next reading, so that the dimmings add up to exactly 0.
  var points = List<Point>(), exact_total = 0.0, rounded_total = 0
  for i, reading in readings {
    exact_total += weights[i] * dimmings[i] * dimming_scale
    dimming = (if i == readings.size - 1 { 0 } else { nearest(exact_total) }) - rounded_total
    rounded_total += dimming
    points.push(Point {
      tick: u64(nearest((reading.time - first.time) * ticks_per_day)),
      tally: Tally(i32(nearest(weights[i])), i32(dimming)),
    })
  }

  // The noise is the readings' own scatter, so uncertainties only matter relative to each other.
  squares = math.sum_of_pairs(weights, dimmings, (weight, dimming) => weight * dimming * dimming)
  variance = squares / F64(readings.size)
  Series { points, score_per_root_power: (total_weight / variance).sqrt() / dimming_scale }
}

// Returns the depth of a box that has this power, divided by the standard error of that depth.
pub fn Series.score(self, power: F32) -> F64 { F64(power).sqrt() * @score_per_root_power }

// Replaces `bins` with the total of the readings in each of the trial's phase bins.
pub simd fn Series.fold(self, trial: Trial, edit bins: List<Tally>) {
  bins.clear()
  bins.grow_to(trial.bin_count(), Tally.empty())
  step = phase_per_tick(trial.period)
  for point in @points {
    edit bin = bins[Int((point.tick *% step) >> (64 - trial.bin_bits))]
    bin = bin.plus(point.tally)
  }
}

// A whole cycle is 2^64, so a phase wraps around by itself.
fn phase_per_tick(period: Days) -> u64 { u64(nearest(2.0.powi(64) / (period * ticks_per_day))) }

fn nearest(x: F64) -> Int {
  x.round().to_int() else panic("the log's ranges keep this finite")
}
