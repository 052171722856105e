// The readings in the whole-number form that's quick to fold, and the way back to real units.
import math
import ./boxes { Dip }
import ./logs { Reading }
import ./tallies { Tally }
import ./trials { BinBits, Days, Trial }

pub const folds_at_once = 4

// A tick is about 5 ms.
const ticks_per_day = F64(1 << 24)

// The weights are scaled to add up to this, and so are the sizes of the dimmings. That's half of
// what a tally can hold, and the rest leaves room for each reading to be rounded up by 1.
const tally_budget = 1 << 30

// `tick` counts from the first reading, which is at phase 0 of every fold.
data Point { tick: u64, tally: Tally }

// One passage through a box that has readings in it. `cycle` counts periods from the first reading,
// and `start` and `end` are the times of its own first and last, to the nearest tick.
pub data Transit { cycle: Int, tally: Tally, start: F64, end: F64 }

pub fn Transit.spans(self, time: F64) -> Bool {
  margin = 2.0 / ticks_per_day
  @start - margin <= time <= @end + margin
}

pub type Score = F64 where it >= 0.0

pub type Series {
  points: List<Point>,
  first_time: F64,
  pub readonly total_weight: i32,
  mean_flux: F64,
  dimming_scale: F64,
  score_per_root_power: F64,
}

// Returns none if the brightness never changes, since there's then no noise to score against.
pub fn Series.of(readings: [Reading]) -> Series? {
  require readings.size < tally_budget

  first = try readings.first()

  // Rounding up gives every reading some weight, so no bin has dimming without it.
  weight_scale = F64(tally_budget) / math.sum_of(readings, reading => reading.weight)
  weights = readings.map(reading => (reading.weight * weight_scale).ceil())
  total_weight = math.sum(weights)

  // Subtracting one flux first makes a constant log's dimmings exactly 0.
  drops = readings.map(reading => first.flux - reading.flux)
  mean_drop = math.dot(weights, drops) / total_weight
  dimmings = drops.map(drop => drop - mean_drop)
  total_size = math.sum_of_pairs(weights, dimmings, (weight, dimming) => weight * dimming.abs())
  if total_size == 0.0 { return none }
  dimming_scale = F64(tally_budget) / total_size

  // Each rounding error is carried to the next reading, so that the dimmings add up to exactly 0.
  var points = List<Point>(), exact_total = 0.0, rounded_total = 0
  for i, reading in readings {
    exact_total += weights[i] * dimmings[i] * dimming_scale
    dimming = (if i == readings.size - 1 { 0 } else { nearest(exact_total) }) - rounded_total
    rounded_total += dimming
    points.push(Point {
      tick: u64(nearest((reading.time - first.time) * ticks_per_day)),
      tally: Tally(i32(nearest(weights[i])), i32(dimming)),
    })
  }

  // The noise is the readings' own scatter, so uncertainties only matter relative to each other.
  squares = math.sum_of_pairs(weights, dimmings, (weight, dimming) => weight * dimming * dimming)
  variance = squares / F64(readings.size)
  Series {
    points,
    first_time: first.time,
    total_weight: i32(nearest(total_weight)),
    mean_flux: first.flux - mean_drop,
    dimming_scale,
    score_per_root_power: (total_weight / variance).sqrt() / dimming_scale,
  }
}

// Returns the depth of a box that has this power, divided by the standard error of that depth.
pub fn Series.score(self, power: F32) -> Score { F64(power).sqrt() * @score_per_root_power }

// Returns the fraction of the star's light that's missing from these readings, against all others.
pub fn Series.depth(self, inside: Tally) -> F64 {
  missing = F64(inside.dimming()) / @dimming_scale
  flux_inside = @mean_flux - missing / F64(inside.weight())
  flux_outside = @mean_flux + missing / F64(@total_weight - inside.weight())
  1.0 - flux_inside / flux_outside
}

// Returns the readings in a box, a transit at a time and in order.
pub fn Series.transits(self, trial: Trial, dip: Dip) -> List<Transit> {
  step = phase_per_tick(trial.period)
  var transits = List<Transit>()
  for point in @points {
    if not dip.covers(bin_of(point, step, trial.bin_bits), trial.bin_count()) { continue }
    cycle = nearest(F64(point.tick) / ticks_per_day / trial.period - middle_phase(trial, dip))
    time = @time_of(point)
    if edit transits.last() is some(latest) and latest.cycle == cycle {
      latest.tally = latest.tally.plus(point.tally)
      latest.end = time
    } else {
      transits.push(Transit { cycle, tally: point.tally, start: time, end: time })
    }
  }

  transits
}

// Returns the time and the tally of each reading in a box.
pub fn Series.readings_in(self, trial: Trial, dip: Dip) -> List<(F64, Tally)> {
  step = phase_per_tick(trial.period)
  @points
    .filter(point => dip.covers(bin_of(point, step, trial.bin_bits), trial.bin_count()))
    .map(point => (@time_of(point), point.tally))
}

fn Series.time_of(self, point: Point) -> F64 { @first_time + F64(point.tick) / ticks_per_day }

// Returns the time of a transit's middle, on the log's own clock.
pub fn Series.mid_transit(self, trial: Trial, dip: Dip, transit: Transit) -> F64 {
  @first_time + (F64(transit.cycle) + middle_phase(trial, dip)) * trial.period
}

// Replaces each fold with the total of the readings in each of its trial's phase bins.
//
// Readings in a row often fall in the same bin, where each addition waits for the one before. The
// other folds fill that wait, and share the cost of loading the reading.
pub simd fn Series.fold(self, batch: [Trial], edit folds: [List<Tally>; folds_at_once]) {
  require batch.size == folds_at_once

  var steps = [u64(0); folds_at_once], bits = [batch[0].bin_bits; folds_at_once]
  for k in 0..folds_at_once {
    steps[k] = phase_per_tick(batch[k].period)
    bits[k] = batch[k].bin_bits
    folds[k].clear()
    folds[k].grow_to(batch[k].bin_count(), Tally.empty())
  }

  for point in @points {
    for k in 0..folds_at_once {
      edit bin = folds[k][bin_of(point, steps[k], bits[k])]
      bin = bin.plus(point.tally)
    }
  }
}

inline fn bin_of(point: Point, step: u64, bin_bits: BinBits) -> Int {
  Int((point.tick *% step) >> (64 - bin_bits))
}

// This is above 1 for some boxes that wrap.
fn middle_phase(trial: Trial, dip: Dip) -> F64 {
  (F64(dip.start) + F64(dip.width) / 2.0) / F64(trial.bin_count())
}

// A whole cycle is 2^64, so a phase wraps around by itself.
fn phase_per_tick(period: Days) -> u64 { u64(nearest(2.0.powi(64) / (period * ticks_per_day))) }

fn nearest(x: F64) -> Int {
  x.round().to_int() else panic("the log's ranges keep this finite")
}
