// The readings in the whole-number form that's quick to fold, and the way back to real units.
part direct_sums, fold_lemmas, folding

import math
import cpu/simd512
import ./columns { Log, Span }
import ./boxes { Dip }
import ./tallies { Tally, packed }
import ./timeline { Tick, Timeline, lookahead, ticks_per_day }
import ./trials { BinBits, Trial, phase_per_tick }
import ./whole

// The weights are scaled to add up to this, and so are the sizes of the dimmings. That's half of
// what a tally can hold, and the rest leaves room for each reading to be rounded up by 1.
const tally_budget = 1 << 30

// One passage through a box that has readings in it. `cycle` counts periods from the first reading,
// and `start` and `end` are the times of its own first and last, to the nearest tick.
pub data Transit { cycle: Int, tally: Tally, start: F64, end: F64 }

pub fn Transit.middle(self) -> F64 { (@start + @end) / 2.0 }

pub fn Transit.spans(self, time: F64) -> Bool {
  margin = 2.0 / ticks_per_day
  @start - margin <= time <= @end + margin
}

pub type Score = F64 where it >= 0.0

pub type Series {
  pub readonly timeline: Timeline,
  pub readonly totals: List<Tally>,  // item i is for the first i readings
  first_time: F64,
  pub readonly total_weight: i32,
  mean_flux: F64,
  dimming_scale: F64,
  score_per_root_power: F64,
}
  claim @totals.size == @timeline.size + 1 and has_room(@totals)
  claim @total_weight == @totals[@timeline.size].weight()

// Returns none if the brightness never changes, since there's then no noise to score against.
pub simd fn Series.of(log: Log) -> Series? {
  require log.size() < tally_budget

  claim if result is some(series) { series.timeline.size == log.size() }

  simd512.enable()
  (times, fluxes, weights) =
    (log.times.value[..], log.fluxes.value[..log.size()], log.weights.value[..log.size()])
  first_time = try times.first()

  // Rounding up gives every reading some weight, so no bin has dimming without it.
  weight_scale = F64(tally_budget) / math.sum(weights)
  total_weight = math.sum_of(weights, weight => (weight * weight_scale).ceil())

  // Subtracting one flux first makes a constant log's dimmings exactly 0.
  first_flux = fluxes[0]
  mean_drop = weighted_sum(
    weights,
    weight_scale,
    fluxes,
    (weight, flux) => weight * (first_flux - flux),
  ) / total_weight
  total_size = weighted_sum(
    weights,
    weight_scale,
    fluxes,
    (weight, flux) => weight * (first_flux - flux - mean_drop).abs(),
  )
  if total_size == 0.0 { return none }
  dimming_scale = F64(tally_budget) / total_size

  // It's the running total that's rounded, so that the dimmings add up to exactly 0.
  var totals = List<Tally>(), exact_total = 0.0, weight_so_far = 0
  totals.reserve_exact(times.size + 1)
  totals.push(Tally.empty())
  for i in 0..times.size - 1 {
    weight = (weights[i] * weight_scale).ceil()
    exact_total += weight * (first_flux - fluxes[i] - mean_drop) * dimming_scale
    weight_so_far += weight.to_int() else panic("a weight is finite")
    totals.push(Tally(i32(weight_so_far), i32(whole.nearest(exact_total))))
  }

  totals.push(Tally(i32(whole.nearest(total_weight)), 0))
  if not check_room(totals) { panic("the budget leaves room for rounding") }

  // The noise is the readings' own scatter, so uncertainties only matter relative to each other.
  squares = weighted_sum(weights, weight_scale, fluxes, (weight, flux) => {
    dimming = first_flux - flux - mean_drop
    weight * dimming * dimming
  })

  variance = squares / F64(times.size)
  var ticks = List<Tick>()
  ticks.reserve_exact(times.size + lookahead)
  for time in times {
    ticks.push(whole.nearest((time - first_time) * ticks_per_day))
  }

  Series {
    timeline: Timeline.of(ticks),
    totals,
    first_time,
    total_weight: i32(whole.nearest(total_weight)),
    mean_flux: first_flux - mean_drop,
    dimming_scale,
    score_per_root_power: (total_weight / variance).sqrt() / dimming_scale,
  }
}

// The scales come from sums of floats, so this is checked in whole numbers.
simd fn check_room(totals: [Tally]) -> Bool {
  require 1 <= totals.size <= tally_budget

  claim if result { has_room(totals) }

  var all_weigh = true, dimming_size = 0
  for i in 0..totals.size - 1 {
    all_weigh &= totals[i + 1].weight() > totals[i].weight()
    dimming_size += (Int(totals[i + 1].dimming()) - totals[i].dimming()).abs()
  }

  all_weigh
    and totals[0].weight() == 0
    and totals[0].dimming() == 0
    and totals[totals.size - 1].dimming() == 0
    and dimming_size <= 2 * Int(i32.max_value())
}

// Adds up `term` of each reading's flux and its weight as a whole number.
inline fn weighted_sum(
  weights: [F64],
  scale: F64,
  fluxes: [F64],
  term: fn(F64, F64) -> F64,
) -> F64 {
  require weights.size == fluxes.size

  math.sum_of_pairs(weights, fluxes, (weight, flux) => term((weight * scale).ceil(), flux))
}

// Returns the depth of a box that has this power, divided by the standard error of that depth.
pub fn Series.score(self, power: F32) -> Score { F64(power).sqrt() * @score_per_root_power }

pub fn Series.power_at(self, score: F64) -> F32 { F32((score / @score_per_root_power).powi(2)) }

// Returns the fraction of the star's light that's missing from these readings, against all others.
pub fn Series.depth(self, inside: Tally) -> F64 {
  missing = F64(inside.dimming()) / @dimming_scale
  flux_inside = @mean_flux - missing / F64(inside.weight())
  flux_outside = @mean_flux + missing / F64(@total_weight - inside.weight())
  1.0 - flux_inside / flux_outside
}

pub inline fn Series.tally(self, from: Size, to: Size) -> Tally {
  require from <= to <= @timeline.size

  // A difference of running totals is what adding up the readings between them gives.
  claim result.weight() == range_list(from, to).sum(i => weight_of(@totals, i))
  claim result.dimming() == range_list(from, to).sum(i => dimming_of(@totals, i))

  proof difference_is_sum(@totals, from, to)
  @totals[to].minus(@totals[from])
}

// Calls `visit` with the readings in each passage through `count` bins from `start` on.
inline fn Series.each_passage(self, trial: Trial, start: Size, count: Size, visit: fn(Span)) {
  dial = Dial.of(trial, start)
  var at: Size = 0
  loop {
    passage = @next_passage(dial, count, at)
    if passage.size() == 0 { break }
    visit(passage)
    at = passage.to
  }
}

// Returns the readings in a box, a transit at a time and in order.
pub simd fn Series.transits(self, trial: Trial, dip: Dip) -> List<Transit> {
  var transits = List<Transit>()
  @each_passage(trial, dip.start, dip.width, passage => {
    days = F64(@timeline.ticks[passage.from]) / ticks_per_day
    transits.push(Transit {
      cycle: whole.nearest(days / trial.period - middle_phase(trial, dip)),
      tally: @tally(passage.from, passage.to),
      start: @time_of(passage.from),
      end: @time_of(passage.to - 1),
    })
  })

  transits
}

// Returns the time and the tally of each reading in a box.
pub fn Series.readings_in(self, trial: Trial, dip: Dip) -> List<(F64, Tally)> {
  var inside = List<(F64, Tally)>()
  @each_passage(trial, dip.start, dip.width, passage => {
    for i in passage.from..passage.to { inside.push((@time_of(i), @tally(i, i + 1))) }
  })

  inside
}

fn Series.time_of(self, index: Int) -> F64 {
  @first_time + F64(@timeline.ticks[index]) / ticks_per_day
}

// Returns the time of a transit's middle, on the log's own clock.
pub fn Series.mid_transit(self, trial: Trial, dip: Dip, transit: Transit) -> F64 {
  @first_time + (F64(transit.cycle) + middle_phase(trial, dip)) * trial.period
}

// This is above 1 for some boxes that wrap.
fn middle_phase(trial: Trial, dip: Dip) -> F64 {
  (F64(dip.start) + F64(dip.width) / 2.0) / F64(trial.bin_count())
}
