// Gives precise readings more say in a median.
//
// With one vote each, noisy readings can put a median further from the star's true brightness than
// the precise ones are, and that's enough to pass for a transit.
import math
import sorted
import cpu/simd512
import ./ranks

// This many readings share the largest vote, so that a mistyped uncertainty can't set the median.
const min_leaders = 8

// One vote each is quicker, and will do if a median then has at most this many times the variance.
const max_variance_ratio = 1.05

// A reading's vote is the square root of its weight. `each` is none if they all count the same.
pub type Votes { each: List<F64>?, pub readonly mean_weight: F64 }

pub fn Votes.of(weights: [F64]) -> Votes {
  require not weights.is_empty()

  if Votes.even(weights) is some(votes) { return votes }
  var ranked = copy weights
  last_leader = min(min_leaders, weights.size) - 1
  sorted.select_nth(edit ranked, last_leader, (a, b) => a > b)
  most = ranked[last_leader]
  capped = weights.map(weight => min(weight, most))
  Votes.even(capped) else Votes {
    each: capped.map(weight => weight.sqrt()),
    mean_weight: mean_of(capped, weight => weight),
  }
}

// Returns one vote each, if that will do.
simd fn Votes.even(weights: [F64]) -> Votes? {
  simd512.enable()
  mean_weight = mean_of(weights, weight => weight)
  if mean_weight > max_variance_ratio * mean_of(weights, weight => weight.sqrt()).powi(2) {
    return none
  }

  Votes { each: none, mean_weight }
}

inline fn mean_of(xs: [F64], term: fn(F64) -> F64) -> F64 { math.sum_of(xs, term) / F64(xs.size) }

// Returns the flux that has half of the votes on each side. The fluxes are above 0.
pub simd fn Votes.median(self, fluxes: [F64]) -> F64 {
  require not fluxes.is_empty()

  simd512.enable()
  votes = @each else return ranks.median(fluxes)
  half = math.sum(votes) / 2.0

  // Floats that aren't negative are in the order of their bits.
  var low = u64.max_value(), high: u64 = 0
  for flux in fluxes {
    (low, high) = (min(low, flux.bits()), max(high, flux.bits()))
  }

  while low < high {
    guess = low + (high - low) / 2
    level = F64.from_bits(guess)
    below = math.sum_of_pairs(fluxes, votes, (flux, vote) => if flux <= level { vote } else { 0.0 })
    if below >= half { high = guess } else { low = guess + 1 }
  }

  F64.from_bits(low)
}

// Returns the mean of the fluxes, with each brought within `low` to `high`.
pub inline fn Votes.clamped_mean(self, fluxes: [F64], low: F64, high: F64) -> F64 {
  votes = @each else return mean_of(fluxes, flux => min(max(flux, low), high))
  math.sum_of_pairs(fluxes, votes, (flux, vote) => vote * min(max(flux, low), high))
    / math.sum(votes)
}

// Returns the time at which a steady drift passes through the median. The drift sways a precise
// reading's vote more, as well as that vote being larger, so it counts twice over.
pub fn Votes.time_of_median(self, times: [F64]) -> F64 {
  votes = @each else return math.sum(times) / F64(times.size)
  math.sum_of_pairs(times, votes, (time, vote) => time * vote * vote)
    / math.sum_of(votes, vote => vote * vote)
}
