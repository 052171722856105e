// Fits one night's readings by least squares.
import math
import ./columns { Log, Span }
import ./ranks

// Rounding alone can put a reading this far from a fit that it's really on.
const max_rounding = 1e-12

// No jump's square counts as more than this many times the median one, which is about 3
// standard deviations.
const max_jump_ratio = 20.0

// Two slopes agree if they're within this many standard errors.
const max_slope_score = 3.0

// A level is the natural logarithm of a flux. That's a magnitude in another unit, and so has the
// same fits. If the log has no airmasses, they're all equal here. `step` is how far
// apart rounding puts the levels, or 0.
pub data Points {
  times: List<F64>,
  levels: List<F64>,
  weights: List<F64>,
  airmasses: List<F64>,
  step: F64,
} where times.size == levels.size, weights.size == levels.size, airmasses.size == levels.size

pub fn Points.of(log: Log, night: Span) -> Points {
  Points {
    times: copy log.times.value[night.from..night.to],
    levels: log.fluxes.value[night.from..night.to].map(flux => flux.ln()),
    weights: copy log.weights.value[night.from..night.to],
    airmasses: match log.airmasses {
      some(column) => copy column.value[night.from..night.to]
      none => List.filled(night.size(), 1.0)
    },
    step: (log.known_step else 1.0).ln(),
  }
}

pub inline fn Points.size(self) -> Size { @levels.size }

// Returns the points whose positions pass a test.
pub fn Points.only(self, is_kept: fn(Int) -> Bool) -> Points {
  kept = List.filled_by(@size(), i => i).filter(i => is_kept(i))
  Points {
    times: kept.map(i => @times[i]),
    levels: kept.map(i => @levels[i]),
    weights: kept.map(i => @weights[i]),
    airmasses: kept.map(i => @airmasses[i]),
    step: @step,
  }
}

// A straight line through some points' mean airmass and mean level. `weight` is their total, and
// `spread` is the weighted sum of their airmasses' squares about the mean.
pub data Fit { airmass: F64, level: F64, slope: F64, weight: F64, spread: F64 }

pub fn Points.fit(self) -> Fit {
  require @size() > 0

  weight = math.sum(@weights)
  level = @weighted_sum(@levels, each => each) / weight

  // Subtracting one airmass first makes the spread exactly 0 if they're all equal.
  first = @airmasses[0]
  airmass = first + @weighted_sum(@airmasses, each => each - first) / weight
  spread = @weighted_sum(@airmasses, each => (each - airmass).powi(2))
  var rise = 0.0
  for i in 0..@size() {
    rise += @weights[i] * (@airmasses[i] - airmass) * (@levels[i] - level)
  }

  Fit { airmass, level, slope: if spread == 0.0 { 0.0 } else { rise / spread }, weight, spread }
}

// Returns the variance of this fit's error under the points of `other`, as a multiple of the
// variance of their own mean.
pub fn Fit.doubt_under(self, other: Fit) -> F64 {
  // This is infinite if the fit has no slope to go by, and the other points need one.
  reach = (other.airmass - @airmass).powi(2) + other.spread / other.weight
  other.weight * (1.0 / @weight + if reach == 0.0 { 0.0 } else { reach / @spread })
}

// A dip with a flat bottom has the slope of the rest of its night, and may show it far better. So
// this shares the two fits' slopes, if they agree for points of this variance.
pub fn Fit.steadied_by(self, other: Fit, variance: F64) -> Fit {
  if other.spread == 0.0 { return self }
  difference = other.slope - @slope
  slope_variance = variance / @spread + variance / other.spread
  if difference.powi(2) > max_slope_score.powi(2) * slope_variance { return self }
  spread = @spread + other.spread
  Fit { ..self, slope: @slope + difference * (other.spread / spread), spread }
}

// Returns how much brighter each reading is than the fit.
pub fn Points.distances(self, fit: Fit) -> List<F64> {
  List.filled_by(@size(), i => {
    distance = @levels[i] - fit.level - fit.slope * (@airmasses[i] - fit.airmass)
    if distance.abs() <= max_rounding { 0.0 } else { distance }
  })
}

pub fn Points.variance(self, fit: Fit) -> F64 {
  @weighted_sum(@distances(fit), distance => distance * distance) / F64(@size())
}

// Returns about what the variance would be without any dip, flare or spike, going by how far each
// reading is from the next. It's 0 for one point.
pub fn Points.jitter(self) -> F64 {
  if @size() < 2 { return 0.0 }
  distances = @distances(@fit())
  jumps = List.filled_by(@size() - 1, i => {
    (distances[i + 1] - distances[i]).powi(2) / (1.0 / @weights[i] + 1.0 / @weights[i + 1])
  })

  most = max_jump_ratio * ranks.median(jumps)
  usual = math.sum_of(jumps, jump => min(jump, most)) / F64(jumps.size)

  // In a coarsely rounded log, most jumps may be 0, though readings flicker by a step.
  max(usual, (@step / 2.0).powi(2) * math.sum(@weights) / F64(@size()))
}

inline fn Points.weighted_sum(self, xs: [F64], term: fn(F64) -> F64) -> F64 {
  math.sum_of_pairs(@weights, xs, (weight, x) => weight * term(x))
}
