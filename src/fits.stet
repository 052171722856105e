// Fits one night's readings by least squares.
import math
import ./columns { Log, Span }

// Rounding alone can put a reading this far from a fit that it's really on.
const max_rounding = 1e-12

// A level is the natural logarithm of a flux. That's a magnitude in another unit, and so has the
// same fits.
pub data Points { levels: List<F64>, weights: List<F64> } where weights.size == levels.size

pub fn Points.of(log: Log, night: Span) -> Points {
  Points {
    levels: log.fluxes.value[night.from..night.to].map(flux => flux.ln()),
    weights: copy log.weights.value[night.from..night.to],
  }
}

pub inline fn Points.size(self) -> Size { @levels.size }

pub type Fit { level: F64 }

pub fn Points.fit(self) -> Fit {
  total = math.sum_of_pairs(@weights, @levels, (weight, level) => weight * level)
  Fit { level: total / math.sum(@weights) }
}

// Returns how much brighter each reading is than the fit.
pub fn Points.distances(self, fit: Fit) -> List<F64> {
  @levels.map(level => {
    distance = level - fit.level
    if distance.abs() <= max_rounding { 0.0 } else { distance }
  })
}

pub fn Points.variance(self, fit: Fit) -> F64 {
  math.sum_of_pairs(@weights, @distances(fit), (weight, distance) => weight * distance * distance)
    / F64(@size())
}
