// Corrects each night by itself, and makes noisy nights count for less.
import parallel
import ./calendar { Calendar }
import ./columns { Log }
import ./fits { Points }
import ./ranks

// No night counts as quieter than this share of the median night's variance.
const min_variance_share = 0.25

// A log's own numbers are within these ranges, which keep the search's sums finite. Only absurd
// readings are corrected to beyond them.
const max_flux = 1e30
const min_weight = 1e-150

// One night's distances from its fit, their weights, and its variance.
data Residuals { distances: List<F64>, weights: List<F64>, variance: F64 }

pub fn corrected(log: Log, calendar: Calendar) -> Log {
  joined(log, parallel.map(calendar.nights_in(log), night => {
    points = Points.of(log, night)
    fit = points.fit()
    Residuals {
      distances: points.distances(fit),
      weights: points.weights,
      variance: points.variance(fit),
    }
  }))
}

// Weights only matter relative to each other, so the median night's stay as they are.
fn joined(log: Log, nights: [Residuals]) -> Log {
  if nights.is_empty() { return log }
  median = ranks.median(nights.map(night => night.variance))
  var fluxes = List<F64>(), weights = List<F64>()
  fluxes.reserve_exact(log.size())
  weights.reserve_exact(log.size())
  for night in nights {
    scale = if median == 0.0 {
      1.0
    } else {
      median / max(night.variance, min_variance_share * median)
    }

    for distance in night.distances { fluxes.push(distance.exp().clamp(1.0 / max_flux, max_flux)) }
    for weight in night.weights { weights.push(max(scale * weight, min_weight)) }
  }

  Log { ..log, fluxes: Frozen.of(fluxes), weights: Frozen.of(weights) }
}
