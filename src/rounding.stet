// Finds the middle of fluxes that may be coarsely rounded, as magnitudes with two decimals are.
//
// A median of those is always one of the rounded values. So it can be half a step from the star's
// true brightness however many readings there are, and that's enough to pass for a transit.
import cpu/simd512
import ./ranks
import ./votes { Votes }

// The ratio of a brighter flux to a fainter one. It's 1 if the rounding is too fine to matter.
pub type Step = F64

// A reading flickers if its two neighbors are equal and it isn't. Rounding matters if at least this
// many do, and at least one in `max_flicker_spacing`.
const min_flickers = 10
const max_flicker_spacing = 100

// Arithmetic alone can put a reading this far from a line that it's on, and no log is rounded in
// steps of this size. Both are natural logarithms of a ratio.
const max_line_error = 1e-10
const max_flicker = 1.0

// Each of these about halves what's left of the median's error, or better.
const refinements = 6

// Returns the size of the usual flicker. That's one rounding step if the steps are coarser than the
// noise, and otherwise about as much as the noise.
pub simd fn step_of(fluxes: [F64]) -> Step {
  simd512.enable()
  var count = 0
  for i in 2..fluxes.size {
    count +%= Int(is_flicker(fluxes[i - 2], fluxes[i - 1], fluxes[i]))
  }

  if not matters(count, fluxes) { return 1.0 }

  var ratios = List<F64>()
  for i in 2..fluxes.size {
    (before, flux) = (fluxes[i - 2], fluxes[i - 1])
    if is_flicker(before, flux, fluxes[i]) { ratios.push(max(before, flux) / min(before, flux)) }
  }

  ranks.median(ratios)
}

// Does the same for fluxes that were then corrected for airmass. Those that were equal are no
// longer, but their logarithms are on a line against it, whatever the correction was.
pub fn step_along(fluxes: [F64], airmasses: [F64]) -> Step {
  levels = fluxes.map(flux => flux.ln())
  var ratios = List<F64>()
  for i in 3..levels.size {
    (x, y) = (airmasses[i - 3..i + 1], levels[i - 3..i + 1])
    if x[0] == x[2] or x[0] == x[3] or x[2] == x[3] { continue }
    slope = (y[3] - y[0]) / (x[3] - x[0])
    flicker = (y[1] - y[0] - slope * (x[1] - x[0])).abs()
    error = (y[2] - y[0] - slope * (x[2] - x[0])).abs()
    if error <= max_line_error and max_line_error < flicker < max_flicker {
      ratios.push(flicker.exp())
    }
  }

  if matters(ratios.size, fluxes) { ranks.median(ratios) } else { step_of(fluxes) }
}

inline fn matters(flicker_count: Int, fluxes: [F64]) -> Bool {
  flicker_count >= max(min_flickers, fluxes.size / max_flicker_spacing)
}

inline fn is_flicker(before: F64, flux: F64, after: F64) -> Bool {
  (before == after) & (flux != before)
}

// Returns the median, moved toward the mean of the fluxes that are within a step of it. Those that
// are further away count as one step, so a dip moves this about as little as it does a median.
pub simd fn middle(fluxes: [F64], votes: Votes, step: Step) -> F64 {
  simd512.enable()
  var level = votes.median(fluxes)
  if step == 1.0 { return level }
  for _ in 0..refinements {
    level = votes.clamped_mean(fluxes, level / step, level * step)
  }

  level
}
