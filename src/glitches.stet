// Finds wild readings, such as cosmic rays and flares, which can outweigh a whole planet.
import cpu/simd512
import ./columns { Log, Span }
import ./ranks
import ./rounding { Step }
import ./trials { Hours }
import ./votes { Votes }

// A glitch is this many times further from its neighbors than readings usually are from each other,
// which is over 7 standard deviations of the noise.
const min_jump = 8.0

// In a coarsely rounded log, noise alone can jump by two steps, however small it is.
const min_jump_steps = 2.5

// No jump in such a log counts as more than this many steps toward the usual one.
const max_usual_steps = 4.0

// Normal noise's median size is this share of its mean size.
const median_per_mean = 0.845

// A flare is this many times further above the median than the upper quartile is, which is over 6
// standard deviations.
const min_flare_height = 10.0

// In a coarsely rounded log, noise alone can be a step or two above the median.
const min_flare_steps = 3

// Only neighbors within half of `min_duration` count, so a reading that's alone in a transit
// because the log is sparse is kept.
pub fn smooth_spans(log: Log, min_duration: Hours) -> List<Span> {
  var steps = steps_of(log, min_duration / 2.0 / 24.0)
  unit = log.step().ln()
  usual = usual_jump(log, steps, unit)
  if usual == 0.0 { return log.whole() }
  for i in 1..log.size() {
    steps[i] /= max(min_jump * usual * step_error(log, i), min_jump_steps * unit)
  }

  columns.spans_where(log.size(), i => not is_glitch(steps[i], steps[i + 1]))
}

pub fn without_glitches(take log: Log, min_duration: Hours) -> Log {
  log.only(smooth_spans(log, min_duration))
}

// Returns how far apart neighbors usually are for their uncertainties, or 0 if there's no noise to
// judge by. `unit` is the size of one rounding step, or 0.
fn usual_jump(log: Log, steps: [F64], unit: F64) -> F64 {
  most = if unit == 0.0 { F64.infinity() } else { max_usual_steps * unit }
  var sizes = List<F64>()
  sizes.reserve_exact(log.size())
  for i in 1..log.size() {
    if not steps[i].is_nan() { sizes.push(min(steps[i].abs(), most) / step_error(log, i)) }
  }

  if sizes.is_empty() { return 0.0 }

  // A rounded log's median would be a whole number of steps, and often 0.
  if unit == 0.0 { ranks.median(sizes) } else { median_per_mean * sizes.sum() / F64(sizes.size) }
}

// Returns the uncertainty of the change from reading i - 1 to reading i.
inline fn step_error(log: Log, i: Int) -> F64 {
  (1.0 / log.weights[i - 1] + 1.0 / log.weights[i]).sqrt()
}

// Item i is the change from reading i - 1 to reading i, or NaN if they aren't neighbors.
simd fn steps_of(log: Log, reach: F64) -> List<F64> {
  simd512.enable()
  (times, fluxes) = (log.times.value[..], log.fluxes.value[..log.size()])
  var steps = List.filled(times.size + 1, F64.nan())
  edit inner = steps[..times.size]
  for i in 1..times.size {
    step = (fluxes[i] / fluxes[i - 1]).ln()
    inner[i] = if times[i] - times[i - 1] > reach { F64.nan() } else { step }
  }

  steps
}

// The edge of a transit is one jump, and a glitch is a jump and a jump back. A step of over 1 in
// size is a jump.
inline fn is_glitch(step_in: F64, step_out: F64) -> Bool {
  if step_in.abs() <= 1.0 or step_out.abs() <= 1.0 { return false }
  if step_in.is_nan() or step_out.is_nan() { return step_in.is_nan() != step_out.is_nan() }
  (step_in < 0.0) != (step_out < 0.0)
}

// Returns the readings that aren't too bright to be noise, given their uncertainties. Left in, the
// others make the rest of the log look like a dip. `log` has no drift, and `step` is how its fluxes
// were rounded before that was removed.
pub fn calm_spans(log: Log, step: Step) -> List<Span> {
  if log.size() == 0 { return [] }
  (fluxes, weights) = (log.fluxes.value[..], log.weights.value[..])
  median = Votes.of(weights).median(fluxes)
  heights = List.filled_by(fluxes.size, i => (fluxes[i] - median) * weights[i].sqrt())
  max_height = min_flare_height * ranks.quantile(heights, 0.75)
  max_flux = median * step.powi(min_flare_steps)
  has_noise = max_height > 0.0 or max_flux > median
  columns.spans_where(
    fluxes.size,
    i => heights[i] <= max_height or fluxes[i] <= max_flux or not has_noise,
  )
}
