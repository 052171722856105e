// Finds wild readings, such as cosmic rays and flares, which can outweigh a whole planet.
import cpu/simd512
import ./columns { Log }
import ./ranks
import ./rounding { Step }
import ./trials { Hours }

// A glitch is this many times further from its neighbors than readings usually are from each other,
// which is over 7 standard deviations of the noise.
const min_jump = 8.0

// In a coarsely rounded log, noise alone can jump by two steps, however small it is.
const min_jump_steps = 2.5

// No jump in such a log counts as more than this many steps toward the usual one.
const max_usual_steps = 4.0

// Normal noise's median size is this share of its mean size.
const median_per_mean = 0.845

// A flare is this many times further above the median than the upper quartile is, which is over 6
// standard deviations.
const min_flare_height = 10.0

// In a coarsely rounded log, noise alone can be a step or two above the median.
const min_flare_steps = 3

// Only neighbors within half of `min_duration` count, so a reading that's alone in a transit
// because the log is sparse is kept.
pub fn without_glitches(take log: Log, min_duration: Hours) -> Log {
  steps = steps_of(log, min_duration / 2.0 / 24.0)
  limit = jump_limit(steps, rounding.step_of(log.fluxes.value).ln())
  if limit == 0.0 { return log }
  log.only(columns.spans_where(log.size(), i => not is_glitch(steps[i], steps[i + 1], limit)))
}

// Returns 0 if there's no noise to judge a jump by. `unit` is the size of one rounding step, or 0.
fn jump_limit(steps: [F64], unit: F64) -> F64 {
  var sizes = steps.map(step => step.abs())
  sizes.retain(size => not size.is_nan())
  if sizes.is_empty() { return 0.0 }
  if unit == 0.0 { return min_jump * ranks.median(sizes) }

  // The median would be a whole number of rounding steps, and often 0.
  mean = sizes.sum(size => min(size, max_usual_steps * unit)) / F64(sizes.size)
  max(min_jump * median_per_mean * mean, min_jump_steps * unit)
}

// Item i is the change from reading i - 1 to reading i, or NaN if they aren't neighbors.
simd fn steps_of(log: Log, reach: F64) -> List<F64> {
  simd512.enable()
  (times, fluxes) = (log.times.value[..], log.fluxes.value[..log.size()])
  var steps = List.filled(times.size + 1, F64.nan())
  edit inner = steps[..times.size]
  for i in 1..times.size {
    step = (fluxes[i] / fluxes[i - 1]).ln()
    inner[i] = if times[i] - times[i - 1] > reach { F64.nan() } else { step }
  }

  steps
}

// The edge of a transit is one jump, and a glitch is a jump and a jump back.
inline fn is_glitch(step_in: F64, step_out: F64, limit: F64) -> Bool {
  if step_in.abs() <= limit or step_out.abs() <= limit { return false }
  if step_in.is_nan() or step_out.is_nan() { return step_in.is_nan() != step_out.is_nan() }
  (step_in < 0.0) != (step_out < 0.0)
}

// Returns the flux above which a reading is too bright to be noise. Left in, such readings make the
// rest of the log look like a dip. `fluxes` have no drift, and `step` is how they were rounded
// before that was removed.
pub fn flare_level(fluxes: [F64], step: Step) -> F64 {
  if fluxes.is_empty() { return F64.infinity() }
  (median, upper) = (ranks.median(fluxes), ranks.quantile(fluxes, 0.75))
  level = max(median + min_flare_height * (upper - median), median * step.powi(min_flare_steps))
  if level > median { level } else { F64.infinity() }
}
