// Removes slow changes in the star's brightness, which would otherwise drown a transit.
import parallel
import ./columns { Log, Span }
import ./rounding { Step }
import ./trials { Days }
import ./votes { Votes }

const knots_per_window = 8.0

// Where the log is sparse, a window takes in this many readings on each side of its middle one, or
// else a lone reading in a transit would be its own median and vanish.
const min_neighbors = 7

// A gap ends a season if it's longer than both of these, unless the log is that sparse anyway.
const max_gap_windows = 2.0
const max_gap_days = 6.0

// A line to a noisy knot would tilt the precise readings on the way. So a knot is dropped if one
// that's within this many windows rests on readings that have this many times the weight.
const rival_windows = 2.0
const max_rival_weight_ratio = 100.0

// The star's usual flux at one time.
data Knot { time: F64, flux: F64 }

// A window's median, and the mean weight of its readings. The knot goes at their mean time, which
// beside a gap or a noisy night isn't the window's middle.
data Median { knot: Knot, weight: F64 }

// The readings between two long gaps, whose drift is measured by itself. The windows count from its
// first reading.
data Season { span: Span, start: F64, end: F64, windows: List<Span> }

// Returns a window that's long enough to see through a dip or a flare that `window` follows.
pub fn wide_window(window: Days) -> Days { min(4.0 * window, 1e8) }

// Divides each flux by a running median, which a short dip moves only a little. The readings
// outside `trusted`, such as those in a known transit, don't move it at all.
pub fn flattened(log: Log, window: Days, trusted: [Span]) -> Log {
  (times, weights) = (columns.pick(log.times, trusted), columns.pick(log.weights, trusted))
  var seasons = seasons_of(times.value, window)
  if seasons.is_empty() { return log }
  seasons[0].start = log.times[0]
  seasons[seasons.size - 1].end = log.times[log.size() - 1]

  // One pass leaves steps where the drift is steep, and a second takes those out.
  var fluxes = log.fluxes
  step = log.step()
  for _ in 0..2 {
    knots =
      knots_of(Log { times, fluxes: columns.pick(fluxes, trusted), weights }, seasons, window, step)
    fluxes.edit_value(list => divide(edit list, log.times.value, knots))
  }

  Log { ..log, fluxes }
}

fn knots_of(log: Log, seasons: [Season], window: Days, step: Step) -> List<Knot> {
  var knots = List<Knot>()
  for i, season in seasons {
    inner = without_noisy(running_median(log, season, step), window)

    // A season that's too short to have a slope of its own is joined to its neighbors by a line.
    has_slope = inner[inner.size - 1].time - inner[0].time >= window / 2.0
    if has_slope or i == 0 { knots.push(extrapolate(inner, season.start, window)) }
    knots.extend(inner)
    if has_slope or i == seasons.size - 1 {
      knots.push(extrapolate(inner.reversed(), season.end, window))
    }
  }

  knots
}

// The first knot is no later than the first reading.
fn divide(edit fluxes: [F64], times: [F64], knots: [Knot]) {
  var bounds: List<Int> = [0]
  for knot in knots[1..] {
    from = bounds[bounds.size - 1]
    bounds.push(skip_while(times, from, time => time < knot.time))
  }

  // allow(slow-guard): checking each bound once is nothing beside dividing the readings.
  parallel.parts(edit fluxes, bounds, (k, edit part) => {
    divide_between(edit part, times[bounds[k]..bounds[k + 1]], knots[k], knots[k + 1])
  })

  last = knots[knots.size - 1].flux
  for edit flux in fluxes[bounds[bounds.size - 1]..] { flux /= last }
}

simd fn divide_between(edit fluxes: [F64], times: [F64], before: Knot, after: Knot) {
  require fluxes.size == times.size

  // Working up from the fainter knot keeps rounding from ever reaching 0.
  (faint, bright) = if before.flux < after.flux { (before, after) } else { (after, before) }
  for i, time in times {
    fluxes[i] /= faint.flux
      + (bright.flux - faint.flux) * (time - faint.time) / (bright.time - faint.time)
  }
}

// Carries the drift's slope out to an end of a season, or else the outermost night would look like
// a dip. `knots` go inward from that end.
fn extrapolate(knots: [Knot], time: F64, window: Days) -> Knot {
  outer = knots[0]
  baseline = max(window / 2.0, (time - outer.time).abs())
  inner = knots.first_where(knot => (knot.time - outer.time).abs() >= baseline)
    else return Knot { time, flux: outer.flux }
  flux = outer.flux + (inner.flux - outer.flux) * (time - outer.time) / (inner.time - outer.time)

  // A steeper slope isn't slow drift, and could take the flux below 0.
  Knot { time, flux: flux.clamp(outer.flux / 2.0, outer.flux * 2.0) }
}

fn seasons_of(times: [F64], window: Days) -> List<Season> {
  var seasons = List<Season>(), from = 0
  for to in 1..=times.size {
    if to < times.size and not is_new_season(times, to, window) { continue }
    seasons.push(Season {
      span: Span { from, to },
      start: times[from],
      end: times[to - 1],
      windows: windows_of(times[from..to], window),
    })

    from = to
  }

  seasons
}

// A window that reached across such a gap would have its mean time moved far more than its median.
inline fn is_new_season(times: [F64], i: Int, window: Days) -> Bool {
  gap = times[i] - times[i - 1]
  if gap <= max(max_gap_windows * window, max_gap_days) { return false }
  is_dense_before = times.get(i - 1 - 2 * min_neighbors) is some(time) and times[i - 1] - time < gap
  is_dense_before or (times.get(i + 2 * min_neighbors) is some(time) and time - times[i] < gap)
}

fn windows_of(times: [F64], window: Days) -> List<Span> {
  var windows = List<Span>(), i = 0, from = 0, to = 0
  while times.get(i) is some(middle) {
    from = skip_while(times, from, time => time < middle - window / 2.0)
    to = skip_while(times, to, time => time <= middle + window / 2.0)
    windows.push(Span {
      from: min(from, max(i - min_neighbors, 0)),
      to: max(to, min(i + min_neighbors + 1, times.size)),
    })

    i = skip_while(times, i + 1, time => time < middle + window / knots_per_window)
  }

  windows
}

// Like `partition_point` from `start` on, but it looks near there first, which is in the cache.
inline fn skip_while(times: [F64], start: Size, is_early: fn(F64) -> Bool) -> Size {
  var from = start, step = 32
  while from + step <= times.size and is_early(times[from + step - 1]) {
    (from, step) = (from + step, 2 * step)
  }

  from + times[from..].first_items(step).partition_point(is_early)
}

fn running_median(log: Log, season: Season, step: Step) -> List<Median> {
  parallel.map(season.windows, window => {
    (from, to) = (season.span.from + window.from, season.span.from + window.to)
    votes = Votes.of(log.weights.value[from..to])
    knot = Knot {
      time: votes.time_of_median(log.times.value[from..to]),
      flux: rounding.middle(log.fluxes.value[from..to], votes, step),
    }

    Median { knot, weight: votes.mean_weight }
  })
}

// Returns the knots that aren't far noisier than one nearby, in order of time.
fn without_noisy(take medians: List<Median>, window: Days) -> List<Knot> {
  medians.sort_by(median => median.knot.time)
  reach = rival_windows * window
  var knots = List<Knot>(), from = 0, to = 0
  for median in medians {
    while median.knot.time - medians[from].knot.time > reach { from += 1 }
    while to < medians.size and medians[to].knot.time - median.knot.time <= reach { to += 1 }
    if medians[from..to].all(rival => rival.weight <= max_rival_weight_ratio * median.weight) {
      knots.push(median.knot)
    }
  }

  knots
}
