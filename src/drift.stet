// Removes slow changes in the star's brightness, which would otherwise drown a transit.
import math
import cpu/simd512
import ./columns { Log, Span }
import ./ranks
import ./trials { Days }

const knots_per_window = 8.0

// Where the log is sparse, a window takes in this many readings on each side of its middle one, or
// else a lone reading in a transit would be its own median and vanish.
const min_neighbors = 7

// The star's usual flux at one time.
data Knot { time: F64, flux: F64 }

// The readings whose median is one knot. That goes at their mean time, which beside a gap isn't the
// window's middle.
data Window { span: Span, time: F64 }

// Divides each flux by a running median, which a short dip moves only a little. The readings
// outside `trusted`, such as those in a known transit, don't move it at all.
pub fn flattened(log: Log, window: Days, trusted: [Span]) -> Log {
  windows = windows_of(columns.pick(log.times, trusted).value, window)
  if windows.is_empty() { return log }

  // One pass leaves steps where the drift is steep, and a second takes those out.
  var fluxes = log.fluxes
  for _ in 0..2 {
    knots = running_median(columns.pick(fluxes, trusted).value, windows)
    first = extrapolate(knots, log.times[0], window)
    last = extrapolate(knots.reversed(), log.times[log.size() - 1], window)
    all_knots = [first] + knots + [last]
    fluxes.edit_value(list => divide(edit list, log.times.value, all_knots))
  }

  Log { ..log, fluxes }
}

// The first knot is no later than the first reading.
simd fn divide(edit fluxes: [F64], times: [F64], knots: [Knot]) {
  require fluxes.size == times.size, not knots.is_empty()

  simd512.enable()
  var from: Size = 0
  for at in 1..knots.size {
    to = from + times[from..].partition_point(time => time < knots[at].time)

    // Working up from the fainter knot keeps rounding from ever reaching 0.
    (before, after) = (knots[at - 1], knots[at])
    (faint, bright) = if before.flux < after.flux { (before, after) } else { (after, before) }
    edit part = fluxes[from..to]
    for i, time in times[from..to] {
      part[i] /= faint.flux
        + (bright.flux - faint.flux) * (time - faint.time) / (bright.time - faint.time)
    }

    from = to
  }

  last = knots[knots.size - 1].flux
  for edit flux in fluxes[from..] { flux /= last }
}

// Carries the drift's slope out to an end of the log, or else the outermost night would look like a
// dip. `knots` go inward from that end.
fn extrapolate(knots: [Knot], time: F64, window: Days) -> Knot {
  outer = knots[0]
  baseline = max(window / 2.0, (time - outer.time).abs())
  inner = knots.first_where(knot => (knot.time - outer.time).abs() >= baseline)
    else return Knot { time, flux: outer.flux }
  flux = outer.flux + (inner.flux - outer.flux) * (time - outer.time) / (inner.time - outer.time)

  // A steeper slope isn't slow drift, and could take the flux below 0.
  Knot { time, flux: flux.clamp(outer.flux / 2.0, outer.flux * 2.0) }
}

fn windows_of(times: [F64], window: Days) -> List<Window> {
  var windows = List<Window>(), i = 0
  while times.get(i) is some(middle) {
    from = times[..i].partition_point(time => time < middle - window / 2.0)
    to = i + times[i..].partition_point(time => time <= middle + window / 2.0)
    span = Span {
      from: min(from, max(i - min_neighbors, 0)),
      to: max(to, min(i + min_neighbors + 1, times.size)),
    }

    windows.push(Window {
      span,
      time: math.sum(times[span.from..span.to]) / F64(span.to - span.from),
    })

    i += 1 + times[i + 1..to].partition_point(time => time < middle + window / knots_per_window)
  }

  windows
}

fn running_median(fluxes: [F64], windows: [Window]) -> List<Knot> {
  windows.map(window => Knot {
    time: window.time,
    flux: ranks.median(fluxes[window.span.from..window.span.to]),
  })
}
