// Removes slow changes in the star's brightness, which would otherwise drown a transit.
import math
import sorted
import ./logs { Reading }
import ./trials { Days }

const knots_per_window = 8.0

// Where the log is sparse, a window takes in this many readings on each side of its middle one, or
// else a lone reading in a transit would be its own median and vanish.
const min_neighbors = 7

// The star's usual flux at one time.
data Knot { time: F64, flux: F64 }

// Divides each flux by a running median, which a short dip moves only a little. The readings at
// times that are known to be in a transit don't move it at all. `readings` are in order of time.
pub fn flattened(
  take readings: List<Reading>,
  window: Days,
  is_in_transit: fn(F64) -> Bool,
) -> List<Reading> {
  // One pass leaves steps where the drift is steep, and a second takes those out.
  for _ in 0..2 {
    knots = running_median(readings.filter(reading => not is_in_transit(reading.time)), window)
    if knots.is_empty() { break }
    first = extrapolate(knots, readings[0].time, window)
    last = extrapolate(knots.reversed(), readings[readings.size - 1].time, window)
    divide(edit readings, [first] + knots + [last])
  }

  readings
}

// The first knot is no later than the first reading.
fn divide(edit readings: [Reading], knots: [Knot]) {
  var at: Size = 0
  for edit reading in readings {
    while at + 1 < knots.size and knots[at + 1].time <= reading.time { at += 1 }
    reading.flux /= if knots.get(at + 1) is some(next) {
      interpolate(knots[at], next, reading.time)
    } else {
      knots[at].flux
    }
  }
}

// Carries the drift's slope out to an end of the log, or else the outermost night would look like a
// dip. `knots` go inward from that end.
fn extrapolate(knots: [Knot], time: F64, window: Days) -> Knot {
  outer = knots[0]
  baseline = max(window / 2.0, (time - outer.time).abs())
  inner = knots.first_where(knot => (knot.time - outer.time).abs() >= baseline)
    else return Knot { time, flux: outer.flux }
  flux = outer.flux + (inner.flux - outer.flux) * (time - outer.time) / (inner.time - outer.time)

  // A steeper slope isn't slow drift, and could take the flux below 0.
  Knot { time, flux: flux.clamp(outer.flux / 2.0, outer.flux * 2.0) }
}

fn running_median(readings: [Reading], window: Days) -> List<Knot> {
  var knots = List<Knot>(), due = -F64.infinity()
  for i, middle in readings {
    if middle.time < due { continue }
    due = middle.time + window / knots_per_window
    from = readings.partition_point(reading => reading.time < middle.time - window / 2.0)
    to = readings.partition_point(reading => reading.time <= middle.time + window / 2.0)
    start = min(from, max(i - min_neighbors, 0))
    end = max(to, min(i + min_neighbors + 1, readings.size))
    knots.push(knot_of(readings[start..end]))
  }

  knots
}

// The knot goes where the readings are, which beside a gap isn't the window's middle.
fn knot_of(readings: [Reading]) -> Knot {
  Knot {
    time: math.sum_of(readings, reading => reading.time) / F64(readings.size),
    flux: median(readings.map(reading => reading.flux)),
  }
}

fn median(xs: [F64]) -> F64 {
  (sorted.quantiles(xs, [0.5]) else panic("a window has readings, and none is NaN"))[0]
}

fn interpolate(before: Knot, after: Knot, time: F64) -> F64 {
  // Working up from the fainter knot keeps rounding from ever reaching 0.
  (faint, bright) = if before.flux < after.flux { (before, after) } else { (after, before) }
  faint.flux + (bright.flux - faint.flux) * (time - faint.time) / (bright.time - faint.time)
}
