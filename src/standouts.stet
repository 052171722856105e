// Finds the stretch of a night that it helps the night's fit most to give a level of its own.
import ./columns { Span }
import ./curves { Kind }
import ./fits { Fit, Points }
import ./nights { max_length, min_side }

// A stretch's ends are first tried at this many places in a night.
const coarse_places = 64

// Its own level is `depth` below the rest, and takes `gain` off the weighted sum of squares.
pub data Standout { span: Span, depth: F64 = 0.0, gain: F64 = 0.0 }

// These are of the points' weights, and of their weighted distances from the fit and from its mean
// airmass.
data Totals { weight: F64 = 0.0, distance: F64 = 0.0, airmass: F64 = 0.0 }

// Item i of `totals` is for the first i points.
pub type Scan { times: [F64], fit: Fit, totals: List<Totals> }

pub fn Scan.of(points: Points) -> Scan {
  fit = points.fit()
  var totals: List<Totals> = [Totals {}]
  for i, distance in points.distances(fit) {
    weight = points.weights[i]
    totals.push(Totals {
      weight: totals[i].weight + weight,
      distance: totals[i].distance + weight * distance,
      airmass: totals[i].airmass + weight * (points.airmasses[i] - fit.airmass),
    })
  }

  Scan { times: points.times, fit, totals }
}

// Tries ends in coarse steps, and then moves each to the best point. The gain is 0 if there's none.
pub fn Scan.best(self, kind: Kind) -> Standout {
  size = @times.size
  var best = Standout { span: Span { from: 0, to: 0 } }
  step = size.ceil_div(coarse_places)
  for from in 0..size by step {
    for to in from + step..size by step { @challenge(edit best, from, to, kind) }
  }

  // A line can take up nearly all of a dip at dusk or dawn, unless its one edge is just right.
  for edge in 1..size {
    @challenge(edit best, 0, edge, kind)
    @challenge(edit best, edge, size, kind)
  }

  for _ in 0..2 {
    end = best.span.to
    for from in 0..end { @challenge(edit best, from, end, kind) }
    start = best.span.from
    for to in start + 1..=size { @challenge(edit best, start, to, kind) }
  }

  best
}

inline fn Scan.challenge(self, edit best: Standout, from: Size, to: Size, kind: Kind) {
  (before, after) = (@totals[from], @totals[to])
  dimming = before.distance - after.distance
  if kind.sign * dimming <= 0.0 { return }
  weight = after.weight - before.weight
  tilt = if @fit.spread == 0.0 {
    0.0
  } else {
    (after.airmass - before.airmass).powi(2) / @fit.spread
  }

  // This is the part of the stretch's weight that the fit can't take up.
  free_weight = weight - weight * (weight / @fit.weight) - tilt
  gain = dimming * dimming / free_weight
  if gain > best.gain and free_weight > 1e-9 * weight and @can_stand_out(from, to, kind) {
    best = Standout { span: Span { from, to }, depth: dimming / free_weight, gain }
  }
}

// A dip at one end of a night is just like a flare at the other, and dips are the more common.
// So it's a dip if it takes up to two thirds of the night. A longer stretch of either kind needs
// some readings on each side of it.
inline fn Scan.can_stand_out(self, from: Size, to: Size, kind: Kind) -> Bool {
  size = @times.size
  is_short = match kind {
    :dip => 3 * (to - from) <= 2 * size
    :flare => 3 * (to - from) < size
  }

  has_sides = min(from, size - to) >= min_side(size)
  (is_short or has_sides) and @times[to - 1] - @times[from] <= max_length
}
