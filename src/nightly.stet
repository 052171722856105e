// Corrects each night by itself, and makes noisy nights count for less.
import math
import parallel
import ./calendar { Calendar }
import ./columns { Log, Span }
import ./fits { Points }
import ./ranks
import ./rounding

// No night counts as quieter than this share of the median night's variance.
const min_variance_share = 0.25

// A night's variance is measured outside its transits if that leaves this many readings, or half.
const min_outside = 10

// So is its fit, unless its error under the transits would then have over this many times the
// variance that they have themselves.
const max_doubt = 3.0

// It takes this many readings outside a box to show that a night's transit has another depth.
const min_witnesses = 3

// A difference of this many standard deviations is plain to see.
const plain_score = 3.0

// A log's own numbers are within these ranges, which keep the search's sums finite. Only absurd
// readings are corrected to beyond them.
const max_flux = 1e30
const min_weight = 1e-150

// One night's distances from its fit, their weights, and its variance.
pub data Residuals { distances: List<F64>, weights: List<F64>, variance: F64 }

// `is_inside` says which of the points are in a transit.
data MarkedNight { points: Points, is_inside: List<Bool> }

fn nights_of(log: Log, calendar: Calendar, trusted: [Span]) -> List<MarkedNight> {
  var is_inside = List.filled(log.size(), true)
  for span in trusted { is_inside[span.from..span.to].fill(false) }
  var nights = parallel.map(calendar.nights_in(log), night => MarkedNight {
    points: Points.of(log, night),
    is_inside: copy is_inside[night.from..night.to],
  })

  // What a box misses pulls the fit, and hides some of itself the first time.
  for _ in 0..2 {
    depth = shared_depth(nights)
    nights.parallel_each((_, edit night) => night.widen(depth))
  }

  nights
}

// Returns the points with the planet's light put back.
fn MarkedNight.star(self, planet_depth: F64) -> Points {
  depth = @own_depth(planet_depth)
  var star = @points
  for i, is_inside in @is_inside {
    if is_inside { star.levels[i] += depth }
  }

  star
}

// A trial period is never quite the true one, so a box misses the ends of some transits. Even one
// deep reading would make its night count as noisy, so this takes in those that are plainly dim.
fn MarkedNight.widen(edit self, depth: F64) {
  if not @is_inside.has(true) { return }
  star = @star(depth)
  min_square = plain_score.powi(2) * star.jitter()
  distances = star.distances(star.fit())
  is_dim = List.filled_by(star.size(), i => {
    -distances[i] > depth.abs() / 2.0 and star.weights[i] * distances[i].powi(2) > min_square
  })

  for i in 1..star.size() { @is_inside[i] |= is_dim[i] and @is_inside[i - 1] }
  for i in reverse 1..star.size() { @is_inside[i - 1] |= is_dim[i - 1] and @is_inside[i] }
}

// The readings outside `trusted` are in a planet's transits, which keep their depth.
pub fn corrected(log: Log, calendar: Calendar, trusted: [Span]) -> Log {
  nights = nights_of(log, calendar, trusted)
  depth = shared_depth(nights)
  joined(log, parallel.map(nights, night => night.residuals(depth)))
}

// Returns the log, knowing how it was rounded. That's measured once the nights are corrected, so
// that their levels and slopes play no part.
pub fn with_step(log: Log, calendar: Calendar) -> Log {
  fluxes = corrected(log, calendar, log.whole()).fluxes
  known_step = match log.airmasses {
    some(airmasses) => rounding.step_along(fluxes.value, airmasses.value)
    none => rounding.step_of(fluxes.value)
  }

  Log { ..log, known_step }
}

// Returns how far the readings outside `trusted` are below their nights' levels.
pub fn transit_depth(log: Log, calendar: Calendar, trusted: [Span]) -> F64 {
  shared_depth(nights_of(log, calendar, trusted))
}

// Returns that depth over its standard error, or NaN if no night is just partly trusted.
pub fn transit_score(log: Log, calendar: Calendar, trusted: [Span]) -> F64 {
  Evidence { pull, weight, jitter } = shared_evidence(nights_of(log, calendar, trusted))
  pull / (weight * jitter).sqrt()
}

// A box that's wider than a transit doesn't have one depth, so the readings outside it are the
// better guide. But a few of those could put the transit at any depth.
fn MarkedNight.residuals(self, depth: F64) -> Residuals {
  (inside, outside) = (@points.only(i => @is_inside[i]), @points.only(i => not @is_inside[i]))
  has_enough = outside.size() >= min(min_outside, inside.size())
  star = @star(depth)
  is_sure =
    has_enough and inside.size() > 0 and outside.fit().doubt_under(inside.fit()) <= max_doubt
  fit = if is_sure { outside.fit() } else { star.fit() }
  Residuals {
    distances: @points.distances(fit),
    weights: @points.weights,
    variance: if has_enough { outside.variance(fit) } else { star.variance(fit) },
  }
}

// Returns the planet's depth, unless this night rules it out. A box at a fraction of the true
// period has nights with no transit, and they mustn't be given one.
fn MarkedNight.own_depth(self, depth: F64) -> F64 {
  if not @is_inside.has(true) or @is_inside.count(is_inside => not is_inside) < min_witnesses {
    return depth
  }

  Evidence { pull, weight, jitter } = @evidence()
  is_ruled_out = (pull - depth * weight).powi(2) > plain_score.powi(2) * jitter * weight
  if is_ruled_out { pull / weight } else { depth }
}

// One night's part in the least-squares depth, which is its `pull` over its `weight`.
data Evidence { pull: F64, weight: F64, jitter: F64 }

// Returns the one depth that fits all the transits best, when each night has its own fit too.
fn shared_depth(nights: [MarkedNight]) -> F64 {
  if not nights.any(night => night.is_inside.has(true)) { return 0.0 }
  evidence = shared_evidence(nights)
  if evidence.weight == 0.0 { 0.0 } else { evidence.pull / evidence.weight }
}

// Adds up the nights' evidence, as if each had the median night's jitter.
fn shared_evidence(nights: [MarkedNight]) -> Evidence {
  each_night = parallel.map(nights, night => night.evidence())
  median = ranks.median(each_night.map(night => night.jitter))
  Evidence {
    pull: each_night.sum(night => say_of(night.jitter, median) * night.pull),
    weight: each_night.sum(night => say_of(night.jitter, median) * night.weight),
    jitter: median,
  }
}

// Only the part of a dip that the night's fit can't take up says anything of its depth.
fn MarkedNight.evidence(self) -> Evidence {
  dip = Points {
    ..@points,
    levels: @is_inside.map(is_inside => if is_inside { -1.0 } else { 0.0 }),
  }

  shape = dip.distances(dip.fit())
  weighted = List.filled_by(shape.size, i => @points.weights[i] * shape[i])
  Evidence {
    pull: math.dot(weighted, @points.distances(@points.fit())),
    weight: math.dot(weighted, shape),
    jitter: @points.jitter(),
  }
}

// Returns what a night's weights are multiplied by. They only matter relative to each other, so the
// median night's stay as they are.
fn say_of(variance: F64, median: F64) -> F64 {
  if median == 0.0 { 1.0 } else { median / max(variance, min_variance_share * median) }
}

// Returns the log that has these residuals, with noisy nights counting for less.
pub fn joined(log: Log, nights: [Residuals]) -> Log {
  if nights.is_empty() { return log }
  median = ranks.median(nights.map(night => night.variance))
  var fluxes = List<F64>(), weights = List<F64>()
  fluxes.reserve_exact(log.size())
  weights.reserve_exact(log.size())
  for night in nights {
    say = say_of(night.variance, median)
    for distance in night.distances { fluxes.push(distance.exp().clamp(1.0 / max_flux, max_flux)) }
    for weight in night.weights { weights.push(max(say * weight, min_weight)) }
  }

  Log { ..log, fluxes: Frozen.of(fluxes), weights: Frozen.of(weights) }
}
