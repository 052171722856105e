// A rough correction of each night, in which to look for wild readings, clouds and flares.
//
// They don't show well in the real correction, since they pull their night's fit and make it count
// as noisy. Here each night is fitted without whatever stands out in it, transits included.
import parallel
import ./calendar { Calendar }
import ./candidates { Candidate }
import ./columns { Log, Span }
import ./events { are_alike, sure_score }
import ./fits { Points }
import ./nightly { Residuals }
import ./ranks
import ./standouts { Scan, Standout }

// This is enough for a transit, a few spikes, and a cloud with fading edges.
const max_standouts = 8

// A dip can tilt a line so that the readings beside it look bright. So a flare has to fit better
// than any dip, by this many standard deviations.
const flare_margin = 3.0

// Filling in its oddest stretch lowers even a calm night's variance, but seldom by this many times.
const filling_margin = 5.0

// Over the root of a night's size, this is about two standard deviations of its jitter, as a share.
const chance_spread = 4.0

// It takes this many readings for a night's own jitter to be half believed.
const readings_to_trust = 20.0

// A planet that's been found, and its transits' depth as a difference of levels.
pub data Known { planet: Candidate, depth: F64 }

// The nights are fitted with any known planet's light put back. Otherwise a transit that takes most
// of a night is that night's level, and the rest looks like a flare.
pub fn corrected(log: Log, calendar: Calendar, known: Known? = none) -> Log {
  if log.size() == 0 { return log }
  nights = parallel.map(calendar.nights_in(log), night => Points.of(log, night))
  usual = ranks.median(parallel.map(nights, points => points.jitter()))
  nightly.joined(log, parallel.map(nights, points => residuals(points, usual, known)))
}

fn residuals(seen: Points, usual: F64, known: Known?) -> Residuals {
  var points = seen
  if known is some(Known { planet, depth }) {
    for i, time in seen.times {
      if planet.covers(time) { points.levels[i] += depth }
    }
  }

  var is_calm = List.filled(points.size(), true), calm = points
  for _ in 0..max_standouts {
    span = standout(calm, usual, known) else break
    positions = List.filled_by(points.size(), i => i).filter(i => is_calm[i])
    for i in positions[span.from..span.to] { is_calm[i] = false }
    calm = points.only(i => is_calm[i])
  }

  variance = variance_of(calm, usual)
  runs = columns.spans_where(points.size(), i => not is_calm[i])
  own_fits = runs.map(run => points.only(i => run.from <= i < run.to).fit())
  var fit = calm.fit()
  for own in own_fits { fit = fit.steadied_by(own, variance) }

  // What stands out is only as sure as the fit is under it.
  var weights = points.weights
  for k, run in runs {
    doubt = fit.doubt_under(own_fits[k])
    for edit weight in weights[run.from..run.to] { weight /= 1.0 + doubt }
  }

  Residuals { distances: seen.distances(fit), weights, variance }
}

fn standout(points: Points, usual: F64, known: Known?) -> Span? {
  variance = variance_of(points, usual)
  scan = Scan.of(points)
  (dip, flare) = (scan.best(:dip), scan.best(:flare))
  best = if flare.gain > dip.gain + flare_margin.powi(2) * variance { flare } else { dip }

  // In a short night, a deep dip can tilt the line so far that every reading seems to jitter.
  var filled = copy points
  for edit level in filled.levels[best.span.from..best.span.to] { level += best.depth }
  noise = min(variance, filling_margin * variance_of(filled, usual))
  if best.gain <= sure_score.powi(2) * noise { return none }

  if known is some(found) and found.could_explain(best, points) {
    if best.span.from == 0 { return Span { from: best.span.to, to: points.size() } }
    if best.span.to == points.size() { return Span { from: 0, to: best.span.from } }
  }

  best.span
}

// Says whether a flare could be the part of its night that's outside a transit. The planet's period
// may be wrong for want of just that transit.
fn Known.could_explain(self, flare: Standout, points: Points) -> Bool {
  flare.depth < 0.0
    and are_alike(-flare.depth, @depth)
    and not points.times[flare.span.from..flare.span.to].any(time => @planet.covers(time))
}

// A few readings can be close together by chance, and the next would then look wild. So the fewer
// there are, and the less usual their jitter is, the more this adds to it.
fn variance_of(points: Points, usual: F64) -> F64 {
  jitter = points.jitter()
  size = F64(points.size())
  cautious = jitter + (usual - jitter).abs() * readings_to_trust / (readings_to_trust + size)

  // Of a season's many long nights, some also seem a little quieter than usual just by chance.
  max(cautious, min(usual, jitter * (1.0 + chance_spread / size.sqrt())))
}
