// Finds a cloud or a flare: a stretch of the log that stands out, and that no other is like.
import ./curves { Curve, Kind, Stretch }
import ./drift
import ./logs { Reading }
import ./trials { Days }

// With fewer readings than this outside an event, the noise is too uncertain to judge it by.
const min_other_readings = 30

// Noise alone gives some stretch a score of about 4.5. A dip that scores less than this can't reach
// a convincing score by pairing up with noise.
const min_score = 5.5

// A dip is like another if it's at least this share of that one's depth.
const like_share = 0.6

// Noise alone hardly ever scores this much in a stretch of a given length.
const sure_score = 4.5

// A twin needn't last more days than this. Drift that's left in would otherwise go a trough at a
// time.
const max_twin_length = 8.0 / 24.0

// The log is first looked over with a drift window that's this many times as long.
const wide_windows = 4.0

// `start` and `end` are the times of its first and last readings.
pub data Event { kind: Kind, start: F64, end: F64, depth: F64 }

pub fn Event.spans(self, time: F64) -> Bool { @start <= time <= @end }

// Returns the log's strongest event, unless it's too weak to matter or has a twin. `readings` are
// in order of time.
pub fn lone(readings: [Reading], drift_window: Days?) -> Event? {
  if readings.size <= min_other_readings { return none }
  usual = curve_of(readings, drift_window, _ => false)

  // Where a window has only a night or two in it, the running median follows an event, and the good
  // readings look odd instead. A wider window sees through that, but not through steep drift.
  wide =
    curve_of(readings, drift_window.map(days => Days(min(days * wide_windows, 1e8))), _ => false)
  sighting = try (inspect(readings, drift_window, usual, suspect_in(wide))
    else inspect(readings, drift_window, usual, suspect_in(usual)))
  if sighting.has_twin_in(sighting.curve) or sighting.has_twin_in(wide) { return none }
  sighting.event()
}

fn curve_of(readings: [Reading], drift_window: Days?, is_masked: fn(F64) -> Bool) -> Curve {
  window = drift_window else return Curve.of(readings)
  Curve.of(drift.flattened(readings, window, is_masked))
}

fn suspect_in(curve: Curve) -> Stretch {
  (dip, flare) = (curve.strongest(curve.whole(:dip)), curve.strongest(curve.whole(:flare)))
  curve.widened(if curve.strength(flare) > curve.strength(dip) { flare } else { dip })
}

// `core` is the box that fits an event best, and `extent` also has its fading edges.
data Sighting { curve: Curve, core: Stretch, extent: Stretch }

// Measures a suspect stretch against the drift of the other readings.
fn inspect(readings: [Reading], drift_window: Days?, usual: Curve, suspect: Stretch) -> Sighting? {
  (start, end) = (usual.times[suspect.from], usual.times[suspect.to - 1])
  curve = curve_of(readings, drift_window, time => start <= time <= end)
  core = curve.strongest(suspect)
  extent = curve.widened(core)
  if readings.size - (extent.to - extent.from) < min_other_readings { return none }

  // A bend in the drift also stands out once it's masked. So what counts is the scatter that the
  // event causes when it's left in: its own, and what it adds elsewhere by moving the median.
  harm =
    usual.strength(core).powi(2) + usual.squares_outside(extent) - curve.squares_outside(extent)
  if harm > (min_score * curve.noise_outside(extent)).powi(2) {
    Sighting { curve, core, extent }
  } else {
    none
  }
}

fn Sighting.event(self) -> Event {
  Event {
    kind: @core.kind,
    start: @curve.times[@extent.from],
    end: @curve.times[@extent.to - 1],
    depth: @curve.depth(@core),
  }
}

// A twin is another stretch, as long as the core or cut short by a gap, that's about as deep and
// isn't just noise.
fn Sighting.has_twin_in(self, curve: Curve) -> Bool {
  min_depth = like_share * @curve.depth(@core)
  min_strength =
    min(like_share * @curve.strength(@core), sure_score * @curve.noise_outside(@extent))
  curve.any_stretch(@core.kind, min(@curve.length(@core), max_twin_length), other => {
    is_apart = other.to <= @extent.from or other.from >= @extent.to
    is_apart and curve.depth(other) >= min_depth and curve.strength(other) >= min_strength
  })
}
