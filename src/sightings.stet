// Finds and measures a stretch of the log that stands out, and looks for another like it.
import parallel
import ./columns { Log, Span }
import ./curves { Curve, Kind }
import ./drift
import ./events { Event, are_alike, like_share, sure_score }
import ./trials { Days }

// With fewer readings than this outside an event, the noise is too uncertain to judge it by.
const min_other_readings = 30

// Noise alone gives some stretch a score of about 4.5. A dip that scores less than this seldom
// reaches a convincing score by pairing up with noise.
const min_score = 6.0

// A stretch within this many days of an event may just be more of it.
const min_twin_gap = 0.25

// The drift that's left by the wide window can score more.
const sure_wide_score = 9.0

// An event as one log shows it.
pub type Sighting {
  kind: Kind,
  core: Span,    // the box that fits it best
  extent: Span,  // that and its fading edges
  curve: Curve,  // the drift here is that of the other readings

  // The drift here is that of them all. `strongest` measures it with the wide window, which shows a
  // twin that the usual running median followed.
  unmasked: Curve,
}
  claim @curve.depth(@core, @kind) > 0.0

fn Sighting.depth(self) -> F64 { @curve.depth(@core, @kind) }

pub fn Sighting.event(self) -> Event {
  claim result.depth > 0.0

  Event {
    kind: @kind,
    start: @curve.times[@extent.from],
    end: @curve.times[@extent.to - 1],
    depth: @depth(),
  }
}

pub fn Sighting.is_at_dusk_or_dawn(self) -> Bool { @curve.is_at_dusk_or_dawn(@core) }

// Returns the strongest event of these kinds, unless it's too weak to matter.
pub fn strongest(log: Log, drift_window: Days?, kinds: [Kind]) -> Sighting? {
  if log.size() <= min_other_readings { return none }

  // Where a window has only a night or two in it, the running median follows an event, and the good
  // readings look odd instead. A wider window sees through that, but not through steep drift.
  wide_window = drift_window.map(drift.wide_window)
  ((usual, usual_suspects), (wide, wide_suspects)) = parallel.both_complete(
    () => look_over(log, drift_window, kinds),
    () => look_over(log, wide_window, kinds),
  )
  for suspect in wide_suspects + usual_suspects {
    curve = curve_without(suspect, log, drift_window)
    (core, extent) = locate(suspect, curve, usual) else continue

    // Where the median followed a long transit, the rest of that night only looks bright.
    if suspect.kind is :flare
        and wide.depth(core, :flare) < like_share * curve.depth(core, :flare) {
      continue
    }

    return Sighting { kind: suspect.kind, core, extent, curve, unmasked: wide }
  }

  none
}

// Measures a known event again. Returns none if it's too weak to matter in this log.
pub fn Sighting.of(event: Event, log: Log, drift_window: Days?) -> Sighting? {
  span = log.between(event.start, event.end)
  if span.size() == 0 { return none }
  suspect = Anomaly { kind: event.kind, span }
  (unmasked, curve) = parallel.both_complete(
    () => curve_of(log, drift_window),
    () => curve_without(suspect, log, drift_window),
  )
  (core, extent) = try locate(suspect, curve, unmasked)
  Sighting { kind: event.kind, core, extent, curve, unmasked }
}

// Returns each of these as the log shows it without the others, or as it is if it's too faint.
pub fn outlined(dips: [Event], log: Log, drift_window: Days?) -> List<Event> {
  dips.map(dip => {
    rest = events.without(log, dips.filter(other => other != dip))
    Sighting.of(dip, rest, drift_window)?.event() else dip
  })
}

// Returns an event's mean depth, against the drift of the log's other readings.
pub fn mean_depth(event: Event, log: Log, drift_window: Days?) -> F64 {
  span = log.between(event.start, event.end)
  curve_of(log, drift_window, [span]).depth(span, event.kind)
}

// The drift is measured without the readings in `masked`.
fn curve_of(log: Log, drift_window: Days?, masked: [Span] = []) -> Curve {
  step = log.step()
  window = drift_window else return Curve.of(log, step)
  Curve.of(drift.flattened(log, window, columns.spans_outside(log.size(), masked)), step)
}

fn look_over(log: Log, drift_window: Days?, kinds: [Kind]) -> (Curve, List<Anomaly>) {
  curve = curve_of(log, drift_window)
  suspects = suspects_in(curve, kinds)
  (curve, suspects)
}

// Some readings that may be a cloud or a flare.
data Anomaly { kind: Kind, span: Span }

fn Anomaly.strength_in(self, curve: Curve) -> F64 { curve.strength(@span, @kind) }

// Returns the strongest stretch of each kind, with the stronger first.
fn suspects_in(curve: Curve, kinds: [Kind]) -> List<Anomaly> {
  kinds
    .map(kind => Anomaly { kind, span: curve.strongest(curve.whole(), kind) })
    .filter(core => core.strength_in(curve) > sure_score * curve.noise_outside(core.span))
    .sorted_by(core => -core.strength_in(curve))
    .map(core => Anomaly { ..core, span: curve.widened(core.span, core.kind) })
}

fn curve_without(suspect: Anomaly, log: Log, drift_window: Days?) -> Curve {
  curve_of(log, drift_window, [
    log.between(log.times[suspect.span.from], log.times[suspect.span.to - 1]),
  ])
}

// Returns a suspect's core and extent in `curve`, whose drift is that of the other readings.
// Returns none if it's too weak to matter.
fn locate(suspect: Anomaly, curve: Curve, usual: Curve) -> (Span, Span)? {
  claim if result is some((core, _)) { curve.depth(core, suspect.kind) > 0.0 }

  kind = suspect.kind
  core = curve.strongest(suspect.span, kind)

  // What's dim against one drift window can be bright against another.
  if not curve.depth(core, kind) > 0.0 { return none }
  extent = curve.widened(core, kind)
  if curve.times.size - extent.size() < min_other_readings { return none }

  // A bend in the drift also stands out once it's masked. So what counts is the scatter that the
  // event causes when it's left in: its own, and what it adds elsewhere by moving the median.
  harm = usual.strength(core, kind).powi(2)
    + usual.squares_outside(extent)
    - curve.squares_outside(extent)
  if harm > (min_score * curve.noise_outside(extent)).powi(2) { (core, extent) } else { none }
}

// A twin is another stretch, as long as the core or cut short by a gap, that's about as deep and
// isn't just noise.
pub fn Sighting.has_twin(self) -> Bool { @has_twin_outside(_ => false) }

// Stretches that begin, end or have their middle at a doubtful time don't count.
pub fn Sighting.has_twin_outside(self, is_doubtful: pure fn(F64) -> Bool) -> Bool {
  noise = @curve.noise_outside(@extent)
  min_strength = min(like_share * @curve.strength(@core, @kind), sure_score * noise)
  (is_in_own, is_in_unmasked) = parallel.both_complete(
    () => @has_twin_in(@curve, min_strength, is_doubtful),
    () => @has_twin_in(@unmasked, sure_wide_score * noise, is_doubtful),
  )

  is_in_own or is_in_unmasked
}

fn Sighting.has_twin_in(
  self,
  curve: Curve,
  min_strength: F64,
  is_doubtful: pure fn(F64) -> Bool,
) -> Bool {
  event = @event()
  curve.any_stretch(@kind, @curve.length(@core), min_strength, other => {
    (start, end) = (curve.times[other.from], curve.times[other.to - 1])
    gap = max(event.start - end, start - event.end)
    gap > min_twin_gap
      and are_alike(curve.depth(other, @kind), event.depth)
      and not [start, (start + end) / 2.0, end].any(is_doubtful)
  })
}
