// Finds a cloud or a flare: a stretch of the log that stands out, and that no other is like.
import parallel
import ./columns { Log, Span }
import ./curves { Curve, Kind }
import ./drift
import ./nights
import ./trials { Days }

// With fewer readings than this outside an event, the noise is too uncertain to judge it by.
const min_other_readings = 30

// Noise alone gives some stretch a score of about 4.5. A dip that scores less than this seldom
// reaches a convincing score by pairing up with noise.
const min_score = 6.0

// Two dips are alike if the shallower has at least this share of the other's depth.
pub const like_share = 0.6

// A stretch within this many days of an event may just be more of it.
const min_twin_gap = 0.25

// Noise alone hardly ever scores this much in a stretch of a given length.
pub const sure_score = 5.0

// The drift that's left by the wide window can score more.
const sure_wide_score = 9.0

// If two flares' nights are over this share of the log, the rest are too few to show the star's
// level.
const max_own_share = 1.0 / 3.0

// `start` and `end` are the times of its first and last readings.
pub data Event { kind: Kind, start: F64, end: F64, depth: F64 }

pub fn Event.spans(self, time: F64) -> Bool { @start <= time <= @end }

pub fn without(log: Log, events: [Event]) -> Log { log.only(spans_without(log, events)) }

pub fn spans_without(log: Log, events: [Event]) -> List<Span> {
  claim if log.times.is_sorted() {
    result.sum(span => span.to - span.from) == log.size() - count_within(events, log.times.value)
  }

  gaps = events.map(event => log.between(event.start, event.end))
  prove if log.times.is_sorted() {
    columns.count_outside(gaps, log.size()) == log.size() - count_within(events, log.times.value)
  } by {
    prove every k in 0..events.size, i in 0..log.size() {
      gaps[k].has(i) == events[k].has(log.times[i])
    }
  }

  columns.spans_outside(log.size(), gaps)
}

spec fn Event.has(self, time: F64) -> Bool { not time < @start and time <= @end }

// Counts the times that are from the start to the end of any of these events.
pub spec fn count_within(events: [Event], times: [F64]) -> Int {
  times.count(time => is_within(events, time))
}

spec fn is_within(events: [Event], time: F64) -> Bool {
  any event in events { event.has(time) }
}

// Returns the log's strongest event, unless it's too weak to matter or has a twin. No planet makes
// its star brighter, so if it's a flare that has just one twin, this returns both.
pub fn lone(log: Log, drift_window: Days?) -> List<Event> {
  // A dip is dimmer than the star, and a flare is brighter.
  claim every event in result { event.depth > 0.0 }

  (first, has_twin) = strongest(log, drift_window, Kind.all) else return []
  if not has_twin { return [first.event()] }
  if first.kind is :flare { with_twin(first, log, drift_window) } else { [] }
}

// Returns a flare and its twin, or nothing if there's a third. Drift and nights that differ make
// many bright stretches.
fn with_twin(first: Sighting, log: Log, drift_window: Days?) -> List<Event> {
  claim every event in result { event.depth > 0.0 }

  (second, false) = strongest(without(log, [first.event()]), drift_window, [:flare]) else return []
  twin = second.event()
  flare = first.event().measured_in(without(log, [twin]), drift_window, _ => false) else return []
  pair: List<Event> = [flare, twin]

  // At dusk or dawn, a flare may just be the part of its night that's outside a long transit.
  is_at_an_end = first.is_at_dusk_or_dawn() or second.is_at_dusk_or_dawn()
  if is_at_an_end and not outshine_other_nights(pair, log, drift_window) { [] } else { pair }
}

fn Sighting.is_at_dusk_or_dawn(self) -> Bool { @curve.is_at_dusk_or_dawn(@core) }

// Says whether these flares are about as high against the other nights as against their own.
fn outshine_other_nights(flares: [Event], log: Log, drift_window: Days?) -> Bool {
  own = nights.spans_of(log.times.value).filter(night => {
    flares.any(flare => log.times[night.from] <= flare.start <= log.times[night.to - 1])
  })

  if log.is_leveled or F64(columns.count(own)) > max_own_share * F64(log.size()) { return false }
  flares.all(flare => {
    others = log.only(columns.spans_where(log.size(), i => {
      flare.spans(log.times[i]) or not own.any(night => night.from <= i < night.to)
    }))

    flare.depth_in(others, drift_window.map(drift.wide_window))
      >= like_share * flare.depth_in(log, drift_window)
  })
}

// Returns its mean depth, against the drift of the log's other readings.
fn Event.depth_in(self, log: Log, drift_window: Days?) -> F64 {
  span = log.between(@start, @end)
  curve_of(log, drift_window, [span]).depth(span, @kind)
}

// Returns the strongest event of these kinds that matters, and whether it has a twin.
fn strongest(log: Log, drift_window: Days?, kinds: [Kind]) -> (Sighting, Bool)? {
  if log.size() <= min_other_readings { return none }

  // Where a window has only a night or two in it, the running median follows an event, and the good
  // readings look odd instead. A wider window sees through that, but not through steep drift.
  wide_window = drift_window.map(drift.wide_window)
  ((usual, usual_suspects), (wide, wide_suspects)) = parallel.both_complete(
    () => look_over(log, drift_window, kinds),
    () => look_over(log, wide_window, kinds),
  )
  for suspect in wide_suspects + usual_suspects {
    sighting = inspect(curve_without(suspect, log, drift_window), usual, suspect) else continue

    // Where the median followed a long transit, the rest of that night only looks bright.
    if sighting.kind is :flare
        and wide.depth(sighting.core, :flare) < like_share * sighting.depth() {
      continue
    }

    has_twin = sighting.has_twin(wide, _ => false)
    return (sighting, has_twin)
  }

  none
}

// Returns an event as this log shows it, or none if it isn't a lone one there. Twins
// at doubtful times don't count.
pub fn Event.measured_in(
  self,
  log: Log,
  drift_window: Days?,
  is_doubtful: pure fn(F64) -> Bool,
) -> Event? {
  claim if result is some(event) { event.depth > 0.0 }

  span = log.between(@start, @end)
  if span.from == span.to { return none }
  suspect = Anomaly { kind: @kind, span }
  (usual, masked) = parallel.both_complete(
    () => curve_of(log, drift_window),
    () => curve_without(suspect, log, drift_window),
  )
  sighting = try inspect(masked, usual, suspect)
  if sighting.has_twin(usual, is_doubtful) { none } else { sighting.event() }
}

// Returns each of these as the log shows it without the others, or as it is if it's too faint.
pub fn outlined(dips: [Event], log: Log, drift_window: Days?) -> List<Event> {
  dips.map(dip => {
    rest = without(log, dips.filter(other => other != dip))
    dip.measured_in(rest, drift_window, _ => true) else dip
  })
}

// The drift is measured without the readings in `masked`.
fn curve_of(log: Log, drift_window: Days?, masked: [Span] = []) -> Curve {
  step = log.step()
  window = drift_window else return Curve.of(log, step)
  Curve.of(drift.flattened(log, window, columns.spans_outside(log.size(), masked)), step)
}

fn look_over(log: Log, drift_window: Days?, kinds: [Kind]) -> (Curve, List<Anomaly>) {
  curve = curve_of(log, drift_window)
  suspects = suspects_in(curve, kinds)
  (curve, suspects)
}

// Some readings that may be a cloud or a flare.
data Anomaly { kind: Kind, span: Span }

fn Anomaly.strength_in(self, curve: Curve) -> F64 { curve.strength(@span, @kind) }

// Returns the strongest stretch of each kind, with the stronger first.
fn suspects_in(curve: Curve, kinds: [Kind]) -> List<Anomaly> {
  kinds
    .map(kind => Anomaly { kind, span: curve.strongest(curve.whole(), kind) })
    .filter(core => core.strength_in(curve) > sure_score * curve.noise_outside(core.span))
    .sorted_by(core => -core.strength_in(curve))
    .map(core => Anomaly { ..core, span: curve.widened(core.span, core.kind) })
}

// `core` is the box that fits an event best, and `extent` also has its fading edges.
type Sighting { curve: Curve, kind: Kind, core: Span, extent: Span }
  claim @curve.depth(@core, @kind) > 0.0

fn Sighting.depth(self) -> F64 { @curve.depth(@core, @kind) }

fn curve_without(suspect: Anomaly, log: Log, drift_window: Days?) -> Curve {
  curve_of(log, drift_window, [
    log.between(log.times[suspect.span.from], log.times[suspect.span.to - 1]),
  ])
}

// Measures a suspect stretch in `curve`, whose drift is that of the other readings.
fn inspect(take curve: Curve, usual: Curve, suspect: Anomaly) -> Sighting? {
  kind = suspect.kind
  core = curve.strongest(suspect.span, kind)

  // What's dim against one drift window can be bright against another.
  if not curve.depth(core, kind) > 0.0 { return none }
  extent = curve.widened(core, kind)
  if curve.times.size - extent.size() < min_other_readings { return none }

  // A bend in the drift also stands out once it's masked. So what counts is the scatter that the
  // event causes when it's left in: its own, and what it adds elsewhere by moving the median.
  harm = usual.strength(core, kind).powi(2)
    + usual.squares_outside(extent)
    - curve.squares_outside(extent)
  if harm > (min_score * curve.noise_outside(extent)).powi(2) {
    Sighting { curve, kind, core, extent }
  } else {
    none
  }
}

fn Sighting.event(self) -> Event {
  Event {
    kind: @kind,
    start: @curve.times[@extent.from],
    end: @curve.times[@extent.to - 1],
    depth: @depth(),
  }
}

// A twin is another stretch, as long as the core or cut short by a gap, that's about as deep and
// isn't just noise. One that the running median followed shows only in `wide`.
fn Sighting.has_twin(self, wide: Curve, is_doubtful: pure fn(F64) -> Bool) -> Bool {
  noise = @curve.noise_outside(@extent)
  min_strength = min(like_share * @curve.strength(@core, @kind), sure_score * noise)
  (is_in_own, is_in_wide) = parallel.both_complete(
    () => @has_twin_in(@curve, min_strength, is_doubtful),
    () => @has_twin_in(wide, sure_wide_score * noise, is_doubtful),
  )

  is_in_own or is_in_wide
}

fn Sighting.has_twin_in(
  self,
  curve: Curve,
  min_strength: F64,
  is_doubtful: pure fn(F64) -> Bool,
) -> Bool {
  event = @event()
  curve.any_stretch(@kind, @curve.length(@core), min_strength, other => {
    (start, end) = (curve.times[other.from], curve.times[other.to - 1])
    gap = max(event.start - end, start - event.end)
    gap > min_twin_gap
      and are_alike(curve.depth(other, @kind), event.depth)
      and not [start, (start + end) / 2.0, end].any(is_doubtful)
  })
}

pub fn are_alike(depth: F64, other: F64) -> Bool {
  min(depth, other) >= like_share * max(depth, other)
}
