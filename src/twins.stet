// Decides which events to leave out before any planet is known, by whether they have twins.
import ./columns { Log }
import ./curves { Kind }
import ./drift
import ./events { Event, like_share }
import ./nights
import ./sightings { Sighting }
import ./trials { Days }

// If two flares' nights are over this share of the log, the rest are too few to show the star's
// level.
const max_own_share = 1.0 / 3.0

// A nightly correction brings every night to the same level. One night then says nothing about how
// bright the star was on another.
pub type NightLevels = observed | equalized

// What the decision goes by. A sighting itself holds two copies of the log, so it isn't kept.
type Facts { event: Event, has_twin: Bool, is_at_dusk_or_dawn: Bool }
  claim @event.depth > 0.0

fn facts_of(sighting: Sighting) -> Facts {
  Facts {
    event: sighting.event(),
    has_twin: sighting.has_twin(),
    is_at_dusk_or_dawn: sighting.is_at_dusk_or_dawn(),
  }
}

// Returns the log's strongest event if it has no twin, or else that and its twin if they're a pair
// of flares. Otherwise there's nothing more to leave out.
pub fn next_to_leave_out(log: Log, drift_window: Days?, levels: NightLevels) -> List<Event> {
  // A dip is dimmer than the star, and a flare is brighter.
  claim every event in result { event.depth > 0.0 }

  first = sightings.strongest(log, drift_window, Kind.all).map(facts_of) else return []
  if not first.has_twin { return [first.event] }

  // Two like dips may be transits, but no planet makes its star brighter.
  if first.event.kind is :dip { return [] }

  // Drift and nights that differ make many bright stretches. So with either flare gone, the other
  // has to have no twin left.
  second = sightings.strongest(events.without(log, [first.event]), drift_window, [:flare])
      .map(facts_of)
    else return []
  if second.has_twin { return [] }
  first_alone =
    Sighting.of(first.event, events.without(log, [second.event]), drift_window) else return []
  if first_alone.has_twin() { return [] }
  pair: List<Event> = [first_alone.event(), second.event]

  // At dusk or dawn, a flare may just be the part of its night that's outside a long transit. Only
  // the other nights' levels can rule that out.
  if not first.is_at_dusk_or_dawn and not second.is_at_dusk_or_dawn { return pair }
  if levels is :observed and outshine_other_nights(pair, log, drift_window) { pair } else { [] }
}

// Says whether these flares are about as high against the other nights as against their own.
fn outshine_other_nights(flares: [Event], log: Log, drift_window: Days?) -> Bool {
  own = nights.spans_of(log.times.value).filter(night => {
    flares.any(flare => log.times[night.from] <= flare.start <= log.times[night.to - 1])
  })

  if F64(columns.count(own)) > max_own_share * F64(log.size()) { return false }
  flares.all(flare => {
    others = log.only(columns.spans_where(log.size(), i => {
      flare.spans(log.times[i]) or not own.any(night => night.from <= i < night.to)
    }))

    sightings.mean_depth(flare, others, drift_window.map(drift.wide_window))
      >= like_share * sightings.mean_depth(flare, log, drift_window)
  })
}
