// Tells a planet's transits from clouds and flares by when they come.
import ./columns { Log }
import ./candidates { Candidate }
import ./events { Event }
import ./request { Settings }
import ./sightings { Sighting }
import ./trials { Days }
import ./twins

// A planet may have been found at up to this many times its true period.
const max_multiple = 8

// Returns the events to leave out, given those that were found before the planet was known. Each is
// measured again with the planet's light put back, so that it doesn't take a transit with it.
pub fn review(planet: Candidate, found: [Event], log: Log, settings: Settings) -> List<Event> {
  star = star_of(planet, log)
  var kept = List<Event>()
  for i, event in found {
    var others = copy found[i + 1..]
    others.extend(kept)
    rest = events.without(star, others)
    if measure(event, planet, rest, settings.drift_window) is some(again) { kept.push(again) }
  }

  kept + strays(planet, events.without(star, kept), settings)
}

// Returns those of `dips` that are off the planet's schedule, or are too deep to be just its
// transits. They're measured again with its light put back.
pub fn clouds_among(
  dips: [Event],
  planet: Candidate,
  log: Log,
  drift_window: Days?,
) -> List<Event> {
  between = log.only(planet.between_transits(log, :box_and_margins))
  clouds = dips.filter(dip => {
    is_on_time =
      planet.is_near_transit((dip.start + dip.end) / 2.0) or fits_a_fraction(planet, dip, between)
    not is_on_time or events.like_share * dip.depth > planet.depth
  })

  sightings.outlined(clouds, star_of(planet, log), drift_window)
}

// Returns the log with the planet's light put back.
fn star_of(planet: Candidate, log: Log) -> Log {
  // A total eclipse's depth can round to 1 or just above.
  light_left = max(1.0 - planet.depth, F64.epsilon())
  log.with_fluxes(List.filled_by(log.size(), i => {
    if planet.is_in_transit(log.times[i]) { log.fluxes[i] / light_left } else { log.fluxes[i] }
  }))
}

// Returns an event as `star` shows it, or none if it's too weak there or has a twin. The planet's
// box never quite fits, and the scraps that it leaves don't count as twins.
fn measure(event: Event, planet: Candidate, star: Log, drift_window: Days?) -> Event? {
  claim if result is some(again) { again.depth > 0.0 }

  sighting = try Sighting.of(event, star, drift_window)
  if sighting.has_twin_outside(time => planet.is_near_transit(time)) { return none }
  sighting.event()
}

// Returns what the planet's transits hid, by being stronger or by passing for its twin.
fn strays(planet: Candidate, star: Log, settings: Settings) -> List<Event> {
  between = star.only(planet.between_transits(star, :box_and_margins))
  found = twins.next_to_leave_out(between, settings.drift_window, settings.levels)
  found
    .filter_map(event => {
      rest = events.without(star, found.filter(other => other != event))
      measure(event, planet, rest, settings.drift_window)
    })
    .filter(event => not could_be_transit(event, planet, between))
}

fn could_be_transit(event: Event, planet: Candidate, between: Log) -> Bool {
  event.kind is :dip
    and events.are_alike(event.depth, planet.depth)
    and 24.0 * (event.end - event.start) < 2.0 * planet.hours
    and (not planet.is_seen_thrice() or fits_a_fraction(planet, event, between))
}

// Says whether some fraction of the period adds this dip to the transits, and little else.
fn fits_a_fraction(planet: Candidate, dip: Event, between: Log) -> Bool {
  for parts in 2..=max_multiple {
    period = Days.of(planet.period / F64(parts)) else break
    faster = Candidate { ..planet, period, transits: [] }
    added = between.times.value.filter(time => faster.is_in_transit(time))
    if 2 * added.count(time => dip.spans(time)) > added.size { return true }
  }

  false
}
