// Tells a planet's transits from clouds and flares by when they come.
import ./columns { Log }
import ./candidates { Candidate }
import ./events { Event }
import ./trials { Days }

// A planet may have been found at up to this many times its true period.
const max_multiple = 8

// Returns the events to leave out, given those that were found before the planet was known. Each is
// measured again with the planet's light put back, so that it doesn't take a transit with it.
pub fn review(planet: Candidate, found: [Event], log: Log, drift_window: Days?) -> List<Event> {
  // A total eclipse's depth can round to 1 or just above.
  light_left = max(1.0 - planet.depth, F64.epsilon())
  star = log.with_fluxes(List.filled_by(log.size(), i => {
    if planet.is_in_transit(log.times[i]) { log.fluxes[i] / light_left } else { log.fluxes[i] }
  }))

  var kept = List<Event>()
  for i, event in found {
    var others = copy found[i + 1..]
    others.extend(kept)
    rest = events.without(star, others)
    if measure(event, planet, rest, drift_window) is some(again) { kept.push(again) }
  }

  if stray(planet, events.without(star, kept), drift_window) is some(event) { kept.push(event) }
  kept
}

// The planet's box never quite fits, and the scraps that it leaves would pass for twins.
fn measure(event: Event, planet: Candidate, star: Log, drift_window: Days?) -> Event? {
  event.measured_in(star, drift_window, time => planet.is_near_transit(time))
}

// Returns an event that the planet's transits hid, by being stronger or by passing for its twin.
fn stray(planet: Candidate, star: Log, drift_window: Days?) -> Event? {
  between =
    star.only(columns.spans_where(star.size(), i => not planet.is_near_transit(star.times[i])))
  event = try measure(try events.lone(between, drift_window), planet, star, drift_window)
  could_be_transit = event.kind is :dip
    and events.are_alike(event.depth, planet.depth)
    and 24.0 * (event.end - event.start) < 2.0 * planet.hours
  if could_be_transit and (not planet.is_seen_thrice() or fits_a_fraction(planet, event, between)) {
    return none
  }

  event
}

// Says whether some fraction of the period adds this dip to the transits, and little else.
fn fits_a_fraction(planet: Candidate, dip: Event, between: Log) -> Bool {
  for parts in 2..=max_multiple {
    period = Days.of(planet.period / F64(parts)) else break
    faster = Candidate { ..planet, period, transits: [] }
    added = between.times.value.filter(time => faster.is_in_transit(time))
    if 2 * added.count(time => dip.spans(time)) > added.size { return true }
  }

  false
}
