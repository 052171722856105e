// Looks for a planet behind a top candidate that may be just two like clouds.
import ./candidates { Candidate }
import ./columns { Log }
import ./events { Event }
import ./findings { Findings }
import ./methods { Method }
import ./passes
import ./request { Settings }
import ./schedule
import ./sightings

// A period keeps time with the nights if the number that fit in 1, 2, 3 or 4 days is this near a
// whole one. Drift spreads the first the most.
const clock_margins = [0.05, 0.005, 0.005, 0.005]

// Any two dips fit some period, and deep ones outscore a planet that's seen far more often. So if
// the top candidate rests on two, this searches without them for one that's plainly seen.
// Returns none if the usual findings stand.
pub fn run(log: Log, usual: Findings, settings: Settings, method: any Method) -> Findings? {
  proved require log.times.is_sorted()

  claim if result is some(findings) { findings.accounts_for(log) }

  top = try usual.planet()
  if not top.rests_on_two() { return none }
  (view, window) = method.cloud_view(log, settings.drift_window)

  // The box may miss a cloud's fading edges, or take in clear readings.
  in_boxes = top.strongest_first()[..2].map(dip => passes.as_cloud(dip, top.depth_of(dip), log))
  pair = sightings.outlined(in_boxes, events.without(view, usual.lone_dips()), window)
  clear = events.without(log, pair)
  rival = try method.search(clear, Settings { ..settings, top: 1 }).planet()
  if not is_other_planet(rival, top, pair) or is_nightly_trend(rival, clear) { return none }
  if method.could_be_dim_nights(rival, clear, window) { return none }
  clouds = schedule.clouds_among(pair, rival, view, window)
  if clouds.is_empty() { return none }
  behind = method.search(events.without(log, clouds), settings)
  planet = try behind.planet()
  if not planet.is_seen_thrice() { return none }
  dips = (clouds + behind.lone_dips()).sorted_by(dip => dip.start)
  Findings.of(log, dips, behind.candidates, behind.searched_count)
}

fn is_other_planet(rival: Candidate, top: Candidate, pair: [Event]) -> Bool {
  // Where the top candidate has a third dip too, both may be multiples of one planet's period.
  could_be_same = top.is_seen_thrice() and pair.any(dip => events.are_alike(dip.depth, rival.depth))
  rival.is_seen_thrice() and rival.adds_to(top) and not could_be_same
}

// A star that dims a little at the same hour of every night adds up to a planet, though no one
// night plainly shows it. That's no reason to throw away two transits.
fn is_nightly_trend(planet: Candidate, log: Log) -> Bool {
  // Its transits don't each score enough to be sure of, and are shallower than a reading's noise.
  square = planet.score.powi(2)
  if square >= events.sure_score.powi(2) * F64(planet.transits.size) { return false }
  if square >= F64(log.times.value.count(time => planet.covers(time))) { return false }
  for i, margin in clock_margins {
    cycles = F64(i + 1) / planet.period
    if (cycles - max(cycles.round(), 1.0)).abs() < margin { return true }
  }

  false
}
