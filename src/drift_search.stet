// The search without --nightly or --airmass, which may try several drift windows.
//
// The running median follows transits that fill most of its window. Then the readings around them
// look like flares, and the other transits like clouds or like a planet with a longer period. So
// in those cases, this asks whether a wider window, or none at all, explains the log better.
import ./columns { Log }
import ./drift
import ./events
import ./findings { Findings }
import ./passes
import ./request { Settings }
import ./schedule
import ./trials { Days }
import ./weather_search

// A planet that only shows with a wider drift window has to account for these shares of the log's
// scatter, with that window and then with the usual one. Steep drift and a flare can reach 0.7.
const min_wide_share = 0.3
const min_final_share = 0.8

// With more transits than this, one that's lost to the drift seldom changes which period is best.
const few_transits = 6

pub fn run(log: Log, settings: Settings) -> Findings {
  proved require log.times.is_sorted()

  claim result.accounts_for(log)

  var findings = weather_search.run(log, settings)
  window = settings.drift_window else return findings
  is_seldom_seen = findings.planet() is some(top) and top.transits.size <= few_transits
  if findings.searched_count == log.size() and not is_seldom_seen { return findings }
  for wide in [some(drift.wide_window(window)), none] {
    if search_with_wide_window(log, findings, wide, settings) is some(better) { findings = better }

    // Transits can fill the wider window too, but one cloud is no sign of that.
    if findings.flare_count == 0 and findings.lone_dips().size <= 1 { break }
  }

  findings
}

// Finds a planet with the drift window `wide`, and then searches as asked, knowing of it. Drift can
// pass for a planet there, so it has to be a strong one, or else have the dips of `usual`'s.
fn search_with_wide_window(
  log: Log,
  usual: Findings,
  wide: Days?,
  settings: Settings,
) -> Findings? {
  proved require log.times.is_sorted()

  claim if result is some(findings) { findings.accounts_for(log) }

  first = weather_search.run(log, Settings { ..settings, drift_window: wide, top: 1 })
  planet = try first.planet()
  is_likely = planet_share(first, log) >= min_wide_share or has_dips_of(first, usual)
  if not is_likely or not planet.is_seen_thrice() or agrees_with(first, usual) { return none }
  weather = schedule.review(planet, first.weather, log, settings)
  findings = passes.list_candidates(log, weather, planet, :list(settings.top), settings)
  is_strong = planet_share(findings, log) >= min_final_share and beats(findings, usual, log)
  if is_strong or completes(findings, usual, log) { findings } else { none }
}

// Says whether `new` has a planet that scores more than `usual`'s, and leaves out fewer readings.
fn beats(new: Findings, usual: Findings, log: Log) -> Bool {
  planet_share(new, log) > planet_share(usual, log) and new.searched_count > usual.searched_count
}

// Says whether `new` has a better fit to `usual`'s planet, and leaves out no more readings. It may
// also leave out just one cloud, which `usual` could have taken for a transit.
fn completes(new: Findings, usual: Findings, log: Log) -> Bool {
  is_one_cloud = new.flare_count == 0 and new.lone_dips().size == 1
  has_dips_of(new, usual)
    and planet_share(new, log) > planet_share(usual, log)
    and (new.searched_count >= usual.searched_count or is_one_cloud)
}

// Says whether both have the same period and clouds, and `usual` has no flare.
fn agrees_with(new: Findings, usual: Findings) -> Bool {
  (new_dips, usual_dips) = (new.lone_dips(), usual.lone_dips())
  new.planet()?.period == usual.planet()?.period
    and new_dips.size == usual_dips.size
    and usual_dips.all(dip => new_dips.any(own => own.spans((dip.start + dip.end) / 2.0)))
    and usual.flare_count == 0
}

// Says whether both have a planet, and `new`'s has most of the other's dips, at a like depth. Those
// that `new` names as clouds don't count.
fn has_dips_of(new: Findings, usual: Findings) -> Bool {
  planet = new.planet() else return false
  known = usual.planet()?.without(new.lone_dips()) else return false
  events.are_alike(planet.depth, known.depth) and not known.adds_to(planet)
}

// Returns how much of the log's scatter the planet accounts for, from 0 to 1.
fn planet_share(findings: Findings, log: Log) -> F64 {
  planet = findings.planet() else return 0.0
  planet.score.powi(2) / F64(log.size())
}
