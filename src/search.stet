// A whole search, from the readings to the report.
part nightly_search, pair_search

import ./calendar { Calendar }
import ./columns { Log }
import ./candidates { Candidate }
import ./drift
import ./events { Event }
import ./glitches
import ./leaders
import ./passes
import ./weather_search
import ./nightly
import ./findings { Findings }
import ./report { Nights, Survey }
import ./request { Request, Settings }
import ./rough { Known }
import ./schedule
import ./series { Series }
import ./slips { Slips }
import ./trials { Days, Hours }
import ./weights

// A planet that only shows with a wider drift window has to account for these shares of the log's
// scatter, with that window and then with the usual one. Steep drift and a flare can reach 0.7.
const min_wide_share = 0.3
const min_final_share = 0.8

// With more transits than this, one that's lost to the drift seldom changes which period is best.
const few_transits = 6

pub table Refusal | message: LogLine {
  no_readings     | "the log has no readings"
  short_nights    | "every night has fewer than 10 readings"
  too_short       | "the log doesn't cover --min-period twice"
}

pub fn run(take log: Log, slips: Slips, request: Request) -> Text {
  // Every reading is searched, counted as wild or in a short night, or within a named dip, and the
  // report is of those.
  claim before report.text(survey, findings) {
    survey.reading_count == (old log).size()
      and last investigate(kept, _, _) returned _
      and survey.reading_count == survey.short_reading_count + survey.glitch_count + kept.size()
      and findings.accounts_for(kept)
  }

  claim before report.text(survey, _) { survey.slips == slips }
  claim if succeeds { last report.text returned printed and result == printed }

  reading_count = log.size()
  if reading_count == 0 { fail Refusal.no_readings }
  calendar = if request.corrects_nights() { some(Calendar.of(log)) } else { none }
  if calendar?.night_count() == 0 { fail Refusal.short_nights }
  (first_time, last_time) = (log.times[0], log.times[reading_count - 1])
  settings = request.settings(last_time - first_time) else fail Refusal.too_short
  log = weights.capped(log)
  if calendar is some(nights) { log = nightly.with_step(nights.without_short(log), nights) }
  short_reading_count = reading_count - log.size()
  kept = without_glitches(log, calendar, settings.grid.min_duration)
  glitch_count = reading_count - short_reading_count - kept.size()
  findings = investigate(kept, settings, calendar)
  survey = Survey {
    reading_count,
    short_reading_count,
    glitch_count,
    first_time,
    last_time,
    grid: settings.grid,
    slips,
    nights: calendar.map(nights => Nights {
      corrected_count: nights.night_count(),
      short_count: nights.short_count(),
      has_airmass: kept.airmasses is not none,
    }),
  }

  report.text(survey, findings)
}

fn without_glitches(take log: Log, calendar: Calendar?, min_duration: Hours) -> Log {
  nights = calendar else return glitches.without_glitches(log, min_duration)
  log.only(glitches.smooth_spans(rough.corrected(log, nights), min_duration))
}

fn investigate(log: Log, settings: Settings, calendar: Calendar? = none) -> Findings {
  require log.times.is_sorted()

  claim result.accounts_for(log)

  findings = look_into(log, settings, calendar)
  look_behind_pair(log, findings, settings, calendar) else findings
}

// The running median follows transits that fill most of its window. Then the readings around them
// look like flares, and the other transits like clouds or like a planet with a longer period. So
// in those cases, this asks whether a wider window, or none at all, explains the log better.
fn look_into(log: Log, settings: Settings, calendar: Calendar?) -> Findings {
  require log.times.is_sorted()

  claim result.accounts_for(log)

  if calendar is some(nights) { return investigate_nights(log, nights, settings) }
  var findings = weather_search.run(log, settings)
  window = settings.drift_window else return findings
  is_seldom_seen = findings.planet() is some(top) and top.transits.size <= few_transits
  if findings.searched_count == log.size() and not is_seldom_seen { return findings }
  for wide in [some(drift.wide_window(window)), none] {
    if second_opinion(log, findings, wide, settings) is some(better) { findings = better }

    // Transits can fill the wider window too, but one cloud is no sign of that.
    if findings.flare_count == 0 and findings.lone_dips().size <= 1 { break }
  }

  findings
}

// Finds a planet with the drift window `wide`, and then searches as asked, knowing of it. Drift can
// pass for a planet there, so it has to be a strong one, or else have the dips of `usual`'s.
fn second_opinion(log: Log, usual: Findings, wide: Days?, settings: Settings) -> Findings? {
  proved require log.times.is_sorted()

  claim if result is some(findings) { findings.accounts_for(log) }

  first = weather_search.run(log, Settings { ..settings, drift_window: wide, top: 1 })
  planet = try first.planet()
  is_likely = first.planet_share(log) >= min_wide_share or first.has_dips_of(usual)
  if not is_likely or not planet.is_seen_thrice() or first.agrees_with(usual) { return none }
  weather = schedule.review(planet, first.weather, log, settings.drift_window)
  findings = passes.list_candidates(log, weather, planet, :list(settings.top), settings)
  is_strong = findings.planet_share(log) >= min_final_share and findings.beats(usual, log)
  if is_strong or findings.completes(usual, log) { findings } else { none }
}
