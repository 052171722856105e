// A whole search, from the readings to the report.
part nightly_search, pair_search

import ./calendar { Calendar }
import ./columns { Log, Span }
import ./candidates { Candidate }
import ./drift
import ./events { Event }
import ./glitches
import ./leaders { Wanted }
import ./nightly
import ./findings { Findings }
import ./report { Nights, Survey }
import ./request { Request, Settings }
import ./rough { Known }
import ./schedule
import ./series { Series, Transit }
import ./slips { Slips }
import ./trials { Days, Hours }
import ./weights

// A planet that only shows with a wider drift window has to account for these shares of the log's
// scatter, with that window and then with the usual one. Steep drift and a flare can reach 0.7.
const min_wide_share = 0.3
const min_final_share = 0.8

// With more transits than this, one that's lost to the drift seldom changes which period is best.
const few_transits = 6

pub table Refusal | message: LogLine {
  no_readings     | "the log has no readings"
  short_nights    | "every night has fewer than 10 readings"
  too_short       | "the log doesn't cover --min-period twice"
}

pub fn run(take log: Log, slips: Slips, request: Request) -> Text {
  // Every reading is searched, counted as wild or in a short night, or within a named dip, and the
  // report is of those.
  claim before report.text(survey, findings) {
    survey.reading_count == (old log).size()
      and last investigate(kept, _, _) returned _
      and survey.reading_count == survey.short_reading_count + survey.glitch_count + kept.size()
      and findings.accounts_for(kept)
  }

  claim before report.text(survey, _) { survey.slips == slips }
  claim if succeeds { last report.text returned printed and result == printed }

  reading_count = log.size()
  if reading_count == 0 { fail Refusal.no_readings }
  calendar = if request.corrects_nights() { some(Calendar.of(log)) } else { none }
  if calendar?.night_count() == 0 { fail Refusal.short_nights }
  (first_time, last_time) = (log.times[0], log.times[reading_count - 1])
  settings = request.settings(last_time - first_time) else fail Refusal.too_short
  log = weights.capped(log)
  if calendar is some(nights) { log = nightly.with_step(nights.without_short(log), nights) }
  short_reading_count = reading_count - log.size()
  kept = without_glitches(log, calendar, settings.grid.min_duration)
  glitch_count = reading_count - short_reading_count - kept.size()
  findings = investigate(kept, settings, calendar)
  survey = Survey {
    reading_count,
    short_reading_count,
    glitch_count,
    first_time,
    last_time,
    grid: settings.grid,
    slips,
    nights: calendar.map(nights => Nights {
      corrected_count: nights.night_count(),
      short_count: nights.short_count(),
      has_airmass: kept.airmasses is not none,
    }),
  }

  report.text(survey, findings)
}

fn without_glitches(take log: Log, calendar: Calendar?, min_duration: Hours) -> Log {
  nights = calendar else return glitches.without_glitches(log, min_duration)
  log.only(glitches.smooth_spans(rough.corrected(log, nights), min_duration))
}

fn investigate(log: Log, settings: Settings, calendar: Calendar? = none) -> Findings {
  require log.times.is_sorted()

  claim result.accounts_for(log)

  findings = look_into(log, settings, calendar)
  look_behind_pair(log, findings, settings, calendar) else findings
}

// The running median follows transits that fill most of its window. Then the readings around them
// look like flares, and the other transits like clouds or like a planet with a longer period. So
// in those cases, this asks whether a wider window, or none at all, explains the log better.
fn look_into(log: Log, settings: Settings, calendar: Calendar?) -> Findings {
  require log.times.is_sorted()

  claim result.accounts_for(log)

  if calendar is some(nights) { return investigate_nights(log, nights, settings) }
  var weather = List<Event>()
  var findings = weigh_up(log, edit weather, settings)
  window = settings.drift_window else return findings
  is_seldom_seen = findings.planet() is some(top) and top.transits.size <= few_transits
  if findings.searched_count == log.size() and not is_seldom_seen { return findings }
  for wide in [some(drift.wide_window(window)), none] {
    if second_opinion(log, findings, wide, settings) is some(better) { findings = better }

    // Transits can fill the wider window too, but one cloud is no sign of that.
    if findings.flare_count == 0 and findings.lone_dips().size <= 1 { break }
  }

  findings
}

// Finds a planet with the drift window `wide`, and then searches as asked, knowing of it. Drift can
// pass for a planet there, so it has to be a strong one, or else have the dips of `usual`'s.
fn second_opinion(log: Log, usual: Findings, wide: Days?, settings: Settings) -> Findings? {
  proved require log.times.is_sorted()

  claim if result is some(findings) { findings.accounts_for(log) }

  var weather = List<Event>()
  first = weigh_up(log, edit weather, Settings { ..settings, drift_window: wide, top: 1 })
  planet = try first.planet()
  is_likely = first.planet_share(log) >= min_wide_share or first.has_dips_of(usual)
  if not is_likely or not planet.is_seen_thrice() or first.agrees_with(usual) { return none }
  weather = schedule.review(planet, weather, log, settings.drift_window)
  findings = search_without(log, edit weather, planet, :list(settings.top), settings)
  is_strong = findings.planet_share(log) >= min_final_share and findings.beats(usual, log)
  if is_strong or findings.completes(usual, log) { findings } else { none }
}

// Leaves out what looks like weather, searches, and looks again once it knows of a planet.
fn weigh_up(log: Log, edit weather: List<Event>, settings: Settings) -> Findings {
  proved require log.times.is_sorted()

  claim result.accounts_for(log)

  loop {
    found = events.lone(events.without(log, weather), settings.drift_window)
    if found.is_empty() { break }
    weather.extend(found)
  }

  // If there's a planet and drift to remove, this search is only a first look.
  list: Wanted = :list(settings.top)
  first_look: Wanted = if settings.drift_window is none {
    list
  } else {
    :planet_or_list(settings.top)
  }

  var findings = search_without(log, edit weather, none, first_look, settings)
  if findings.planet() is some(top) {
    left_out = weather
    planet = choose_planet(top, log, edit weather, settings)
    weather = schedule.review(planet, weather, log, settings.drift_window)
    if weather != left_out {
      findings = search_without(log, edit weather, planet, list, settings)
    } else if settings.drift_window is not none {
      // Its transits pulled the running median down, which cost them about a tenth of their depth.
      findings = search_without(log, edit weather, top, list, settings)
    }
  }

  if findings.planet() is not none or findings.lone_dips().is_empty() { return findings }

  // A faint planet's best transit can look lone, since the others only show once they're folded.
  flares = weather.filter(event => event.kind is :flare)
  faint =
    best_candidate(events.without(log, flares), findings.lone_dips(), settings) else return findings
  if not faint.is_seen_twice() { return findings }
  weather = schedule.review(faint, flares, log, settings.drift_window)
  search_without(log, edit weather, faint, list, settings)
}

// Searches without the events in `weather`, and adds to them each dip that no period repeats.
fn search_without(
  log: Log,
  edit weather: List<Event>,
  planet: Candidate?,
  wanted: Wanted,
  settings: Settings,
) -> Findings {
  proved require log.times.is_sorted()

  claim result.accounts_for(log)
  claim last Series.of(searched) returned _ and result.searched_count == searched.size()

  loop {
    kept = events.without(log, weather)
    flat = flatten_without_flares(kept, settings.drift_window, none, calm => {
      known = planet else return calm.whole()
      known.between_transits(calm, :box)
    })

    series = Series.of(flat) else return Findings.of(log, weather, [], flat.size())
    peaks = leaders.peaks(series, settings.grid, wanted)
    dip = candidates.lone_dip(series, settings.grid, peaks) else {
      found = candidates.find(series, settings.grid, peaks, settings.top)
      return Findings.of(log, weather, found, flat.size())
    }

    weather.push(as_cloud(dip, series.depth(dip.tally), kept))
  }
}

// A transit's own times are rounded, so this looks up those of its readings.
fn as_cloud(dip: Transit, depth: F64, log: Log) -> Event {
  times = log.times.value.filter(time => dip.spans(time))
  Event { kind: :dip, start: times[0], end: times[times.size - 1], depth }
}

// A thin cloud joins up with a transit or a few, and can outscore their planet. So if the top
// candidate leans on a dip, this searches without that dip, and adds it to `weather` if it's the
// wrong depth for the planet that then shows.
fn choose_planet(
  top: Candidate,
  log: Log,
  edit weather: List<Event>,
  settings: Settings,
) -> Candidate {
  kept = events.without(log, weather)
  for mainstay in top.mainstays() {
    suspect = as_cloud(mainstay, top.depth_of(mainstay), kept)
    rival = best_candidate(events.without(kept, [suspect]), [], settings) else continue
    if not rival.is_seen_thrice() { continue }
    if not events.are_alike(suspect.depth, rival.depth) {
      weather.push(suspect)
      return rival
    }

    if rival.adds_to(top) { return rival }
  }

  top
}

// Searches just once. Returns none if nothing is convincing, or if one dip outscores all that is.
fn best_candidate(log: Log, known_dips: [Event], settings: Settings) -> Candidate? {
  series = try Series.of(
    flatten_without_flares(
      log,
      settings.drift_window,
      none,
      calm => events.spans_without(calm, known_dips),
    )
  )
  peaks = leaders.peaks(series, settings.grid, :planet)
  if candidates.lone_dip(series, settings.grid, peaks) is not none { return none }
  candidates.find(series, settings.grid, peaks, 1).first_where(top => top.is_convincing())
}

// A flare pulls the running median up, which can hide part of it, so this repeats until none is
// left. The drift, and the nights if there's a calendar, are measured from the readings that
// `trusted` returns.
fn flatten_without_flares(
  take log: Log,
  drift_window: Days?,
  calendar: Calendar?,
  trusted: fn(Log) -> List<Span>,
) -> Log {
  loop {
    var flat = log
    if calendar is some(nights) { flat = nightly.corrected(flat, nights, trusted(log)) }
    if drift_window is some(window) { flat = drift.flattened(flat, window, trusted(log)) }
    calm = glitches.calm_spans(flat, log.step())
    if columns.count(calm) == log.size() { return flat }
    log = log.only(calm)
  }
}
