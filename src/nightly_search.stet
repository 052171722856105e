// The search with --nightly or --airmass.
import ./calendar { Calendar }
import ./candidates { Candidate }
import ./columns { Log }
import ./drift
import ./events { Event }
import ./findings { Findings }
import ./glitches
import ./leaders
import ./nightly
import ./passes
import ./request { Settings }
import ./rough { Known }
import ./series { Series }
import ./trials { Days }
import ./weather_search

// A planet is another answer if over this share of its readings are outside the top candidate's
// box.
const min_missed_share = 0.1

// What a rough correction shows.
data RoughFindings { weather: List<Event>, known: Known? }

// The candidates from one pass, and how many readings they were found in.
data Outcome { found: List<Candidate> = [], size: Size }

fn Outcome.score(self) -> F64 { @found.first()?.score else 0.0 }

fn Outcome.is_convincing(self) -> Bool { @score() >= candidates.convincing_score }

// Settles what to leave out, and only then corrects the rest and searches it.
pub fn run(log: Log, calendar: Calendar, settings: Settings) -> Findings {
  proved require log.times.is_sorted()

  claim result.accounts_for(log)
  claim last best_pass returned outcome and result.searched_count == outcome.size

  window = rough_window(calendar, settings.drift_window)
  rough_settings = Settings { ..settings, drift_window: window, top: 1, levels: :equalized }
  var shown = search_roughly(log, calendar, none, rough_settings)

  // A planet's transits spoil the rough correction, so it's made again with their light put back.
  if shown.known is not none {
    shown = search_roughly(log, calendar, shown.known, rough_settings)
  }

  kept = without_bright(events.without(log, shown.weather), calendar, shown.known, window)
  outcome = best_pass(kept, calendar, shown.known?.planet, settings)
  Findings.of(log, shown.weather, outcome.found, outcome.size)
}

pub fn rough_window(calendar: Calendar, drift_window: Days?) -> Days? {
  if calendar.has_long_night { drift_window } else { none }
}

fn search_roughly(
  log: Log,
  calendar: Calendar,
  known: Known?,
  settings: Settings,
) -> RoughFindings {
  proved require log.times.is_sorted()

  findings = weather_search.run(rough.corrected(log, calendar, known), settings)
  weather = findings.weather
  planet = findings.planet() else return RoughFindings { weather, known: none }
  kept = events.without(log, weather)
  depth = nightly.transit_depth(kept, calendar, planet.between_transits(kept, :box_and_edges))
  RoughFindings { weather, known: Known { planet, depth } }
}

// Leaves out the readings that are too bright to be noise. In the real correction, they'd only make
// their nights count as noisy.
fn without_bright(log: Log, calendar: Calendar, known: Known?, drift_window: Days?) -> Log {
  var flat = rough.corrected(log, calendar, known)
  if drift_window is some(window) { flat = drift.flattened(flat, window, flat.whole()) }
  log.only(glitches.calm_spans(flat, flat.step()))
}

// Searches, and if that finds a planet, searches again with the nights fitted around its transits.
fn best_pass(
  log: Log,
  calendar: Calendar,
  rough_planet: Candidate?,
  settings: Settings,
) -> Outcome {
  claim any corrected_pass returned outcome { identical(result, outcome) }

  first = corrected_pass(log, calendar, none, settings)
  var usual = first, is_missed = false
  if first.found.first_where(top => top.is_convincing()) is some(top) {
    usual = corrected_pass(log, calendar, top, settings)
    is_missed = rough_planet is some(rival) and is_other_answer(rival, top, log)
  }

  // In the first search, a deep transit's night counts as very noisy. So the planet can pass for
  // noise. Or a box that misses most of its transits can come first, and the second search would
  // only confirm that.
  if rough_planet is none or (usual.is_convincing() and not is_missed) { return usual }
  other = corrected_pass(log, calendar, rough_planet, settings)
  is_better = other.score() > usual.score() and (is_missed or other.is_convincing())
  if is_better { other } else { usual }
}

fn is_other_answer(rival: Candidate, top: Candidate, log: Log) -> Bool {
  // Two like clouds fit some period too, and with their whole depth they can outscore a planet.
  if not rival.is_seen_thrice() { return false }
  inside = log.times.value.filter(time => rival.covers(time))
  F64(inside.count(time => not top.covers(time))) > min_missed_share * F64(inside.size)
}

// Corrects the nights around any known planet's transits, and lists the candidates.
fn corrected_pass(log: Log, calendar: Calendar, planet: Candidate?, settings: Settings) -> Outcome {
  claim last Series.of(searched) returned _ and result.size == searched.size()

  flat = passes.flat_without_flares(log, calm => {
    trusted = match planet {
      some(known) => known.between_transits(calm, :box_and_edges)
      none => calm.whole()
    }

    corrected = nightly.corrected(calm, calendar, trusted)
    window = settings.drift_window else return corrected
    drift.flattened(corrected, window, trusted)
  })

  series = Series.of(flat) else return Outcome { size: flat.size() }
  peaks = leaders.peaks(series, settings.grid, :list(settings.top))
  Outcome { found: candidates.find(series, settings.grid, peaks, settings.top), size: flat.size() }
}
