// The passes that a search is made of. Each flattens the log, and folds it at every period.
import ./candidates { Candidate }
import ./columns { Log }
import ./drift
import ./events { Event }
import ./findings { Findings }
import ./glitches
import ./leaders { Wanted }
import ./request { Settings }
import ./series { Series, Transit }

// Lists the candidates without the events in `weather`. Each dip that no period repeats is added to
// those, and the pass begins again. The drift is measured without any known planet's transits.
pub fn list_candidates(
  log: Log,
  take weather: List<Event>,
  planet: Candidate?,
  wanted: Wanted,
  settings: Settings,
) -> Findings {
  proved require log.times.is_sorted()

  claim result.accounts_for(log)
  claim last Series.of(searched) returned _ and result.searched_count == searched.size()

  loop {
    kept = events.without(log, weather)
    flat = flat_without_flares(kept, calm => {
      window = settings.drift_window else return calm
      trusted = if planet is some(known) {
        known.between_transits(calm, :box)
      } else {
        calm.whole()
      }

      drift.flattened(calm, window, trusted)
    })

    series = Series.of(flat) else return Findings.of(log, weather, [], flat.size())
    peaks = leaders.peaks(series, settings.grid, wanted)
    dip = candidates.lone_dip(series, settings.grid, peaks) else {
      found = candidates.find(series, settings.grid, peaks, settings.top)
      return Findings.of(log, weather, found, flat.size())
    }

    weather.push(as_cloud(dip, series.depth(dip.tally), kept))
  }
}

// Returns none if nothing is convincing, or if one dip outscores all that is. The drift is measured
// without `known_dips`.
pub fn find_planet(log: Log, known_dips: [Event], settings: Settings) -> Candidate? {
  flat = flat_without_flares(log, calm => {
    window = settings.drift_window else return calm
    drift.flattened(calm, window, events.spans_without(calm, known_dips))
  })

  series = try Series.of(flat)
  peaks = leaders.peaks(series, settings.grid, :planet)
  if candidates.lone_dip(series, settings.grid, peaks) is not none { return none }
  candidates.find(series, settings.grid, peaks, 1).first_where(top => top.is_convincing())
}

// Returns the flattened log, without the readings that are then too bright to be noise. A flare
// pulls the running median up, which can hide part of it, so this repeats until none is left.
pub fn flat_without_flares(take log: Log, flatten: fn(Log) -> Log) -> Log {
  loop {
    flat = flatten(log)
    calm = glitches.calm_spans(flat, log.step())
    if columns.count(calm) == log.size() { return flat }
    log = log.only(calm)
  }
}

// A transit's own times are rounded, so this looks up those of its readings.
pub fn as_cloud(dip: Transit, depth: F64, log: Log) -> Event {
  times = log.times.value.filter(time => dip.spans(time))
  Event { kind: :dip, start: times[0], end: times[times.size - 1], depth }
}
