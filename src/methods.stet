// The steps that differ between a plain search and one with --nightly or --airmass.
import ./calendar { Calendar }
import ./candidates { Candidate }
import ./columns { Log }
import ./drift
import ./drift_search
import ./findings { Findings }
import ./glitches
import ./nightly
import ./nightly_search
import ./report { Correction }
import ./request { Settings }
import ./rough
import ./trials { Days, Hours }

// What a planet has to score against just the rest of its transits' own nights.
const min_score_in_own_nights = 4.0

pub trait Method {
  // Returns the nights that can be searched. `log` is the whole log.
  usable_nights(self, take log: Log) -> Log

  without_glitches(self, take log: Log, min_duration: Hours) -> Log

  search(self, log: Log, settings: Settings) -> Findings
    require log.times.is_sorted()
    claim result.accounts_for(log)

  // Returns the log in which clouds show best, and the drift window to measure them with.
  cloud_view(self, log: Log, drift_window: Days?) -> (Log, Days?)

  // Says whether a planet could be just whole nights that are a little dim.
  could_be_dim_nights(self, planet: Candidate, log: Log, drift_window: Days?) -> Bool

  // Returns what the report says of the nights, if they were corrected.
  correction(self, log: Log) -> Correction?
}

// Takes the nights as they are.
pub data Uncorrected {}

pub Uncorrected is Method {
  fn usable_nights(self, take log: Log) -> Log { log }

  fn without_glitches(self, take log: Log, min_duration: Hours) -> Log {
    glitches.without_glitches(log, min_duration)
  }

  fn search(self, log: Log, settings: Settings) -> Findings { drift_search.run(log, settings) }

  fn cloud_view(self, log: Log, drift_window: Days?) -> (Log, Days?) { (log, drift_window) }

  // Drift or a shifting zero point can dim them. A transit can be seen to begin or end, unless the
  // log is too sparse for that.
  fn could_be_dim_nights(self, planet: Candidate, log: Log, drift_window: Days?) -> Bool {
    calendar = Calendar.of(log)
    var dense = calendar.without_short(log)
    if 2 * dense.size() < log.size() { return false }
    outside = planet.between_transits(dense, :box_and_edges)
    if drift_window is some(window) { dense = drift.flattened(dense, window, outside) }

    // The score is NaN if no night has an edge.
    not nightly.transit_score(dense, calendar, outside) >= min_score_in_own_nights
  }

  fn correction(self, _log: Log) -> Correction? { none }
}

// Corrects each of the calendar's nights by itself.
pub data Nightly { calendar: Calendar }

pub Nightly is Method {
  fn usable_nights(self, take log: Log) -> Log {
    nightly.with_step(@calendar.without_short(log), @calendar)
  }

  fn without_glitches(self, take log: Log, min_duration: Hours) -> Log {
    log.only(glitches.smooth_spans(rough.corrected(log, @calendar), min_duration))
  }

  fn search(self, log: Log, settings: Settings) -> Findings {
    nightly_search.run(log, @calendar, settings)
  }

  fn cloud_view(self, log: Log, drift_window: Days?) -> (Log, Days?) {
    (rough.corrected(log, @calendar), nightly_search.rough_window(@calendar, drift_window))
  }

  // The correction has already taken out each night's level.
  fn could_be_dim_nights(self, _planet: Candidate, _log: Log, _drift_window: Days?) -> Bool {
    false
  }

  fn correction(self, log: Log) -> Correction? {
    Correction {
      corrected_count: @calendar.night_count(),
      short_count: @calendar.short_count(),
      has_airmass: log.airmasses is not none,
    }
  }
}
