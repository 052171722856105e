// What the user asks of a search. The comments on the fields are the text of `search --help`.
import cli
import ./logs { Format }
import ./trials { Count, Days, Grid, Hours, Periods }
import ./twins { NightLevels }

pub data Request {
  log: cli.FileOrDash? = none,  // lines of TIME BRIGHTNESS [UNCERTAINTY] (default: standard input)
  magnitudes: Bool = false,  // the brightness is a magnitude, and not a flux
  nightly: Bool = false,  // correct each night for its level, and count noisy nights for less
  airmass: Bool = false,  // do that for airmass too, which is then the last number on each line
  min_period: Days = 0.5,  // the shortest period to try, in days
  max_period: Days? = none,  // the longest (default: half of the time that the log covers)
  periods: Periods = 10_000,  // how many periods to try
  min_duration: Hours = 1.0,  // the shortest dip to look for, in hours
  max_duration: Hours = 8.0,  // the longest
  drift_window: Days = 3.0,  // remove changes that are slower than this many days
  keep_drift: Bool = false,  // don't, because the log is already flat
  top: Count = 5,  // how many candidates to list
}
  where min_period <= (max_period else min_period), "--min-period is above --max-period",
    min_duration <= max_duration, "--min-duration is above --max-duration"

pub Request is cli.Cli { log as "LOG" }

pub fn Request.format(self) -> Format {
  Format { scale: if @magnitudes { :magnitude } else { :flux }, has_airmass: @airmass }
}

pub fn Request.corrects_nights(self) -> Bool { @nightly or @airmass }

// What the steps of a search go by, once the log's length is known.
pub data Settings {
  grid: Grid,
  drift_window: Days?,  // none leaves the drift in
  top: Count,
  levels: NightLevels = :observed,
}

// Returns none if a log of `span` days is too short to choose the longest period by.
pub fn Request.settings(self, span: F64) -> Settings? {
  grid = Grid {
    min_period: @min_period,
    max_period: @max_period else try default_max_period(span, @min_period),
    count: @periods,
    min_duration: @min_duration,
    max_duration: @max_duration,
  }

  Settings { grid, drift_window: if @keep_drift { none } else { @drift_window }, top: @top }
}

// This is the longest period that the log covers twice at every phase.
fn default_max_period(span: F64, min_period: Days) -> Days? {
  if span / 2.0 < min_period { none } else { span / 2.0 }
}
