// A whole search, from the readings to the report.
import ./candidates
import ./drift
import ./glitches
import ./logs { Reading }
import ./report
import ./series { Series }
import ./trials { Count, Days, Grid, Hours }

pub data Request {
  min_period: Days,
  max_period: Days?,
  period_count: Count,
  min_duration: Hours,
  max_duration: Hours,
  drift_window: Days?,  // none leaves the drift in
  top: Count,
}

pub table Refusal | message: LogLine {
  no_readings     | "the log has no readings"
  too_short       | "the log doesn't cover --min-period twice"
}

// `readings` are in order of time.
pub fn run(readings: [Reading], request: Request) -> Text {
  if readings.is_empty() { fail Refusal.no_readings }
  span = readings[readings.size - 1].time - readings[0].time
  grid = Grid {
    min_period: request.min_period,
    max_period: request.max_period else default_max_period(span, request.min_period),
    count: request.period_count,
    min_duration: request.min_duration,
    max_duration: request.max_duration,
  }

  var kept = glitches.without_glitches(readings, request.min_duration)
  if request.drift_window is some(window) { drift.flatten(edit kept, window) }
  found = if Series.of(kept) is some(series) {
    candidates.find(series, grid, request.top)
  } else {
    List()
  }

  report.text(
    report.Survey {
      reading_count: readings.size,
      glitch_count: readings.size - kept.size,
      span,
      grid,
    },
    found,
  )
}

// This is the longest period that the log covers twice at every phase.
fn default_max_period(span: F64, min_period: Days) -> Days {
  if span / 2.0 < min_period { fail Refusal.too_short }
  span / 2.0
}
