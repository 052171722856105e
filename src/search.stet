// A whole search, from the readings to the report.
import ./candidates { Candidate }
import ./drift
import ./glitches
import ./logs { Reading }
import ./report
import ./series { Series }
import ./trials { Count, Days, Grid, Hours }

pub data Request {
  min_period: Days,
  max_period: Days?,
  period_count: Count,
  min_duration: Hours,
  max_duration: Hours,
  drift_window: Days?,  // none leaves the drift in
  top: Count,
}

pub table Refusal | message: LogLine {
  no_readings     | "the log has no readings"
  too_short       | "the log doesn't cover --min-period twice"
}

// `readings` are in order of time.
pub fn run(readings: [Reading], request: Request) -> Text {
  if readings.is_empty() { fail Refusal.no_readings }
  span = readings[readings.size - 1].time - readings[0].time
  grid = Grid {
    min_period: request.min_period,
    max_period: request.max_period else default_max_period(span, request.min_period),
    count: request.period_count,
    min_duration: request.min_duration,
    max_duration: request.max_duration,
  }

  kept = glitches.without_glitches(readings, request.min_duration)
  glitch_count = readings.size - kept.size
  survey = report.Survey { reading_count: readings.size, glitch_count, span, grid }
  report.text(survey, best_candidates(kept, grid, request))
}

fn best_candidates(readings: [Reading], grid: Grid, request: Request) -> List<Candidate> {
  window = request.drift_window else return candidates_in(readings, grid, request.top)
  found = candidates_in(drift.flattened(readings, window, _ => false), grid, request.top)
  if found.first() is some(top) and top.is_convincing() {
    // Those transits pulled the running median down, which cost them about a tenth of their depth.
    // So remove the drift without them, and search again.
    flat = drift.flattened(readings, window, time => top.is_in_transit(time))
    return candidates_in(flat, grid, request.top)
  }

  found
}

fn candidates_in(readings: [Reading], grid: Grid, limit: Size) -> List<Candidate> {
  series = Series.of(readings) else return List()
  candidates.find(series, grid, limit)
}

// This is the longest period that the log covers twice at every phase.
fn default_max_period(span: F64, min_period: Days) -> Days {
  if span / 2.0 < min_period { fail Refusal.too_short }
  span / 2.0
}
