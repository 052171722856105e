// A whole search, from the readings to the report.
import ./candidates { Candidate }
import ./drift
import ./events
import ./glitches
import ./logs { Reading }
import ./report { Findings, Survey }
import ./series { Series }
import ./spectrum
import ./trials { Count, Days, Grid, Hours }

pub data Request {
  min_period: Days,
  max_period: Days?,
  period_count: Count,
  min_duration: Hours,
  max_duration: Hours,
  drift_window: Days?,  // none leaves the drift in
  top: Count,
}

pub table Refusal | message: LogLine {
  no_readings     | "the log has no readings"
  too_short       | "the log doesn't cover --min-period twice"
}

// `readings` are in order of time.
pub fn run(readings: [Reading], request: Request) -> Text {
  if readings.is_empty() { fail Refusal.no_readings }
  span = readings[readings.size - 1].time - readings[0].time
  grid = Grid {
    min_period: request.min_period,
    max_period: request.max_period else default_max_period(span, request.min_period),
    count: request.period_count,
    min_duration: request.min_duration,
    max_duration: request.max_duration,
  }

  kept = glitches.without_glitches(readings, request.min_duration)
  glitch_count = readings.size - kept.size
  findings = investigate(kept, grid, request)
  report.text(Survey { reading_count: readings.size, glitch_count, span, grid }, findings)
}

// Searches until there's nothing more to learn about the log. Each round but the last either takes
// out some readings or settles on a planet, which happens only once.
fn investigate(take readings: List<Reading>, grid: Grid, request: Request) -> Findings {
  var findings = Findings {}, planet: Candidate? = none, in_flares = 0
  loop {
    if events.lone(readings, request.drift_window) is some(event) {
      match event.kind {
        :dip => findings.lone_dips.push(event)
        :flare => in_flares += readings.count(reading => event.spans(reading.time))
      }

      readings.retain(reading => not event.spans(reading.time))
      continue
    }

    flat = flatten_without_flares(copy readings, request.drift_window, planet)
    findings.flare_count = in_flares + readings.size - flat.size
    series = Series.of(flat) else return findings
    dips = spectrum.best_dips(series, grid)
    if candidates.lone_dip(series, grid, dips) is some(dip) {
      inside = readings.filter(reading => dip.spans(reading.time))
      readings.retain(reading => not dip.spans(reading.time))
      findings.lone_dips.push(events.Event {
        kind: :dip,
        start: inside[0].time,
        end: inside[inside.size - 1].time,
        depth: series.depth(dip.tally),
      })

      continue
    }

    found = candidates.find(series, grid, dips, request.top)
    can_improve = planet is none and request.drift_window is not none
    if can_improve and found.first() is some(top) and top.is_convincing() {
      // Its transits pulled the running median down, which cost them about a tenth of their depth.
      planet = top
      continue
    }

    findings.candidates = found
    return findings
  }
}

// A flare pulls the running median up, which can hide part of it, so this repeats until none is
// left.
fn flatten_without_flares(
  take readings: List<Reading>,
  drift_window: Days?,
  planet: Candidate?,
) -> List<Reading> {
  loop {
    flat = flatten(readings, drift_window, planet)
    level = glitches.flare_level(flat)
    var calm = List<Reading>()
    for i, reading in readings {
      if flat[i].flux <= level { calm.push(reading) }
    }

    if calm.size == readings.size { return flat }
    readings = calm
  }
}

fn flatten(readings: [Reading], drift_window: Days?, planet: Candidate?) -> List<Reading> {
  window = drift_window else return copy readings
  drift.flattened(readings, window, time => planet is some(known) and known.is_in_transit(time))
}

// This is the longest period that the log covers twice at every phase.
fn default_max_period(span: F64, min_period: Days) -> Days {
  if span / 2.0 < min_period { fail Refusal.too_short }
  span / 2.0
}
