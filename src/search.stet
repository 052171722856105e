// A whole search, from the readings to the report.
part pair_search

import ./calendar { Calendar }
import ./columns { Log }
import ./candidates { Candidate }
import ./drift
import ./events { Event }
import ./glitches
import ./drift_search
import ./nightly_search
import ./passes
import ./nightly
import ./findings { Findings }
import ./report { Nights, Survey }
import ./request { Request, Settings }
import ./rough
import ./schedule
import ./slips { Slips }
import ./trials { Days, Hours }
import ./weights

pub table Refusal | message: LogLine {
  no_readings     | "the log has no readings"
  short_nights    | "every night has fewer than 10 readings"
  too_short       | "the log doesn't cover --min-period twice"
}

pub fn run(take log: Log, slips: Slips, request: Request) -> Text {
  // Every reading is searched, counted as wild or in a short night, or within a named dip, and the
  // report is of those.
  claim before report.text(survey, findings) {
    survey.reading_count == (old log).size()
      and last investigate(kept, _, _) returned _
      and survey.reading_count == survey.short_reading_count + survey.glitch_count + kept.size()
      and findings.accounts_for(kept)
  }

  claim before report.text(survey, _) { survey.slips == slips }
  claim if succeeds { last report.text returned printed and result == printed }

  reading_count = log.size()
  if reading_count == 0 { fail Refusal.no_readings }
  calendar = if request.corrects_nights() { some(Calendar.of(log)) } else { none }
  if calendar?.night_count() == 0 { fail Refusal.short_nights }
  (first_time, last_time) = (log.times[0], log.times[reading_count - 1])
  settings = request.settings(last_time - first_time) else fail Refusal.too_short
  log = weights.capped(log)
  if calendar is some(nights) { log = nightly.with_step(nights.without_short(log), nights) }
  short_reading_count = reading_count - log.size()
  kept = without_glitches(log, calendar, settings.grid.min_duration)
  glitch_count = reading_count - short_reading_count - kept.size()
  findings = investigate(kept, settings, calendar)
  survey = Survey {
    reading_count,
    short_reading_count,
    glitch_count,
    first_time,
    last_time,
    grid: settings.grid,
    slips,
    nights: calendar.map(nights => Nights {
      corrected_count: nights.night_count(),
      short_count: nights.short_count(),
      has_airmass: kept.airmasses is not none,
    }),
  }

  report.text(survey, findings)
}

fn without_glitches(take log: Log, calendar: Calendar?, min_duration: Hours) -> Log {
  nights = calendar else return glitches.without_glitches(log, min_duration)
  log.only(glitches.smooth_spans(rough.corrected(log, nights), min_duration))
}

fn investigate(log: Log, settings: Settings, calendar: Calendar? = none) -> Findings {
  require log.times.is_sorted()

  claim result.accounts_for(log)

  findings = look_into(log, settings, calendar)
  look_behind_pair(log, findings, settings, calendar) else findings
}

fn look_into(log: Log, settings: Settings, calendar: Calendar?) -> Findings {
  require log.times.is_sorted()

  claim result.accounts_for(log)

  nights = calendar else return drift_search.run(log, settings)
  nightly_search.run(log, nights, settings)
}
