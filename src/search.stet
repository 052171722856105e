// A whole search, from the readings to the report. It goes in this order:
//
// 1. The weights are capped, and short nights and wild readings are left out.
// 2. The `Method` searches the rest, in one of two ways.
//    - drift_search runs weather_search, and then again with wider drift windows if long transits
//      may have been taken for drift.
//    - nightly_search runs weather_search on a rough correction, just to settle what to leave out.
//      It then corrects the rest properly, and makes its own passes over that.
// 3. If the top candidate may be just two clouds, pair_search does step 2 again without them.
// 4. The report is written.
//
// weather_search tells clouds and flares from transits, over a few of the passes in passes.stet.
import ./calendar { Calendar }
import ./columns { Log }
import ./findings { Findings }
import ./methods { Method, Nightly, Uncorrected }
import ./pair_search
import ./report { Survey }
import ./request { Request, Settings }
import ./slips { Slips }
import ./weights

pub table Refusal | message: LogLine {
  no_readings     | "the log has no readings"
  short_nights    | "every night has fewer than 10 readings"
  too_short       | "the log doesn't cover --min-period twice"
}

pub fn run(take log: Log, slips: Slips, request: Request) -> Text {
  // Every reading is searched, counted as wild or in a short night, or within a named dip, and the
  // report is of those.
  claim before report.text(survey, findings) {
    survey.reading_count == (old log).size()
      and last find_candidates(kept, _, _) returned _
      and survey.reading_count == survey.short_reading_count + survey.glitch_count + kept.size()
      and findings.accounts_for(kept)
  }

  claim before report.text(survey, _) { survey.slips == slips }
  claim if succeeds { last report.text returned printed and result == printed }

  if log.size() == 0 { fail Refusal.no_readings }
  if not request.corrects_nights() { return run_by(Uncorrected {}, log, slips, request) }
  calendar = Calendar.of(log)
  if calendar.night_count() == 0 { fail Refusal.short_nights }
  run_by(Nightly { calendar }, log, slips, request)
}

inline fn run_by(method: any Method, take log: Log, slips: Slips, request: Request) -> Text {
  require log.size() > 0

  reading_count = log.size()
  (first_time, last_time) = (log.times[0], log.times[reading_count - 1])
  settings = request.settings(last_time - first_time) else fail Refusal.too_short
  usable = method.usable_nights(weights.capped(log))
  short_reading_count = reading_count - usable.size()
  kept = method.without_glitches(usable, settings.grid.min_duration)
  glitch_count = reading_count - short_reading_count - kept.size()
  findings = find_candidates(kept, settings, method)
  survey = Survey {
    reading_count,
    short_reading_count,
    glitch_count,
    first_time,
    last_time,
    grid: settings.grid,
    slips,
    correction: method.correction(kept),
  }

  report.text(survey, findings)
}

fn find_candidates(log: Log, settings: Settings, method: any Method) -> Findings {
  require log.times.is_sorted()

  claim result.accounts_for(log)

  findings = method.search(log, settings)
  pair_search.run(log, findings, settings, method) else findings
}
