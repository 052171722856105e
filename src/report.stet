// Words the results of a search.
import unicode
import ./candidates { Candidate, convincing_score }
import ./events { Event }
import ./findings { Findings }
import ./slips { Slips }
import ./trials { Grid, Periods }

// What was searched. The times are the whole log's, before anything is left out.
pub data Survey {
  reading_count: Size,
  short_reading_count: Size,
  glitch_count: Size,
  first_time: F64,
  last_time: F64,
  grid: Grid,
  slips: Slips,
  correction: Correction?,  // none unless the nights were corrected
}

pub data Correction { corrected_count: Size, short_count: Size, has_airmass: Bool }

fn Survey.span(self) -> F64 { @last_time - @first_time }

pub fn text(survey: Survey, findings: Findings) -> Text {
  // Whatever was found, the report has its warnings, the counts of what was left out, and every
  // lone dip.
  claim result.bytes
    == first_line(survey).bytes
      + warnings(survey).bytes
      + correction_line(survey).bytes
      + short_line(survey).bytes
      + wild_line(survey.glitch_count + findings.flare_count).bytes
      + findings.lone_dips().flat_map(dip => dip_line(dip).bytes)
      + results(findings.candidates).bytes

  var report = first_line(survey) + warnings(survey) + correction_line(survey)
  report.add(short_line(survey) + wild_line(survey.glitch_count + findings.flare_count))
  spec start = report.bytes
  dips = findings.lone_dips()
  for at, dip in dips {
    invariant report.bytes == start + dips[..at].flat_map(each => dip_line(each).bytes)

    report.add(dip_line(dip))
  }

  report + results(findings.candidates)
}

fn first_line(survey: Survey) -> Text {
  grid = survey.grid
  "{survey.reading_count.with_noun("reading", "readings")} "
    + "over {survey.span().to_fixed(1)} days, {grid.count.with_noun("period", "periods")} "
    + "from {grid.min_period.round_to(4)} to {grid.max_period.round_to(4)} days\n"
}

fn warnings(survey: Survey) -> Text {
  var lines = ""
  needed = survey.grid.count_needed(survey.span())
  if survey.grid.count < needed {
    lines.add("Short dips could be missed between these periods. {period_advice(needed, survey)}\n")
  }

  if survey.slips.looks_like_magnitudes {
    lines.add("These look like magnitudes. If they are, pass --magnitudes.\n")
  }

  if survey.slips.duplicate_count > 0 {
    found = survey.slips.duplicate_count.with_noun("duplicate reading", "duplicate readings")
    lines.add("Found {found}. Lines that were pasted twice inflate scores.\n")
  }

  lines
}

// A log that needs more periods than can be asked for most likely has a mistyped time.
fn period_advice(needed: Int, survey: Survey) -> Text {
  if Periods.of(needed) is some(count) { return "Try --periods {count}." }
  "Check the log's first and last times, "
    + "{survey.first_time.to_fixed(4)} and {survey.last_time.to_fixed(4)}."
}

fn correction_line(survey: Survey) -> Text {
  nights = survey.correction else return ""
  what = if nights.has_airmass { "level and airmass" } else { "level" }
  "Corrected {nights.corrected_count.with_noun("night", "nights")} for {what}.\n"
}

fn short_line(survey: Survey) -> Text {
  claim result.is_empty() == (survey.short_reading_count == 0)

  if survey.short_reading_count == 0 { return "" }
  nights = survey.correction else panic("only a nightly search leaves out short nights")
  "Left out {nights.short_count.with_noun("short night", "short nights")}, "
    + "with {survey.short_reading_count.with_noun("reading", "readings")}.\n"
}

fn wild_line(count: Int) -> Text {
  claim result.is_empty() == (count == 0)

  if count == 0 {
    ""
  } else {
    "Left out {count.with_noun("wild reading", "wild readings")}.\n"
  }
}

fn dip_line(dip: Event) -> Text {
  "Left out a dip that doesn't repeat, from {dip.start.to_fixed(4)} to {dip.end.to_fixed(4)}.\n"
}

fn results(found: [Candidate]) -> Text {
  top = found.first() else return "\nNo repeating dip was found.\n"
  var report = "\n" + candidate_table(found)
  if not top.is_convincing() {
    report.add(
      "\nNoise alone often gives scores like these. Look for {convincing_score} or more.\n"
    )
  }

  report
}

fn candidate_table(found: [Candidate]) -> Text {
  var rows: List<List<Text>> = [
    ["rank", "period (d)", "depth (%)", "duration (h)", "mid-transit", "transits", "score"],
  ]

  for index, candidate in found {
    rows.push([
      "{index + 1}",
      candidate.period.to_fixed(5),
      (100.0 * candidate.depth).to_fixed(3),
      candidate.hours.to_fixed(2),
      candidate.mid_transit.to_fixed(4),
      "{candidate.transits.size}",
      candidate.score.to_fixed(1),
      if candidate.echo_of is some(better) { "same dips as {better + 1}" } else { "" },
    ])
  }

  // The last column has no title, and is left-aligned.
  unicode.format_table(rows, List.filled(rows[0].size, unicode.Align.right))
}
