// Words the results of a search.
import unicode
import ./candidates { Candidate, convincing_score }
import ./events { Event }
import ./trials { Grid }

// What was searched. `span` is the days from the first reading to the last.
pub data Survey { reading_count: Size, glitch_count: Size, span: F64, grid: Grid }

pub data Findings {
  candidates: List<Candidate> = [],
  lone_dips: List<Event> = [],
  flare_count: Size = 0,
}

// Returns the top candidate, if it's convincing.
pub fn Findings.planet(self) -> Candidate? { @candidates.first_where(top => top.is_convincing()) }

pub fn text(survey: Survey, findings: Findings) -> Text {
  var report = heading(survey)
  wild_count = survey.glitch_count + findings.flare_count
  if wild_count > 0 {
    report.add("Left out {wild_count.with_noun("wild reading", "wild readings")}.\n")
  }

  for dip in findings.lone_dips {
    report.add(
      "Left out a dip that doesn't repeat, from {dip.start.to_fixed(4)} to {dip.end.to_fixed(4)}.\n"
    )
  }

  report.add("\n")
  found = findings.candidates
  top = found.first() else return report + "No repeating dip was found.\n"
  report.add(candidate_table(found))
  if not top.is_convincing() {
    report.add(
      "\nNoise alone often gives scores like these. Look for {convincing_score} or more.\n"
    )
  }

  report
}

fn heading(survey: Survey) -> Text {
  grid = survey.grid
  var lines = "{survey.reading_count.with_noun("reading", "readings")} "
    + "over {survey.span.to_fixed(1)} days, {grid.count.with_noun("period", "periods")} "
    + "from {grid.min_period.round_to(4)} to {grid.max_period.round_to(4)} days\n"

  needed = grid.count_needed(survey.span)
  if grid.count < needed {
    lines.add("Short dips could be missed between these periods. Try --periods {needed}.\n")
  }

  lines
}

fn candidate_table(found: [Candidate]) -> Text {
  var rows: List<List<Text>> = [
    ["rank", "period (d)", "depth (%)", "duration (h)", "mid-transit", "transits", "score"],
  ]

  for index, candidate in found {
    rows.push([
      "{index + 1}",
      candidate.period.to_fixed(5),
      (100.0 * candidate.depth).to_fixed(3),
      candidate.hours.to_fixed(2),
      candidate.mid_transit.to_fixed(4),
      "{candidate.transits.size}",
      candidate.score.to_fixed(1),
      if candidate.echo_of is some(better) { "same dips as {better + 1}" } else { "" },
    ])
  }

  // The last column has no heading, and is left-aligned.
  unicode.format_table(rows, List.filled(rows[0].size, unicode.Align.right))
}
