// Runs a search, and reads the report as its user would.
import ./columns { Log }
import ./rows { log_of }
import ./request { Request }
import ./search
import ./slips { Slips }
import ./sample { Reading }

// Fewer periods than the default keep the tests quick.
pub const usual = Request { periods: 1000 }

pub data Row { period: F64, depth: F64, transits: F64, score: F64 }

// `dips` has the first and last time of each dip that was left out.
pub data Report { wild_count: F64 = 0.0, dips: List<(F64, F64)> = [], rows: List<Row> = [] }

fn number(word: Str) -> F64 {
  word.replace(",", "").trim_suffix(".").to_float() else panic("the report has a number here")
}

pub fn report_on(readings: [Reading], request: Request = usual) -> Report {
  report_of(log_of(readings), request)
}

pub fn report_of(log: Log, request: Request) -> Report {
  var report = Report {}
  printed = search.run(log, Slips {}, request)
  for line in printed.lines() {
    match line.words().list() {
      ["Left", "out", count, "wild", _] => report.wild_count = number(count)
      ["Left", "out", "a", "dip", _, _, _, "from", start, "to", end] =>
        report.dips.push((number(start), number(end)))
      [_, period, depth, _, _, transits, score, ..] if line.starts_with(" ") => report.rows.push(
        Row {
          period: number(period),
          depth: number(depth),
          transits: number(transits),
          score: number(score),
        }
      )
      else => {}
    }
  }

  report
}

pub fn Report.has_planet(self) -> Bool { @rows.any(row => row.score >= 7.0) }
