// The command line. This is the only module that reads or prints anything.
import cli
import io
import ./columns { Log }
import ./logs
import ./sample
import ./search
import ./trials { Count, Days, Hours }

// Searches a star's brightness log for the repeating dips of a transiting planet.
type Command =
  | search(Search)       // list the best candidates in a log
  | sample(sample.Plan)  // print a made-up log with a planet in it

data Search {
  log: cli.FileOrDash?,       // lines of TIME BRIGHTNESS [UNCERTAINTY] (default: standard input)
  magnitudes: Bool,           // the brightness is a magnitude, and not a flux
  min_period: Days = 0.5,     // the shortest period to try, in days
  max_period: Days?,          // the longest (default: half of the time that the log covers)
  periods: Count = 10_000,    // how many periods to try
  min_duration: Hours = 1.0,  // the shortest dip to look for, in hours
  max_duration: Hours = 8.0,  // the longest
  drift_window: Days = 3.0,   // remove changes that are slower than this many days
  keep_drift: Bool,           // don't, because the log is already flat
  top: Count = 5,             // how many candidates to list
}
  where min_period <= (max_period else min_period), "--min-period is above --max-period",
    min_duration <= max_duration, "--min-duration is above --max-duration"

Command is cli.Cli
Search is cli.Cli { log as "LOG" }

// This reads to the end even after a bad line, as whatever is writing the log expects.
fn read_log(options: Search) -> logs.Parser {
  var input = io.reader_or_stdin(options.log?.path())
  var parser = logs.Parser.new(if options.magnitudes { :magnitude } else { :flux }, input.size())
  while input.fill(1) > 0 {
    parser.add(input.buffered())
    input.skip(input.buffered().size)
  }

  parser
}

fn run_search(options: Search) -> u8 {
  parser = read_log(options) catch e { return io.report(2, "transits: {e}") }
  log = Log.of(parser.finish()) catch e {
    return io.report(1, "transits: line {e.number}: {e.problem.message}")
  }

  request = search.Request {
    min_period: options.min_period,
    max_period: options.max_period,
    period_count: options.periods,
    min_duration: options.min_duration,
    max_duration: options.max_duration,
    drift_window: if options.keep_drift { none } else { options.drift_window },
    top: options.top,
  }

  report = search.run(log, request) catch e { return io.report(1, "transits: {e.message}") }
  io.with_stdout(add => add(report)) catch e { return io.report(2, "transits: {e}") }
  0
}

fn run_sample(plan: sample.Plan) -> u8 {
  io.with_stdout(add => {
    add(plan.heading())
    for reading in plan.observe() { add(sample.line(reading)) }
  }) catch e {
    return io.report(2, "transits: {e}")
  }

  0
}

fn main() -> u8 {
  command = cli.read<Command>("transits") catch e { return cli.report(e) }
  match command {
    :search(options) => run_search(options)
    :sample(plan) => run_sample(plan)
  }
}
