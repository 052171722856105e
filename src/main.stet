// The command line. This is the only module that reads or prints anything.
import cli
import io
import ./logs
import ./sample

// Searches a star's brightness log for the repeating dips of a transiting planet.
type Command =
  | search(Search)       // list the best candidates in a log
  | sample(sample.Plan)  // print a made-up log with a planet in it

data Search {
  log: cli.FileOrDash?,  // lines of TIME BRIGHTNESS [UNCERTAINTY] (default: standard input)
  magnitudes: Bool,      // the brightness is a magnitude, and not a flux
}

Command is cli.Cli
Search is cli.Cli { log as "LOG" }

fn run_search(options: Search) -> u8 {
  log = io.reader_or_stdin(options.log?.path()).read_all() catch e {
    return io.report(2, "transits: {e}")
  }

  readings = logs.parse(log, if options.magnitudes { :magnitude } else { :flux }) catch e {
    return io.report(1, "transits: line {e.number}: {e.problem.message}")
  }

  Console.print(readings.size.with_noun("reading", "readings"))
  0
}

fn run_sample(plan: sample.Plan) -> u8 {
  io.with_stdout(add => {
    add(plan.heading())
    for reading in plan.observe() { add(sample.line(reading)) }
  }) catch e {
    return io.report(2, "transits: {e}")
  }

  0
}

fn main() -> u8 {
  command = cli.read<Command>("transits") catch e { return cli.report(e) }
  match command {
    :search(options) => run_search(options)
    :sample(plan) => run_sample(plan)
  }
}
