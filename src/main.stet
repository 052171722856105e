// The command line. This is the only module that reads or prints anything.
import cli
import io
import system
import ./columns { Log }
import ./logs
import ./request { Request }
import ./sample
import ./search
import ./slips { Slips, duplicates_in }

// Searches a star's brightness log for the repeating dips of a transiting planet.
type Command =
  | search(Request)      // list the best candidates in a log
  | sample(sample.Plan)  // print a made-up log with a planet in it

Command is cli.Cli

// This reads to the end even after a bad line, as whatever is writing the log expects.
fn read_log(take input: io.Reader, format: logs.Format) -> logs.Table
    fails io.Error | logs.BadLine {
  proved require input.position() == 0 and input.end == system.no_limit

  // Both outcomes are those of the whole input, unless it changes while it's read.
  claim never uses files except [files.read]
  claim every text: List<u8> {
    if succeeds and io.holds(old input.name, text) { logs.is_table_of(result, text, format) }
  }

  claim every text: List<u8> {
    if fails logs.BadLine(bad) and io.holds(old input.name, text) {
      logs.is_refusal_of(bad, text, format)
    }
  }

  claim if succeeds { result.is_tidy() }

  var parser = logs.Parser.new(format, input.size())
  while input.fill(1) > 0 {
    invariant input.name == old input.name
      and input.end == system.no_limit
      and parser.format == format
    invariant every text: List<u8> {
      if io.holds(input.name, text) {
        input.position() <= text.size and parser.text == text[..input.position()]
      }
    }

    parser.add(input.buffered())
    input.skip(input.buffered().size)
  }

  parser.finish()
}

fn run_search(request: Request) -> u8 {
  // The search is given just what was read, and a damaged log ends in an error.
  claim before search.run(log, found, _) {
    last read_log returned table
      and log.is_of(table, request.format())
      and found.duplicate_count == duplicates_in(table.rows())
  }

  claim if read_log failed _ { result != 0 and search.run never called }

  // Its report is printed whole.
  claim if result == 0 {
    last search.run returned printed and io.printed() == printed.bytes
  }

  format = request.format()
  table = read_log(io.reader_or_stdin(request.log?.path()), format) catch e {
    return match e {
      io.Error(reason) => io.report(2, "transits: {reason}")
      logs.BadLine(bad) => io.report(1, "transits: line {bad.number}: {bad.problem.message}")
    }
  }

  slips = Slips.of(table, format.scale)
  log = Log.of(table, format)
  report = search.run(log, slips, request) catch e { return io.report(1, "transits: {e.message}") }
  io.with_stdout(add => add(report)) catch e { return io.report(2, "transits: {e}") }
  0
}

fn run_sample(plan: sample.Plan) -> u8 {
  io.with_stdout(add => {
    add(plan.preamble())
    for reading in plan.observe() { add(sample.line(reading)) }
  }) catch e {
    return io.report(2, "transits: {e}")
  }

  0
}

// A number that's too long for an Int never reaches its type's rule, so cli names no limit for it.
fn with_limit(take refusal: cli.Error) -> cli.Error {
  if not "{refusal}".contains("--periods is out of range") { return refusal }
  cli.invalid("transits", "--periods: has to be from 1 to 10,000,000")
}

fn main() -> u8 {
  command = cli.read<Command>("transits") catch e { return cli.report(with_limit(e)) }
  match command {
    :search(options) => run_search(options)
    :sample(plan) => run_sample(plan)
  }
}
