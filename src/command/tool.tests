// Runs the real main on a simulated machine, for the tests in this folder.
import server/scenarios { CommandResult }
import /src/main
import ./fixtures { even_log }

pub fn with_tool(scene: fn()) {
  scenarios.run(main.main, autostart: false, files: [("even.log", even_log("50", "45"))], scene)
}

pub fn refusal(exit_code: u8, message: Str) -> CommandResult {
  CommandResult { exit_code, stderr: "transits: {message}\n" }
}

pub const two_days = "--min-period 2 --max-period 2 --periods 1 --min-duration 3"

// Returns the options that list the best dip of up to three hours, in a log with no drift.
pub fn best_dip_among(count: Int, min_period: F64, max_period: F64) -> Text {
  "--keep-drift --min-period {min_period} --max-period {max_period} --periods {count} "
    + "--max-duration 3 --top 1"
}

pub const wide_periods = best_dip_among(1000, 1.0, 11.0)
pub const short_periods = best_dip_among(250, 1.0, 5.0)
pub const narrow_periods = best_dip_among(12, 1.8, 1.84)

pub const table_heading = "rank  period (d)  depth (%)  duration (h)  mid-transit  transits  score"

// Returns the report of a search of `wide_periods` that lists this row.
pub fn wide_report(survey: Str, cloud: Str?, row: Str) -> CommandResult {
  var stdout = "{survey}, 1,000 periods from 1 to 11 days\n"
  if cloud is some(times) {
    stdout.add("Left out a dip that doesn't repeat, from {times}.\n")
  }

  stdout.add("\n{table_heading}\n{row}\n")
  CommandResult { stdout }
}

// This is what a search of even.log at `two_days` gives.
pub const even_report = """
  128 readings over 7.9 days, 1 period from 2 to 2 days

  {table_heading}
     1     2.00000     10.000          3.00     104.3438         4   11.3

  """
