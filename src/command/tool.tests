// Runs the real main on a simulated machine, for the tests in this folder.
import server/scenarios { CommandResult }
import /src/main
import ./fixtures { even_log }

pub fn with_tool(scene: fn()) {
  scenarios.run(main.main, autostart: false, files: [("even.log", even_log("50", "45"))], scene)
}

pub fn refusal(exit_code: u8, message: Str) -> CommandResult {
  CommandResult { exit_code, stderr: "transits: {message}\n" }
}

pub const two_days = "--min-period 2 --max-period 2 --periods 1 --min-duration 3"

pub const best_short_dip =
  "search --keep-drift --min-period 1 --max-period 11 --periods 1000 " + "--max-duration 3 --top 1"

pub const narrow_search =
  "search --keep-drift --min-period 1.8 --max-period 1.84 --periods 12 --max-duration 3 --top 1"

pub const short_periods =
  "--keep-drift --min-period 1 --max-period 5 --periods 250 --max-duration 3 --top 1"

pub const table_heading = "rank  period (d)  depth (%)  duration (h)  mid-transit  transits  score"

pub fn short_report(survey: Str, cloud: Str?, row: Str) -> CommandResult {
  var stdout = "{survey}, 1,000 periods from 1 to 11 days\n"
  if cloud is some(times) {
    stdout.add("Left out a dip that doesn't repeat, from {times}.\n")
  }

  stdout.add("\nrank  period (d)  depth (%)  duration (h)  mid-transit  transits  score\n{row}\n")
  CommandResult { stdout }
}
