// Checks the command's options, and its advice on the number of periods.
import random
import server/scenarios { CommandResult, run_command }
import ./fixtures { six_transits }
import ./tool { even_report, refusal, two_days, wide_periods, with_tool }

test "a search that makes no sense is refused" with scenarios {
  with_tool(() => {
    expect run_command("search", input: "# cloudy\n") == refusal(1, "the log has no readings")
    expect run_command(
      "search",
      input: each("1 1\n1.9 2\n", "100.60 1.001\n100.90 0.998\n101.59 1.002\n"),
    ) == refusal(1, "the log doesn't cover --min-period twice")
    expect run_command("search --max-period 0.4")
      == refusal(2, "--min-period is above --max-period (see --help)")
    expect run_command("search --min-duration 9")
      == refusal(2, "--min-duration is above --max-duration (see --help)")
    expect run_command("search --periods 0")
      == refusal(2, "--periods: has to be at least 1 (see --help)")
  })
}

test "drift is removed unless it's to be kept" with scenarios {
  with_tool(() => {
    log = run_command("sample --readings 1000 --nights 20 --period 1.3 --depth 3 --drift 10").stdout
    command = "search --min-period 1.3 --periods 9 --top 1"
    expect run_command(command, input: log).stdout.contains(" 1.30000 ")
    expect not run_command("{command} --keep-drift", input: log).stdout.contains(" 1.30000 ")
  })
}

test "the largest --top lists every candidate" with scenarios {
  with_tool(() => {
    expect run_command("search {two_days} --top {Int.max_value()} even.log")
      == CommandResult { stdout: even_report }
  })
}

test "more than ten million periods are refused" with scenarios {
  with_tool(() => {
    expect run_command("search --periods {each(10_000_001, 100_000_000_000)}")
      == refusal(2, "--periods: has to be at most 10,000,000 (see --help)")
    expect run_command("search --periods 10000000", input: "# no readings yet\n")
      == refusal(1, "the log has no readings")
  })
}

// With no readings, a search stops as soon as its options are accepted.
fn accepts_periods(count: Str) -> Bool {
  outcome = run_command("search --periods {count}")
  if outcome == refusal(1, "the log has no readings") { return true }
  expect outcome.exit_code == 2
  expect outcome.stderr.contains("--periods") and outcome.stderr.contains("10,000,000")
  false
}

test "a number of periods of any length is accepted, or else told the limit" with scenarios {
  zeros = each(0..25)
  with_tool(() => {
    expect accepts_periods("1" + "0".repeat(zeros)) == (zeros <= 7)
    expect accepts_periods("9" + "9".repeat(zeros)) == (zeros < 7)
  })
}

test "too few periods for the log's length are pointed out" with scenarios {
  with_tool(() => {
    expect run_command("search --periods 198 even.log").stdout
      .contains("\nShort dips could be missed between these periods. Try --periods 199.\n")
    expect not run_command("search --periods 199 even.log").stdout.contains("--periods")
  })
}

test "a mistyped time is pointed out, in place of too many periods" with scenarios {
  with_tool(() => {
    log = concat(["2461100.5 1\n", six_transits])
    expect run_command("search {wide_periods}", input: log).stdout.lines()[1]
      == "Short dips could be missed between these periods. "
        + "Check the log's first and last times, 100.0463 and 2461100.5000."
  })
}

test "for any log, the advice on periods can be followed" (seed: Int) with scenarios {
  var rng = random.new(seed)
  first = -1e7 * rng.float()
  span = 10.0.pow(1.0 + 7.0 * rng.float())
  times = [first + span / 2.0, first + span, first].map(time => time.to_fixed(4))
  hours = 0.001 * 1000.0.pow(rng.float())
  with_tool(() => {
    log = times.map(time => "{time} 1\n").join("")
    report = run_command("search --periods 1 --min-duration {hours}", input: log).stdout
    advice = report.lines()[1].trim_prefix("Short dips could be missed between these periods. ")
    if advice.strip_prefix("Try --periods ") is some(rest) {
      count = rest.trim_suffix(".")
      expect accepts_periods(count) and count.to_int() is some(1..=10_000_000)
    } else {
      expect advice == "Check the log's first and last times, {times[2]} and {times[1]}."
    }
  })
}

test "ten million periods are suggested, but not one more" with scenarios {
  command = "search --min-period 1 --max-period 2 --periods 1"
  with_tool(() => {
    expect run_command(command, input: "0 1\n1202245.7 1\n").stdout
      .contains(" Try --periods 10000000.\n")
    expect run_command(command, input: "0 1\n1202245.8 1\n").stdout
      .contains(" Check the log's first and last times, 0.0000 and 1202245.8000.\n")
  })
}

test "the last time is named even if its reading is left out" with scenarios {
  with_tool(() => {
    report =
      run_command("search {wide_periods}", input: concat([six_transits, "2461100.5 900\n"])).stdout
    expect report.lines()[1].ends_with(" times, 100.0463 and 2461100.5000.")
    expect report.lines()[2] == "Left out 1 wild reading."
  })
}
