// These tests run the real main on a simulated machine.
import server/scenarios { CommandResult, run_command }

fn with_tool(scene: fn()) {
  scenarios.run(main, autostart: false, files: [("short.log", "1 1\n2 1\n")], scene)
}

fn refusal(exit_code: u8, message: Str) -> CommandResult {
  CommandResult { exit_code, stderr: "transits: {message}\n" }
}

test "a log comes from a file or from standard input" with scenarios {
  with_tool(() => {
    from_file = run_command("search short.log")
    expect from_file == CommandResult { stdout: "2 readings\n" }
    expect run_command("search", input: "1 1\n2 1\n") == from_file
    expect run_command("search -", input: "1 1\n2 1\n") == from_file
  })
}

test "a log that's missing or damaged is reported" with scenarios {
  with_tool(() => {
    expect run_command("search x") == refusal(2, "\"x\": no such file or folder")
    expect run_command("search", input: "1 1\n2 -1\n")
      == refusal(1, "line 2: the flux has to be a number from 1e-30 to 1e30")
    expect run_command("search --magnitudes", input: "1 -1\n2 99.999\n")
      == refusal(1, "line 2: the magnitude has to be a number from -50 to 50")
  })
}

test "a sample says what was planted, and depends only on its options" with scenarios {
  with_tool(() => {
    log = run_command("sample --readings 3 --period 2 --seed 7").stdout
    expect log.starts_with("# Sample data with period 2 d, depth 1%, duration 2.5 h, mid-transit ")
    expect log.lines().count(line => not line.starts_with("#")) == 3
    expect run_command("sample --readings 3 --period 2 --seed 7").stdout == log
    expect run_command("sample --readings 3 --period 2 --seed 8").stdout != log
    expect run_command("sample --depth 51")
      == refusal(2, "--depth: has to be from 0 to 50 (see --help)")
  })
}
