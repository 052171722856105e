// These tests run the real main on a simulated machine.
import server/scenarios { CommandResult, run_command }

fn with_tool(scene: fn()) {
  scenarios.run(main, autostart: false, files: [("short.log", "1 1\n2 1\n")], scene)
}

fn refusal(exit_code: u8, message: Str) -> CommandResult {
  CommandResult { exit_code, stderr: "transits: {message}\n" }
}

test "a log comes from a file or from standard input" with scenarios {
  with_tool(() => {
    from_file = run_command("search short.log")
    expect from_file == CommandResult { stdout: "2 readings\n" }
    expect run_command("search", input: "1 1\n2 1\n") == from_file
    expect run_command("search -", input: "1 1\n2 1\n") == from_file
  })
}

test "a log that's missing or damaged is reported" with scenarios {
  with_tool(() => {
    expect run_command("search x") == refusal(2, "\"x\": no such file or folder")
    expect run_command("search", input: "1 1\n2 -1\n")
      == refusal(1, "line 2: the flux has to be a number from 1e-30 to 1e30")
    expect run_command("search --magnitudes", input: "1 -1\n2 99.999\n")
      == refusal(1, "line 2: the magnitude has to be a number from -50 to 50")
  })
}
