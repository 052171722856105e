// Runs the command that makes up a log.
import server/scenarios { run_command }
import ./tool { refusal, with_tool }

test "a sample says what was planted, and depends only on its options" with scenarios {
  with_tool(() => {
    log = run_command("sample --readings 3 --period 2 --seed 7").stdout
    expect log.starts_with("# Sample data with period 2 d, depth 1%, duration 2.5 h, mid-transit ")
    expect log.lines().count(line => not line.starts_with("#")) == 3
    expect run_command("sample --readings 3 --period 2 --seed 7").stdout == log
    expect run_command("sample --readings 3 --period 2 --seed 8").stdout != log
    expect run_command("sample --depth 51")
      == refusal(2, "--depth: has to be from 0 to 50 (see --help)")
  })
}
