// Runs the command that makes up a log.
import server/scenarios { run_command }
import ./tool { refusal, with_tool }

test "a sample says what was planted, and depends only on its options" with scenarios {
  with_tool(() => {
    log = run_command("sample --readings 3 --period 2 --seed 7").stdout
    expect log.starts_with("# Sample data with period 2 d, depth 1%, duration 2.5 h, mid-transit ")
    expect log.lines().count(line => not line.starts_with("#")) == 3
    expect run_command("sample --readings 3 --period 2 --seed 7").stdout == log
    expect run_command("sample --readings 3 --period 2 --seed 8").stdout != log
    expect run_command("sample --depth 51")
      == refusal(2, "--depth: has to be from 0 to 50 (see --help)")
  })
}

test "a sample with no noise or drift has just the planted transit" with scenarios {
  command =
    "sample --readings 12 --nights 1 --period 0.2 --duration 1.5 --depth 5 " + "--noise 0 --drift 0"
  with_tool(() => {
    expect run_command(command).stdout == """
      # Sample data with period 0.2 d, depth 5%, duration 1.5 h, mid-transit 2461000.6406
      # time flux
      2461000.522641 1.000000
      2461000.548517 1.000000
      2461000.574393 1.000000
      2461000.600269 1.000000
      2461000.626145 0.950000
      2461000.652021 0.950000
      2461000.677897 1.000000
      2461000.703772 1.000000
      2461000.729648 1.000000
      2461000.755524 1.000000
      2461000.781400 1.000000
      2461000.807276 1.000000

      """
  })
}
