// Checks the candidates that the command lists.
import server/scenarios { run_command }
import ./fixtures { even_log, measured_uncertainties, mistyped_uncertainty, two_transits }
import ./tool {
  best_dip_among, short_periods, table_heading, two_days, wide_periods, wide_report, with_tool,
}

test "a flat or noisy log isn't taken for a planet" with scenarios {
  with_tool(() => {
    expect run_command("search {two_days}", input: even_log("50", "50")).stdout
      .ends_with("days\n\nNo repeating dip was found.\n")
    noise = run_command("sample --readings 500 --nights 20 --depth 0 --drift 0").stdout
    expect run_command("search --periods 200", input: noise).stdout
      .ends_with("\nNoise alone often gives scores like these. Look for 7 or more.\n")
  })
}

test "a planet that's seen in just two transits is listed" with scenarios {
  planet = "   1     3.34461      1.461          2.04     113.2480         2   10.4"
  with_tool(() => {
    expect run_command("search {wide_periods}", input: two_transits)
      == wide_report("276 readings over 22.3 days", none, planet)
  })
}

test "uncertainties that are measured from a few frames make no planet" with scenarios {
  with_tool(() => {
    expect run_command("search {short_periods}", input: measured_uncertainties).stdout == """
      288 readings over 11.3 days, 250 periods from 1 to 5 days

      {table_heading}
         1     2.92402      0.345          0.96     108.7380         3    4.6

      Noise alone often gives scores like these. Look for 7 or more.

      """
  })
}

test "one uncertainty that's far too small doesn't hide a planet" with scenarios {
  with_tool(() => {
    command = "search --nightly {best_dip_among(270, 1.0, 5.0)}"
    expect run_command(command, input: mistyped_uncertainty).stdout == """
      312 readings over 12.3 days, 270 periods from 1 to 5 days
      Corrected 13 nights for level.

      {table_heading}
         1     1.45780      1.562          1.91     109.8044         4   13.7

      """
  })
}
