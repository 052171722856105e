// Checks the candidates that the command lists.
import server/scenarios { run_command }
import ./fixtures {
  even_log, measured_uncertainties, mistyped_uncertainty, transits_at_dusk, two_planets,
  two_transits,
}
import ./tool {
  best_dip_among, short_periods, table_heading, two_days, wide_periods, wide_report, with_tool,
}

test "a flat or noisy log isn't taken for a planet" with scenarios {
  with_tool(() => {
    expect run_command("search {two_days}", input: even_log("50", "50")).stdout
      .ends_with("days\n\nNo repeating dip was found.\n")
    noise = run_command("sample --readings 500 --nights 20 --depth 0 --drift 0").stdout
    expect run_command("search --periods 200", input: noise).stdout
      .ends_with("\nNoise alone often gives scores like these. Look for 7 or more.\n")
  })
}

test "a planet that's seen in just two transits is listed" with scenarios {
  planet = "   1     3.34461      1.461          2.04     113.2480         2   10.4"
  with_tool(() => {
    expect run_command("search {wide_periods}", input: two_transits)
      == wide_report("276 readings over 22.3 days", none, planet)
  })
}

test "uncertainties that are measured from a few frames make no planet" with scenarios {
  with_tool(() => {
    expect run_command("search {short_periods}", input: measured_uncertainties).stdout == """
      288 readings over 11.3 days, 250 periods from 1 to 5 days

      {table_heading}
         1     2.92402      0.345          0.96     108.7380         3    4.6

      Noise alone often gives scores like these. Look for 7 or more.

      """
  })
}

test "one uncertainty that's far too small doesn't hide a planet" with scenarios {
  with_tool(() => {
    command = "search --nightly {best_dip_among(270, 1.0, 5.0)}"
    expect run_command(command, input: mistyped_uncertainty).stdout == """
      312 readings over 12.3 days, 270 periods from 1 to 5 days
      Corrected 13 nights for level.

      {table_heading}
         1     1.45780      1.562          1.91     109.8044         4   13.7

      """
  })
}

test "a second planet is listed unmarked, among the first one's other periods" with scenarios {
  command = "search --keep-drift --min-period 0.9 --max-period 2.2 --periods 140 "
    + "--max-duration 3 --top 4"
  with_tool(() => {
    expect run_command(command, input: two_planets).stdout == """
      312 readings over 12.3 days, 140 periods from 0.9 to 2.2 days

      {table_heading}
         1     0.99113      1.011          2.04     106.6436        12   11.7
         2     0.97847      0.774          2.94     104.6438         9    8.7  same dips as 1
         3     1.51512      1.154          1.56     106.8943         5    8.6
         4     1.98491      0.921          1.86     106.6400         6    8.1  same dips as 1

      """
  })
}

test "a log that begins in a transit has a box that wraps around the fold" with scenarios {
  with_tool(() => {
    expect run_command("search {best_dip_among(40, 1.9, 2.1)}", input: transits_at_dusk).stdout
      == """
        264 readings over 11.3 days, 40 periods from 1.9 to 2.1 days

        {table_heading}
           1     2.02070      1.426          2.46     106.6582         6   14.9

        """
  })
}

test "two seasons at different levels are each measured against their own" with scenarios {
  log = List.filled_by(256, i => {
    (start, level) = if i < 128 { (100.0, 500) } else { (120.0, 600) }
    "{start + F64(i % 128) / 16.0} {if i % 32 is 13 | 14 { level / 10 * 9 } else { level }}\n"
  })

  with_tool(() => {
    expect run_command("search {two_days}", input: log.join("")).stdout == """
      256 readings over 27.9 days, 1 period from 2 to 2 days

      {table_heading}
         1     2.00000     10.000          3.00     120.8438         8   16.0

      """
  })
}
