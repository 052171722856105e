// Checks what the command says of spikes, clouds and flares.
import server/scenarios { run_command }
import ./fixtures {
  cloud_after_a_transit, cloud_in_magnitudes, cloud_of, like_flares, planet_behind_like_clouds,
  six_transits, thick_cloud, thin_cloud,
}
import ./tool { best_dip_among, short_periods, table_heading, wide_periods, wide_report, with_tool }

test "a cosmic ray is left out and counted, and changes nothing else" with scenarios {
  with_tool(() => {
    log = run_command("sample --readings 1000 --nights 20 --period 1.3 --depth 3").stdout
    command = "search --min-period 1.3 --periods 9"
    clean = run_command(command, input: log).stdout.lines().map(line => "{line}")
    hit = run_command(command, input: log + "2461000.65 900\n").stdout.lines().map(line => "{line}")

    // Before it come the log's size and the advice to try more periods.
    expect hit[2] == "Left out 1 wild reading."
    expect hit[3..] == clean[2..]
  })
}

test "a dip that happens once is reported, but not as a candidate" with scenarios {
  with_tool(() => {
    log = List
      .filled_by(128, i => "{F64(i) / 16.0} {if i is 40 | 41 { 45 } else { 50 }}\n")
      .join("")
    expect run_command("search --min-period 6 --max-period 6 --periods 1", input: log).stdout
      .ends_with(
        "\nLeft out a dip that doesn't repeat, from 2.5000 to 2.5625.\n\nNo repeating dip was found.\n"
      )
  })
}

test "a thin or thick cloud is named, and the planet is just as it is without one" with scenarios {
  cloud = cloud_of(each(thin_cloud, thick_cloud))
  planet = "   1     1.81788      1.031          2.56     111.1205         6   11.0"
  with_tool(() => {
    expect run_command("search {wide_periods}", input: six_transits)
      == wide_report("288 readings over 23.3 days", none, planet)
    expect run_command("search {wide_periods}", input: concat([six_transits, cloud]))
      == wide_report("296 readings over 23.3 days", "117.6600 to 117.7160", planet)
  })
}

test "a thin cloud doesn't hide a planet in a log of magnitudes" with scenarios {
  planet = "   1     1.32106      0.977          2.48     112.0805         7   11.5"
  with_tool(() => {
    expect run_command("search {wide_periods} --magnitudes", input: cloud_in_magnitudes)
      == wide_report("296 readings over 23.3 days", "112.6600 to 112.7160", planet)
  })
}

test "a thin cloud soon after a transit doesn't take the transit with it" with scenarios {
  planet = "   1     1.77903      0.921          2.33     109.1009         6   10.6"
  with_tool(() => {
    expect run_command("search {wide_periods}", input: cloud_after_a_transit)
      == wide_report("296 readings over 23.3 days", "116.6600 to 116.7160", planet)
  })
}

test "two like clouds that outscore a planet are named, and the planet comes first" with scenarios {
  with_tool(() => {
    command = "search {best_dip_among(1200, 1.0, 11.0)}"
    expect run_command(command, input: planet_behind_like_clouds).stdout == """
      480 readings over 19.3 days, 1,200 periods from 1 to 11 days
      Left out a dip that doesn't repeat, from 107.6705 to 107.7245.
      Left out a dip that doesn't repeat, from 117.7263 to 117.7668.

      {table_heading}
         1     1.29174      1.183          2.18     110.7730         7   18.0

      """
  })
}

test "two like flares are counted as wild readings" with scenarios {
  with_tool(() => {
    expect run_command("search {short_periods}", input: like_flares).stdout == """
      288 readings over 11.3 days, 250 periods from 1 to 5 days
      Left out 16 wild readings.

      {table_heading}
         1     1.72106      0.443          1.13     106.7056         3    4.0

      Noise alone often gives scores like these. Look for 7 or more.

      """
  })
}
