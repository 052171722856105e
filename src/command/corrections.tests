// Runs the command with --nightly and --airmass.
import server/scenarios { run_command }
import ./fixtures {
  deep_planet_in_sparse_nights, deep_planet_seen_twice, nights_with_airmass, planet_and_like_clouds,
  planet_in_uneven_nights, planet_with_airmass, uneven_nights,
}
import ./tool { best_dip_among, refusal, short_periods, table_heading, two_days, with_tool }

// Returns `count` lines, a hundredth of a day apart from `dusk` on.
fn night_from(dusk: F64, count: Int) -> Text {
  fluxes = ["0.999", "1.002", "0.998", "1.001", "0.997", "1.000", "1.003"]
  List.filled_by(count, i => "{(dusk + 0.01 * F64(i)).to_fixed(4)} {fluxes[i % 7]}\n").join("")
}

test "it takes a gap of over 4 hours to end a night" with scenarios {
  command = "search --nightly {two_days}"
  with_tool(() => {
    expect run_command(command, input: night_from(0.0, 10) + night_from(0.2566, 9)).stdout
      .contains("\nCorrected 1 night for level.\n\n")
    expect run_command(command, input: night_from(0.0, 10) + night_from(0.2567, 9)).stdout
      .contains("\nCorrected 1 night for level.\nLeft out 1 short night, with 9 readings.\n\n")
  })
}

test "a log that has only short nights is refused" with scenarios {
  log = each(night_from(100.6, 9) + night_from(101.6, 9) + night_from(103.6, 9), "1 1\n")
  with_tool(() => {
    expect run_command("search --nightly", input: log)
      == refusal(1, "every night has fewer than 10 readings")
    expect run_command("search --nightly") == refusal(1, "the log has no readings")
  })
}

test "a short night is counted, and is still in the report's first line" with scenarios {
  with_tool(() => {
    expect run_command("search --nightly {two_days}", input: "1 1\n" + night_from(5.0, 10)).stdout
      == """
        11 readings over 4.1 days, 1 period from 2 to 2 days
        Corrected 1 night for level.
        Left out 1 short night, with 1 reading.

        No repeating dip was found.

        """
  })
}

test "nights with their own levels and noise make no planet with --nightly" with scenarios {
  with_tool(() => {
    expect run_command("search --nightly {short_periods}", input: uneven_nights).stdout == """
      241 readings over 12.3 days, 250 periods from 1 to 5 days
      Corrected 11 nights for level.

      {table_heading}
         1     1.67714      0.481          0.94     105.7761         3    3.6

      Noise alone often gives scores like these. Look for 7 or more.

      """
  })
}

test "dimming toward the horizon makes no planet with --airmass, which implies --nightly"
    with scenarios {
  command = "search {each("--airmass", "--nightly --airmass")} {short_periods}"
  with_tool(() => {
    expect run_command(command, input: nights_with_airmass).stdout == """
      223 readings over 12.2 days, 250 periods from 1 to 5 days
      Corrected 11 nights for level and airmass.

      {table_heading}
         1     1.23775      0.389          0.93     105.6184         3    3.5

      Noise alone often gives scores like these. Look for 7 or more.

      """
  })
}

const uneven_planet = "   1     1.48332      1.825          1.67     107.7178         4   19.4"

test "a planet in nights with their own levels and noise is found with its whole depth"
    with scenarios {
  with_tool(() => {
    expect run_command("search --nightly {short_periods}", input: planet_in_uneven_nights).stdout
      == """
        440 readings over 12.2 days, 250 periods from 1 to 5 days
        Corrected 11 nights for level.

        {table_heading}
        {uneven_planet}

        """
  })
}

test "a planet is found with its whole depth when the star dims toward the horizon" with scenarios {
  with_tool(() => {
    command = "search --airmass --magnitudes {short_periods}"
    expect run_command(command, input: planet_with_airmass).stdout == """
      440 readings over 12.2 days, 250 periods from 1 to 5 days
      Corrected 11 nights for level and airmass.

      {table_heading}
         1     1.97127      1.372          1.66     107.6414         5   18.7

      """
  })
}

test "a deep planet in sparse nights isn't called noise" with scenarios {
  with_tool(() => {
    command = "search --airmass {best_dip_among(300, 1.0, 5.0)}"
    expect run_command(command, input: deep_planet_in_sparse_nights).stdout == """
      336 readings over 13.3 days, 300 periods from 1 to 5 days
      Corrected 14 nights for level and airmass.

      {table_heading}
         1     1.24694      7.947          2.10     105.7516         3   18.2

      """
  })
}

test "a deep planet that's seen just twice isn't lost with --airmass" with scenarios {
  command = "search --airmass {best_dip_among(60, 4.5, 5.5)}"
  with_tool(() => {
    expect run_command(command, input: deep_planet_seen_twice).stdout == """
      480 readings over 11.3 days, 60 periods from 4.5 to 5.5 days
      Corrected 12 nights for level and airmass.

      {table_heading}
         1     5.01742      7.870          1.88     108.7182         2   21.6

      """
  })
}

test "a cloud is named even if it takes four of a night's ten readings" with scenarios {
  log = nights_with_airmass.split('\n').map(line => match line.words().list() {
    [time, _, error, air] if time.starts_with("104.5") =>
      concat([time, " 0.66 ", error, " ", air, "\n"])
    else => concat([line, "\n"])
  })

  with_tool(() => {
    expect run_command("search --airmass {short_periods}", input: log.join([])).stdout
      .contains(" airmass.\nLeft out a dip that doesn't repeat, from 104.5640 to 104.5970.\n\n")
  })
}

test "a huge spike is just one wild reading, for all its weight" with scenarios {
  (at, flux) = (each(0, 29), each("900", "999999"))
  var lines = nights_with_airmass.split('\n').map(line => copy line)
  [time, _, error, air] = lines[at].words().list() else panic("it has four numbers")
  lines[at] = concat([time, " {flux} ", error, " ", air])
  with_tool(() => {
    expect run_command("search --airmass {short_periods}", input: lines.join("\n")).stdout
      .contains(" airmass.\nLeft out 1 wild reading.\n\n")
  })
}

test "short nights and a wild reading are reported in order, and change nothing else"
    with scenarios {
  extra = """
    103.600 4800.000
    103.610 4815.000
    103.620 4809.000
    103.630 4803.000
    103.640 4818.000
    103.650 4812.000
    103.660 4806.000
    103.670 4800.000
    103.680 4815.000
    107.667 6472.519
    108.620 5100.000
    108.620 5100.000
    108.630 5104.000
    """
  with_tool(() => {
    log = concat([planet_in_uneven_nights, extra])
    expect run_command("search --nightly {short_periods}", input: log).stdout == """
      453 readings over 12.2 days, 250 periods from 1 to 5 days
      Found 1 duplicate reading. Lines that were pasted twice inflate scores.
      Corrected 11 nights for level.
      Left out 2 short nights, with 12 readings.
      Left out 1 wild reading.

      {table_heading}
      {uneven_planet}

      """
  })
}

test "two like clouds that the first nightly search ranks below a planet stay below it"
    with scenarios {
  with_tool(() => {
    expect run_command("search --nightly {short_periods}", input: planet_and_like_clouds).stdout
      == """
        384 readings over 15.3 days, 250 periods from 1 to 5 days
        Short dips could be missed between these periods. Try --periods 298.
        Corrected 16 nights for level.

        {table_heading}
           1     1.20616      0.948          2.26     106.7580         5   18.4

        """
  })
}
