// Gives the command logs in each form that it reads, and damaged ones.
import server/scenarios { CommandResult, run_command }
import ./fixtures {
  cloud_of, even_log, planet_in_magnitudes, planet_with_airmass, six_transits, thin_cloud,
  uneven_nights,
}
import ./tool {
  even_report, narrow_periods, refusal, short_periods, two_days, wide_periods, wide_report,
  with_tool,
}

test "a log comes from a file or from standard input" with scenarios {
  with_tool(() => {
    expected = CommandResult { stdout: even_report }
    expect run_command("search {two_days} even.log") == expected
    expect run_command("search {two_days}", input: even_log("50", "45")) == expected
    expect run_command("search {two_days} -", input: even_log("50", "45")) == expected
  })
}

test "a log in magnitudes gives the same report as one in flux" with scenarios {
  with_tool(() => {
    expect run_command("search --magnitudes {two_days}", input: even_log("11", "11.114394"))
      == CommandResult { stdout: even_report }
  })
}

test "a log that's missing or damaged is reported" with scenarios {
  with_tool(() => {
    expect run_command("search x") == refusal(2, "\"x\": no such file or folder")
    expect run_command("search missing.log")
      == refusal(2, "\"missing.log\": no such file or folder")
    expect run_command("search", input: "1 1\n2 -1\n")
      == refusal(1, "line 2: the flux has to be a number from 1e-30 to 1e30")
    expect run_command("search --magnitudes", input: "1 -1\n2 99.999\n")
      == refusal(1, "line 2: the magnitude has to be a number from -50 to 50")
  })
}

test "a comment that ends in a lone CR doesn't swallow the readings after it" with scenarios {
  with_tool(() => {
    expect run_command("search", input: "1 1\n2 1\n# from the old computer\r3 1\r4 1\r")
      == refusal(1, "line 3: a line has to end in LF or CR LF, and not in CR alone")
    log = "100.60 1.001\n# from the old computer\r101.60 0.998\r102.60 1.002\n103.60 1.000\n"
    expect run_command("search", input: log)
      == refusal(1, "line 2: a line has to end in LF or CR LF, and not in CR alone")
  })
}

test "a line without a likely airmass is damaged" with scenarios {
  log =
    "# time flux airmass\n100.60 1.001 0.9\n100.61 0.998 40\n100.62 1.002 0.004\n103.60 1.000 1.2\n"
  with_tool(() => {
    expect run_command("search --airmass", input: log)
      == refusal(1, "line 4: the line has to end in an airmass from 0.9 to 40")
    expect run_command("search --airmass", input: "100.60 1.001\n103.60 0.998\n")
      == refusal(1, "line 1: expected a time, a brightness, perhaps an uncertainty, and an airmass")
  })
}

// Puts a heading before each night's readings, as joining a file for each night does.
fn with_headings(log: [u8], heading: Str) -> Text {
  lines = log.utf8_lossy().lines().map(line => "{line}\n")
  lines.chunks_by(line => line.cut('.').0).map(night => "{heading}\n{night.join("")}").join("")
}

test "headings change nothing in a report, and their names don't stand in for options"
    with scenarios {
  (command, log) = each(
    ("search {narrow_periods}", planet_in_magnitudes),
    ("search --nightly {short_periods}", uneven_nights),
    ("search --airmass --magnitudes {short_periods}", planet_with_airmass),
  )

  heading = each("JD,mag", "BJD_TDB,rel_flux_T1", "airmass flux time")
  with_tool(() => {
    expected = CommandResult { stdout: run_command(command, input: log).stdout }
    expect run_command(command, input: with_headings(log, heading)) == expected
  })
}

test "a spreadsheet's quoted headings are passed over, with one byte-order mark or one each"
    with scenarios {
  command = "search --airmass --magnitudes {short_periods}"
  heading = `"J.D.","Mag","Mag error","Airmass"`
  log = planet_with_airmass.replace(" ", ",")
  joined = each("\u{feff}" + with_headings(log, heading), with_headings(log, "\u{feff}{heading}"))
  with_tool(() => {
    expect run_command(command, input: joined.replace("\n", "\r\n"))
      == CommandResult { stdout: run_command(command, input: planet_with_airmass).stdout }
  })
}

test "a file's heading may be indented, have a comment, or be its unfinished last line"
    with scenarios {
  start = "# my star\n\n  time (days)\trelative flux  # unfiltered\n"
  planet = "   1     1.81788      1.031          2.56     111.1205         6   11.0"
  with_tool(() => {
    scenarios.write_file("star.log", concat([
      start,
      six_transits,
      cloud_of(thin_cloud),
      "time flux",
    ]))
    expect run_command("search {wide_periods} star.log")
      == wide_report("296 readings over 23.3 days", "117.6600 to 117.7160", planet)
  })
}

test "a heading isn't a reading, but counts as a line" with scenarios {
  with_tool(() => {
    expect run_command("search", input: "JD,flux,error\n# clouded out\nJD,flux,error\n")
      == refusal(1, "the log has no readings")
    log = "JD flux\n100.60 1.001\n100.61 0.998\nJD flux\n103.60 -1\n103.61 1.002\n"
    expect run_command("search", input: log)
      == refusal(1, "line 5: the flux has to be a number from 1e-30 to 1e30")
  })
}

test "a reading whose time begins with a letter is refused, and not taken for a heading"
    with scenarios {
  log = "JD flux\n100.60 1.001\n100.61 0.998\nl03.60 1.002\n103.61 1.000\n"
  message = "line 4: the time has to be a number of days from -1e8 to 1e8 (begin a heading with #)"
  with_tool(() => {
    expect run_command("search", input: log) == refusal(1, message)
  })
}
