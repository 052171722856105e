// These tests run the real main on a simulated machine.
import random
import server/scenarios { CommandResult, run_command }

// A reading every 90 minutes for 8 days. Every second day, two in a row are 10% fainter.
fn even_log(normal: Str, faint: Str) -> Text {
  List
    .filled_by(128, i => "{100.0 + F64(i) / 16.0} {if i % 32 is 5 | 6 { faint } else { normal }}\n")
    .join("")
}

const two_days = "--min-period 2 --max-period 2 --periods 1 --min-duration 3"

const even_report = """
  128 readings over 7.9 days, 1 period from 2 to 2 days

  rank  period (d)  depth (%)  duration (h)  mid-transit  transits  score
     1     2.00000     10.000          3.00     104.3438         4   11.3

  """

fn with_tool(scene: fn()) {
  scenarios.run(main, autostart: false, files: [("even.log", even_log("50", "45"))], scene)
}

fn refusal(exit_code: u8, message: Str) -> CommandResult {
  CommandResult { exit_code, stderr: "transits: {message}\n" }
}

test "a log comes from a file or from standard input" with scenarios {
  with_tool(() => {
    expected = CommandResult { stdout: even_report }
    expect run_command("search {two_days} even.log") == expected
    expect run_command("search {two_days}", input: even_log("50", "45")) == expected
    expect run_command("search {two_days} -", input: even_log("50", "45")) == expected
  })
}

test "a log in magnitudes gives the same report as one in flux" with scenarios {
  with_tool(() => {
    expect run_command("search --magnitudes {two_days}", input: even_log("11", "11.114394"))
      == CommandResult { stdout: even_report }
  })
}

test "a flat or noisy log isn't taken for a planet" with scenarios {
  with_tool(() => {
    expect run_command("search {two_days}", input: even_log("50", "50")).stdout
      .ends_with("days\n\nNo repeating dip was found.\n")
    noise = run_command("sample --readings 500 --nights 20 --depth 0 --drift 0").stdout
    expect run_command("search --periods 200", input: noise).stdout
      .ends_with("\nNoise alone often gives scores like these. Look for 7 or more.\n")
  })
}

test "a search that makes no sense is refused" with scenarios {
  with_tool(() => {
    expect run_command("search", input: "# cloudy\n") == refusal(1, "the log has no readings")
    expect run_command("search", input: "1 1\n1.9 2\n")
      == refusal(1, "the log doesn't cover --min-period twice")
    expect run_command("search --max-period 0.4")
      == refusal(2, "--min-period is above --max-period (see --help)")
    expect run_command("search --min-duration 9")
      == refusal(2, "--min-duration is above --max-duration (see --help)")
    expect run_command("search --periods 0")
      == refusal(2, "--periods: has to be at least 1 (see --help)")
  })
}

test "a log that's missing or damaged is reported" with scenarios {
  with_tool(() => {
    expect run_command("search x") == refusal(2, "\"x\": no such file or folder")
    expect run_command("search", input: "1 1\n2 -1\n")
      == refusal(1, "line 2: the flux has to be a number from 1e-30 to 1e30")
    expect run_command("search --magnitudes", input: "1 -1\n2 99.999\n")
      == refusal(1, "line 2: the magnitude has to be a number from -50 to 50")
  })
}

test "a sample says what was planted, and depends only on its options" with scenarios {
  with_tool(() => {
    log = run_command("sample --readings 3 --period 2 --seed 7").stdout
    expect log.starts_with("# Sample data with period 2 d, depth 1%, duration 2.5 h, mid-transit ")
    expect log.lines().count(line => not line.starts_with("#")) == 3
    expect run_command("sample --readings 3 --period 2 --seed 7").stdout == log
    expect run_command("sample --readings 3 --period 2 --seed 8").stdout != log
    expect run_command("sample --depth 51")
      == refusal(2, "--depth: has to be from 0 to 50 (see --help)")
  })
}

test "drift is removed unless it's to be kept" with scenarios {
  with_tool(() => {
    log = run_command("sample --readings 1000 --nights 20 --period 1.3 --depth 3 --drift 10").stdout
    command = "search --min-period 1.3 --periods 9 --top 1"
    expect run_command(command, input: log).stdout.contains(" 1.30000 ")
    expect not run_command("{command} --keep-drift", input: log).stdout.contains(" 1.30000 ")
  })
}

test "a cosmic ray is left out and counted, and changes nothing else" with scenarios {
  with_tool(() => {
    log = run_command("sample --readings 1000 --nights 20 --period 1.3 --depth 3").stdout
    command = "search --min-period 1.3 --periods 9"
    clean = run_command(command, input: log).stdout.lines().map(line => "{line}")
    hit = run_command(command, input: log + "2461000.65 900\n").stdout.lines().map(line => "{line}")

    // Before it come the log's size and the advice to try more periods.
    expect hit[2] == "Left out 1 wild reading."
    expect hit[3..] == clean[2..]
  })
}

test "too few periods for the log's length are pointed out" with scenarios {
  with_tool(() => {
    expect run_command("search --periods 198 even.log").stdout
      .contains("\nShort dips could be missed between these periods. Try --periods 199.\n")
    expect not run_command("search --periods 199 even.log").stdout.contains("--periods")
  })
}

test "a dip that happens once is reported, but not as a candidate" with scenarios {
  with_tool(() => {
    log = List
      .filled_by(128, i => "{F64(i) / 16.0} {if i is 40 | 41 { 45 } else { 50 }}\n")
      .join("")
    expect run_command("search --min-period 6 --max-period 6 --periods 1", input: log).stdout
      .ends_with(
        "\nLeft out a dip that doesn't repeat, from 2.5000 to 2.5625.\n\nNo repeating dip was found.\n"
      )
  })
}

const six_transits: [u8] = embed "../test/logs/six_transits.txt"
const cloud_in_magnitudes: [u8] = embed "../test/logs/cloud_in_magnitudes.txt"
const cloud_after_a_transit: [u8] = embed "../test/logs/cloud_after_a_transit.txt"
const two_transits: [u8] = embed "../test/logs/two_transits.txt"

const best_short_dip =
  "search --keep-drift --min-period 1 --max-period 11 --periods 1000 " + "--max-duration 3 --top 1"

fn short_report(survey: Str, cloud: Str?, row: Str) -> CommandResult {
  var stdout = "{survey}, 1,000 periods from 1 to 11 days\n"
  if cloud is some(times) {
    stdout.add("Left out a dip that doesn't repeat, from {times}.\n")
  }

  stdout.add("\nrank  period (d)  depth (%)  duration (h)  mid-transit  transits  score\n{row}\n")
  CommandResult { stdout }
}

const thin_cloud = [0.97916, 0.98132, 0.98029, 0.97985, 0.97901, 0.97841, 0.98094, 0.97905]
const thick_cloud = [0.78333, 0.78506, 0.78423, 0.78388, 0.78321, 0.78273, 0.78475, 0.78324]

fn cloud_of(fluxes: [F64]) -> Text {
  List.filled_by(8, i => "{(117.66 + 0.008 * F64(i)).to_fixed(4)} {fluxes[i]}\n").join("")
}

test "a thin or thick cloud is named, and the planet is just as it is without one" with scenarios {
  cloud = cloud_of(each(thin_cloud, thick_cloud))
  planet = "   1     1.81788      1.031          2.56     111.1205         6   11.0"
  with_tool(() => {
    expect run_command(best_short_dip, input: six_transits)
      == short_report("288 readings over 23.3 days", none, planet)
    expect run_command(best_short_dip, input: concat([six_transits, cloud]))
      == short_report("296 readings over 23.3 days", "117.6600 to 117.7160", planet)
  })
}

test "a thin cloud doesn't hide a planet in a log of magnitudes" with scenarios {
  planet = "   1     1.32106      0.977          2.48     112.0805         7   11.5"
  with_tool(() => {
    expect run_command("{best_short_dip} --magnitudes", input: cloud_in_magnitudes)
      == short_report("296 readings over 23.3 days", "112.6600 to 112.7160", planet)
  })
}

test "a thin cloud soon after a transit doesn't take the transit with it" with scenarios {
  planet = "   1     1.77903      0.921          2.33     109.1009         6   10.6"
  with_tool(() => {
    expect run_command(best_short_dip, input: cloud_after_a_transit)
      == short_report("296 readings over 23.3 days", "116.6600 to 116.7160", planet)
  })
}

test "a planet that's seen in just two transits is listed" with scenarios {
  planet = "   1     3.34461      1.461          2.04     113.2480         2   10.4"
  with_tool(() => {
    expect run_command(best_short_dip, input: two_transits)
      == short_report("276 readings over 22.3 days", none, planet)
  })
}

test "a comment that ends in a lone CR doesn't swallow the readings after it" with scenarios {
  with_tool(() => {
    expect run_command("search", input: "1 1\n2 1\n# from the old computer\r3 1\r4 1\r")
      == refusal(1, "line 3: a line has to end in LF or CR LF, and not in CR alone")
  })
}

test "the largest --top lists every candidate" with scenarios {
  with_tool(() => {
    expect run_command("search {two_days} --top {Int.max_value()} even.log")
      == CommandResult { stdout: even_report }
  })
}

test "more than ten million periods are refused" with scenarios {
  with_tool(() => {
    expect run_command("search --periods {each(10_000_001, 100_000_000_000)}")
      == refusal(2, "--periods: has to be at most 10,000,000 (see --help)")
    expect run_command("search --periods 10000000", input: "# no readings yet\n")
      == refusal(1, "the log has no readings")
  })
}

test "a mistyped time is pointed out, in place of too many periods" with scenarios {
  with_tool(() => {
    log = concat(["2461100.5 1\n", six_transits])
    expect run_command(best_short_dip, input: log).stdout.lines()[1]
      == "Short dips could be missed between these periods. "
        + "Check the log's first and last times, 100.0463 and 2461100.5000."
  })
}

// With no readings, a search stops as soon as its options are accepted.
fn accepts_periods(count: Str) -> Bool {
  outcome = run_command("search --periods {count}")
  if outcome == refusal(1, "the log has no readings") { return true }
  expect outcome.exit_code == 2
  expect outcome.stderr.contains("--periods") and outcome.stderr.contains("10,000,000")
  false
}

test "a number of periods of any length is accepted, or else told the limit" with scenarios {
  zeros = each(0..25)
  with_tool(() => {
    expect accepts_periods("1" + "0".repeat(zeros)) == (zeros <= 7)
    expect accepts_periods("9" + "9".repeat(zeros)) == (zeros < 7)
  })
}

test "for any log, the advice on periods can be followed" (seed: Int) with scenarios {
  var rng = random.new(seed)
  first = -1e7 * rng.float()
  span = 10.0.pow(1.0 + 7.0 * rng.float())
  times = [first + span / 2.0, first + span, first].map(time => time.to_fixed(4))
  hours = 0.001 * 1000.0.pow(rng.float())
  with_tool(() => {
    log = times.map(time => "{time} 1\n").join("")
    report = run_command("search --periods 1 --min-duration {hours}", input: log).stdout
    advice = report.lines()[1].trim_prefix("Short dips could be missed between these periods. ")
    if advice.strip_prefix("Try --periods ") is some(rest) {
      count = rest.trim_suffix(".")
      expect accepts_periods(count) and count.to_int() is some(1..=10_000_000)
    } else {
      expect advice == "Check the log's first and last times, {times[2]} and {times[1]}."
    }
  })
}

test "ten million periods are suggested, but not one more" with scenarios {
  command = "search --min-period 1 --max-period 2 --periods 1"
  with_tool(() => {
    expect run_command(command, input: "0 1\n1202245.7 1\n").stdout
      .contains(" Try --periods 10000000.\n")
    expect run_command(command, input: "0 1\n1202245.8 1\n").stdout
      .contains(" Check the log's first and last times, 0.0000 and 1202245.8000.\n")
  })
}

test "the last time is named even if its reading is left out" with scenarios {
  with_tool(() => {
    report = run_command(best_short_dip, input: concat([six_transits, "2461100.5 900\n"])).stdout
    expect report.lines()[1].ends_with(" times, 100.0463 and 2461100.5000.")
    expect report.lines()[2] == "Left out 1 wild reading."
  })
}

const planet_in_magnitudes: [u8] = embed "../test/logs/planet_in_magnitudes.txt"

const narrow_search =
  "search --keep-drift --min-period 1.8 --max-period 1.84 --periods 12 --max-duration 3 --top 1"

const magnitudes_warning = "These look like magnitudes. If they are, pass --magnitudes."

test "magnitudes without --magnitudes are pointed out, and still read as fluxes" with scenarios {
  with_tool(() => {
    expect run_command(narrow_search, input: planet_in_magnitudes).stdout == """
      288 readings over 23.3 days, 12 periods from 1.8 to 1.84 days
      {magnitudes_warning}

      rank  period (d)  depth (%)  duration (h)  mid-transit  transits  score
         1     1.82900      0.031          2.91     118.2113         4    3.5

      Noise alone often gives scores like these. Look for 7 or more.

      """
  })
}

test "it takes more than half of the readings to look like magnitudes" with scenarios {
  command = "search --keep-drift --min-period 3 --max-period 3 --periods 1 --max-duration 3 --top 1"
  heading = "4 readings over 3.0 days, 1 period from 3 to 3 days\n"
  with_tool(() => {
    expect run_command(command, input: "1 20\n2 20\n3 20.5\n4 20.5\n")
      == CommandResult { stdout: "{heading}\nNo repeating dip was found.\n" }
    expect run_command(command, input: "1 2\n2 2\n3 2\n4 1.99\n")
      == CommandResult { stdout: "{heading}{magnitudes_warning}\n\nNo repeating dip was found.\n" }
  })
}

table Brightness | number: Str          | is_like_a_magnitude: Bool {
  small          | "0.01"               | false
  just_under     | "1.9999999999999998" | false
  lowest         | "2"                  | true
  usual          | "1.1e1"              | true
  highest        | "20.0"               | true
  just_over      | "20.000000000000004" | false
  large          | "50"                 | false
}

test "any log is warned of just when it's mostly from 2 to 20 and read as fluxes" (
  first: Brightness,
  rest: List<Brightness>,
  has_option: Bool,
) with scenarios {
  column = [first] + rest
  log = List.filled_by(column.size, i => "{F64(i) / 100.0} {column[i].number}\n").join("")
  like_count = column.count(brightness => brightness.is_like_a_magnitude)
  with_tool(() => {
    outcome =
      run_command("search {two_days}{if has_option { " --magnitudes" } else { "" }}", input: log)
    expect outcome.exit_code == 0
    expect outcome.stdout.contains(magnitudes_warning)
      == (not has_option and like_count > column.size - like_count)
  })
}

const no_planet: [u8] = embed "../test/logs/no_planet.txt"
const every_slip: [u8] = embed "../test/logs/every_slip.txt"

test "a log that's pasted twice is pointed out, and all of it is still searched" with scenarios {
  with_tool(() => {
    expect run_command(narrow_search, input: concat([no_planet, no_planet])).stdout == """
      576 readings over 23.3 days, 12 periods from 1.8 to 1.84 days
      Found 288 duplicate readings. Lines that were pasted twice inflate scores.

      rank  period (d)  depth (%)  duration (h)  mid-transit  transits  score
         1     1.82900      0.181          2.74     117.3218         6    5.3

      Noise alone often gives scores like these. Look for 7 or more.

      """
  })
}

test "a duplicate has the same three numbers, however they're written" with scenarios {
  command = "search --keep-drift --min-period 2 --max-period 2 --periods 1 --max-duration 3 --top 1"
  log = "1 1 0.01\n1 1 0.02\n2 1 0.01\n3 1 0.01\n4 1 0.01\n1.00, 1.0, 1e-2 # again\n"
  with_tool(() => {
    expect run_command(command, input: log).stdout == """
      6 readings over 3.0 days, 1 period from 2 to 2 days
      Found 1 duplicate reading. Lines that were pasted twice inflate scores.

      No repeating dip was found.

      """
  })
}

test "slips come in order, before what's left out" with scenarios {
  with_tool(() => {
    expect run_command(best_short_dip, input: every_slip).stdout == """
      299 readings over 2461000.5 days, 1,000 periods from 1 to 11 days
      Short dips could be missed between these periods. Check the log's first and last times, 100.0463 and 2461100.5000.
      {magnitudes_warning}
      Found 2 duplicate readings. Lines that were pasted twice inflate scores.
      Left out a dip that doesn't repeat, from 117.6600 to 117.7160.

      rank  period (d)  depth (%)  duration (h)  mid-transit  transits  score
         1     1.81788      1.030          2.56     111.1205         6   11.0

      """
  })
}

// Each item is one number, with some ways to write it. The first two magnitudes have the same flux,
// and the two uncertainties give a magnitude the same weight.
const time_spellings: List<List<Text>> = [
  ["0", "-0", "0.000", "-0e5"],
  ["0.1", "1e-1", "0.10000000000000000000"],
  ["2461000.52264", "2.46100052264e6", "+02461000.522640"],
]

const magnitude_spellings: List<List<Text>> = [
  ["0", "-0.0"],
  ["1e-20"],
  ["11.3", "113e-1", "11.30"],
]

const uncertainty_spellings: List<List<Text>> = [["0.027", "27e-3"], ["0.027000000000000003"]]

// Picks a number, and returns which it is and one way to write it.
fn spell_one(spellings: [List<Text>], edit rng: random.Rng) -> (Int, Text) {
  at = rng.below(spellings.size)
  (at, spellings[at][rng.below(spellings[at].size)])
}

test "in any log, each reading that's equal to an earlier one is a duplicate" (
  seed: Int,
  has_uncertainties: Bool,
) with scenarios {
  var rng = random.new(seed), log = "", different = Set<List<Int>>()
  size = rng.between(1, 30)
  for _ in 0..size {
    var row: List<(Int, Text)> = [spell_one(time_spellings, edit rng)]
    row.push(spell_one(magnitude_spellings, edit rng))
    if has_uncertainties { row.push(spell_one(uncertainty_spellings, edit rng)) }
    log.add(row.map(column => column.1).join(if rng.chance(0.5) { " " } else { ", " }) + "\n")
    different.add(row.map(column => column.0))
  }

  with_tool(() => {
    outcome = run_command("search --magnitudes {two_days}", input: log)
    expect outcome.exit_code == 0
    if different.size == size {
      expect not outcome.stdout.contains("duplicate")
    } else {
      expect outcome.stdout.contains("\nFound {size - different.size} duplicate reading")
    }
  })
}

const uneven_nights: [u8] = embed "../test/logs/uneven_nights.txt"

const short_periods =
  "--keep-drift --min-period 1 --max-period 5 --periods 250 --max-duration 3 --top 1"

const table_heading = "rank  period (d)  depth (%)  duration (h)  mid-transit  transits  score"

test "nights with their own levels and noise make no planet with --nightly" with scenarios {
  with_tool(() => {
    expect run_command("search --nightly {short_periods}", input: uneven_nights).stdout == """
      241 readings over 12.3 days, 250 periods from 1 to 5 days
      Corrected 11 nights for level.

      {table_heading}
         1     1.67714      0.481          0.94     105.7761         3    3.6

      Noise alone often gives scores like these. Look for 7 or more.

      """
  })
}

// Returns `count` lines, a hundredth of a day apart from `dusk` on.
fn night_from(dusk: F64, count: Int) -> Text {
  fluxes = ["0.999", "1.002", "0.998", "1.001", "0.997", "1.000", "1.003"]
  List.filled_by(count, i => "{(dusk + 0.01 * F64(i)).to_fixed(4)} {fluxes[i % 7]}\n").join("")
}

test "a log that has only short nights is refused" with scenarios {
  log = each(night_from(100.6, 9) + night_from(101.6, 9) + night_from(103.6, 9), "1 1\n")
  with_tool(() => {
    expect run_command("search --nightly", input: log)
      == refusal(1, "every night has fewer than 10 readings")
    expect run_command("search --nightly") == refusal(1, "the log has no readings")
  })
}

test "a short night is counted, and is still in the report's first line" with scenarios {
  with_tool(() => {
    expect run_command("search --nightly {two_days}", input: "1 1\n" + night_from(5.0, 10)).stdout
      == """
        11 readings over 4.1 days, 1 period from 2 to 2 days
        Corrected 1 night for level.
        Left out 1 short night, with 1 reading.

        No repeating dip was found.

        """
  })
}

test "it takes a gap of over 4 hours to end a night" with scenarios {
  command = "search --nightly {two_days}"
  with_tool(() => {
    expect run_command(command, input: night_from(0.0, 10) + night_from(0.2566, 9)).stdout
      .contains("\nCorrected 1 night for level.\n\n")
    expect run_command(command, input: night_from(0.0, 10) + night_from(0.2567, 9)).stdout
      .contains("\nCorrected 1 night for level.\nLeft out 1 short night, with 9 readings.\n\n")
  })
}

const planet_in_uneven_nights: [u8] = embed "../test/logs/planet_in_uneven_nights.txt"

const uneven_planet = "   1     1.48332      1.825          1.67     107.7178         4   19.4"

test "a planet in such nights is found with its whole depth" with scenarios {
  with_tool(() => {
    expect run_command("search --nightly {short_periods}", input: planet_in_uneven_nights).stdout
      == """
        440 readings over 12.2 days, 250 periods from 1 to 5 days
        Corrected 11 nights for level.

        {table_heading}
        {uneven_planet}

        """
  })
}

const planet_with_airmass: [u8] = embed "../test/logs/planet_with_airmass.txt"
const nights_with_airmass: [u8] = embed "../test/logs/nights_with_airmass.txt"

test "a planet is found with its whole depth when the star dims toward the horizon" with scenarios {
  with_tool(() => {
    command = "search --airmass --magnitudes {short_periods}"
    expect run_command(command, input: planet_with_airmass).stdout == """
      440 readings over 12.2 days, 250 periods from 1 to 5 days
      Corrected 11 nights for level and airmass.

      {table_heading}
         1     1.97127      1.372          1.66     107.6414         5   18.7

      """
  })
}

test "that dimming makes no planet with --airmass, which implies --nightly" with scenarios {
  command = "search {each("--airmass", "--nightly --airmass")} {short_periods}"
  with_tool(() => {
    expect run_command(command, input: nights_with_airmass).stdout == """
      223 readings over 12.2 days, 250 periods from 1 to 5 days
      Corrected 11 nights for level and airmass.

      {table_heading}
         1     1.23775      0.389          0.93     105.6184         3    3.5

      Noise alone often gives scores like these. Look for 7 or more.

      """
  })
}

test "a cloud is named even if it takes four of a night's ten readings" with scenarios {
  log = nights_with_airmass.split('\n').map(line => match line.words().list() {
    [time, _, error, air] if time.starts_with("104.5") =>
      concat([time, " 0.66 ", error, " ", air, "\n"])
    else => concat([line, "\n"])
  })

  with_tool(() => {
    expect run_command("search --airmass {short_periods}", input: log.join([])).stdout
      .contains(" airmass.\nLeft out a dip that doesn't repeat, from 104.5640 to 104.5970.\n\n")
  })
}

test "a huge spike is just one wild reading, for all its weight" with scenarios {
  (at, flux) = (each(0, 29), each("900", "999999"))
  var lines = nights_with_airmass.split('\n').map(line => copy line)
  [time, _, error, air] = lines[at].words().list() else panic("it has four numbers")
  lines[at] = concat([time, " {flux} ", error, " ", air])
  with_tool(() => {
    expect run_command("search --airmass {short_periods}", input: lines.join("\n")).stdout
      .contains(" airmass.\nLeft out 1 wild reading.\n\n")
  })
}

test "a line without a likely airmass is damaged" with scenarios {
  log =
    "# time flux airmass\n100.60 1.001 0.9\n100.61 0.998 40\n100.62 1.002 0.004\n103.60 1.000 1.2\n"
  with_tool(() => {
    expect run_command("search --airmass", input: log)
      == refusal(1, "line 4: the line has to end in an airmass from 0.9 to 40")
    expect run_command("search --airmass", input: "100.60 1.001\n103.60 0.998\n")
      == refusal(1, "line 1: expected a time, a brightness, perhaps an uncertainty, and an airmass")
  })
}

test "readings that differ only in their airmass are duplicates" with scenarios {
  log = List.filled_by(10, i => "1 {50 + i / 3} {1 + i}\n").join("")
  with_tool(() => {
    expect run_command("search --airmass {two_days}", input: log).stdout
      .contains("\nFound 6 duplicate readings.")
  })
}

test "short nights and a wild reading are reported in order, and change nothing else"
    with scenarios {
  extra = """
    103.600 4800.000
    103.610 4815.000
    103.620 4809.000
    103.630 4803.000
    103.640 4818.000
    103.650 4812.000
    103.660 4806.000
    103.670 4800.000
    103.680 4815.000
    107.667 6472.519
    108.620 5100.000
    108.620 5100.000
    108.630 5104.000
    """
  with_tool(() => {
    log = concat([planet_in_uneven_nights, extra])
    expect run_command("search --nightly {short_periods}", input: log).stdout == """
      453 readings over 12.2 days, 250 periods from 1 to 5 days
      Found 1 duplicate reading. Lines that were pasted twice inflate scores.
      Corrected 11 nights for level.
      Left out 2 short nights, with 12 readings.
      Left out 1 wild reading.

      {table_heading}
      {uneven_planet}

      """
  })
}

const planet_and_like_clouds: [u8] = embed "../test/logs/planet_and_like_clouds.txt"

test "two like clouds that the first nightly search ranks below a planet stay below it"
    with scenarios {
  with_tool(() => {
    expect run_command("search --nightly {short_periods}", input: planet_and_like_clouds).stdout
      == """
        384 readings over 15.3 days, 250 periods from 1 to 5 days
        Short dips could be missed between these periods. Try --periods 298.
        Corrected 16 nights for level.

        {table_heading}
           1     1.20616      0.948          2.26     106.7580         5   18.4

        """
  })
}

const planet_behind_like_clouds: [u8] = embed "../test/logs/planet_behind_like_clouds.txt"

test "two like clouds that outscore a planet are named, and the planet comes first" with scenarios {
  with_tool(() => {
    command = best_short_dip.replace("--periods 1000", "--periods 1200")
    expect run_command(command, input: planet_behind_like_clouds).stdout == """
      480 readings over 19.3 days, 1,200 periods from 1 to 11 days
      Left out a dip that doesn't repeat, from 107.6705 to 107.7245.
      Left out a dip that doesn't repeat, from 117.7263 to 117.7668.

      {table_heading}
         1     1.29174      1.183          2.18     110.7730         7   18.0

      """
  })
}

const measured_uncertainties: [u8] = embed "../test/logs/measured_uncertainties.txt"
const mistyped_uncertainty: [u8] = embed "../test/logs/mistyped_uncertainty.txt"

test "uncertainties that are measured from a few frames make no planet" with scenarios {
  with_tool(() => {
    expect run_command("search {short_periods}", input: measured_uncertainties).stdout == """
      288 readings over 11.3 days, 250 periods from 1 to 5 days

      {table_heading}
         1     2.92402      0.345          0.96     108.7380         3    4.6

      Noise alone often gives scores like these. Look for 7 or more.

      """
  })
}

test "one uncertainty that's far too small doesn't hide a planet" with scenarios {
  with_tool(() => {
    command = "search --nightly {short_periods.replace("250", "270")}"
    expect run_command(command, input: mistyped_uncertainty).stdout == """
      312 readings over 12.3 days, 270 periods from 1 to 5 days
      Corrected 13 nights for level.

      {table_heading}
         1     1.45780      1.562          1.91     109.8044         4   13.7

      """
  })
}

const deep_planet_in_sparse_nights: [u8] = embed "../test/logs/deep_planet_in_sparse_nights.txt"
const deep_planet_seen_twice: [u8] = embed "../test/logs/deep_planet_seen_twice.txt"

test "a deep planet in sparse nights isn't called noise" with scenarios {
  with_tool(() => {
    command = "search --airmass {short_periods.replace("250", "300")}"
    expect run_command(command, input: deep_planet_in_sparse_nights).stdout == """
      336 readings over 13.3 days, 300 periods from 1 to 5 days
      Corrected 14 nights for level and airmass.

      {table_heading}
         1     1.24694      7.947          2.10     105.7516         3   18.2

      """
  })
}

test "nor is one that's seen just twice" with scenarios {
  command = "search --airmass --keep-drift --min-period 4.5 --max-period 5.5 --periods 60 "
    + "--max-duration 3 --top 1"
  with_tool(() => {
    expect run_command(command, input: deep_planet_seen_twice).stdout == """
      480 readings over 11.3 days, 60 periods from 4.5 to 5.5 days
      Corrected 12 nights for level and airmass.

      {table_heading}
         1     5.01742      7.870          1.88     108.7182         2   21.6

      """
  })
}

const like_flares: [u8] = embed "../test/logs/like_flares.txt"

test "two like flares are counted as wild readings" with scenarios {
  with_tool(() => {
    expect run_command("search {short_periods}", input: like_flares).stdout == """
      288 readings over 11.3 days, 250 periods from 1 to 5 days
      Left out 16 wild readings.

      {table_heading}
         1     1.72106      0.443          1.13     106.7056         3    4.0

      Noise alone often gives scores like these. Look for 7 or more.

      """
  })
}

// Puts a heading before each night's readings, as joining a file for each night does.
fn with_headings(log: [u8], heading: Str) -> Text {
  lines = log.utf8_lossy().lines().map(line => "{line}\n")
  lines.chunks_by(line => line.cut('.').0).map(night => "{heading}\n{night.join("")}").join("")
}

test "headings change nothing in a report, and their names don't stand in for options"
    with scenarios {
  (command, log) = each(
    (narrow_search, planet_in_magnitudes),
    ("search --nightly {short_periods}", uneven_nights),
    ("search --airmass --magnitudes {short_periods}", planet_with_airmass),
  )

  heading = each("JD,mag", "BJD_TDB,rel_flux_T1", "airmass flux time")
  with_tool(() => {
    expected = CommandResult { stdout: run_command(command, input: log).stdout }
    expect run_command(command, input: with_headings(log, heading)) == expected
  })
}

test "a spreadsheet's quoted headings are passed over, with one byte-order mark or one each"
    with scenarios {
  command = "search --airmass --magnitudes {short_periods}"
  heading = `"J.D.","Mag","Mag error","Airmass"`
  log = planet_with_airmass.replace(" ", ",")
  joined = each("\u{feff}" + with_headings(log, heading), with_headings(log, "\u{feff}{heading}"))
  with_tool(() => {
    expect run_command(command, input: joined.replace("\n", "\r\n"))
      == CommandResult { stdout: run_command(command, input: planet_with_airmass).stdout }
  })
}

test "a file's heading may be indented, have a comment, or be its unfinished last line"
    with scenarios {
  start = "# my star\n\n  time (days)\trelative flux  # unfiltered\n"
  planet = "   1     1.81788      1.031          2.56     111.1205         6   11.0"
  with_tool(() => {
    scenarios.write_file("star.log", concat([
      start,
      six_transits,
      cloud_of(thin_cloud),
      "time flux",
    ]))
    expect run_command("{best_short_dip} star.log")
      == short_report("296 readings over 23.3 days", "117.6600 to 117.7160", planet)
  })
}

test "a heading isn't a reading, but counts as a line" with scenarios {
  with_tool(() => {
    expect run_command("search", input: "JD,flux,error\n# clouded out\nJD,flux,error\n")
      == refusal(1, "the log has no readings")
    log = "JD flux\n100.60 1.001\n100.61 0.998\nJD flux\n103.60 -1\n103.61 1.002\n"
    expect run_command("search", input: log)
      == refusal(1, "line 5: the flux has to be a number from 1e-30 to 1e30")
  })
}
