// Checks the report's warnings of magnitudes and duplicates.
import random
import server/scenarios { CommandResult, run_command }
import ./fixtures { every_slip, no_planet, planet_in_magnitudes }
import ./tool { best_dip_among, narrow_periods, table_heading, two_days, wide_periods, with_tool }

const magnitudes_warning = "These look like magnitudes. If they are, pass --magnitudes."

test "magnitudes without --magnitudes are pointed out, and still read as fluxes" with scenarios {
  with_tool(() => {
    expect run_command("search {narrow_periods}", input: planet_in_magnitudes).stdout == """
      288 readings over 23.3 days, 12 periods from 1.8 to 1.84 days
      {magnitudes_warning}

      {table_heading}
         1     1.82900      0.031          2.91     118.2113         4    3.5

      Noise alone often gives scores like these. Look for 7 or more.

      """
  })
}

test "it takes more than half of the readings to look like magnitudes" with scenarios {
  command = "search {best_dip_among(1, 3.0, 3.0)}"
  heading = "4 readings over 3.0 days, 1 period from 3 to 3 days\n"
  with_tool(() => {
    expect run_command(command, input: "1 20\n2 20\n3 20.5\n4 20.5\n")
      == CommandResult { stdout: "{heading}\nNo repeating dip was found.\n" }
    expect run_command(command, input: "1 2\n2 2\n3 2\n4 1.99\n")
      == CommandResult { stdout: "{heading}{magnitudes_warning}\n\nNo repeating dip was found.\n" }
  })
}

table Brightness | number: Str          | is_like_a_magnitude: Bool {
  small          | "0.01"               | false
  just_under     | "1.9999999999999998" | false
  lowest         | "2"                  | true
  usual          | "1.1e1"              | true
  highest        | "20.0"               | true
  just_over      | "20.000000000000004" | false
  large          | "50"                 | false
}

test "any log is warned of just when it's mostly from 2 to 20 and read as fluxes" (
  first: Brightness,
  rest: List<Brightness>,
  has_option: Bool,
) with scenarios {
  column = [first] + rest
  log = List.filled_by(column.size, i => "{F64(i) / 100.0} {column[i].number}\n").join("")
  like_count = column.count(brightness => brightness.is_like_a_magnitude)
  with_tool(() => {
    outcome =
      run_command("search {two_days}{if has_option { " --magnitudes" } else { "" }}", input: log)
    expect outcome.exit_code == 0
    expect outcome.stdout.contains(magnitudes_warning)
      == (not has_option and like_count > column.size - like_count)
  })
}

test "a log that's pasted twice is pointed out, and all of it is still searched" with scenarios {
  with_tool(() => {
    expect run_command("search {narrow_periods}", input: concat([no_planet, no_planet])).stdout
      == """
        576 readings over 23.3 days, 12 periods from 1.8 to 1.84 days
        Found 288 duplicate readings. Lines that were pasted twice inflate scores.

        {table_heading}
           1     1.82900      0.181          2.74     117.3218         6    5.3

        Noise alone often gives scores like these. Look for 7 or more.

        """
  })
}

test "a duplicate has the same three numbers, however they're written" with scenarios {
  command = "search {best_dip_among(1, 2.0, 2.0)}"
  log = "1 1 0.01\n1 1 0.02\n2 1 0.01\n3 1 0.01\n4 1 0.01\n1.00, 1.0, 1e-2 # again\n"
  with_tool(() => {
    expect run_command(command, input: log).stdout == """
      6 readings over 3.0 days, 1 period from 2 to 2 days
      Found 1 duplicate reading. Lines that were pasted twice inflate scores.

      No repeating dip was found.

      """
  })
}

test "readings that differ only in their airmass are duplicates" with scenarios {
  log = List.filled_by(10, i => "1 {50 + i / 3} {1 + i}\n").join("")
  with_tool(() => {
    expect run_command("search --airmass {two_days}", input: log).stdout
      .contains("\nFound 6 duplicate readings.")
  })
}

// Each item is one number, with some ways to write it. The first two magnitudes have the same flux,
// and the two uncertainties give a magnitude the same weight.
const time_spellings: List<List<Text>> = [
  ["0", "-0", "0.000", "-0e5"],
  ["0.1", "1e-1", "0.10000000000000000000"],
  ["2461000.52264", "2.46100052264e6", "+02461000.522640"],
]

const magnitude_spellings: List<List<Text>> = [
  ["0", "-0.0"],
  ["1e-20"],
  ["11.3", "113e-1", "11.30"],
]

const uncertainty_spellings: List<List<Text>> = [["0.027", "27e-3"], ["0.027000000000000003"]]

// Picks a number, and returns which it is and one way to write it.
fn spell_one(spellings: [List<Text>], edit rng: random.Rng) -> (Int, Text) {
  at = rng.below(spellings.size)
  (at, spellings[at][rng.below(spellings[at].size)])
}

test "in any log, each reading that's equal to an earlier one is a duplicate" (
  seed: Int,
  has_uncertainties: Bool,
) with scenarios {
  var rng = random.new(seed), log = "", different = Set<List<Int>>()
  size = rng.between(1, 30)
  for _ in 0..size {
    var row: List<(Int, Text)> = [spell_one(time_spellings, edit rng)]
    row.push(spell_one(magnitude_spellings, edit rng))
    if has_uncertainties { row.push(spell_one(uncertainty_spellings, edit rng)) }
    log.add(row.map(column => column.1).join(if rng.chance(0.5) { " " } else { ", " }) + "\n")
    different.add(row.map(column => column.0))
  }

  with_tool(() => {
    outcome = run_command("search --magnitudes {two_days}", input: log)
    expect outcome.exit_code == 0
    if different.size == size {
      expect not outcome.stdout.contains("duplicate")
    } else {
      expect outcome.stdout.contains("\nFound {size - different.size} duplicate reading")
    }
  })
}

test "slips come in order, before what's left out" with scenarios {
  with_tool(() => {
    expect run_command("search {wide_periods}", input: every_slip).stdout == """
      299 readings over 2461000.5 days, 1,000 periods from 1 to 11 days
      Short dips could be missed between these periods. Check the log's first and last times, 100.0463 and 2461100.5000.
      {magnitudes_warning}
      Found 2 duplicate readings. Lines that were pasted twice inflate scores.
      Left out a dip that doesn't repeat, from 117.6600 to 117.7160.

      {table_heading}
         1     1.81788      1.030          2.56     111.1205         6   11.0

      """
  })
}
