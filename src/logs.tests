import random
import ./columns { Log }
import ./rows { parse, readings_of }
import ./sample { Reading }

fn readings_in(log: [u8], scale: Scale) -> List<Reading> { readings_of(parse(log, scale)) }

test "columns are separated by spaces, tabs or commas" {
  expect readings_in(each("1.5 2", "1.5\t 2\n", "1.5,2", " 1.5 , 2 \r\n", "1.5 2\r\n"), :flux)
    == [Reading { time: 1.5, flux: 2.0 }]
}

test "comments, blank lines and a byte-order mark aren't readings" {
  expect readings_in("\u{feff}# time, flux\n\n \r\n1 2 # hazy, windy\n", :flux)
    == [Reading { time: 1.0, flux: 2.0 }]
  expect readings_in("", :flux).is_empty()
}

test "readings are put in order of time, and ties are kept" {
  expect readings_in("3 1\n-1 2\n3 3\n2 4", :flux).map(reading => reading.flux)
    == [2.0, 4.0, 1.0, 3.0]
}

test "an uncertainty becomes a weight" {
  expect readings_in("1 100 2", :flux) == [Reading { time: 1.0, flux: 100.0, weight: 2500.0 }]
}

test "five magnitudes more is a hundred times fainter" {
  readings = readings_in("1 7 0.01\n2 12 0.01", :magnitude)
  expect (readings[0].flux / readings[1].flux).is_near(100.0, 1e-9)

  // A hundredth of a magnitude is 0.921% of the flux.
  expect (1.0 / readings[0].weight.sqrt()).is_near(0.00921, 1e-6)
}

fn problem_with(line: Str, scale: Scale = :flux) -> Problem? {
  _ = readings_in("# a heading\n1 1\n{line}\n2 1", scale) catch e {
    expect e.number == 3
    return e.problem
  }

  none
}

test "a damaged line is refused by its number" {
  expect problem_with(each("5", "1 2 3 4", "1,2,3,")) == :bad_columns
  expect problem_with(each("nan 1", "2e8 1", ",1")) == :bad_time
  expect problem_with(each("1 0", "1 -2", "1 inf", "1 1e31", "1,,2", "1,5 2,5")) == :bad_flux
  expect problem_with(each("1 99.999", "1 x"), :magnitude) == :bad_magnitude
  expect problem_with(each("1 1 0", "1 1 -1", "1,1,")) == :bad_uncertainty
  expect problem_with("1 1 0.1") == :mixed_columns
}

const headings: List<Text> = [
  "BJD_TDB,rel_flux_T1",
  "\"J.D.\",\"Mag\",\"Mag error\",\"Airmass\"",
  "  time (days)\trelative flux  # unfiltered",
  "\u{feff}JD,flux",
  "\t\"Z\"",
  "a",
  "JD,,flux,",
  "BJD - 2457000 flux",
  "JD flux aperture 2",
  "JD,1,flux,nan",
  "info,nanoflux",
  "none flux",
  "JD Δmag ±",
  "JD # 1 2",
]

test "a heading is passed over wherever it is, whatever columns the readings have" {
  (heading, ending) = (each(headings), each("\n", "\r\n"))
  log = [heading, "2 100 2", heading, heading, "1 50 2", heading].join(ending)
  expect readings_in(log, :flux) == readings_in("2 100 2\n1 50 2", :flux)
}

test "a heading has to begin with a letter from A to Z, after one double quote at most" {
  start = each("@", "[", "`", "\{", "_", "(", "É", "'", "\"\"", "\" ", "2", ",", "\u{feff}1")
  expect problem_with("{start}JD,flux") == :bad_time
}

test "a reading whose time is damaged isn't taken for a heading" {
  time = each("NaN", "inf", "NA", "l03.60", "O.5", "e5", "JD2461000.5", "\"x\"", "\u{feff}nan")
  rest = each(" 0.998", ",1e-3", "\t-1\t0.004 # hazy", ",0.998,", " nan", " -Inf", " 0.998 N/A")
  expect problem_with(time + rest) == :bad_time
  expect problem_with(each("nan", "Infinity", "x 1 1 1")) == :bad_columns
}

test "a heading that ends in a lone CR doesn't swallow the readings after it" {
  expect problem_with("{each(headings)}\r3 1\r4 1") == :bad_ending
}

test "an airmass is the last number on its line, and stays with its reading" {
  with_errors = parse("2 100 2 40\n1,50,2,0.9\n3 8 1 1.5e0 # hazy", :flux, has_airmass: true)
  expect with_errors.weights.value == [625.0, 2500.0, 64.0]
  expect with_errors.airmasses?.value == [0.9, 40.0, 1.5]
  without = parse("2 100 2\n1 50 3e0", :flux, has_airmass: true)
  expect without.weights.value == [1.0, 1.0] and without.airmasses?.value == [3.0, 2.0]
}

test "a line whose airmass is missing or out of range is refused, and told of the airmass" {
  good = each("1 100 1.2", "1 100 2 1.2")
  bad = each("2", "2 100", "2 100 0.899", "2 100 2 40.001", "2 100 nan", "2,100,2,", "2 1 1 1 1")
  _ = parse("{good}\n{bad}", :flux, has_airmass: true) catch e {
    expect e.number == 2 and "{e.problem.message}".contains("airmass")
    return
  }

  panic("it was accepted")
}

test "a line whose uncertainty could pass for the airmass that it lacks is refused" {
  expect parse("1 100 2 1.2\n2 100 2", :flux, has_airmass: true) fails BadLine {
    number: 2,
    problem: :mixed_airmass_columns,
  }
}

test "every reading that's written is read back" (rows: List<(Time, Flux)>) {
  log = rows.map(((time, flux)) => "{time} {flux}").join("\n")
  expect readings_in(log, :flux).map(reading => (reading.time, reading.flux))
    == rows.sorted_by(row => row.0).map(((time, flux)) => (time, F64(flux)))
}

type Outcome = good(List<Reading>, List<F64>) | bad(Int, Problem)

// Says whether the first column begins with a letter, perhaps after a double quote.
fn could_be_heading(columns: [[u8]]) -> Bool {
  columns.first() is some(['a'..='z' | 'A'..='Z', ..] | ['"', 'a'..='z' | 'A'..='Z', ..])
}

// Says whether they have a value, and no name after the first.
fn could_be_reading(columns: [[u8]]) -> Bool {
  columns.any(is_value) and not columns[1..].any(is_name)
}

// The plain version has the whole log at once, and splits every line into columns.
fn plain_outcome(log: [u8], format: Format) -> Outcome {
  var rows = List<Row>(), column_count: Int? = none
  for index, line in (log.strip_prefix(byte_order_mark) else log).split('\n').list() {
    names = columns_of(line.strip_prefix(byte_order_mark) else line)
    if hides_lines(if could_be_heading(names) { concat(["#", line]) } else { copy line }) {
      return :bad(index + 1, :bad_ending)
    }

    if could_be_heading(names) and not could_be_reading(names) { continue }
    columns = columns_of(line)
    if columns.is_empty() { continue }
    row = parse_row(columns, format) catch problem { return :bad(index + 1, problem) }
    if column_count is some(count) and count != columns.size {
      return :bad(index + 1, format.mixed_columns())
    }

    column_count = columns.size
    rows.push(row)
  }

  rows.sort_by(row => row.time)
  readings = rows.map(row => Reading {
    time: row.time,
    flux: flux_of(row.brightness, format.scale),
    weight: weight_of(row.brightness, row.uncertainty, format.scale),
  })

  :good(readings, if format.has_airmass { rows.map(row => row.airmass) } else { [] })
}

fn good_outcome(log: Log) -> Outcome {
  :good(readings_of(log), if log.airmasses is some(column) { column.value } else { [] })
}

const odd_bits: List<Text> = [
  "",
  " ",
  "\t",
  ",",
  "\r",
  "\n",
  "#",
  "-",
  "+",
  ".",
  "0",
  "e3",
  "x",
  "\"",
  "nan",
  "\nJD,flux\n",
  "\u{feff}",
  "99999999999999999999",
]

// Returns lines that are alike, but for a few odd bytes put in anywhere.
fn any_log(edit rng: random.Rng, format: Format) -> List<u8> {
  separator = [" ", "  ", "\t", ",", ", "][rng.below(5)]
  ending = ["\n", "\r\n"][rng.below(2)]
  column_count = rng.between(2, 3) + Int(format.has_airmass)
  var log = List<u8>()
  for _ in 0..rng.below(6) {
    var columns: List<Text> = [(1e4 * rng.normal()).to_fixed(rng.below(18))]
    for _ in 1..column_count {
      columns.push((1.0 + 40.0 * rng.float()).to_fixed(rng.below(20)))
    }

    log.extend(columns.join(separator) + ending)
  }

  for _ in 0..rng.below(3) {
    at = if rng.chance(0.2) { 0 } else { rng.below(log.size + 1) }
    log.replace_range(
      at,
      min(at + rng.below(2), log.size),
      copy odd_bits[rng.below(odd_bits.size)].bytes,
    )
  }

  log
}

fn outcome_in_pieces(log: [u8], format: Format, edit rng: random.Rng) -> Outcome {
  var parser = Parser.new(format, log.size)
  for piece in log.chunks(1 + rng.below(log.size + 1)) { parser.add(piece) }
  good_outcome(Log.of(parser.finish(), format)) catch e { :bad(e.number, e.problem) }
}

test "a log that comes in any pieces is read as the plain version reads it" (
  seed: Int,
  format: Format,
) {
  var rng = random.new(seed)
  for _ in 0..20 {
    log = any_log(edit rng, format)
    expect outcome_in_pieces(log, format, edit rng) == plain_outcome(log, format)
  }
}

test "any log with headings is read, or refused, just as it is with a # before each" (
  seed: Int,
  format: Format,
) {
  var rng = random.new(seed), bare = List<u8>(), marked = List<u8>()
  for line in any_log(edit rng, format).split('\n') {
    while rng.chance(0.4) {
      heading = headings[rng.below(headings.size)]
      ending = if rng.chance(0.05) { "\r" } else { ["\n", "\r\n"][rng.below(2)] }
      bare.extend(heading + ending)
      marked.extend("#" + heading + ending)
    }

    bare.extend(concat([line, "\n"]))
    marked.extend(concat([line, "\n"]))
  }

  expect outcome_in_pieces(bare, format, edit rng) == outcome_in_pieces(marked, format, edit rng)
}

table Ending | text: Str {
  unix       | "\n"
  windows    | "\r\n"
  old_mac    | "\r"
}

table Remark | text: Str {
  nothing    | ""
  mark       | "#"
  words      | " # hazy, windy"
}

test "whatever its lines end in, a log is read whole or refused" (
  lines: List<(Bool, Remark, Ending)>,
) {
  log = lines
    .map(
      ((
        is_reading,
        remark,
        ending,
      )) => "{if is_reading { "1 2" } else { "" }}{remark.text}{ending.text}"
    )
    .join("")
  readings = readings_in(log, :flux) catch _ {
    expect lines.any(line => line.2 is :old_mac)
    return
  }

  expect readings.size == lines.count(line => line.0)
}
