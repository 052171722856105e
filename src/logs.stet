// Reads a brightness log. Each line has a time in days, a brightness and perhaps its uncertainty.
must not panic

// These ranges keep the search's sums from overflowing, and no real log comes near them.
pub type Time = F64 where -1e8 <= it <= 1e8
type Flux = F64 where 1e-30 <= it <= 1e30
type Magnitude = F64 where -50.0 <= it <= 50.0

// A magnitude is this many times the natural logarithm of a flux, with the sign reversed.
const magnitudes_per_ln = 1.0857362047581296

// Spreadsheets put this at the start of a file.
const byte_order_mark = "\u{feff}"

// `weight` is one over the square of the relative uncertainty, or 1 if the log gives none.
pub data Reading { time: Time, flux: F64, weight: F64 = 1.0 }

// What a log's brightness column holds.
pub type Scale = flux | magnitude

pub table Problem | message: LogLine {
  bad_columns     | "expected a time, a brightness and perhaps an uncertainty"
  bad_time        | "the time has to be a number of days from -1e8 to 1e8 (begin a heading with #)"
  bad_flux        | "the flux has to be a number from 1e-30 to 1e30"
  bad_magnitude   | "the magnitude has to be a number from -50 to 50"
  bad_uncertainty | "the uncertainty has to be a number from 1e-30 to 1e30"
  mixed_columns   | "either every reading has an uncertainty or none does"
}

pub type BadLine { pub number: Int, pub problem: Problem }

data Row { reading: Reading, has_uncertainty: Bool }

// Readings, a column at a time.
pub type Table {
  pub times: List<F64> = [],
  pub fluxes: List<F64> = [],
  pub weights: List<F64> = [],
  pub has_uncertainties: Bool? = none,
} where fluxes.size == times.size, weights.size == times.size

// Reads a log as it arrives, so that its text is never all in memory.
pub type Parser {
  scale: Scale,
  bytes_expected: Size?,
  bytes_seen: Int = 0,
  line_count: Int = 0,
  unfinished: List<u8> = [],  // the start of a line whose end hasn't come yet
  table: Table = Table {},
  bad_line: BadLine? = none,
}

// `size` is how many bytes the log has, if that's known, and only saves time.
pub fn Parser.new(scale: Scale, size: Size? = none) -> Parser {
  Parser { scale, bytes_expected: size }
}

// A piece may end anywhere, even within a line.
pub fn Parser.add(edit self, piece: [u8]) {
  if @bad_line is not none { return }
  (first, after_first) = piece.cut('\n')
  @unfinished.extend(first)
  rest = after_first else return
  @add_lines(@unfinished.take())
  (lines, last) = rest.cut_last('\n')
  if last is not none { @add_lines(lines) }
  @unfinished.extend(last else rest)
  @make_room(piece.size)
}

// Returns the log's readings in order of time.
pub fn Parser.finish(take self) -> Table {
  @add_lines(@unfinished.take())
  if @bad_line is some(bad) { fail bad }
  in_order(take @table)
}

fn Parser.add_lines(edit self, text: [u8]) {
  if @bad_line is not none { return }
  lines = (if @line_count == 0 {
    text.strip_prefix(byte_order_mark) else text
  } else {
    text
  }).split('\n').list()

  @table.add(lines, @scale) catch e {
    @bad_line = BadLine { number: @line_count.saturating_add(e.number), problem: e.problem }
  }

  @line_count = @line_count.saturating_add(lines.size)
}

// Lists that grow by doubling are copied, and leave memory behind them. So once a piece is large
// enough to judge the rest by, this makes room for them all.
fn Parser.make_room(edit self, piece_size: Size) {
  @bytes_seen = @bytes_seen.saturating_add(piece_size)
  if @table.times.size < 500 { return }
  size = @bytes_expected.take() else return
  more = (1.02 * F64(size) / F64(@bytes_seen) * F64(@table.times.size)).to_int_clamped(0, size)
  @table.times.reserve_exact(more)
  @table.fluxes.reserve_exact(more)
  @table.weights.reserve_exact(more)
}

// A bad line's number is its place in `lines`.
fn Table.add(edit self, lines: [[u8]], scale: Scale) {
  // Each line that has anything outside a comment becomes a reading, or the log is refused.
  claim if succeeds {
    @times.size == old @times.size + lines.count(line => has_content(line))
  }

  // No line with a column is skipped, whatever shortcut `has_content` takes.
  claim if succeeds {
    @times.size >= old @times.size + lines.count(line => not columns_of(line).is_empty())
  }

  for index, line in lines {
    if not has_content(line) { continue }
    number = index + 1
    row = quick_row(line, scale)
      else (parse_row(columns_of(line), scale) catch problem { fail BadLine { number, problem } })
    if @has_uncertainties == not row.has_uncertainty {
      fail BadLine { number, problem: :mixed_columns }
    }

    @has_uncertainties = row.has_uncertainty
    @times.push(row.reading.time)
    @fluxes.push(row.reading.flux)
    @weights.push(row.reading.weight)
  }
}

fn in_order(take table: Table) -> Table {
  claim result.times.size == table.times.size

  if table.times.is_sorted() { return table }
  var readings =
    List.filled_by(table.times.size, i => (table.times[i], table.fluxes[i], table.weights[i]))
  readings.sort_by(reading => reading.0)
  for i, (time, flux, weight) in readings {
    (table.times[i], table.fluxes[i], table.weights[i]) = (time, flux, weight)
  }

  table
}

inline fn has_content(line: [u8]) -> Bool {
  (line.first() is some(byte) and byte.is_digit()) or not columns_of(line).is_empty()
}

// Reads the usual kind of line, which is two or three plain decimals with the same separator after
// each. Returns none for any other, even if it's good, and for one with a number out of range.
inline fn quick_row(line: [u8], scale: Scale) -> Row? {
  text = line.strip_suffix("\r") else line
  var at: Size = 0
  time = try quick_number(text, edit at)
  separator = try text.get(at)
  if separator is not (' ' | '\t' | ',') { return none }
  brightness = try quick_column(text, separator, edit at)
  uncertainty = if at == text.size {
    none
  } else {
    some(try quick_column(text, separator, edit at))
  }

  if at != text.size { return none }
  row_of(time, brightness, uncertainty, scale) catch _ { return none }
}

inline fn quick_column(text: [u8], separator: u8, edit at: Size) -> F64? {
  if text.get(at) != separator { return none }
  at += 1
  while text.get(at) == ' ' { at += 1 }
  quick_number(text, edit at)
}

inline fn quick_number(text: [u8], edit at: Size) -> F64? {
  is_negative = text.get(at) == '-'
  if is_negative { at += 1 }
  var digits = 0
  before_point = read_digits(text, edit at, edit digits)
  var places = 0
  if text.get(at) == '.' {
    at += 1
    places = read_digits(text, edit at, edit digits)
  }

  // With more digits than this, `digits` may have wrapped.
  if before_point == 0 or before_point + places > 18 { return none }
  size = F64.from_decimal(digits, -places)
  if is_negative { -size } else { size }
}

// Returns how many there were.
inline fn read_digits(text: [u8], edit at: Size, edit digits: Int) -> Size {
  start = at
  while at < text.size and text[at].is_digit() {
    digits = digits *% 10 +% Int(text[at] - '0')
    at += 1
  }

  at - start
}

// A line is split at commas or at spaces but never both, so that a decimal comma isn't misread.
fn columns_of(line: [u8]) -> List<[u8]> {
  (content, _) = line.cut('#')
  if content.has(',') {
    content.split(',').map(column => column.trim())
  } else {
    content.words().list()
  }
}

// What isn't a number is out of every range.
fn parse_row(columns: [[u8]], scale: Scale) -> Row {
  if not 2 <= columns.size <= 3 { fail Problem.bad_columns }
  numbers = columns.map(column => column.to_float() else F64.nan())
  row_of(numbers[0], numbers[1], numbers.get(2), scale)
}

inline fn row_of(days: F64, brightness: F64, error: F64?, scale: Scale) -> Row {
  time = Time.of(days) else fail Problem.bad_time
  flux: F64 = match scale {
    :flux => Flux.of(brightness) else fail Problem.bad_flux
    :magnitude => flux_of_magnitude(Magnitude.of(brightness) else fail Problem.bad_magnitude)
  }

  given = error else return Row { reading: Reading { time, flux }, has_uncertainty: false }
  uncertainty = Flux.of(given) else fail Problem.bad_uncertainty
  precision = match scale {
    :flux => flux / uncertainty
    :magnitude => magnitudes_per_ln / uncertainty
  }

  Row { reading: Reading { time, flux, weight: precision * precision }, has_uncertainty: true }
}

fn flux_of_magnitude(magnitude: Magnitude) -> F64 { (-magnitude / magnitudes_per_ln).exp() }
