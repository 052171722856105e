// Reads a brightness log. Each line has a time in days, a brightness and perhaps its uncertainty,
// and then an airmass if the user says so. Comments and headings are passed over.
must not panic

part accounts

// These ranges keep the search's sums from overflowing, and no real log comes near them.
pub type Time = F64 where -1e8 <= it <= 1e8
type Flux = F64 where 1e-30 <= it <= 1e30
type Magnitude = F64 where -50.0 <= it <= 50.0

// The airmass is 1 overhead, and about 38 at the horizon.
type Airmass = F64 where 0.9 <= it <= 40.0

// A magnitude is this many times the natural logarithm of a flux, with the sign reversed.
const magnitudes_per_ln = 1.0857362047581296

// Spreadsheets put this at the start of a file.
const byte_order_mark = "\u{feff}"

// Programs write these where they have no number to give.
const placeholders: List<Text> = ["nan", "inf", "infinity", "na", "n/a", "null", "none"]
const signs = ascii_set("+-")

// What a log's brightness column holds.
pub type Scale = flux | magnitude

pub data Format { scale: Scale, has_airmass: Bool = false }

// These stand for the numbers that a log doesn't give. A real one is never 0.
const no_uncertainty = 0.0
const no_airmass = 0.0

pub table Problem       | message: LogLine {
  bad_columns           | "expected a time, a brightness and perhaps an uncertainty"
  bad_time              | "the time has to be a number of days from -1e8 to 1e8 (begin a heading with #)"
  bad_flux              | "the flux has to be a number from 1e-30 to 1e30"
  bad_magnitude         | "the magnitude has to be a number from -50 to 50"
  bad_uncertainty       | "the uncertainty has to be a number from 1e-30 to 1e30"
  mixed_columns         | "either every reading has an uncertainty or none does"
  bad_airmass           | "the line has to end in an airmass from 0.9 to 40"
  bad_airmass_columns   | "expected a time, a brightness, perhaps an uncertainty, and an airmass"
  mixed_airmass_columns | "every reading needs an airmass, and either all have an uncertainty or none does"
  bad_ending            | "a line has to end in LF or CR LF, and not in CR alone"
}

// A line with too few columns may have lost its airmass, so the message has to say so.
inline fn Format.bad_columns(self) -> Problem {
  if @has_airmass { :bad_airmass_columns } else { :bad_columns }
}

inline fn Format.mixed_columns(self) -> Problem {
  if @has_airmass { :mixed_airmass_columns } else { :mixed_columns }
}

pub type BadLine { pub number: Int, pub problem: Problem }

data Row { time: Time, brightness: F64, uncertainty: F64, airmass: F64, has_uncertainty: Bool }
  where not brightness.is_nan(), not uncertainty.is_nan()

// The log's own numbers, a column at a time.
pub type Table {
  pub times: List<F64> = [],
  pub brightnesses: List<F64> = [],
  pub uncertainties: List<F64> = [],
  pub airmasses: List<F64> = [],
  pub has_uncertainties: Bool? = none,
}
  where brightnesses.size == times.size,
    uncertainties.size == times.size,
    airmasses.size == times.size

// A reading's time, brightness, uncertainty and airmass.
pub type Numbers = (F64, F64, F64, F64)

pub spec fn Table.rows(self) -> [Numbers] {
  range_list(0, @times.size)
    .map(i => (@times[i], @brightnesses[i], @uncertainties[i], @airmasses[i]))
}

// The readings are in order of time, and no time, brightness or uncertainty is NaN.
pub spec fn Table.is_tidy(self) -> Bool { @times.is_sorted() and are_numbers(@rows()) }

// Reads a log as it arrives, so that its text is never all in memory.
pub type Parser {
  bytes_expected: Size?,
  bytes_seen: Int = 0,
  finished: Lines,
  unfinished: List<u8> = [],  // the start of a line whose end hasn't come yet
  pub readonly format: Format,
  pub readonly text: ProofOnly<List<u8>> = proof_only([]),  // every piece so far
}
  claim identical(@finished.account(), account_of(whole_lines(@text), @format))
  claim @finished.bad_line is not none or @unfinished == last_line(@text)

// `size` is how many bytes the log has, if that's known, and only saves time.
pub fn Parser.new(format: Format, size: Size? = none) -> Parser {
  claim result.text == [] and result.format == format

  Parser { format, bytes_expected: size, finished: Lines {} }
}

// A piece may end anywhere, even within a line.
pub fn Parser.add(edit self, piece: [u8]) {
  claim @text == old @text + piece and @format == old @format

  proof damage_is_final(@text, piece, @format)
  @text = proof_only(@text + piece)
  if @finished.bad_line is not none { return }
  (first, after_first) = piece.cut('\n')
  @unfinished.extend(first)
  proof line_goes_on(old @text, first)
  rest = after_first else return
  @finished.add(@unfinished.take(), @format)
  (lines, last) = rest.cut_last('\n')
  proof last_cut(rest, lines, last)
  if last is not none { @finished.add_all(lines, @format) }
  @unfinished.extend(last else rest)
  prove @text == old @text + first + ['\n'] + rest
  proof line_ends(old @text + first, rest, @format)
  @make_room(piece.size)
}

// Returns the log's readings in order of time.
pub fn Parser.finish(take self) -> Table {
  // However the log was cut into pieces, the outcome is that of its whole text.
  claim if succeeds { is_table_of(result, @text, @format) and result.is_tidy() }
  claim if fails bad { is_refusal_of(bad, @text, @format) }

  proof rows_are_numbers(@text.parts('\n'), @format)
  var lines = take @finished
  lines.add(@unfinished, @format)
  if lines.bad_line is some(bad) { fail bad }
  in_order(take lines.table)
}

// Lists that grow by doubling are copied, and leave memory behind them. So once a piece is large
// enough to judge the rest by, this makes room for them all.
fn Parser.make_room(edit self, piece_size: Size) {
  @bytes_seen = @bytes_seen.saturating_add(piece_size)
  edit table = @finished.table
  if table.times.size < 500 { return }
  size = @bytes_expected.take() else return
  more = (1.02 * F64(size) / F64(@bytes_seen) * F64(table.times.size)).to_int_clamped(0, size)
  table.times.reserve_exact(more)
  table.brightnesses.reserve_exact(more)
  table.uncertainties.reserve_exact(more)
  table.airmasses.reserve_exact(more)
}

// The lines that have been read. Nothing changes once there's a bad one.
type Lines { count: Int = 0, table: Table = Table {}, bad_line: BadLine? = none }

spec fn Lines.account(self) -> Account {
  Account {
    line_count: @count,
    rows: @table.rows(),
    has_uncertainties: @table.has_uncertainties,
    bad_line: @bad_line,
  }
}

fn Lines.add_all(edit self, text: [u8], format: Format) {
  claim identical(@account(), (old self).account().after_lines(text.parts('\n'), format))

  lines = text.split('\n').list()
  for at, line in lines {
    invariant identical(@account(), (old self).account().after_lines(lines[..at], format))

    @add(line, format)
  }
}

inline fn Lines.add(edit self, line: [u8], format: Format) {
  claim identical(@account(), (old self).account().after_line(line, format))

  if @bad_line is not none { return }
  text = if @count == 0 { without_mark(line) } else { line }
  @count = @count.saturating_add(1)
  if hides_lines(text) {
    @bad_line = BadLine { number: @count, problem: :bad_ending }
    return
  }

  if not has_content(text) or is_heading(text) { return }
  match read_row(text, format) {
    :bad(problem) => @bad_line = BadLine { number: @count, problem }
    :good(row) if @table.has_uncertainties == not row.has_uncertainty => @bad_line = BadLine {
      number: @count,
      problem: format.mixed_columns(),
    }
    :good(row) => @table.push(row)
  }
}

inline fn Table.push(edit self, row: Row) {
  claim identical(@rows(), (old self).rows() + [row.numbers()])
  claim @has_uncertainties == row.has_uncertainty

  @has_uncertainties = row.has_uncertainty
  @times.push(row.time)
  @brightnesses.push(row.brightness)
  @uncertainties.push(row.uncertainty)
  @airmasses.push(row.airmass)
}

fn in_order(take table: Table) -> Table {
  claim is_permutation(result.rows(), (old table).rows())
  claim if (every row in (old table).rows() { not row.0.is_nan() }) { result.times.is_sorted() }

  if table.times.is_sorted() { return table }
  var readings = List.filled_by(
    table.times.size,
    i => (table.times[i], table.brightnesses[i], table.uncertainties[i], table.airmasses[i]),
  )
  prove identical(readings, table.rows())
  readings.sort_by(reading => reading.0)
  for i, (time, brightness, uncertainty, airmass) in readings {
    (table.times[i], table.brightnesses[i], table.uncertainties[i], table.airmasses[i]) =
      (time, brightness, uncertainty, airmass)
  }

  prove identical(readings, table.rows())
  table
}

// A comment or a heading runs to the next LF, so it would swallow any lines that an editor shows
// after a lone CR.
inline fn hides_lines(line: [u8]) -> Bool {
  remark = if begins_with_letter(line) { some(line) } else { line.cut('#').1 }
  remark is some(text) and text.trim_end().has('\r')
}

// A reading whose time is damaged can begin with a letter too, as "NaN 0.998" does, and mustn't be
// skipped in silence. It has values where a heading has names.
inline fn is_heading(line: [u8]) -> Bool {
  if not begins_with_letter(line) { return false }
  columns = columns_of(without_mark(line))
  not columns.any(is_value) or columns.find_last_where(is_name) is some(1..)
}

inline fn begins_with_letter(line: [u8]) -> Bool {
  text = without_mark(line).trim_start()
  (text.strip_prefix("\"") else text).first() is some(byte) and byte.is_letter()
}

// In a log of joined files, each file's heading may have one.
inline fn without_mark(line: [u8]) -> [u8] { line.strip_prefix(byte_order_mark) else line }

fn is_value(column: [u8]) -> Bool {
  word = column.trim_start_chars(signs)
  column.to_float() is not none or placeholders.any(known => word.equals_no_case_ascii(known))
}

fn is_name(column: [u8]) -> Bool {
  column.any(byte => byte.is_letter()) and not is_value(column)
}

inline fn has_content(line: [u8]) -> Bool {
  claim result == has_column(line)

  (line.first() is some(byte) and byte.is_digit()) or not columns_of(line).is_empty()
}

type Verdict = good(Row) | bad(Problem)

inline fn read_row(line: [u8], format: Format) -> Verdict {
  :good(
    quick_row(line, format)
      else (parse_row(columns_of(line), format) catch problem { return :bad(problem) })
  )
}

// Reads the usual kind of line, which is two to four plain decimals with the same separator after
// each. Returns none for any other, even if it's good, and for one with a number out of range.
inline fn quick_row(line: [u8], format: Format) -> Row? {
  text = line.strip_suffix("\r") else line
  var at: Size = 0
  time = try quick_number(text, edit at)
  separator = try text.get(at)
  if separator is not (' ' | '\t' | ',') { return none }
  brightness = try quick_column(text, separator, edit at)
  var uncertainty: F64? = none, airmass: F64? = none
  if format.has_airmass { airmass = try quick_column(text, separator, edit at) }
  if at != text.size {
    last = try quick_column(text, separator, edit at)
    if format.has_airmass { (uncertainty, airmass) = (airmass, last) } else { uncertainty = last }
  }

  if at != text.size { return none }
  row_of(time, brightness, uncertainty, airmass, format.scale) catch _ { return none }
}

inline fn quick_column(text: [u8], separator: u8, edit at: Size) -> F64? {
  if text.get(at) != separator { return none }
  at += 1
  while text.get(at) == ' ' { at += 1 }
  quick_number(text, edit at)
}

inline fn quick_number(text: [u8], edit at: Size) -> F64? {
  is_negative = text.get(at) == '-'
  if is_negative { at += 1 }
  var digits = 0
  before_point = read_digits(text, edit at, edit digits)
  var places = 0
  if text.get(at) == '.' {
    at += 1
    places = read_digits(text, edit at, edit digits)
  }

  // With more digits than this, `digits` may have wrapped.
  if before_point == 0 or before_point + places > 18 { return none }
  size = F64.from_decimal(digits, -places)
  if is_negative { -size } else { size }
}

// Returns how many there were.
inline fn read_digits(text: [u8], edit at: Size, edit digits: Int) -> Size {
  start = at
  while at < text.size and text[at].is_digit() {
    digits = digits *% 10 +% Int(text[at] - '0')
    at += 1
  }

  at - start
}

// A line is split at commas or at spaces but never both, so that a decimal comma isn't misread.
fn columns_of(line: [u8]) -> List<[u8]> {
  claim result.is_empty() == not has_column(line)

  (content, _) = line.cut('#')
  if content.has(',') {
    content.split(',').map(column => column.trim())
  } else {
    content.words().list()
  }
}

// What isn't a number is out of every range.
fn parse_row(columns: [[u8]], format: Format) -> Row {
  var numbers = columns.map(column => column.to_float() else F64.nan())
  airmass = if format.has_airmass { numbers.pop() } else { none }
  if not 2 <= numbers.size <= 3 { fail format.bad_columns() }
  row_of(numbers[0], numbers[1], numbers.get(2), airmass, format.scale)
}

inline fn row_of(days: F64, brightness: F64, error: F64?, air: F64?, scale: Scale) -> Row {
  time = Time.of(days) else fail Problem.bad_time
  airmass: F64 = if air is some(given) {
    Airmass.of(given) else fail Problem.bad_airmass
  } else {
    no_airmass
  }

  match scale {
    :flux => if Flux.of(brightness) is none { fail Problem.bad_flux }
    :magnitude => if Magnitude.of(brightness) is none { fail Problem.bad_magnitude }
  }

  uncertainty: F64 = if error is some(given) {
    Flux.of(given) else fail Problem.bad_uncertainty
  } else {
    no_uncertainty
  }

  Row { time, brightness, uncertainty, airmass, has_uncertainty: error is not none }
}

pub inline fn flux_of(brightness: F64, scale: Scale) -> F64 {
  match scale {
    :flux => brightness
    :magnitude => (-brightness / magnitudes_per_ln).exp()
  }
}

pub inline fn weight_of(brightness: F64, uncertainty: F64, scale: Scale) -> F64 {
  if uncertainty == no_uncertainty { return 1.0 }
  precision = match scale {
    :flux => brightness / uncertainty
    :magnitude => magnitudes_per_ln / uncertainty
  }

  precision * precision
}
