// Reads a brightness log. Each line has a time in days, a brightness and perhaps its uncertainty.
must not panic

import ./columns { Log }

// These ranges keep the search's sums from overflowing, and no real log comes near them.
pub type Time = F64 where -1e8 <= it <= 1e8
type Flux = F64 where 1e-30 <= it <= 1e30
type Magnitude = F64 where -50.0 <= it <= 50.0

// A magnitude is this many times the natural logarithm of a flux, with the sign reversed.
const magnitudes_per_ln = 1.0857362047581296

// Spreadsheets put this at the start of a file.
const byte_order_mark = "\u{feff}"

// `weight` is one over the square of the relative uncertainty, or 1 if the log gives none.
pub data Reading { time: Time, flux: F64, weight: F64 = 1.0 }

// What a log's brightness column holds.
pub type Scale = flux | magnitude

pub table Problem | message: LogLine {
  bad_columns     | "expected a time, a brightness and perhaps an uncertainty"
  bad_time        | "the time has to be a number of days from -1e8 to 1e8 (begin a heading with #)"
  bad_flux        | "the flux has to be a number from 1e-30 to 1e30"
  bad_magnitude   | "the magnitude has to be a number from -50 to 50"
  bad_uncertainty | "the uncertainty has to be a number from 1e-30 to 1e30"
  mixed_columns   | "either every reading has an uncertainty or none does"
}

pub type BadLine { pub number: Int, pub problem: Problem }

// Returns the log's readings in order of time.
pub fn parse(log: [u8], scale: Scale) -> Log {
  // Each line that has anything outside a comment becomes a reading, or the log is refused.
  claim if succeeds {
    result.size() == lines_of(log).count(line => not columns_of(line).is_empty())
  }

  var readings = List<Reading>(), column_count: Int? = none
  for index, line in lines_of(log) {
    columns = columns_of(line)
    if columns.is_empty() { continue }
    number = index + 1
    reading = parse_reading(columns, scale) catch problem { fail BadLine { number, problem } }
    if column_count is some(count) and count != columns.size {
      fail BadLine { number, problem: :mixed_columns }
    }

    column_count = columns.size
    readings.push(reading)
  }

  readings.sort_by(reading => reading.time)
  Log {
    times: Frozen.of(readings.map(reading => F64(reading.time))),
    fluxes: Frozen.of(readings.map(reading => reading.flux)),
    weights: Frozen.of(readings.map(reading => reading.weight)),
  }
}

fn lines_of(log: [u8]) -> List<[u8]> {
  (log.strip_prefix(byte_order_mark) else log).split('\n').list()
}

// A line is split at commas or at spaces but never both, so that a decimal comma isn't misread.
fn columns_of(line: [u8]) -> List<[u8]> {
  (content, _) = line.cut('#')
  if content.has(',') {
    content.split(',').map(column => column.trim())
  } else {
    content.words().list()
  }
}

fn parse_reading(columns: [[u8]], scale: Scale) -> Reading {
  if not 2 <= columns.size <= 3 { fail Problem.bad_columns }
  time = time_of(columns[0]) else fail Problem.bad_time
  flux = match scale {
    :flux => flux_of(columns[1]) else fail Problem.bad_flux
    :magnitude => flux_of_magnitude(columns[1]) else fail Problem.bad_magnitude
  }

  if columns.size == 2 { return Reading { time, flux } }
  uncertainty = flux_of(columns[2]) else fail Problem.bad_uncertainty
  precision = match scale {
    :flux => flux / uncertainty
    :magnitude => magnitudes_per_ln / uncertainty
  }

  Reading { time, flux, weight: precision * precision }
}

fn time_of(column: [u8]) -> Time? { Time.of(try column.to_float()) }

fn flux_of(column: [u8]) -> Flux? { Flux.of(try column.to_float()) }

fn flux_of_magnitude(column: [u8]) -> F64? {
  magnitude = try Magnitude.of(try column.to_float())
  (-magnitude / magnitudes_per_ln).exp()
}
