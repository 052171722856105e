import random
import ./candidates { Candidate }
import ./rows { log_of, parse }
import ./sample { Plan, Reading }
import ./trials { Days, Grid }
import ./months { clean_readings }
import ./reports { usual }

const small_search = Settings {
  grid: Grid {
    min_period: 0.5,
    max_period: 15.0,
    count: 1500,
    min_duration: 1.5,
    max_duration: 5.0,
  },
  drift_window: 3.0,
  top: 5,
}

fn findings_in(readings: [Reading], settings: Settings = small_search) -> Findings {
  find_candidates(log_of(readings), settings, Uncorrected {})
}

fn top_candidate(plan: Plan, settings: Settings = small_search) -> Candidate {
  findings_in(plan.observe(), settings).candidates[0]
}

test "removing the drift doesn't make a transit shallower" {
  plan = Plan { readings: 4000, nights: 30, period: 1.3, duration: 3.0, seed: each(1..=3) }
  steady =
    top_candidate(Plan { ..plan, drift: 0.0 }, Settings { ..small_search, drift_window: none })
  expect top_candidate(plan).depth.is_near(steady.depth, 0.0003)
}

// Returns the number of each transit that the log has at least an hour of.
fn cycles_seen(plan: Plan) -> List<Int> {
  var firsts = Map<Int, F64>(), seen = List<Int>()
  for reading in clean_readings(plan) {
    if reading.flux == 1.0 { continue }
    cycle =
      ((reading.time - plan.first_transit()) / plan.period).round().to_int() else panic("huge")
    if reading.time - firsts.get_or_insert(cycle, reading.time) >= 1.0 / 24.0 { seen.push(cycle) }
  }

  seen.dedup()
  seen
}

fn is_simple_ratio(ratio: F64) -> Bool {
  [1.0, 2.0, 3.0, 1.5, 1.0 / 2.0, 1.0 / 3.0, 2.0 / 3.0].any(
    simple => (ratio / simple).is_near(1.0, 0.005)
  )
}

test "a strong, repeated transit comes first, at its period or a simple ratio of it" (seed: Int) {
  var rng = random.new(seed)
  plan = Plan {
    readings: 1000,
    nights: 30,
    period: 0.6 + 3.0 * rng.float(),
    duration: 2.0 + 2.0 * rng.float(),
    depth: 2.0 + 3.0 * rng.float(),
    seed,
  }

  // Daylight and clouds hide some planets, and two or three transits fit many periods.
  if cycles_seen(plan).size >= 4 { expect_found(plan) }
}

test "a strong transit comes first in the usual search of a sample of the usual size" (seed: Int) {
  set_time_limit(300s)
  var rng = random.new(seed)
  plan = Plan {
    period: 0.55 * 30.0.pow(rng.float()),
    duration: 1.5 + 3.0 * rng.float(),
    depth: 0.6 * 10.0.pow(rng.float()),
    seed,
  }

  if cycles_seen(plan).size < 4 { return }

  // This reads the log that `sample` prints, and the top line of the report on it.
  log = parse(plan.preamble() + plan.observe().map(sample.line).join(""), :flux)
  printed = run(log, Slips {}, Request { ..usual, periods: 10_000 })
  expect printed.starts_with("20,000 readings") and not printed.contains("Noise alone")
  top = printed.lines().first_where(line => line.starts_with("   1 ")) else panic("none is listed")
  expect_fits(top.words().list()[1].to_float() else panic("it has a period"), plan)
}

fn expect_found(plan: Plan) {
  top = top_candidate(plan)
  expect top.is_convincing()
  expect_fits(top.period, plan)
}

fn expect_fits(period: F64, plan: Plan) {
  // If only every nth transit was seen, the log can't tell apart the periods that divide n of them.
  seen = cycles_seen(plan)
  var stride = 0
  for cycle in seen { stride = stride.gcd(cycle - seen[0]) }
  parts = F64(stride) * plan.period / period
  is_alias = stride > 1 and (parts / parts.round()).is_near(1.0, 0.005)
  expect is_simple_ratio(period / plan.period) or is_alias
}

test "a planet that's seen at every fourth transit is found at a period that fits those" {
  plan = Plan {
    readings: 1000,
    nights: 30,
    period: 1.751243,
    duration: 2.5886,
    depth: 4.35,
    seed: -1682169,
  }

  seen = cycles_seen(plan)
  expect seen.all(cycle => (cycle - seen[0]) % 4 == 0)
  expect_found(plan)
}

test "a drifting star with no planet gives nothing convincing" {
  plan = Plan { readings: 3000, nights: 30, depth: 0.0, noise: each(0.1, 0.5), seed: each(1..=3) }
  expect not top_candidate(plan).is_convincing()
}

// Returns a month's log in which `count` readings in a row, of about 140 a night, are multiplied by
// `factor`.
fn log_with_event(depth: F64, factor: F64, count: Int) -> List<Reading> {
  var readings = Plan { readings: 3000, nights: 30, period: 1.3, depth }.observe()
  for edit reading in readings[1500..1500 + count] { reading.flux *= factor }
  readings
}

test "a cloud is set aside, and neither hides a planet nor passes for one" {
  depth = each(0.0, 1.0)
  readings = log_with_event(depth, each(0.5, 0.9), each(30, 140))
  findings = findings_in(readings)
  expect findings.lone_dips().any(dip => dip.spans(readings[1515].time))
  expect_only_the_planet(findings, depth)
}

test "a flare is left out, and neither hides a planet nor makes the rest look like one" {
  depth = each(0.0, 1.0)
  count = each(30, 140)
  findings = findings_in(log_with_event(depth, each(1.1, 1.5), count))
  expect findings.flare_count == count
  expect_only_the_planet(findings, depth)
}

fn expect_only_the_planet(findings: Findings, depth: F64) {
  top = findings.candidates[0]
  expect top.is_convincing() == (depth > 0.0)
  if depth > 0.0 { expect top.period.is_near(1.3, 0.002) }
}

// The ends of every range that a log's numbers may have.
table Extreme | number: Str {
  least       | "1e-30"
  one         | "1"
  next_to_one | "1.0000000000000002"
  most        | "1e30"
}

table Instant | number: Str {
  earliest    | "-1e8"
  zero        | "0"
  tiny        | "5e-324"
  minute      | "0.0007"
  day         | "1"
  next_day    | "2.001"
  latest      | "1e8"
}

fn Request.with_window(self, drift_window: Days?) -> Request {
  window = drift_window else return Request { ..self, keep_drift: true }
  Request { ..self, drift_window: window }
}

test "no log that can be read makes the search panic or print NaN" (
  rows: List<(Instant, Extreme, Extreme)>,
  max_period: Days?,
  drift_window: Days?,
) {
  log = rows.map(((time, flux, error)) => "{time.number} {flux.number} {error.number}").join("\n")
  request = Request {
    ..usual,
    min_period: 0.001,
    max_period,
    periods: 5,
    max_duration: 1.0,
  }.with_window(drift_window)

  printed = run(parse(log, :flux), Slips {}, request) catch _ { return }
  expect not printed.lower_ascii().contains("nan") and not printed.contains("inf")
}

test "transits and an event of any brightness and weight don't make the search panic or print NaN" {
  (transit, event, error) = (each(Extreme.all), each(Extreme.all), each(Extreme.all))
  dim_count = each(2, 6)
  log = List.filled_by(200, i => {
    flux = if i % 20 < dim_count { transit.number } else { ["0.99", "1", "1.01"][i % 3] }
    columns = if 92 <= i < 97 { "{event.number} {error.number}" } else { "{flux} {flux}" }
    "{F64(i / 10) + F64(i % 10) * 0.03} {columns}"
  })

  request = Request { ..usual, min_period: 2.0, periods: 3 }.with_window(each(none, 0.5, 3.0))

  printed = run(parse(log.join("\n"), :flux), Slips {}, request)
  expect not printed.lower_ascii().contains("nan") and not printed.contains("inf")
}

table Air   | number: Str {
  overhead  | "0.9"
  next_down | "0.9000000000000001"
  horizon   | "40"
}

test "no log whose nights are corrected makes the search panic or print NaN" (
  odd_rows: List<(u8, Extreme, Extreme, Air)>,
  usual_row: (Extreme, Extreme, Air),
  transit: Extreme,
  has_airmass: Bool,
  drift_window: Days?,
) {
  var rows = List.filled_by(
    120,
    i => (if i % 24 < 4 { transit } else { usual_row.0 }, usual_row.1, usual_row.2),
  )
  for (at, flux, error, air) in odd_rows { rows[Int(at) % rows.size] = (flux, error, air) }
  log = List.filled_by(rows.size, i => {
    (flux, error, air) = rows[i]
    line = "{F64(i / 12) + F64(i % 12) * 0.015} {flux.number} {error.number}"
    if has_airmass { "{line} {air.number}" } else { line }
  })

  request =
    Request { ..usual, min_period: 2.0, periods: 3, nightly: true }.with_window(drift_window)
  printed = run(parse(log.join("\n"), :flux, has_airmass), Slips {}, request)
  expect not printed.lower_ascii().contains("nan") and not printed.contains("inf")
}
