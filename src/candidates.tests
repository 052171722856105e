import random
import ./rows { log_of }
import ./leaders
import ./plain
import ./sample { Plan, Reading }
import ./months { clean_readings }

const small_grid = Grid {
  min_period: 0.5,
  max_period: 10.0,
  count: 1500,
  min_duration: 1.5,
  max_duration: 5.0,
}

fn search(readings: [Reading], grid: Grid = small_grid, limit: Size = 5) -> List<Candidate> {
  series = Series.of(log_of(readings)) else panic("the flux varies")
  find(series, grid, leaders.peaks(series, grid, :list(limit)), limit)
}

test "a planted transit comes first, with its period, depth, duration and timing" {
  plan = Plan { readings: 2000, nights: 40, period: 2.3, duration: 3.0, depth: 2.0, drift: 0.0 }
  top = search(plan.observe())[0]
  expect top.period.is_near(2.3, 0.005)
  expect top.depth.is_near(0.02, 0.002)
  expect top.hours.is_near(3.0, 0.5)
  cycles = (top.mid_transit - plan.first_transit()) / 2.3
  expect (cycles - cycles.round()).abs() * 2.3 * 24.0 < 0.3
}

test "each candidate's score and depth are what its own period, duration and timing give" {
  readings = Plan { readings: 1000, nights: 30, seed: each(1..=3) }.observe()
  found = search(readings)
  expect found.size == 5
  for candidate in found {
    length = candidate.hours / 24.0

    // The first reading is exactly on a bin's edge, and belongs to the bin that starts there.
    start = candidate.mid_transit - length / 2.0 - 1e-8
    fit = plain.fit(readings, plain.Window { start, length, period: candidate.period })
      else panic("a candidate has readings")
    expect candidate.score.is_near(fit.score, 1e-4)
    expect candidate.depth.is_near(fit.depth, 1e-7)
  }
}

// A reading every 1/64 of a day for 8 days, of which 4 in a row are dim every second day.
fn even_log(first_dim: Int) -> List<Reading> {
  List.filled_by(512, i => Reading {
    time: 100.0 + (F64(i) + if i == 0 { 0.0 } else { 0.5 }) / 64.0,
    flux: if (i - first_dim).floor_mod(128) < 4 { 45.0 } else { 50.0 },
  })
}

test "a transit that wraps around the fold is described like any other" {
  first_dim = each(0, 1, 60, 124, 125, 126, 127)
  grid = Grid { ..small_grid, min_period: 2.0, max_period: 2.0, count: 1 }
  [top] = search(even_log(first_dim), grid) else panic("one period gives one candidate")
  expect top.score.is_near(512.0.sqrt(), 1e-4)
  expect top.depth.is_near(0.1, 1e-6)
  expect top.hours == 1.5
  expect (top.mid_transit - 100.0).floor_mod(2.0) == F64((first_dim + 2) % 128) / 64.0

  // One that wraps is seen in part at each end of the log.
  expect top.transits.size == if first_dim > 124 { 5 } else { 4 }
}

test "neighboring trial periods aren't separate candidates" {
  grid = Grid { ..small_grid, min_period: 1.995, max_period: 2.005, count: 50 }
  expect search(even_log(60), grid).size == 1
}

// Returns a quiet star's log, with its flux multiplied by `factor` for two hours from each of these
// readings on.
fn log_with_events(firsts: [Int], factor: F64) -> List<Reading> {
  var readings = Plan { readings: 2000, nights: 30, depth: 0.0, drift: 0.0 }.observe()
  starts = firsts.map(first => readings[first].time)
  for edit reading in readings {
    if starts.any(start => 0.0 <= reading.time - start < 2.0 / 24.0) { reading.flux *= factor }
  }

  readings
}

test "a star that dims only once gives no convincing candidate" {
  readings = log_with_events([each(0, 700, 1980)], each(0.98, 0.5))
  expect search(readings).all(candidate => candidate.score < 7.0)
}

test "two dips are enough for a candidate" {
  top = search(log_with_events([500, 1100], 0.9))[0]
  expect top.score > 30.0
  expect top.transits.size == 2
}

test "a star that brightens on a schedule gives no convincing candidate" {
  plan = Plan { readings: 2000, nights: 40, period: 2.3, depth: 1.0, drift: 0.0 }
  readings = plan.observe().map(reading => Reading { ..reading, flux: 2.0 - reading.flux })
  expect search(readings).all(candidate => candidate.score < 7.0)
}

test "a planet's other periods are marked as echoes, and a second planet isn't" {
  first = Plan { readings: 3000, nights: 40, period: 2.3, depth: 2.0, drift: 0.0 }
  second = Plan { ..first, period: 1.37, depth: 1.3, noise: 0.0 }.observe()
  var readings = first.observe()
  for i in 0..readings.size { readings[i].flux *= second[i].flux }

  found = search(readings, limit: 8)
  planets = found.filter(candidate => candidate.echo_of is none)
  expect planets.map(planet => planet.period.round_to(2)).sorted() == [1.37, 2.3]
  double = found.first_where(candidate => candidate.period.is_near(4.6, 0.01)) else panic("missing")
  expect double.echo_of == found.find_where(candidate => candidate.period.is_near(2.3, 0.01))
}

test "a remainder is the library's, even beside a multiple of the period" (seed: Int) {
  var rng = random.new(seed)
  period = 0.0011 * 1e10.pow(rng.float())
  days = 2e8 * (rng.float() - 0.5) / 1e12.pow(rng.float())
  multiple = (days / period).round() * period
  for x in [days, multiple, multiple.nextafter(1e9), multiple.nextafter(-1e9)] {
    expect remainder(x, period) == x.floor_mod(period)
  }
}

test "with uncertainties, a score is the direct one for weights of (flux / uncertainty) squared" {
  // The rounding of each weight shows more, the further apart they are.
  (spread, tolerance) = each((2.0, 1e-6), (10.0, 2e-5), (100.0, 5e-4))
  var rng = random.new(1), log = "", readings = List<Reading>()
  for exact in clean_readings(Plan {}) {
    uncertainty = 0.2 * spread.pow(rng.float())
    flux = 200.0 * exact.flux + uncertainty * rng.normal()
    log.add("{exact.time} {flux} {uncertainty}\n")
    readings.push(Reading { time: exact.time, flux, weight: (flux / uncertainty).powi(2) })
  }

  grid = Grid { ..small_grid, min_period: 3.7, max_period: 3.7, count: 1 }
  [top] = search(rows.readings_of(rows.parse(log, :flux)), grid) else panic("there's one period")
  length = top.hours / 24.0
  window = plain.Window { start: top.mid_transit - length / 2.0, length, period: 3.7 }
  fit = plain.fit(readings, window) else panic("a candidate has readings")
  expect (top.score / fit.score).is_near(1.0, tolerance)
}
