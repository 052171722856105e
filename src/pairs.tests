// Searches logs that have two like clouds or flares in them, or two transits that could pass for
// those.
import random
import ./sample { Plan, Reading }
import ./request { Request }
import ./months { Shape, Weather, clean_readings, month, night_of, transits_seen }
import ./reports { Report, report_on, usual }

// Draws two events of one shape and about one strength, on different nights of `spare`. They last
// from half an hour to three hours.
fn draw_pair(seed: Int, spare: [Reading], change: F64) -> List<Weather> {
  var rng = random.stream(seed, 8)
  (shape, half_length) = (Shape.all[rng.below(Shape.all.size)], 0.012 * 4.0.pow(rng.float()))
  first = spare[rng.below(spare.size)].time
  others = spare.filter(reading => night_of(reading.time) != night_of(first))
  [first, others[rng.below(others.size)].time].map(middle => Weather {
    shape,
    middle,
    half_length: half_length * (0.8 + 0.4 * rng.float()),
    change: change * (0.9 + 0.2 * rng.float()),
  })
}

fn under(pair: [Weather], readings: [Reading]) -> List<Reading> {
  pair[0].over(pair[1].over(readings))
}

// Returns the readings of the nights that have no transit.
fn spare_readings(plan: Plan) -> List<Reading> {
  clean_readings(plan)
    .chunks_by(reading => night_of(reading.time))
    .filter(night => night.all(reading => reading.flux == 1.0))
    .join([])
}

fn Report.names(self, cloud: Weather) -> Bool {
  @dips.any(((start, end)) => start - 0.01 < cloud.middle < end + 0.01)
}

test "two like clouds of any shape don't hide a planet that's seen in several transits" {
  set_time_limit(120s)
  seed = each(0..40)
  var rng = random.stream(seed, 9)
  plan = Plan { ..month(seed), period: 1.1 + 2.0 * rng.float(), depth: 1.0 + rng.float() }
  if transits_seen(plan).size < 4 { return }
  clouds = draw_pair(seed, spare_readings(plan), -0.05 * 8.0.pow(rng.float()))
  request = Request { ..usual, nightly: seed % 4 == 0 }
  report = report_on(under(clouds, plan.observe()), request)
  expect report.has_planet()
  expect (report.rows[0].period / report_on(plan.observe()).rows[0].period).is_near(1.0, 0.005)
  for (start, end) in report.dips {
    expect night_of(start) == night_of(end)
    expect clouds.any(cloud => night_of(cloud.middle) == night_of(start))
  }

  // Clouds that score less than the planet may stay in. With --nightly, they count for less.
  star = clean_readings(plan)
  cloud_power = clouds.sum(cloud => star.sum(reading => cloud.change_at(reading.time).powi(2)))
  planet_power = star.sum(reading => (1.0 - reading.flux).powi(2))
  if cloud_power > 2.0 * planet_power and not request.nightly {
    expect clouds.all(cloud => report.names(cloud))
  }
}

test "one of two like clouds that's on top of a transit doesn't take the transit with it" {
  plan = Plan { ..month(each(1..=4)), period: 1.3, depth: 1.5 }
  transits = transits_seen(plan).sorted_by(times => -times.size)
  spare = spare_readings(plan)
  clouds = [transits[0][transits[0].size / 2], spare[spare.size / 2].time].map(middle => Weather {
    shape: :sudden,
    middle,
    half_length: 0.015,
    change: -0.2,
  })

  report = report_on(under(clouds, plan.observe()))
  expect report.rows[0].period.is_near(1.3, 0.005)
  expect report.dips.size == 2 and clouds.all(cloud => report.names(cloud))
  expect report.dips.all(((start, end)) => end - start < 0.035)
}

// Draws a deep planet, if the month has just two of its transits.
fn seen_twice(seed: Int) -> Plan? {
  var rng = random.stream(seed, 9)
  plan = Plan { ..month(seed), period: 3.0 + 3.0 * rng.float(), depth: 4.0 + 8.0 * rng.float() }
  dim_nights = clean_readings(plan)
    .chunks_by(reading => night_of(reading.time))
    .count(night => night.any(reading => reading.flux < 1.0))
  if dim_nights == 2 and transits_seen(plan).size == 2 { plan } else { none }
}

type Trend = zero_points | horizon

// Either of these scores over 7 by itself, with many shallow dips.
fn Trend.over(self, readings: [Reading]) -> List<Reading> {
  readings.map(reading => {
    change = match self {
      :zero_points => 0.003 * night_of(reading.time).floor_mod(1000.0).powi(2).sin()
      :horizon => -0.2 * (reading.time.floor_mod(1.0) - 0.67).powi(2)
    }

    Reading { ..reading, flux: reading.flux * (1.0 + change) }
  })
}

test "a planet that's seen twice isn't given up for nights that differ or dim a little" {
  set_time_limit(120s)
  plan = seen_twice(each(0..30)) else return
  report = report_on(each(Trend.all).over(plan.observe()))
  expect report.has_planet() and report.rows[0].depth > plan.depth / 2.0
  for times in transits_seen(plan) {
    expect not report.dips.any(((start, end)) => start <= times[times.size / 2] <= end)
  }
}

test "two like flares of any shape are counted, and neither make a planet nor hide one" {
  set_time_limit(120s)
  seed = each(100..140)
  plan = Plan { ..month(seed), period: 1.3, depth: if seed % 4 == 0 { 1.5 } else { 0.0 } }
  readings = plan.observe()
  flares = draw_pair(seed, spare_readings(plan), 0.02 * 15.0.pow(random.stream(seed, 9).float()))
  (report, calm) = (report_on(under(flares, readings)), report_on(readings))
  expect report.has_planet() == calm.has_planet() and report.dips.is_empty()
  if calm.has_planet() {
    expect report.rows[0].period.is_near(calm.rows[0].period, 0.005)
  }

  brightened = readings.count(reading => flares.any(flare => flare.change_at(reading.time) > 0.03))
  in_nights = readings.count(reading => {
    flares.any(flare => night_of(flare.middle) == night_of(reading.time))
  })

  expect F64(brightened) <= report.wild_count <= F64(in_nights)
}

test "two like flares are counted with --nightly, if they come in the middle of their nights" {
  set_time_limit(120s)
  readings = Plan { ..month(each(0..8)), depth: 0.0 }.observe()
  flares = [readings[500], readings[2500]].map(reading => Weather {
    shape: :sudden,
    middle: reading.time.floor() + 0.65,
    half_length: 0.025,
    change: 0.02,
  })

  report = report_on(under(flares, readings), Request { ..usual, nightly: true })
  brightened = readings.count(reading => flares.any(flare => flare.change_at(reading.time) > 0.0))
  expect not report.has_planet() and report.dips.is_empty()
  expect report.wild_count.is_near(F64(brightened), 2.0)
}

// Every night has 100 readings. On the first and last, a transit takes all but `clear_count` of
// them, at dusk or at dawn.
fn long_transits(seed: Int, night_count: Int, clear_count: Int, depth: F64) -> List<Reading> {
  var rng = random.new(seed)
  List.filled_by(100 * night_count, i => {
    (night, place) = (i / 100, if seed % 2 == 0 { i % 100 } else { 99 - i % 100 })
    is_dim = (night == 0 or night == night_count - 1) and place >= clear_count
    light = if is_dim { 1.0 - depth } else { 1.0 }
    Reading { time: F64(night) + 0.003 * F64(i % 100), flux: light + 0.005 * rng.normal() }
  })
}

test "the hours around two long transits aren't flares, even if the log has little else" {
  readings = long_transits(each(0..4), 2, each(30, 40), each(0.02, 0.1))
  report = report_on(readings, Request { ..usual, max_period: 1.5, keep_drift: each(true, false) })

  expect report.has_planet() and report.wild_count == 0.0 and report.dips.is_empty()
}

test "the hours around two long transits aren't flares with --nightly, which levels each night" {
  readings = long_transits(each(0..4), 12, each(20, 30), 0.015)
  report = report_on(readings, Request { ..usual, max_period: 12.0, nightly: true })
  expect report.wild_count == 0.0 and report.dips.is_empty()
}
