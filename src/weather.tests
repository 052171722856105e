// Searches logs that have one cloud or flare in them.
import random
import ./glitches
import ./logs { Reading }
import ./rows { log_of, readings_of }
import ./sample { Plan }
import ./search { Request }
import ./months { Weather, clean_readings, draw_weather, month, night_of, transits_seen }
import ./reports { Report, report_on, usual }

// Only the cloud's own night may lose readings. If the cloud is plain to see, one line names it.
fn expect_cloud_named(report: Report, cloud: Weather, readings: [Reading]) {
  night = night_of(cloud.middle)
  expect report.dips.all(((start, end)) => night_of(start) == night and night_of(end) == night)

  // The tip of a deep, sharp cloud is a spike, and is counted as wild.
  smooth = readings_of(glitches.without_glitches(log_of(cloud.over(readings)), usual.min_duration))
  expect report.wild_count == F64(readings.size - smooth.size)

  dimmed = smooth.filter(reading => cloud.change_at(reading.time) < -0.02)
  if dimmed.size < 5 { return }
  expect report.dips.size == 1
  (start, end) = report.dips[0]
  expect dimmed.all(reading => start - 1e-4 < reading.time < end + 1e-4)
}

test "a cloud of any shape, depth or length is named, and doesn't pass for a planet" {
  seed = each(0..60)
  readings = Plan { ..month(seed), depth: 0.0 }.observe()
  cloud = draw_weather(seed, readings, -1.0)
  report = report_on(cloud.over(readings))
  expect not report.has_planet()
  expect_cloud_named(report, cloud, readings)
}

// The report counts what the flare plainly brightened, and no more than its night holds.
fn expect_flare_counted(report: Report, flare: Weather, readings: [Reading]) {
  brightened = readings.count(reading => flare.change_at(reading.time) > 0.02)
  in_night = readings.count(reading => night_of(reading.time) == night_of(flare.middle))
  expect report.dips.is_empty()
  expect report.wild_count <= F64(in_night)
  if brightened >= 5 { expect report.wild_count >= F64(brightened) }
}

test "a flare of any shape, height or length is counted, and doesn't pass for a planet" {
  seed = each(100..160)
  readings = Plan { ..month(seed), depth: 0.0 }.observe()
  flare = draw_weather(seed, readings, 1.0)
  report = report_on(flare.over(readings))
  expect not report.has_planet()
  expect_flare_counted(report, flare, readings)
}

test "no cloud or flare hides a planet that's seen in several transits, or takes one of them" {
  set_time_limit(120s)
  seed = each(200..300)
  plan = Plan { ..month(seed), period: 0.7 + 2.0 * random.stream(seed, 9).float() }
  readings = plan.observe()
  var weather = draw_weather(seed, readings, if seed % 4 == 0 { 1.0 } else { -1.0 })

  // A cloud that's about as deep as the transits is the hardest to tell from them.
  if seed % 2 == 1 {
    weather.change = -0.008 - 0.015 * random.stream(seed, 8).float()
  }

  clear =
    transits_seen(plan).filter(times => times.all(time => weather.change_at(time).abs() < 1e-4))
  if clear.size < 4 { return }

  report = report_on(weather.over(readings))
  expect report.has_planet()
  expect (report.rows[0].period / report_on(readings).rows[0].period).is_near(1.0, 0.005)
  for (start, end) in report.dips {
    expect night_of(start) == night_of(weather.middle) and night_of(end) == night_of(start)
    expect not clear.any(times => start <= times[times.size / 2] <= end)
  }

  // On a night with no transit, a sudden cloud is named even if it looks just like one.
  is_apart = clean_readings(plan)
    .all(reading => reading.flux == 1.0 or night_of(reading.time) != night_of(weather.middle))
  if is_apart
      and weather.shape is :sudden
      and readings.count(reading => weather.change_at(reading.time) < -0.008) >= 30 {
    expect report.dips.size == 1
  }
}

// A month in which a planet's first and third transits are seen, and the second falls by day. Dawn
// cuts the last one short after `minutes`.
fn two_transits(seed: Int, depth: F64, minutes: F64) -> List<Reading> {
  var rng = random.new(seed)
  List.filled_by(3000, i => {
    time = F64(i / 100) + F64(i % 100) * 0.003
    is_dim = 3.1 <= time < 3.2 or 0.0 <= time - (20.3 - minutes / 1440.0) < 0.1
    Reading { time, flux: (if is_dim { 1.0 - depth } else { 1.0 }) + 0.005 * rng.normal() }
  })
}

test "two transits are listed and kept, even if they're faint or one is cut short" {
  (depth, minutes) = each((0.007, 150.0), (0.03, 10.0), (0.1, 10.0))

  // It takes close periods to line a box up with ten minutes of a transit.
  report = report_on(two_transits(each(0..20), depth, minutes), Request {
    ..usual,
    min_period: 8.5,
    max_period: 8.6,
    period_count: 100,
  })

  expect report.dips.is_empty() and report.wild_count == 0.0
  expect report.has_planet()
}

test "no transit of a second planet is left out, even one that's on top of the first's" {
  plan = Plan { ..month(each(1..=12)), period: 1.3, depth: 1.5 }
  second = clean_readings(Plan { ..plan, period: 0.77, depth: 1.2 })
  var readings = plan.observe()
  for i in 0..readings.size { readings[i].flux *= second[i].flux }
  report = report_on(readings)
  expect report.dips.is_empty() and report.wild_count == 0.0
}

test "the odd transit of a planet that's found at twice its period isn't left out" {
  // The period is 2 days, but only one odd transit's night was clear.
  var rng = random.new(1), readings = List<Reading>()
  for night in 0..14 {
    if night is 2 | 10 { continue }
    for i in 0..100 {
      flux = if night % 2 == 0 and 30 <= i < 60 { 0.98 } else { 1.0 }
      readings.push(Reading {
        time: F64(night) + F64(i) * 0.003,
        flux: flux + 0.005 * rng.normal(),
      })
    }
  }

  report = report_on(readings, Request { ..usual, min_period: 3.0 })
  expect report.rows[0].period.is_near(4.0, 0.01) and report.rows[0].transits == 4.0
  expect report.dips.is_empty()
}

test "a cloud just after a transit doesn't take the transit with it" {
  plan = Plan { ..month(1), period: 1.3, depth: 1.5 }
  transit = transits_seen(plan).first_where(times => times[times.size - 1].floor_mod(1.0) < 0.7)
    else panic("one is early in its night")
  end = transit[transit.size - 1]
  cloud = Weather {
    shape: :sudden,
    middle: end + 0.04,
    half_length: 0.04,
    change: each(-0.045, -0.3),
  }

  report = report_on(cloud.over(plan.observe()))
  expect report.dips.size == 1 and report.dips[0].0.is_near(end, 0.02)
}

// Rounds the fluxes, or their magnitudes, in steps from a tenth of the noise to three times it.
fn rounded(plan: Plan, readings: [Reading]) -> List<Reading> {
  var rng = random.stream(plan.seed, 7)
  step = plan.noise / 100.0 * 3.0 * (1.0 / 30.0).pow(rng.float().powi(2))
  (unit, is_magnitude) = (1.0 + rng.float(), rng.chance(0.5))
  readings.map(reading => Reading {
    ..reading,
    flux: if is_magnitude {
      (((unit * reading.flux).ln() / step).round() * step).exp()
    } else {
      (reading.flux / step + unit).round() * step
    },
  })
}

test "rounding makes no planet, cloud or flare, whether the star drifts or not" {
  set_time_limit(120s)
  plan = Plan { ..month(each(0..15)), depth: 0.0, drift: each(0.0, 1.0) }
  report = report_on(rounded(plan, plan.observe()))
  expect not report.has_planet()
  expect report.dips.is_empty() and report.wild_count == 0.0
}

test "nor does it hide a planet or a cloud" {
  set_time_limit(120s)
  plan = Plan { ..month(each(0..10)), period: 1.3, drift: each(0.0, 1.0) }
  readings = plan.observe()
  middle = readings[1500].time
  cloud = Weather { shape: :sudden, middle, half_length: 0.03, change: -0.05 }
  report = report_on(rounded(plan, cloud.over(readings)))
  expect report.has_planet() and report.rows[0].period.is_near(1.3, 0.005)

  // The report's times have four decimals.
  expect report.dips.size == 1 and report.dips[0].0 - 1e-4 < middle < report.dips[0].1 + 1e-4
}

test "nor a spike" {
  set_time_limit(120s)
  plan = Plan { ..month(each(0..30)), depth: 0.0 }
  var readings = plan.observe(), rng = random.stream(plan.seed, 8)
  spikes = List.filled_by(15, i => 200 * i + rng.below(100))
  for at in spikes { readings[at].flux *= 1.0 - 0.08 * 6.0.pow(rng.float()) }
  report = report_on(rounded(plan, readings))

  // A reading whose only neighbor is a spike is as far from its neighbors as the spike is.
  stranded = readings
    .chunks_by(reading => night_of(reading.time))
    .sum(night => Int(night[1].flux < 0.95) + Int(night[night.size - 2].flux < 0.95))
  expect report.wild_count == F64(spikes.size + stranded)
  expect report.dips.is_empty() and not report.has_planet()
}

// The transits last for half of a night or more. Every other period is near a day, so that they
// come on night after night.
test "a strong planet's long transits are found, and neither they nor the rest are left out" {
  set_time_limit(120s)
  seed = each(0..80)
  var rng = random.stream(seed, 9)
  (period, duration) = if seed % 2 == 0 {
    (0.96 + 0.08 * rng.float(), 3.0 + 1.5 * rng.float())
  } else {
    (1.5 + 2.5 * rng.float(), 4.0 + 3.5 * rng.float())
  }

  plan = Plan { ..month(seed), period, duration, depth: 4.0 * 5.0.pow(rng.float()) }
  if transits_seen(plan).size < 4 { return }
  readings = plan.observe()

  // With the usual count, the report would ask for more periods.
  report = report_on(readings, Request { ..usual, period_count: 3000 })
  expect report.has_planet()
  expect [0.5, 1.0, 2.0].any(ratio => (report.rows[0].period / period / ratio).is_near(1.0, 0.005))
  expect report.dips.is_empty()

  // Where dusk or dawn leaves just one reading of a transit, that's a spike.
  smooth = glitches.without_glitches(log_of(readings), usual.min_duration)
  expect report.wild_count == F64(readings.size - smooth.size())
}

// Draws a planet with a few long transits.
fn slow_planet(seed: Int) -> Plan {
  var rng = random.stream(seed, 9)
  (period, duration) = (2.0 + 3.0 * rng.float(), 5.0 + 2.5 * rng.float())
  Plan { ..month(seed), period, duration, depth: 1.5 * 3.0.pow(rng.float()) }
}

// The nights on each side of the longest transit are lost, so that it fills a drift window.
fn with_lone_transit(plan: Plan) -> List<Reading> {
  longest = transits_seen(plan).max_by(times => times.size) else panic("one is seen")
  plan.observe().filter(reading => (night_of(reading.time) - night_of(longest[0])).abs() != 1.0)
}

test "a planet's period is as plain with drift as without, even if a transit's night is alone" {
  set_time_limit(120s)
  plan = slow_planet(each(0..80))
  if transits_seen(plan).size < 4 { return }
  request = Request { ..usual, period_count: 3000 }
  steady = with_lone_transit(Plan { ..plan, drift: 0.0 })
  flat = report_on(steady, Request { ..request, drift_window: none })
  report = report_on(with_lone_transit(plan), request)
  expect (report.rows[0].period / flat.rows[0].period).is_near(1.0, 0.005)
}

test "and a cloud that's once or twice as deep doesn't take that transit's place" {
  set_time_limit(120s)
  plan = slow_planet(each(0..80))
  seen = transits_seen(plan)
  if seen.size < 4 { return }
  readings = with_lone_transit(plan)
  spare = readings.filter(reading => seen.all(times => (times[0] - reading.time).abs() > 0.6))
  var rng = random.stream(plan.seed, 8)
  cloud = Weather {
    shape: :sudden,
    middle: spare[rng.below(spare.size)].time,
    half_length: 0.04,
    change: -plan.depth / 100.0 * (1.0 + rng.float()),
  }

  report = report_on(cloud.over(readings), Request { ..usual, period_count: 3000 })
  ratio = report.rows[0].period / plan.period
  expect [0.5, 2.0 / 3.0, 1.0, 1.5, 2.0, 3.0].any(simple => (ratio / simple).is_near(1.0, 0.005))
}

// From a tenth to nine tenths of the nights are up to ten times as noisy, and their weights say so.
test "a reading is wild by its own uncertainty, however noisy the other nights are" {
  set_time_limit(120s)
  plan = Plan { ..month(each(0..30)), depth: 0.0 }
  var rng = random.stream(plan.seed, 8), readings = List<Reading>()
  (hazy_share, haze) = (0.1 + 0.8 * rng.float(), 3.0 + 7.0 * rng.float())
  nights = clean_readings(plan).chunks_by(reading => night_of(reading.time))
  for night in nights {
    noise = if rng.chance(hazy_share) { 0.002 * haze } else { 0.002 }
    for i, reading in night {
      error = if i == 50 { -15.0 } else { rng.normal() }
      readings.push(Reading { ..reading, flux: 1.0 + noise * error, weight: noise.powi(-2) })
    }
  }

  report = report_on(readings, Request { ..usual, drift_window: each(none, 3.0) })
  expect report.wild_count == F64(nights.size)
  expect report.dips.is_empty() and not report.has_planet()
}

// From a tenth to nine tenths of the nights are from 2 to 30 times as noisy as the plan's, and
// their weights say so. In every other log, the clear nights have a third as many readings.
fn with_haze(plan: Plan) -> List<Reading> {
  var rng = random.stream(plan.seed, 8), readings = List<Reading>()
  (hazy_share, haze) = (0.1 + 0.8 * rng.float(), 2.0 * 15.0.pow(rng.float()))
  spacing = if plan.seed % 2 == 0 { 1 } else { 3 }
  nights = Plan { ..plan, noise: 0.0 }.observe().chunks_by(reading => night_of(reading.time))
  for night in nights {
    is_hazy = rng.chance(hazy_share)
    noise = plan.noise / 100.0 * if is_hazy { haze } else { 1.0 }
    for i, reading in night {
      if not is_hazy and i % spacing != 0 { continue }
      flux = reading.flux * (1.0 + noise * rng.normal())
      readings.push(Reading { ..reading, flux, weight: noise.powi(-2) })
    }
  }

  readings
}

test "hazy nights make no planet, cloud or flare, whether the star drifts or not" {
  set_time_limit(120s)
  plan = Plan {
    ..month(each(0..30)),
    readings: 6000,
    depth: 0.0,
    noise: 0.2,
    drift: each(0.0, 1.0),
  }

  report = report_on(with_haze(plan))
  expect not report.has_planet()
  expect report.dips.is_empty() and report.wild_count == 0.0
}

test "nor do they hide a planet" {
  set_time_limit(120s)
  plan = Plan { ..month(each(0..20)), readings: 6000, period: 0.83, depth: 2.0, noise: 0.2 }
  report = report_on(with_haze(plan), Request { ..usual, period_count: 3000 })
  expect report.has_planet()
  multiple = report.rows[0].period / plan.period
  expect (multiple / multiple.round()).is_near(1.0, 0.005)
  expect report.dips.is_empty()
}
