// Searches logs that have one cloud or flare in them, or transits that could pass for a cloud.
import random
import ./glitches
import ./rows { log_of, readings_of }
import ./sample { Plan, Reading }
import ./request { Request }
import ./months { Weather, clean_readings, draw_weather, month, night_of, transits_seen }
import ./reports { Report, report_on, usual }

// Only the cloud's own night may lose readings. If the cloud is plain to see, one line names it.
fn expect_cloud_named(report: Report, cloud: Weather, readings: [Reading]) {
  night = night_of(cloud.middle)
  expect report.dips.all(((start, end)) => night_of(start) == night and night_of(end) == night)

  // The tip of a deep, sharp cloud is a spike, and is counted as wild.
  smooth = readings_of(glitches.without_glitches(log_of(cloud.over(readings)), usual.min_duration))
  expect report.wild_count == F64(readings.size - smooth.size)

  dimmed = smooth.filter(reading => cloud.change_at(reading.time) < -0.02)
  if dimmed.size < 5 { return }
  expect report.dips.size == 1
  (start, end) = report.dips[0]
  expect dimmed.all(reading => start - 1e-4 < reading.time < end + 1e-4)
}

test "a cloud of any shape, depth or length is named, and doesn't pass for a planet" {
  seed = each(0..60)
  readings = Plan { ..month(seed), depth: 0.0 }.observe()
  cloud = draw_weather(seed, readings, -1.0)
  report = report_on(cloud.over(readings))
  expect not report.has_planet()
  expect_cloud_named(report, cloud, readings)
}

// The report counts what the flare plainly brightened, and no more than its night holds.
fn expect_flare_counted(report: Report, flare: Weather, readings: [Reading]) {
  brightened = readings.count(reading => flare.change_at(reading.time) > 0.02)
  in_night = readings.count(reading => night_of(reading.time) == night_of(flare.middle))
  expect report.dips.is_empty()
  expect report.wild_count <= F64(in_night)
  if brightened >= 5 { expect report.wild_count >= F64(brightened) }
}

test "a flare of any shape, height or length is counted, and doesn't pass for a planet" {
  seed = each(100..160)
  readings = Plan { ..month(seed), depth: 0.0 }.observe()
  flare = draw_weather(seed, readings, 1.0)
  report = report_on(flare.over(readings))
  expect not report.has_planet()
  expect_flare_counted(report, flare, readings)
}

test "no cloud or flare hides a planet that's seen in several transits, or takes one of them" {
  set_time_limit(120s)
  seed = each(200..300)
  plan = Plan { ..month(seed), period: 0.7 + 2.0 * random.stream(seed, 9).float() }
  readings = plan.observe()
  var weather = draw_weather(seed, readings, if seed % 4 == 0 { 1.0 } else { -1.0 })

  // A cloud that's about as deep as the transits is the hardest to tell from them.
  if seed % 2 == 1 {
    weather.change = -0.008 - 0.015 * random.stream(seed, 8).float()
  }

  clear =
    transits_seen(plan).filter(times => times.all(time => weather.change_at(time).abs() < 1e-4))
  if clear.size < 4 { return }

  report = report_on(weather.over(readings))
  expect report.has_planet()
  expect (report.rows[0].period / report_on(readings).rows[0].period).is_near(1.0, 0.005)
  for (start, end) in report.dips {
    expect night_of(start) == night_of(weather.middle) and night_of(end) == night_of(start)
    expect not clear.any(times => start <= times[times.size / 2] <= end)
  }

  // On a night with no transit, a sudden cloud is named even if it looks just like one.
  is_apart = clean_readings(plan)
    .all(reading => reading.flux == 1.0 or night_of(reading.time) != night_of(weather.middle))
  if is_apart
      and weather.shape is :sudden
      and readings.count(reading => weather.change_at(reading.time) < -0.008) >= 30 {
    expect report.dips.size == 1
  }
}

// A month in which a planet's first and third transits are seen, and the second falls by day. Dawn
// cuts the last one short after `minutes`.
fn two_transits(seed: Int, depth: F64, minutes: F64) -> List<Reading> {
  var rng = random.new(seed)
  List.filled_by(3000, i => {
    time = F64(i / 100) + F64(i % 100) * 0.003
    is_dim = 3.1 <= time < 3.2 or 0.0 <= time - (20.3 - minutes / 1440.0) < 0.1
    Reading { time, flux: (if is_dim { 1.0 - depth } else { 1.0 }) + 0.005 * rng.normal() }
  })
}

test "two transits are listed and kept, even if they're faint or one is cut short" {
  (depth, minutes) = each((0.007, 150.0), (0.03, 10.0), (0.1, 10.0))

  // It takes close periods to line a box up with ten minutes of a transit.
  report = report_on(two_transits(each(0..20), depth, minutes), Request {
    ..usual,
    min_period: 8.5,
    max_period: 8.6,
    periods: 100,
  })

  expect report.dips.is_empty() and report.wild_count == 0.0
  expect report.has_planet()
}

test "no transit of a second planet is left out, even one that's on top of the first's" {
  plan = Plan { ..month(each(1..=12)), period: 1.3, depth: 1.5 }
  second = clean_readings(Plan { ..plan, period: 0.77, depth: 1.2 })
  var readings = plan.observe()
  for i in 0..readings.size { readings[i].flux *= second[i].flux }
  report = report_on(readings)
  expect report.dips.is_empty() and report.wild_count == 0.0
}

test "the odd transit of a planet that's found at twice its period isn't left out" {
  // The period is 2 days, but only one odd transit's night was clear.
  var rng = random.new(1), readings = List<Reading>()
  for night in 0..14 {
    if night is 2 | 10 { continue }
    for i in 0..100 {
      flux = if night % 2 == 0 and 30 <= i < 60 { 0.98 } else { 1.0 }
      readings.push(Reading {
        time: F64(night) + F64(i) * 0.003,
        flux: flux + 0.005 * rng.normal(),
      })
    }
  }

  report = report_on(readings, Request { ..usual, min_period: 3.0 })
  expect report.rows[0].period.is_near(4.0, 0.01) and report.rows[0].transits == 4.0
  expect report.dips.is_empty()
}

test "a cloud just after a transit doesn't take the transit with it" {
  plan = Plan { ..month(1), period: 1.3, depth: 1.5 }
  transit = transits_seen(plan).first_where(times => times[times.size - 1].floor_mod(1.0) < 0.7)
    else panic("one is early in its night")
  end = transit[transit.size - 1]
  cloud = Weather {
    shape: :sudden,
    middle: end + 0.04,
    half_length: 0.04,
    change: each(-0.045, -0.3),
  }

  report = report_on(cloud.over(plan.observe()))
  expect report.dips.size == 1 and report.dips[0].0.is_near(end, 0.02)
}
