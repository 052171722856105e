// Searches logs whose uncertainties differ from night to night, or are wrong.
import random
import ./sample { Plan, Reading }
import ./request { Request }
import ./months { clean_readings, month, night_of }
import ./reports { report_on, usual }

// Returns the mean of these frames, with their standard error as its uncertainty.
fn mean_of(frames: [Reading]) -> Reading {
  size = F64(frames.size)
  flux = frames.sum(frame => frame.flux) / size
  variance = frames.sum(frame => (frame.flux - flux).powi(2)) / (size - 1.0) / size
  Reading { time: frames[0].time, flux, weight: flux * flux / variance }
}

test "noise is no planet, however few frames each uncertainty is measured from" {
  set_time_limit(120s)
  (seed, count) = (each(0..10), each(3, 5, 8))
  var readings = List<Reading>()
  nights = Plan { ..month(seed), depth: 0.0 }.observe().chunks_by(frame => night_of(frame.time))
  for night in nights {
    for i in 0..night.size / count { readings.push(mean_of(night[i * count..(i + 1) * count])) }
  }

  expect not report_on(readings, Request { ..usual, nightly: seed % 2 == 0 }).has_planet()
}

test "one uncertainty that's too small, by any amount, neither makes a planet nor hides one" {
  set_time_limit(120s)
  seed = each(0..24)
  plan = Plan { ..month(seed), readings: 1000, period: 1.3, depth: F64(seed % 2) * 1.5 }
  var rng = random.stream(seed, 8), readings = plan.observe()
  request = Request { ..usual, nightly: seed % 4 < 2 }
  right = report_on(readings, request)
  readings[rng.below(readings.size)].weight = 1e8.pow(rng.float())
  report = report_on(readings, request)
  expect report.has_planet() == right.has_planet() and report.dips == right.dips
  if right.has_planet() {
    expect report.rows[0].period.is_near(right.rows[0].period, 0.005)
  }
}

// From a tenth to nine tenths of the nights are up to ten times as noisy, and their weights say so.
test "a reading is wild by its own uncertainty, however noisy the other nights are" {
  set_time_limit(120s)
  plan = Plan { ..month(each(0..30)), depth: 0.0 }
  var rng = random.stream(plan.seed, 8), readings = List<Reading>()
  (hazy_share, haze) = (0.1 + 0.8 * rng.float(), 3.0 + 7.0 * rng.float())
  nights = clean_readings(plan).chunks_by(reading => night_of(reading.time))
  for night in nights {
    noise = if rng.chance(hazy_share) { 0.002 * haze } else { 0.002 }
    for i, reading in night {
      error = if i == 50 { -15.0 } else { rng.normal() }
      readings.push(Reading { ..reading, flux: 1.0 + noise * error, weight: noise.powi(-2) })
    }
  }

  report = report_on(readings, Request { ..usual, keep_drift: each(true, false) })
  expect report.wild_count == F64(nights.size)
  expect report.dips.is_empty() and not report.has_planet()
}

// From a tenth to nine tenths of the nights are from 2 to 30 times as noisy as the plan's, and
// their weights say so. In every other log, the clear nights have a third as many readings.
fn with_haze(plan: Plan) -> List<Reading> {
  var rng = random.stream(plan.seed, 8), readings = List<Reading>()
  (hazy_share, haze) = (0.1 + 0.8 * rng.float(), 2.0 * 15.0.pow(rng.float()))
  spacing = if plan.seed % 2 == 0 { 1 } else { 3 }
  nights = Plan { ..plan, noise: 0.0 }.observe().chunks_by(reading => night_of(reading.time))
  for night in nights {
    is_hazy = rng.chance(hazy_share)
    noise = plan.noise / 100.0 * if is_hazy { haze } else { 1.0 }
    for i, reading in night {
      if not is_hazy and i % spacing != 0 { continue }
      flux = reading.flux * (1.0 + noise * rng.normal())
      readings.push(Reading { ..reading, flux, weight: noise.powi(-2) })
    }
  }

  readings
}

test "hazy nights make no planet, cloud or flare, whether the star drifts or not" {
  set_time_limit(120s)
  plan = Plan {
    ..month(each(0..30)),
    readings: 6000,
    depth: 0.0,
    noise: 0.2,
    drift: each(0.0, 1.0),
  }

  report = report_on(with_haze(plan))
  expect not report.has_planet()
  expect report.dips.is_empty() and report.wild_count == 0.0
}

test "hazy nights don't hide a planet" {
  set_time_limit(120s)
  plan = Plan { ..month(each(0..20)), readings: 6000, period: 0.83, depth: 2.0, noise: 0.2 }
  report = report_on(with_haze(plan), Request { ..usual, periods: 3000 })
  expect report.has_planet()
  multiple = report.rows[0].period / plan.period
  expect (multiple / multiple.round()).is_near(1.0, 0.005)
  expect report.dips.is_empty()
}
