// Searches logs whose uncertainties are wrong.
import random
import ./logs { Reading }
import ./sample { Plan }
import ./search { Request }
import ./months { month, night_of }
import ./reports { report_on, usual }

// Returns the mean of these frames, with their standard error as its uncertainty.
fn mean_of(frames: [Reading]) -> Reading {
  size = F64(frames.size)
  flux = frames.sum(frame => frame.flux) / size
  variance = frames.sum(frame => (frame.flux - flux).powi(2)) / (size - 1.0) / size
  Reading { time: frames[0].time, flux, weight: flux * flux / variance }
}

test "noise is no planet, however few frames each uncertainty is measured from" {
  set_time_limit(120s)
  (seed, count) = (each(0..10), each(3, 5, 8))
  var readings = List<Reading>()
  nights = Plan { ..month(seed), depth: 0.0 }.observe().chunks_by(frame => night_of(frame.time))
  for night in nights {
    for i in 0..night.size / count { readings.push(mean_of(night[i * count..(i + 1) * count])) }
  }

  expect not report_on(readings, Request { ..usual, is_nightly: seed % 2 == 0 }).has_planet()
}

test "one uncertainty that's too small, by any amount, neither makes a planet nor hides one" {
  set_time_limit(120s)
  seed = each(0..24)
  plan = Plan { ..month(seed), readings: 1000, period: 1.3, depth: F64(seed % 2) * 1.5 }
  var rng = random.stream(seed, 8), readings = plan.observe()
  request = Request { ..usual, is_nightly: seed % 4 < 2 }
  right = report_on(readings, request)
  readings[rng.below(readings.size)].weight = 1e8.pow(rng.float())
  report = report_on(readings, request)
  expect report.has_planet() == right.has_planet() and report.dips == right.dips
  if right.has_planet() {
    expect report.rows[0].period.is_near(right.rows[0].period, 0.005)
  }
}
