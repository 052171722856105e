// Searches logs whose brightnesses are coarsely rounded.
import random
import ./sample { Plan, Reading }
import ./months { Weather, month, night_of }
import ./reports { report_on }

// Rounds the fluxes, or their magnitudes, in steps from a tenth of the noise to three times it.
fn rounded(plan: Plan, readings: [Reading]) -> List<Reading> {
  var rng = random.stream(plan.seed, 7)
  step = plan.noise / 100.0 * 3.0 * (1.0 / 30.0).pow(rng.float().powi(2))
  (unit, is_magnitude) = (1.0 + rng.float(), rng.chance(0.5))
  readings.map(reading => Reading {
    ..reading,
    flux: if is_magnitude {
      (((unit * reading.flux).ln() / step).round() * step).exp()
    } else {
      (reading.flux / step + unit).round() * step
    },
  })
}

test "rounding makes no planet, cloud or flare, whether the star drifts or not" {
  set_time_limit(120s)
  plan = Plan { ..month(each(0..15)), depth: 0.0, drift: each(0.0, 1.0) }
  report = report_on(rounded(plan, plan.observe()))
  expect not report.has_planet()
  expect report.dips.is_empty() and report.wild_count == 0.0
}

test "rounding doesn't hide a planet or a cloud" {
  set_time_limit(120s)
  plan = Plan { ..month(each(0..10)), period: 1.3, drift: each(0.0, 1.0) }
  readings = plan.observe()
  middle = readings[1500].time
  cloud = Weather { shape: :sudden, middle, half_length: 0.03, change: -0.05 }
  report = report_on(rounded(plan, cloud.over(readings)))
  expect report.has_planet() and report.rows[0].period.is_near(1.3, 0.005)

  // The report's times have four decimals.
  expect report.dips.size == 1 and report.dips[0].0 - 1e-4 < middle < report.dips[0].1 + 1e-4
}

test "rounding doesn't hide a spike" {
  set_time_limit(120s)
  plan = Plan { ..month(each(0..30)), depth: 0.0 }
  var readings = plan.observe(), rng = random.stream(plan.seed, 8)
  spikes = List.filled_by(15, i => 200 * i + rng.below(100))
  for at in spikes { readings[at].flux *= 1.0 - 0.08 * 6.0.pow(rng.float()) }
  report = report_on(rounded(plan, readings))

  // A reading whose only neighbor is a spike is as far from its neighbors as the spike is.
  stranded = readings
    .chunks_by(reading => night_of(reading.time))
    .sum(night => Int(night[1].flux < 0.95) + Int(night[night.size - 2].flux < 0.95))
  expect report.wild_count == F64(spikes.size + stranded)
  expect report.dips.is_empty() and not report.has_planet()
}
