// Searches for transits that are long enough to be taken for drift.
import random
import ./glitches
import ./rows { log_of }
import ./sample { Plan, Reading }
import ./request { Request }
import ./months { Weather, month, night_of, transits_seen }
import ./reports { report_on, usual }

// The transits last for half of a night or more. Every other period is near a day, so that they
// come on night after night.
test "a strong planet's long transits are found, and neither they nor the rest are left out" {
  set_time_limit(120s)
  seed = each(0..80)
  var rng = random.stream(seed, 9)
  (period, duration) = if seed % 2 == 0 {
    (0.96 + 0.08 * rng.float(), 3.0 + 1.5 * rng.float())
  } else {
    (1.5 + 2.5 * rng.float(), 4.0 + 3.5 * rng.float())
  }

  plan = Plan { ..month(seed), period, duration, depth: 4.0 * 5.0.pow(rng.float()) }
  if transits_seen(plan).size < 4 { return }
  readings = plan.observe()

  // With the usual count, the report would ask for more periods.
  report = report_on(readings, Request { ..usual, periods: 3000 })
  expect report.has_planet()
  expect [0.5, 1.0, 2.0].any(ratio => (report.rows[0].period / period / ratio).is_near(1.0, 0.005))
  expect report.dips.is_empty()

  // Where dusk or dawn leaves just one reading of a transit, that's a spike.
  smooth = glitches.without_glitches(log_of(readings), usual.min_duration)
  expect report.wild_count == F64(readings.size - smooth.size())
}

// Draws a planet with a few long transits.
fn slow_planet(seed: Int) -> Plan {
  var rng = random.stream(seed, 9)
  (period, duration) = (2.0 + 3.0 * rng.float(), 5.0 + 2.5 * rng.float())
  Plan { ..month(seed), period, duration, depth: 1.5 * 3.0.pow(rng.float()) }
}

// The nights on each side of the longest transit are lost, so that it fills a drift window.
fn with_lone_transit(plan: Plan) -> List<Reading> {
  longest = transits_seen(plan).max_by(times => times.size) else panic("one is seen")
  plan.observe().filter(reading => (night_of(reading.time) - night_of(longest[0])).abs() != 1.0)
}

test "a planet's period is as plain with drift as without, even if a transit's night is alone" {
  set_time_limit(120s)
  plan = slow_planet(each(0..80))
  if transits_seen(plan).size < 4 { return }
  request = Request { ..usual, periods: 3000 }
  steady = with_lone_transit(Plan { ..plan, drift: 0.0 })
  flat = report_on(steady, Request { ..request, keep_drift: true })
  report = report_on(with_lone_transit(plan), request)
  expect (report.rows[0].period / flat.rows[0].period).is_near(1.0, 0.005)
}

test "a cloud that's once or twice as deep doesn't replace a transit whose night is alone" {
  set_time_limit(120s)
  plan = slow_planet(each(0..80))
  seen = transits_seen(plan)
  if seen.size < 4 { return }
  readings = with_lone_transit(plan)
  spare = readings.filter(reading => seen.all(times => (times[0] - reading.time).abs() > 0.6))
  var rng = random.stream(plan.seed, 8)
  cloud = Weather {
    shape: :sudden,
    middle: spare[rng.below(spare.size)].time,
    half_length: 0.04,
    change: -plan.depth / 100.0 * (1.0 + rng.float()),
  }

  report = report_on(cloud.over(readings), Request { ..usual, periods: 3000 })
  ratio = report.rows[0].period / plan.period
  expect [0.5, 2.0 / 3.0, 1.0, 1.5, 2.0, 3.0].any(simple => (ratio / simple).is_near(1.0, 0.005))
}
