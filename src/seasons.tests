// Searches seasons whose nights differ as real ones do, with --nightly and with --airmass.
import math { tau }
import random
import ./columns { Log }
import ./rows { log_of }
import ./sample { Plan, Reading }
import ./request { Request }
import ./months { Weather, clean_readings, draw_weather, month, night_of, transits_seen }
import ./reports { Report, report_of, usual }

const nightly = Request { ..usual, periods: 3000, nightly: true }

type Option = level | airmass

// The star is highest a little after the middle of a sample's night.
fn airmass_at(time: F64) -> F64 {
  1.0 / (0.15 + 0.8 * (tau * (time.floor_mod(1.0) - 0.7)).cos())
}

fn Option.log(self, readings: [Reading]) -> Log {
  if self is :level { return log_of(readings) }
  Log {
    ..log_of(readings),
    airmasses: Frozen.of(readings.map(reading => airmass_at(reading.time))),
  }
}

fn Option.report(self, readings: [Reading]) -> Report { report_of(@log(readings), nightly) }

// Each night has its own zero point and its own dimming toward the horizon. One in five is two to
// five times as noisy as the plan's, and nothing in the log says so.
fn Option.observe(self, plan: Plan) -> List<Reading> {
  var rng = random.stream(plan.seed, 5), readings = List<Reading>()
  nights = Plan { ..plan, noise: 0.0 }.observe().chunks_by(reading => night_of(reading.time))
  for night in nights {
    (zero, slope) = (0.03 * rng.normal(), 0.05 + 0.25 * rng.float())
    noise = plan.noise / 100.0 * if rng.chance(0.2) { 2.0 + 3.0 * rng.float() } else { 1.0 }
    for reading in night {
      dimming = if self is :airmass { slope * airmass_at(reading.time) } else { 0.0 }
      flux = reading.flux * (zero - dimming + noise * rng.normal()).exp()
      readings.push(Reading { ..reading, flux })
    }
  }

  readings
}

fn Report.leaves_out_nothing(self) -> Bool { @dips.is_empty() and @wild_count == 0.0 }

test "a season with no planet has none, and its noisy nights lose no readings" {
  set_time_limit(120s)
  option = each(Option.all)
  report = option.report(option.observe(Plan { ..month(each(0..20)), depth: 0.0 }))
  expect not report.has_planet() and report.leaves_out_nothing()
}

test "spikes are counted, and the candidates are just as they are without them" {
  set_time_limit(120s)
  (option, seed) = (each(Option.all), each(0..10))
  var readings = option.observe(Plan { ..month(seed), period: 1.3, depth: 2.0 })
  var rng = random.stream(seed, 8), rest = copy readings
  for night in reverse 0..8 {
    at = readings.partition_point(reading => reading.time < readings[350 * night].time.floor())
      + rng.between(5, 50)
    readings[at].flux *= if rng.chance(0.5) { 1.6 } else { 0.6 }
    _ = rest.remove(at)
  }

  without = option.report(rest)
  expect option.report(readings) == Report { ..without, wild_count: without.wild_count + 8.0 }
}

test "bright readings are counted as wild in a log that's too sparse to show spikes" {
  option = each(Option.all)
  var readings = option.observe(Plan { ..month(1), readings: 240, depth: 0.0 })
  for at in [30, 100, 170] { readings[at].flux *= 1.5 }
  report = report_of(option.log(readings), Request { ..nightly, min_duration: 0.5 })
  expect report.wild_count == 3.0 and report.dips.is_empty()
}

test "a sudden cloud or flare is reported, and plays no part in the candidates" {
  set_time_limit(120s)
  (option, seed, change) = (each(Option.all), each(0..8), each(-0.5, -0.15, 0.15))
  plan = Plan { ..month(seed), period: 1.3, depth: if seed % 2 == 0 { 0.0 } else { 2.0 } }
  readings = option.observe(plan)
  seen = transits_seen(plan)
  spare = readings.filter(reading => seen.all(times => (times[0] - reading.time).abs() > 0.5))
  middle = spare[random.stream(seed, 8).below(spare.size)].time
  event = Weather { shape: :sudden, middle, half_length: 0.03, change }
  hit = readings.filter(reading => event.change_at(reading.time) != 0.0)

  report = option.report(event.over(readings))
  expect report.rows == option.report(readings.filter(reading => not hit.has(reading))).rows
  if change > 0.0 {
    expect report.dips.is_empty() and report.wild_count == F64(hit.size)
  } else {
    expect report.wild_count == 0.0 and report.dips.size == 1
    expect report.dips[0].0.is_near(hit[0].time, 1e-4)
    expect report.dips[0].1.is_near(hit[hit.size - 1].time, 1e-4)
  }
}

test "no cloud or flare of any shape, strength or length passes for a planet" {
  set_time_limit(120s)
  (option, seed) = (each(Option.all), each(0..60))
  readings = option.observe(Plan { ..month(seed), depth: 0.0 })
  event = draw_weather(seed, readings, if seed % 3 == 0 { 1.0 } else { -1.0 })
  report = option.report(event.over(readings))
  expect not report.has_planet()
  expect report.dips.all(((start, _)) => night_of(start) == night_of(event.middle))
}

test "no cloud or flare hides a planet that's seen in several transits" {
  set_time_limit(120s)
  (option, seed) = (each(Option.all), each(200..250))
  plan = Plan { ..month(seed), period: 0.7 + 2.0 * random.stream(seed, 9).float(), depth: 2.0 }
  readings = option.observe(plan)
  event = draw_weather(seed, readings, if seed % 3 == 0 { 1.0 } else { -1.0 })
  clear = transits_seen(plan).filter(times => night_of(times[0]) != night_of(event.middle))
  if clear.size < 5 { return }
  report = option.report(event.over(readings))
  expect report.has_planet()
  expect (report.rows[0].period / option.report(readings).rows[0].period).is_near(1.0, 0.005)
  expect report.dips.all(((start, _)) => night_of(start) == night_of(event.middle))
}

fn is_near_multiple(found: F64, period: F64) -> Bool {
  [1.0 / 3.0, 0.5, 1.0, 2.0, 3.0].any(ratio => (found / period / ratio).is_near(1.0, 0.005))
}

test "a strong planet comes first with its depth, and loses no transit, even one of half a night" {
  set_time_limit(120s)
  (option, seed) = (each(Option.all), each(0..40))
  var rng = random.stream(seed, 9)
  (period, duration) = (0.6 + 1.4 * rng.float(), 2.0 + 2.0 * rng.float())
  plan = Plan { ..month(seed), period, duration, depth: 2.0 * 8.0.pow(rng.float()) }
  if transits_seen(plan).size < 6 { return }
  report = option.report(option.observe(plan))
  expect report.has_planet() and is_near_multiple(report.rows[0].period, period)
  expect (report.rows[0].depth / plan.depth).is_near(1.0, 0.15)

  // Where dusk or dawn leaves just one reading of a transit, or of the rest, that's a spike.
  stranded = clean_readings(plan)
    .chunks_by(reading => (reading.flux, night_of(reading.time)))
    .count(run => run.size == 1)
  expect report.dips.is_empty() and report.wild_count <= F64(stranded)
}

// In these seasons, the search around the top candidate alone doesn't find the planet.
test "three deep transits are enough for a second search around the rough correction's planet" {
  plan = Plan { ..month(each(43, 71, 121, 140, 143)), period: 3.1, duration: 3.5, depth: 12.0 }
  expect transits_seen(plan).size == 3
  report = Option.airmass.report(Option.airmass.observe(plan))
  expect report.has_planet() and is_near_multiple(report.rows[0].period, plan.period)
}

// There's a reading about every 15 minutes. No night is noisy, since a transit on one can be too
// faint to be the other's partner.
test "a deep planet is found with its depth in a sparse log, even if it's seen just twice" {
  set_time_limit(120s)
  (option, seed) = (each(Option.all), each(0..30))
  var rng = random.stream(seed, 9)
  (period, depth) = (2.0 + 3.0 * rng.float(), 5.0 * 4.0.pow(rng.float()))
  plan = Plan { ..month(seed), period, depth }
  if transits_seen(plan).count(times => times[times.size - 1] - times[0] > 0.07) < 2 { return }
  report = option.report(Plan { ..plan, readings: 550 }.observe())
  expect report.has_planet() and report.dips.is_empty()
  expect (report.rows[0].depth / depth).is_near(1.0, 0.2)
}

test "a night that's nearly all transit loses no readings, and leaves the depth as it is" {
  (option, outside_count) = (each(Option.all), each(0, 2, 3, 8))
  is_in_transit_at_dusk = each(true, false)
  var rng = random.new(outside_count), readings = List<Reading>()
  for night in 0..14 {
    // Every second night has a transit of 40 readings, and little else was seen on the fifth.
    (from, to) = match (night, is_in_transit_at_dusk) {
      (4, true) => (30, 70 + outside_count)
      (4, false) => (30 - outside_count, 70)
      else => (0, 100)
    }

    for i in from..to {
      light = if night % 2 == 0 and 30 <= i < 70 { 0.97 } else { 1.0 }
      flux = (1.0 + 0.1 * F64(night % 3)) * light * (1.0 + 0.002 * rng.normal())
      readings.push(Reading { time: F64(night) + 0.55 + 0.003 * F64(i), flux })
    }
  }

  request = Request { ..nightly, min_period: 1.0, max_period: 4.0, periods: 2001 }
  report = report_of(option.log(readings), request)
  expect report.rows[0].period.is_near(2.0, 0.002) and report.rows[0].transits == 7.0
  expect report.rows[0].depth.is_near(3.0, 0.1) and report.leaves_out_nothing()
}

test "coarse rounding makes no planet, cloud or flare" {
  set_time_limit(120s)
  (option, seed) = (each(Option.all), each(0..20))
  plan = Plan { ..month(seed), depth: 0.0 }

  // A star that's measured against others hardly dims toward the horizon.
  var rng = random.stream(seed, 7)
  (zero, noise) = (rng.float(), 0.33 * 3.0.pow(rng.float()))
  slope = if option is :airmass { 2.0 * rng.float().powi(3) } else { 0.0 }
  readings = clean_readings(plan)
  levels = readings.map(reading => zero - slope * airmass_at(reading.time))
  steps = levels.map(level => (level + noise * rng.normal()).round())
  report = option.report(List.filled_by(readings.size, i => Reading {
    ..readings[i],
    flux: (0.01 * steps[i]).exp(),
  }))

  expect not report.has_planet() and report.dips.is_empty()

  // As it is without the options, a reading that's about three steps too bright can be wild.
  expect report.wild_count
    <= F64(List.filled_by(steps.size, i => steps[i] - levels[i]).count(error => error > 2.5))
}

test "a night's zero point changes nothing, and with --airmass nor does its slope" {
  set_time_limit(120s)
  (option, seed) = (each(Option.all), each(0..18))
  plan = Plan { ..month(seed), period: 1.3, depth: [0.0, 1.0, 4.0][seed % 3] }
  var rng = random.stream(seed, 6), readings = option.observe(plan)
  event = draw_weather(seed, readings, if seed % 4 == 0 { 1.0 } else { -1.0 })
  readings = event.over(readings)
  readings[rng.below(readings.size)].flux *= 1.5
  if seed >= 12 {
    for edit reading in readings { reading.flux = reading.flux.ln().round_to(2).exp() }
  }

  before = option.report(readings)
  for time in [event.middle, readings[rng.below(readings.size)].time] {
    (zero, slope) = (3.0 * rng.normal(), if option is :airmass { rng.normal() } else { 0.0 })
    for edit reading in readings {
      if night_of(reading.time) != night_of(time) { continue }
      reading.flux *= (zero + slope * airmass_at(reading.time)).exp()
    }

    expect option.report(readings) == before
  }
}

test "a log with no noise has just its planet, and a flat one has nothing" {
  option = each(Option.all)
  plan = Plan { ..month(1), period: 1.3, depth: each(0.0, 2.0), noise: 0.0, drift: 0.0 }
  report = option.report(option.observe(plan))
  expect report.dips.is_empty() and report.wild_count == 0.0
  if plan.depth == 0.0 {
    expect report.rows.is_empty()
  } else {
    expect report.rows[0].period.is_near(1.3, 0.002) and report.rows[0].depth.is_near(2.0, 0.05)
  }
}

test "a log with no gaps is one night, whose drift is removed as usual" {
  (depth, seed) = (each(0.0, 0.01), each(0..3))
  var rng = random.new(seed)
  readings = List.filled_by(3000, i => {
    time = F64(i) / 100.0
    light = 1.0 - if time.floor_mod(2.3) < 0.1 { depth } else { 0.0 }
    Reading { time, flux: light * (1.0 + 0.02 * (time / 6.0).sin() + 0.003 * rng.normal()) }
  })

  report = Option.level.report(readings)
  expect report.leaves_out_nothing() and report.has_planet() == (depth > 0.0)
  if depth > 0.0 { expect report.rows[0].period.is_near(2.3, 0.005) }
}
