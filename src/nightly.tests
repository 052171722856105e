import random
import ./rows { log_of, readings_of }
import ./sample { Reading }

// The plain version follows the owner's words, in magnitudes.
fn plain_corrected(nights: [List<Reading>], airmass_at: fn(F64) -> F64) -> List<Reading> {
  distances = nights.map(night => plain_distances(night, airmass_at))
  variances = List.filled_by(nights.size, k => {
    terms = List.filled_by(nights[k].size, i => nights[k][i].weight * distances[k][i].powi(2))
    terms.sum() / F64(terms.size)
  })

  ranked = variances.sorted()
  median = (ranked[(ranked.size - 1) / 2] + ranked[ranked.size / 2]) / 2.0
  var readings = List<Reading>()
  for k, night in nights {
    for i, reading in night {
      flux = 10.0.pow(-0.4 * distances[k][i])
      weight = reading.weight / max(variances[k], median / 4.0)
      readings.push(Reading { ..reading, flux, weight })
    }
  }

  readings
}

fn magnitude(reading: Reading) -> F64 { -2.5 * reading.flux.log10() }

fn mean(night: [Reading], term: fn(Reading) -> F64) -> F64 {
  night.sum(reading => reading.weight * term(reading)) / night.sum(reading => reading.weight)
}

fn plain_distances(night: [Reading], airmass_at: fn(F64) -> F64) -> List<F64> {
  (x, y) = (mean(night, reading => airmass_at(reading.time)), mean(night, magnitude))
  xx = mean(night, reading => airmass_at(reading.time).powi(2))
  xy = mean(night, reading => airmass_at(reading.time) * magnitude(reading))
  is_constant = night.all(reading => airmass_at(reading.time) == airmass_at(night[0].time))
  slope = if is_constant { 0.0 } else { (xy - x * y) / (xx - x * x) }
  night.map(reading => magnitude(reading) - y - slope * (airmass_at(reading.time) - x))
}

// The third night's airmasses are all equal.
fn airmass_of(time: F64) -> F64 {
  if 2.0 <= time < 3.0 { 1.1 } else { 1.0 + 50.0 * (time.floor_mod(1.0) - 0.12).powi(2) }
}

fn with_airmass(readings: [Reading]) -> Log {
  Log {
    ..log_of(readings),
    airmasses: Frozen.of(readings.map(reading => airmass_of(reading.time))),
  }
}

// Each night has its own size, level and noise.
fn draw_nights(edit rng: random.Rng) -> List<List<Reading>> {
  List.filled_by(rng.between(1, 8), day => {
    (level, noise) = (1000.0.pow(rng.float()), 0.001 * 100.0.pow(rng.float()))
    List.filled_by(rng.between(10, 30), i => Reading {
      time: F64(day) + 0.01 * F64(i),
      flux: level * (noise * rng.normal()).exp(),
      weight: 100.0.pow(rng.float()),
    })
  })
}

// `transits` has the positions of the readings that a planet's box covers.
fn corrected_readings(
  readings: [Reading],
  transits: [Span] = [],
  has_airmass: Bool = false,
) -> List<Reading> {
  log = if has_airmass { with_airmass(readings) } else { log_of(readings) }
  readings_of(corrected(log, Calendar.of(log), columns.spans_outside(log.size(), transits)))
}

test "fluxes and weights are corrected as the plain version corrects them" (
  seed: Int,
  has_airmass: Bool,
) {
  var rng = random.new(seed)
  nights = draw_nights(edit rng)
  found = corrected_readings(nights.join([]), [], has_airmass)
  expected = plain_corrected(nights, time => if has_airmass { airmass_of(time) } else { 1.0 })
  expect found.size == expected.size
  unit = found[0].weight / expected[0].weight
  for i, reading in found {
    expect reading.time == expected[i].time and reading.flux.is_near(expected[i].flux, 1e-11)
    expect (reading.weight / expected[i].weight / unit).is_near(1.0, 1e-9)
  }
}

test "if the median night has no noise, the weights stay" {
  readings = List.filled_by(30, i => Reading {
    time: F64(i / 10) + 0.01 * F64(i % 10),
    flux: if i == 5 { 0.6 } else { 0.7 + F64(i / 10) },
    weight: 1.1 + F64(i % 7),
  })

  found = corrected_readings(readings)
  expect found.map(reading => reading.weight) == readings.map(reading => reading.weight)
  expect found[10..].all(reading => reading.flux == 1.0)
}

// Five nights of 40 readings, at different levels. Each is 0.1% above or below its level in turn.
fn with_transits(transits: [Span]) -> List<Reading> {
  List.filled_by(200, i => {
    light = if transits.any(transit => transit.from <= i < transit.to) { 0.9 } else { 1.0 }
    error = if i % 2 == 0 { 0.001 } else { -0.001 }
    Reading { time: F64(i / 40) + 0.005 * F64(i % 40), flux: F64(1 + i / 40) * light * error.exp() }
  })
}

fn expect_whole_depth(found: [Reading], transits: [Span], tolerance: F64) {
  for i, reading in with_transits(transits) {
    expect found[i].flux.is_near(reading.flux / F64(1 + i / 40), tolerance)
    expect found[i].weight.is_near(1.0, 1e-6)
  }
}

test "transits keep their depth and their nights' weight, however much of a night they take" {
  transits = [Span { from: 10, to: 20 }, Span { from: 80, to: 80 + 2 * each(1..=20) }]
  expect_whole_depth(corrected_readings(with_transits(transits), transits), transits, 1e-9)
}

test "transits keep their depth and their nights' weight in a box that's wider than they are" {
  transits = [Span { from: 10, to: 20 }, Span { from: 80, to: 84 }]
  boxes = [Span { from: 4, to: 26 }, Span { from: 80, to: 94 }]
  expect_whole_depth(corrected_readings(with_transits(transits), boxes), transits, 1e-9)
}

test "one stray reading doesn't set the depth of a night that's otherwise all transit" {
  transits = [Span { from: 10, to: 20 }, Span { from: 80, to: 119 }]
  var readings = with_transits(transits)
  readings[119].flux *= 1.02
  found = corrected_readings(readings, transits)
  expect found[80..119].all(reading => reading.flux.is_near(0.9, 0.005))
}

test "a slope that the rest of the night can't show doesn't set a transit's depth" {
  // The fourth night has just ten readings outside its transits, all at about the same airmass.
  transits = [Span { from: 20, to: 30 }, Span { from: 120, to: 140 }, Span { from: 150, to: 160 }]
  var readings = with_transits(transits)
  for edit reading in readings[140..150] { reading.flux *= airmass_of(reading.time).pow(0.1) }
  found = corrected_readings(readings, transits, has_airmass: true)
  expect found[120..140].all(reading => reading.flux.is_near(0.9, 0.003))
}

test "the ends of a transit that its box misses don't make its night noisy" {
  transits = [Span { from: 10, to: 20 }, Span { from: 90, to: 104 }]
  boxes = [Span { from: 11, to: 20 }, Span { from: 92, to: 101 }]
  expect_whole_depth(corrected_readings(with_transits(transits), boxes), transits, 1e-9)
}

test "a box that covers most of a night with no transit doesn't give it one" {
  transits: List<Span> = [Span { from: 10, to: 20 }, Span { from: 50, to: 60 }]
  boxes = transits + [Span { from: 120, to: 150 }]
  found = corrected_readings(with_transits(transits), boxes, has_airmass: each(false, true))
  expect found[120..160].all(reading => reading.flux.is_near(1.0, 0.002) and reading.weight > 0.9)
}
