import random
import ./rows { log_of, readings_of }
import ./generated
import ./sample { Plan, Reading }

fn flat_readings(
  readings: [Reading],
  window: Days,
  is_in_transit: fn(F64) -> Bool,
) -> List<Reading> {
  trusted = columns.spans_where(readings.size, i => not is_in_transit(readings[i].time))
  readings_of(flattened(log_of(readings), window, trusted))
}

// The plain version takes a reading at a time, and finds each window afresh.
fn plain_flattened(
  take readings: List<Reading>,
  window: Days,
  is_in_transit: fn(F64) -> Bool,
) -> List<Reading> {
  step = rounding.step_of(readings.map(reading => reading.flux))
  for _ in 0..2 {
    seasons = plain_seasons(readings.filter(reading => not is_in_transit(reading.time)), window)
    if seasons.is_empty() { break }
    var knots = List<Knot>()
    for i, season in seasons {
      inner = plain_knots(season, window, step)
      has_slope = inner[inner.size - 1].time - inner[0].time >= window / 2.0
      (is_first, is_last) = (i == 0, i == seasons.size - 1)
      start = if is_first { readings[0].time } else { season[0].time }
      end = if is_last { readings[readings.size - 1].time } else { season[season.size - 1].time }
      if has_slope or is_first { knots.push(extrapolate(inner, start, window)) }
      knots.extend(inner)
      if has_slope or is_last { knots.push(extrapolate(inner.reversed(), end, window)) }
    }

    var at = 0
    for edit reading in readings {
      while at + 1 < knots.size and knots[at + 1].time <= reading.time { at += 1 }
      reading.flux /= if knots.get(at + 1) is some(next) {
        (faint, bright) = if knots[at].flux < next.flux {
          (knots[at], next)
        } else {
          (next, knots[at])
        }

        faint.flux
          + (bright.flux - faint.flux) * (reading.time - faint.time) / (bright.time - faint.time)
      } else {
        knots[at].flux
      }
    }
  }

  readings
}

fn plain_seasons(readings: [Reading], window: Days) -> List<List<Reading>> {
  var seasons = List<List<Reading>>()
  for i, reading in readings {
    last = readings[max(i - 1, 0)].time
    gap = reading.time - last
    is_new = gap > max_gap_windows * window
      and gap > max_gap_days
      and max(
        readings[..i].count(other => last - other.time < gap),
        readings[i..].count(other => other.time - reading.time < gap),
      ) > 2 * min_neighbors
    if i == 0 or is_new { seasons.push([]) }
    seasons[seasons.size - 1].push(reading)
  }

  seasons
}

fn plain_knots(readings: [Reading], window: Days, step: Step) -> List<Knot> {
  var medians = List<Median>(), due = -F64.infinity()
  for i, middle in readings {
    if middle.time < due { continue }
    due = middle.time + window / knots_per_window
    from = readings.partition_point(reading => reading.time < middle.time - window / 2.0)
    to = readings.partition_point(reading => reading.time <= middle.time + window / 2.0)
    near = readings[
      min(from, max(i - min_neighbors, 0))..max(to, min(i + min_neighbors + 1, readings.size))
    ]
    medians.push(plain_median(log_of(near), step))
  }

  medians
    .filter(median => not medians.any(rival => {
      (rival.knot.time - median.knot.time).abs() <= rival_windows * window
        and rival.weight > max_rival_weight_ratio * median.weight
    }))
    .map(median => median.knot)
    .sorted_by(knot => knot.time)
}

fn plain_median(near: Log, step: Step) -> Median {
  votes = Votes.of(near.weights.value)
  knot = Knot {
    time: votes.time_of_median(near.times.value),
    flux: rounding.middle(near.fluxes.value, votes, step),
  }

  Median { knot, weight: votes.mean_weight }
}

test "the fluxes are the plain version's, to the last bit" (seed: Int) {
  var rng = random.new(seed)
  readings = generated.log(edit rng, 600)
  window = 0.001 * 1e5.pow(rng.float())
  transit_days = [0.0, 0.1, 2.0][rng.below(3)]
  expect flat_readings(readings, window, time => time.floor_mod(1.1) < transit_days)
    == plain_flattened(readings, window, time => time.floor_mod(1.1) < transit_days)
}

test "a swing of 3% across gaps is cut to a small part of a planet's depth" {
  plan = Plan { readings: 3000, depth: 0.0, noise: 0.0, drift: 3.0, seed: each(1..=3) }
  readings = flat_readings(plan.observe(), 3.0, _ => false)
  expect readings.sum(reading => (reading.flux - 1.0).abs()) / 3000.0 < 0.0005
}

test "transits keep their depth, even where each is a single reading" {
  (per_day, per_transit) = each((1, 1), (48, 5))
  is_dim = List.filled_by(20 * per_day, i => i % (5 * per_day) < per_transit)
  readings = List.filled_by(is_dim.size, i => Reading {
    time: F64(i) / F64(per_day),
    flux: if is_dim[i] { 150.0 } else { 200.0 },
  })

  expect flat_readings(readings, 3.0, _ => false).map(reading => reading.flux)
    == is_dim.map(dim => if dim { 0.75 } else { 1.0 })
}

test "times and weights are kept, and fluxes stay positive" (rows: List<(i8, i8)>) {
  readings = rows.sorted()
    .map(((time, size)) => Reading { time: F64(time), flux: 10.0.powi(size % 31), weight: 2.0 })

  flat = flat_readings(readings, 3.0, _ => false)
  expect flat.map(reading => reading.time) == readings.map(reading => reading.time)
  expect flat.all(
    reading => reading.weight == 2.0 and reading.flux > 0.0 and reading.flux.is_finite()
  )
}

test "a known transit doesn't pull the median down, even if it's most of the readings" {
  readings =
    List.filled_by(40, i => Reading { time: F64(i) / 200.0, flux: if i < 30 { 3.0 } else { 4.0 } })
  expect flat_readings(readings, 3.0, time => time < 0.149).map(reading => reading.flux)
    == List.filled_by(40, i => if i < 30 { 0.75 } else { 1.0 })
}

test "a steady slope is removed right to the ends of the log" {
  readings = List.filled_by(500, i => Reading { time: F64(i) / 50.0, flux: 1.0 + F64(i) / 5000.0 })
  expect flat_readings(readings, 3.0, _ => false).all(reading => reading.flux.is_near(1.0, 1e-12))
}

test "each season's slope is removed, whatever the star did in the gaps between them" (seed: Int) {
  var rng = random.new(seed), readings = List<Reading>(), start = 0.0
  for _ in 0..rng.between(2, 4) {
    (level, slope) = (0.5 + rng.float(), 0.02 * (rng.float() - 0.5))
    count = rng.between(100, 300)
    for i in 0..count {
      days = F64(i) / 16.0
      readings.push(Reading { time: start + days, flux: level * (1.0 + slope * days) })
    }

    start += F64(count) / 16.0 + 7.0 * 100.0.pow(rng.float())
  }

  expect flat_readings(readings, 3.0, _ => false).all(reading => reading.flux.is_near(1.0, 1e-9))
}

test "each night is flat to within its own noise, however hazy the others are" (seed: Int) {
  var rng = random.new(seed), readings = List<Reading>()
  (haze, slope) = (2.0 * 50.0.pow(rng.float()), 0.002 * (rng.float() - 0.5))
  for night in 0..15 {
    noise = if night % 7 == 0 or rng.chance(0.4) { 0.001 } else { 0.001 * haze }
    for i in 0..100 {
      time = F64(night) + 0.003 * F64(i)
      flux = (1.0 + slope * time) * (1.0 + noise * rng.normal())
      readings.push(Reading { time, flux, weight: noise.powi(-2) })
    }
  }

  // A night's mean has a tenth of a reading's noise, so this is six times that.
  for night in flat_readings(readings, 3.0, _ => false).chunks(100) {
    mean = night.sum(reading => reading.flux) / 100.0
    expect mean.is_near(1.0, 0.6 / night[0].weight.sqrt())
  }
}
