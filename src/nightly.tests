import random
import ./logs { Reading }
import ./rows { log_of, readings_of }

// The plain version follows the owner's words, in magnitudes.
fn plain_corrected(nights: [List<Reading>]) -> List<Reading> {
  distances = nights.map(plain_distances)
  variances = List.filled_by(nights.size, k => {
    terms = List.filled_by(nights[k].size, i => nights[k][i].weight * distances[k][i].powi(2))
    terms.sum() / F64(terms.size)
  })

  ranked = variances.sorted()
  median = (ranked[(ranked.size - 1) / 2] + ranked[ranked.size / 2]) / 2.0
  var readings = List<Reading>()
  for k, night in nights {
    for i, reading in night {
      flux = 10.0.pow(-0.4 * distances[k][i])
      weight = reading.weight / max(variances[k], median / 4.0)
      readings.push(Reading { ..reading, flux, weight })
    }
  }

  readings
}

fn magnitude(reading: Reading) -> F64 { -2.5 * reading.flux.log10() }

fn plain_distances(night: [Reading]) -> List<F64> {
  level =
    night.sum(reading => reading.weight * magnitude(reading)) / night.sum(reading => reading.weight)
  night.map(reading => magnitude(reading) - level)
}

// Each night has its own size, level and noise.
fn draw_nights(edit rng: random.Rng) -> List<List<Reading>> {
  List.filled_by(rng.between(1, 8), day => {
    (level, noise) = (1000.0.pow(rng.float()), 0.001 * 100.0.pow(rng.float()))
    List.filled_by(rng.between(10, 30), i => Reading {
      time: F64(day) + 0.01 * F64(i),
      flux: level * (noise * rng.normal()).exp(),
      weight: 100.0.pow(rng.float()),
    })
  })
}

fn corrected_readings(readings: [Reading]) -> List<Reading> {
  log = log_of(readings)
  readings_of(corrected(log, Calendar.of(log)))
}

test "fluxes and weights are corrected as the plain version corrects them" (seed: Int) {
  var rng = random.new(seed)
  nights = draw_nights(edit rng)
  (found, expected) = (corrected_readings(nights.join([])), plain_corrected(nights))
  expect found.size == expected.size
  unit = found[0].weight / expected[0].weight
  for i, reading in found {
    expect reading.time == expected[i].time and reading.flux.is_near(expected[i].flux, 1e-11)
    expect (reading.weight / expected[i].weight / unit).is_near(1.0, 1e-9)
  }
}

test "if the median night has no noise, the weights stay" {
  readings = List.filled_by(30, i => Reading {
    time: F64(i / 10) + 0.01 * F64(i % 10),
    flux: if i == 5 { 0.6 } else { 0.7 + F64(i / 10) },
    weight: 1.1 + F64(i % 7),
  })

  found = corrected_readings(readings)
  expect found.map(reading => reading.weight) == readings.map(reading => reading.weight)
  expect found[10..].all(reading => reading.flux == 1.0)
}
