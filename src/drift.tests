import ./sample { Plan }

test "a swing of 3% across gaps is cut to a small part of a planet's depth" {
  plan = Plan { readings: 3000, depth: 0.0, noise: 0.0, drift: 3.0, seed: each(1..=3) }
  readings = flattened(plan.observe(), 3.0, _ => false)
  expect readings.sum(reading => (reading.flux - 1.0).abs()) / 3000.0 < 0.0005
}

test "transits keep their depth, even where each is a single reading" {
  (per_day, per_transit) = each((1, 1), (48, 5))
  is_dim = List.filled_by(20 * per_day, i => i % (5 * per_day) < per_transit)
  readings = List.filled_by(is_dim.size, i => Reading {
    time: F64(i) / F64(per_day),
    flux: if is_dim[i] { 150.0 } else { 200.0 },
  })

  expect flattened(readings, 3.0, _ => false).map(reading => reading.flux)
    == is_dim.map(dim => if dim { 0.75 } else { 1.0 })
}

test "times and weights are kept, and fluxes stay positive" (rows: List<(i8, i8)>) {
  readings = rows.sorted()
    .map(((time, size)) => Reading { time: F64(time), flux: 10.0.powi(size % 31), weight: 2.0 })

  flat = flattened(readings, 3.0, _ => false)
  expect flat.map(reading => reading.time) == readings.map(reading => reading.time)
  expect flat.all(
    reading => reading.weight == 2.0 and reading.flux > 0.0 and reading.flux.is_finite()
  )
}

test "a known transit doesn't pull the median down, even if it's most of the readings" {
  readings =
    List.filled_by(40, i => Reading { time: F64(i) / 200.0, flux: if i < 30 { 3.0 } else { 4.0 } })
  expect flattened(readings, 3.0, time => time < 0.149).map(reading => reading.flux)
    == List.filled_by(40, i => if i < 30 { 0.75 } else { 1.0 })
}

test "a steady slope is removed right to the ends of the log" {
  readings = List.filled_by(500, i => Reading { time: F64(i) / 50.0, flux: 1.0 + F64(i) / 5000.0 })
  expect flattened(readings, 3.0, _ => false).all(reading => reading.flux.is_near(1.0, 1e-12))
}
