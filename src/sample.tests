import ./rows

test "the log has as many readings as were asked for, in order" (readings: u8, nights: u8) {
  times = Plan { readings, nights: Int(nights) + 1 }.observe().map(reading => reading.time)
  expect times.size == readings
  expect times.is_sorted()
}

test "days and cloudy nights leave gaps" {
  times = Plan { readings: 2000 }.observe().map(reading => reading.time - first_night)
  expect times.all(time => time - time.floor() < 10.0 / 24.0)
  expect 70 <= Set.of(times.map(time => time.to_int())).size <= 100
}

test "the star is dim during each transit, and only then" {
  plan = Plan { readings: 2000, period: 2.3, duration: 3.0, depth: 25.0, noise: 0.0, drift: 0.0 }
  middles = List.filled_by(60, n => plan.first_transit() + F64(n - 1) * 2.3)
  readings = plan.observe()
  for reading in readings {
    is_in_transit = middles.any(middle => (reading.time - middle).abs() < 1.5 / 24.0)
    expect reading.flux == if is_in_transit { 0.75 } else { 1.0 }
  }

  expect readings.count(reading => reading.flux < 1.0) > 50
}

test "the noise is as large as was asked for" {
  readings = Plan { readings: 4000, depth: 0.0, noise: 2.0, drift: 0.0 }.observe()
  variance = readings.sum(reading => (reading.flux - 1.0).powi(2)) / 4000.0
  expect variance.sqrt().is_near(0.02, 0.001)
}

test "any plan gives a log that can be read" (plan: Plan, readings: u8) {
  log = plan.preamble() + Plan { ..plan, readings }.observe().map(line).join("")
  expect rows.parse(log, :flux).size() == readings
}
