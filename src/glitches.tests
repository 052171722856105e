import ./sample { Plan }

test "a spike or a dropout goes, even at an end of the log, and nothing else does" {
  var readings = Plan { readings: 500, nights: 5 }.observe()
  at = each(0, 40, 499)
  readings[at].flux *= each(1e-9, 0.9, 1.1, 1e9)
  expect without_glitches(readings, 1.0) == readings[..at] + readings[at + 1..]
}

// The flux alternates by 0.1%, and `dim` readings from the tenth on are 20% fainter.
fn log_with_dip(minutes_apart: F64, dim: Int) -> List<Reading> {
  List.filled_by(30, i => Reading {
    time: F64(i) * minutes_apart / 1440.0,
    flux: (if 10 <= i < 10 + dim { 0.8 } else { 1.0 }) + 0.001 * F64(i % 2),
  })
}

test "a deep transit is kept, even if the log is so sparse that it's one reading" {
  readings = each(log_with_dip(5.0, 12), log_with_dip(25.0, 2), log_with_dip(45.0, 1))
  expect without_glitches(readings, 1.0) == readings
}

test "an empty or coarsely rounded log is left alone" {
  readings = List.filled_by(each(0, 1, 30), i => Reading {
    time: F64(i) / 1440.0,
    flux: if i % 7 == 3 { 0.99 } else { 1.0 },
  })

  expect without_glitches(readings, 1.0) == readings
}
