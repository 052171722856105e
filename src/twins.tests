import ./rows { log_of }
import ./sample { Reading }

// Ten nights of 50 readings, whose flux wobbles by 0.1%. Each dip is its first reading, its
// number of readings and its depth.
fn log_with(dips: [(Int, Int, F64)]) -> List<Reading> {
  var readings = List.filled_by(500, i => Reading {
    time: F64(i / 50) + F64(i % 50) / 200.0,
    flux: 1.0 + 0.001 * F64(i % 3 - 1),
  })

  for (first, count, depth) in dips {
    for edit reading in readings[first..first + count] { reading.flux *= 1.0 - depth }
  }

  readings
}

fn lone_times(dips: [(Int, Int, F64)]) -> (F64, F64)? {
  found = next_to_leave_out(log_of(log_with(dips)), 3.0, :observed)
  expect found.size <= 1
  found.first().map(event => (event.start, event.end))
}

test "a dip is lone unless another is at least 60% as deep, even one that dawn cuts short" {
  (first, count) = each((310, 20), (347, 3))
  expect lone_times([(110, 21, 0.02), (first, count, 0.011)]) == (2.05, 2.15)
  expect lone_times([(110, 21, 0.02), (first, count, 0.013)]) is none
}

test "a dip isn't like a much shorter one, or one in the same night" {
  expect lone_times([(110, 21, 0.02), (each(145, 310), 5, 0.02)]) == (2.05, 2.15)
}

test "a quiet log has no event, and nor has one that's too short to tell" {
  expect lone_times([]) is none
  expect next_to_leave_out(log_of(log_with([(5, 5, 0.02)])[..each(0, 1, 34)]), none, :observed)
    .is_empty()
}
