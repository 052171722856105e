import random
import sorted
import ./rows { log_of, readings_of }
import ./generated
import ./sample { Plan, Reading }

fn smoothed(readings: [Reading]) -> List<Reading> {
  readings_of(without_glitches(log_of(readings), 1.0))
}

// The plain version takes a reading at a time.
fn plain_smoothed(readings: [Reading]) -> List<Reading> {
  steps = List.filled_by(readings.size + 1, i => plain_step(readings, i))
  unit = rounding.step_of(readings.map(reading => reading.flux)).ln()
  known = steps.filter_map(step => step)
  usual = if unit == 0.0 or known.is_empty() {
    (sorted.quantiles(known.map(step => step.size.abs() / step.error), [0.5]) else [0.0])[0]
  } else {
    total = known.sum(step => min(step.size.abs(), max_usual_steps * unit) / step.error)
    median_per_mean * total / F64(known.size)
  }

  var kept = List<Reading>()
  for i, reading in readings {
    is_wild = match (steps[i], steps[i + 1]) {
      (some(a), some(b)) =>
        a.is_jump(usual, unit) and b.is_jump(usual, unit) and a.size * b.size < 0.0
      (some(only), none) | (none, some(only)) => only.is_jump(usual, unit)
      (none, none) => false
    }

    if usual == 0.0 or not is_wild { kept.push(reading) }
  }

  kept
}

data Change { size: F64, error: F64 }

fn Change.is_jump(self, usual: F64, unit: F64) -> Bool {
  @size.abs() / @error > min_jump * usual and @size.abs() > min_jump_steps * unit
}

fn plain_step(readings: [Reading], i: Int) -> Change? {
  before = try readings.get(i - 1)
  after = try readings.get(i)
  if after.time - before.time > 0.5 / 24.0 { return none }
  Change {
    size: (after.flux / before.flux).ln(),
    error: (1.0 / before.weight + 1.0 / after.weight).sqrt(),
  }
}

test "the same readings go as in the plain version" (seed: Int) {
  var rng = random.new(seed)
  readings = generated.log(edit rng, 500)
  expect smoothed(readings) == plain_smoothed(readings)
}

test "a spike or a dropout goes, even at an end of the log, and nothing else does" {
  var readings = Plan { readings: 500, nights: 5 }.observe()
  at = each(0, 40, 499)
  readings[at].flux *= each(1e-9, 0.9, 1.1, 1e9)
  expect smoothed(readings) == readings[..at] + readings[at + 1..]
}

// The flux alternates by 0.1%, and `dim` readings from the tenth on are 20% fainter.
fn log_with_dip(minutes_apart: F64, dim: Int) -> List<Reading> {
  List.filled_by(30, i => Reading {
    time: F64(i) * minutes_apart / 1440.0,
    flux: (if 10 <= i < 10 + dim { 0.8 } else { 1.0 }) + 0.001 * F64(i % 2),
  })
}

test "a deep transit is kept, even if the log is so sparse that it's one reading" {
  readings = each(log_with_dip(5.0, 12), log_with_dip(25.0, 2), log_with_dip(45.0, 1))
  expect smoothed(readings) == readings
}

test "an empty or coarsely rounded log is left alone" {
  readings = List.filled_by(each(0, 1, 30), i => Reading {
    time: F64(i) / 1440.0,
    flux: if i % 7 == 3 { 0.99 } else { 1.0 },
  })

  expect smoothed(readings) == readings
}
