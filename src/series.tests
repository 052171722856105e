import random
import ./rows { log_of }
import ./exhaustive
import ./generated

// The plain version looks at each reading.
fn Series.plain_transits(self, trial: Trial, dip: Dip) -> List<Transit> {
  var transits = List<Transit>()
  for i in 0..@timeline.size {
    if (exhaustive.bin_of(self, trial, i) - dip.start).floor_mod(trial.bin_count()) >= dip.width {
      continue
    }

    days = F64(@timeline.ticks[i]) / ticks_per_day
    cycle = whole.nearest(days / trial.period - middle_phase(trial, dip))
    (time, tally) = (@time_of(i), @tally(i, i + 1))
    if edit transits.last() is some(latest) and latest.cycle == cycle {
      latest.tally = latest.tally.plus(tally)
      latest.end = time
    } else {
      transits.push(Transit { cycle, tally, start: time, end: time })
    }
  }

  transits
}

// At a period that's a power of two, evenly spaced readings fall right on the edges of bins.
fn any_trial(edit rng: random.Rng) -> Trial {
  period = if rng.chance(0.5) { 2.0.powi(rng.between(-4, 4)) } else { 0.001 * 1e5.pow(rng.float()) }
  Trial { period, bin_bits: rng.between(6, 9), widths: [] }
}

test "any run of bins has what folding a reading at a time gives" (seed: Int) {
  var rng = random.new(seed)
  series = Series.of(log_of(generated.log(edit rng, 500))) else return
  trial = any_trial(edit rng)
  start = rng.below(trial.bin_count())
  var bins = List.filled(rng.between(1, 2 * trial.bin_count()), Tally(1, 1))
  series.fold(trial, start, edit bins)
  whole = exhaustive.fold(series, trial)
  expect bins == List.filled_by(bins.size, i => whole[(start + i) % whole.size])
}

test "a box's transits are what looking at each reading gives" (seed: Int) {
  var rng = random.new(seed)
  series = Series.of(log_of(generated.log(edit rng, 500))) else return
  trial = any_trial(edit rng)
  dip = Dip {
    start: rng.below(trial.bin_count()),
    width: rng.between(1, trial.bin_count() / 4),
    power: 0.0,
  }

  expect series.transits(trial, dip) == series.plain_transits(trial, dip)
}
