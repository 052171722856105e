import random
import ./rows { log_of }
import ./exhaustive
import ./generated
import ./sample { Plan }
import ./sketch { Folds, Grain }
import ./trials { Grid, Trial }

// Checks the sketch and the sieve against every box of some periods, which have as many bins.
fn expect_no_box_missed(series: Series, sketch: Sketch, batch: [Trial]) {
  var folds = Folds.new(), patches = List<Patch>()
  sketch.fold(batch.map(trial => trial.period), batch[0].bin_bits, edit folds)
  for which, trial in batch {
    dips = exhaustive.dips(series, trial)
    best = dips.map(dip => dip.power).max() else continue
    for floor in [best, best / 3.0, best / 1000.0] {
      var sieve = Sieve.new(series, sketch, floor)
      if sketch.grain is :coarse {
        expect sieve.passes_any(folds.totals(which), trial.widths)
        continue
      }

      start = dips[dips.size / 2].start
      sieve.narrow(
        folds.totals(which),
        trial.widths,
        [Patch { ..trial.every_box(), start }],
        edit patches,
      )
      expect dips.all(dip => dip.power < floor or exhaustive.is_covered(dip, trial, patches))
    }
  }
}

test "no box is above the floor and outside the patches" (seed: Int, grain: Grain) {
  var rng = random.new(seed)
  series = Series.of(log_of(generated.log(edit rng, 2000))) else return
  grid = Grid { ..generated.grid(edit rng, 1), count: 100 }
  sketch = Sketch.of(series, grid, grain) else return
  some_trials = [0, 1, rng.below(100), 99].map(index => grid.trial(index))
  for batch in some_trials
      .filter(trial => sketch.can_fold(trial))
      .chunks_by(trial => trial.bin_bits) {
    expect_no_box_missed(series, sketch, batch)
  }
}

test "in a sample, only the planet's transits pass a floor that's just below them" {
  plan = Plan { readings: 5000, nights: 30, period: 1.3, drift: 0.0 }
  series = Series.of(log_of(plan.observe())) else panic("the flux varies")
  grid = Grid {
    min_period: 1.3,
    max_period: 1.33,
    count: 100,
    min_duration: 1.0,
    max_duration: 8.0,
  }

  sketch = Sketch.of(series, grid, :fine) else panic("this grid is within the limits")
  (planet, other) = (grid.trial(0), grid.trial(99))
  expect_no_box_missed(series, sketch, [planet, other])

  best = exhaustive.dips(series, planet).map(dip => dip.power).max() else panic("there's a dip")
  var folds = Folds.new(), sieve = Sieve.new(series, sketch, best), patches = List<Patch>()
  sketch.fold([planet.period, other.period], planet.bin_bits, edit folds)
  sieve.narrow(folds.totals(0), planet.widths, [planet.every_box()], edit patches)
  expect 1 <= patches.sum(patch => patch.count) <= 8
  sieve.narrow(folds.totals(1), other.widths, [other.every_box()], edit patches)
  expect patches.is_empty()
}
