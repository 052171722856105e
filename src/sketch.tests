import random
import ./rows { log_of }
import ./exhaustive
import ./generated { Campaign }
import ./sample { Reading }

// Whichever cell of each run a fold picks, its sums fit in 16 bits.
fn expect_within_budget(sketch: Sketch) {
  var weight = 0, swing = 0
  for run in sketch.runs {
    cells = sketch.cells[run.first_cell..run.last_cell + 1]
    weight += cells.map(cell => Int(ranges.most_weight(cell))).max() else panic("a run has cells")
    most = cells.map(cell => Int(ranges.most_dimming(cell))).max() else panic("a run has cells")
    least = cells.map(cell => Int(ranges.least_dimming(cell))).min() else panic("a run has cells")
    swing += most - least
  }

  expect weight <= i16.max_value() and swing <= i16.max_value()
}

// At every start, the fold allows at least the box's dimming, and at most its weights.
fn expect_boxes_bounded(series: Series, sketch: Sketch, trial: Trial, width: Int) {
  var folds = Folds.new(), inside = Tally.empty()
  sketch.fold([trial.period], trial.bin_bits, edit folds)
  (edges, bins) = (folds.totals(0), exhaustive.fold(series, trial))
  for bin in bins[..width] { inside = inside.plus(bin) }
  for start, first in edges {
    end = (start + width) % bins.size
    (last, lap) = (edges[end], if end < start { sketch.total } else { 0 })
    dimming = ranges.most_dimming(last) +% ranges.most_dimming(lap) -% ranges.least_dimming(first)
    least = ranges.least_weight(last) +% ranges.least_weight(lap) -% ranges.most_weight(first)
    most = ranges.most_weight(last) +% ranges.most_weight(lap) -% ranges.least_weight(first)
    outside = ranges.least_weight(sketch.total) -% most
    expect F64(dimming) * sketch.units.dimming >= F64(inside.dimming()) - 0.001
    expect F64(least) * sketch.units.weight <= F64(inside.weight()) + 0.001
    expect F64(outside) * sketch.units.weight <= F64(series.total_weight - inside.weight()) + 0.001
    inside = inside.minus(bins[start]).plus(bins[end])
  }
}

fn expect_sound(series: Series, sketch: Sketch, trial: Trial) {
  expect_within_budget(sketch)
  if sketch.grain is :coarse or not sketch.can_fold(trial) { return }
  for width in [trial.widths[0], trial.widths[trial.widths.size - 1]] {
    expect_boxes_bounded(series, sketch, trial, width)
  }
}

test "a sketch's sums fit in 16 bits, and err in each box's favor" (
  seed: Int,
  campaign: Campaign,
  grain: Grain,
) {
  set_time_limit(120s)
  var rng = random.new(seed)
  series = Series.of(log_of(generated.long_log(edit rng, campaign, [1000, 8000][rng.below(2)])))
    else return
  grid = generated.wide_grid(edit rng, 30.0)
  sketch = Sketch.of(series, grid, grain) else return
  expect_sound(series, sketch, grid.trial(rng.below(grid.count)))
}

test "a sketch of the most runs is sound, even when one box has all of the dim ones" {
  // Every fourth night is dim, and so is the same part of each four-day fold.
  readings = List.filled_by(8 * max_runs, i => Reading {
    time: F64(i / 8) + F64(i % 8) * 0.002,
    flux: if i / 8 % 4 == 0 { 0.5 } else { 1.0 },
  })

  series = Series.of(log_of(readings)) else panic("the flux varies")
  grid = Grid {
    min_period: 4.0,
    max_period: 5.0,
    count: 100,
    min_duration: 1.0,
    max_duration: 24.0,
  }

  sketch = Sketch.of(series, grid, each(Grain.all)) else panic("this log is within the limits")
  expect sketch.runs.size == max_runs
  expect_sound(series, sketch, grid.trial(each(0, 99)))
}
