import random
import ./rows { log_of }
import ./exhaustive
import ./generated
import ./sample

// Checks the screen against every box of a few periods.
fn expect_no_box_missed(series: Series, grid: Grid, edit rng: random.Rng) {
  screen = Screen.of(series, grid) else return
  var cycles = Cycles.new(), patches = List<Patch>()
  for index in [0, rng.below(grid.count), grid.count - 1] {
    trial = grid.trial(index)
    dips = exhaustive.dips(series, trial)
    best = dips.map(dip => dip.power).max() else continue
    if screen.outlook(trial.period, edit cycles) is some(outlook) { expect best < outlook.ceiling }
    if not screen.can_narrow(trial.period, F32.infinity()) { continue }
    for floor in [best, best / 3.0] {
      screen.find_patches(trial, floor, edit cycles, edit patches)
      expect dips.all(dip => dip.power < floor or exhaustive.is_covered(dip, trial, patches))
    }
  }
}

test "no box is above its period's ceiling, or above the floor and outside the patches" (
  seed: Int,
) {
  var rng = random.new(seed)
  series = Series.of(log_of(generated.log(edit rng, 1000))) else return
  expect_no_box_missed(series, Grid { ..generated.grid(edit rng, 1), count: 500 }, edit rng)
}

test "the screen misses no box at a period that's longer than the log, or has wide bins" {
  var rng = random.new(each(0..4))
  series = Series.of(log_of(generated.log(edit rng, 500))) else return
  max_period = each(100.0, 2500.0, 1e8)
  grid = Grid { min_period: 30.0, max_period, count: 500, min_duration: 1.0, max_duration: 1.3 }
  expect_no_box_missed(series, grid, edit rng)
}

test "the screen misses no box where hundreds of deep transits add up to over 16 bits" {
  plan = sample.Plan {
    readings: 20_000,
    nights: 2000,
    period: 1.9,
    depth: 30.0,
    noise: 0.1,
    drift: 0.0,
  }

  series = Series.of(log_of(plan.observe())) else panic("the flux varies")
  grid = Grid {
    min_period: 1.9,
    max_period: 3.8,
    count: 3000,
    min_duration: 0.8,
    max_duration: 3.0,
  }

  screen = Screen.of(series, grid) else panic("this grid is within the limits")
  var cycles = Cycles.new(), rng = random.new(1)
  expect screen.outlook(1.9, edit cycles)?.ceiling == F32.infinity()
  expect_no_box_missed(series, grid, edit rng)
}

test "noise is ruled out at a long period" {
  series = Series.of(
    log_of(sample.Plan { readings: 3000, nights: 30, depth: 0.0, drift: 0.0 }.observe())
  ) else panic("the flux varies")
  grid = Grid {
    min_period: 0.5,
    max_period: 15.0,
    count: 500,
    min_duration: 1.0,
    max_duration: 8.0,
  }

  screen = Screen.of(series, grid) else panic("this grid is within the limits")
  var cycles = Cycles.new(), patches = List<Patch>()
  screen.find_patches(grid.trial(499), series.power_at(6.0), edit cycles, edit patches)
  expect patches.is_empty()
}
