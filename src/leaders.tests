import random
import ./rows { log_of }
import ./exhaustive
import ./generated
import ./sample { Plan }
import ./timeline { ticks_per_day }

fn expect_plain_candidates(series: Series, grid: Grid, count: Count) {
  expect_candidates_of(exhaustive.peaks(series, grid), series, grid, count)
}

fn expect_candidates_of(every_peak: [Peak], series: Series, grid: Grid, count: Count) {
  lone_dip = candidates.lone_dip(series, grid, every_peak)
  list = candidates.find(series, grid, every_peak, count)
  planet = list.first_where(top => top.is_convincing())
  kinds: List<Wanted> = [:list(count), :planet_or_list(count), :planet]
  for wanted in kinds {
    few = peaks(series, grid, wanted)
    expect candidates.lone_dip(series, grid, few) == lone_dip
    if lone_dip is not none and wanted is not :list(_) { continue }
    found = candidates.find(series, grid, few, wanted.count())
    expect found.first_where(top => top.is_convincing()) == planet
    if wanted is :list(_) or (wanted is :planet_or_list(_) and planet is none) {
      expect found == list
    }
  }
}

test "the candidates and the lone dip are those of a search of every box" (seed: Int) {
  set_time_limit(120s)
  var rng = random.new(seed)
  series = Series.of(log_of(generated.log(edit rng, 600))) else return
  expect_plain_candidates(series, generated.grid(edit rng, 300), [1, 2, 5, 40][rng.below(4)])
}

test "a sample's candidates are those of every box, with a plain or faint planet, or none" {
  set_time_limit(120s)
  plan = Plan { readings: 3000, nights: 20, period: 1.7, depth: each(0.0, 0.2, 2.0), drift: 0.0 }
  series = Series.of(log_of(plan.observe())) else panic("the flux varies")
  grid = Grid {
    min_period: 0.5,
    max_period: 10.0,
    count: 600,
    min_duration: 1.0,
    max_duration: 8.0,
  }

  expect_plain_candidates(series, grid, 5)
}

// A floor right at a peak leaves the bounds no room to be low.
fn expect_bounds_change_nothing(series: Series, grid: Grid) {
  every_peak = exhaustive.unbounded_peaks(series, grid)
  expect_candidates_of(every_peak, series, grid, 5)

  ranked = every_peak.sorted_by(peak => -peak.dip.power)
  indexes = List.filled_by(grid.count, i => i)
  var bounded = Spectrum.of(series, grid)
  expect bounded.has_shortcuts()
  for rank in [0, 30, 300] {
    floor = ranked[rank].dip.power
    expect bounded.peaks(indexes, floor).sorted_by(peak => peak.index)
      == every_peak.filter(peak => peak.dip.power >= floor)
  }
}

fn usual_grid(series: Series, count: Count) -> Grid {
  max_period = F64(series.timeline.last()) / ticks_per_day / 2.0
  Grid { min_period: 0.5, max_period, count, min_duration: 1.0, max_duration: 8.0 }
}

test "the bounds change no candidate of 20,000 readings at 10,000 periods" {
  set_time_limit(300s)
  plan = Plan { depth: each(0.0, 0.12, 1.0), drift: 0.0 }
  series = Series.of(log_of(plan.observe())) else panic("the flux varies")
  expect_bounds_change_nothing(series, usual_grid(series, 10_000))
}

test "the bounds change no candidate of a log that spans years" {
  set_time_limit(300s)
  (period, depth) = each((3.7, 0.0), (41.3, 0.5))
  plan = Plan { nights: 1100, period, depth, drift: 0.0 }
  series = Series.of(log_of(plan.observe())) else panic("the flux varies")
  expect_bounds_change_nothing(series, usual_grid(series, 2000))
}
