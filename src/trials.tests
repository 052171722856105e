const usual = Grid {
  min_period: 0.5,
  max_period: 32.0,
  count: 7,
  min_duration: 1.0,
  max_duration: 8.0,
}

test "periods go from the shortest to the longest by a constant ratio" {
  for index, period in [0.5, 1.0, 2.0, 4.0, 8.0, 16.0, 32.0] {
    expect usual.period(index).is_near(period, 1e-12)
  }

  expect Grid { ..usual, count: 1 }.period(0) == 0.5
}

test "boxes last from 1 to 8 hours, in bins of at most 15 minutes" {
  trial = usual.trial(3)
  expect trial.bin_count() == 512
  expect trial.widths
    == [5, 6, 7, 8, 9, 10, 11, 12, 14, 15, 17, 18, 20, 22, 24, 27, 29, 32, 35, 39, 43]
}

test "a single duration gives a single box" {
  expect Grid { ..usual, max_duration: 1.0 }.trial(3).widths == [5]
}

test "every trial has boxes, none repeated or over a quarter of the fold" (grid: Grid, n: Size) {
  trial = grid.trial(n % grid.count)
  expect not trial.widths.is_empty()
  expect Set.of(trial.widths).size == trial.widths.size
  expect trial.widths.all(width => 4 * width <= trial.bin_count())
}

test "with the count that's needed, a period between two trials slips by at most the shortest box" {
  span = each(70.0, 1000.0)
  grid = Grid { ..usual, count: usual.count_needed(span) }
  index = each(0, grid.count - 2)
  between = (grid.period(index) + grid.period(index + 1)) / 2.0
  slip_hours = 24.0 * span / between * (between - grid.period(index))
  expect 0.99 < slip_hours <= 1.0
}

test "any grid needs at least one period" (grid: Grid) {
  expect grid.count_needed(each(0.0, 2e8)) >= 1
}
