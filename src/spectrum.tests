import random
import ./rows { log_of }
import ./exhaustive
import ./generated { Campaign }
import ./plain
import ./sample
import ./trials { Trial }
import ./sample { Reading }

// The fold's phase 0 is at the first reading.
fn plain_score(readings: [Reading], trial: Trial, start: Int, width: Int) -> F64 {
  bin_days = trial.period / F64(trial.bin_count())

  // Times are taken from the first, or else rounding could move that one across its bin's edge.
  shifted = readings.map(reading => Reading { ..reading, time: reading.time - readings[0].time })
  window = plain.Window {
    start: F64(start) * bin_days - 1e-12,
    length: F64(width) * bin_days,
    period: trial.period,
  }

  plain.fit(shifted, window)?.score else 0.0
}

fn expect_plain_scores(readings: [Reading], grid: Grid) {
  series = Series.of(log_of(readings)) else panic("the flux varies")
  var spectrum = Spectrum.of(series, grid)
  peaks = spectrum.peaks(List.filled_by(grid.count, i => i), 0.0)
  for index in 0..grid.count {
    found = peaks.first_where(peak => peak.index == index)?.dip
    trial = grid.trial(index)
    var best = 0.0
    for width in trial.widths {
      for start in 0..trial.bin_count() {
        best = max(best, plain_score(readings, trial, start, width))
      }
    }

    dip = found else {
      expect best < 1e-5
      continue
    }

    // The score is right for its box, and no other box has a better one.
    score = series.score(dip.power)
    expect score.is_near(plain_score(readings, trial, dip.start, dip.width), 1e-5 * (1.0 + best))
    expect score.is_near(best, 1e-5 * (1.0 + best))
  }
}

fn grid_of(min_period: F64, max_period: F64, count: Int) -> Grid {
  Grid { min_period, max_period, count, min_duration: 2.0, max_duration: 3.0 }
}

test "scores agree with direct sums, for any times, units and weights" (seed: Int) {
  var rng = random.new(seed)
  period = 0.2 + 2.0 * rng.float()
  bin_days = period / F64(grid_of(period, period, 1).trial(0).bin_count())
  first_time = 3e6 * (rng.float() - 0.3)
  unit = 10.0.powi(rng.between(-20, 20))
  noise = 10.0.powi(rng.between(-6, -1))

  // Rounding may put a reading on either side of a bin's edge, so these keep 1% of a bin away.
  var readings: List<Reading> = [Reading { time: first_time, flux: unit }]
  for _ in 0..rng.between(1, 40) {
    readings.push(Reading {
      time: first_time + (F64(rng.below(20_000)) + 0.01 + 0.98 * rng.float()) * bin_days,
      flux: unit * (1.0 + noise * rng.normal()),
      weight: 0.1 + 10.0 * rng.float(),
    })
  }

  readings.sort_by(reading => reading.time)
  expect_plain_scores(readings, grid_of(period, period, 1))
}

test "scores agree with direct sums across jobs and sizes of fold" {
  readings = sample.Plan { readings: 60, nights: 10, period: 1.3, depth: 2.0 }.observe()
  expect_plain_scores(readings, grid_of(0.41, 2.93, periods_per_job + 3))
}

test "scores agree with direct sums for twenty thousand readings" {
  expect_plain_scores(sample.Plan { period: 0.37 }.observe(), grid_of(0.37, 0.37, 1))
}

test "a log whose brightness never changes has nothing to score" {
  readings = List.filled_by(each(0, 1, 7), i => Reading { time: F64(i), flux: 0.1, weight: 0.3 })
  expect Series.of(log_of(readings)) is none
}

test "the bounds lose no period's peak, in a long log of any kind and with any options" (
  seed: Int,
  campaign: Campaign,
) {
  set_time_limit(300s)
  var rng = random.new(seed)
  readings = generated.long_log(edit rng, campaign, [300, 3000, 20_000][rng.below(3)])
  series = Series.of(log_of(readings)) else return
  grid = generated.wide_grid(edit rng, readings[readings.size - 1].time - readings[0].time)
  var spectrum = Spectrum.of(series, grid)
  for index in [0, rng.below(500), rng.below(grid.count), rng.below(grid.count), grid.count - 1] {
    [peak] = spectrum.peaks([index], 0.0) else continue

    // The peak is the floor, so a bound that's at all low loses it.
    expect spectrum.peaks([index], peak.dip.power) == [peak]

    // The search skips the screen where it seldom helps, but it has to be right there too.
    if spectrum.screen is some(screen) and screen.can_narrow(grid.period(index), F32.infinity()) {
      var cycles = Cycles.new(), patches = List<Patch>()
      screen.find_patches(grid.trial(index), peak.dip.power, edit cycles, edit patches)
      expect exhaustive.is_covered(peak.dip, grid.trial(index), patches)
    }
  }
}
