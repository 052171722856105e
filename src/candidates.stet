// Picks the best candidates from every period's best box, and describes them in real units.
import ./boxes { Dip }
import ./series { Score, Series }
import ./spectrum
import ./tallies { Tally }
import ./trials { Days, Grid, Trial }

// Periods that are closer than this ratio are the same candidate.
const min_period_ratio = 1.01

pub data Candidate {
  period: Days,
  score: Score,
  depth: F64,  // a fraction of the star's light
  hours: F64,
  mid_transit: F64,
  transit_count: Size,  // how many transits have readings in them
}

// The best box at the grid's period `index`.
data Peak { index: Int, dip: Dip, score: Score }

pub fn find(series: Series, grid: Grid, limit: Size) -> List<Candidate> {
  var found = List<Candidate>()
  for peak in peaks_best_first(series, grid) {
    if found.size == limit { break }
    period = grid.period(peak.index)
    if found.any(better => are_close(better.period, period)) { continue }
    found.push(describe(series, grid.trial(peak.index), peak))
  }

  found
}

fn peaks_best_first(series: Series, grid: Grid) -> List<Peak> {
  var peaks = List<Peak>()
  for index, best in spectrum.best_dips(series, grid) {
    if best is some(dip) {
      peaks.push(Peak { index, dip, score: series.score(dip.power) })
    }
  }

  peaks.sort_with((a, b) => a.score > b.score)
  peaks
}

fn are_close(a: Days, b: Days) -> Bool { a < b * min_period_ratio and b < a * min_period_ratio }

fn describe(series: Series, trial: Trial, peak: Peak) -> Candidate {
  transits = series.transits(trial, peak.dip)
  var inside = Tally.empty()
  for transit in transits { inside = inside.plus(transit.tally) }

  Candidate {
    period: trial.period,
    score: peak.score,
    depth: series.depth(inside),
    hours: 24.0 * trial.period * F64(peak.dip.width) / F64(trial.bin_count()),
    // An error in the period moves the middle transit least.
    mid_transit: series.mid_transit(trial, peak.dip, transits[transits.size / 2]),
    transit_count: transits.size,
  }
}
