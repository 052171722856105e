// Finds the peaks that the report depends on, without finding the best box at every period.
//
// A report lists only a few candidates, so a box below some floor can't matter, and most periods
// can be shown to have none above it. The floor begins as a guess and rises as peaks are found. A
// bad guess costs time, but never changes the answer.
import ./boxes { rounding_margin }
import ./candidates { Peak, are_close, binning_share, convincing_score, min_period_ratio }
import ./series { Series }
import ./spectrum { Spectrum }
import ./trials { Count, Grid }

// No period is close to both of two that are this ratio apart.
const rival_ratio = 1.001 * min_period_ratio * min_period_ratio

// Only a peak that scores this much can tell whether a convincing dip is lone.
const telling_score = 0.999 * binning_share * convincing_score

// The floor is raised after each round, and each has this many times the periods of the one before.
const round_growth = 8
const first_round_size = 36

pub type Wanted =
  | list(Count)            // this many candidates
  | planet_or_list(Count)  // the same, or just the first if it's convincing
  | planet                 // the first, and only if it's convincing

fn Wanted.count(self) -> Count {
  match self {
    :list(count) | :planet_or_list(count) => count
    :planet => 1
  }
}

// Returns enough peaks that `candidates.find` and `lone_dip` give what they would from all of them.
// They're in order of period.
pub fn peaks(series: Series, grid: Grid, wanted: Wanted) -> List<Peak> {
  spectrum = Spectrum.of(series, grid)
  var found = List<Peak>(), open = search_order(spectrum.hunches, grid.count)
  for score in guesses(grid, wanted) {
    guess = series.power_at(score)
    var floor = guess, done = 0, round_size = first_round_size
    while done < open.size {
      round = open[done..].first_items(round_size)
      found.append(spectrum.peaks(round, floor))
      found.sort_by(peak => (-peak.dip.power, peak.index))
      floor = max(floor, sure_floor(found, grid, wanted))
      found.retain(peak => peak.dip.power >= floor)
      (done, round_size) = (done + round.size, round_size * round_growth)
    }

    // Every peak above the floor is known, so these are the report's first candidates.
    listed =
      spaced(found, grid, wanted.count(), min_period_ratio).map(peak => grid.period(peak.index))
    if floor > guess or listed.size == wanted.count() { break }
    measured = Set.of(found.map(peak => peak.index))
    open.retain(index => {
      period = grid.period(index)
      not measured.has(index) and not listed.any(other => are_close(other, period))
    })
  }

  found.sort_by_int(peak => peak.index)
  found
}

// After the hunches come the longest periods, which are the quickest to rule out under a low floor.
fn search_order(hunches: [Int], count: Count) -> List<Int> {
  var order = copy hunches, end = count
  order.reserve(count)
  for hunch in reverse ([-1] + hunches.sorted()) {
    for index in reverse hunch + 1..end { order.push(index) }
    end = hunch
  }

  order
}

// Returns the scores to begin from, in turn. The first is one that noise usually gives enough of.
fn guesses(grid: Grid, wanted: Wanted) -> List<F64> {
  if wanted is :planet { return [telling_score] }
  trials_each = 1.0 + 5.0 * F64(grid.count) / F64(wanted.count())
  first = min((2.0 * trials_each.ln()).sqrt(), telling_score)
  [first, 0.85 * first, 0.0]
}

// Returns a power below which no peak matters, whatever else is found. `found` are best first.
fn sure_floor(found: [Peak], grid: Grid, wanted: Wanted) -> F32 {
  // A better peak can displace only one of these, and is then listed in its place.
  rivals = spaced(found, grid, wanted.count(), rival_ratio)
  best = rivals.first() else return 0.0
  last = if wanted is not :list(_) and best.score >= convincing_score {
    best
  } else {
    rivals.get(wanted.count() - 1) else return 0.0
  }

  min(last.dip.power, rounding_margin * F32(binning_share * binning_share) * found[0].dip.power)
}

// Returns the first `count` peaks that repeat, apart from any within `ratio` of an earlier one.
fn spaced(found: [Peak], grid: Grid, count: Count, ratio: F64) -> List<Peak> {
  var chosen = List<Peak>(), periods = List<F64>()
  for peak in found {
    if chosen.size == count { break }
    if not peak.repeats { continue }
    period = grid.period(peak.index)
    if periods.any(other => are_close(other, period, ratio)) { continue }
    chosen.push(peak)
    periods.push(period)
  }

  chosen
}
