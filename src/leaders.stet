// Finds the peaks that the report depends on, without finding the best box at every period.
//
// A report lists only a few candidates, so a box below some floor can't matter, and most periods
// can be shown to have none above it. The floor begins as a guess and rises as peaks are found. A
// bad guess costs time, but never changes the answer.
import ./boxes { rounding_margin }
import ./candidates { Peak, are_close, binning_share, convincing_score, min_period_ratio }
import ./series { Series }
import ./spectrum { Spectrum }
import ./trials { Count, Grid }

// No period is close to both of two that are this ratio apart.
const rival_ratio = 1.001 * min_period_ratio * min_period_ratio

// Only a peak that scores this much can tell whether a convincing dip is lone.
const telling_score = 0.999 * binning_share * convincing_score

// The floor is raised after the hunches, and when these many 32nds of the other periods are done.
const round_ends = [1, 8, 20, 32]

pub type Wanted =
  | list(Count)            // this many candidates
  | planet_or_list(Count)  // the same, or just the first if it's convincing
  | planet                 // the first, and only if it's convincing

fn Wanted.count(self) -> Count {
  match self {
    :list(count) | :planet_or_list(count) => count
    :planet => 1
  }
}

// Returns enough peaks that `candidates.lone_dip` gives what it would from all of them, and that
// `candidates.find` does if there's no lone dip. They're in order of period.
pub fn peaks(series: Series, grid: Grid, wanted: Wanted) -> List<Peak> {
  var spectrum = Spectrum.of(series, grid)
  found = search(edit spectrum, grid, wanted)
  if wanted is :list(_) or not found.any(is_convincing) { return found }

  // The search stopped at the peaks that are near the best, which is usually enough.
  if candidates.lone_dip(series, grid, found) is not none { return found }
  if candidates.find(series, grid, found, 1).any(top => top.is_convincing()) { return found }
  search(edit spectrum, grid, :list(wanted.count()))
}

fn is_convincing(peak: Peak) -> Bool { peak.score >= convincing_score }

fn search(edit spectrum: Spectrum, grid: Grid, wanted: Wanted) -> List<Peak> {
  var progress = Progress { grid, wanted, count: min(wanted.count(), room_in(grid)) }
  var hunches = copy spectrum.hunches
  var others = List.filled_by(grid.count, i => i)
  for hunch in reverse hunches.sorted() { others.remove(hunch) }
  for score in guesses(spectrum, grid, wanted) {
    guess = spectrum.series.power_at(score)
    progress.floor = guess
    progress.measure(edit spectrum, hunches)
    progress.sweep(edit spectrum, others)

    // Every peak above the floor is known, so these are the report's first candidates.
    listed = progress.spaced(spectrum.series, min_period_ratio).map(peak => grid.period(peak.index))
    if progress.floor > guess or listed.size == progress.count { break }
    measured = Set.of(progress.found.map(peak => peak.index))
    others.append(hunches.take())
    others.retain(index => {
      period = grid.period(index)
      not measured.has(index) and not listed.any(other => are_close(other, period))
    })
  }

  progress.found.sorted_by(peak => peak.index)
}

// Returns at least as many candidates as the range of periods has room for.
fn room_in(grid: Grid) -> Count {
  steps = (grid.max_period / grid.min_period).ln() / min_period_ratio.ln()
  1 + ((steps + 0.001).to_int() else panic("both periods are positive and finite"))
}

// Returns the scores to begin from, in turn. The first is one that noise usually gives enough of.
fn guesses(spectrum: Spectrum, grid: Grid, wanted: Wanted) -> List<F64> {
  if wanted is :planet { return [telling_score] }
  if not spectrum.has_shortcuts() { return [0.0] }
  trials_each = 1.0 + 5.0 * F64(grid.count) / F64(wanted.count())
  first = min((2.0 * trials_each.ln()).sqrt(), telling_score)
  [first, 0.85 * first, 0.0]
}

// The peaks so far that are at least as high as the floor, best first.
type Progress {
  grid: Grid,
  wanted: Wanted,
  count: Count,
  floor: F32 = 0.0,
  found: List<Peak> = [],
  tried: ProofOnly<List<Int>> = proof_only([]),
}

// `indexes` are mostly in order of period.
fn Progress.sweep(edit self, edit spectrum: Spectrum, indexes: [Int]) {
  // Every period is tried, whichever end each round begins from.
  claim every index in indexes { @tried.has(index) }

  var rest = indexes, done = 0
  for round, end in round_ends {
    invariant rest.size == indexes.size - done and (round < round_ends.size or rest.is_empty())
    invariant every index in indexes { @tried.has(index) or rest.has(index) }

    count = (indexes.size * end).ceil_div(32) - done

    // A planet with few transits shows best at long periods. Without one, those come last, since
    // it's there that a slightly higher floor saves the most.
    is_long = done == 0 or @found.any(is_convincing)
    @measure(edit spectrum, if is_long { rest[rest.size - count..] } else { rest[..count] })
    rest = if is_long { rest[..rest.size - count] } else { rest[count..] }
    done += count
  }
}

fn Progress.measure(edit self, edit spectrum: Spectrum, indexes: [Int]) {
  claim @tried == old @tried + indexes
  claim last Spectrum.peaks(_, asked, bar) returned more
    and asked == indexes
    and identical(bar, old @floor)
    and every peak in old @found + more {
      if peak.dip.power >= @floor { has_box(@found, peak) }
    }

  // The floor is only raised as far as a peak that's kept.
  claim if @floor > old @floor and @floor > 0.0 {
    any peak in @found { peak.dip.power >= @floor }
  }

  @tried = proof_only(@tried + indexes)
  more = spectrum.peaks(indexes, @floor)
  @found.append(more)
  @found.sort_by(peak => (-peak.dip.power, peak.index))
  sure = @sure_floor(spectrum.series)
  floor = max(@floor, sure)
  @found.retain(peak => peak.dip.power >= floor)
  @floor = floor
}

// Returns a power below which no peak is wanted, whatever else is found.
fn Progress.sure_floor(edit self, series: Series) -> F32 {
  claim have_same_boxes(@found, old @found)
    and @tried == old @tried
    and identical(@floor, old @floor)
  claim if result > 0.0 { not @found.is_empty() and result <= @found[0].dip.power }

  best = @found.first() else return 0.0
  near_best = rounding_margin * F32(binning_share * binning_share) * best.dip.power
  if @wanted is not :list(_) and is_convincing(best) { return near_best }

  // A better peak can displace only one of these, and is then listed in its place.
  rivals = @spaced(series, rival_ratio)
  last = rivals.get(@count - 1) else return 0.0
  min(last.dip.power, near_best)
}

// Returns the first peaks that repeat, apart from any within `ratio` of an earlier one.
fn Progress.spaced(edit self, series: Series, ratio: F64) -> List<Peak> {
  claim have_same_boxes(@found, old @found)
    and @tried == old @tried
    and identical(@floor, old @floor)

  var chosen = List<Peak>(), periods = List<F64>()
  for edit peak in @found {
    if chosen.size == @count { break }
    if peak.repeats == false { continue }
    period = @grid.period(peak.index)
    if periods.any(other => are_close(other, period, ratio)) { continue }
    if peak.repeats is none and not peak.check(series, @grid.trial(peak.index)) { continue }
    chosen.push(peak)
    periods.push(period)
  }

  chosen
}

// Looking at whether a peak repeats changes nothing else about it.
spec fn is_same_box(a: Peak, b: Peak) -> Bool { a.index == b.index and identical(a.dip, b.dip) }

spec fn has_box(found: [Peak], peak: Peak) -> Bool {
  any other in found { is_same_box(other, peak) }
}

spec fn have_same_boxes(a: [Peak], b: [Peak]) -> Bool {
  a.size == b.size and every i in 0..a.size { is_same_box(a[i], b[i]) }
}
