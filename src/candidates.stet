// Picks the best candidates from every period's best box, and describes them in real units.
import ./boxes { Dip }
import ./columns { Log, Span }
import ./events { Event, are_alike, like_share, sure_score }
import ./series { Score, Series, Transit }
import ./tallies { Tally }
import ./trials { Count, Days, Grid, Trial }

// Periods that are closer than this ratio are the same candidate.
pub const min_period_ratio = 1.01

// With any one of its transits left out, a candidate has to keep this share of its score. Two equal
// transits each keep 0.71, and one cloudy hour in a sea of noise keeps almost nothing.
const min_repeat_share = 1.0 / 3.0

// A box that fits as well as the best may get only this share of its score, by how the bins fall.
pub const binning_share = 0.95

// One deep dip ties at thousands of periods, and a box that has a second dip is among the best.
const runners_up = 200

// What a candidate has to score without its strongest transit, to be more than a cloud that's
// paired with the best that noise offers.
const min_second_score = 4.5

// What a candidate has to score without its two strongest transits, for the rest not to be noise.
const min_third_score = 4.0

pub data Candidate {
  period: Days,
  score: Score,
  depth: F64,  // a fraction of the star's light
  hours: F64,
  mid_transit: F64,
  transits: List<Transit>,  // those that have readings in them
  echo_of: Int?,            // the index of a better candidate whose dips these mostly are
}

pub inline fn Candidate.is_in_transit(self, time: F64) -> Bool {
  remainder(time - @mid_transit + @hours / 48.0, @period) < @hours / 24.0
}

// This is `is_in_transit`, except that it can't miss a reading on the very edge of the box.
pub fn Candidate.covers(self, time: F64) -> Bool {
  if @is_in_transit(time) { return true }
  next = @transits.partition_point(transit => transit.end < time and not transit.spans(time))
  @transits.get(next) is some(transit) and transit.spans(time)
}

// This allows half of the duration on each side, since a trial period is never quite the true one.
pub inline fn Candidate.is_near_transit(self, time: F64) -> Bool {
  remainder(time - @mid_transit + @hours / 24.0, @period) < @hours / 12.0
}

// How far a transit is taken to reach. That depends on the harm that a stray dim reading can do.
pub type Reach =
  // The box by its times, which is quickest. A reading that rounding puts outside it hardly moves a
  // running median.
  | box
  // That and every reading that was folded into it. Just one would pull a night's fit, and make the
  // night count as noisy.
  | box_and_edges
  // Half of the duration more on each side. The ends of transits that the box misses would pass for
  // clouds.
  | box_and_margins

// Returns the readings that are outside its transits.
pub fn Candidate.between_transits(self, log: Log, reach: Reach) -> List<Span> {
  match reach {
    :box => columns.spans_where(log.size(), i => not @is_in_transit(log.times[i]))
    :box_and_edges => columns.spans_where(log.size(), i => not @covers(log.times[i]))
    :box_and_margins => columns.spans_where(log.size(), i => not @is_near_transit(log.times[i]))
  }
}

// Gives what `floor_mod` does, in a third of the time unless `days` is a hair from a multiple.
inline fn remainder(days: F64, period: Days) -> F64 {
  rest = (-(days / period).floor()).mul_add(period, days)
  if 0.0 < rest < period { rest } else { days.floor_mod(period) }
}

// Returns the transits that each have over a third of the missing light, deepest first.
pub fn Candidate.mainstays(self) -> List<Transit> {
  missing = total(@transits).dimming()
  @transits
    .filter(transit => 3 * Int(transit.tally.dimming()) > missing)
    .sorted_by(transit => -mean_dimming(transit.tally))
}

pub fn Candidate.depth_of(self, transit: Transit) -> F64 {
  @depth * mean_dimming(transit.tally) / mean_dimming(total(@transits))
}

// Returns it with just the transits that aren't these clouds, and their depth, if any are left.
pub fn Candidate.without(self, clouds: [Event]) -> Candidate? {
  transits = @transits.filter(transit => not clouds.any(cloud => cloud.spans(transit.middle())))
  if transits.is_empty() { return none }
  depth = @depth * mean_dimming(total(transits)) / mean_dimming(total(@transits))
  Candidate { ..self, transits, depth }
}

fn mean_dimming(tally: Tally) -> F64 { F64(tally.dimming()) / F64(tally.weight()) }

pub fn Candidate.is_seen_twice(self) -> Bool { @score_without_strongest(1) >= min_second_score }

// Any two dips fit some period, so it takes a third to show a schedule.
pub fn Candidate.is_seen_thrice(self) -> Bool {
  @score_without_strongest(1) >= best_noise_score and @score_without_strongest(2) >= min_third_score
}

// Says whether its transits, apart from the two strongest, are noise or are far shallower.
pub fn Candidate.rests_on_two(self) -> Bool {
  if not @is_seen_thrice() { return true }
  ranked = @strongest_first()
  mean_dimming(total(ranked[2..])) < like_share * mean_dimming(total(ranked[..2]))
}

pub fn Candidate.strongest_first(self) -> List<Transit> {
  @transits.sorted_by(transit => -transit.tally.dimming())
}

fn Candidate.score_without_strongest(self, count: Size) -> F64 {
  @score * strength(total(@strongest_first()[count..])) / strength(total(@transits))
}

// This is NaN for no readings.
fn strength(tally: Tally) -> F64 { F64(tally.dimming()) / F64(tally.weight()).sqrt() }

// Says whether over a quarter of its missing light is in transits that `other` doesn't have.
pub fn Candidate.adds_to(self, other: Candidate) -> Bool {
  added = @transits.filter(transit => not other.is_near_transit(transit.middle()))
  4 * Int(total(added).dimming()) > total(@transits).dimming()
}

// Pure noise reaches about this somewhere in a search of the usual size.
const best_noise_score = 5.5

pub const convincing_score = 7.0

pub fn Candidate.is_convincing(self) -> Bool { @score >= convincing_score }

// The best box at the grid's period `index`. `repeats` is none until somebody has looked.
pub data Peak { index: Int, dip: Dip, score: Score, repeats: Bool? = none }

// Looks at whether it repeats, unless that's known.
pub fn Peak.check(edit self, series: Series, trial: Trial) -> Bool {
  answer = @repeats else repeats(series, @score, series.transits(trial, @dip))
  @repeats = answer
  answer
}

// `all_peaks` are in order of period, which settles ties.
pub fn find(series: Series, grid: Grid, all_peaks: [Peak], limit: Count) -> List<Candidate> {
  claim result.size <= limit
  claim every i in 0..result.size, j in i..result.size { result[i].score >= result[j].score }
  claim every candidate in result { grid.min_period <= candidate.period <= grid.max_period }
  claim every candidate in result { candidate.transits.size >= 2 }

  var found = List<Candidate>()
  peaks = best_first(all_peaks)
  for at, peak in peaks {
    invariant every better in found, i in at..peaks.size { better.score >= peaks[i].score }

    if found.size == limit { break }
    if peak.repeats == false { continue }
    period = grid.period(peak.index)
    if found.any(better => are_close(better.period, period)) { continue }
    trial = grid.trial(peak.index)
    transits = series.transits(trial, peak.dip)
    if not repeats(series, peak.score, transits) { continue }
    echo_of = find_echoed(series.readings_in(trial, peak.dip), found)
    found.push(describe(series, trial, peak, transits, echo_of))
  }

  found
}

// Returns the dip behind the best box of all, if it's convincing but happens only once, as a cloud
// does. Such a dip takes the best box at almost every period, and so hides any planet.
pub fn lone_dip(series: Series, grid: Grid, all_peaks: [Peak]) -> Transit? {
  peaks = best_first(all_peaks)
  top = try peaks.first()
  if top.score < convincing_score { return none }
  transits = series.transits(grid.trial(top.index), top.dip)
  if repeats(series, top.score, transits) { return none }
  for peak in peaks.first_items(runners_up) {
    if peak.score < binning_share * top.score { break }
    if has_like_dips(series, series.transits(grid.trial(peak.index), peak.dip)) { return none }
  }

  transits.max_by(transit => transit.tally.dimming())
}

fn best_first(take peaks: List<Peak>) -> List<Peak> {
  claim every i in 0..result.size, j in i..result.size { result[i].score >= result[j].score }

  peaks.sort_with((a, b) => a.score > b.score)
  peaks
}

pub fn are_close(a: F64, b: F64, ratio: F64 = min_period_ratio) -> Bool {
  a < b * ratio and b < a * ratio
}

fn repeats(series: Series, score: Score, transits: [Transit]) -> Bool {
  claim if result { transits.size >= 2 }

  if transits.size < 2 { return false }
  inside = total(transits)
  has_like_dips(series, transits) or transits.all(transit => {
    scores_at_least(series, inside.minus(transit.tally), min_repeat_share * score)
  })
}

// A transit that dawn cuts short adds little to a score, but it's as deep as a whole one.
fn has_like_dips(series: Series, transits: [Transit]) -> Bool {
  strongest = transits.max_by(transit => transit.tally.dimming()) else return false
  rest = total(transits).minus(strongest.tally)
  scores_at_least(series, rest, sure_score)
    and are_alike(series.depth(rest), series.depth(strongest.tally))
}

fn scores_at_least(series: Series, inside: Tally, score: F64) -> Bool {
  power = boxes.power(inside.dimming(), inside.weight(), series.total_weight - inside.weight())
  power > 0.0 and series.score(power) >= score
}

// One planet also shows at multiples of its period, and at others that the gaps in a log allow.
// Returns the first of `better` whose transits have over half of the light that's missing here.
fn find_echoed(inside: [(F64, Tally)], better: [Candidate]) -> Int? {
  missing = inside.sum(((_, tally)) => Int(tally.dimming()))
  better.find_where(other => {
    shared = inside.sum(((time, tally)) => if other.is_in_transit(time) {
      Int(tally.dimming())
    } else {
      0
    })

    2 * shared > missing
  })
}

fn total(transits: [Transit]) -> Tally {
  var sum = Tally.empty()
  for transit in transits { sum = sum.plus(transit.tally) }
  sum
}

fn describe(
  series: Series,
  trial: Trial,
  peak: Peak,
  transits: [Transit],
  echo_of: Int?,
) -> Candidate {
  claim result.score == peak.score and result.period == trial.period
  claim result.transits.size == transits.size

  Candidate {
    period: trial.period,
    score: peak.score,
    depth: series.depth(total(transits)),
    hours: 24.0 * trial.period * F64(peak.dip.width) / F64(trial.bin_count()),
    // An error in the period moves the middle transit least.
    mid_transit: series.mid_transit(trial, peak.dip, transits[transits.size / 2]),
    transits,
    echo_of,
  }
}
