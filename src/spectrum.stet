// Folds the readings at trial periods, on all cores, and keeps the best box of each.
part jobs

import parallel
import ./bands { Cycles, Outlook }
import ./boxes { Best, Dip, Patch, Totals, Width }
import ./candidates { Peak }
import ./ranges { Range }
import ./screen { Screen }
import ./series { Dial, Series, bins_add_up_to_box }
import ./sieve { Sieve }
import ./sketch { Folds, Sketch }
import ./tallies { Tally }
import ./timeline { ticks_per_day }
import ./trials { Grid, Trial }

// Enough periods to make up for allocating the scratch space, and few enough to share out evenly.
const periods_per_job = 64
const min_jobs = 16

// A large fold is made and scanned about this many bins at a time, so that it stays in the cache.
const bins_per_piece = 1024

// The sketch is folded at up to this many periods at a time, with up to this many bins in all.
const folds_at_once = 16
const bins_at_once = 4096

// Folding a bin of the readings takes about as long as this many of the sketch.
const sketch_speedup = 8

// In noise, a coarse sketch's ranges allow a score of about `coarse_base_score`, and `coarse_slack`
// more times the square root of the number of transits.
const coarse_base_score = 6.0
const coarse_slack = 1.0
const min_coarse_score = 9.0

const max_cycles_to_check = 40.0

// This many periods are tried first, with their neighbors.
const hunch_count = 16

// What the search of one series works out just once.
pub type Spectrum {
  pub readonly series: read Series,
  grid: Grid,
  durations: List<F64>,
  screen: Screen?,
  sketch: Sketch?,
  coarse_sketch: Sketch? = none,    // this is only made once there's a high floor
  ceilings: List<F32>,              // no box at period i has as much power as item i
  pub readonly hunches: List<Int>,  // the periods that look likeliest to have a high peak
}

pub fn Spectrum.of(series: Series, grid: Grid) -> Spectrum {
  (screen, sketch) =
    parallel.both_complete(() => Screen.of(series, grid), () => Sketch.of(series, grid, :fine))
  var ceilings = List.filled(grid.count, F32.infinity()), hunches = List<Int>()
  if screen is some(known) { hunches = look_over(known, grid, edit ceilings) }
  Spectrum { series, grid, durations: grid.durations(), screen, sketch, ceilings, hunches }
}

data Hunch { index: Int = 0, promise: F32 = 0.0 }

// Lowers the ceilings, and returns the most promising periods.
fn look_over(screen: Screen, grid: Grid, edit ceilings: [F32]) -> List<Int> {
  var bests = List.filled(grid.count.ceil_div(periods_per_job), Hunch {})
  parallel.each_index(bests.size, job => {
    var cycles = Cycles.new()
    edit part = ceilings.chunk_up_to(job, periods_per_job)
    for i in 0..part.size {
      index = job * periods_per_job + i
      outlook = screen.outlook(grid.period(index), edit cycles) else continue
      part[i] = outlook.ceiling
      if outlook.promise > bests[job].promise {
        bests[job] = Hunch { index, promise: outlook.promise }
      }
    }
  })

  bests.sort_by(hunch => -hunch.promise)
  var hunches = List<Int>()
  for hunch in bests.first_items(hunch_count) {
    for index in max(hunch.index - 1, 0)..min(hunch.index + 2, grid.count) {
      hunches.push_unique(index)
    }
  }

  hunches
}

// Says whether a floor can save any folding.
pub fn Spectrum.has_shortcuts(self) -> Bool { @screen is not none or @sketch is not none }

// Returns the best box at each of the grid's periods `indexes`, if it has at least `floor` power.
pub fn Spectrum.peaks(edit self, indexes: [Int], floor: F32) -> List<Peak> {
  if @coarse_sketch is none and @sketch is not none and @series.score(floor) > min_coarse_score {
    @coarse_sketch = Sketch.of(@series, @grid, :coarse)
  }

  open = indexes.filter(index => not @ceilings[index] < floor)
  job_size = open.size.ceil_div(min_jobs).clamp(1, periods_per_job)
  parallel.map(open.chunks(job_size).list(), job => @run_job(job, floor)).flatten()
}

// A period whose boxes haven't all been ruled out.
data Suspect { index: Int, trial: Trial, patches: List<Patch> }

// Narrows each period down to a few patches of boxes, by the screen and then by the sketch, and
// folds the readings only for those.
fn Spectrum.run_job(self, indexes: [Int], floor: F32) -> List<Peak> {
  var job = Job { floor }, suspects = List<Suspect>()
  var cycles = Cycles.new(), folds = Folds.new(), patches = List<Patch>()
  for index in indexes {
    trial = @grid.trial_with(index, @durations)
    @screen_boxes(trial, floor, edit cycles, edit patches)
    if patches.is_empty() { continue }
    if @is_worth_sieving(trial, patches, floor) {
      suspects.push(Suspect { index, trial, patches })
    } else {
      job.measure(@series, index, trial, edit patches)
    }
  }

  left = @sieve_coarsely(suspects, floor, edit folds)
  @sieve_finely(left, floor, edit folds, (suspect, edit narrowed) => {
    job.measure(@series, suspect.index, suspect.trial, edit narrowed)
  })

  job.peaks
}

// Sets `patches` to the boxes that the screen leaves, or to every box if it's of no use here.
inline fn Spectrum.screen_boxes(
  self,
  trial: Trial,
  floor: F32,
  edit cycles: Cycles,
  edit patches: List<Patch>,
) {
  if @screen is some(screen) and screen.can_narrow(trial.period, floor) {
    screen.find_patches(trial, floor, edit cycles, edit patches)
  } else {
    patches.clear()
    patches.push(trial.every_box())
  }
}

// Says whether folding all of the sketch is quicker than folding the readings for these patches.
inline fn Spectrum.is_worth_sieving(self, trial: Trial, patches: [Patch], floor: F32) -> Bool {
  bins = patches.sum(patch => patch.count + trial.widths[patch.widest])
  floor > 0.0
    and bins * sketch_speedup >= trial.bin_count()
    and @sketch is some(sketch)
    and sketch.can_fold(trial)
}

// Returns the suspects that the coarse sketch leaves, or all of them if it isn't worth trying.
fn Spectrum.sieve_coarsely(
  self,
  take suspects: List<Suspect>,
  floor: F32,
  edit folds: Folds,
) -> List<Suspect> {
  coarse = @coarse_sketch else return suspects
  if suspects.is_empty() or not @is_enough(coarse, suspects[0].trial, floor) { return suspects }
  var sieve = Sieve.new(@series, coarse, floor), is_left = List<Bool>()
  each_fold(coarse, suspects, edit folds, (suspect, totals) => {
    is_left.push(sieve.passes_any(totals, suspect.trial.widths))
  })

  var left = List<Suspect>()
  for i, suspect in take suspects {
    if is_left[i] { left.push(suspect) }
  }

  left
}

// Calls `visit` with each suspect, and the patches of it that the fine sketch leaves.
inline fn Spectrum.sieve_finely(
  self,
  suspects: [Suspect],
  floor: F32,
  edit folds: Folds,
  visit: fn(Suspect, edit List<Patch>),
) {
  if suspects.is_empty() { return }
  sketch = @sketch else panic("only a period that the sketch can fold is a suspect")
  var sieve = Sieve.new(@series, sketch, floor), patches = List<Patch>()
  each_fold(sketch, suspects, edit folds, (suspect, totals) => {
    sieve.narrow(totals, suspect.trial.widths, suspect.patches, edit patches)
    visit(suspect, edit patches)
  })
}

// Says whether a coarse sketch is likely to rule out periods like this one.
fn Spectrum.is_enough(self, coarse: Sketch, trial: Trial, floor: F32) -> Bool {
  transit_count = coarse.covered() / trials.cycle_ticks(trial.period)
  @series.score(floor) > coarse_base_score + coarse_slack * transit_count.sqrt()
}

inline fn each_fold(
  sketch: Sketch,
  suspects: [Suspect],
  edit folds: Folds,
  visit: fn(Suspect, [Range]),
) {
  for alike in suspects.chunks_by(suspect => suspect.trial.bin_bits) {
    bits = alike[0].trial.bin_bits
    for batch in alike.chunks(min(folds_at_once, max(bins_at_once >> bits, 1))) {
      sketch.fold(batch.map(suspect => suspect.trial.period), bits, edit folds)
      for which, suspect in batch { visit(suspect, folds.totals(which)) }
    }
  }
}
