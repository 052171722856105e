// Folds the readings at trial periods, on all cores, and keeps the best box of each.
import parallel
import ./boxes { Best, Totals, Width }
import ./candidates { Peak }
import ./series { Series }
import ./tallies { Tally }
import ./trials { Grid, Trial }

// Enough periods to make up for allocating the scratch space, and few enough to share out evenly.
const periods_per_job = 64
const min_jobs = 16

// A large fold is made and scanned about this many bins at a time, so that it stays in the cache.
const bins_per_piece = 1024

// What the search of one series works out just once.
pub type Spectrum { series: read Series, grid: Grid, durations: List<F64> }

pub fn Spectrum.of(series: Series, grid: Grid) -> Spectrum {
  Spectrum { series, grid, durations: grid.durations() }
}

// Returns the best box at each of the grid's periods `indexes`, if it has at least `floor` power.
pub fn Spectrum.peaks(self, indexes: [Int], floor: F32) -> List<Peak> {
  job_size = indexes.size.ceil_div(min_jobs).clamp(1, periods_per_job)
  parallel
    .map(indexes.chunks(job_size).list(), job => {
      var scratch = Scratch {}, peaks = List<Peak>()
      for index in job {
        trial = @grid.trial_with(index, @durations)
        var best = Best { floor }
        scratch.measure(@series, trial, 0, trial.bin_count(), trial.widths, edit best)
        if best.dip is some(dip) { peaks.push(Peak.of(@series, trial, index, dip)) }
      }

      peaks
    })
    .flatten()
}

type Scratch { bins: List<Tally> = [], totals: Totals = Totals.new() }

// Offers `best` the boxes of these widths that start in the bins `from..to`.
fn Scratch.measure(
  edit self,
  series: Series,
  trial: Trial,
  from: Size,
  to: Size,
  widths: [Width],
  edit best: Best,
) {
  widest = widths.max() else return
  piece = max(bins_per_piece, 4 << widest.bit_width())
  var first = from
  while first < to {
    count = min(piece, to - first)
    @bins.grow_to(count + widest, Tally.empty())
    series.fold(trial, first, edit @bins[..count + widest])
    @totals.scan(@bins[..count + widest], first, count, widths, series.total_weight, edit best)
    first += count
  }
}
