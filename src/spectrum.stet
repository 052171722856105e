// Folds the readings at trial periods, on all cores, and keeps the best box of each.
import ./boxes { Best, Dip, Totals, Width }
import ./series { Series }
import ./tallies { Tally }
import ./trials { Grid, Trial }

// Enough periods to make up for allocating the scratch space, and few enough to share out evenly.
const periods_per_job = 64

// A large fold is made and scanned about this many bins at a time, so that it stays in the cache.
const bins_per_piece = 1024

// Item i is for the grid's period i.
pub fn best_dips(series: Series, grid: Grid) -> List<Dip?> {
  durations = grid.durations()
  var dips: List<Dip?> = List.filled(grid.count, none)
  dips.parallel_chunks(periods_per_job, (first, edit job) => {
    var scratch = Scratch {}
    for i in 0..job.size {
      trial = grid.trial_with(first + i, durations)
      var best = Best { floor: 0.0 }
      scratch.measure(series, trial, 0, trial.bin_count(), trial.widths, edit best)
      job[i] = best.dip
    }
  })

  dips
}

type Scratch { bins: List<Tally> = [], totals: Totals = Totals.new() }

// Offers `best` the boxes of these widths that start in the bins `from..to`.
fn Scratch.measure(
  edit self,
  series: Series,
  trial: Trial,
  from: Size,
  to: Size,
  widths: [Width],
  edit best: Best,
) {
  widest = widths.max() else return
  piece = max(bins_per_piece, 4 << widest.bit_width())
  var first = from
  while first < to {
    count = min(piece, to - first)
    @bins.grow_to(count + widest, Tally.empty())
    series.fold(trial, first, edit @bins[..count + widest])
    @totals.scan(@bins[..count + widest], first, count, widths, series.total_weight, edit best)
    first += count
  }
}
