// Folds the readings at every trial period, on all cores, and keeps the best box of each.
import ./boxes { Dip, Totals }
import ./series { Series, folds_at_once }
import ./tallies { Tally }
import ./trials { Grid }

// Enough periods to make up for allocating the scratch space, and few enough to share out evenly.
const periods_per_job = 64

// Item i is for the grid's period i.
pub fn best_dips(series: Series, grid: Grid) -> List<Dip?> {
  var dips: List<Dip?> = List.filled(grid.count, none)
  dips.parallel_chunks(periods_per_job, (first, edit job) => {
    var folds = [List<Tally>(); folds_at_once], totals = Totals.new()
    for at in 0..job.size by folds_at_once {
      // The last batch may be short, and is filled out with repeats.
      count = min(folds_at_once, job.size - at)
      batch = List.filled_by(folds_at_once, k => grid.trial(first + at + min(k, count - 1)))
      series.fold(batch, edit folds)

      // allow(slow-guard): checking a few dozen widths is nothing beside scoring them.
      for k in 0..count { job[at + k] = totals.best_dip(folds[k], batch[k].widths) }
    }
  })

  dips
}
