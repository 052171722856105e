// Folds the readings at every trial period, on all cores, and keeps the best box of each.
import ./boxes { Dip, Totals }
import ./series { Series }
import ./tallies { Tally }
import ./trials { Grid }

// Enough periods to make up for allocating the scratch space, and few enough to share out evenly.
const periods_per_job = 64

// Item i is for the grid's period i.
pub fn best_dips(series: Series, grid: Grid) -> List<Dip?> {
  var dips: List<Dip?> = List.filled(grid.count, none)
  dips.parallel_chunks(periods_per_job, (first, edit job) => {
    var bins = List<Tally>(), totals = Totals.new()
    for i in 0..job.size {
      trial = grid.trial(first + i)
      bins.grow_to(trial.bin_count(), Tally.empty())
      series.fold(trial, 0, edit bins[..trial.bin_count()])

      // allow(slow-guard): checking a few dozen widths is nothing beside scoring them.
      job[i] = totals.best_dip(bins[..trial.bin_count()], trial.widths)
    }
  })

  dips
}
