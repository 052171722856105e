// The plain version of the spectrum. It folds every reading at every period, and scores every box.
import ./boxes { Dip, Patch }
import ./candidates { Peak }
import ./series { Series }
import ./spectrum { Spectrum }
import ./tallies { Tally }
import ./trials { Grid, Trial, phase_per_tick }

pub fn bin_of(series: Series, trial: Trial, index: Int) -> Int {
  phase = u64(series.timeline.ticks[index]) *% phase_per_tick(trial.period)
  Int(phase >> (64 - trial.bin_bits))
}

pub fn fold(series: Series, trial: Trial) -> List<Tally> {
  var bins = List.filled(trial.bin_count(), Tally.empty())
  for i in 0..series.timeline.size {
    edit bin = bins[bin_of(series, trial, i)]
    bin = bin.plus(series.tally(i, i + 1))
  }

  bins
}

// Returns each box that's dimmer than the rest of the fold, by width and then by start.
pub fn dips(series: Series, trial: Trial) -> List<Dip> {
  bins = fold(series, trial)
  var found = List<Dip>()
  for width in trial.widths {
    var inside = Tally.empty()
    for bin in bins[..width] { inside = inside.plus(bin) }
    for start in 0..bins.size {
      power = boxes.power(inside.dimming(), inside.weight(), series.total_weight - inside.weight())
      if power > 0.0 { found.push(Dip { start, width, power }) }
      inside = inside.minus(bins[start]).plus(bins[(start + width) % bins.size])
    }
  }

  found
}

pub fn peaks(series: Series, grid: Grid) -> List<Peak> {
  var found = List<Peak>()
  for index in 0..grid.count {
    trial = grid.trial(index)
    var best: Dip? = none
    for dip in dips(series, trial) {
      if dip.power > (best?.power else 0.0) { best = dip }
    }

    if best is some(dip) {
      found.push(Peak { index, dip, score: series.score(dip.power) })
    }
  }

  found
}

// Scores every box too, but by the fold and the scan that are proved, which is much quicker. With
// no floor, the search uses none of its bounds.
pub fn unbounded_peaks(series: Series, grid: Grid) -> List<Peak> {
  var every_box = Spectrum.of(series, grid)
  every_box.peaks(List.filled_by(grid.count, i => i), 0.0)
}

pub fn is_covered(dip: Dip, trial: Trial, patches: [Patch]) -> Bool {
  patches.any(patch => {
    (dip.start - patch.start).floor_mod(trial.bin_count()) < patch.count
      and trial.widths[patch.narrowest] <= dip.width <= trial.widths[patch.widest]
  })
}
