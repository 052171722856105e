// Scores the boxes that the bounds have left, from the readings themselves.
part of spectrum

// The peaks that a job has found, and its scratch space.
type Job {
  floor: F32,
  peaks: List<Peak> = [],
  bins: List<Tally> = [],
  totals: Totals = Totals.new(),
}

// Adds a period's peak, if one of `patches` has a box that reaches the floor.
fn Job.measure(edit self, series: Series, index: Int, trial: Trial, edit patches: List<Patch>) {
  spec dial = Dial.of(trial, 0)

  // A peak's score is that of the direct sums over the readings in its box.
  claim identical(@peaks, old @peaks)
    or @peaks.last() is some(peak)
      and identical(@peaks, old @peaks + [peak])
      and peak.index == index
      and is_true(peak.dip, series, dial)
      and identical(peak.score, series.score(peak.dip.power))

  // No box in the patches is better, even one that wraps around the fold.
  claim every patch in old patches, start in 0..trial.bin_count(), which, width in trial.widths {
    box_power = series.direct_power(dial, start, width)
    if patch.has(start, which, trial.bin_count())
        and series.is_dip(dial, start, width)
        and box_power > 0.0
        and box_power >= old @floor {
      @peaks.size > old @peaks.size and box_power <= @peaks[@peaks.size - 1].dip.power
    }
  }

  dip = @best_dip(series, trial, edit patches).dip else return
  var peak = Peak { index, dip, score: series.score(dip.power) }

  // One dip is the peak at thousands of long periods, which are best checked here on all cores.
  if F64(series.timeline.last()) < max_cycles_to_check * trial.period * ticks_per_day {
    _ = peak.check(series, trial)
  }

  @peaks.push(peak)
}

spec fn is_true(dip: Dip, series: Series, dial: Dial) -> Bool {
  dip.start < 1 << dial.bin_bits
    and identical(dip.power, series.direct_power(dial, dip.start, dip.width))
}

spec fn has_seen(best: Best, series: Series, dial: Dial, start: Int, width: Int) -> Bool {
  if series.is_dip(dial, start, width) { best.covers(series.direct_power(dial, start, width)) }
}

spec fn has_seen_patch(
  best: Best,
  series: Series,
  dial: Dial,
  widths: [Width],
  patch: Patch,
) -> Bool {
  every start in 0..1 << dial.bin_bits, which in 0..widths.size {
    if patch.has(start, which, 1 << dial.bin_bits) {
      has_seen(best, series, dial, start, widths[which])
    }
  }
}

inline fn Job.best_dip(edit self, series: Series, trial: Trial, edit patches: List<Patch>) -> Best {
  spec dial = Dial.of(trial, 0)
  claim identical(@peaks, old @peaks) and result.follows(Best.above(old @floor))
  claim if result.dip is some(dip) { is_true(dip, series, dial) }
  claim every patch in old patches { has_seen_patch(result, series, dial, trial.widths, patch) }

  boxes.join(edit patches, trial.widths, trial.bin_count())
  var best = Best.above(@floor)
  for at, patch in patches {
    invariant identical(@peaks, old @peaks) and best.follows(Best.above(old @floor))
    invariant if best.dip is some(dip) { is_true(dip, series, dial) }
    invariant every i in 0..at {
      patches[i].start < trial.bin_count()
        and has_seen_patch(best, series, dial, trial.widths, patches[i])
    }

    spec before = best
    @scan(series, trial, patch, edit best)
    prove every i in 0..at { has_seen_patch(best, series, dial, trial.widths, patches[i]) } by {
      stays_seen(before, best, series, dial, trial.widths, patches[i])
    }
  }

  prove every patch in old patches, outer in patches {
    if boxes.is_within(patch, outer, trial.bin_count()) {
      has_seen_patch(best, series, dial, trial.widths, patch)
    }
  } by {
    part_is_seen(best, series, dial, trial.widths, patch, outer)
  }

  best
}

proof fn stays_seen(
  before: Best,
  after: Best,
  series: Series,
  dial: Dial,
  widths: [Width],
  patch: Patch,
) {
  require after.follows(before),
    has_seen_patch(before, series, dial, widths, patch),
    not before.floor.is_nan()

  claim has_seen_patch(after, series, dial, widths, patch)
}

proof fn part_is_seen(
  best: Best,
  series: Series,
  dial: Dial,
  widths: [Width],
  inner: Patch,
  outer: Patch,
) {
  require has_seen_patch(best, series, dial, widths, outer),
    boxes.is_within(inner, outer, 1 << dial.bin_bits),
    outer.start < 1 << dial.bin_bits

  claim has_seen_patch(best, series, dial, widths, inner)
}

// Offers `best` the boxes in a patch.
fn Job.scan(edit self, series: Series, trial: Trial, patch: Patch, edit best: Best) {
  require patch.start < trial.bin_count(), not best.floor.is_nan()

  spec dial = Dial.of(trial, 0)
  claim identical(@peaks, old @peaks) and best.follows(old best)
  claim identical(best, old best) or best.dip is some(dip) and is_true(dip, series, dial)
  claim has_seen_patch(best, series, dial, trial.widths, patch)

  widths = trial.widths[patch.narrowest..patch.widest + 1]
  widest = trial.widths[patch.widest]
  piece = max(bins_per_piece, 4 << widest.bit_width())
  var done: Size = 0
  while done < patch.count {
    invariant identical(@peaks, old @peaks) and best.follows(old best) and done <= patch.count
    invariant identical(best, old best) or best.dip is some(dip) and is_true(dip, series, dial)
    invariant has_seen_patch(best, series, dial, trial.widths, Patch { ..patch, count: done })

    first = (patch.start + done) % trial.bin_count()
    count = min(min(piece, patch.count - done), trial.bin_count() - first)
    @bins.grow_to(count + widest, Tally.empty())
    spec before = best
    scan_piece(
      series,
      trial,
      first,
      count,
      widths,
      edit @bins[..count + widest],
      edit @totals,
      edit best,
    )
    proof one_more_piece(before, best, series, dial, trial.widths, patch, done, first, count)
    done += count
  }
}

proof fn one_more_piece(
  before: Best,
  after: Best,
  series: Series,
  dial: Dial,
  widths: [Width],
  patch: Patch,
  done: Size,
  first: Int,
  count: Size,
) {
  require patch.start < 1 << dial.bin_bits,
    first == (patch.start + done) % (1 << dial.bin_bits),
    first + count <= 1 << dial.bin_bits,
    done + count <= patch.count
  require patch.narrowest <= patch.widest + 1 <= widths.size,
    after.follows(before),
    not before.floor.is_nan()
  require has_seen_patch(before, series, dial, widths, Patch { ..patch, count: done })
  require every width in widths[patch.narrowest..patch.widest + 1], start in first..first + count {
    has_seen(after, series, dial, start, width)
  }

  claim has_seen_patch(after, series, dial, widths, Patch { ..patch, count: done + count })

  bin_count = 1 << dial.bin_bits
  prove if patch.start + done < bin_count { first == patch.start + done }
  prove if bin_count <= patch.start + done < 2 * bin_count {
    first == patch.start + done - bin_count
  }
}

// Offers `best` the boxes that start in `count` bins from `first` on.
inline fn scan_piece(
  series: Series,
  trial: Trial,
  first: Size,
  count: Size,
  widths: [Width],
  edit bins: [Tally],
  edit totals: Totals,
  edit best: Best,
) {
  require first + count <= trial.bin_count(), bins.size <= count + trial.bin_count()

  spec dial = Dial.of(trial, 0)
  claim best.follows(old best)
  claim identical(best, old best) or best.dip is some(dip) and is_true(dip, series, dial)
  claim every width in widths, start in first..first + count {
    has_seen(best, series, dial, start, width)
  }

  series.fold(trial, first, edit bins)
  totals.scan(bins, first, count, widths, series.total_weight, edit best)
  prove every width in widths, start in first..first + count {
    identical(
      boxes.power_at(bins, start - first, width, series.total_weight),
      series.direct_power(dial, start, width),
    ) and has_seen(best, series, dial, start, width)
  } by {
    prove best.has_seen(bins, start - first, width, series.total_weight)
    bins_add_up_to_box(series, Dial.of(trial, first), bins, start - first, width)
  }
}
