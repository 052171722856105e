// Gathers a series' readings into phase bins.
part of series

// Turns a tick into a phase, of which a whole cycle is 2^64 and 0 is where the bin `start` begins.
pub data Dial { step: u64, bin_bits: BinBits, start: Size } where start < 1 << bin_bits

pub inline fn Dial.of(trial: Trial, start: Size) -> Dial {
  Dial { step: phase_per_tick(trial.period), bin_bits: trial.bin_bits, start }
}

inline fn Dial.phase(self, tick: Tick) -> u64 {
  u64.wrap(tick) *% @step -% (u64(@start) <<% (64 - @bin_bits))
}

// Returns how many bins past `start` a tick falls.
inline fn Dial.place(self, tick: Tick) -> Int {
  claim result == place_of(self, tick)

  proof place_is_top_bits(self, tick)
  Int(@phase(tick) >> (64 - @bin_bits))
}

// Returns the first reading that's past `last_phase`, or in a later cycle than the reading `at`.
inline fn Series.first_past(self, dial: Dial, at: Size, last_phase: u64) -> Size {
  proved require at < @timeline.size and dial.phase(@timeline.ticks[at]) <= last_phase

  claim at < result <= @timeline.size
  claim every i in at..result {
    dial.phase(@timeline.ticks[at]) <= dial.phase(@timeline.ticks[i]) <= last_phase
  }

  tick = @timeline.ticks[at]
  ticks_to_go = Int((last_phase - dial.phase(tick)) / dial.step)
  end = @timeline.count_before(tick + ticks_to_go + 1)
  prove every i in at..end {
    dial.phase(tick) <= dial.phase(@timeline.ticks[i]) <= last_phase
  } by {
    phase_rises(dial, tick, @timeline.ticks[i], last_phase)
  }

  end
}

// Returns the next readings, from `at` on, that pass through the dial's first `count` bins. If
// there are none, both ends are the number of readings.
inline fn Series.next_passage(self, dial: Dial, count: Size, at: Size) -> Span {
  require 1 <= count <= 1 << dial.bin_bits, at <= @timeline.size

  claim at <= result.from <= result.to <= @timeline.size
  claim result.from < result.to or result.from == @timeline.size
  claim every i in at..result.from { place_of(dial, @timeline.ticks[i]) >= count }
  claim every i in result.from..result.to { place_of(dial, @timeline.ticks[i]) < count }

  if count == 1 << dial.bin_bits { return Span { from: at, to: @timeline.size } }
  last_phase = (u64(count) <<% (64 - dial.bin_bits)) -% 1
  prove every i in 0..@timeline.size {
    (place_of(dial, @timeline.ticks[i]) < count) == (dial.phase(@timeline.ticks[i]) <= last_phase)
  } by {
    is_within_bins(dial, @timeline.ticks[i], count)
  }

  var from = at
  while from < @timeline.size {
    is_inside = dial.phase(@timeline.ticks[from]) <= last_phase
    to = @first_past(dial, from, if is_inside { last_phase } else { u64.max_value() })
    if is_inside { return Span { from, to } }
    from = to
  }

  Span { from, to: from }
}

// Sets `bins` to the total of the readings in each of the trial's phase bins, from `start` on. They
// go round to bin 0 after the last, and may go on into a second lap.
pub simd fn Series.fold(self, trial: Trial, start: Size, edit bins: [Tally]) {
  require start < trial.bin_count(), not bins.is_empty()

  claim @is_fold(Dial.of(trial, start), bins)

  simd512.enable()
  lap = min(bins.size, trial.bin_count())
  dial = Dial.of(trial, start)
  @fold_lap(dial, edit bins[..lap])
  for i in lap..bins.size {
    invariant every j in 0..i { @is_bin(dial, j, bins[j]) }

    bins[i] = bins[i - lap]
  }
}

inline fn Series.fold_lap(self, dial: Dial, edit bins: [Tally]) {
  require 1 <= bins.size <= 1 << dial.bin_bits

  claim @is_fold(dial, bins)

  for edit bin in bins { bin = Tally.empty() }
  bin_ticks = Int((u64(1) << (64 - dial.bin_bits)) / dial.step)
  var at: Size = 0
  while at < @timeline.size {
    invariant at <= @timeline.size and @has_folded(dial, bins, at)

    Span { from, to } = @next_passage(dial, bins.size, at)
    prove @has_folded(dial, bins, from) by {
      prove every b in 0..bins.size { @packed_in(dial, b, from) == @packed_in(dial, b, at) } by {
        others_add_nothing(self, dial, b, at, from)
      }
    }

    at = from
    while at < to {
      ticks = @timeline.ticks[at..at + lookahead]
      if ticks[lookahead - 1] - ticks[0] < bin_ticks {
        // Where many readings share a bin, it's quicker to look up the last of them.
        at = @fold_crowd(dial, at, edit bins)
      } else if at + lookahead <= to {
        @fold_block(dial, at, edit bins)
        at += lookahead
      } else {
        @fold_alike(dial, at, at + 1, edit bins)
        at += 1
      }
    }
  }

  prove every b, bin in bins { @is_bin(dial, b, bin) } by { bin_is_exact(self, dial, b, bin) }
}

// Adds the reading `at`, and those that follow it in its bin. Returns the next.
inline fn Series.fold_crowd(self, dial: Dial, at: Size, edit bins: [Tally]) -> Size {
  proved require at < @timeline.size and @has_folded(dial, bins, at)

  claim at < result <= @timeline.size and @has_folded(dial, bins, result)

  tick = @timeline.ticks[at]
  last_phase = dial.phase(tick) | (u64.max_value() >> dial.bin_bits)
  end = @first_past(dial, at, last_phase)
  prove every i in at..end { place_of(dial, @timeline.ticks[i]) == place_of(dial, tick) } by {
    share_a_bin(dial, tick, @timeline.ticks[i])
  }

  @fold_alike(dial, at, end, edit bins)
  end
}

// Adds readings that are all in one bin.
inline fn Series.fold_alike(self, dial: Dial, from: Size, to: Size, edit bins: [Tally]) {
  proved require from < to <= @timeline.size and @has_folded(dial, bins, from)
  proved require every i in from..to {
    place_of(dial, @timeline.ticks[i]) == place_of(dial, @timeline.ticks[from])
  }

  claim @has_folded(dial, bins, to)

  place = dial.place(@timeline.ticks[from])
  proof stretch_stands_for(@totals, from, to)
  proof own_readings_add_up(self, dial, place, from, to)
  edit bin = bins[place]
  bin = bin.plus(@totals[to].minus(@totals[from]))
  prove every b in 0..bins.size {
    b == place or @packed_in(dial, b, to) == @packed_in(dial, b, from)
  } by {
    if b != place { others_add_nothing(self, dial, b, from, to) }
  }
}

// Adds `lookahead` readings. Those in a row often share a bin, where each addition would wait for
// the one before, so this takes them from four rows of eight in turn.
inline fn Series.fold_block(self, dial: Dial, at: Size, edit bins: [Tally]) {
  proved require at + lookahead <= @timeline.size and @has_folded(dial, bins, at)

  claim @has_folded(dial, bins, at + lookahead)

  (ticks, totals) = (@timeline.ticks[at..at + lookahead], @totals[at..at + lookahead + 1])
  for first in 0..8 {
    for k in 0..lookahead / 8 {
      invariant every b, bin in bins { bin.stands_for(@packed_in_rows(dial, b, at, first, k)) }

      i = first + 8 * k
      place = dial.place(ticks[i])
      proof stretch_stands_for(@totals, at + i, at + i + 1)
      prove every b in 0..bins.size {
        @packed_in_rows(dial, b, at, first, k + 1)
          == @packed_in_rows(dial, b, at, first, k)
            + if b == place { packed_between(@totals, at + i, at + i + 1) } else { 0 }
      } by {
        one_more_in_rows(self, dial, b, at, first, k)
      }

      reading = totals[i + 1].minus(totals[i])
      edit bin = bins[place]
      bin = bin.plus(reading)
    }
  }
}
