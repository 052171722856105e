// Why the running totals and the fold give direct sums.
part of series

proof fn stretch_is_bounded(totals: [Tally], from: Int, to: Int) {
  require has_room(totals), 0 <= from <= to < totals.size
  decreases to - from

  claim totals[to].weight() - totals[from].weight() >= to - from
  claim size_of(totals[to].dimming() - totals[from].dimming())
    <= size_of_dimmings(totals, to) - size_of_dimmings(totals, from)

  if from < to { stretch_is_bounded(totals, from, to - 1) }
}

proof fn sums_telescope(totals: [Tally], from: Int, to: Int) {
  require 0 <= from <= to < totals.size
  decreases to - from

  claim range_list(from, to).sum(i => weight_of(totals, i))
    == totals[to].weight() - totals[from].weight()
  claim range_list(from, to).sum(i => dimming_of(totals, i))
    == totals[to].dimming() - totals[from].dimming()

  if from < to { sums_telescope(totals, from, to - 1) }
}

proof fn difference_is_sum(totals: [Tally], from: Int, to: Int) {
  require has_room(totals), 0 <= from <= to < totals.size

  claim totals[to].minus(totals[from]).weight()
    == range_list(from, to).sum(i => weight_of(totals, i))
  claim totals[to].minus(totals[from]).dimming()
    == range_list(from, to).sum(i => dimming_of(totals, i))

  sums_telescope(totals, from, to)
  difference_is_exact(totals, from, to)
}

proof fn difference_is_exact(totals: [Tally], from: Int, to: Int) {
  require has_room(totals), 0 <= from <= to < totals.size

  claim totals[to].minus(totals[from]).weight() == totals[to].weight() - totals[from].weight() >= 0
  claim totals[to].minus(totals[from]).dimming() == totals[to].dimming() - totals[from].dimming()

  stretch_is_bounded(totals, 0, from)
  stretch_is_bounded(totals, from, to)
  stretch_is_bounded(totals, to, totals.size - 1)
}

// However a box or a bin picks its readings, neither of their sums can overflow.
pub proof fn every_sum_fits(series: Series, dial: Dial, low: Int, high: Int) {
  claim 0 <= series.sum_in(dial, low, high, series.timeline.size).weight <= series.total_weight
  claim size_of(series.sum_in(dial, low, high, series.timeline.size).dimming) <= i32.max_value()

  sum_is_bounded(series, dial, low, high, series.timeline.size)
}

proof fn sum_is_bounded(series: Series, dial: Dial, low: Int, high: Int, count: Int) {
  require 0 <= count <= series.timeline.size
  decreases count

  claim 0 <= series.sum_in(dial, low, high, count).weight <= series.totals[count].weight()
  claim size_of(2 * series.sum_in(dial, low, high, count).dimming - series.totals[count].dimming())
    <= size_of_dimmings(series.totals, count)

  if count > 0 { sum_is_bounded(series, dial, low, high, count - 1) }
}

spec fn packed_between(totals: [Tally], from: Int, to: Int) -> Int {
  require 0 <= from <= to < totals.size

  packed(totals[to].weight() - totals[from].weight(), totals[to].dimming() - totals[from].dimming())
}

proof fn stretch_stands_for(totals: [Tally], from: Int, to: Int) {
  require has_room(totals), 0 <= from <= to < totals.size

  claim totals[to].minus(totals[from]).stands_for(packed_between(totals, from, to))

  difference_is_exact(totals, from, to)
}

spec fn Series.packed_in(self, dial: Dial, bin: Int, count: Int) -> Int {
  sum = @sum_in(dial, bin, bin + 1, count)
  packed(sum.weight, sum.dimming)
}

// The bins have the first `count` readings, and no others.
spec fn Series.has_folded(self, dial: Dial, bins: [Tally], count: Int) -> Bool {
  every b, bin in bins { bin.stands_for(@packed_in(dial, b, count)) }
}

// This has the readings before `at`, and `done` from each of the next four rows of eight, and one
// more from each of the first `ahead`.
spec fn Series.packed_in_rows(self, dial: Dial, bin: Int, at: Int, done: Int, ahead: Int) -> Int {
  @packed_in(dial, bin, at + done + Int(ahead > 0))
    + (@packed_in(dial, bin, at + 8 + done + Int(ahead > 1)) - @packed_in(dial, bin, at + 8))
    + (@packed_in(dial, bin, at + 16 + done + Int(ahead > 2)) - @packed_in(dial, bin, at + 16))
    + (@packed_in(dial, bin, at + 24 + done + Int(ahead > 3)) - @packed_in(dial, bin, at + 24))
}

proof fn one_more_in_rows(series: Series, dial: Dial, bin: Int, at: Int, done: Int, ahead: Int) {
  require 0 <= at <= series.timeline.size - 32, 0 <= done < 8, 0 <= ahead < 4

  spec i = at + done + 8 * ahead
  claim series.packed_in_rows(dial, bin, at, done, ahead + 1)
      == series.packed_in_rows(dial, bin, at, done, ahead)
        + if bin == place_of(dial, series.timeline.ticks[i]) {
          packed_between(series.totals, i, i + 1)
        } else {
          0
        } by {
    cases ahead
  }
}

proof fn others_add_nothing(series: Series, dial: Dial, bin: Int, from: Int, to: Int) {
  require 0 <= from <= to <= series.timeline.size
  require every i in from..to { place_of(dial, series.timeline.ticks[i]) != bin }
  decreases to - from

  claim series.packed_in(dial, bin, to) == series.packed_in(dial, bin, from)

  if from < to { others_add_nothing(series, dial, bin, from, to - 1) }
}

proof fn own_readings_add_up(series: Series, dial: Dial, bin: Int, from: Int, to: Int) {
  require 0 <= from <= to <= series.timeline.size
  require every i in from..to { place_of(dial, series.timeline.ticks[i]) == bin }
  decreases to - from

  claim series.packed_in(dial, bin, to)
    == series.packed_in(dial, bin, from) + packed_between(series.totals, from, to)

  if from < to { own_readings_add_up(series, dial, bin, from, to - 1) }
}

proof fn bin_is_exact(series: Series, dial: Dial, index: Int, bin: Tally) {
  require 0 <= index < 1 << dial.bin_bits,
    bin.stands_for(series.packed_in(dial, index, series.timeline.size))

  claim series.is_bin(dial, index, bin)

  every_sum_fits(series, dial, index, index + 1)
}

proof fn place_is_top_bits(dial: Dial, tick: Tick) {
  claim place_of(dial, tick) == dial.phase(tick) >> (64 - dial.bin_bits) by { cases dial.bin_bits }
}

proof fn is_within_bins(dial: Dial, tick: Tick, count: Size) {
  require 1 <= count < 1 << dial.bin_bits

  claim (place_of(dial, tick) < count)
    == (dial.phase(tick) <= (u64(count) <<% (64 - dial.bin_bits)) -% 1)

  place_is_top_bits(dial, tick)
}

proof fn share_a_bin(dial: Dial, tick: Tick, later: Tick) {
  require dial.phase(tick)
    <= dial.phase(later)
    <= (dial.phase(tick) | (u64.max_value() >> dial.bin_bits))

  claim place_of(dial, tick) == place_of(dial, later)

  place_is_top_bits(dial, tick)
  top_bits_match(dial.phase(tick), dial.phase(later), dial.bin_bits)
}

proof fn top_bits_match(a: u64, b: u64, bits: BinBits) {
  require a <= b <= (a | (u64.max_value() >> bits))

  claim a >> (64 - bits) == b >> (64 - bits) by bits
}

// A phase can't wrap around before it has passed `last_phase`.
proof fn phase_rises(dial: Dial, tick: Tick, later: Tick, last_phase: u64) {
  require dial.step > 0, dial.phase(tick) <= last_phase
  require tick <= later <= tick + (last_phase - dial.phase(tick)) / dial.step

  claim dial.phase(tick) <= dial.phase(later) <= last_phase

  // So the phase goes up by just the ticks times the step.
  prove dial.phase(later) == dial.phase(tick) + (later - tick) * dial.step
}

// A run of a fold's bins has the readings of its box.
pub proof fn bins_add_up_to_box(series: Series, dial: Dial, bins: [Tally], at: Int, width: Int) {
  require series.is_fold(dial, bins), 0 <= at, dial.start + at < 1 << dial.bin_bits
  require 0 <= width <= 1 << dial.bin_bits, at + width <= bins.size
  decreases width

  spec sum = series.box_sum(dial, dial.start + at, width)
  claim boxes.weight_of(bins, at, width) == sum.weight
    and boxes.dimming_of(bins, at, width) == sum.dimming
  claim 0 <= sum.weight <= series.total_weight and size_of(sum.dimming) <= i32.max_value()

  moved = Dial { ..dial, start: dial.start + at }
  every_sum_fits(series, moved, 0, width)
  if width == 0 {
    no_bins_have_nothing(series, moved, series.timeline.size)
  } else {
    bins_add_up_to_box(series, dial, bins, at, width - 1)
    prove series.is_bin(dial, at + width - 1, bins[at + width - 1])
    one_bin_wider(series, dial, at, width - 1, series.timeline.size)
  }
}

proof fn no_bins_have_nothing(series: Series, dial: Dial, count: Int) {
  decreases max(count, 0)

  claim series.sum_in(dial, 0, 0, count) == Sum {}

  if count > 0 { no_bins_have_nothing(series, dial, count - 1) }
}

proof fn one_bin_wider(series: Series, dial: Dial, at: Int, width: Int, count: Int) {
  require 0 <= at, dial.start + at < 1 << dial.bin_bits, 0 <= width < 1 << dial.bin_bits
  require 0 <= count <= series.timeline.size
  decreases count

  spec moved = Dial { ..dial, start: dial.start + at }
  spec place = (at + width) % (1 << dial.bin_bits)
  spec narrow = series.sum_in(moved, 0, width, count)
  spec added = series.sum_in(dial, place, place + 1, count)
  claim series.sum_in(moved, 0, width + 1, count)
    == Sum { weight: narrow.weight + added.weight, dimming: narrow.dimming + added.dimming }

  if count > 0 {
    one_bin_wider(series, dial, at, width, count - 1)
    places_move(dial, at, width, series.timeline.ticks[count - 1])
  }
}

proof fn places_move(dial: Dial, at: Int, width: Int, tick: Int) {
  require 0 <= at, dial.start + at < 1 << dial.bin_bits, 0 <= width < 1 << dial.bin_bits

  claim (place_of(Dial { ..dial, start: dial.start + at }, tick) == width)
    == (place_of(dial, tick) == (at + width) % (1 << dial.bin_bits))
}
