// What a fold means, for the claims: add up the readings in a box one at a time, with no running
// totals, no packing and no limit on the size of a number.
part of series

pub spec fn weight_of(totals: [Tally], i: Int) -> Int {
  if 0 <= i < totals.size - 1 { totals[i + 1].weight() - totals[i].weight() } else { 0 }
}

pub spec fn dimming_of(totals: [Tally], i: Int) -> Int {
  if 0 <= i < totals.size - 1 { totals[i + 1].dimming() - totals[i].dimming() } else { 0 }
}

// Each reading has some weight, the dimmings add up to 0, and those above 0 fit in an i32.
spec fn has_room(totals: [Tally]) -> Bool {
  totals.size > 0
    and totals[0].weight() == 0
    and totals[0].dimming() == 0
    and totals[totals.size - 1].dimming() == 0
    and (every i in 0..totals.size - 1 { weight_of(totals, i) > 0 })
    and size_of_dimmings(totals, totals.size - 1) <= 2 * i32.max_value()
}

spec fn size_of_dimmings(totals: [Tally], count: Int) -> Int {
  if count <= 0 {
    0
  } else {
    size_of_dimmings(totals, count - 1) + size_of(dimming_of(totals, count - 1))
  }
}

spec fn size_of(n: Int) -> Int {
  if n < 0 { -n } else { n }
}

// Returns how many bins past the dial's start a tick falls, going round after the last.
pub spec fn place_of(dial: Dial, tick: Int) -> Int {
  claim 0 <= result < 1 << dial.bin_bits

  bin = (tick * dial.step).floor_mod(1 << 64) >> (64 - dial.bin_bits)
  if bin >= dial.start { bin - dial.start } else { bin - dial.start + (1 << dial.bin_bits) }
}

pub spec data Sum { weight: Int = 0, dimming: Int = 0 }

// Adds up those of the first `count` readings that are in the dial's bins `low..high`.
pub spec fn Series.sum_in(self, dial: Dial, low: Int, high: Int, count: Int) -> Sum {
  if not 0 < count <= @timeline.size { return Sum {} }
  (sum, last) = (@sum_in(dial, low, high, count - 1), count - 1)
  if not low <= place_of(dial, @timeline.ticks[last]) < high { return sum }
  Sum {
    weight: sum.weight + weight_of(@totals, last),
    dimming: sum.dimming + dimming_of(@totals, last),
  }
}

// The tally has just the readings that are `index` bins past the dial's start, in any lap.
pub spec fn Series.is_bin(self, dial: Dial, index: Int, tally: Tally) -> Bool {
  place = index % (1 << dial.bin_bits)
  sum = @sum_in(dial, place, place + 1, @timeline.size)
  tally.weight() == sum.weight and tally.dimming() == sum.dimming
}

pub spec fn Series.is_fold(self, dial: Dial, bins: [Tally]) -> Bool {
  every index, bin in bins { @is_bin(dial, index, bin) }
}

// Adds up the readings in the `width` bins from `start` on, whether or not those wrap around.
pub spec fn Series.box_sum(self, dial: Dial, start: Int, width: Int) -> Sum {
  if not 0 <= start < 1 << dial.bin_bits { return Sum {} }
  @sum_in(Dial { ..dial, start }, 0, width, @timeline.size)
}

// `every_sum_fits` shows that nothing wraps here.
pub spec fn Series.direct_power(self, dial: Dial, start: Int, width: Int) -> F32 {
  sum = @box_sum(dial, start, width)
  boxes.power(
    boxes.wrapped(sum.dimming),
    boxes.wrapped(sum.weight),
    boxes.wrapped(@total_weight - sum.weight),
  )
}

// The box is dimmer than the readings outside it, and there are some of each.
pub spec fn Series.is_dip(self, dial: Dial, start: Int, width: Int) -> Bool {
  sum = @box_sum(dial, start, width)
  sum.dimming > 0 and 0 < sum.weight < @total_weight
}
