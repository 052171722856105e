// What a fold means, for the claims: add up the readings in a box one at a time, with no running
// totals, no packing and no limit on the size of a number.
part of series

pub spec fn weight_of(totals: [Tally], i: Int) -> Int {
  if 0 <= i < totals.size - 1 { totals[i + 1].weight() - totals[i].weight() } else { 0 }
}

pub spec fn dimming_of(totals: [Tally], i: Int) -> Int {
  if 0 <= i < totals.size - 1 { totals[i + 1].dimming() - totals[i].dimming() } else { 0 }
}

// Each reading has some weight, the dimmings add up to 0, and those above 0 fit in an i32.
spec fn has_room(totals: [Tally]) -> Bool {
  totals.size > 0
    and totals[0].weight() == 0
    and totals[0].dimming() == 0
    and totals[totals.size - 1].dimming() == 0
    and (every i in 0..totals.size - 1 { weight_of(totals, i) > 0 })
    and size_of_dimmings(totals, totals.size - 1) <= 2 * i32.max_value()
}

spec fn size_of_dimmings(totals: [Tally], count: Int) -> Int {
  if count <= 0 {
    0
  } else {
    size_of_dimmings(totals, count - 1) + size_of(dimming_of(totals, count - 1))
  }
}

spec fn size_of(n: Int) -> Int {
  if n < 0 { -n } else { n }
}

proof fn stretch_is_bounded(totals: [Tally], from: Int, to: Int) {
  require has_room(totals), 0 <= from <= to < totals.size
  decreases to - from

  claim totals[to].weight() - totals[from].weight() >= to - from
  claim size_of(totals[to].dimming() - totals[from].dimming())
    <= size_of_dimmings(totals, to) - size_of_dimmings(totals, from)

  if from < to {
    stretch_is_bounded(totals, from, to - 1)
    prove weight_of(totals, to - 1) > 0
  }
}

proof fn sums_telescope(totals: [Tally], from: Int, to: Int) {
  require 0 <= from <= to < totals.size
  decreases to - from

  claim range_list(from, to).sum(i => weight_of(totals, i))
    == totals[to].weight() - totals[from].weight()
  claim range_list(from, to).sum(i => dimming_of(totals, i))
    == totals[to].dimming() - totals[from].dimming()

  if from < to { sums_telescope(totals, from, to - 1) }
}

proof fn difference_is_sum(totals: [Tally], from: Int, to: Int) {
  require has_room(totals), 0 <= from <= to < totals.size

  claim totals[to].minus(totals[from]).weight()
    == range_list(from, to).sum(i => weight_of(totals, i))
  claim totals[to].minus(totals[from]).dimming()
    == range_list(from, to).sum(i => dimming_of(totals, i))

  sums_telescope(totals, from, to)
  difference_is_exact(totals, from, to)
}

proof fn difference_is_exact(totals: [Tally], from: Int, to: Int) {
  require has_room(totals), 0 <= from <= to < totals.size

  claim totals[to].minus(totals[from]).weight() == totals[to].weight() - totals[from].weight() >= 0
  claim totals[to].minus(totals[from]).dimming() == totals[to].dimming() - totals[from].dimming()

  (early, late) = (totals[from], totals[to])
  stretch_is_bounded(totals, 0, from)
  stretch_is_bounded(totals, from, to)
  stretch_is_bounded(totals, to, totals.size - 1)
  tallies.stands_for_its_halves(early)
  tallies.stands_for_its_halves(late)
  tallies.sums_are_kept(late, early, late.weight(), late.dimming(), early.weight(), early.dimming())
  tallies.reads_back(
    late.minus(early),
    late.weight() - early.weight(),
    late.dimming() - early.dimming(),
  )
}
