// Finds the box that best fits a dip in a fold's phase bins.
part scan_lemmas

import masks
import cpu/simd512
import ./tallies { Tally }

// How many neighboring phases are scored at once.
pub const lanes = 16

// A box's width, in bins.
pub type Width = Int where 1 <= it <= 1 << 16

// The box that covers `width` bins from `start` on, and goes round to bin 0 if it passes the last.
pub data Dip { start: Size, width: Width, power: F32 }

// The boxes that start in `count` bins from `start` on, and have a trial's widths from number
// `narrowest` to number `widest`.
pub data Patch { start: Size, count: Size, narrowest: Size, widest: Size }

// `start` is a bin of a fold that has `bin_count`, and `which` is the number of a width.
pub spec fn Patch.has(self, start: Int, which: Int, bin_count: Int) -> Bool {
  @narrowest <= which <= @widest
    and 0 <= start < bin_count
    and (@start <= start < @start + @count or @start <= start + bin_count < @start + @count)
}

// Joins the patches that need some of the same bins, so that those are folded just once.
pub fn join(edit patches: List<Patch>, widths: [Width], bin_count: Size) {
  require patches.all(patch => patch.start < bin_count)

  // No box is lost.
  claim every patch in old patches { is_within_one(patch, patches, bin_count) }

  if patches.size < 2 { return }
  patches.sort_by(patch => patch.start)
  spec sorted = patches
  spec var homes: List<Int> = [0]
  var last = 0
  for i in 1..patches.size {
    invariant 0 <= last < i and homes.size == i and patches.size == sorted.size
    invariant every j in i..patches.size {
      patches[j] == sorted[j] and patches[last].start <= sorted[j].start
    }

    invariant every j in 0..i {
      0 <= homes[j] <= last and is_within(sorted[j], patches[homes[j]], bin_count)
    }

    (joined, next) = (patches[last], patches[i])
    if next.start > joined.start + joined.count + widths[joined.widest] {
      last += 1
      patches[last] = next
      spec homes = homes + [last]
      continue
    }

    patches[last] = Patch {
      start: joined.start,
      count: min(max(joined.count, next.start + next.count - joined.start), bin_count),
      narrowest: min(joined.narrowest, next.narrowest),
      widest: max(joined.widest, next.widest),
    }

    spec homes = homes + [last]
  }

  patches.truncate(last + 1)
}

pub spec fn is_within_one(patch: Patch, patches: [Patch], bin_count: Int) -> Bool {
  any other in patches { is_within(patch, other, bin_count) }
}

// Every box of `inner` is one of `outer`'s.
pub spec fn is_within(inner: Patch, outer: Patch, bin_count: Int) -> Bool {
  outer.narrowest <= inner.narrowest
    and inner.widest <= outer.widest
    and outer.start <= inner.start
    and (outer.count >= bin_count or inner.start + inner.count <= outer.start + outer.count)
}

// How well a box fits, up to a factor that's the same for every box and period. It's the square of
// the box's score, or negative if the box is brighter than the rest, or NaN if either is empty.
//
// Dimming is measured from the mean, so the dimming outside the box is just minus that inside.
pub inline fn power(dimming: i32, inside: i32, outside: i32) -> F32 {
  F32(dimming) * F32(dimming).abs() / (F32(inside) * F32(outside))
}

// Of boxes that tie, the narrower is better, and then the one that starts first.
fn Dip.beats(self, other: Dip) -> Bool {
  @power > other.power or (@power == other.power and (@width, @start) < (other.width, other.start))
}

// This allows for rounding, where a product stands in for a quotient or a bound for a power.
pub const rounding_margin: F32 = 0.9999

// The best box so far at one period. Boxes with less power than `floor` don't count.
pub type Best { pub readonly floor: F32, pub readonly dip: Dip? = none }
  claim if @dip is some(dip) { identical(dip.power, @floor) }

pub fn Best.above(floor: F32) -> Best { Best { floor } }

// The floor has only risen, and only by finding a box.
pub spec fn Best.follows(self, earlier: Best) -> Bool {
  identical(self, earlier)
    or @dip is some(dip)
      and identical(dip.power, @floor)
      and @floor > 0.0
      and not @floor < earlier.floor
}

// A box with this power is below the floor, or is no better than the best.
pub spec fn Best.covers(self, box_power: F32) -> Bool {
  not box_power > 0.0 or not box_power >= @floor or (@dip is not none and box_power <= @floor)
}

pub spec fn Best.has_seen(self, bins: [Tally], at: Int, width: Int, total_weight: i32) -> Bool {
  if dimming_of(bins, at, width) > 0
      and 0 < weight_of(bins, at, width) < total_weight
      and dimming_of(bins, at, width) <= i32.max_value() {
    @covers(power_at(bins, at, width, total_weight))
  }
}

pub spec fn power_at(bins: [Tally], at: Int, width: Int, total_weight: i32) -> F32 {
  inside = wrapped(weight_of(bins, at, width))
  power(wrapped(dimming_of(bins, at, width)), inside, total_weight -% inside)
}

// These add up `width` bins from `at` on.
pub spec fn weight_of(bins: [Tally], at: Int, width: Int) -> Int {
  weight_before(bins, at + width) - weight_before(bins, at)
}

pub spec fn dimming_of(bins: [Tally], at: Int, width: Int) -> Int {
  dimming_before(bins, at + width) - dimming_before(bins, at)
}

pub spec fn weight_before(bins: [Tally], end: Int) -> Int {
  if 0 < end <= bins.size { weight_before(bins, end - 1) + bins[end - 1].weight() } else { 0 }
}

pub spec fn dimming_before(bins: [Tally], end: Int) -> Int {
  if 0 < end <= bins.size { dimming_before(bins, end - 1) + bins[end - 1].dimming() } else { 0 }
}

pub spec fn wrapped(n: Int) -> i32 { i32((n + (1 << 31)).floor_mod(1 << 32) - (1 << 31)) }

fn Best.offer(edit self, dip: Dip) {
  if dip.power < @floor or (@dip is some(best) and not dip.beats(best)) { return }
  (@floor, @dip) = (dip.power, dip)
}

// Running totals of some bins. This is scratch space, which is kept from one period to the next.
pub type Totals { weights: List<i32> = [], dimmings: List<i32> = [] }

pub fn Totals.new() -> Totals { Totals {} }

// Offers `best` the best of the boxes that are dimmer than the rest of the fold, and that start in
// the first `count` of `bins`. Those begin at the fold's bin `first`, and go on into a second lap
// if need be, so that a box which wraps is like any other. `widths` are in order.
//
// The whole fold's dimmings have to add up to 0, and an empty bin can't have any.
pub simd fn Totals.scan(
  edit self,
  bins: [Tally],
  first: Size,
  count: Size,
  widths: [Width],
  total_weight: i32,
  edit best: Best,
) {
  require widths.all(width => count + width <= bins.size), not best.floor.is_nan()

  // The best box is kept, or else is one of these, with the power that adding up its bins gives.
  claim best.follows(old best)
  claim identical(best, old best)
    or best.dip is some(dip)
      and first <= dip.start < first + count
      and widths.has(dip.width)
      and identical(dip.power, power_at(bins, dip.start - first, dip.width, total_weight))

  // No box is overlooked.
  claim every width in widths, at in 0..count { best.has_seen(bins, at, width, total_weight) }

  simd512.enable()
  @accumulate(bins)
  padded = count.round_up(lanes)
  floor = best.floor

  // Each lane remembers the best box that it has seen, numbered in the order of the search.
  var leads = Leads {}
  spec scene = Scene { bins, count, padded, widths, total_weight, floor }
  for which, width in widths {
    invariant scene.is_led_by(leads, which, 0)

    (weights, weights_to_end) = (@weights[..padded], @weights[width..width + padded])
    (dimmings, dimmings_to_end) = (@dimmings[..padded], @dimmings[width..width + padded])
    var at: Size = 0
    while at + lanes <= padded {
      invariant at % lanes == 0 and at <= padded and scene.is_led_by(leads, which, at)

      var insides = [i32(0); lanes], dims = [i32(0); lanes]
      for k in 0..lanes {
        insides[k] = weights_to_end[at + k] -% weights[at + k]
        dims[k] = dimmings_to_end[at + k] -% dimmings[at + k]
      }

      prove every k in 0..lanes {
        if at + k < count {
          insides[k] == wrapped(weight_of(bins, at + k, width))
            and dims[k] == wrapped(dimming_of(bins, at + k, width))
        }
      }

      spec before = leads
      leads.challenge(dims, insides, total_weight, floor, u32(which * padded + at), i32(count - at))
      proof one_more_vector(scene, before, leads, dims, insides, which, at)
      at += lanes
    }
  }

  for k in 0..lanes {
    invariant best.follows(old best)
    invariant identical(best, old best)
      or best.dip is some(dip)
        and first <= dip.start < first + count
        and widths.has(dip.width)
        and identical(dip.power, power_at(bins, dip.start - first, dip.width, total_weight))
    invariant every j in 0..k { best.covers(leads.powers[j]) }

    if leads.powers[k] == 0.0 or leads.powers[k] < best.floor { continue }
    number = leads.numbers[k] + k
    prove scene.is_box(number, leads.powers[k])
    best.offer(Dip {
      start: first + number % padded,
      width: widths[number / padded],
      power: leads.powers[k],
    })
  }

  prove every which in 0..widths.size, at in 0..count {
    best.has_seen(bins, at, widths[which], total_weight)
  } by {
    prove scene.is_behind(leads, which, at)
    prove best.covers(leads.powers[at % lanes])
  }
}

// The most power that each lane has seen, and the number of lane 0's box at the time.
data Leads { powers: [F32; lanes] = [0.0; lanes], numbers: [u32; lanes] = [0; lanes] }

// Scores a vector of boxes, of which only the first `left` are real.
inline fn Leads.challenge(
  edit self,
  dims: [i32; lanes],
  insides: [i32; lanes],
  total_weight: i32,
  floor: F32,
  number: u32,
  left: i32,
) {
  claim every k in 0..lanes {
    is_challenged(old self, self, k, dims[k], insides[k], total_weight, floor, number, left)
  }

  // Dividing is slow, so it's skipped where every box is plainly below the floor.
  bar = floor * rounding_margin
  if bar != 0.0
      and masks.bitmask_x16(k => may_reach(dims[k], insides[k], total_weight -% insides[k], bar))
        == 0 {
    prove every k in 0..lanes { not matters(dims[k], insides[k], total_weight, floor) } by {
      prove not may_reach(dims[k], insides[k], total_weight -% insides[k], bar)
      if matters(dims[k], insides[k], total_weight, floor) {
        skipping_is_safe(dims[k], insides[k], total_weight -% insides[k], floor)
      }
    }

    return
  }

  for k in 0..lanes {
    invariant every j in k..lanes {
      identical(@powers[j], (old self).powers[j]) and @numbers[j] == (old self).numbers[j]
    }

    invariant every j in 0..k {
      is_challenged(old self, self, j, dims[j], insides[j], total_weight, floor, number, left)
    }

    box_power = power(dims[k], insides[k], total_weight -% insides[k])
    is_better = (box_power > @powers[k]) & (i32(k) < left)
    @numbers[k] = if is_better { number } else { @numbers[k] }
    @powers[k] = if is_better { box_power } else { @powers[k] }
  }
}

inline fn may_reach(dimming: i32, inside: i32, outside: i32, bar: F32) -> Bool {
  F32(dimming) * F32(dimming).abs() > bar * F32(inside) * F32(outside)
}

// Item i becomes the total of the first i bins. In a second lap a total may wrap around an i32,
// which leaves the differences exact.
inline fn Totals.accumulate(edit self, bins: [Tally]) {
  claim every i in 0..bins.size {
    @weights[i] == wrapped(weight_of(bins, 0, i))
      and @dimmings[i] == wrapped(dimming_of(bins, 0, i))
  }

  @weights.grow_to(bins.size + lanes, 0)
  @dimmings.grow_to(bins.size + lanes, 0)
  edit weights = @weights[..bins.size]
  edit dimmings = @dimmings[..bins.size]
  var weight: i32 = 0, dimming: i32 = 0
  for i, bin in bins {
    invariant weight == wrapped(weight_of(bins, 0, i))
      and dimming == wrapped(dimming_of(bins, 0, i))
    invariant every j in 0..i {
      weights[j] == wrapped(weight_of(bins, 0, j))
        and dimmings[j] == wrapped(dimming_of(bins, 0, j))
    }

    (weights[i], dimmings[i]) = (weight, dimming)
    (weight, dimming) = (weight +% bin.weight(), dimming +% bin.dimming())
  }
}
