// Finds the box that best fits a dip in a fold's phase bins.
import masks
import cpu/simd512
import ./tallies { Tally }

// How many neighboring phases are scored at once.
pub const lanes = 16

// A box's width, in bins.
pub type Width = Int where 1 <= it <= 1 << 16

// The box that covers `width` bins from `start` on, and goes round to bin 0 if it passes the last.
pub data Dip { start: Size, width: Width, power: F32 }

// The boxes that start in `count` bins from `start` on, and have a trial's widths from number
// `narrowest` to number `widest`.
pub data Patch { start: Size, count: Size, narrowest: Size, widest: Size }

// Joins the patches that need some of the same bins, so that those are folded just once.
pub fn join(edit patches: List<Patch>, widths: [Width], bin_count: Size) {
  if patches.size < 2 { return }
  patches.sort_by(patch => patch.start)
  var last = 0
  for i in 1..patches.size {
    (joined, next) = (patches[last], patches[i])
    if next.start > joined.start + joined.count + widths[joined.widest] {
      last += 1
      patches[last] = next
      continue
    }

    patches[last] = Patch {
      start: joined.start,
      count: min(max(joined.count, next.start + next.count - joined.start), bin_count),
      narrowest: min(joined.narrowest, next.narrowest),
      widest: max(joined.widest, next.widest),
    }
  }

  patches.truncate(last + 1)
}

// How well a box fits, up to a factor that's the same for every box and period. It's the square of
// the box's score, or negative if the box is brighter than the rest, or NaN if either is empty.
//
// Dimming is measured from the mean, so the dimming outside the box is just minus that inside.
pub inline fn power(dimming: i32, inside: i32, outside: i32) -> F32 {
  F32(dimming) * F32(dimming).abs() / (F32(inside) * F32(outside))
}

// Of boxes that tie, the narrower is better, and then the one that starts first.
fn Dip.beats(self, other: Dip) -> Bool {
  @power > other.power or (@power == other.power and (@width, @start) < (other.width, other.start))
}

// This allows for rounding, where a product stands in for a quotient or a bound for a power.
pub const rounding_margin: F32 = 0.9999

// The best box so far at one period. Boxes with less power than `floor` don't count.
pub data Best { floor: F32, dip: Dip? = none }

fn Best.offer(edit self, dip: Dip) {
  if dip.power < @floor or (@dip is some(best) and not dip.beats(best)) { return }
  (@floor, @dip) = (dip.power, dip)
}

// Running totals of some bins. This is scratch space, which is kept from one period to the next.
pub type Totals { weights: List<i32> = [], dimmings: List<i32> = [] }

pub fn Totals.new() -> Totals { Totals {} }

// Offers `best` the best of the boxes that are dimmer than the rest of the fold, and that start in
// the first `count` of `bins`. Those begin at the fold's bin `first`, and go on into a second lap
// if need be, so that a box which wraps is like any other. `widths` are in order.
//
// The whole fold's dimmings have to add up to 0, and an empty bin can't have any.
pub simd fn Totals.scan(
  edit self,
  bins: [Tally],
  first: Size,
  count: Size,
  widths: [Width],
  total_weight: i32,
  edit best: Best,
) {
  simd512.enable()
  @accumulate(bins)
  padded = count.round_up(lanes)
  bar = best.floor * rounding_margin

  // Each lane remembers the best box that it has seen, numbered in the order of the search.
  var best_powers = [F32(0); lanes], best_numbers = [u32(0); lanes]
  for which, width in widths {
    (weights, weights_to_end) = (@weights[..padded], @weights[width..width + padded])
    (dimmings, dimmings_to_end) = (@dimmings[..padded], @dimmings[width..width + padded])
    var at: Size = 0
    while at + lanes <= padded {
      var insides = [i32(0); lanes], dims = [i32(0); lanes]
      for k in 0..lanes {
        insides[k] = weights_to_end[at + k] -% weights[at + k]
        dims[k] = dimmings_to_end[at + k] -% dimmings[at + k]
      }

      // Dividing is slow, so it's skipped where every box is plainly below the floor.
      if bar == 0.0
          or masks.bitmask_x16(k => {
            F32(dims[k]) * F32(dims[k]).abs()
              > bar * F32(insides[k]) * F32(total_weight -% insides[k])
          }) != 0 {
        (number, left) = (u32(which * padded + at), i32(count - at))
        for k in 0..lanes {
          box_power = power(dims[k], insides[k], total_weight -% insides[k])
          is_better = (box_power > best_powers[k]) & (i32(k) < left)
          best_numbers[k] = if is_better { number } else { best_numbers[k] }
          best_powers[k] = if is_better { box_power } else { best_powers[k] }
        }
      }

      at += lanes
    }
  }

  for k in 0..lanes {
    if best_powers[k] == 0.0 or best_powers[k] < best.floor { continue }
    number = best_numbers[k] + k
    best.offer(Dip {
      start: first + number % padded,
      width: widths[number / padded],
      power: best_powers[k],
    })
  }
}

// Item i becomes the total of the first i bins. In a second lap a total may wrap around an i32,
// which leaves the differences exact.
inline fn Totals.accumulate(edit self, bins: [Tally]) {
  @weights.grow_to(bins.size + lanes, 0)
  @dimmings.grow_to(bins.size + lanes, 0)
  edit weights = @weights[..bins.size]
  edit dimmings = @dimmings[..bins.size]
  var weight: i32 = 0, dimming: i32 = 0
  for i, bin in bins {
    (weights[i], dimmings[i]) = (weight, dimming)
    (weight, dimming) = (weight +% bin.weight(), dimming +% bin.dimming())
  }
}
