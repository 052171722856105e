// Finds the box that best fits a dip in a fold's phase bins.
import ./tallies { Tally }

// How many neighboring phases are scored at once.
pub const lanes = 16

// A box's width, in bins.
pub type Width = Int where 1 <= it <= 1 << 16

// The box that covers `width` bins from `start` on, and goes round to bin 0 if it passes the last.
pub data Dip { start: Size, width: Width, power: F32 }

// How well a box fits, up to a factor that's the same for every box and period. It's the square of
// the box's score, or negative if the box is brighter than the rest, or NaN if either is empty.
//
// Dimming is measured from the mean, so the dimming outside the box is just minus that inside.
pub inline fn power(dimming: i32, inside: i32, outside: i32) -> F32 {
  F32(dimming) * F32(dimming).abs() / (F32(inside) * F32(outside))
}

// Running totals of the bins. This is scratch space, which is kept from one period to the next.
pub type Totals { weights: List<i32> = [], dimmings: List<i32> = [] }

pub fn Totals.new() -> Totals { Totals {} }

// Returns the box with the most power, or none if no box is dimmer than the rest of the fold. Of
// those that tie, it's the first in the order of `widths`, and then of `start`.
//
// The bins' dimmings have to add up to 0, and an empty bin can't have any.
pub fn Totals.best_dip(edit self, bins: [Tally], widths: [Width]) -> Dip? {
  require bins.size % lanes == 0, widths.all(width => width < bins.size)

  size = bins.size + (try widths.max()) + 1
  @weights.grow_to(size, 0)
  @dimmings.grow_to(size, 0)
  accumulate(bins, edit @weights[..size], edit @dimmings[..size])
  scan(@weights[..size], @dimmings[..size], bins.size, widths)
}

// Item i becomes the total of the first i bins. The totals carry on into a second lap of the fold,
// so that a box which wraps is one difference like any other. There a total may itself wrap around
// an i32, which leaves the differences exact.
fn accumulate(bins: [Tally], edit weights: [i32], edit dimmings: [i32]) {
  require bins.size < weights.size, dimmings.size == weights.size

  var total = Tally.empty()
  for i, bin in bins {
    weights[i] = total.weight()
    dimmings[i] = total.dimming()
    total = total.plus(bin)
  }

  for i in bins.size..weights.size {
    weights[i] = weights[i - bins.size] +% total.weight()
    dimmings[i] = dimmings[i - bins.size] +% total.dimming()
  }
}

// Each lane remembers the best box that it has seen, numbered in the order of the search.
simd fn scan(weights: [i32], dimmings: [i32], bin_count: Size, widths: [Width]) -> Dip? {
  require bin_count < weights.size, dimmings.size == weights.size

  total_weight = weights[bin_count]
  var best_powers = [F32(0); lanes], best_numbers = [u32(0); lanes]
  for which, width in widths {
    weights_to_end = weights[width..width + bin_count]
    dimmings_to_end = dimmings[width..width + bin_count]
    var at: Size = 0
    while at + lanes <= bin_count {
      number = u32(which * bin_count + at)
      for k in 0..lanes {
        inside = weights_to_end[at + k] -% weights[at + k]
        dimming = dimmings_to_end[at + k] -% dimmings[at + k]
        box_power = power(dimming, inside, total_weight -% inside)
        is_better = box_power > best_powers[k]
        best_numbers[k] = if is_better { number } else { best_numbers[k] }
        best_powers[k] = if is_better { box_power } else { best_powers[k] }
      }

      at += lanes
    }
  }

  var best_power = F32(0), best_number = 0
  for k in 0..lanes {
    number = best_numbers[k] + k
    if best_powers[k] > best_power or (best_powers[k] == best_power and number < best_number) {
      (best_power, best_number) = (best_powers[k], number)
    }
  }

  if best_power == 0.0 { return none }
  Dip { start: best_number % bin_count, width: widths[best_number / bin_count], power: best_power }
}
