// Finds the boxes that may reach a floor, in a fold of the sketch.
import masks
import cpu/simd512
import ./boxes { Patch, Width, rounding_margin }
import ./ranges { Range }
import ./series { Series }
import ./sketch { Sketch, max_sketch_bins }

const lanes = 32

// Boxes are first tried together, in groups of up to this many widths that are within this
// percentage of the first.
const group_size = 6
const group_percent = 170

// This is room for a fold, and for its widest box to go on into a second lap.
const max_width = max_sketch_bins / 4
const room = max_sketch_bins + max_width + lanes

type Edge = Int where 0 <= it < max_sketch_bins
type NarrowWidth = Int where 1 <= it <= max_width

// The sketch's totals at each edge of a fold.
data Edges {
  least_weights: [i16; room] = [0; room],
  most_weights: [i16; room] = [0; room],
  least_dimmings: [i16; room] = [0; room],
  most_dimmings: [i16; room] = [0; room],
}

// A bar's `weight_scale` has this many bits after the point. In `passes`, the weights go through
// one more high product than the dimming does, which drops 16 bits, and are shifted up by 3 in all.
const weight_scale_bits = 13

// That leaves a u16 with room for numbers up to this.
const max_weight_scale = F64(1 << (16 - weight_scale_bits))

// A box passes if its dimming squared is at least some multiple of the weights inside and outside
// it. These put that test in 16 bits, where all rounding is in the box's favor.
type Bar {
  min_dimming: i16,  // a box with less can't pass, even if it's made of the most extreme readings
  max_dimming: i16,  // a box with this much always passes
  dimming_scale: u16,
  weight_scale: u16,
  total_weight: i16,
}
  claim @min_dimming >= 1 and 1 <= @dimming_scale <= i16.max_value() / 2
  claim @max_dimming == min(u16.max_value() / @dimming_scale, i16.max_value())

// The test that `passes` stands in for, with no rounding and no limit on the size of a number.
spec fn Bar.is_met(self, dimming: Int, inside: Int, outside: Int) -> Bool {
  scaled = dimming * @dimming_scale
  dimming >= @min_dimming
    and (scaled * scaled) << weight_scale_bits >= inside * outside * @weight_scale
}

fn Bar.of(series: Series, sketch: Sketch, floor: F32) -> Bar {
  low = F64(floor * rounding_margin)
  multiple = low * (sketch.units.weight / sketch.units.dimming).powi(2)

  // The dimming is scaled up to keep its precision, as far as the weights' scale can match.
  scale = (max_weight_scale / multiple).sqrt().to_int_clamped(1, i16.max_value() / 2)
  min_weight = low / (low + sketch.max_slope.powi(2)) * F64(series.total_weight)
  Bar {
    min_dimming: i16(
      (sketch.max_slope * min_weight / sketch.units.dimming).to_int_clamped(1, i16.max_value())
    ),
    max_dimming: i16(min(u16.max_value() / scale, i16.max_value())),
    dimming_scale: u16(scale),
    weight_scale: u16(
      (multiple * F64((scale * scale) << weight_scale_bits)).to_int_clamped(0, u16.max_value())
    ),
    total_weight: ranges.least_weight(sketch.total),
  }
}

inline fn Bar.passes(self, dimming: i16, inside: i16, outside: i16) -> Bool {
  // It passes if any box with no more dimming, and no less weight inside and out, meets the bar.
  claim every box_dimming in 1..dimming + 1, box_inside in max(inside, 0)
    ..1 << 15, box_outside in max(outside, 0)..(1 << 15) - box_inside {
      if @is_met(box_dimming, box_inside, box_outside) { result }
    }

  scaled = u16.wrap(min(dimming, @max_dimming)) *% @dimming_scale
  needed = high_product(
    u16.wrap(min(max(inside, 0), 0x3fff)) <<% 2,
    high_product(u16.wrap(max(outside, 0)) <<% 1, @weight_scale),
  )

  prove every box_dimming in 1..dimming + 1, box_inside in max(inside, 0)
      ..1 << 15, box_outside in max(outside, 0)..(1 << 15) - box_inside {
        if @is_met(box_dimming, box_inside, box_outside) { high_product(scaled, scaled) >= needed }
      } by {
    needed_is_low(
      min(max(inside, 0), 0x3fff),
      max(outside, 0),
      box_inside,
      box_outside,
      @weight_scale,
    )
    scaled_is_high(self, dimming, box_dimming, box_inside, box_outside)
  }

  (dimming >= @min_dimming) & (high_product(scaled, scaled) >= needed)
}

inline fn high_product(a: u16, b: u16) -> u16 { u16((u32(a) * u32(b)) >> 16) }

proof fn needed_is_low(inside: Int, outside: Int, box_inside: Int, box_outside: Int, scale: Int) {
  require 0 <= inside <= box_inside, 0 <= outside <= box_outside, 0 <= scale

  claim ((4 * inside * ((2 * outside * scale) >> 16)) >> 16) << 29
    <= box_inside * box_outside * scale
}

// A dimming that's cut down to `max_dimming` is still more than any weights can call for.
proof fn scaled_is_high(bar: Bar, dimming: i16, box_dimming: Int, inside: Int, outside: Int) {
  require 1 <= box_dimming <= dimming, 0 <= inside, 0 <= outside, inside + outside < 1 << 15
  require bar.is_met(box_dimming, inside, outside)

  spec scaled = min(dimming, bar.max_dimming) * bar.dimming_scale
  claim (scaled * scaled) << weight_scale_bits >= inside * outside * bar.weight_scale

  if dimming <= bar.max_dimming {
    least = box_dimming * bar.dimming_scale
    prove 0 <= least <= scaled
    prove least * least <= scaled * scaled
  } else {
    prove scaled >= 49_152
    prove (inside - outside) * (inside - outside) >= 0
  }
}

// The boxes that have passed, of those that start in one vector of bins.
data Passed { starts: u32 = 0, narrowest: Size = 0, widest: Size = 0 }

pub type Sieve {
  bar: Bar,
  total: Range,
  edges: Box<Edges> = Box.of(Edges {}),
  passed: List<Passed> = [],
}

pub fn Sieve.new(series: Series, sketch: Sketch, floor: F32) -> Sieve {
  Sieve { bar: Bar.of(series, sketch, floor), total: sketch.total }
}

// Sets `patches` to cover every box in `suspects` that has as much power as the floor.
pub simd fn Sieve.narrow(
  edit self,
  totals: [Range],
  widths: [Width],
  suspects: [Patch],
  edit patches: List<Patch>,
) {
  require totals.size % lanes == 0, totals.size <= max_sketch_bins, not widths.is_empty()

  simd512.enable()
  @edges.unpack(totals, 0, 0)
  @edges.unpack(
    totals.first_items(widths[widths.size - 1].round_up(lanes) + lanes),
    totals.size,
    @total,
  )
  patches.clear()
  for patch in suspects {
    @sift(patch, widths, totals.size)
    for block, found in @passed {
      if found.starts == 0 { continue }
      skipped = found.starts.trailing_zeros()
      patches.push(Patch {
        start: (patch.start + block * lanes + skipped) % totals.size,
        count: found.starts.bit_width() - skipped,
        narrowest: found.narrowest,
        widest: found.widest,
      })
    }
  }
}

// Says whether any box may have as much power as the floor, given a fold of a coarse sketch.
pub fn Sieve.passes_any(edit self, totals: [Range], widths: [Width]) -> Bool {
  // A box's edges are each covered by the even one at or before it.
  var halves = List<Width>(), patches = List<Patch>()
  for width in widths {
    for half in [width / 2, (width + 1) / 2] {
      if half > (halves.last() else 0) { halves.push(half) }
    }
  }

  every_box = Patch { start: 0, count: totals.size, narrowest: 0, widest: halves.size - 1 }
  @narrow(totals, halves, [every_box], edit patches)
  not patches.is_empty()
}

// Sets `passed` to have an item for each vector of the patch's starts.
inline fn Sieve.sift(edit self, patch: Patch, widths: [Width], bin_count: Size) {
  require bin_count.is_power_of_two(), bin_count <= max_sketch_bins

  block_count = patch.count.ceil_div(lanes)
  @passed.clear()
  @passed.grow_to(block_count, Passed {})
  bar = @bar
  var from = patch.narrowest
  while from <= patch.widest {
    var last = min(from + group_size - 1, patch.widest)
    while 100 * widths[last] > group_percent * widths[from] { last -= 1 }
    var group = [NarrowWidth(1); group_size]
    for k in 0..group_size { group[k] = widths[min(from + k, last)] }
    for block in 0..block_count {
      at = (patch.start +% block *% lanes) & (bin_count - 1)
      if @edges.passes(bar, at, group) == 0 { continue }
      edit passed = @passed[block]
      for which in from..=last {
        starts = @edges.passes(bar, at, [NarrowWidth(widths[which])])
        if starts == 0 { continue }
        if passed.starts == 0 { passed.narrowest = which }
        (passed.starts, passed.widest) = (passed.starts | starts, which)
      }
    }

    from = last + 1
  }
}

inline fn Edges.unpack(edit self, totals: [Range], first: Size, offset: Range) {
  require first + totals.size <= room

  for i, total in totals {
    @least_weights[first + i] = ranges.least_weight(total) +% ranges.least_weight(offset)
    @most_weights[first + i] = ranges.most_weight(total) +% ranges.most_weight(offset)
    @least_dimmings[first + i] = ranges.least_dimming(total) +% ranges.least_dimming(offset)
    @most_dimmings[first + i] = ranges.most_dimming(total) +% ranges.most_dimming(offset)
  }
}

// Returns a bit for each start from `at` on, which is set unless no box of these widths can pass.
inline fn Edges.passes<n>(self, bar: Bar, at: Edge, widths: [NarrowWidth; n]) -> u32 {
  (narrowest, widest) = (widths[0], widths[n - 1])
  var dimmings = [i16(0); lanes]
  for which in 0..n {
    for k in 0..lanes {
      dimmings[k] =
        max(dimmings[k], @most_dimmings[at + widths[which] + k] -% @least_dimmings[at + k])
    }
  }

  masks.bitmask_x32(k => {
    least_inside = @least_weights[at + narrowest + k] -% @most_weights[at + k]
    most_inside = @most_weights[at + widest + k] -% @least_weights[at + k]
    bar.passes(dimmings[k], least_inside, bar.total_weight -% most_inside)
  })
}
