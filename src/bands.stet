// Bounds the power of the boxes whose lengths are in one band, by folding a coarse table of the
// most that each of their transits can add. That's a few vector additions for each cycle.
import masks
import cpu/simd512
import ./boxes { rounding_margin }
import ./stretches { Cells, Lengths, Limits, fit_of, full_weight }

const lanes = 64

// A fold's slots are each this many groups of starts. A cycle can begin at any group, so the table
// has a row for each.
const groups_per_slot = 4

// A rough bound on a box's weight will do if it's at most one in this many parts of the log's.
const max_rough_part = 5

// The best fit is this many units. A sum that reaches `full` could be anything.
const best_fit_units = 512.0
const full = full_weight

pub type Band {
  pub readonly lengths: Lengths,
  group_ticks: F64,
  lead_ticks: F64,
  group_count: Size,
  row_size: Size,
  fits: List<u16>,
  weights: List<u16>,  // in units of which the log has `full`
  fit_per_slot: F64,   // the mean of `fits`
  most_weight: u16,
  power_per_ratio: F64,  // turns a fit over the weight outside into a power
}
  claim every weight in @weights { weight <= @most_weight }

// `limits` are what `stretches.survey` found for `lengths`.
pub simd fn Band.of(
  take limits: Limits,
  lengths: Lengths,
  cells: Cells,
  total_weight: i32,
) -> Band {
  Limits { fits, weights } = take limits
  group_count = fits.size
  row_size = group_count.ceil_div(groups_per_slot) + lanes
  fit_scale = F32(best_fit_units) / max(fit_of(largest_of(fits)), 1.0)
  var slot_fits = in_rows(fits, row_size), total_fit = 0
  for edit fit in slot_fits {
    // This rounds up, past any error in the product.
    fit = if fit == 0 {
      0
    } else {
      u16((fit_of(fit) * fit_scale + 1.01).to_int_clamped(0, full))
    }
  }

  for fit in slot_fits { total_fit +%= fit }
  slot_weights = in_rows(weights, row_size)
  most_weight = largest_of(slot_weights)
  Band {
    lengths,
    group_ticks: F64(cells.size * lengths.scale),
    lead_ticks: F64(cells.size * cells.lead),
    group_count,
    row_size,
    fits: slot_fits,
    weights: slot_weights,
    fit_per_slot: F64(total_fit) / F64(group_count),
    most_weight,
    power_per_ratio: F64(full) / F64(total_weight) / F64(fit_scale) / F64(rounding_margin),
  }
}

inline fn largest_of(xs: [u16]) -> u16 {
  claim every x in xs { x <= result }

  var largest: u16 = 0
  for x in xs { largest = max(largest, x) }
  largest
}

// Returns the most of `groups` in the slot that begins at each. A cycle begins somewhere within its
// group, so a slot's starts reach into one more.
inline fn in_rows(take groups: List<u16>, row_size: Size) -> List<u16> {
  require groups.size.ceil_div(groups_per_slot) <= row_size

  claim every first in 0..groups_per_slot, slot in 0..(old groups).size.ceil_div(groups_per_slot) {
    covers_slot(result[first * row_size + slot], old groups, groups_per_slot * slot + first)
  }

  slot_count = groups.size.ceil_div(groups_per_slot)
  groups.grow_to(groups_per_slot * (slot_count + 2), 0)
  var rows = List.filled(groups_per_slot * row_size, u16(0))
  for first in 0..groups_per_slot {
    edit row = rows[first * row_size..first * row_size + slot_count]
    later = groups[first..first + groups_per_slot * slot_count + 1]
    for slot in 0..slot_count {
      var most: u16 = 0
      for k in 0..=groups_per_slot { most = max(most, later[groups_per_slot * slot + k]) }
      row[slot] = most
    }
  }

  rows
}

spec fn covers_slot(limit: u16, groups: [u16], first: Int) -> Bool {
  every group in first..first + groups_per_slot + 1 { (groups.get(group) else 0) <= limit }
}

// Where each cycle of one period begins in a band's table. This is scratch space.
pub type Cycles { slot_count: Size = 0, starts: List<u32> = [] }

pub fn Cycles.new() -> Cycles { Cycles {} }

// `period` is in ticks.
inline fn Band.find_cycles(self, period: F64, edit cycles: Cycles) {
  groups = min(period / @group_ticks, F64(@group_count))
  stride = (groups * 2.0.powi(32)).to_int() else panic("a period is finite")
  cycles.slot_count = (stride >> 32) / groups_per_slot + 1
  cycles.starts.clear()
  for cycle in 0..(@group_count << 32).ceil_div(stride) {
    group = u32.wrap((cycle *% stride) >> 32)
    cycles.starts.push((group % groups_per_slot) *% u32.wrap(@row_size) +% group / groups_per_slot)
  }
}

// Adds up a slot of a table over these cycles, with no limit. A cycle adds nothing once it's past
// the end of the log, which is where its row's padding begins.
spec fn Band.true_sum(self, table: [u16], starts: [u32], slot: Int) -> Int {
  claim result >= 0

  start = starts.last() else return 0
  is_in_log = @row_size > 0 and start % @row_size + slot < @row_size - lanes
  @true_sum(table, starts[..starts.size - 1], slot)
    + if is_in_log { table.get(start + slot) else 0 } else { 0 }
}

// The sum is at least the true one, or else is `full`.
spec fn Band.bounds(self, sum: Int, table: [u16], cycles: Cycles, slot: Int) -> Bool {
  sum >= min(@true_sum(table, cycles.starts, slot), full)
}

// Returns the sums of a table over every cycle, for `lanes` slots from `slot` on.
inline fn Band.sums(self, table: [u16], cycles: Cycles, slot: Size) -> [u16; lanes] {
  claim every k in 0..lanes { @bounds(result[k], table, cycles, slot + k) }

  var starts = cycles.starts[..], sums = [u16(0); lanes]

  // The log may end before the last cycle gets this far.
  if Int(starts[starts.size - 1] % u32(@row_size)) + slot + lanes > @row_size {
    starts = starts[..starts.size - 1]
  }

  for at, start in starts {
    // A sum that has reached `full` stays there, where one that wrapped would look small.
    invariant every k in 0..lanes {
      sums[k] >= min(@true_sum(table, starts[..at], slot + k), full)
    }

    row = table[Int(start) + slot..Int(start) + slot + lanes]
    for k in 0..lanes { sums[k] = sums[k].saturating_add(row[k]) }
  }

  sums
}

inline fn Band.largest_sum(self, table: [u16], cycles: Cycles) -> u16 {
  claim every slot in 0..cycles.slot_count { @bounds(result, table, cycles, slot) }

  var most = [u16(0); lanes], slot: Size = 0
  while slot < cycles.slot_count {
    invariant slot % lanes == 0
      and every done in 0..slot { @bounds(most[done % lanes], table, cycles, done) }

    sums = @sums(table, cycles, slot)
    for k in 0..lanes { most[k] = max(most[k], sums[k]) }

    slot += lanes
  }

  largest_of(most)
}

// Returns the least weight that any box leaves outside it.
inline fn Band.least_outside(self, cycles: Cycles) -> Int {
  claim every slot in 0..cycles.slot_count { @bounds(full - result, @weights, cycles, slot) }

  rough = cycles.starts.size * Int(@most_weight)
  full - if rough <= full / max_rough_part { rough } else { Int(@largest_sum(@weights, cycles)) }
}

// Returns the bound that a period of this many ticks has at an average phase.
pub fn Band.usual_power(self, period: F64) -> F64 {
  @fit_per_slot * @cycle_count(period) * @power_per_ratio / F64(full)
}

pub fn Band.cycle_count(self, period: F64) -> F64 { F64(@group_count) * @group_ticks / period }

pub fn Band.slot_count(self, period: F64) -> F64 { period / (@group_ticks * groups_per_slot) }

// No box has as much power as `ceiling`. `promise` is how far the best phase stands out from the
// rest.
pub data Outlook { ceiling: F32, promise: F32 }

pub simd fn Band.outlook(self, period: F64, edit cycles: Cycles) -> Outlook {
  // A sum that's too large for 16 bits rules nothing out.
  claim every slot in 0..cycles.slot_count {
    if @true_sum(@fits, cycles.starts, slot) >= full { result.ceiling == F32.infinity() }
  }

  simd512.enable()
  @find_cycles(period, edit cycles)
  fit = @largest_sum(@fits, cycles)
  ceiling = F64(fit) * @power_per_ratio / F64(@least_outside(cycles))
  Outlook {
    ceiling: if fit == full { F32.infinity() } else { F32(ceiling) },
    promise: F32(F64(fit) - @fit_per_slot * @cycle_count(period)),
  }
}

// Calls `visit` with each range of starts, in ticks from phase 0, at which a box may have as much
// power as `floor`. A range may begin before phase 0.
pub simd fn Band.each_suspect(
  self,
  period: F64,
  floor: F32,
  edit cycles: Cycles,
  visit: fn(F64, F64),
) {
  simd512.enable()
  @find_cycles(period, edit cycles)
  needed =
    u16((F64(floor) * F64(@least_outside(cycles)) / @power_per_ratio).to_int_clamped(0, full))
  slot_ticks = @group_ticks * groups_per_slot
  for slot in 0..cycles.slot_count by lanes {
    sums = @sums(@fits, cycles, slot)
    var suspects = masks.bitmask_x64(k => sums[k] >= needed)
    while suspects != 0 {
      first = masks.first_set_bit(suspects)
      end = min(first + (~(suspects >> first)).trailing_zeros(), cycles.slot_count - slot)
      if end <= first { break }
      visit(
        F64(slot + first) * slot_ticks - @lead_ticks,
        F64(slot + end) * slot_ticks - @lead_ticks,
      )
      suspects &= suspects +% (u64(1) << first)
    }
  }
}
