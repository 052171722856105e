// The readings' times as whole numbers, with an index that quickly counts those before any moment.

// A tick is about 5 ms.
pub const ticks_per_day = F64(1 << 24)

// Ticks count from the first reading.
pub type Tick = Int where 0 <= it < 1 << 60

// This many ticks are compared at once.
const lanes = 8

// Vector code may read this many ticks past the last.
pub const lookahead = 32

pub type Timeline {
  pub readonly size: Size,
  // these go on for `lookahead` more, which are later than any moment
  pub readonly ticks: List<Tick>,
  slot_bits: Int where 0 <= it < 62,
  firsts: List<u32>,  // item i counts the ticks before slot i, which begins at i << slot_bits
}

// `ticks` are in order.
pub fn Timeline.of(take ticks: List<Tick>) -> Timeline {
  require not ticks.is_empty()

  size = ticks.size
  slot_bits = (ticks[size - 1] / size).bit_width()
  var firsts = List.filled((ticks[size - 1] >> slot_bits) + 2, u32(0))
  for i, tick in ticks { firsts[(tick >> slot_bits) + 1] = u32(i + 1) }
  var count: u32 = 0
  for edit first in firsts {
    count = max(count, first)
    first = count
  }

  ticks.grow_by(lookahead, (1 << 60) - 1)
  Timeline { size, ticks, slot_bits, firsts }
}

pub inline fn Timeline.last(self) -> Tick { @ticks[@size - 1] }

pub inline fn Timeline.count_before(self, tick: Int) -> Size {
  if tick <= 0 { return 0 }
  slot = tick >> @slot_bits
  if slot >= @firsts.size - 1 { return @size }
  var low = Int(@firsts[slot]), high = Int(@firsts[slot + 1])
  while high - low > lanes {
    middle = (low + high) >> 1
    is_before = @ticks[middle] < tick
    low = if is_before { middle + 1 } else { low }
    high = if is_before { high } else { middle }
  }

  near = @ticks[low..low + lanes]
  var earlier: u8 = 0
  for k in 0..lanes {
    earlier |= if near[k] < tick { u8(1) << k } else { 0 }
  }

  low + earlier.count_ones()
}
