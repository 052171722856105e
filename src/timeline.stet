// The readings' times as whole numbers, with an index that quickly counts those before any moment.

// A tick is about 5 ms.
pub const ticks_per_day = F64(1 << 24)

// Ticks count from the first reading.
pub type Tick = Int where 0 <= it < 1 << 60

// Readings are at most 2e8 days apart, which is well short of this.
const max_span = 1 << 56

// This is later than any moment that's looked up.
const never_tick = (1 << 60) - 1

// This many ticks are compared at once.
const lanes = 8

// Vector code may read this many ticks past the last.
pub const lookahead = 32

pub type Timeline {
  pub readonly size: Size,
  // these go on for `lookahead` more, which are later than any moment
  pub readonly ticks: List<Tick>,
  slot_bits: Int where 0 <= it < 62,
  firsts: List<u32>,  // item i counts the ticks before slot i, which begins at i << slot_bits
}
  claim @size > 0 and @ticks.size == @size + lookahead
  claim every i in 0..@ticks.size, j in i..@ticks.size { @ticks[i] <= @ticks[j] }
  claim @ticks[@size - 1] < max_span and @ticks[@size] == never_tick and @slot_bits <= 56
  claim @firsts.size == (@ticks[@size - 1] >> @slot_bits) + 2
  claim every slot, first in @firsts { is_count_before(@ticks[..@size], slot << @slot_bits, first) }

// The first `count` ticks are before the moment, and no others are.
pub spec fn is_count_before(ticks: [Tick], moment: Int, count: Int) -> Bool {
  0 <= count <= ticks.size and every i, tick in ticks { (i < count) == (tick < moment) }
}

pub fn Timeline.of(take ticks: List<Tick>) -> Timeline {
  require not ticks.is_empty(), ticks.is_sorted(), ticks[ticks.size - 1] < max_span

  claim result.ticks[..result.size] == old ticks

  size = ticks.size
  slot_bits = (ticks[size - 1] / size).bit_width()
  var firsts = List.filled((ticks[size - 1] >> slot_bits) + 2, u32(0))
  spec slots = ticks.map(tick => tick >> slot_bits)
  prove every i in 0..size, j in i..size { slots[i] <= slots[j] }

  for i, tick in ticks {
    invariant every slot, first in firsts {
      first <= i and (first == 0 or slots[first - 1] + 1 == slot)
    }

    invariant every j in 0..i { j < firsts[slots[j] + 1] }

    firsts[(tick >> slot_bits) + 1] = u32(i + 1)
  }

  var count: u32 = 0
  for at, edit first in firsts {
    invariant every slot in 0..at {
      firsts[slot] <= size and every j in 0..size { (j < firsts[slot]) == (slots[j] < slot) }
    }

    invariant count <= size and every j in 0..size { (j < count) == (slots[j] + 1 < at) }

    count = max(count, first)
    first = count
  }

  prove every slot, first in firsts { is_count_before(ticks, slot << slot_bits, first) } by {
    prove every j in 0..size { (slots[j] < slot) == (ticks[j] < slot << slot_bits) } by {
      is_in_earlier_slot(ticks[j], slot, slot_bits)
    }
  }

  ticks.grow_by(lookahead, never_tick)
  Timeline { size, ticks, slot_bits, firsts }
}

pub inline fn Timeline.last(self) -> Tick { @ticks[@size - 1] }

pub inline fn Timeline.count_before(self, tick: Int) -> Size {
  claim is_count_before(@ticks[..@size], tick, result)

  if tick <= 0 { return 0 }
  slot = tick >> @slot_bits

  if slot >= @firsts.size - 1 { return @size }
  var low = Int(@firsts[slot]), high = Int(@firsts[slot + 1])
  while high - low > lanes {
    invariant 0 <= low <= high <= @size
    invariant low == 0 or @ticks[low - 1] < tick
    invariant @ticks[high] >= tick

    middle = (low + high) >> 1
    is_before = @ticks[middle] < tick
    low = if is_before { middle + 1 } else { low }
    high = if is_before { high } else { middle }
  }

  near = @ticks[low..low + lanes]
  var earlier: u8 = 0
  for k in 0..lanes {
    earlier |= if near[k] < tick { u8(1) << k } else { 0 }
  }

  low + earlier.count_ones()
}

proof fn is_in_earlier_slot(tick: Int, slot: Int, bits: Int) {
  require 0 <= tick, 0 <= slot, 0 <= bits < 62

  claim (tick >> bits < slot) == (tick < slot << bits)
}
