// Finds a log's nights, and the strongest stretch in one. A stretch's strength is its weighted
// dimming over the root of its weight.
import cpu/simd512
import ./columns { Span }

const lanes = 8

// In a log without gaps, whatever lasts more days than this is taken for drift.
pub const max_length = 1.0

// A longer gap than this, in days, ends a night.
const max_gap = 4.0 / 24.0

// Returns each night's readings. `times` has at least one.
pub fn spans_of(times: [F64]) -> List<Span> {
  var found = List<Span>(), dusk = 0
  for i in 1..times.size {
    if times[i] - times[i - 1] > max_gap {
      found.push(Span { from: dusk, to: i })
      dusk = i
    }
  }

  found.push(Span { from: dusk, to: times.size })
  found
}

// It takes this many of a night's `size` readings to show that it goes on beside a stretch.
pub inline fn min_side(size: Int) -> Int { 2 + size / 32 }

pub inline fn strength(weight: F64, dimming: F64) -> F64 { dimming / weight.sqrt() }

// A strength to reach. Most stretches can be seen to fall short of it without a root or a division.
pub type Mark { pub readonly strength: F64, signed_square: F64 }

pub inline fn Mark.at(level: F64) -> Mark {
  // Outside this range, the products in `is_above` could overflow or lose their precision.
  square = level * level
  if not 1e-120 < square < 1e120 {
    return Mark { strength: level, signed_square: -F64.infinity() }
  }

  Mark { strength: level, signed_square: level * level.abs() - 1e-9 * square }
}

// If this is false, the stretch may still fall short.
pub inline fn Mark.is_above(self, weight: F64, dimming: F64) -> Bool {
  dimming * dimming.abs() < @signed_square * weight
}

// Item i of `weights` and `dimmings` is a running total before reading i, and the last is after
// them all.
pub data NightTotals { times: [F64], weights: [F64], dimmings: [F64] }
  where weights.size == times.size + 1, dimmings.size == weights.size

// The strongest stretch so far.
data Leader { span: Span, mark: Mark }

// Tries sizes and places in coarse steps, and then moves each end to the best reading.
pub simd fn NightTotals.strongest(self) -> Span {
  require not @times.is_empty()

  simd512.enable()
  count = @times.size
  var best = @leader(0, 1), size = 1
  while size <= count {
    step = size.ceil_div(4)
    var from: Size = 0
    while step < lanes and from + size + lanes <= count {
      from += @places_to_skip(from, size, best.mark).round_up(step)
      if from + size + lanes > count { break }
      @challenge(edit best, from, from + size)
      from += step
    }

    while from + size <= count {
      @challenge(edit best, from, from + size)
      from += step
    }

    size += size.ceil_div(2)
  }

  end = best.span.to
  for from in 0..end { @challenge(edit best, from, end) }
  start = best.span.from
  for to in start + 1..=count { @challenge(edit best, start, to) }
  best.span
}

// Returns how many stretches of this size, from `first` on, are seen to fall short of the mark.
inline fn NightTotals.places_to_skip(self, first: Size, size: Size, mark: Mark) -> Size {
  var from = first
  while from + size + lanes <= @weights.size {
    var hopeful: u8 = 0
    for k in 0..lanes {
      weight = @weights[from + size + k] - @weights[from + k]
      dimming = @dimmings[from + size + k] - @dimmings[from + k]
      hopeful |= if mark.is_above(weight, dimming) { 0 } else { u8(1) << k }
    }

    if hopeful != 0 { return from - first + hopeful.trailing_zeros() }
    from += lanes
  }

  from - first
}

inline fn NightTotals.leader(self, from: Size, to: Size) -> Leader {
  Leader {
    span: Span { from, to },
    mark: Mark.at(strength(@weights[to] - @weights[from], @dimmings[to] - @dimmings[from])),
  }
}

inline fn NightTotals.challenge(self, edit leader: Leader, from: Size, to: Size) {
  if leader.mark.is_above(@weights[to] - @weights[from], @dimmings[to] - @dimmings[from]) { return }
  challenger = @leader(from, to)
  if challenger.mark.strength > leader.mark.strength
      and @times[to - 1] - @times[from] <= max_length {
    leader = challenger
  }
}
