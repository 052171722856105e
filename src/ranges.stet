// A range for a total weight and one for a total dimming, in 16 bits each.
//
// The four ends share a word, so that adding two ranges is one addition, and a vector can gather
// them. Whoever makes ranges has to keep each part of a sum within its 16 bits, apart from the
// least dimming, which is on top and may wrap around.

pub type Range = u64

pub inline fn new(
  least_weight: Int,
  most_weight: Int,
  least_dimming: Int,
  most_dimming: Int,
) -> Range {
  u64(u16(least_weight))
    | (u64(u16(most_weight - least_weight)) << 16)
    | (u64(u16(most_dimming - least_dimming)) << 32)
    | (u64(u16.wrap(least_dimming)) << 48)
}

// These wrap around, which leaves their differences across a box exact.
pub inline fn least_weight(range: Range) -> i16 { i16.wrap(range) }

pub inline fn most_weight(range: Range) -> i16 { i16.wrap(range +% (range >> 16)) }

pub inline fn least_dimming(range: Range) -> i16 { i16.wrap(range >> 48) }

pub inline fn most_dimming(range: Range) -> i16 { i16.wrap((range >> 48) +% (range >> 32)) }
