// A range for a total weight and one for a total dimming, in 16 bits each.
//
// The four ends share a word, so that adding two ranges is one addition, and a vector can gather
// them. Whoever makes ranges has to keep each part of a sum within its 16 bits, apart from the
// least dimming, which is on top and may wrap around.

pub type Range = u64

pub inline fn new(
  least_weight: Int,
  most_weight: Int,
  least_dimming: Int,
  most_dimming: Int,
) -> Range {
  claim stands_for(result, Ends { least_weight, most_weight, least_dimming, most_dimming })

  u64(u16(least_weight))
    | (u64(u16(most_weight - least_weight)) << 16)
    | (u64(u16(most_dimming - least_dimming)) << 32)
    | (u64(u16.wrap(least_dimming)) << 48)
}

// These wrap around, which leaves their differences across a box exact.
pub inline fn least_weight(range: Range) -> i16 { i16.wrap(range) }

pub inline fn most_weight(range: Range) -> i16 { i16.wrap(range +% (range >> 16)) }

pub inline fn least_dimming(range: Range) -> i16 { i16.wrap(range >> 48) }

pub inline fn most_dimming(range: Range) -> i16 { i16.wrap((range >> 48) +% (range >> 32)) }

// A range's four ends, with no limit on their size.
pub spec data Ends { least_weight: Int, most_weight: Int, least_dimming: Int, most_dimming: Int }

pub spec fn stands_for(range: Range, ends: Ends) -> Bool {
  range
    == (
      ends.least_weight
        + (ends.most_weight - ends.least_weight) * (1 << 16)
        + (ends.most_dimming - ends.least_dimming) * (1 << 32)
        + ends.least_dimming * (1 << 48)
    ).floor_mod(1 << 64)
}

pub spec fn Ends.fit(self) -> Bool {
  0 <= @least_weight <= @most_weight < 1 << 16 and 0 <= @most_dimming - @least_dimming < 1 << 16
}

// Adding two ranges adds each of their ends.
pub proof fn ends_add_up(a: Range, b: Range, x: Ends, y: Ends) {
  require stands_for(a, x), stands_for(b, y)

  claim stands_for(a +% b, Ends {
    least_weight: x.least_weight + y.least_weight,
    most_weight: x.most_weight + y.most_weight,
    least_dimming: x.least_dimming + y.least_dimming,
    most_dimming: x.most_dimming + y.most_dimming,
  })
}

// Ends that fit are read back, but for multiples of 2^16.
pub proof fn ends_read_back(range: Range, ends: Ends) {
  require stands_for(range, ends), ends.fit()

  claim (least_weight(range) - ends.least_weight) % (1 << 16) == 0
  claim (most_weight(range) - ends.most_weight) % (1 << 16) == 0
  claim (least_dimming(range) - ends.least_dimming) % (1 << 16) == 0
  claim (most_dimming(range) - ends.most_dimming) % (1 << 16) == 0
}
