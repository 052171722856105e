// A tally is the weight of some readings and their weighted dimming, as whole numbers. Those add
// exactly and in any order, so a difference of running totals loses nothing.
//
// Both share one word, with the weight in its low half, so that folding a reading is one addition.
// Whoever makes tallies has to keep each half's total within an i32.

pub type Tally { word: Int = 0 }

pub fn Tally.new(weight: i32, dimming: i32) -> Tally {
  require weight >= 0

  claim result.weight() == weight and result.dimming() == dimming

  Tally { word: Int(dimming) * (1 << 32) + weight }
}

pub fn Tally.empty() -> Tally { Tally {} }

pub inline fn Tally.plus(self, other: Tally) -> Tally { Tally { word: @word +% other.word } }

pub fn Tally.minus(self, part: Tally) -> Tally { Tally { word: @word -% part.word } }

pub inline fn Tally.weight(self) -> i32 { i32.wrap(@word) }

pub inline fn Tally.dimming(self) -> i32 { i32(@word >> 32) }

// Neither half of a sum spills into the other.
pub proof fn halves_add_separately(a: Tally, b: Tally) {
  require a.weight() >= 0, b.weight() >= 0, Int(a.weight()) + b.weight() <= i32.max_value()
  require i32.min_value() <= Int(a.dimming()) + b.dimming() <= i32.max_value()

  claim a.plus(b).weight() == Int(a.weight()) + b.weight()
  claim a.plus(b).dimming() == Int(a.dimming()) + b.dimming()
}

pub spec fn packed(weight: Int, dimming: Int) -> Int { dimming * (1 << 32) + weight }

// The tally is this packed number, apart from any wrapping around.
pub spec fn Tally.stands_for(self, number: Int) -> Bool { (@word - number) % (1 << 64) == 0 }
