// Measures stretches of a log in order of time, with no folding.
import parallel
import ./columns { Column, Log }
import ./ranks

// A longer gap than this, in days, ends a night.
const max_gap = 4.0 / 24.0

// In a log without gaps, whatever lasts more days than this is taken for drift.
const max_length = 1.0

// A stretch is widened while the readings beside it score this much, which noise seldom does.
const min_edge_score = 3.7

pub table Kind | sign: F64 {
  dip          | 1.0
  flare        | -1.0
}

// The readings from `from` up to, but not including, `to`. A flare's depth is its height.
pub data Stretch { from: Int, to: Int, kind: Kind = :dip }

// These are weighted sums. A dimming is the fraction of the median flux that's missing.
data Sums { weight: F64 = 0.0, dimming: F64 = 0.0, squares: F64 = 0.0 }

pub type Curve {
  pub readonly times: Column,
  totals: List<Sums>,  // item i is for the first i readings
  nights: List<Stretch>,
}

// `log` has no drift.
pub fn Curve.of(log: Log) -> Curve {
  require log.size() > 0

  (times, fluxes, weights) =
    (log.times.value[..], log.fluxes.value[..log.size()], log.weights.value[..log.size()])
  median = ranks.median(fluxes)
  var total = Sums {}, totals = List<Sums>(), nights = List<Stretch>(), dusk = 0
  totals.reserve_exact(times.size + 1)
  totals.push(total)
  for i, time in times {
    dimming = 1.0 - fluxes[i] / median
    total.weight += weights[i]
    total.dimming += weights[i] * dimming
    total.squares += weights[i] * dimming * dimming
    totals.push(total)
    if i + 1 == times.size or times[i + 1] - time > max_gap {
      nights.push(Stretch { from: dusk, to: i + 1 })
      dusk = i + 1
    }
  }

  Curve { times: log.times, totals, nights }
}

pub fn Curve.whole(self, kind: Kind) -> Stretch { Stretch { from: 0, to: @times.size, kind } }

inline fn Curve.sums(self, stretch: Stretch) -> Sums {
  (before, through) = (@totals[stretch.from], @totals[stretch.to])
  Sums {
    weight: through.weight - before.weight,
    dimming: stretch.kind.sign * (through.dimming - before.dimming),
    squares: through.squares - before.squares,
  }
}

pub fn Curve.length(self, stretch: Stretch) -> F64 { @times[stretch.to - 1] - @times[stretch.from] }

pub fn Curve.depth(self, stretch: Stretch) -> F64 { @sums(stretch).dimming / @sums(stretch).weight }

// Divided by the noise, this is a score: the depth over its standard error.
pub fn Curve.strength(self, stretch: Stretch) -> F64 {
  @sums(stretch).dimming / @sums(stretch).weight.sqrt()
}

pub fn Curve.squares_outside(self, stretch: Stretch) -> F64 {
  @totals[stretch.from].squares + @sums(Stretch { from: stretch.to, to: @times.size }).squares
}

pub fn Curve.noise_outside(self, stretch: Stretch) -> F64 {
  (@squares_outside(stretch) / F64(@times.size - (stretch.to - stretch.from))).sqrt()
}

// A strength to reach. Most stretches can be seen to fall short of it without a root or a division.
data Mark { strength: F64, signed_square: F64 }

inline fn Mark.of(strength: F64) -> Mark {
  // Outside this range, the products in `falls_short` could overflow or lose their precision.
  square = strength * strength
  if not 1e-120 < square < 1e120 { return Mark { strength, signed_square: -F64.infinity() } }
  Mark { strength, signed_square: strength * strength.abs() - 1e-9 * square }
}

// If this is false, the stretch may still fall short.
inline fn Curve.falls_short(self, stretch: Stretch, mark: Mark) -> Bool {
  sums = @sums(stretch)
  sums.dimming * sums.dimming.abs() < mark.signed_square * sums.weight
}

// The strongest stretch so far.
data Leader { stretch: Stretch, mark: Mark }

inline fn Curve.leader(self, stretch: Stretch) -> Leader {
  Leader { stretch, mark: Mark.of(@strength(stretch)) }
}

inline fn Curve.challenge(self, edit leader: Leader, other: Stretch) {
  if @falls_short(other, leader.mark) { return }
  challenger = @leader(other)
  if challenger.mark.strength > leader.mark.strength and @length(other) <= max_length {
    leader = challenger
  }
}

// Returns the strongest stretch in `range` that's within one night. One that ran on into the next
// could join two transits into one dip.
pub fn Curve.strongest(self, range: Stretch) -> Stretch {
  parts = @nights
    .map(night => Stretch {
      ..range,
      from: max(night.from, range.from),
      to: min(night.to, range.to),
    })
    .filter(part => part.from < part.to)
  var best = @leader(Stretch { ..range, to: range.from + 1 })
  for found in parallel.map(parts, part => @strongest_in_night(part)) {
    @challenge(edit best, found)
  }

  best.stretch
}

// Tries sizes and places in coarse steps, and then moves each end to the best reading.
fn Curve.strongest_in_night(self, night: Stretch) -> Stretch {
  require 0 <= night.from < night.to < @totals.size

  var best = @leader(Stretch { ..night, to: night.from + 1 }), size = 1
  while size <= night.to - night.from {
    step = size.ceil_div(4)
    var from = night.from
    while from + size <= night.to {
      @challenge(edit best, Stretch { ..night, from, to: from + size })
      from += step
    }

    size += size.ceil_div(2)
  }

  end = best.stretch.to
  for from in night.from..end { @challenge(edit best, Stretch { ..night, from, to: end }) }
  start = best.stretch.from
  for to in start + 1..=night.to { @challenge(edit best, Stretch { ..night, from: start, to }) }
  best.stretch
}

// Adds the edges where a stretch fades in and out, as far as the ends of its night.
pub fn Curve.widened(self, core: Stretch) -> Stretch {
  dusk = @nights[@nights.partition_point(night => night.to <= core.from)].from
  dawn = @nights[@nights.partition_point(night => night.to < core.to)].to
  reach = (core.to - core.from) / 2 + 1
  var wide = core
  while @length(wide) <= max_length {
    var wider = wide, best = min_edge_score * @noise_outside(wide)
    for size in 1..=reach {
      before = Stretch { ..wide, from: wide.from - size, to: wide.from }
      after = Stretch { ..wide, from: wide.to, to: wide.to + size }
      for edge in [before, after] {
        if dusk <= edge.from and edge.to <= dawn and @strength(edge) > best {
          best = @strength(edge)
          wider = Stretch { ..wide, from: min(wide.from, edge.from), to: max(wide.to, edge.to) }
        }
      }
    }

    if wider == wide { break }
    wide = wider
  }

  wide
}

// Tries every stretch that `length` days can hold, including those that a gap cuts short, and that
// has at least `min_strength`.
pub fn Curve.any_stretch(
  self,
  kind: Kind,
  length: F64,
  min_strength: F64,
  is_wanted: fn(Stretch) -> Bool,
) -> Bool {
  times = @times.value[..]
  mark = Mark.of(min_strength)
  var from: Size = 0, to: Size = 0
  for i, time in times {
    while time - times[from] > length { from += 1 }
    while to < times.size and times[to] - time <= length { to += 1 }
    (before, after) = (Stretch { from, to: i + 1, kind }, Stretch { from: i, to, kind })
    if @falls_short(before, mark) and @falls_short(after, mark) { continue }
    if [before, after].any(stretch => @strength(stretch) >= min_strength and is_wanted(stretch)) {
      return true
    }
  }

  false
}
