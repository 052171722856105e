// Measures stretches of a log in order of time, with no folding.
import parallel
import cpu/simd512
import ./columns { Column, Log, Span }
import ./nights { Mark, NightTotals, max_length }
import ./rounding { Step }
import ./votes { Votes }

// Running totals are kept for one reading in this many, and worked out again for the rest.
const checkpoint_spacing = 16

// A stretch is widened while the readings beside it score this much, which noise seldom does.
const min_widening_score = 3.7

// Which way a stretch is measured. A flare's depth is its height.
pub table Kind | sign: F64 {
  dip          | 1.0
  flare        | -1.0
}

// These are weighted sums. A dimming is the fraction of the median flux that's missing.
data Sums { weight: F64 = 0.0, dimming: F64 = 0.0, squares: F64 = 0.0 }

inline fn Sums.add(edit self, weight: F64, dimming: F64) {
  @weight += weight
  @dimming += weight * dimming
  @squares += weight * dimming * dimming
}

inline fn Sums.since(self, before: Sums, kind: Kind) -> Sums {
  Sums {
    weight: @weight - before.weight,
    dimming: kind.sign * (@dimming - before.dimming),
    squares: @squares - before.squares,
  }
}

inline fn Sums.strength(self) -> F64 { nights.strength(@weight, @dimming) }

inline fn Sums.reaches(self, mark: Mark) -> Bool {
  not mark.is_above(@weight, @dimming) and @strength() >= mark.strength
}

pub type Curve {
  pub readonly times: Column,
  weights: Column,
  dimmings: List<F64>,
  checkpoints: List<Sums>,  // item i is for the first i * checkpoint_spacing readings
  nights: List<Span>,
}

// `log` has no drift, and `step` is how its fluxes were rounded before that was removed.
pub simd fn Curve.of(take log: Log, step: Step) -> Curve {
  require log.size() > 0

  simd512.enable()
  Log { times, fluxes, weights, airmasses: _, known_step: _ } = take log
  median = rounding.middle(fluxes.value, Votes.of(weights.value), step)
  var dimmings = fluxes.into_owned()
  for edit flux in dimmings { flux = 1.0 - flux / median }

  var total = Sums {}, checkpoints = List<Sums>()
  checkpoints.reserve_exact(dimmings.size / checkpoint_spacing + 1)
  checkpoints.push(total)
  each_weight = weights.value[..dimmings.size]
  for i, dimming in dimmings {
    total.add(each_weight[i], dimming)
    if (i + 1) % checkpoint_spacing == 0 { checkpoints.push(total) }
  }

  Curve { nights: nights.spans_of(times.value), times, weights, dimmings, checkpoints }
}

pub fn Curve.whole(self) -> Span { Span { from: 0, to: @times.size } }

// Returns the sums for the first `count` readings.
fn Curve.total(self, count: Size) -> Sums {
  var total = @checkpoints[count / checkpoint_spacing]
  for i in count.round_down(checkpoint_spacing)..count { total.add(@weights[i], @dimmings[i]) }
  total
}

fn Curve.sums(self, span: Span, kind: Kind) -> Sums {
  @total(span.to).since(@total(span.from), kind)
}

pub fn Curve.length(self, span: Span) -> F64 { @times[span.to - 1] - @times[span.from] }

pub fn Curve.depth(self, span: Span, kind: Kind) -> F64 {
  @sums(span, kind).dimming / @sums(span, kind).weight
}

// Divided by the noise, this is a score: the depth over its standard error.
pub fn Curve.strength(self, span: Span, kind: Kind) -> F64 { @sums(span, kind).strength() }

pub fn Curve.squares_outside(self, span: Span) -> F64 {
  @total(span.from).squares + (@total(@times.size).squares - @total(span.to).squares)
}

pub fn Curve.noise_outside(self, span: Span) -> F64 {
  (@squares_outside(span) / F64(@times.size - span.size())).sqrt()
}

// Returns the strongest stretch in `range` that's within one night. One that ran on into the next
// could join two transits into one dip.
pub fn Curve.strongest(self, range: Span, kind: Kind) -> Span {
  parts = @nights
    .map(night => Span { from: max(night.from, range.from), to: min(night.to, range.to) })
    .filter(part => part.from < part.to)
  var best = Span { ..range, to: range.from + 1 }
  for found in parallel.map(parts, part => @strongest_in_night(part, kind)) {
    if @strength(found, kind) > @strength(best, kind) and @length(found) <= max_length {
      best = found
    }
  }

  best
}

fn Curve.strongest_in_night(self, night: Span, kind: Kind) -> Span {
  times = @times.value[night.from..night.to]
  (each_weight, each_dimming) =
    (@weights.value[night.from..night.to], @dimmings[night.from..night.to])
  var weights = List.filled(times.size + 1, 0.0), dimmings = List.filled(times.size + 1, 0.0)
  var total = @total(night.from)
  sign = kind.sign
  for i in 0..times.size {
    (weights[i], dimmings[i]) = (total.weight, sign * total.dimming)
    total.add(each_weight[i], each_dimming[i])
  }

  (weights[times.size], dimmings[times.size]) = (total.weight, sign * total.dimming)
  found = NightTotals { times, weights, dimmings }.strongest()
  Span { from: night.from + found.from, to: night.from + found.to }
}

// Says whether a stretch has next to nothing of its night on one side.
pub fn Curve.is_at_dusk_or_dawn(self, core: Span) -> Bool {
  night = @nights[@nights.partition_point(night => night.to <= core.from)]
  min(core.from - night.from, night.to - core.to) < nights.min_side(night.size())
}

// Adds the edges where a stretch fades in and out, as far as the ends of its night.
pub fn Curve.widened(self, core: Span, kind: Kind) -> Span {
  dusk = @nights[@nights.partition_point(night => night.to <= core.from)].from
  dawn = @nights[@nights.partition_point(night => night.to < core.to)].to
  reach = core.size() / 2 + 1
  var wide = core
  while @length(wide) <= max_length {
    var wider = wide, best = min_widening_score * @noise_outside(wide)
    for size in 1..=reach {
      if dusk <= wide.from - size {
        strength = @strength(Span { from: wide.from - size, to: wide.from }, kind)
        if strength > best {
          (best, wider) = (strength, Span { ..wide, from: wide.from - size })
        }
      }

      if wide.to + size <= dawn {
        strength = @strength(Span { from: wide.to, to: wide.to + size }, kind)
        if strength > best {
          (best, wider) = (strength, Span { ..wide, to: wide.to + size })
        }
      }
    }

    if wider == wide { break }
    wide = wider
  }

  wide
}

// Tries every stretch that `length` days can hold, including those that a gap cuts short, and that
// has at least `min_strength`.
pub fn Curve.any_stretch(
  self,
  kind: Kind,
  length: F64,
  min_strength: F64,
  is_wanted: fn(Span) -> Bool,
) -> Bool {
  (times, weights, dimmings) = (@times.value[..], @weights.value[..], @dimmings[..])
  mark = Mark.at(min_strength)
  var from: Size = 0, to: Size = 0, at_from = Sums {}, here = Sums {}, at_to = Sums {}
  for i, time in times {
    while time - times[from] > length {
      at_from.add(weights[from], dimmings[from])
      from += 1
    }

    while to < times.size and times[to] - time <= length {
      at_to.add(weights[to], dimmings[to])
      to += 1
    }

    after = at_to.since(here, kind)
    here.add(weights[i], dimmings[i])
    if here.since(at_from, kind).reaches(mark) and is_wanted(Span { from, to: i + 1 }) {
      return true
    }

    if after.reaches(mark) and is_wanted(Span { from: i, to }) { return true }
  }

  false
}
