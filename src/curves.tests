import random
import ./generated
import ./rows { log_of }
import ./sample { Reading }

// Each digit is a reading that's dimmed by that many percent, and a space is the gap between
// nights.
fn curve(picture: Str) -> Curve {
  var readings = List<Reading>(), time = 0.0
  for mark in (picture + " " + "0".repeat(200)).bytes {
    time += if mark == ' ' { 0.7 } else { 0.001 }
    if mark.to_digit(10) is some(percent) {
      readings.push(Reading { time, flux: 1.0 - F64(percent) / 100.0 })
    }
  }

  Curve.of(log_of(readings), 1.0)
}

fn strongest(picture: Str) -> Span { curve(picture).strongest(curve(picture).whole(), :dip) }

test "a box is found to the reading, whatever its place and size" {
  (from, size) = (each(0, 1, 14), each(1, 2, 7, 23))
  expect strongest("0".repeat(from) + "5".repeat(size) + each("", "000"))
    == Span { from, to: from + size }
}

test "a stretch stays within one night" {
  expect strongest("0000 5555 555 0000") == Span { from: 4, to: 8 }
  expect strongest("00000555 55000000") == Span { from: 5, to: 8 }
}

test "widening adds fading edges, and stops at a sharp edge or the end of the night" {
  core = Span { from: 4, to: 8 }
  expect curve("011299992100").widened(core, :dip) == Span { from: 1, to: 10 }
  expect curve("000099990000").widened(core, :dip) == core
  expect curve("222 299992 222").widened(core, :dip) == Span { from: 3, to: 9 }
}

// The plain version works out the strength of every stretch that it tries.
fn Curve.plain_stronger(self, best: Span, other: Span, kind: Kind) -> Span {
  if @strength(other, kind) > @strength(best, kind) and @length(other) <= max_length {
    other
  } else {
    best
  }
}

fn Curve.plain_strongest(self, range: Span, kind: Kind) -> Span {
  var best = Span { ..range, to: range.from + 1 }
  for night in @nights {
    part = Span { from: max(night.from, range.from), to: min(night.to, range.to) }
    if part.from < part.to {
      best = @plain_stronger(best, @plain_strongest_in_night(part, kind), kind)
    }
  }

  best
}

fn Curve.plain_strongest_in_night(self, night: Span, kind: Kind) -> Span {
  var best = Span { ..night, to: night.from + 1 }, size = 1
  while size <= night.to - night.from {
    var from = night.from
    while from + size <= night.to {
      best = @plain_stronger(best, Span { from, to: from + size }, kind)
      from += size.ceil_div(4)
    }

    size += size.ceil_div(2)
  }

  for from in night.from..best.to { best = @plain_stronger(best, Span { ..best, from }, kind) }
  for to in best.from + 1..=night.to { best = @plain_stronger(best, Span { ..best, to }, kind) }
  best
}

// Some logs have a few fluxes and weights from the ends of their ranges.
fn any_curve(edit rng: random.Rng) -> Curve {
  var readings = generated.log(edit rng, 500)
  for _ in 0..[0, 0, 3][rng.below(3)] {
    edit reading = readings[rng.below(readings.size)]
    reading.flux = 10.0.powi(rng.between(-60, 60))
    reading.weight = 10.0.powi(rng.between(-120, 120))
  }

  Curve.of(log_of(readings), 1.0)
}

test "the strongest stretch is the plain version's" (seed: Int, kind: Kind) {
  var rng = random.new(seed)
  found = any_curve(edit rng)
  from = rng.below(found.times.size)
  for range in [found.whole(), Span { from, to: rng.between(from + 1, found.times.size) }] {
    expect found.strongest(range, kind) == found.plain_strongest(range, kind)
  }
}

test "no stretch falls short of its own strength" (seed: Int, kind: Kind) {
  var rng = random.new(seed)
  found = any_curve(edit rng)
  for from in 0..found.times.size {
    stretch = Span { from, to: rng.between(from + 1, found.times.size) }
    sums = found.sums(stretch, kind)
    expect not Mark.at(sums.strength()).is_above(sums.weight, sums.dimming)
  }
}

test "a total is what adding up the readings from the first gives" (seed: Int) {
  var rng = random.new(seed), total = Sums {}
  found = any_curve(edit rng)
  for i, dimming in found.dimmings {
    total.add(found.weights[i], dimming)
    expect found.total(i + 1) == total
  }
}

test "every stretch of a length that's strong enough is tried" (seed: Int, kind: Kind) {
  var rng = random.new(seed), tried = List<Span>(), expected = List<Span>()
  found = any_curve(edit rng)
  (length, least) = (0.3 * rng.float(), 0.01 * rng.float())
  expect not found.any_stretch(kind, length, least, stretch => {
    tried.push(stretch)
    false
  })

  for i, time in found.times.value {
    from = found.times.partition_point(other => time - other > length)
    to = found.times.partition_point(other => other - time <= length)
    expected.extend([Span { from, to: i + 1 }, Span { from: i, to }])
  }

  expect tried == expected.filter(stretch => found.strength(stretch, kind) >= least)
}
