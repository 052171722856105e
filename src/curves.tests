import random
import ./generated
import ./logs { Reading }
import ./rows { log_of }

// Each digit is a reading that's dimmed by that many percent, and a space is the gap between
// nights.
fn curve(picture: Str) -> Curve {
  var readings = List<Reading>(), time = 0.0
  for mark in (picture + " " + "0".repeat(200)).bytes {
    time += if mark == ' ' { 0.7 } else { 0.001 }
    if mark.to_digit(10) is some(percent) {
      readings.push(Reading { time, flux: 1.0 - F64(percent) / 100.0 })
    }
  }

  Curve.of(log_of(readings), 1.0)
}

fn strongest(picture: Str) -> Stretch { curve(picture).strongest(curve(picture).whole(:dip)) }

test "a box is found to the reading, whatever its place and size" {
  (from, size) = (each(0, 1, 14), each(1, 2, 7, 23))
  expect strongest("0".repeat(from) + "5".repeat(size) + each("", "000"))
    == Stretch { from, to: from + size }
}

test "a stretch stays within one night" {
  expect strongest("0000 5555 555 0000") == Stretch { from: 4, to: 8 }
  expect strongest("00000555 55000000") == Stretch { from: 5, to: 8 }
}

test "widening adds fading edges, and stops at a sharp edge or the end of the night" {
  core = Stretch { from: 4, to: 8 }
  expect curve("011299992100").widened(core) == Stretch { from: 1, to: 10 }
  expect curve("000099990000").widened(core) == core
  expect curve("222 299992 222").widened(core) == Stretch { from: 3, to: 9 }
}

// The plain version works out the strength of every stretch that it tries.
fn Curve.plain_stronger(self, best: Stretch, other: Stretch) -> Stretch {
  if @strength(other) > @strength(best) and @length(other) <= max_length { other } else { best }
}

fn Curve.plain_strongest(self, range: Stretch) -> Stretch {
  var best = Stretch { ..range, to: range.from + 1 }
  for night in @nights {
    part = Stretch { ..range, from: max(night.from, range.from), to: min(night.to, range.to) }
    if part.from < part.to {
      best = @plain_stronger(best, @plain_strongest_in_night(part))
    }
  }

  best
}

fn Curve.plain_strongest_in_night(self, night: Stretch) -> Stretch {
  var best = Stretch { ..night, to: night.from + 1 }, size = 1
  while size <= night.to - night.from {
    var from = night.from
    while from + size <= night.to {
      best = @plain_stronger(best, Stretch { ..night, from, to: from + size })
      from += size.ceil_div(4)
    }

    size += size.ceil_div(2)
  }

  for from in night.from..best.to { best = @plain_stronger(best, Stretch { ..best, from }) }
  for to in best.from + 1..=night.to { best = @plain_stronger(best, Stretch { ..best, to }) }
  best
}

// Some logs have a few fluxes and weights from the ends of their ranges.
fn any_curve(edit rng: random.Rng) -> Curve {
  var readings = generated.log(edit rng, 500)
  for _ in 0..[0, 0, 3][rng.below(3)] {
    edit reading = readings[rng.below(readings.size)]
    reading.flux = 10.0.powi(rng.between(-60, 60))
    reading.weight = 10.0.powi(rng.between(-120, 120))
  }

  Curve.of(log_of(readings), 1.0)
}

test "the strongest stretch is the plain version's" (seed: Int, kind: Kind) {
  var rng = random.new(seed)
  found = any_curve(edit rng)
  from = rng.below(found.times.size)
  for range in [
    found.whole(kind),
    Stretch { from, to: rng.between(from + 1, found.times.size), kind },
  ] {
    expect found.strongest(range) == found.plain_strongest(range)
  }
}

test "no stretch falls short of its own strength" (seed: Int, kind: Kind) {
  var rng = random.new(seed)
  found = any_curve(edit rng)
  for from in 0..found.times.size {
    stretch = Stretch { from, to: rng.between(from + 1, found.times.size), kind }
    sums = found.sums(stretch)
    expect not Mark.at(sums.strength()).is_above(sums.weight, sums.dimming)
  }
}

test "a total is what adding up the readings from the first gives" (seed: Int) {
  var rng = random.new(seed), total = Sums {}
  found = any_curve(edit rng)
  for i, dimming in found.dimmings {
    total.add(found.weights[i], dimming)
    expect found.total(i + 1) == total
  }
}

test "every stretch of a length that's strong enough is tried" (seed: Int, kind: Kind) {
  var rng = random.new(seed), tried = List<Stretch>(), expected = List<Stretch>()
  found = any_curve(edit rng)
  (length, least) = (0.3 * rng.float(), 0.01 * rng.float())
  expect not found.any_stretch(kind, length, least, stretch => {
    tried.push(stretch)
    false
  })

  for i, time in found.times.value {
    from = found.times.partition_point(other => time - other > length)
    to = found.times.partition_point(other => other - time <= length)
    expected.extend([Stretch { from, to: i + 1, kind }, Stretch { from: i, to, kind }])
  }

  expect tried == expected.filter(stretch => found.strength(stretch) >= least)
}
