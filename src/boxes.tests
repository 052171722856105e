import random

// The plain version adds up every box a bin at a time.
fn plain_best_dip(bins: [Tally], widths: [Width]) -> Dip? {
  total_weight = bins.sum(bin => Int(bin.weight()))
  var best: Dip? = none
  for width in widths {
    for start in 0..bins.size {
      var inside = 0, dimming = 0
      for i in start..start + width {
        inside += bins[i % bins.size].weight()
        dimming += bins[i % bins.size].dimming()
      }

      if dimming <= 0 { continue }
      box_power = F32(dimming) * F32(dimming) / (F32(inside) * F32(total_weight - inside))
      if box_power > (best?.power else 0.0) { best = Dip { start, width, power: box_power } }
    }
  }

  best
}

// Scans the fold in pieces, from its end back, so that the order can't settle a tie.
fn Totals.best_dip(edit self, bins: [Tally], widths: [Width], floor: F32 = 0.0) -> Dip? {
  var best = Best.above(floor)
  total_weight = i32(bins.sum(bin => Int(bin.weight())))
  laps = bins.repeat(3)
  for piece in reverse 0..bins.size.ceil_div(21) {
    first = piece * 21
    @scan(
      laps[first..],
      first,
      min(21, bins.size - first),
      widths.sorted(),
      total_weight,
      edit best,
    )
  }

  best.dip
}

fn best_dip(bins: [Tally], widths: [Width], floor: F32 = 0.0) -> Dip? {
  var totals = Totals.new()
  totals.best_dip(bins, widths, floor)
}

// Small numbers make ties, and the largest make the second lap's totals wrap.
table Range | limit: Int {
  tiny      | 2
  medium    | 1000
  largest   | (1 << 31) - 1
}

// About a third of the bins are empty, and the dimmings add up to 0.
fn random_bins(edit rng: random.Rng, count: Size, range: Range) -> List<Tally> {
  limit = min(range.limit, Range.largest.limit / count)
  var bins = List<Tally>(), total_dimming = 0
  for _ in 1..count {
    dimming = rng.between(-limit / 2, limit / 2)
    if rng.below(3) == 0 {
      bins.push(Tally.empty())
    } else {
      bins.push(Tally(i32(limit - rng.below(2)), i32(dimming)))
      total_dimming += dimming
    }
  }

  bins.push(Tally(i32(limit), i32(-total_dimming)))
  rng.shuffle(edit bins)
  bins
}

test "the best box is the plain version's, even in reused scratch space" (seed: Int, range: Range) {
  var rng = random.new(seed), totals = Totals.new()
  for _ in 0..3 {
    bins = random_bins(edit rng, lanes * rng.between(1, 4), range)
    widths = List.filled_by(rng.below(4), _ => Width(rng.between(1, bins.size - 1)))
    expect totals.best_dip(bins, widths) == plain_best_dip(bins, widths.sorted())
  }
}

test "turning the fold doesn't change the best power" (seed: Int, range: Range, turn: u8) {
  var rng = random.new(seed)
  bins = random_bins(edit rng, 48, range)
  turned = List.filled_by(48, i => bins[(i + turn) % 48])
  expect best_dip(turned, [1, 5, 12])?.power == best_dip(bins, [1, 5, 12])?.power
}

// Four bins of 32 have a dimming of 7, and the rest have -1.
fn bins_with_dip(start: Int, sign: i32) -> List<Tally> {
  List.filled_by(32, i => Tally(1, sign * if (i - start).floor_mod(32) < 4 { 7 } else { -1 }))
}

test "a dip is found at every phase, including those where it wraps" {
  start = each(0..32)
  expect best_dip(bins_with_dip(start, 1), [2, 3, 4, 6]) == Dip { start, width: 4, power: 7.0 }
}

test "a bump isn't a dip" {
  expect best_dip(bins_with_dip(8, -1), [4]) == Dip { start: 0, width: 4, power: 1.0 / 7.0 }
}

test "a flat or empty fold has no dip" {
  expect best_dip(List.filled(16, Tally(each(0, 5), 0)), [1, 4]) is none
}

test "a box counts if its power is at least the floor" {
  bins = bins_with_dip(30, 1)
  expect best_dip(bins, [3, 4], 7.0) == Dip { start: 30, width: 4, power: 7.0 }
  expect best_dip(bins, [3, 4], F32(7).nextafter(8.0)) is none
}

test "joining patches loses no box" (seed: Int) {
  var rng = random.new(seed)
  before = List.filled_by(rng.below(6), _ => {
    narrowest = rng.below(3)
    Patch {
      start: rng.below(64),
      count: 1 + rng.below(1 << rng.below(7)),
      narrowest,
      widest: rng.between(narrowest, 2),
    }
  })

  var after = copy before
  join(edit after, [1, 2, 9], 64)
  for patch in before {
    for i in 0..patch.count {
      expect after.any(joined => {
        (patch.start + i - joined.start).floor_mod(64) < joined.count
          and joined.narrowest <= patch.narrowest
          and patch.widest <= joined.widest
      })
    }
  }
}
