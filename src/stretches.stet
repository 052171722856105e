// Finds how well any one stretch of the log can fit a dip, by when it starts and how long it lasts.
//
// A stretch's fit is the square of its dimming over its weight, or 0 if it's bright. However a box
// is split into transits, its own fit is at most the sum of theirs, by the Cauchy-Schwarz
// inequality.
import parallel
import cpu/simd512
import ./series { Series }
import ./tallies { Tally }

const lanes = 16
const cells_per_job = 1024

// Where a cell has more readings than this, they're taken a few at a time.
const max_clumps = 16

// Time is divided into `count` cells of `size` ticks. The first `lead` come before the first
// reading, since a box may start there and still reach it. Each is taken to be `margin` ticks
// longer at both ends, which allows for rounding.
pub data Cells { size: Int, margin: Int, lead: Size, count: Size }

// The stretches that last from `shortest` to `longest` cells. Their starts are grouped `scale`
// cells at a time, which is a power of two.
pub data Lengths { shortest: Size, longest: Size, scale: Size }
  where 2 <= shortest <= longest, 1 <= scale <= cells_per_job

// The whole log has this many units of weight.
pub const full_weight = 65_535

// The most fit and the most weight of any stretch in each group of starts, both rounded up. A fit
// is the top bits of an F32, which are in the same order as it is.
pub data Limits { fits: List<u16> = [], weights: List<u16> = [] }

const fit_shift = 15

pub inline fn fit_of(top_bits: u16) -> F32 { F32.from_bits(u32(top_bits) << fit_shift) }

// Returns the limits for each of `kinds`.
pub fn survey(series: Series, cells: Cells, kinds: [Lengths]) -> List<Limits> {
  reach = kinds.map(kind => kind.longest).max() else return []
  pieces = parallel.filled_by(cells.count.ceil_div(cells_per_job), job => {
    first = job * cells_per_job
    count = min(cells_per_job, cells.count - first)
    cuts = Cuts.of(series, cells, first, count + reach + 1)
    kinds.map(kind => cuts.survey(count, kind, series.total_weight))
  })

  List.filled_by(kinds.size, k => {
    var all = Limits {}
    all.fits.reserve_exact(cells.count.ceil_div(kinds[k].scale))
    all.weights.reserve_exact(cells.count.ceil_div(kinds[k].scale))
    for piece in pieces {
      all.fits.extend(piece[k].fits)
      all.weights.extend(piece[k].weights)
    }

    all
  })
}

// The places between clumps of readings, in some cells. In most logs a clump is one reading.
type Cuts {
  // These are the totals before each cut.
  weights: List<i32> = [],
  dimmings: List<i32> = [],

  // These are the most fit that a part of the clump before or after it can add.
  heads: List<F32> = [0.0],
  tails: List<F32> = [],

  // These are the first and last cuts where each cell may begin.
  earliest: List<u32> = [],
  latest: List<u32> = [],
}

simd fn Cuts.of(series: Series, cells: Cells, first: Size, count: Size) -> Cuts {
  var cuts = Cuts {}, edge = (first - cells.lead) * cells.size - cells.margin
  var at = series.timeline.count_before(edge)
  ticks = series.timeline.ticks[..]
  for _ in 0..=count {
    end = if ticks[at] >= edge + cells.size {
      at
    } else {
      series.timeline.count_before(edge + cells.size)
    }

    clump = if end - at <= max_clumps { 1 } else { (end - at).ceil_div(max_clumps) }
    var latest = cuts.weights.size
    cuts.earliest.push(u32(latest))
    while at < end {
      latest += Int(ticks[at] < edge + 2 * cells.margin)
      cuts.add(series.totals[at..min(at + clump, end) + 1])
      at = min(at + clump, end)
    }

    cuts.latest.push(u32(latest))
    edge += cells.size
  }

  for _ in 0..lanes { cuts.add(series.totals[at..at + 1]) }
  cuts
}

// `totals` are those before each of a clump's readings, and after its last.
inline fn Cuts.add(edit self, totals: [Tally]) {
  (before, after) = (totals[0], totals[totals.size - 1])
  var head = F32(0), tail = F32(0)
  for i in 1..totals.size - 1 {
    (early, late) = (totals[i].minus(before), after.minus(totals[i]))
    tail = larger(tail, fit(early.dimming(), early.weight()))
    head = larger(head, fit(late.dimming(), late.weight()))
  }

  @weights.push(before.weight())
  @dimmings.push(before.dimming())
  @tails.push(tail)
  @heads.push(head)
}

simd fn Cuts.survey(self, count: Size, kind: Lengths, total_weight: i32) -> Limits {
  simd512.enable()
  zeros = List.filled(count.ceil_div(kind.scale), u16(0))
  var limits = Limits { fits: zeros, weights: zeros }
  weight_scale = F64(full_weight) / F64(total_weight)
  scale_bits = kind.scale.bit_width() - 1
  for cell in 0..count {
    (first_start, last_start) = (Int(@earliest[cell]), Int(@latest[cell + 1]))
    first_end = Int(@earliest[cell + kind.shortest])
    last_end = Int(@latest[cell + kind.longest + 1])
    if first_start == last_end { continue }

    var best = [F32(0); lanes], end = first_end
    while end <= last_end {
      (weights, dimmings) = (@weights[end..end + lanes], @dimmings[end..end + lanes])
      tails = @tails[end..end + lanes]
      var fits = [F32(0); lanes]
      for start in first_start..=last_start {
        (weight, dimming, head) = (@weights[start], @dimmings[start], @heads[start])
        for k in 0..lanes {
          fits[k] = larger(fits[k], fit(dimmings[k] -% dimming, weights[k] -% weight) + head)
        }
      }

      spare = i32(last_end - end)
      for k in 0..lanes {
        best[k] = larger(best[k], if i32(k) <= spare { fits[k] + tails[k] } else { 0.0 })
      }

      end += lanes
    }

    group = cell >> scale_bits
    most_weight = F64(@weights[last_end] - @weights[first_start]) * weight_scale
    limits.fits[group] = max(limits.fits[group], u16(largest_bits(best).ceil_div(1 << fit_shift)))
    limits.weights[group] =
      max(limits.weights[group], u16((most_weight + 1.001).to_int_clamped(0, full_weight)))
  }

  limits
}

inline fn fit(dimming: i32, weight: i32) -> F32 {
  dim = F32(max(dimming, 0))
  dim * dim / F32(max(weight, 1))
}

inline fn larger(a: F32, b: F32) -> F32 {
  if b > a { b } else { a }
}

// Floats that aren't negative are in the order of their bits.
inline fn largest_bits(row: [F32; lanes]) -> u32 {
  var bits: u32 = 0
  for k in 0..lanes { bits = max(bits, row[k].bits()) }
  bits
}
