// A small, rounded copy of the readings' running totals, which is quick to fold.
//
// A fold of the readings visits each of them. A fold of the sketch looks up the totals at each
// bin's edge, eight at a time, and gives a narrow range for each in place of its exact value.
import parallel
import cpu/simd
import cpu/simd512
import ./columns { Span }
import ./ranges { Range }
import ./series { Series }
import ./tallies { Tally }
import ./timeline { ticks_per_day }
import ./trials { BinBits, Days, Grid, Trial, cycle_ticks, phase_per_tick }
import ./whole

const lanes = 8

// A coarse sketch is only folded at every second edge, and each of its ranges covers the next edge
// too.
pub table Grain | cells_in_shortest_box: F64 | skipped_bits: Size {
  fine          | 32.0                       | 0
  coarse        | 12.0                       | 1
}

// That next edge is one bin on. The reach to it is made a little longer, in case of rounding.
const reach_slack = 1.001

// An edge's place in a run is in cells, with this many bits after the point.
const fraction_bits = 20

// A run of readings ends at a gap of the shortest box, or before it's this many cells long.
const max_run_cells = 1024

// A box can't meet a run twice in one cycle, and a run's edges fit in one lap with `lanes` to
// spare.
const max_run_share = 0.68

// A total fits in an i16, with room for each run to be rounded by 3.
const max_runs = 4000
const unit_budget = 32_767

// Beyond these limits a sketch costs more than it saves, and the search does without one.
const min_sketch_periods = 32
pub const max_sketch_bins = 2048
const max_cells_per_reading = 12
const cells_per_run = 60  // what it costs to begin a run

// Its cells begin at `tick`, and the last of them has the whole run's total.
data Run { span: Span, tick: Int, first_cell: Size, last_cell: Size }

pub type Sketch {
  runs: List<Run>,
  cells: List<Range>,  // each has its run's total before any moment in it
  cell_ticks: Int,
  pub readonly grain: Grain,
  min_period: F64,
  pub readonly total: Range,
  pub readonly units: Units,
  pub readonly max_slope: F64,  // the most that any reading is dim or bright, for its weight
}

// What 1 stands for, in the series' own whole numbers.
pub data Units { weight: F64, dimming: F64 }

// These are in ticks. A cell's range covers `reach` more after it, and `margin` more at both ends,
// which allows for rounding an edge's time.
data Scale { cell: Int, reach: Int, margin: Int, max_gap: Int, max_run: Int }

pub fn Sketch.of(series: Series, grid: Grid, grain: Grain) -> Sketch? {
  if grid.count < min_sketch_periods { return none }
  min_period = max(grid.min_period, 4.0 * grid.min_duration / 24.0)
  if min_period > grid.max_period { return none }
  shortest = grid.min_duration / 24.0 * ticks_per_day
  cell = whole.down(shortest / grain.cells_in_shortest_box)
  scale = Scale {
    cell,
    reach: if grain is :coarse {
      whole.down(reach_slack * shortest / trials.bins_in_shortest_box)
    } else {
      0
    },
    margin: 2 + cell / 512,
    max_gap: whole.down(shortest),
    max_run: min(whole.down(max_run_share * min_period * ticks_per_day), max_run_cells * cell),
  }

  runs = try find_runs(series, scale)
  cell_count = runs[runs.size - 1].last_cell + 1
  if cell_count + cells_per_run * runs.size > max_cells_per_reading * series.timeline.size {
    return none
  }

  budget = F64(unit_budget - 3 * runs.size)
  swing = runs.sum(run => swing_of(series.totals[run.span.from..run.span.to + 1]))
  units = Units { weight: F64(series.total_weight) / budget, dimming: F64(swing + 1) / budget }
  var cells = List.filled(cell_count, Range(0))

  // allow(slow-guard): checking each bound once is nothing beside filling the runs.
  parallel.parts(edit cells, runs.map(run => run.first_cell) + [cell_count], (k, edit part) => {
    fill_run(series, runs[k], scale, units, edit part)
  })

  var total: Range = 0
  for run in runs { total +%= cells[run.last_cell] }
  Sketch {
    runs,
    cells,
    cell_ticks: scale.cell,
    grain,
    min_period,
    total,
    units,
    max_slope: max_slope_of(series.totals),
  }
}

// Returns none if there are too many.
fn find_runs(series: Series, scale: Scale) -> List<Run>? {
  ticks = series.timeline.ticks[..series.timeline.size]
  var runs = List<Run>(), from = 0, first_cell = 0
  while from < ticks.size {
    if runs.size == max_runs { return none }
    tick = ticks[from] - scale.reach
    end = series.timeline.count_before(tick + scale.max_run + 1)
    var to = from + 1
    while to < end and ticks[to] - ticks[to - 1] <= scale.max_gap { to += 1 }
    last_cell = first_cell + (ticks[to - 1] - tick + scale.margin) / scale.cell + 1
    runs.push(Run { span: Span { from, to }, tick, first_cell, last_cell })
    (from, first_cell) = (to, last_cell + 1)
  }

  runs
}

// Returns the most that the total dimming changes between any two of `totals`.
simd fn swing_of(totals: [Tally]) -> Int {
  var least = i32.max_value(), most = i32.min_value()
  for total in totals {
    (least, most) = (min(least, total.dimming()), max(most, total.dimming()))
  }

  Int(most) - least
}

simd fn max_slope_of(totals: [Tally]) -> F64 {
  // Floats that aren't negative are in the order of their bits.
  var bits: u32 = 0
  for i in 1..totals.size {
    reading = totals[i].minus(totals[i - 1])
    bits = max(bits, (F32(reading.dimming()).abs() / F32(reading.weight())).bits())
  }

  F64(F32.from_bits(bits))
}

simd fn fill_run(series: Series, run: Run, scale: Scale, units: Units, edit cells: [Range]) {
  ticks = series.timeline.ticks[run.span.from..run.span.to]
  totals = series.totals[run.span.from..run.span.to + 1]
  (per_weight, per_dimming) = (1.0 / units.weight, 1.0 / units.dimming)
  var first = 0, start = run.tick
  for edit cell in cells {
    while first < ticks.size and ticks[first] < start - scale.margin { first += 1 }
    start += scale.cell
    earliest = totals[first].minus(totals[0])
    var latest = earliest, least = earliest.dimming(), most = least, next = first
    while next < ticks.size and ticks[next] < start + scale.reach + scale.margin {
      next += 1
      latest = totals[next].minus(totals[0])
      (least, most) = (min(least, latest.dimming()), max(most, latest.dimming()))
    }

    cell = ranges.new(
      whole.down(F64(earliest.weight()) * per_weight),
      whole.up(F64(latest.weight()) * per_weight),
      whole.down(F64(least) * per_dimming),
      whole.up(F64(most) * per_dimming),
    )
  }

  // The total has to be one number. Rounding it this way can only make a box look better.
  all = series.tally(run.span.from, run.span.to)
  (weight, dimming) =
    (whole.down(F64(all.weight()) * per_weight), whole.up(F64(all.dimming()) * per_dimming))
  cells[cells.size - 1] = ranges.new(weight, weight, dimming, dimming)
}

// Returns how many ticks the runs cover.
pub fn Sketch.covered(self) -> F64 { F64(@cells.size * @cell_ticks) }

pub fn Sketch.can_fold(self, trial: Trial) -> Bool {
  trial.period >= @min_period and trial.bin_count() <= max_sketch_bins
}

// Several folds of a sketch. This is scratch space, which is kept from one batch to the next.
pub type Folds {
  edges: List<Range> = [],
  carries: List<Range> = [],
  edge_counts: List<Size> = [],  // how many edges each run was given
  bin_count: Size = 0,
  stride: Size = 0,
}

pub fn Folds.new() -> Folds { Folds {} }

// Item i is the total of the bins before bin i, plus a constant.
pub inline fn Folds.totals(self, which: Size) -> [Range] {
  @edges[which * @stride..which * @stride + @bin_count]
}

// `places` are those of `lanes` edges from the first, and `spacing` is from one edge to the next.
data Pace { places: [u32; lanes], phase_per_tick: u64, spacing: u32 }

fn Sketch.pace_of(self, period: Days, bin_count: Size) -> Pace {
  cells = cycle_ticks(period) / F64(bin_count * @cell_ticks)
  spacing = u32(whole.down(cells * F64(1 << fraction_bits) + 0.5))
  var places = [u32(0); lanes]
  for k in 0..lanes { places[k] = u32(k) * spacing }
  Pace { places, phase_per_tick: phase_per_tick(period), spacing }
}

// Returns the first edge after a run begins, in a fold of `1 << bits` bins, and its place in the
// run.
inline fn Pace.first_edge(self, run: Run, bits: Int) -> (Int, u32) {
  // A phase's top bits are its bin, and the rest are how far through that bin it is, in 2^64ths.
  phase = u64.wrap(run.tick) *% @phase_per_tick
  share_gone = phase <<% bits

  // Flipping the bits subtracts from just under 1, since a whole bin wouldn't fit in a u64.
  share_left = ~share_gone
  (Int(phase >> (64 - bits)) + 1, u32.wrap(share_left.mul_high(@spacing)))
}

// Folds at several periods together, so that each run is read into the cache just once. They're
// those of trials that `can_fold`, and that all have these `bin_bits`.
pub simd fn Sketch.fold(self, periods: [Days], bin_bits: BinBits, edit folds: Folds) {
  require not periods.is_empty(), 1 << bin_bits <= max_sketch_bins

  simd512.enable()
  simd.enable_gathers()
  bits = bin_bits - @grain.skipped_bits
  bin_count = 1 << bits
  paces = periods.map(period => @pace_of(period, bin_count))
  closest = paces.map(pace => pace.spacing).min() else panic("there's a trial")
  folds.edge_counts.clear()
  for run in @runs {
    length = u32((run.last_cell - run.first_cell) << fraction_bits)
    folds.edge_counts.push(Int(length.ceil_div(closest)).round_up(lanes))
  }

  stride = bin_count + (folds.edge_counts.max() else panic("there's a run"))
  (folds.bin_count, folds.stride) = (bin_count, stride)
  folds.edges.clear()
  folds.edges.grow_to(periods.size * stride, 0)
  edit all_edges = folds.edges[..]
  for r, run in @runs {
    cells = @cells[run.first_cell..run.last_cell + 1]
    count = folds.edge_counts[r]
    var fold_start: Size = 0
    for pace in paces {
      (edge, place) = pace.first_edge(run, bits)
      first = fold_start + edge
      add_run(cells, place, pace, edit all_edges[first..first + count])
      fold_start += stride
    }
  }

  // Each edge after those has the whole of the run before it.
  folds.carries.grow_to(bin_count, 0)
  edit carries = folds.carries[..bin_count]
  for which, pace in paces {
    for r, run in @runs {
      (first, _) = pace.first_edge(run, bits)
      carries[(first + folds.edge_counts[r]) & (bin_count - 1)] +%= @cells[run.last_cell]
    }

    var carried: Range = 0
    for edit carry in carries {
      carried +%= carry
      carry = carried
    }

    edit edges = all_edges[which * stride..(which + 1) * stride]
    for i in 0..bin_count { edges[i] +%= replace(edit carries[i], 0) }
    for i in bin_count..stride { edges[i - bin_count] +%= edges[i] }
  }
}

inline fn add_run(cells: [Range], first_place: u32, pace: Pace, edit edges: [Range]) {
  require 1 <= cells.size <= max_run_cells + 3

  last = u32(cells.size - 1)
  var places = pace.places, at: Size = 0
  for k in 0..lanes { places[k] +%= first_place }
  while at + lanes <= edges.size {
    for k in 0..lanes {
      edges[at + k] +%= cells[Int(min(places[k] >> fraction_bits, last))]
    }

    for k in 0..lanes { places[k] +%= lanes *% pace.spacing }
    at += lanes
  }
}
