// Rules out most periods, and most phases of the rest, without folding the readings.
import parallel
import ./bands { Band, Cycles, Outlook }
import ./boxes { Patch }
import ./series { Series }
import ./stretches { Cells, Lengths, Limits }
import ./timeline { ticks_per_day }
import ./trials { Days, Grid, Trial, cycle_ticks }
import ./whole

const cells_in_shortest_box = 8

// The bands have to cover every box's length, so the shortest is taken to be a little shorter and
// the longest a little longer, in case of rounding.
const shortest_slack = 0.9999
const longest_slack = 1.0001

// The shortest box, less half a bin, would usually be just 7 cells, and its slack would then round
// it down to 6 and loosen the bounds. So cells are made shorter, by more than that slack.
const cell_shrink = 0.999

// Beyond these limits a screen costs more than it saves, and the search does without one.
const min_screen_periods = 200
const max_duration_range = 64.0
const max_cells_per_period = 256
const max_cells = 1 << 22

// A band isn't tried if its usual bound is over this share of the floor.
const max_usual_share = 0.4

// The overview has a slot for each two of the shortest boxes, or more, and isn't tried on a period
// with fewer slots than this.
const min_overview_scale = 4
const min_overview_slots = 24.0

pub type Screen {
  bands: List<Band>,  // each has boxes twice as long as the one before
  overview: Band,     // this has them all, and is quicker and looser
  cell_ticks: F64,
  min_period: F64,
  max_period: F64,
}

pub fn Screen.of(series: Series, grid: Grid) -> Screen? {
  ratio = grid.max_duration / grid.min_duration
  if grid.count < min_screen_periods or ratio > max_duration_range { return none }

  // A box is its duration to within half a bin. The screen leaves out periods that are so long that
  // a bin outlasts the shortest box, or so short that the box is cut to a quarter of the period.
  shortest = grid.min_duration / 24.0
  max_period = min(grid.max_period, shortest * F64(trials.max_bin_count))
  min_period = max(grid.min_period, 4.0 * shortest)
  if min_period > max_period { return none }
  bin = max(shortest / trials.bins_in_shortest_box, max_period / F64(trials.max_bin_count))
  size = whole.down(cell_shrink * shortest / cells_in_shortest_box * ticks_per_day)
  cell = F64(size) / ticks_per_day
  lead = whole.down(longest_slack * (ratio * shortest + bin / 2.0) / cell) + 1
  cells = Cells {
    size,
    margin: 2 + size / 128,
    lead,
    count: lead + series.timeline.last() / size + 2,
  }

  if cells.count > max_cells or cells.count / max_cells_per_period > grid.count { return none }

  kinds = split(whole.down(shortest_slack * (shortest - bin / 2.0) / cell), lead)
  found = stretches.survey(series, cells, kinds)
  all = Lengths {
    shortest: kinds[0].shortest,
    longest: lead,
    scale: max(kinds[kinds.size - 1].scale, min_overview_scale),
  }

  var bands = parallel.filled_by(kinds.size + 1, k => if k < kinds.size {
    Band.of(found[k], kinds[k], cells, series.total_weight)
  } else {
    Band.of(merged(found, kinds, all, cells), all, cells, series.total_weight)
  })

  overview = bands.remove(kinds.size)
  Screen { bands, overview, cell_ticks: F64(size), min_period, max_period }
}

// Divides lengths in cells at each doubling of the shortest box, unless that leaves a sliver.
fn split(shortest: Size, longest: Size) -> List<Lengths> {
  var kinds = List<Lengths>(), from = shortest, scale = 1
  while 2.5 * F64(scale * cells_in_shortest_box) < F64(longest) {
    kinds.push(Lengths { shortest: from, longest: 2 * scale * cells_in_shortest_box, scale })
    (from, scale) = (2 * scale * cells_in_shortest_box, 2 * scale)
  }

  kinds.push(Lengths { shortest: from, longest, scale })
  kinds
}

fn merged(found: [Limits], kinds: [Lengths], all: Lengths, cells: Cells) -> Limits {
  zeros = List.filled(cells.count.ceil_div(all.scale), u16(0))
  var limits = Limits { fits: zeros, weights: zeros }
  for k, kind in kinds {
    raise(edit limits.fits, found[k].fits, all.scale / kind.scale)
    raise(edit limits.weights, found[k].weights, all.scale / kind.scale)
  }

  limits
}

// Raises each limit to the most of `count` finer ones.
fn raise(edit limits: [u16], finer: [u16], count: Size) {
  require count > 0

  claim every i, limit in limits { limit >= (old limits)[i] }
  claim every i in 0..limits.size, first in 0..count {
    (finer.get(first + i * count) else 0) <= limits[i]
  }

  for first in 0..count {
    invariant every j in 0..limits.size, done in 0..first {
      (finer.get(done + j * count) else 0) <= limits[j]
    }

    for i in 0..(finer.size - first).ceil_div(count) {
      limits[i] = max(limits[i], finer[first + i * count])
    }
  }
}

pub fn Screen.outlook(self, period: Days, edit cycles: Cycles) -> Outlook? {
  ticks = cycle_ticks(period)
  if not @min_period <= period <= @max_period or @overview.slot_count(ticks) < min_overview_slots {
    return none
  }

  @overview.outlook(ticks, edit cycles)
}

// Says whether it's worth asking for a period's patches.
pub fn Screen.can_narrow(self, period: Days, floor: F32) -> Bool {
  @min_period <= period <= @max_period
    and @bands.all(band => band.usual_power(period * ticks_per_day) < max_usual_share * F64(floor))
}

// Sets `patches` to cover every box of the trial that has as much power as `floor`.
pub fn Screen.find_patches(
  self,
  trial: Trial,
  floor: F32,
  edit cycles: Cycles,
  edit patches: List<Patch>,
) {
  require @min_period <= trial.period <= @max_period

  patches.clear()
  ticks = cycle_ticks(trial.period)
  bins_per_tick = F64(trial.bin_count()) / ticks
  var narrowest = 0
  for band in @bands {
    longest = F64(band.lengths.longest) * @cell_ticks * bins_per_tick
    count = trial.widths[narrowest..].count(width => F64(width) <= longest)
    if count == 0 { continue }
    band.each_suspect(ticks, floor, edit cycles, (from, to) => {
      start = whole.down(from * bins_per_tick)
      patches.push(Patch {
        start: start.floor_mod(trial.bin_count()),
        count: min(whole.up(to * bins_per_tick) + 1 - start, trial.bin_count()),
        narrowest,
        widest: narrowest + count - 1,
      })
    })

    narrowest += count
  }
}
