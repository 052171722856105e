// Chooses the periods to try, and the bins and boxes for each.
import ./boxes { Patch, Width }
import ./timeline { ticks_per_day }

pub type Days = F64 where 0.001 <= it <= 1e8, "has to be from 0.001 to 1e8"
pub type Hours = F64 where 0.001 <= it <= 1e8, "has to be from 0.001 to 1e8"
pub type Count = Int where it >= 1, "has to be at least 1"
pub type Periods = Count where it <= 10_000_000, "has to be at most 10,000,000"

// A fold has a power of two bins, so that a reading's bin is the top bits of its phase.
const min_bin_bits = 6
const max_bin_bits = 16
pub const max_bin_count = 1 << max_bin_bits
pub type BinBits = Int where min_bin_bits <= it <= max_bin_bits

pub const bins_in_shortest_box = 4.0

// Each box lasts at most this many times as long as the one before, until it's rounded to bins.
const max_duration_step = 1.1

pub data Grid {
  min_period: Days,
  max_period: Days,
  count: Periods,
  min_duration: Hours,
  max_duration: Hours,
} where min_period <= max_period, min_duration <= max_duration

pub data Trial { period: Days, bin_bits: BinBits, widths: List<Width> }

pub fn Trial.bin_count(self) -> Size { 1 << @bin_bits }

pub fn Trial.every_box(self) -> Patch {
  Patch { start: 0, count: @bin_count(), narrowest: 0, widest: @widths.size - 1 }
}

// A whole cycle is 2^64, so a phase wraps around by itself. The first reading is at phase 0.
pub fn phase_per_tick(period: Days) -> u64 {
  u64((2.0.powi(64) / (period * ticks_per_day)).round().to_int() else panic("a period is positive"))
}

// Returns the ticks in one cycle, which rounding the phase per tick makes not quite the period.
pub fn cycle_ticks(period: Days) -> F64 { 2.0.powi(64) / F64(phase_per_tick(period)) }

pub inline fn Trial.phase_of_bin(self, bin: Size) -> u64 { u64(bin) <<% (64 - @bin_bits) }

// Periods rise by a constant ratio. A period that's off by a given fraction smears the transits by
// that fraction of the log's length, so this spacing treats short and long periods alike.
pub fn Grid.period(self, index: Int) -> Days {
  require 0 <= index < @count

  claim @min_period <= result <= @max_period

  period = geometric(@min_period, @max_period, index, @count - 1)

  // Rounding can take the last one just past the end.
  if period >= @max_period {
    @max_period
  } else if period > @min_period {
    period
  } else {
    @min_period
  }
}

// Returns how many periods it takes so that, whatever the true period is, one of them keeps its
// transits in step to within the shortest box over a log of `span` days.
pub fn Grid.count_needed(self, span: F64) -> Int {
  max_step = 2.0 * (@min_duration / 24.0) / span
  steps = ((@max_period / @min_period).ln() / max_step).ceil().to_int()
    else panic("the ranges of times, periods and durations keep this below 1e14")
  steps + 1
}

// `durations` are the grid's own, which a caller that makes many trials works out just once.
pub simd fn Grid.trial_with(self, index: Int, durations: [F64]) -> Trial {
  claim @min_period <= result.period <= @max_period

  period = @period(index)
  period_hours = 24.0 * period

  var bin_bits: BinBits = min_bin_bits
  bins_wanted = bins_in_shortest_box * period_hours / @min_duration
  while bin_bits < max_bin_bits and F64(1 << bin_bits) < bins_wanted { bin_bits += 1 }
  bin_count = 1 << bin_bits

  // No planet spends over a quarter of its orbit in front of its star.
  var widths = durations.map(hours => {
    Width((hours / period_hours * F64(bin_count)).round().to_int_clamped(1, bin_count / 4))
  })

  // This is `dedup` without a branch, which would often be mispredicted.
  var count: Size = 0, previous = 0
  for i in 0..widths.size {
    width = widths[i]
    widths[count] = width
    count += Int(width != previous)
    previous = width
  }

  widths.truncate(count)
  Trial { period, bin_bits, widths }
}

pub fn Grid.trial(self, index: Int) -> Trial {
  claim @min_period <= result.period <= @max_period

  @trial_with(index, @durations())
}

// Returns the hours that each box lasts, shortest first.
pub fn Grid.durations(self) -> List<F64> {
  steps = ((@max_duration / @min_duration).ln() / max_duration_step.ln()).ceil().to_int()
    else panic("both durations are positive and finite")
  List.filled_by(steps + 1, step => geometric(@min_duration, @max_duration, step, steps))
}

// Returns where you are after `step` of the `steps` equal ratios that lead from `low` to `high`.
fn geometric(low: F64, high: F64, step: Int, steps: Int) -> F64 {
  if step == 0 { low } else { low * (high / low).pow(F64(step) / F64(steps)) }
}
