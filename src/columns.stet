// A log's readings, a column at a time. Most steps change one column or none, and share the rest.
import ./logs { Format, Table }
import ./rounding { Step }

pub type Column = Frozen<List<F64>>

// The readings are in order of time. A weight is one over the square of the relative uncertainty.
pub data Log {
  times: Column,
  fluxes: Column,
  weights: Column,
  airmasses: Column? = none,
  known_step: Step? = none,  // how the fluxes were rounded, if correcting them may hide it
}

// The readings from `from` up to, but not including, `to`.
pub data Span { from: Size, to: Size }

pub inline fn Span.size(self) -> Int { @to - @from }

pub spec fn Span.has(self, i: Int) -> Bool { @from <= i < @to }

// The log has the table's readings and no others, each with the flux, the weight and any airmass of
// its own line.
pub spec fn Log.is_of(self, table: Table, format: Format) -> Bool {
  scale = format.scale
  has_airmasses = match @airmasses {
    some(column) => format.has_airmass and identical(column.value, table.airmasses)
    none => not format.has_airmass
  }

  identical(@times.value, table.times)
    and has_airmasses
    and @fluxes.size == table.times.size
    and @weights.size == table.times.size
    and every i, brightness in table.brightnesses {
      identical(@fluxes[i], logs.flux_of(brightness, scale))
        and identical(@weights[i], logs.weight_of(brightness, table.uncertainties[i], scale))
    }
}

pub fn Log.of(take table: Table, format: Format) -> Log {
  claim result.is_of(old table, format)

  Table { times, brightnesses, uncertainties, airmasses, .. } = table
  var fluxes = brightnesses, weights = uncertainties
  for i in 0..times.size {
    weights[i] = logs.weight_of(fluxes[i], weights[i], format.scale)
    fluxes[i] = logs.flux_of(fluxes[i], format.scale)
  }

  Log {
    times: Frozen.of(times),
    fluxes: Frozen.of(fluxes),
    weights: Frozen.of(weights),
    airmasses: if format.has_airmass { Frozen.of(airmasses) } else { none },
  }
}

pub inline fn Log.size(self) -> Size { @times.size }

pub fn Log.step(self) -> Step { @known_step else rounding.step_of(@fluxes.value) }

pub fn Log.whole(self) -> List<Span> { spans_outside(@size(), []) }

pub fn Log.with_fluxes(self, take fluxes: List<F64>) -> Log {
  require fluxes.size == @size()

  Log { ..self, fluxes: Frozen.of(fluxes) }
}

// Returns the readings from `start` to `end`, including any at just those times.
pub fn Log.between(self, start: F64, end: F64) -> Span {
  claim result.from <= @size() and result.to <= @size()
  claim if @times.is_sorted() {
    every i, time in @times.value { result.has(i) == (not time < start and time <= end) }
  }

  Span {
    from: @times.partition_point(time => time < start),
    to: @times.partition_point(time => time <= end),
  }
}

// `spans` are in order, and don't overlap.
pub fn Log.only(self, spans: [Span]) -> Log {
  Log {
    times: pick(@times, spans),
    fluxes: pick(@fluxes, spans),
    weights: pick(@weights, spans),
    airmasses: @airmasses.map(column => pick(column, spans)),
    known_step: @known_step,
  }
}

pub fn pick(column: Column, spans: [Span]) -> Column {
  size = count(spans)
  if size == column.size { return column }
  var picked = List<F64>()
  picked.reserve_exact(size)
  for span in spans { picked.extend(column.value[span.from..span.to]) }
  Frozen.of(picked)
}

pub fn count(spans: [Span]) -> Int { spans.sum(span => span.to - span.from) }

// Returns the runs of numbers in `0..size` that pass a test.
pub inline fn spans_where(size: Size, is_kept: fn(Int) -> Bool) -> List<Span> {
  var spans = List<Span>(), from: Size = 0
  for i in 0..size {
    if is_kept(i) { continue }
    if from < i { spans.push(Span { from, to: i }) }
    from = i + 1
  }

  if from < size { spans.push(Span { from, to: size }) }
  spans
}

// Returns what's left of `0..size` without `gaps`, which may overlap and be in any order.
pub fn spans_outside(size: Size, gaps: [Span]) -> List<Span> {
  require gaps.all(gap => gap.from <= size and gap.to <= size)

  claim result.sum(span => span.to - span.from) == count_outside(gaps, size)

  var spans = List<Span>(), from: Size = 0
  in_order = gaps.sorted_by(gap => gap.from)
  for at, gap in in_order {
    invariant from <= size and every j in 0..at { in_order[j].to <= from }

    // The gaps are in order, so what they cover from the next one's start to `from` has no holes.
    invariant every j in at..in_order.size, i in in_order[j].from..from { is_in_any(gaps, i) }
    invariant spans.sum(span => span.to - span.from) == count_outside(gaps, from)

    proof count_goes_on(gaps, from, max(from, gap.from))
    proof count_goes_on(gaps, max(from, gap.from), max(from, max(gap.from, gap.to)))
    if from < gap.from { spans.push(Span { from, to: gap.from }) }
    from = max(from, max(gap.from, gap.to))
  }

  proof count_goes_on(gaps, from, size)
  if from < size { spans.push(Span { from, to: size }) }
  spans
}

pub spec fn is_in_any(spans: [Span], i: Int) -> Bool {
  any span in spans { span.has(i) }
}

// Counts the numbers in `0..end` that no gap has.
pub spec fn count_outside(gaps: [Span], end: Int) -> Int {
  if end <= 0 {
    0
  } else {
    count_outside(gaps, end - 1) + Int(not is_in_any(gaps, end - 1))
  }
}

proof fn count_goes_on(gaps: [Span], from: Int, to: Int) {
  require 0 <= from <= to
  decreases to - from

  claim if (every i in from..to { is_in_any(gaps, i) }) {
    count_outside(gaps, to) == count_outside(gaps, from)
  }

  claim if (every i in from..to { not is_in_any(gaps, i) }) {
    count_outside(gaps, to) == count_outside(gaps, from) + (to - from)
  }

  if from < to { count_goes_on(gaps, from, to - 1) }
}
