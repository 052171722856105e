// A log's readings, a column at a time. Most steps change one column or none, and share the rest.
import ./logs { Table }

pub type Column = Frozen<List<F64>>

// The readings are in order of time. A weight is one over the square of the relative uncertainty.
pub data Log { times: Column, fluxes: Column, weights: Column }

// The readings from `from` up to, but not including, `to`.
pub data Span { from: Size, to: Size }

pub fn Log.of(take table: Table) -> Log {
  Table { times, fluxes, weights, .. } = table
  Log { times: Frozen.of(times), fluxes: Frozen.of(fluxes), weights: Frozen.of(weights) }
}

pub inline fn Log.size(self) -> Size { @times.size }

pub fn Log.with_fluxes(self, take fluxes: List<F64>) -> Log {
  require fluxes.size == @size()

  Log { times: @times, fluxes: Frozen.of(fluxes), weights: @weights }
}

// Returns the readings from `start` to `end`, including any at just those times.
pub fn Log.between(self, start: F64, end: F64) -> Span {
  Span {
    from: @times.partition_point(time => time < start),
    to: @times.partition_point(time => time <= end),
  }
}

// `spans` are in order, and don't overlap.
pub fn Log.only(self, spans: [Span]) -> Log {
  Log { times: pick(@times, spans), fluxes: pick(@fluxes, spans), weights: pick(@weights, spans) }
}

pub fn pick(column: Column, spans: [Span]) -> Column {
  size = count(spans)
  if size == column.size { return column }
  var picked = List<F64>()
  picked.reserve_exact(size)
  for span in spans { picked.extend(column.value[span.from..span.to]) }
  Frozen.of(picked)
}

pub fn count(spans: [Span]) -> Int { spans.sum(span => span.to - span.from) }

// Returns the runs of numbers in `0..size` that pass a test.
pub inline fn spans_where(size: Size, is_kept: fn(Int) -> Bool) -> List<Span> {
  var spans = List<Span>(), from: Size = 0
  for i in 0..size {
    if is_kept(i) { continue }
    if from < i { spans.push(Span { from, to: i }) }
    from = i + 1
  }

  if from < size { spans.push(Span { from, to: size }) }
  spans
}

// Returns what's left of `0..size` without `gaps`, which may overlap and be in any order.
pub fn spans_outside(size: Size, gaps: [Span]) -> List<Span> {
  var spans = List<Span>(), from: Size = 0
  for gap in gaps.sorted_by(gap => gap.from) {
    if from < gap.from { spans.push(Span { from, to: gap.from }) }
    from = max(from, max(gap.from, gap.to))
  }

  if from < size { spans.push(Span { from, to: size }) }
  spans
}
