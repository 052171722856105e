test "the spans outside some gaps are the runs that no gap has" (size: u8, ends: List<(u8, u8)>) {
  gaps = ends.map(((from, to)) => Span { from: min(from, size), to: min(to, size) })
  column = Frozen.of(List.filled_by(size, i => F64(i)))
  expected = column.value.filter(x => not gaps.any(gap => F64(gap.from) <= x < F64(gap.to)))
  expect pick(column, spans_outside(size, gaps)).value == expected
  expect pick(column, spans_where(size, i => expected.has(F64(i)))).value == expected
}
