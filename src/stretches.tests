import random
import ./rows { log_of }
import ./generated
import ./timeline { ticks_per_day }

test "no stretch has more fit or weight than is found for its start and length" (seed: Int) {
  var rng = random.new(seed)
  series = Series.of(log_of(generated.log(edit rng, 1000))) else return
  size = (ticks_per_day * 0.002 * 100.0.pow(rng.float())).to_int() else panic("it's finite")
  shortest = rng.between(2, 9)
  kind = Lengths { shortest, longest: shortest + rng.below(9), scale: 1 << rng.below(3) }
  count = kind.longest + series.timeline.last() / size + 2
  cells = Cells { size, margin: rng.below(size / 4), lead: kind.longest, count }
  [limits] = survey(series, cells, [kind]) else panic("there's one kind")

  for _ in 0..500 {
    // This is in or before a night, and often at a limit of its cell or its length.
    cell = cells.lead
      + series.timeline.ticks[rng.below(series.timeline.size)] / size
      - rng.below(kind.longest)
    start = (cell - cells.lead) * size + within(-cells.margin, size + cells.margin, edit rng)
    end = start + within(kind.shortest * size, kind.longest * size, edit rng)
    inside = series.tally(series.timeline.count_before(start), series.timeline.count_before(end))
    group = cell / kind.scale
    expect Int(inside.weight()) * full_weight <= Int(limits.weights[group]) * series.total_weight
    if inside.dimming() > 0 {
      expect F64(inside.dimming()).powi(2) / F64(inside.weight())
        <= 1.000001 * F64(fit_of(limits.fits[group]))
    }
  }
}

fn within(low: Int, high: Int, edit rng: random.Rng) -> Int {
  [low, high, rng.between(low, high)][rng.below(3)]
}
