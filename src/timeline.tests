import random

test "ticks are counted as they are one by one, however they're bunched" (seed: Int) {
  var rng = random.new(seed), ticks: List<Tick> = [0]
  longest_gap_bits = rng.between(1, 45)
  for _ in 0..rng.below(60) {
    ticks.push(ticks[ticks.size - 1] + rng.below(1 << rng.below(longest_gap_bits)))
  }

  timeline = Timeline.of(ticks)
  for tick in ticks {
    for moment in [tick - 1, tick, tick + 1, tick / 2, 2 * tick + 9] {
      expect timeline.count_before(moment) == ticks.count(other => other < moment)
    }
  }
}
