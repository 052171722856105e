import random

test "the median has half of the votes on each side" (seed: Int) {
  var rng = random.new(seed)
  places = [1, 3, 15][rng.below(3)]
  fluxes = List.filled_by(rng.between(1, 300), _ => (0.5 + rng.float()).round_to(places))
  weights = fluxes.map(_ => 1e4.pow(rng.float()))
  votes = Votes.of(weights)
  each = votes.each else List.filled(fluxes.size, 1.0)
  median = votes.median(fluxes)
  var below = 0.0, above = 0.0
  for i, flux in fluxes {
    if flux < median { below += each[i] }
    if flux > median { above += each[i] }
  }

  expect max(below, above) <= 0.500001 * each.sum()
}

test "with equal weights, the median is the library's, at the mean time" (seed: Int) {
  var rng = random.new(seed)
  xs = List.filled_by(rng.between(1, 300), _ => 0.5 + rng.float())
  votes = Votes.of(List.filled(xs.size, 1e60.pow(rng.float() - 0.5)))
  expect sorted.quantiles(xs, [0.5]) == [votes.median(xs)]
  expect votes.time_of_median(xs).is_near(xs.sum() / F64(xs.size), 1e-12)
}

test "a few precise readings outvote more noisy ones, and the median is at their time" {
  votes = Votes.of(List.filled(10, 1e4) + List.filled(90, 1.0))
  expect votes.median(List.filled(10, 2.0) + List.filled(90, 1.0)) == 2.0
  expect votes.time_of_median(List.filled(10, 5.0) + List.filled(90, 6.0)).is_near(5.0, 0.001)
}

test "a mistyped uncertainty counts like any other" {
  votes = Votes.of(List.filled(each(1, 7), 1e60) + List.filled(each(1, 100), 4.0))
  expect votes.each is none and votes.mean_weight == 4.0
}
