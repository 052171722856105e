import random

fn expect_plain_quantiles(xs: [F64]) {
  fractions = [0.0, 0.5, 0.75, 1.0]
  expect sorted.quantiles(xs, fractions) == fractions.map(fraction => quantile(xs, fraction))
}

test "quantiles are the library's, for noise with any ties, steps and outliers" (seed: Int) {
  var rng = random.new(seed)
  places = [0, 1, 2, 15][rng.below(4)]
  odd_share = [0.0, 0.01, 0.5][rng.below(3)]
  jump = 10.0.powi(rng.between(0, 60))
  expect_plain_quantiles(List.filled_by(1 + rng.below(1 << rng.below(12)), _ => {
    (5.0 + rng.normal()).round_to(places) + if rng.chance(odd_share) { jump } else { 0.0 }
  }))
}

test "quantiles are the library's, for numbers that are all the same or of any sizes" (
  exponents: List<i8>,
) {
  expect_plain_quantiles(List.filled(exponents.size + 20, 0.1))
  if not exponents.is_empty() { expect_plain_quantiles(exponents.map(n => 10.0.powi(n))) }
}
