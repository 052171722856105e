import random

// Returns fluxes around `level` with a noise of 0.5%, rounded to hundredths.
fn hundredths(level: F64) -> List<F64> {
  var rng = random.new(1)
  List.filled_by(4000, _ => (level + 0.005 * rng.normal()).round_to(2))
}

fn middle_of(fluxes: [F64]) -> F64 {
  middle(fluxes, Votes.of(fluxes.map(_ => 1.0)), step_of(fluxes))
}

test "the middle of rounded fluxes is the true level, even between two steps" {
  level = 1.0 + 0.001 * F64(each(0..10))
  fluxes = hundredths(level)
  expect step_of(fluxes).is_near(1.01, 0.0002)
  expect middle_of(fluxes).is_near(level, 0.0003)
}

test "a dip moves the middle of rounded fluxes just as little however deep it is" {
  var fluxes = hundredths(1.003)
  factor = each(0.95, 1e-9)
  for edit flux in fluxes[..200] { flux *= factor }
  expect middle_of(fluxes).is_near(1.003, 0.001)
}

test "noisy readings hardly move the middle of rounded fluxes" {
  fluxes = hundredths(1.003) + List.filled(4000, 1.2)
  votes = Votes.of(List.filled(4000, 1e4) + List.filled(4000, 1.0))
  expect middle(fluxes, votes, step_of(fluxes)).is_near(1.003, 0.0003)
}

test "fine rounding has no step, and nor has a steady star with transits" {
  var rng = random.new(1)
  expect step_of(List.filled_by(4000, _ => (1.0 + 0.005 * rng.normal()).round_to(6))) == 1.0
  expect step_of(List.filled_by(4000, i => if i % 50 < 5 { 0.9 } else { 1.0 })) == 1.0
  expect step_of([]) == 1.0
}
