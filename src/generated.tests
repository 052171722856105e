// Makes up logs and grids of many kinds, on which to compare the fast code with its plain versions.
import random
import ./trials { Grid }
import ./sample { Reading }

type Cadence = even | scattered | bursts | repeats

// Returns how far through its night the reading is that's `share` of the way through its readings.
fn Cadence.progress(self, share: F64, edit rng: random.Rng) -> F64 {
  match self {
    :even => share
    :scattered => rng.float()
    :bursts => (5.0 * share).floor() / 5.0 + 0.004 * rng.float()
    :repeats => (16.0 * share).floor() / 16.0
  }
}

// Returns up to `max_size` readings in order of time. The log may have a planet, a cloud or a
// flare, spikes, drift, uneven weights and coarsely rounded fluxes.
pub fn log(edit rng: random.Rng, max_size: Int) -> List<Reading> {
  cadence = Cadence.all[rng.below(Cadence.all.size)]
  night_count = rng.between(1, 16)
  per_night = max(1, min(1 << rng.between(2, 10), max_size / night_count))
  night_length = [0.125, 0.3, 1.0][rng.below(3)]
  var times = List<F64>(), dusk = [0.0, -77.25, 2_461_000.5][rng.below(3)]
  for _ in 0..night_count {
    for i in 0..per_night {
      times.push(dusk + night_length * cadence.progress(F64(i) / F64(per_night), edit rng))
    }

    dusk += [1.0, 1.0, 1.03, 2.0, 9.0][rng.below(5)]
  }

  times.sort()
  observe(times, edit rng)
}

fn observe(times: [F64], edit rng: random.Rng) -> List<Reading> {
  period = 0.4 + 4.0 * rng.float()
  depth = sometimes(0.002 * 30.0.pow(rng.float()), edit rng)
  (event_time, event_days) = (times[rng.below(times.size)], 0.01 + 0.1 * rng.float())
  event_change = sometimes(0.2 * (rng.float() - 0.7), edit rng)
  spike_chance = sometimes(0.01, edit rng)
  drift = sometimes(0.02, edit rng)
  weight_range = 1.0 + sometimes(1e4.pow(rng.float()), edit rng)
  places = [2, 3, 9, 9][rng.below(4)]
  times.map(time => {
    weight = weight_range.pow(rng.float())
    flux = 1.0
      + 0.005 * rng.normal() / weight.sqrt()
      + drift * (time / 3.0).sin()
      - (if time.floor_mod(period) < 0.1 { depth } else { 0.0 })
      + event_change * (-((time - event_time) / event_days).powi(2)).exp()
      + (if rng.chance(spike_chance) { rng.float() - 0.5 } else { 0.0 })
    Reading { time, flux: flux.round_to(places), weight }
  })
}

fn sometimes(amount: F64, edit rng: random.Rng) -> F64 {
  if rng.chance(0.5) { amount } else { 0.0 }
}

// Returns up to `max_count` periods, in a range that's wide, narrow or a single period.
pub fn grid(edit rng: random.Rng, max_count: Int) -> Grid {
  min_period = [0.11, 0.5, 1.0, 1.7][rng.below(4)]
  min_duration = 0.7 + 3.0 * rng.float()
  Grid {
    min_period,
    max_period: min_period * [1.0, 1.03, 3.0, 10.0, 10.0][rng.below(5)],
    count: if rng.chance(0.5) { max_count } else { rng.between(1, max_count) },
    min_duration,
    max_duration: min_duration * [1.0, 1.5, 3.0, 8.0][rng.below(4)],
  }
}

// How long a log goes on, and how its nights are spread.
pub type Campaign = season | years | decades | unbroken

// Returns about `size` readings in order of time, in nights of any cadence.
pub fn long_log(edit rng: random.Rng, campaign: Campaign, size: Int) -> List<Reading> {
  night_count = min(size / 4, match campaign {
    :season | :unbroken => rng.between(20, 120)
    :years => rng.between(100, 900)
    :decades => rng.between(30, 300)
  })

  cadence = Cadence.all[rng.below(Cadence.all.size)]
  per_night = size / night_count
  var times = List<F64>(), dusk = 2_461_000.5
  for _ in 0..night_count {
    length = if campaign is :unbroken { 1.0 } else { 0.1 + 0.25 * rng.float() }
    for i in 0..per_night {
      times.push(dusk + length * cadence.progress(F64(i) / F64(per_night), edit rng))
    }

    dusk += match campaign {
      :unbroken => 1.0
      :season => F64(rng.between(1, 2))
      :years => if rng.chance(0.005) { 180.0 } else { F64(rng.between(1, 3)) }
      :decades => if rng.chance(0.05) { 700.0 } else { F64(rng.between(1, 9)) }
    }
  }

  times.sort()
  observe(times, edit rng)
}

// Returns 5,000 periods, and durations, from anywhere in their ranges that suits a log this long.
pub fn wide_grid(edit rng: random.Rng, span: F64) -> Grid {
  min_duration = 0.1 * 200.0.pow(rng.float())
  min_period = min_duration / 24.0 * 2.0 * 30.0.pow(rng.float())
  Grid {
    min_period,
    max_period: max(min_period, span * [0.02, 0.5, 0.5, 2.0][rng.below(4)]),
    count: 5000,
    min_duration,
    max_duration: min_duration * [1.0, 2.0, 8.0, 8.0, 60.0][rng.below(5)],
  }
}
