import random
import ./rows { log_of, readings_of }
import ./sample { Reading }

// The plain version follows the owner's words.
fn plain_capped(night: [Reading]) -> List<Reading> {
  ranked = night.map(reading => reading.weight).sorted()
  median = (ranked[(ranked.size - 1) / 2] + ranked[ranked.size / 2]) / 2.0
  night.map(reading => Reading { ..reading, weight: min(reading.weight, 1.5 * median) })
}

test "weights are capped as the plain version caps them, and nothing else changes" (seed: Int) {
  var rng = random.new(seed), time = 0.0

  // The gaps are just under 4 hours within a night, and just over between two. The weights are
  // whole, so that every median is exact.
  nights = List.filled_by(rng.between(1, 6), _ => {
    time += 0.0001
    heaviest = 1 << rng.below(20)
    List.filled_by(rng.between(1, 40), _ => {
      time += 0.1666
      Reading { time, flux: 1.0 + rng.float(), weight: F64(rng.between(1, heaviest)) }
    })
  })

  expect readings_of(capped(log_of(nights.join([])))) == nights.flat_map(plain_capped)
}
