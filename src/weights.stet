// Keeps any one reading from counting for much more than the rest of its night.
//
// An uncertainty that's measured from a few frames is often far too small just by chance, and a
// few such readings would then pass for a planet.
import ./columns { Log }
import ./nights
import ./ranks

const max_weight_per_median = 1.5

// `log` is the whole log, before anything is left out or corrected.
pub fn capped(take log: Log) -> Log {
  require log.size() > 0

  spans = nights.spans_of(log.times.value)
  log.weights.edit_value(weights => {
    for night in spans { cap(edit weights[night.from..night.to]) }
  })

  log
}

fn cap(edit night: [F64]) {
  // A log with no uncertainties needs no medians.
  if night.all(weight => weight == night[0]) { return }
  most = max_weight_per_median * ranks.median(night)
  for edit weight in night { weight = min(weight, most) }
}
