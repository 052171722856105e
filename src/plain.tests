// The plain version of the search. It sums the readings inside and outside each box directly, in
// F64, with no bins, running totals or whole numbers.
import ./sample { Reading }

// `start` and `length` are in days, and the box comes round again every `period`.
pub data Window { start: F64, length: F64, period: F64 }

// `depth` is the fraction of the light that's missing inside the box.
pub data Fit { depth: F64, score: F64 }

// Returns none if no reading is inside the window, or none is outside.
pub fn fit(readings: [Reading], window: Window) -> Fit? {
  var weight_in = 0.0, flux_in = 0.0, weight_out = 0.0, flux_out = 0.0
  for reading in readings {
    if (reading.time - window.start).floor_mod(window.period) < window.length {
      weight_in += reading.weight
      flux_in += reading.weight * reading.flux
    } else {
      weight_out += reading.weight
      flux_out += reading.weight * reading.flux
    }
  }

  if weight_in == 0.0 or weight_out == 0.0 { return none }
  mean = (flux_in + flux_out) / (weight_in + weight_out)
  var squares = 0.0
  for reading in readings { squares += reading.weight * (reading.flux - mean).powi(2) }
  variance = squares / F64(readings.size)
  drop = flux_out / weight_out - flux_in / weight_in
  standard_error = (variance / weight_in + variance / weight_out).sqrt()
  Fit { depth: drop / (flux_out / weight_out), score: drop / standard_error }
}
