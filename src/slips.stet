// Looks for easy slips in a log. The report points them out, and the search goes on as usual.
import ./logs { Scale, Table }

pub data Slips { looks_like_magnitudes: Bool = false }

pub fn Slips.of(table: Table, scale: Scale) -> Slips {
  Slips { looks_like_magnitudes: scale is :flux and look_like_magnitudes(table.brightnesses) }
}

// No range is certain, but most stars that an amateur can measure are within this one.
fn look_like_magnitudes(brightnesses: [F64]) -> Bool {
  2 * brightnesses.count(brightness => 2.0 <= brightness <= 20.0) > brightnesses.size
}
