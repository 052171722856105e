import ./logs { Reading }
import ./rows { log_of }

// Each digit is a reading that's dimmed by that many percent, and a space is the gap between
// nights.
fn curve(picture: Str) -> Curve {
  var readings = List<Reading>(), time = 0.0
  for mark in (picture + " " + "0".repeat(200)).bytes {
    time += if mark == ' ' { 0.7 } else { 0.001 }
    if mark.to_digit(10) is some(percent) {
      readings.push(Reading { time, flux: 1.0 - F64(percent) / 100.0 })
    }
  }

  Curve.of(log_of(readings))
}

fn strongest(picture: Str) -> Stretch { curve(picture).strongest(curve(picture).whole(:dip)) }

test "a box is found to the reading, whatever its place and size" {
  (from, size) = (each(0, 1, 14), each(1, 2, 7, 23))
  expect strongest("0".repeat(from) + "5".repeat(size) + each("", "000"))
    == Stretch { from, to: from + size }
}

test "a stretch stays within one night" {
  expect strongest("0000 5555 555 0000") == Stretch { from: 4, to: 8 }
  expect strongest("00000555 55000000") == Stretch { from: 5, to: 8 }
}

test "widening adds fading edges, and stops at a sharp edge or the end of the night" {
  core = Stretch { from: 4, to: 8 }
  expect curve("011299992100").widened(core) == Stretch { from: 1, to: 10 }
  expect curve("000099990000").widened(core) == core
  expect curve("222 299992 222").widened(core) == Stretch { from: 3, to: 9 }
}
