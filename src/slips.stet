// Looks for easy slips in a log. The report points them out, and the search goes on as usual.
import ./logs { Numbers, Scale, Table }

pub data Slips { looks_like_magnitudes: Bool = false, duplicate_count: Size = 0 }

pub fn Slips.of(table: Table, scale: Scale) -> Slips {
  proved require table.is_tidy()

  claim result.duplicate_count == duplicates_in(table.rows())

  Slips {
    looks_like_magnitudes: scale is :flux and look_like_magnitudes(table.brightnesses),
    duplicate_count: count_duplicates(table),
  }
}

// No range is certain, but most stars that an amateur can measure are within this one.
fn look_like_magnitudes(brightnesses: [F64]) -> Bool {
  2 * brightnesses.count(brightness => 2.0 <= brightness <= 20.0) > brightnesses.size
}

// Counts the rows that are equal to an earlier one.
pub spec fn duplicates_in(rows: [Numbers]) -> Int {
  last = rows.last() else return 0
  earlier = rows[..rows.size - 1]
  duplicates_in(earlier) + Int(any row in earlier { is_same_reading(row, last) })
}

// The airmass plays no part.
spec fn is_same_reading(a: Numbers, b: Numbers) -> Bool { a.0 == b.0 and a.1 == b.1 and a.2 == b.2 }

// The table is in order of time, so a reading can only equal those just before it that share its
// time. Those may be the whole log, so `seen` is a set of them.
fn count_duplicates(table: Table) -> Size {
  proved require table.is_tidy()

  claim result == duplicates_in(table.rows())

  times = table.times
  var count: Size = 0, seen = Set<(u64, u64)>()
  spec var from = 0
  for i in 0..times.size {
    invariant count == duplicates_in(table.rows()[..i])
    invariant 0 <= from <= max(i - 1, 0)
    invariant every j in 0..i { (times[j] == times[i - 1]) == (from <= j) }
    invariant every j in from..i - 1 { seen.has(key_of(table, j)) }
    invariant every key in seen {
      any j in from..i - 1 { key == key_of(table, j) }
    }

    proof keys_tell_duplicates(table, i)
    if i == 0 or times[i] != times[i - 1] {
      if not seen.is_empty() { seen = Set() }
      spec from = i
      continue
    }

    seen.add(key_of(table, i - 1))
    if seen.has(key_of(table, i)) { count += 1 }
  }

  count
}

// Adding 0 turns -0 into 0, so that equal numbers have equal bits.
fn key_of(table: Table, i: Int) -> (u64, u64) {
  ((table.brightnesses[i] + 0.0).bits(), (table.uncertainties[i] + 0.0).bits())
}

// Times and keys tell a duplicate just as whole rows do.
proof fn keys_tell_duplicates(table: Table, i: Int) {
  require table.is_tidy(), 0 <= i < table.times.size

  spec is_duplicate = any j in 0..i {
    table.times[j] == table.times[i] and key_of(table, j) == key_of(table, i)
  }

  claim duplicates_in(table.rows()[..i + 1]) == duplicates_in(table.rows()[..i]) + Int(is_duplicate)

  rows = table.rows()
  prove every j in 0..i {
    is_same_reading(rows[j], rows[i])
      == (table.times[j] == table.times[i] and key_of(table, j) == key_of(table, i))
  }
}
