// Divides a log into nights, and sets aside those that are too short to correct.
import ./columns { Log, Span }
import ./nights

const min_readings = 10

// The nights are those of the whole log, so leaving readings out never splits one.
pub type Calendar {
  dusks: List<F64>,  // the first time in each night that isn't short
  short_nights: List<Span>,

  // Only such a night has slow drift left in it once it's corrected.
  pub readonly has_long_night: Bool,
}

pub fn Calendar.of(log: Log) -> Calendar {
  all = nights.spans_of(log.times.value)
  Calendar {
    dusks: all.filter(night => not is_short(night)).map(night => log.times[night.from]),
    short_nights: all.filter(is_short),
    has_long_night: all.any(
      night => log.times[night.to - 1] - log.times[night.from] > nights.max_length
    ),
  }
}

fn is_short(night: Span) -> Bool { night.size() < min_readings }

// Counts the nights that aren't short.
pub fn Calendar.night_count(self) -> Size { @dusks.size }

pub fn Calendar.short_count(self) -> Size { @short_nights.size }

// `log` is the whole log.
pub fn Calendar.without_short(self, log: Log) -> Log {
  log.only(columns.spans_outside(log.size(), @short_nights))
}

// Returns each night that `log` still has readings of. It has none of a short night.
pub fn Calendar.nights_in(self, log: Log) -> List<Span> {
  var starts = @dusks.map(dusk => log.times.partition_point(time => time < dusk))
  starts.push(log.size())
  starts.dedup()
  List.filled_by(starts.size - 1, k => Span { from: starts[k], to: starts[k + 1] })
}
