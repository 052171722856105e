// An event is a cloud or a flare, known by its times. sightings.stet measures them, and twins.stet
// decides which to leave out.
import ./columns { Log, Span }
import ./curves { Kind }

// Two dips are alike if the shallower has at least this share of the other's depth.
pub const like_share = 0.6

// Noise alone hardly ever scores this much in a stretch of a given length.
pub const sure_score = 5.0

// `start` and `end` are the times of its first and last readings.
pub data Event { kind: Kind, start: F64, end: F64, depth: F64 }

pub fn Event.spans(self, time: F64) -> Bool { @start <= time <= @end }

pub fn without(log: Log, events: [Event]) -> Log { log.only(spans_without(log, events)) }

pub fn spans_without(log: Log, events: [Event]) -> List<Span> {
  claim if log.times.is_sorted() {
    result.sum(span => span.to - span.from) == log.size() - count_within(events, log.times.value)
  }

  gaps = events.map(event => log.between(event.start, event.end))
  prove if log.times.is_sorted() {
    columns.count_outside(gaps, log.size()) == log.size() - count_within(events, log.times.value)
  } by {
    prove every k in 0..events.size, i in 0..log.size() {
      gaps[k].has(i) == events[k].has(log.times[i])
    }
  }

  columns.spans_outside(log.size(), gaps)
}

spec fn Event.has(self, time: F64) -> Bool { not time < @start and time <= @end }

// Counts the times that are from the start to the end of any of these events.
pub spec fn count_within(events: [Event], times: [F64]) -> Int {
  times.count(time => is_within(events, time))
}

spec fn is_within(events: [Event], time: F64) -> Bool {
  any event in events { event.has(time) }
}

pub fn are_alike(depth: F64, other: F64) -> Bool {
  min(depth, other) >= like_share * max(depth, other)
}
