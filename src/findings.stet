// What a search found, and an account of the readings that it left out.
import ./candidates { Candidate }
import ./columns { Log }
import ./events { Event }

pub data Findings {
  candidates: List<Candidate>,
  searched_count: Size,  // how many readings the candidates were found in
  weather: List<Event>,  // the clouds and flares that were left out
  flare_count: Size,     // how many readings were neither searched nor in a cloud
}

// Each reading was searched, or is counted as a flare, or is within the times of a named dip.
pub spec fn Findings.accounts_for(self, log: Log) -> Bool {
  log.size() == @searched_count + @flare_count + events.count_within(@lone_dips(), log.times.value)
}

// `found` came from `searched_count` of the log's readings, none of which is in `weather`.
pub fn Findings.of(
  log: Log,
  weather: [Event],
  take found: List<Candidate>,
  searched_count: Size,
) -> Findings {
  claim if log.times.is_sorted() { result.accounts_for(log) }
  claim result.searched_count == searched_count

  // Whatever isn't named is counted, so nothing goes in silence.
  var findings = Findings { candidates: found, searched_count, weather, flare_count: 0 }
  unnamed_count = columns.count(events.spans_without(log, findings.lone_dips()))
  findings.flare_count = unnamed_count - searched_count
  findings
}

// Returns the clouds, which the report names.
pub fn Findings.lone_dips(self) -> List<Event> { @weather.filter(event => event.kind is :dip) }

// Returns the top candidate, if it's convincing.
pub fn Findings.planet(self) -> Candidate? { @candidates.first_where(top => top.is_convincing()) }

// Says whether these have a planet that scores more than `other`'s, and leave out fewer readings.
pub fn Findings.beats(self, other: Findings, log: Log) -> Bool {
  @planet_share(log) > other.planet_share(log) and @searched_count > other.searched_count
}

// Says whether these have a better fit to `other`'s planet, and leave out no more readings. They
// may also leave out just one cloud, which `other` could have taken for a transit.
pub fn Findings.completes(self, other: Findings, log: Log) -> Bool {
  is_one_cloud = @flare_count == 0 and @lone_dips().size == 1
  @has_dips_of(other)
    and @planet_share(log) > other.planet_share(log)
    and (@searched_count >= other.searched_count or is_one_cloud)
}

// Says whether both have the same period and clouds, and `other` has no flare.
pub fn Findings.agrees_with(self, other: Findings) -> Bool {
  @planet()?.period == other.planet()?.period
    and @lone_dips().size == other.lone_dips().size
    and other.lone_dips()
      .all(dip => @lone_dips().any(own => own.spans((dip.start + dip.end) / 2.0)))
    and other.flare_count == 0
}

// Says whether both have a planet, and this one has most of the other's dips, at a like depth.
// Those that these findings name as clouds don't count.
pub fn Findings.has_dips_of(self, other: Findings) -> Bool {
  planet = @planet() else return false
  known = other.planet()?.without(@lone_dips()) else return false
  events.are_alike(planet.depth, known.depth) and not known.adds_to(planet)
}

// Returns how much of the log's scatter the planet accounts for, from 0 to 1.
pub fn Findings.planet_share(self, log: Log) -> F64 {
  planet = @planet() else return 0.0
  planet.score.powi(2) / F64(log.size())
}
