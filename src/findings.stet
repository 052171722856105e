// What a search found, and an account of the readings that it left out.
import ./candidates { Candidate }
import ./columns { Log }
import ./events { Event }

pub data Findings {
  candidates: List<Candidate>,
  searched_count: Size,  // how many readings the candidates were found in
  weather: List<Event>,  // the clouds and flares that were left out
  flare_count: Size,     // how many readings were neither searched nor in a cloud
}

// Each reading was searched, or is counted as a flare, or is within the times of a named dip.
pub spec fn Findings.accounts_for(self, log: Log) -> Bool {
  log.size() == @searched_count + @flare_count + events.count_within(@lone_dips(), log.times.value)
}

// `found` came from `searched_count` of the log's readings, none of which is in `weather`.
pub fn Findings.of(
  log: Log,
  weather: [Event],
  take found: List<Candidate>,
  searched_count: Size,
) -> Findings {
  claim if log.times.is_sorted() { result.accounts_for(log) }
  claim result.searched_count == searched_count

  // Whatever isn't named is counted, so nothing goes in silence.
  var findings = Findings { candidates: found, searched_count, weather, flare_count: 0 }
  unnamed_count = columns.count(events.spans_without(log, findings.lone_dips()))
  findings.flare_count = unnamed_count - searched_count
  findings
}

// Returns the clouds, which the report names.
pub fn Findings.lone_dips(self) -> List<Event> { @weather.filter(event => event.kind is :dip) }

// Returns the top candidate, if it's convincing.
pub fn Findings.planet(self) -> Candidate? { @candidates.first_where(top => top.is_convincing()) }
