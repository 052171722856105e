// Searches with one drift window, and settles which dips and bright stretches are weather.
import ./candidates { Candidate }
import ./columns { Log }
import ./events { Event }
import ./findings { Findings }
import ./leaders { Wanted }
import ./passes
import ./request { Settings }
import ./schedule
import ./twins

pub fn run(log: Log, settings: Settings) -> Findings {
  proved require log.times.is_sorted()

  claim result.accounts_for(log)

  weather = obvious_weather(log, settings)
  first = first_pass(log, weather, settings)
  findings = pass_around_planet(log, first, settings) else first
  pass_around_faint_planet(log, findings, settings) else findings
}

// Returns the clouds and flares that show before anything is folded.
fn obvious_weather(log: Log, settings: Settings) -> List<Event> {
  var weather = List<Event>()
  loop {
    rest = events.without(log, weather)
    found = twins.next_to_leave_out(rest, settings.drift_window, settings.levels)
    if found.is_empty() { return weather }
    weather.extend(found)
  }
}

fn first_pass(log: Log, weather: [Event], settings: Settings) -> Findings {
  proved require log.times.is_sorted()

  claim result.accounts_for(log)

  // If there's a planet and drift to remove, a second pass makes the list.
  wanted: Wanted = if settings.drift_window is none {
    :list(settings.top)
  } else {
    :planet_or_list(settings.top)
  }

  passes.list_candidates(log, weather, none, wanted, settings)
}

// Judges the weather again by the schedule of the planet that `first` found. Returns none if it
// found no planet, or if another pass would change nothing.
fn pass_around_planet(log: Log, first: Findings, settings: Settings) -> Findings? {
  proved require log.times.is_sorted()

  claim if result is some(findings) { findings.accounts_for(log) }

  top = try first.planet()
  (planet, clouds) = choose_planet(top, events.without(log, first.weather), settings)
  weather = schedule.review(planet, first.weather + clouds, log, settings)
  if weather != first.weather {
    return passes.list_candidates(log, weather, planet, :list(settings.top), settings)
  }

  // Its transits pulled the running median down, which cost them about a tenth of their depth.
  if settings.drift_window is none { return none }
  passes.list_candidates(log, weather, top, :list(settings.top), settings)
}

// A thin cloud joins up with a transit or a few, and can outscore their planet. So if the top
// candidate leans on a dip, this searches without that dip. Returns the planet to go by, and that
// dip if it's the wrong depth for the planet.
fn choose_planet(top: Candidate, log: Log, settings: Settings) -> (Candidate, List<Event>) {
  for mainstay in top.mainstays() {
    suspect = passes.as_cloud(mainstay, top.depth_of(mainstay), log)
    rival = passes.find_planet(events.without(log, [suspect]), [], settings) else continue
    if not rival.is_seen_thrice() { continue }
    if not events.are_alike(suspect.depth, rival.depth) { return (rival, [suspect]) }
    if rival.adds_to(top) { return (rival, []) }
  }

  (top, [])
}

// A faint planet's best transit can look lone, since the others only show once they're folded. So
// if leaving dips out left no planet, this puts them back. Returns none if that shows none either.
fn pass_around_faint_planet(log: Log, so_far: Findings, settings: Settings) -> Findings? {
  proved require log.times.is_sorted()

  claim if result is some(findings) { findings.accounts_for(log) }

  dips = so_far.lone_dips()
  if so_far.planet() is not none or dips.is_empty() { return none }
  flares = so_far.weather.filter(event => event.kind is :flare)
  faint = try passes.find_planet(events.without(log, flares), dips, settings)
  if not faint.is_seen_twice() { return none }
  weather = schedule.review(faint, flares, log, settings)
  passes.list_candidates(log, weather, faint, :list(settings.top), settings)
}
