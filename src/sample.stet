// Makes up a season's log of one star, with a planet planted in it.
import cli
import math { tau }
import random
import ./logs { Time }

const first_night = 2_461_000.5  // a Julian date in November 2025
const clear_night_chance = 0.7

// The star's own brightness swings by `Plan.drift` over this many days, as a spotted star's does.
const rotation_days = 40.0

// The ranges keep every flux positive and every time within what a log may hold.
pub type Percent = F64 where 0.0 <= it <= 50.0, "has to be from 0 to 50"
pub type SmallPercent = F64 where 0.0 <= it <= 5.0, "has to be from 0 to 5"
pub type Positive = F64 where it > 0.0, "has to be above 0"
pub type NightCount = Int where 1 <= it <= 1_000_000

pub data Plan {
  readings: Size = 20_000,    // how many readings to write
  nights: NightCount = 120,   // how long the season is, including cloudy nights
  period: Positive = 3.7,     // days between transits
  duration: Positive = 2.5,   // hours that a transit lasts
  depth: Percent = 1.0,       // percent of the light that the planet blocks, or 0 for no planet
  noise: SmallPercent = 0.5,  // each reading's standard deviation, in percent
  drift: Percent = 1.0,       // how far the star slowly strays from its average, in percent
  seed: Int = 1,              // the same seed gives the same log
}

pub Plan is cli.Cli

// `weight` is one over the square of the relative uncertainty, and is 1 in a sample.
pub data Reading { time: Time, flux: F64, weight: F64 = 1.0 }

// Returns the middle of the season's first transit, whether or not anyone was watching.
pub fn Plan.first_transit(self) -> F64 { first_night + random.stream(@seed, 0).float() * @period }

pub fn Plan.observe(self) -> List<Reading> {
  var rng = random.stream(@seed, 1)
  sessions = clear_sessions(@nights, edit rng)
  first_transit = @first_transit()
  rotation_phase = rng.float()

  var readings = List<Reading>()
  for index in 0..@readings {
    // Each session gets an equal share of the readings.
    progress = F64(index) / F64(@readings) * F64(sessions.size)
    session = sessions[progress.to_int() else panic("progress is below the number of sessions")]
    time = session.start + (progress - progress.floor()) * session.length

    hours_from_transit = 24.0 * distance_to_multiple(time - first_transit, @period)
    blocked = if hours_from_transit < @duration / 2.0 { @depth } else { 0.0 }
    swing = @drift * (tau * ((time - first_night) / rotation_days + rotation_phase)).sin()
    error = @noise * rng.normal()
    flux = (1.0 - blocked / 100.0) * (1.0 + swing / 100.0) * (1.0 + error / 100.0)
    readings.push(Reading { time, flux })
  }

  readings
}

// Returns the comments that begin the log, which say what was planted.
pub fn Plan.preamble(self) -> Text {
  planet = if @depth == 0.0 {
    "no planet"
  } else {
    "period {@period} d, depth {@depth}%, duration {@duration} h, "
      + "mid-transit {@first_transit().to_fixed(4)}"
  }

  "# Sample data with {planet}\n# time flux\n"
}

pub fn line(reading: Reading) -> Text { "{reading.time.to_fixed(6)} {reading.flux.to_fixed(6)}\n" }

// One night at the telescope, in days.
data Session { start: F64, length: F64 }

// The first night is always clear, so there's at least one session. Each lasts from 5 to 8 hours.
fn clear_sessions(nights: NightCount, edit rng: random.Rng) -> List<Session> {
  var sessions = List<Session>()
  for night in 0..nights {
    if night > 0 and not rng.chance(clear_night_chance) { continue }
    start = first_night + F64(night) + 2.0 * rng.float() / 24.0
    sessions.push(Session { start, length: (5.0 + 3.0 * rng.float()) / 24.0 })
  }

  sessions
}

fn distance_to_multiple(x: F64, step: F64) -> F64 {
  past = x.floor_mod(step)
  min(past, step - past)
}
