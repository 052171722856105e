// Makes up months of observing, and clouds and flares to put in them.
import random
import ./sample { Plan, Reading }

pub fn month(seed: Int) -> Plan { Plan { readings: 3000, nights: 30, seed } }

// A sample's nights begin at half past a whole day.
pub fn night_of(time: F64) -> F64 { (time - 0.25).floor() }

// Returns the sample without noise or drift, in which every flux outside a transit is 1.
pub fn clean_readings(plan: Plan) -> List<Reading> {
  Plan { ..plan, noise: 0.0, drift: 0.0 }.observe()
}

// Returns the times of the readings in each transit that the log has an hour or so of.
pub fn transits_seen(plan: Plan) -> List<List<F64>> {
  clean_readings(plan)
    .chunks_by(reading => (reading.flux, night_of(reading.time)))
    .filter(run => run[0].flux < 1.0 and run.size >= 20)
    .map(run => run.map(reading => reading.time))
}

pub type Shape = sudden | bell | peaked | fading

// An event's strength at `x` half-lengths from its middle, as a share of its greatest.
fn Shape.at(self, x: F64) -> F64 {
  match self {
    :sudden => if x.abs() < 1.0 { 1.0 } else { 0.0 }
    :bell => (-x * x).exp()
    :peaked => max(0.0, 1.0 - x.abs())
    :fading => if x < 0.0 { 0.0 } else { (-x).exp() }
  }
}

// A cloud or a flare. `change` is a fraction of the star's light, and is below 0 for a cloud.
pub data Weather { shape: Shape, middle: F64, half_length: F64, change: F64 }

pub fn Weather.change_at(self, time: F64) -> F64 {
  @change * @shape.at((time - @middle) / @half_length)
}

pub fn Weather.over(self, readings: [Reading]) -> List<Reading> {
  readings.map(reading => Reading {
    ..reading,
    flux: reading.flux * (1.0 + @change_at(reading.time)),
  })
}

// Draws an event of any shape on any night, from 0.3% to 60% and from half an hour to a whole
// night.
pub fn draw_weather(seed: Int, readings: [Reading], sign: F64) -> Weather {
  var rng = random.new(seed)
  Weather {
    shape: Shape.all[rng.below(Shape.all.size)],
    middle: readings[rng.below(readings.size)].time,
    half_length: 0.01 * 20.0.pow(rng.float()),
    change: sign * 0.003 * 200.0.pow(rng.float()),
  }
}
