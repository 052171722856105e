// Most tests write a log as a list of readings.
import ./columns { Log }
import ./logs { Format, Parser, Scale }
import ./sample { Reading }

pub fn log_of(readings: [Reading]) -> Log {
  Log {
    times: Frozen.of(readings.map(reading => F64(reading.time))),
    fluxes: Frozen.of(readings.map(reading => reading.flux)),
    weights: Frozen.of(readings.map(reading => reading.weight)),
  }
}

pub fn readings_of(log: Log) -> List<Reading> {
  List.filled_by(log.size(), i => Reading {
    time: log.times[i],
    flux: log.fluxes[i],
    weight: log.weights[i],
  })
}

pub fn parse(text: [u8], scale: Scale, has_airmass: Bool = false) -> Log {
  format = Format { scale, has_airmass }
  var parser = Parser.new(format)
  parser.add(text)
  Log.of(parser.finish(), format)
}
