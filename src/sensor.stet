// Sensors, and where they're connected.

import ./airspeed
import ./atmosphere
import ./line { Line }
import ./refusal { check_index, check_range }

// One chamber of one line.
pub data Tap { line: Int, chamber: Int }

pub data AirspeedSensor { pitot_tap: Tap, static_tap: Tap }

pub data ClimbSensor {
  tap: Tap,
  lag: F64,  // The instrument's own time constant, from 0.000001 to 3,600 s.
}

pub type Sensor = airspeed(AirspeedSensor) | altitude(Tap) | climb_rate(ClimbSensor)

pub spec fn Tap.is_in(self, lines: [Line]) -> Bool {
  0 <= @line < lines.size and 0 <= @chamber < lines[@line].air.size
}

pub fn Tap.check(self, lines: [Line]) {
  check_index("line", @line, lines.size)
  check_index("chamber", @chamber, lines[@line].air.size)
}

pub fn Tap.pressure(self, lines: [Line]) -> F64 { lines[@line].pressure(@chamber) }

pub fn Sensor.taps(self) -> List<Tap> {
  match self {
    :airspeed(sensor) => [sensor.pitot_tap, sensor.static_tap]
    :altitude(tap) => [tap]
    :climb_rate(sensor) => [sensor.tap]
  }
}

pub fn Sensor.check(self, lines: [Line]) {
  claim succeeds == match self {
    :airspeed(sensor) => sensor.pitot_tap.is_in(lines) and sensor.static_tap.is_in(lines)
    :altitude(tap) => tap.is_in(lines)
    :climb_rate(sensor) => sensor.tap.is_in(lines) and 1e-6 <= sensor.lag <= 3600.0
  }

  for tap in @taps() { tap.check(lines) }
  if self is :climb_rate(sensor) { check_range("lag", sensor.lag, 1e-6, 3600.0) }
}

// Returns a pressure in Pa, or a climb sensor's lagged rate in m/s. `number` is this sensor's.
pub fn Sensor.measure(self, number: Int, lines: [Line]) -> F64 {
  match self {
    :airspeed(sensor) => sensor.pitot_tap.pressure(lines) - sensor.static_tap.pressure(lines)
    :altitude(tap) => tap.pressure(lines)
    :climb_rate(sensor) => lines[sensor.tap.line].climb_rate(number)
  }
}

// A sample can be 0 Pa or less, for which there's no altitude.
const least_altimeter_pressure = 1.0

// Converts a sample to what the instrument shows.
pub fn Sensor.indicated(self, sample: F64) -> F64 {
  match self {
    :airspeed(_) => airspeed.calibrated(sample)
    :altitude(_) => atmosphere.altitude_at(max(sample, least_altimeter_pressure))
    :climb_rate(_) => sample
  }
}
