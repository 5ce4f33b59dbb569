// Sensors, and where they're connected.

import ./line { Line }
import ./refusal { check_index, check_range }

// One chamber of one line.
pub data Tap { line: Int, chamber: Int }

pub data AirspeedSensor { pitot_tap: Tap, static_tap: Tap }

pub data ClimbSensor {
  tap: Tap,
  lag: F64,  // The instrument's own time constant, from 0.000001 to 3,600 s.
}

pub type Sensor = airspeed(AirspeedSensor) | altitude(Tap) | climb_rate(ClimbSensor)

pub fn Tap.check(self, lines: [Line]) {
  check_index("line", @line, lines.size)
  check_index("chamber", @chamber, lines[@line].air.size)
}

pub fn Sensor.check(self, lines: [Line]) {
  match self {
    :airspeed(sensor) => {
      sensor.pitot_tap.check(lines)
      sensor.static_tap.check(lines)
    }
    :altitude(tap) => tap.check(lines)
    :climb_rate(sensor) => {
      sensor.tap.check(lines)
      check_range("lag", sensor.lag, 1e-6, 3600.0)
    }
  }
}
