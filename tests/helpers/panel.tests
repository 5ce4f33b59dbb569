// An aircraft whose two altimeters, airspeed sensor and climb sensor share a static line.

import /pitot { System }
import /src/fault { Fault }
import /src/passage { Passage }
import /src/sensor { AirspeedSensor, ClimbSensor, Sensor, Tap }
import ./flights { level }
import ./parts { line_of, pitot_mouth, static_port, wide_fitting }

pub const static_tap = Tap { line: 0, chamber: 0 }
pub const pitot_tap = Tap { line: 1, chamber: 0 }

// Sensors 0 and 1 are the altimeters.
pub const speed = 2
pub const climb = 3

const sensors: [Sensor; 4] = [
  :altitude(static_tap),
  :altitude(static_tap),
  :airspeed(AirspeedSensor { pitot_tap, static_tap }),
  :climb_rate(ClimbSensor { tap: static_tap, lag: 1.0 }),
]

pub const leak = Fault { kind: :leak, line: 0, passage: 1 }

pub fn aircraft(pitot_passages: [Passage] = [pitot_mouth(0)]) -> System {
  lines = [line_of(1, [static_port(0), wide_fitting(0)]), line_of(1, pitot_passages)]
  System.new(lines, sensors, level)
}

pub fn expect_sample(system: System, sensor: Int, shown: F64, time: F64) {
  reading = system.read(sensor)
  expect reading.indicated.is_near(shown, if sensor < speed { 0.1 } else { 0.02 })
  expect reading.sample_time.is_near(time, 1e-6)
}
