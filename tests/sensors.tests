// Two altimeters, an airspeed sensor and a climb sensor share a static line, and each has its own
// samples.

import /pitot { System }
import /src/flight { Flight }
import /src/passage { LeakSite, Passage }
import /src/refusal { Refusal }
import /src/sampler { SensorSettings }
import /src/samples { cruise, line_of, pitot_mouth, static_port }
import /src/sensor { AirspeedSensor, ClimbSensor, Sensor, Tap }

const level = Flight { ..cruise(5000.0), air_temperature: 260.0, cabin_pressure: 90_000.0 }
const static_tap = Tap { line: 0, chamber: 0 }
const pitot_tap = Tap { line: 1, chamber: 0 }

const speed = 2
const climb = 3

const panel: [Sensor; 4] = [
  :altitude(static_tap),
  :altitude(static_tap),
  :airspeed(AirspeedSensor { pitot_tap, static_tap }),
  :climb_rate(ClimbSensor { tap: static_tap, lag: 1.0 }),
]

fn aircraft() -> System {
  fitting = Passage.leak_site(LeakSite { chamber: 0, faces: :cabin, bore: 0.003 })
  System.new([line_of(1, [static_port(0), fitting]), line_of(1, [pitot_mouth(0)])], panel, level)
}

fn expect_sample(system: System, sensor: Int, indicated: F64, time: F64) {
  reading = system.read(sensor)
  expect reading.indicated.is_near(indicated, if sensor < speed { 0.1 } else { 0.02 })
  expect reading.sample_time.is_near(time, 1e-6)
}

test "a sensor samples as it's made, and at each step's end" {
  var system = aircraft(), time = 0.0
  for seconds in [0.25, 1e-6, 3.0] {
    for sensor, shown in [5000.0, 5000.0, 77.29, 0.0] { expect_sample(system, sensor, shown, time) }
    system.step(level, seconds)
    time += seconds
  }

  expect_sample(system, climb, 0.0, 3.250001)
}

test "a resolution rounds the pressure at once, and isn't a fault" {
  var system = aircraft()
  for (sensor, resolution, shown) in [
    (0, 100.0, 5002.8),
    (speed, 100.0, 77.23),
    (climb, 0.5, 0.0),
  ] {
    system.configure_sensor(sensor, SensorSettings { resolution })
    expect_sample(system, sensor, shown, 0.0)
    expect system.read(sensor).faults == []
  }

  system.step(level, 1.0)
  expect_sample(system, 0, 5002.8, 1.0)
  expect_sample(system, 1, 5000.0, 1.0)
}

test "an altimeter whose pressure rounds to nothing takes it as 1 Pa" {
  var system = aircraft()
  system.step(Flight { ..level, altitude: 30_000.0 }, 10.0)
  system.configure_sensor(0, SensorSettings { resolution: 10_000.0 })
  expect_sample(system, 0, 82_081.2, 10.0)
}

test "settings that are out of range are refused" {
  for resolution in [-1.0, 0.9e-6, 10_001.0, F64.nan()] {
    expect_refused(SensorSettings { resolution })
  }
}

fn expect_refused(settings: SensorSettings) {
  var system = aircraft()
  expect system.configure_sensor(0, settings) fails Refusal { reason: :out_of_range, .. }
}

test "only a sensor that exists can have settings" {
  var system = aircraft()
  expect system.configure_sensor(each(-1, 4), SensorSettings {}) fails Refusal {
    reason: :no_such_part,
    ..,
  }
}
