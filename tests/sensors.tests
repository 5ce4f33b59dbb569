// Two altimeters, an airspeed sensor and a climb sensor share a static line, and each has its own
// samples.

import /pitot { System }
import /src/flight { Flight }
import /src/passage { LeakSite, Passage }
import /src/refusal { Refusal }
import /src/sampler { SensorSettings }
import /src/samples { cruise, line_of, pitot_mouth, static_port }
import /src/sensor { AirspeedSensor, ClimbSensor, Sensor, Tap }

const level = Flight { ..cruise(5000.0), air_temperature: 260.0, cabin_pressure: 90_000.0 }
const static_tap = Tap { line: 0, chamber: 0 }
const pitot_tap = Tap { line: 1, chamber: 0 }

const speed = 2
const climb = 3

const panel: [Sensor; 4] = [
  :altitude(static_tap),
  :altitude(static_tap),
  :airspeed(AirspeedSensor { pitot_tap, static_tap }),
  :climb_rate(ClimbSensor { tap: static_tap, lag: 1.0 }),
]

fn aircraft() -> System {
  fitting = Passage.leak_site(LeakSite { chamber: 0, faces: :cabin, bore: 0.003 })
  System.new([line_of(1, [static_port(0), fitting]), line_of(1, [pitot_mouth(0)])], panel, level)
}

fn expect_sample(system: System, sensor: Int, indicated: F64, time: F64) {
  reading = system.read(sensor)
  expect reading.indicated.is_near(indicated, if sensor < speed { 0.1 } else { 0.02 })
  expect reading.sample_time.is_near(time, 1e-6)
}

test "a sensor samples as it's made, and at each step's end" {
  var system = aircraft(), time = 0.0
  for seconds in [0.25, 1e-6, 3.0] {
    for sensor, shown in [5000.0, 5000.0, 77.29, 0.0] { expect_sample(system, sensor, shown, time) }
    system.step(level, seconds)
    time += seconds
  }

  expect_sample(system, climb, 0.0, 3.250001)
}

test "a resolution rounds the pressure at once, and isn't a fault" {
  var system = aircraft()
  for (sensor, resolution, shown) in [
    (0, 100.0, 5002.8),
    (speed, 100.0, 77.23),
    (climb, 0.5, 0.0),
  ] {
    system.configure_sensor(sensor, SensorSettings { resolution })
    expect_sample(system, sensor, shown, 0.0)
    expect system.read(sensor).faults == []
  }

  system.step(level, 1.0)
  expect_sample(system, 0, 5002.8, 1.0)
  expect_sample(system, 1, 5000.0, 1.0)
}

test "an altimeter whose pressure rounds to nothing takes it as 1 Pa" {
  var system = aircraft()
  system.step(Flight { ..level, altitude: 30_000.0 }, 10.0)
  system.configure_sensor(0, SensorSettings { resolution: 10_000.0 })
  expect_sample(system, 0, 82_081.2, 10.0)
}

test "a sensor samples each period, also in the middle of a step" {
  steps = each(1, 10, 50)
  var system = aircraft()
  for (sensor, period) in [(0, 0.4), (1, 0.1), (climb, 0.4)] {
    system.configure_sensor(sensor, SensorSettings { period })
  }

  for step in 1..=steps {
    system.step(
      Flight { ..level, altitude: 5000.0 + 10.0 * F64(step) / F64(steps) },
      1.0 / F64(steps),
    )
  }

  expect_sample(system, 0, 5008.0, 0.8)
  expect_sample(system, climb, 5.5, 0.8)
  expect_sample(system, 1, 5010.0, 1.0)
  expect system.read(0).true_value == 5010.0 and system.read(climb).true_value.is_near(10.0, 1e-6)

  system.configure_sensor(1, SensorSettings { period: 0.4 })
  system.step(Flight { ..level, altitude: 5015.0 }, 0.5)
  expect_sample(system, 0, 5012.0, 1.2)
  expect_sample(system, 1, 5014.0, 1.4)
}

test "a sample belongs to a step that ends up to half a microsecond before it's due" {
  (seconds, time) = each((0.9999994, 0.0), (0.9999995, 1.0), (0.9999999, 1.0), (1.0, 1.0))
  var system = aircraft()
  system.configure_sensor(0, SensorSettings { period: 1.0 })
  system.step(level, seconds)
  expect system.read(0).sample_time == time
}

test "a sample that was taken early isn't taken again in the next step" {
  var system = aircraft()
  system.configure_sensor(0, SensorSettings { period: 1.0 })
  system.step(level, 0.9999999)
  system.step(Flight { ..level, altitude: 6000.0 }, 0.5)
  expect_sample(system, 0, 5000.0, 1.0)
}

test "settings that are out of range are refused" {
  for period in [-1.0, 0.0005, 3601.0, F64.nan()] { expect_refused(SensorSettings { period }) }
  for resolution in [-1.0, 0.9e-6, 10_001.0, F64.nan()] {
    expect_refused(SensorSettings { resolution })
  }
}

fn expect_refused(settings: SensorSettings) {
  var system = aircraft()
  expect system.configure_sensor(0, settings) fails Refusal { reason: :out_of_range, .. }
}

test "only a sensor that exists can have settings" {
  var system = aircraft()
  expect system.configure_sensor(each(-1, 4), SensorSettings {}) fails Refusal {
    reason: :no_such_part,
    ..,
  }
}
