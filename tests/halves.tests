// A steady value that's on a half of a sensor's resolution rounds away from zero, at every sample.

import /pitot { System }
import /src/fault { Fault }
import /src/flight { Flight }
import /src/passage { LeakSite, Opening, Passage }
import /src/plumbing { LineLayout }
import /src/sampler { SensorSettings }
import /src/samples { line_of, static_port, tube }
import /src/sensor { ClimbSensor, Sensor, Tap }

const tap = Tap { line: 0, chamber: 0 }
const fitting = Passage.leak_site(LeakSite { chamber: 0, faces: :cabin, bore: 0.003 })

data Parked {
  layout: LineLayout = line_of(1, [static_port(0), fitting]),
  cabin_pressure: F64 = 101_325.0,
  sensor: Sensor = Sensor.altitude(tap),
  bias: F64 = 0.0,
  resolution: F64,
}

// Reads the sensor at once, after each step and after a jump, at each line temperature.
fn Parked.expect_shown(self, shown: F64) {
  flight = Flight {
    altitude: 0.0,
    true_airspeed: 0.0,
    air_temperature: 288.0,
    line_temperature: F64(each(270..=310)),
    cabin_pressure: @cabin_pressure,
  }

  var system = System.new([@layout], [@sensor], flight)
  system.set_fault(Fault { kind: :bias, sensor: 0 }, @bias)
  system.configure_sensor(0, SensorSettings { resolution: @resolution })
  expect system.read(0).indicated.is_near(shown, 0.01)

  for _ in 0..300 {
    system.step(flight, 0.02)
    expect system.read(0).indicated.is_near(shown, 0.01)
  }

  system.jump(flight)
  expect system.read(0).indicated.is_near(shown, 0.01)
}

test "at sea level, an altimeter rounds the pressure up" {
  (resolution, shown) = each((10.0, -0.42), (50.0, -2.08), (2.0, -0.08))
  Parked { resolution }.expect_shown(shown)
}

test "a half that a bias makes goes away from zero" {
  climb = Sensor.climb_rate(ClimbSensor { tap, lag: 1.0 })
  (sensor, bias, shown) = each((Sensor.altitude(tap), 0.5, -0.08), (climb, -0.5, -1.0))
  Parked { sensor, bias, resolution: 1.0 }.expect_shown(shown)
}

test "a value that's plainly short of a half goes towards zero" {
  Parked { bias: -0.001, resolution: 10.0 }.expect_shown(0.42)
}

test "a half that the cabin's pressure makes goes away from zero" {
  vent = Passage.opening(Opening { chamber: 0, faces: :cabin, bore: 0.002, length: 0.003 })
  var layout = line_of(2, [vent, tube(0, 1, 0.004, 6.0)])
  layout.chambers[0].volume = 5e-6
  sensor = Sensor.altitude(Tap { ..tap, chamber: 1 })
  Parked { layout, cabin_pressure: 80_005.0, sensor, resolution: 10.0 }.expect_shown(1947.98)
}
