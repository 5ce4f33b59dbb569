import ./src/samples { cruise, drain, line_of, pitot_mouth, static_port, tube }
import ./src/sensor { AirspeedSensor, ClimbSensor }

// A light aircraft has one pitot line and one static line, each with its sensors in chamber 1.
const pitot_tap = Tap { line: 0, chamber: 1 }
const static_tap = Tap { line: 1, chamber: 1 }

const speed = 0
const altimeter = 1
const climb = 2

const panel: [Sensor; 3] = [
  :airspeed(AirspeedSensor { pitot_tap, static_tap }),
  :altitude(static_tap),
  :climb_rate(ClimbSensor { tap: static_tap, lag: 2.0 }),
]

fn light_aircraft(flight: Flight, sensors: [Sensor] = panel) -> System {
  pitot_line = line_of(2, [pitot_mouth(0), drain(0), tube(0, 1)])
  static_line = line_of(2, [static_port(0), tube(0, 1)])
  System.new([pitot_line, static_line], sensors, flight)
}

fn System.shows(self, sensor: Int) -> F64 { @read(sensor).indicated }
fn System.error(self, sensor: Int) -> F64 { @shows(sensor) - @read(sensor).true_value }

test "healthy instruments start on the true values" {
  flight = each(cruise(-300.0, 0.0), cruise(3000.0), cruise(18_000.0, 650.0))
  system = light_aircraft(flight)
  expect system.error(speed).abs() <= 0.0003 * flight.true_airspeed
  expect system.read(altimeter).true_value == flight.altitude
  expect system.error(altimeter).abs() < 1e-5 and system.shows(climb) == 0.0
}

test "healthy instruments lag a little in a climb, and then settle" {
  var system = light_aircraft(cruise(1000.0))
  system.step(cruise(1200.0, 120.0), 20.0)
  expect -0.5 < system.error(altimeter) < -0.01 and -0.1 < system.error(speed) < 0.0
  expect system.read(climb).true_value == 10.0 and system.error(climb).abs() < 0.01

  system.step(cruise(1200.0, 120.0), 20.0)
  expect system.error(altimeter).abs() < 1e-5 and system.error(speed).abs() < 0.03
  expect system.read(climb).true_value == 0.0 and system.error(climb).abs() < 0.001
}

test "after one time constant, the climb needle has gone 63% of the way" {
  var system = light_aircraft(cruise(1000.0))
  system.step(cruise(980.0), 2.0)
  expect system.shows(climb).is_near(-6.32, 0.03)
}

test "a sensor has to be connected to a chamber that exists" {
  bad_tap = each(Tap { line: 2, chamber: 0 }, Tap { line: 0, chamber: -1 })
  sensor = each(
    Sensor.altitude(bad_tap),
    :airspeed(AirspeedSensor { pitot_tap: bad_tap, static_tap }),
    :airspeed(AirspeedSensor { pitot_tap, static_tap: bad_tap }),
    :climb_rate(ClimbSensor { tap: bad_tap, lag: 1.0 }),
  )
  expect light_aircraft(cruise(0.0), [sensor]) fails Refusal { reason: :no_such_part, .. }
  expect light_aircraft(cruise(0.0)).pressure(bad_tap) fails Refusal { reason: :no_such_part, .. }
}

test "a bad lag, flight or sensor number is refused" {
  sensor = Sensor.climb_rate(ClimbSensor { tap: static_tap, lag: 0.0 })
  expect light_aircraft(cruise(0.0), [sensor]) fails Refusal { reason: :out_of_range, .. }
  expect light_aircraft(cruise(F64.nan())) fails Refusal { reason: :out_of_range, .. }
  expect light_aircraft(cruise(0.0)).read(each(-1, 3)) fails Refusal { reason: :no_such_part, .. }
}
