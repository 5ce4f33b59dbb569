import ./src/airspeed
import ./src/atmosphere
import ./src/flight { Air }
import ./src/passage { LeakSite, Passage }
import ./src/sensor { AirspeedSensor, ClimbSensor }
import ./tests/helpers/flights { cruise, freezing_cloud, high_cruise, level }
import ./tests/helpers/parts {
  cabin_fitting, drain, line_of, line_with_inlet, pitot_mouth, static_port, tube,
}
import ./tests/helpers/plain_line
import ./tests/helpers/readings { indicated }

// A light aircraft has one pitot line and one static line, each with its sensors in chamber 1.
const pitot_tap = Tap { line: 0, chamber: 1 }
const static_tap = Tap { line: 1, chamber: 1 }

const speed = 0
const altimeter = 1
const climb = 2

const panel: [Sensor; 3] = [
  :airspeed(AirspeedSensor { pitot_tap, static_tap }),
  :altitude(static_tap),
  :climb_rate(ClimbSensor { tap: static_tap, lag: 2.0 }),
]

const iced_mouth = Fault { kind: :ice, line: 0, passage: 0 }
const blocked_mouth = Fault { kind: :blockage, line: 0, passage: 0 }
const blocked_drain = Fault { kind: :blockage, line: 0, passage: 1 }
const iced_port = Fault { kind: :ice, line: 1, passage: 0 }
const taped_port = Fault { kind: :blockage, line: 1, passage: 0 }
const kinked_tube = Fault { kind: :blockage, line: 1, passage: 1 }
const cabin_leak = Fault { kind: :leak, line: 1, passage: 2 }

fn light_aircraft(flight: Flight, sensors: [Sensor] = panel) -> System {
  pitot_line = line_of(2, [pitot_mouth(0), drain(0), tube(0, 1)])
  static_line = line_of(2, [static_port(0), tube(0, 1), cabin_fitting(1)])
  System.new([pitot_line, static_line], sensors, flight)
}

fn System.error(self, sensor: Int) -> F64 { indicated(self, sensor) - @read(sensor).true_value }

test "healthy instruments start on the true values" {
  flight = each(cruise(-300.0, 0.0), cruise(3000.0), cruise(18_000.0, 650.0))
  system = light_aircraft(flight)
  expect system.error(speed).abs() <= 0.0003 * flight.true_airspeed
  expect system.read(altimeter).true_value == flight.altitude
  expect system.error(altimeter).abs() < 1e-5 and indicated(system, climb) == 0.0
}

// The true and the indicated speed share their formulas, so their agreeing doesn't show them right.
test "both airspeeds depend on the air's temperature" {
  // At sea level, that's true airspeed * sqrt(288.15 / temperature). The last is Mach 0.8 at 35,000
  // feet, which tables give as 271.9 knots.
  (altitude, true_airspeed, air_temperature, expected) = each(
    (0.0, 100.0, 233.15, 111.17),
    (0.0, 100.0, 318.15, 95.17),
    (10_668.0, 237.23, 218.808, 139.89),
  )
  reading =
    light_aircraft(Flight { ..cruise(altitude, true_airspeed), air_temperature }).read(speed)
  expect reading.true_value.is_near(expected, 0.02) and reading.indicated.is_near(expected, 0.05)
}

test "healthy instruments lag a little in a climb, and then settle" {
  var system = light_aircraft(cruise(1000.0))
  system.step(cruise(1200.0, 120.0), 20.0)
  expect -0.5 < system.error(altimeter) < -0.01 and -0.1 < system.error(speed) < 0.0
  expect system.read(climb).true_value == 10.0 and system.error(climb).abs() < 0.01

  system.step(cruise(1200.0, 120.0), 20.0)
  expect system.error(altimeter).abs() < 1e-5 and system.error(speed).abs() < 0.03
  expect system.read(climb).true_value == 0.0 and system.error(climb).abs() < 0.001
}

test "after one time constant, the climb needle has gone 63% of the way" {
  var system = light_aircraft(cruise(1000.0))
  system.step(cruise(980.0), 2.0)
  expect indicated(system, climb).is_near(-6.32, 0.03)
}

test "each climb sensor has its own lag" {
  sensors = [0.5, 3.0, 9.0].map(lag => Sensor.climb_rate(ClimbSensor { tap: static_tap, lag }))
  var system = light_aircraft(cruise(1000.0), sensors)
  system.step(cruise(1030.0), 3.0)

  // That's 10 * (1 - exp(-3 / lag)).
  for sensor, rate in [9.98, 6.32, 2.83] { expect indicated(system, sensor).is_near(rate, 0.02) }
}

test "a needle that's quicker than a tick follows a steep dive, and doesn't overshoot" {
  var system =
    light_aircraft(cruise(1000.0), [:climb_rate(ClimbSensor { tap: static_tap, lag: 1e-6 })])
  for step in 1..=400 {
    was_at = atmosphere.altitude_at(system.pressure(static_tap))
    system.step(cruise(1000.0 - 0.4 * F64(step)), 0.004)
    line_rate = (atmosphere.altitude_at(system.pressure(static_tap)) - was_at) / 0.004
    expect indicated(system, 0).is_near(line_rate, 1e-6)
  }

  expect indicated(system, 0).is_near(-100.0, 0.1)
}

test "ice and the climb needle keep time, even in steps that are shorter than a tick" {
  steps = each(1, 300, 4000)
  var system = light_aircraft(freezing_cloud(1000.0))
  system.set_heater(0, 0, false)
  for step in 1..=steps {
    system.step(freezing_cloud(1000.0 + 20.0 * F64(step) / F64(steps)), 2.0 / F64(steps))
  }

  // The mouth has swept up 0.1 kg/m², which is 0.109 mm of its 2.5 mm radius.
  expect system.severity(iced_mouth).is_near(0.0436, 0.0001)
  expect indicated(system, climb).is_near(6.32, 0.03)
}

test "a pinhole leaks even in the shortest steps" {
  steps = each(1, 10_000)
  var line = line_of(1, [:leak_site(LeakSite { chamber: 0, faces: :outside, bore: 1e-6 })])
  line.chambers[0].volume = 1e-7
  sensor = Sensor.climb_rate(ClimbSensor { tap: Tap { line: 0, chamber: 0 }, lag: 0.001 })
  var system = System.new([line], [sensor], cruise(20_000.0))
  system.step(cruise(23_000.0), 1.0)
  system.set_fault(Fault { kind: :leak, line: 0, passage: 0 }, 1.0)
  for _ in 0..steps { system.step(cruise(23_000.0), 0.01 / F64(steps)) }
  expect indicated(system, 0).is_near(0.245, 0.001)
}

// Air flows through both lines from chamber 0 to chamber 1, so all four pressures differ.
fn drafty_lines(sensors: [Sensor]) -> System {
  lines =
    [1.0, 0.01].map(length => line_of(2, [pitot_mouth(0), tube(0, 1, 0.001, length), drain(1)]))
  System.new(lines, sensors, cruise(1000.0))
}

test "each sensor reads the chambers that it taps" {
  tap = Tap { line: each(0, 1), chamber: each(0, 1) }
  other = Tap { line: each(0, 1), chamber: each(0, 1) }
  var system = drafty_lines([
    :airspeed(AirspeedSensor { pitot_tap: other, static_tap: tap }),
    :altitude(tap),
    :climb_rate(ClimbSensor { tap, lag: 2.0 }),
  ])

  system.step(cruise(1000.0), 0.1)
  expect indicated(system, speed)
    == airspeed.calibrated(system.pressure(other) - system.pressure(tap))
  expect indicated(system, altimeter) == atmosphere.altitude_at(system.pressure(tap))
  expect indicated(system, climb).abs() < 1e-5
}

test "a sensor has to be connected to a chamber that exists" {
  bad_tap = each(Tap { line: 2, chamber: 0 }, Tap { line: 0, chamber: -1 })
  sensor = each(
    Sensor.altitude(bad_tap),
    :airspeed(AirspeedSensor { pitot_tap: bad_tap, static_tap }),
    :airspeed(AirspeedSensor { pitot_tap, static_tap: bad_tap }),
    :climb_rate(ClimbSensor { tap: bad_tap, lag: 1.0 }),
  )
  expect light_aircraft(cruise(0.0), [sensor]) fails Refusal { reason: :no_such_part, .. }
  expect light_aircraft(cruise(0.0)).pressure(bad_tap) fails Refusal { reason: :no_such_part, .. }
}

test "a bad lag, flight or sensor number is refused" {
  sensor = Sensor.climb_rate(ClimbSensor { tap: static_tap, lag: 0.0 })
  expect light_aircraft(cruise(0.0), [sensor]) fails Refusal { reason: :out_of_range, .. }
  expect light_aircraft(cruise(F64.nan())) fails Refusal { reason: :out_of_range, .. }
  expect light_aircraft(cruise(0.0)).read(each(-1, 3)) fails Refusal { reason: :no_such_part, .. }
}

test "with the mouth blocked, the drain lets the airspeed fall to zero" {
  var system = light_aircraft(cruise(3000.0))
  system.set_fault(blocked_mouth, 1.0)
  system.step(cruise(3000.0), 0.3)
  expect 30.0 < indicated(system, speed) < 80.0

  system.step(cruise(3000.0), 5.0)
  expect indicated(system, speed) < 0.01 and system.error(altimeter).abs() < 1e-5
}

test "with the drain blocked too, the airspeed follows altitude and not speed" {
  var system = light_aircraft(cruise(3000.0))
  first = indicated(system, speed)
  for fault in [blocked_mouth, blocked_drain] { system.set_fault(fault, 1.0) }
  system.step(cruise(3000.0, 50.0), 5.0)
  expect indicated(system, speed) == first

  system.step(cruise(3300.0, 50.0), 5.0)
  expect indicated(system, speed) > first + 20.0

  system.step(cruise(2700.0, 50.0), 5.0)
  expect indicated(system, speed) < first - 20.0
}

test "a taped static port freezes the altimeter, and the airspeed reads low in a climb" {
  var system = light_aircraft(cruise(0.0))
  first = indicated(system, altimeter)
  system.set_fault(taped_port, 1.0)
  system.step(cruise(200.0), 20.0)
  expect indicated(system, altimeter) == first and indicated(system, climb) == 0.0
  expect system.error(speed) < -15.0
}

test "trapped air's pressure follows its temperature" {
  var system = light_aircraft(cruise(0.0))
  system.set_fault(taped_port, 1.0)
  system.step(Flight { ..cruise(0.0), line_temperature: 261.0 }, 5.0)
  expect system.pressure(static_tap).is_near(101_325.0 * 0.9, 1e-4)
}

test "a taped line shows a climb while it cools, and then stays there" {
  var system = plain_line.new()
  system.set_fault(plain_line.tape, 1.0)
  for rate in [26.47, 0.0] {
    system.step(Flight { ..level, line_temperature: 280.0 }, 10.0)
    (height, climbing) = (system.read(plain_line.altimeter), system.read(plain_line.climb))
    expect height.indicated.is_near(5261.7, 0.1) and height.true_value == 5000.0
    expect climbing.indicated.is_near(rate, 0.02) and climbing.true_value == 0.0
    expect height.faults == [plain_line.tape] and climbing.faults == [plain_line.tape]
  }
}

test "a kink makes the altimeter lag, but it gets there" {
  var system = light_aircraft(cruise(0.0))
  system.set_fault(kinked_tube, 0.75)
  system.step(cruise(100.0), 10.0)
  expect -18.0 < system.error(altimeter) < -15.0

  system.step(cruise(100.0), 20.0)
  expect system.error(altimeter).abs() < 0.001
}

test "a restrictor slows the altimeter when a port suddenly clears, however long the steps" {
  steps = each(1, 20, 2000)
  line = line_with_inlet([static_port(0), tube(0, 1, 0.0003, 0.0005)])
  var system = System.new([line], [:altitude(Tap { line: 0, chamber: 1 })], cruise(0.0))
  tape = Fault { ..taped_port, line: 0 }
  system.set_fault(tape, 1.0)
  system.step(cruise(3000.0), 1.0)
  system.set_fault(tape, 0.0)

  // 31 kPa drives 14.3 mg/s through the 0.3 mm hole. In 0.1 s that's 1.17% of the air, or 99 m.
  for _ in 0..steps { system.step(cruise(3000.0), 0.1 / F64(steps)) }
  expect indicated(system, 0).is_near(99.0, 2.0)
}

test "a leak from a pressurized cabin makes altitude and airspeed read low, until it's mended" {
  var system = light_aircraft(cruise(10_000.0, 230.0))
  system.set_fault(cabin_leak, 0.8)
  system.step(cruise(10_000.0, 230.0), 5.0)
  expect system.severity(cabin_leak) == 0.8
  expect system.error(altimeter) < -300.0 and system.error(speed) < -5.0

  system.set_fault(cabin_leak, 0.0)
  system.step(cruise(10_000.0, 230.0), 5.0)
  expect system.error(altimeter).abs() < 1e-5
}

test "a leak fills its chamber with the air that the site faces" {
  (faces, pressure) =
    each((Air.oncoming, 107_582.0), (Air.outside, 101_325.0), (Air.cabin, 80_000.0))
  site = Passage.leak_site(LeakSite { chamber: 0, faces, bore: 0.001 })
  var system = System.new([line_of(1, [site])], [], cruise(5000.0))
  system.set_fault(Fault { kind: :leak, line: 0, passage: 0 }, 1.0)
  for _ in 0..2 {
    system.step(Flight { ..cruise(0.0), air_temperature: 288.15 }, 3.0)
  }

  expect system.pressure(Tap { line: 0, chamber: 0 }).is_near(pressure, 2.0)
}

test "a fault has to suit its passage, and its severity is from 0 to 1" {
  var system = light_aircraft(cruise(0.0))
  for fault in [Fault { ..cabin_leak, line: 2 }, Fault { ..cabin_leak, passage: 3 }] {
    expect system.set_fault(fault, 1.0) fails Refusal { reason: :no_such_part, .. }
    expect system.severity(fault) fails Refusal { reason: :no_such_part, .. }
  }

  for fault in [Fault { ..cabin_leak, kind: :blockage }, Fault { ..taped_port, kind: :leak }] {
    expect system.set_fault(fault, 1.0) fails Refusal { reason: :wrong_part, .. }
  }

  for severity in [-0.1, 1.1, F64.nan()] {
    expect system.set_fault(cabin_leak, severity) fails Refusal { reason: :out_of_range, .. }
  }
}

test "an unheated mouth ices over in a cloud, and its heater clears it" {
  cloud = freezing_cloud(3000.0)
  var system = light_aircraft(cloud)
  system.step(cloud, 5.0)
  expect system.severity(iced_mouth) == 0.0

  // The reading only sags once the mouth is nearly as narrow as the drain.
  system.set_heater(0, 0, false)
  system.step(cloud, 20.0)
  expect -1.0 < system.error(speed) < -0.1
  system.step(cloud, 20.0)
  expect -70.0 < system.error(speed) < -20.0
  system.step(cloud, 10.0)
  expect system.severity(iced_mouth) == 1.0 and indicated(system, speed) < 0.01

  system.set_heater(0, 0, true)
  system.step(cloud, 15.0)
  expect system.severity(iced_mouth) == 0.0 and system.error(speed).abs() < 0.03
}

test "a heater takes time to melt ice, and stops when it's switched off" {
  cold = Flight { ..freezing_cloud(3000.0), liquid_water: 0.0 }
  var system = light_aircraft(cold)
  system.set_heater(0, 0, false)
  system.set_fault(iced_mouth, 1.0)
  system.set_heater(0, 0, true)
  expect system.severity(iced_mouth) == 1.0

  // The mouth is 40 K above freezing, so 1 mm of its 2.5 mm radius clears in 5 s.
  system.step(cold, 5.0)
  left = system.severity(iced_mouth)
  expect left.is_near(0.6, 0.001) and system.read(speed).faults == [iced_mouth]

  system.set_heater(0, 0, false)
  system.step(cold, 5.0)
  expect system.severity(iced_mouth) == left
}

fn climb_with_narrow_port(ice: F64, blockage: F64) -> Reading {
  var system = light_aircraft(freezing_cloud(0.0))
  system.set_fault(taped_port, blockage)
  system.set_fault(iced_port, ice)
  system.step(freezing_cloud(50.0), 5.0)
  system.read(altimeter)
}

test "ice and a blockage each narrow what the other leaves, and both are listed" {
  (ice, blockage) = each((0.5, 0.8), (0.8, 0.5))
  both = climb_with_narrow_port(ice, blockage)
  expect both.indicated.is_near(climb_with_narrow_port(0.0, 0.9).indicated, 1e-6)
  expect both.indicated < climb_with_narrow_port(0.0, 0.8).indicated - 10.0
  expect both.faults == [iced_port, taped_port]
}

test "a blockage doesn't change how fast ice grows or melts" {
  cloud = Flight { ..level, liquid_water: 0.0005 }
  var system = System.new([line_of(1, [pitot_mouth(0)])], [], cloud)
  system.set_fault(blocked_mouth, each(0.0, 0.5, 1.0))
  system.set_heater(0, 0, false)
  system.step(cloud, 10.0)
  expect system.severity(iced_mouth).is_near(0.2181, 0.0002)

  system.set_heater(0, 0, true)
  system.step(cloud, 1.0)
  expect system.severity(iced_mouth).is_near(0.1345, 0.0002)
}

test "only an opening can have ice, and only a heated one has a switch" {
  var system = light_aircraft(cruise(0.0))
  for fault in [kinked_tube, cabin_leak] {
    expect system.set_fault(Fault { ..fault, kind: :ice }, 1.0) fails Refusal {
      reason: :wrong_part,
      ..,
    }
  }

  expect system.set_heater(0, each(1, 2), true) fails Refusal { reason: :wrong_part, .. }
  expect system.set_heater(0, 3, true) fails Refusal { reason: :no_such_part, .. }
  expect system.set_heater(2, 0, true) fails Refusal { reason: :no_such_part, .. }
}

test "a reading lists the faults of its own lines, until they're cleared" {
  var system = light_aircraft(cruise(0.0))
  expect system.read(speed).faults == []

  system.set_fault(cabin_leak, 1e-9)
  system.set_fault(iced_mouth, 0.1)
  expect system.read(speed).faults == [iced_mouth, cabin_leak]
  expect system.read(altimeter).faults == [cabin_leak] and system.read(climb).faults == [cabin_leak]

  system.set_fault(cabin_leak, 0.0)
  system.step(cruise(0.0), 2.0)
  expect system.read(speed).faults == []
}

test "the pitot side's faults come first, even if its line comes last" {
  taps = AirspeedSensor {
    pitot_tap: Tap { line: 1, chamber: 0 },
    static_tap: Tap { line: 0, chamber: 1 },
  }

  var system = drafty_lines([:airspeed(taps)])
  faults = [(1, 0), (1, 2), (0, 1), (0, 2)].map(((line, passage)) => Fault {
    kind: :blockage,
    line,
    passage,
  })

  for fault in reverse faults { system.set_fault(fault, 0.5) }
  expect system.read(speed).faults == faults
}

// One static port feeds three altimeters, each by its own tube. The last one's fitting can leak.
fn three_altimeters() -> System {
  line = line_of(4, [static_port(0), tube(0, 1), tube(0, 2), tube(0, 3), cabin_fitting(3)])
  System.new(
    [line],
    [1, 2, 3].map(chamber => Sensor.altitude(Tap { line: 0, chamber })),
    cruise(0.0),
  )
}

const shared_ice = Fault { kind: :ice, line: 0, passage: 0 }
const last_branch_blocked = Fault { kind: :blockage, line: 0, passage: 3 }
const last_branch_leak = Fault { kind: :leak, line: 0, passage: 4 }

test "sensors that agree on a wrong value all list the fault" {
  var system = three_altimeters()
  tape = Fault { ..shared_ice, kind: :blockage }
  system.set_fault(tape, 1.0)
  system.step(cruise(50.0), 5.0)
  for sensor in 0..3 {
    expect system.error(sensor).is_near(-50.0, 1e-5) and system.read(sensor).faults == [tape]
  }
}

test "a tube hides the faults beyond it only when it's blocked completely" {
  var system = three_altimeters()
  faults = [shared_ice, last_branch_blocked, last_branch_leak]
  for fault in faults { system.set_fault(fault, 0.999) }
  for sensor in 0..3 { expect system.read(sensor).faults == faults }

  system.set_fault(last_branch_blocked, 1.0)
  expect system.read(0).faults == [shared_ice, last_branch_blocked]
  expect system.read(2).faults == [last_branch_blocked, last_branch_leak]
}

test "a refused layout names the line that's wrong" {
  layouts = [line_of(1, []), line_of(2, [tube(0, 1, bore: 4.0)])]
  expect System.new(layouts, [], cruise(0.0)) fails Refusal {
    reason: :out_of_range,
    message: "line 1: passage 0: bore is 4, but must be from 0.000001 to 0.025",
  }
}

test "a refused sensor is named too" {
  sensors = [Sensor.altitude(static_tap), :altitude(Tap { line: 1, chamber: 2 })]
  expect light_aircraft(cruise(0.0), sensors) fails Refusal {
    reason: :no_such_part,
    message: "sensor 1: there is no chamber 2",
  }
}

test "a system with no lines and no sensors flies, but has nothing to read" {
  var system = System.new([], [], level)
  system.step(high_cruise, 1.0)
  system.jump(level)
  expect system.read(0) fails Refusal { reason: :no_such_part, message: "there is no sensor 0" }
  expect system.pressure(Tap { line: 0, chamber: 0 }) fails Refusal {
    reason: :no_such_part,
    message: "there is no line 0",
  }
}
