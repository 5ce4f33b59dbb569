// A steady value that's on a half of a sensor's resolution rounds away from zero, at every sample.

import random
import /pitot { System }
import /src/fault { Fault }
import /src/flight { Flight }
import /src/passage { Opening, Passage }
import /src/plumbing { LineLayout }
import /src/sampler { SensorSettings }
import /src/sensor { AirspeedSensor, ClimbSensor, Sensor, Tap }
import ./helpers/draws { any_quick_line, any_scale, any_step }
import ./helpers/parts {
  line_of, line_with_inlet, long_tube, pitot_mouth, static_port, wide_fitting,
}

const tap = Tap { line: 0, chamber: 0 }

data Parked {
  layout: LineLayout = line_of(1, [static_port(0), wide_fitting(0)]),
  cabin_pressure: F64 = 101_325.0,
  sensor: Sensor = Sensor.altitude(tap),
  bias: F64 = 0.0,
  resolution: F64,
}

// Reads the sensor at once, after each step and after a jump, at each line temperature.
fn Parked.expect_shown(self, shown: F64) {
  flight = Flight {
    altitude: 0.0,
    true_airspeed: 0.0,
    air_temperature: 288.0,
    line_temperature: F64(each(270..=310)),
    cabin_pressure: @cabin_pressure,
  }

  var system = System.new([@layout], [@sensor], flight)
  system.set_fault(Fault { kind: :bias, sensor: 0 }, @bias)
  system.configure_sensor(0, SensorSettings { resolution: @resolution })
  expect system.read(0).indicated.is_near(shown, 0.01)

  for _ in 0..300 {
    system.step(flight, 0.02)
    expect system.read(0).indicated.is_near(shown, 0.01)
  }

  system.jump(flight)
  expect system.read(0).indicated.is_near(shown, 0.01)
}

test "at sea level, an altimeter rounds the pressure up" {
  (resolution, shown) = each((10.0, -0.42), (50.0, -2.08), (2.0, -0.08))
  Parked { resolution }.expect_shown(shown)
}

test "a half that a bias makes goes away from zero" {
  climb = Sensor.climb_rate(ClimbSensor { tap, lag: 1.0 })
  (sensor, bias, shown) = each((Sensor.altitude(tap), 0.5, -0.08), (climb, -0.5, -1.0))
  Parked { sensor, bias, resolution: 1.0 }.expect_shown(shown)
}

test "a value that's plainly short of a half goes towards zero" {
  Parked { bias: -0.001, resolution: 10.0 }.expect_shown(0.42)
}

test "a half that the cabin's pressure makes goes away from zero" {
  vent = Passage.opening(Opening { chamber: 0, faces: :cabin, bore: 0.002, length: 0.003 })
  layout = line_with_inlet([vent, long_tube(0, 1)])
  sensor = Sensor.altitude(Tap { ..tap, chamber: 1 })
  Parked { layout, cabin_pressure: 80_005.0, sensor, resolution: 10.0 }.expect_shown(1947.98)
}

// Returns what a sensor measures in level flight, once its lines have settled.
fn steady_measure(system: System, sensor: Sensor) -> F64 {
  match sensor {
    :airspeed(taps) => system.pressure(taps.pitot_tap) - system.pressure(taps.static_tap)
    :altitude(at) => system.pressure(at)
    :climb_rate(_) => 0.0
  }
}

// Gives a sensor any resolution, and a bias that puts its value on a half, or a little short of
// one. Returns what it then has to show.
fn put_on_half(edit rng: random.Rng, edit system: System, number: Int, sensor: Sensor) -> F64 {
  measure = steady_measure(system, sensor)
  resolution = if rng.below(4) == 0 { 1e-6 } else { any_scale(edit rng, 1e-6, 10_000.0) }
  half = (measure / resolution).floor() + F64(rng.below(4)) - 1.5
  (short_by, outward) = if rng.below(3) == 0 { (4e-8, -0.5) } else { (0.0, 0.5) }

  bias = half * resolution - half.sign() * short_by - measure
  system.set_fault(Fault { kind: :bias, sensor: number }, bias)
  period = if rng.below(4) == 0 { any_scale(edit rng, 0.001, 0.05) } else { 0.0 }
  system.configure_sensor(number, SensorSettings { period, resolution })
  sensor.indicated((half + half.sign() * outward) * resolution)
}

test "on any settled line, any sensor rounds a half outward, and what's short of one inward" (
  seed: u32,
) {
  try_halves(seed)
}

test "a climb sensor stays on its half long after its line has settled in flight" {
  try_halves(729_925_017)
}

fn try_halves(seed: u32) {
  var rng = random.new(seed)
  for _ in 0..3 {
    line = any_quick_line(edit rng)
    var sensors = List<Sensor>()
    for chamber in 0..line.layout.chambers.size {
      at = Tap { line: 0, chamber }
      sensors.push(:airspeed(AirspeedSensor {
        pitot_tap: Tap { line: 1, chamber: 0 },
        static_tap: at,
      }))

      sensors.push(:altitude(at))
      for lag in [1e-6, any_scale(edit rng, 1e-6, 0.1)] {
        sensors.push(:climb_rate(ClimbSensor { tap: at, lag }))
      }
    }

    // The lines settle either in a jump or in flight.
    var system = System.new([line.layout, line_of(1, [pitot_mouth(0)])], sensors, line.flight)
    for (fault, severity) in line.faults { system.set_fault(fault, severity) }
    if rng.below(3) == 0 { system.step(line.flight, 5.0) } else { system.jump(line.flight) }

    var expected = List<F64>()
    for number, sensor in sensors {
      expected.push(put_on_half(edit rng, edit system, number, sensor))
    }

    for _ in 0..40 {
      for number, shown in expected { expect system.read(number).indicated == shown }
      if rng.below(10) == 0 {
        system.jump(line.flight)
      } else {
        system.step(line.flight, any_step(edit rng))
      }
    }
  }
}
