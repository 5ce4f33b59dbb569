// In a steady climb or descent, climb sensors of every lag show their chamber's rate.

import random
import /pitot { System }
import /src/atmosphere
import /src/fault { Fault }
import /src/flight { Flight }
import /src/passage { Opening, Passage }
import /src/plumbing { LineLayout }
import /src/sensor { ClimbSensor, Sensor, Tap }
import ./helpers/draws { any_quick_line, any_scale, any_step }
import ./helpers/flights { cruise, level }
import ./helpers/parts { line_of, line_with_inlet, long_tube, static_port, wide_fitting }
import ./helpers/plain_line

const low = Flight { ..cruise(3000.0), air_temperature: 260.0 }

const wide_port =
  Passage.opening(Opening { chamber: 0, faces: :outside, bore: 0.005, length: 0.003 })

fn climb_sensors(layout: LineLayout, lags: [F64]) -> List<Sensor> {
  List.filled_by(layout.chambers.size * lags.size, at => {
    tap = Tap { line: 0, chamber: at / lags.size }
    Sensor.climb_rate(ClimbSensor { tap, lag: lags[at % lags.size] })
  })
}

// The layout's first passage is its leak site.
data Climb { layout: LineLayout, leak: F64, start: Flight, rate: F64 = 5.0 }

// Flies for 20 s, taking these steps in turn, and reads every sensor after each of the last 5 s.
fn Climb.expect_shown(self, steps: [F64], shown: F64) {
  sensors = climb_sensors(@layout, [1e-6, 0.001, 0.01, 0.1, 1.0])
  var system = System.new([@layout], sensors, @start), time = 0.0
  system.set_fault(Fault { kind: :leak, line: 0, passage: 0 }, @leak)
  system.jump(@start)
  while time < 20.0 {
    for seconds in steps {
      time += seconds
      system.step(Flight { ..@start, altitude: @start.altitude + @rate * time }, seconds)
      if time < 15.0 { continue }
      for sensor in 0..sensors.size { expect system.read(sensor).indicated.is_near(shown, 0.03) }
    }
  }
}

test "with a small leak, every climb sensor shows the climb, whatever the length of the frames" {
  climb = Climb { layout: line_of(1, [wide_fitting(0), static_port(0)]), leak: 0.1, start: low }
  climb.expect_shown([each(0.001, 0.005, 0.02)], 5.0)
}

test "with a leak beside a wide port, every climb sensor shows the descent" {
  descent = Climb {
    layout: line_of(1, [wide_fitting(0), wide_port]),
    leak: 0.3,
    start: low,
    rate: -5.0,
  }

  descent.expect_shown([0.02], -4.99)
}

test "a short step after each frame shows the same climb" {
  climb = Climb { layout: line_of(1, [wide_fitting(0), wide_port]), leak: 0.2, start: level }
  climb.expect_shown([0.02, each(1e-5, 0.001)], 5.0)
}

test "short, even steps show the same climb" {
  climb = Climb { layout: line_of(1, [wide_fitting(0), wide_port]), leak: 0.05, start: level }
  climb.expect_shown([0.0002], 5.0)
}

test "both chambers of a leaking line show its climb, in uneven steps" {
  layout = line_with_inlet([wide_fitting(0), static_port(0), static_port(0), long_tube(0, 1)])
  (leak, shown) = each((0.1, 5.0), (0.3, 4.86))
  Climb { layout, leak, start: level }.expect_shown([0.02, each(0.001, 1e-6)], shown)
}

test "a climb sensor ignores a move of under a nanometer in one tick" {
  (rate, short_step, shown) = each(
    (0.0012, 0.005, 0.0012),
    (0.0012, 1e-6, 0.0012),
    (0.0008, 0.005, 0.0008),
    (0.0008, 1e-6, 0.0),
  )
  var system = plain_line.new(lag: 1e-6)
  for step in 0..=100 {
    altitude = level.altitude + rate * (1.0 + F64(step) * short_step)
    system.step(Flight { ..level, altitude }, if step == 0 { 1.0 } else { short_step })
  }

  expect system.read(plain_line.climb).indicated.is_near(shown, 0.00005)
}

// Returns the rate at which a chamber's settled altitude moves in a climb through this point. A
// jump takes no ticks, so this shares none of their errors.
fn settled_rate(take system: System, tap: Tap, flight: Flight, rate: F64) -> F64 {
  altitudes = [-0.001, 0.001].map(meters => {
    system.jump(Flight { ..flight, altitude: flight.altitude + meters })
    atmosphere.altitude_at(system.pressure(tap))
  })

  rate * (altitudes[1] - altitudes[0]) / 0.002
}

test "on any settled line, a climb sensor of any lag shows its chamber's rate, in any steps" (
  seed: u32,
) {
  var rng = random.new(seed)
  for _ in 0..5 {
    line = any_quick_line(edit rng)
    sensors = climb_sensors(line.layout, [1e-6, any_scale(edit rng, 1e-6, 0.1)])
    var system = System.new([line.layout], sensors, line.flight)
    for (fault, severity) in line.faults { system.set_fault(fault, severity) }
    system.jump(line.flight)

    rate = any_scale(edit rng, 0.01, 50.0) * if rng.below(2) == 0 { 1.0 } else { -1.0 }
    var flight = Flight { ..line.flight, altitude: line.flight.altitude + rate }
    system.step(flight, 1.0)

    // A rate changes a little on the way, and at once where a flow's friction changes its law.
    ends = [line.flight, Flight { ..flight, altitude: flight.altitude + rate * 0.02 * 40.0 }]
    limits = sensors.map(sensor => {
      ends.map(end => settled_rate(system, sensor.taps()[0], end, rate)).sorted_by(it => it)
    })

    for _ in 0..40 {
      seconds = any_step(edit rng)
      flight.altitude += rate * seconds
      system.step(flight, seconds)
      for sensor, limit in limits {
        shown = system.read(sensor).indicated
        expected = shown.clamp(limit[0], limit[1])
        expect shown.is_near(expected, max(0.01 * expected.abs(), 0.01))
      }
    }
  }
}
