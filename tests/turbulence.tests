// A cracked fitting behind the panel lets cabin air rush down a long tube to the static ports.

import /pitot { System }
import /src/fault { Fault }
import /src/passage { Opening, Passage }
import /src/sensor { Sensor, Tap }
import ./helpers/flights { level }
import ./helpers/parts { line_of, line_with_inlet, long_tube, static_port, tube, wide_fitting }

const kink = Fault { kind: :blockage, line: 0, passage: 2 }
const leak = Fault { kind: :leak, line: 0, passage: 3 }

fn altimeter(chamber: Int) -> Sensor { :altitude(Tap { line: 0, chamber }) }

fn static_line(joining: Passage = long_tube(0, 1), to_cabin: Passage = wide_fitting(1)) -> System {
  line = line_with_inlet([static_port(0), static_port(0), joining, to_cabin])
  System.new([line], [altimeter(0), altimeter(1)], level)
}

fn after_leaking(take system: System, severity: F64, steps: Int = 1) -> System {
  system.set_fault(leak, severity)
  for _ in 0..steps { system.step(level, 5.0 / F64(steps)) }
  system
}

fn expect_readings(system: System, altitudes: [F64], faults: [Fault]) {
  for sensor, altitude in altitudes {
    expect system.read(sensor).indicated.is_near(altitude, 2.0)
    expect system.read(sensor).faults == faults
  }
}

test "a large leak meets turbulent friction, whatever the steps and whichever way the tube runs" {
  system = static_line(each(long_tube(0, 1), long_tube(1, 0)))
  (severity, altitudes) = each((0.5, [4715.0, 2695.0]), (1.0, [4404.0, 1187.0]))
  expect_readings(after_leaking(system, severity, steps: each(1, 250)), altitudes, [leak])
}

test "a leak whose flow is between the laws gives a reading that stays" {
  var system = after_leaking(static_line(), 0.35)
  for _ in 0..=500 {
    expect_readings(system, [4891.0, 4048.0], [leak])
    system.step(level, 0.005)
  }
}

test "a small leak's flow stays laminar" {
  expect_readings(after_leaking(static_line(), 0.2), [4986.0, 4781.0], [leak])
}

test "a fast flow through short ports meets a little more friction" {
  expect_readings(
    after_leaking(static_line(to_cabin: wide_fitting(0)), 0.5),
    [4524.0, 4524.0],
    [leak],
  )
}

test "a long opening has turbulent friction too" {
  port = Passage.opening(Opening { chamber: 0, faces: :outside, bore: 0.004, length: 6.0 })
  var system = System.new([line_of(1, [port, wide_fitting(0)])], [altimeter(0)], level)
  crack = Fault { ..leak, passage: 1 }
  system.set_fault(crack, 0.5)
  system.step(level, 5.0)
  expect_readings(system, [2798.0], [crack])
}

test "friction goes by the bore that a blockage leaves" {
  var system = static_line(tube(0, 1, 0.008, 6.0))
  system.set_fault(kink, 0.5)
  expect_readings(after_leaking(system, 0.5), [4715.0, 2695.0], [kink, leak])
}

test "a new line settles with turbulent friction" {
  vent = Passage.opening(Opening { chamber: 1, faces: :cabin, bore: 0.0015, length: 0.0 })
  expect_readings(static_line(to_cabin: vent), [4715.0, 2695.0], [])
}

// These altitudes are from a separate solver, with implicit ticks of 5 ms and laminar friction
// alone. The larger leak is near Re 1,900.
test "below Re 2,000, a leak meets laminar friction alone, from its first moments" {
  (severity, altitudes) = each(
    (0.2, [4959.0972487, 4805.4023896, 4781.2965017]),
    (0.28, [4920.0453773, 4616.4066121, 4562.8343091]),
  )
  var system = static_line()
  system.set_fault(leak, severity)
  for at, seconds in [0.01, 0.1, 5.0] {
    system.step(level, seconds)
    expect system.read(1).indicated.is_near(altitudes[at], 1e-6)
  }
}

// The tube's flow goes from about Re 1,500 to 4,700, and so past both changes of law.
test "a steady leak settles on one steady reading, whatever the length of the steps" {
  severity = F64(each(25..=50)) / 100.0
  settled = after_leaking(static_line(), severity).read(1).indicated
  var system = after_leaking(static_line(), severity, steps: each(700, 3000))
  for seconds in [1e-6, 1e-4, 0.005, 0.033] {
    for _ in 0..20 {
      system.step(level, seconds)
      expect system.read(1).indicated.is_near(settled, 1e-6)
    }
  }
}
