// What a reading's list of faults leaves out. pitot.tests has tests of what it lists, and in which
// order.

import random
import /pitot { System }
import /src/fault { Fault }
import /src/flight { Flight }
import ./helpers/extreme_draws {
  extreme_flight, extreme_layout, pick, possible_faults, quick_sensors_at, set_extreme_fault,
}
import ./helpers/flights { level }
import ./helpers/plain_line { altimeter, climb, tape }

test "a fault that's cleared isn't listed while its error dies away" {
  higher = Flight { ..level, altitude: 6000.0 }
  var system = plain_line.new()
  system.set_fault(tape, 1.0)
  system.step(higher, 10.0)
  system.set_fault(tape, 0.0)
  expect system.read(altimeter).indicated.is_near(5000.0, 0.1)
  expect system.read(altimeter).faults == [] and system.read(climb).faults == []

  system.step(higher, 1.0)
  expect system.read(altimeter).indicated.is_near(6000.0, 0.1)
  expect 377.0 <= system.read(climb).indicated <= 378.0
  expect system.read(altimeter).faults == [] and system.read(climb).faults == []
}

// The proof of exact lists has its own idea of what a fault can reach. This asks the air.
test "a fault that isn't listed makes no difference to the reading" (seed: u32) {
  var rng = random.new(seed)
  layout = extreme_layout(edit rng)
  var spared =
    System.new([layout], quick_sensors_at(0) + quick_sensors_at(2), extreme_flight(edit rng))
  for at, passage in layout.passages {
    if passage is :tube(_) and rng.below(3) > 0 {
      spared.set_fault(Fault { kind: :blockage, line: 0, passage: at }, pick(edit rng, [
        0.99, 1.0, 1.0,
      ]))
    }
  }

  flight = extreme_flight(edit rng)
  var expected = copy spared
  expected.step(flight, 0.02)
  for fault in possible_faults(layout.passages) {
    if spared.severity(fault) > 0.0 { continue }
    var faulty = copy spared
    faulty.set_fault(fault, pick(edit rng, [0.5, 1.0]))
    is_listed = List.filled_by(6, sensor => faulty.read(sensor).faults.has(fault))
    faulty.step(flight, 0.02)
    for sensor in 0..6 {
      expect is_listed[sensor] or faulty.read(sensor) == expected.read(sensor)
    }
  }
}

test "a fault that isn't listed makes no difference to a jump" (seed: u32) {
  var rng = random.new(seed)
  layout = extreme_layout(edit rng)
  var spared =
    System.new([layout], quick_sensors_at(0) + quick_sensors_at(2), extreme_flight(edit rng))
  for _ in 0..12 { set_extreme_fault(edit rng, edit spared, layout.passages) }
  for at, passage in layout.passages {
    if passage is :tube(_) and rng.below(2) == 0 {
      spared.set_fault(Fault { kind: :blockage, line: 0, passage: at }, 1.0)
    }
  }

  flight = extreme_flight(edit rng)
  var expected = copy spared
  expected.jump(flight)
  for fault in possible_faults(layout.passages) {
    if spared.severity(fault) > 0.0 { continue }
    var faulty = copy spared
    faulty.set_fault(fault, pick(edit rng, [1e-300, 0.5, 1.0]))
    faulty.jump(flight)
    for sensor in 0..6 {
      reading = faulty.read(sensor)
      expect reading.faults.has(fault) or reading == expected.read(sensor)
    }
  }
}
