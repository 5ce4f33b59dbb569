// What a reading's list of faults leaves out. pitot.tests has tests of what it lists, and in which
// order.

import random
import /pitot { System }
import /src/fault { Fault }
import /src/flight { Flight }
import /src/plumbing { LineLayout }
import /src/refusal { Refusal }
import ./helpers/extreme_draws {
  extreme_flight, extreme_layout, pick, possible_faults, quick_sensors_at, set_extreme_fault,
}
import ./helpers/flights { level }
import ./helpers/plain_line { altimeter, climb, tape }

test "a fault that's cleared isn't listed while its error dies away" {
  higher = Flight { ..level, altitude: 6000.0 }
  var system = plain_line.new()
  system.set_fault(tape, 1.0)
  system.step(higher, 10.0)
  system.set_fault(tape, 0.0)
  expect system.read(altimeter).indicated.is_near(5000.0, 0.1)
  expect system.read(altimeter).faults == [] and system.read(climb).faults == []

  system.step(higher, 1.0)
  expect system.read(altimeter).indicated.is_near(6000.0, 0.1)
  expect 377.0 <= system.read(climb).indicated <= 378.0
  expect system.read(altimeter).faults == [] and system.read(climb).faults == []
}

const sensors = quick_sensors_at(0) + quick_sensors_at(2)

// Adds each fault that the line hasn't got, by itself, at one of these severities. After `fly`, a
// sensor that didn't list it has to read just as it would without it.
//
// The proof of exact lists has its own idea of what a fault can reach. This asks the air.
fn expect_no_unlisted_error(
  edit rng: random.Rng,
  spared: System,
  layout: LineLayout,
  severities: [F64],
  fly: fn(edit System) fails Refusal,
) {
  var expected = copy spared
  fly(edit expected)
  for fault in possible_faults(layout.passages) {
    if spared.severity(fault) > 0.0 { continue }
    var faulty = copy spared
    faulty.set_fault(fault, pick(edit rng, severities))
    is_listed = List.filled_by(sensors.size, sensor => faulty.read(sensor).faults.has(fault))
    fly(edit faulty)
    for sensor in 0..sensors.size {
      expect is_listed[sensor] or faulty.read(sensor) == expected.read(sensor)
    }
  }
}

test "a fault that isn't listed makes no difference to a step" (seed: u32) {
  var rng = random.new(seed)
  layout = extreme_layout(edit rng)
  var system = System.new([layout], sensors, extreme_flight(edit rng))
  for at, passage in layout.passages {
    if passage is not :tube(_) or rng.below(3) == 0 { continue }
    system.set_fault(Fault { kind: :blockage, passage: at }, pick(edit rng, [0.99, 1.0, 1.0]))
  }

  flight = extreme_flight(edit rng)
  expect_no_unlisted_error(edit rng, system, layout, [0.5, 1.0], it => it.step(flight, 0.02))
}

test "a fault that isn't listed makes no difference to a jump" (seed: u32) {
  var rng = random.new(seed)
  layout = extreme_layout(edit rng)
  var system = System.new([layout], sensors, extreme_flight(edit rng))
  for _ in 0..12 { set_extreme_fault(edit rng, edit system, layout.passages) }
  for at, passage in layout.passages {
    if passage is not :tube(_) or rng.below(2) > 0 { continue }
    system.set_fault(Fault { kind: :blockage, passage: at }, 1.0)
  }

  flight = extreme_flight(edit rng)
  expect_no_unlisted_error(edit rng, system, layout, [1e-300, 0.5, 1.0], it => it.jump(flight))
}
