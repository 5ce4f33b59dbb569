// A fault or a setting changes nothing that it can't reach, on random lines from the ends of the
// ranges.

import random
import /pitot { System }
import /src/fault { Fault }
import /src/plumbing { LineLayout }
import /src/sampler { SensorSettings }
import /src/sensor { Tap }
import ./helpers/extreme_draws {
  chamber_count, extreme_flight, extreme_layout, pick, quick_sensors_at, set_extreme_fault,
}
import ./helpers/parts { tube }

test "no fault gets past a blocked tube" (seed: u32) {
  var rng = random.new(seed)
  (near, far) = (extreme_layout(edit rng), extreme_layout(edit rng, chamber_count))
  passages = near.passages + far.passages + [tube(0, chamber_count)]
  layout = LineLayout { chambers: near.chambers + far.chambers, passages }

  var spared = System.new([layout], quick_sensors_at(chamber_count), extreme_flight(edit rng))
  spared.set_fault(Fault { kind: :blockage, line: 0, passage: passages.size - 1 }, 1.0)
  var faulty = copy spared
  for _ in 0..10 {
    set_extreme_fault(edit rng, edit faulty, near.passages)
    flight = extreme_flight(edit rng)
    spared.step(flight, 0.01)
    faulty.step(flight, 0.01)
    for sensor in 0..3 { expect faulty.read(sensor) == spared.read(sensor) }
  }
}

test "no fault changes a true value" (seed: u32) {
  var rng = random.new(seed)
  layout = extreme_layout(edit rng)
  var spared = System.new([layout], quick_sensors_at(0), extreme_flight(edit rng))
  var faulty = copy spared
  for _ in 0..8 { set_extreme_fault(edit rng, edit faulty, layout.passages) }

  flight = extreme_flight(edit rng)
  spared.step(flight, 0.01)
  faulty.step(flight, 0.01)
  for sensor in 0..3 {
    expect faulty.read(sensor).true_value == spared.read(sensor).true_value
  }
}

fn extreme_settings(edit rng: random.Rng) -> SensorSettings {
  period = pick(edit rng, [0.0, 0.001, 0.0073, 3600.0])
  SensorSettings {
    period,
    resolution: pick(edit rng, [0.0, 1e-6, 10_000.0]),
    noise: if period == 0.0 { 0.0 } else { pick(edit rng, [0.0, 1e-300, 10_000.0]) },
    seed: pick(edit rng, [0, u64.max_value()]),
  }
}

// Gives a sensor new settings, or sets or clears one of its faults.
fn change_sensor(edit rng: random.Rng, edit system: System, sensor: Int) {
  share = pick(edit rng, [-1.0, 0.0, 1e-300, 1.0])
  match rng.below(4) {
    0 => system.set_fault(Fault { kind: :bias, sensor }, share * 100_000.0)
    1 => system.set_fault(Fault { kind: :drift, sensor }, share * 1000.0)
    2 => system.set_fault(Fault { kind: :stuck, sensor }, F64(rng.below(2)))
    else => system.configure_sensor(sensor, extreme_settings(edit rng))
  }
}

test "a sensor's settings and faults leave its reading finite, and change nothing else" (
  seed: u32,
) {
  var rng = random.new(seed)
  layout = extreme_layout(edit rng)
  var spared =
    System.new([layout], quick_sensors_at(0) + quick_sensors_at(0), extreme_flight(edit rng))
  for sensor in 0..6 { spared.configure_sensor(sensor, extreme_settings(edit rng)) }
  set_extreme_fault(edit rng, edit spared, layout.passages)

  var changed = copy spared
  odd_one = rng.below(6)
  for _ in 0..30 {
    change_sensor(edit rng, edit changed, odd_one)
    (flight, seconds) = (extreme_flight(edit rng), pick(edit rng, [1e-6, 0.005, 0.023]))
    spared.step(flight, seconds)
    changed.step(flight, seconds)

    expect changed.read(odd_one).indicated.is_finite()
    expect changed.read(odd_one).true_value == spared.read(odd_one).true_value
    for sensor in 0..6 {
      expect sensor == odd_one or changed.read(sensor) == spared.read(sensor)
    }

    for chamber in 0..chamber_count {
      tap = Tap { line: 0, chamber }
      expect changed.pressure(tap) == spared.pressure(tap)
    }
  }
}
