// Jumps between two points of a flight, and then on random lines. tests/model.tests compares jumps
// with the slow model.

import random
import /pitot { System }
import /src/fault { Fault }
import /src/flight { Air, Flight }
import /src/passage { LeakSite, Passage }
import /src/plumbing { Chamber, LineLayout }
import /src/refusal { Refusal }
import /src/sampler { SensorSettings }
import /src/sensor { Tap }
import ./helpers/draws { any_scale }
import ./helpers/extreme_draws {
  chamber_count, extreme_flight, extreme_layout, pick, possible_faults, quick_sensors_at,
  set_extreme_fault,
}
import ./helpers/flights { high_cruise, level }
import ./helpers/panel { aircraft, climb, expect_sample, leak, speed }
import ./helpers/parts { drain, line_of, pitot_mouth, static_port, tube, wide_fitting }
import ./helpers/plain_line

const healthy_at_cruise = [10_000.0, 10_000.0, 133.89, 0.0]
const blocked_port = Fault { kind: :blockage, line: 0, passage: 0 }
const iced_mouth = Fault { kind: :ice, line: 1, passage: 0 }

// Its pitot line has a drain and a strong heater.
fn drained_aircraft() -> System { aircraft([pitot_mouth(0, heating: 80.0), drain(0)]) }

fn climbing() -> System {
  var system = drained_aircraft()
  system.step(Flight { ..level, altitude: 5100.0 }, 10.0)
  expect_sample(system, climb, 10.0, 10.0)
  system
}

fn expect_panel(system: System, shown: [F64], time: F64, faults: [Fault]) {
  for sensor, value in shown {
    expect_sample(system, sensor, value, time)
    expect system.read(sensor).faults == faults
  }
}

test "after a jump, healthy instruments show the new point at once, and stay there" {
  var system = drained_aircraft()
  system.jump(high_cruise)
  for time in [0.0, 10.0] {
    expect_panel(system, healthy_at_cruise, time, [])
    for sensor, value in [10_000.0, 10_000.0, 133.92, 0.0] {
      expect system.read(sensor).true_value.is_near(value, 0.02)
    }

    system.step(high_cruise, 10.0)
  }
}

test "a jump ends a climb, and the next step starts from its point" {
  var system = climbing()
  system.jump(high_cruise)
  expect_sample(system, climb, 0.0, 10.0)
  expect system.read(climb).true_value == 0.0

  system.step(Flight { ..high_cruise, altitude: 10_010.0 }, 1.0)
  expect_sample(system, climb, 6.32, 11.0)
  expect system.read(climb).true_value == 10.0
}

test "a jump settles a leak, also at the point where the aircraft already is" {
  var system = drained_aircraft()
  system.set_fault(leak, 0.2)
  system.jump(level)
  expect_panel(system, [4944.8, 4944.8, 73.03, 0.0], 0.0, [leak])

  system.jump(high_cruise)
  for time in [0.0, 10.0] {
    expect_panel(system, [9812.5, 9812.5, 129.47, 0.0], time, [leak])
    system.step(high_cruise, 10.0)
  }
}

test "a chamber at the far end of a leaking line rests after a jump" {
  layout = line_of(2, [static_port(0), wide_fitting(1), tube(0, 1, 0.004, 5.0)])
  var system = System.new([layout], plain_line.sensors_at(0) + plain_line.sensors_at(1), level)
  (near_altimeter, far_altimeter, far_climb) = (0, 2, 3)
  system.set_fault(leak, 0.3)
  system.jump(high_cruise)
  for _ in 0..2 {
    expect system.read(near_altimeter).indicated.is_near(9210.4, 0.1)
    expect system.read(far_altimeter).indicated.is_near(8165.7, 0.1)
    expect system.read(far_climb).indicated.is_near(0.0, 0.02)
    system.step(high_cruise, 0.1)
  }
}

test "a jump settles a line that would take hours" {
  var system = drained_aircraft()
  system.set_fault(blocked_port, 0.98)
  system.jump(high_cruise)
  expect_panel(system, healthy_at_cruise, 0.0, [blocked_port])
}

test "a jump settles through any blockage short of 1, though a step shows no flow" {
  (blockage, after_jump) = each((0.9999999999999999, 10_000.0), (1.0, 5261.7))
  var system = plain_line.new()
  system.set_fault(plain_line.tape, blockage)
  system.step(high_cruise, 10.0)
  expect system.read(plain_line.altimeter).indicated.is_near(5261.7, 0.1)

  system.jump(high_cruise)
  expect system.read(plain_line.altimeter).indicated.is_near(after_jump, 0.1)
}

test "no ice grows or melts in a jump, whatever the weather there" {
  var system = drained_aircraft()
  system.set_heater(1, 0, false)
  system.set_fault(iced_mouth, 0.8)
  system.jump(Flight { ..high_cruise, liquid_water: 0.0005 })
  expect_sample(system, speed, 118.55, 0.0)
  expect system.read(speed).faults == [iced_mouth] and system.severity(iced_mouth) == 0.8

  system.jump(Flight { ..level, air_temperature: 290.0 })
  expect_sample(system, speed, 62.33, 0.0)
  expect system.read(speed).true_value.is_near(73.14, 0.02) and system.severity(iced_mouth) == 0.8

  system.jump(high_cruise)
  system.step(high_cruise, 10.0)
  expect_sample(system, speed, 118.55, 10.0)
  expect system.severity(iced_mouth) == 0.8
}

test "a sealed port keeps its air through a jump, even if its ice would thaw there" {
  var system = drained_aircraft()
  system.set_fault(each(blocked_port, Fault { ..blocked_port, kind: :ice }), 1.0)
  system.jump(Flight { ..high_cruise, air_temperature: 300.0 })

  // The air has cooled from 290 K to 280 K, and so from 54,020 Pa to 52,157 Pa.
  expect_sample(system, 0, 5261.7, 0.0)
  system.jump(level)
  expect system.read(0).indicated == drained_aircraft().read(0).indicated
}

test "only a sensor with no period samples in a jump, and no drift builds up" {
  var system = drained_aircraft()
  system.set_fault(Fault { kind: :drift, sensor: 0 }, 20.0)
  system.configure_sensor(1, SensorSettings { period: 0.4 })
  system.step(level, 1.0)
  system.jump(high_cruise)
  expect_sample(system, 0, 9995.1, 1.0)
  expect_sample(system, 1, 5000.0, 0.8)
  expect system.read(1).true_value == 10_000.0

  system.step(high_cruise, 0.2)
  expect_sample(system, 0, 9994.1, 1.2)
  expect_sample(system, 1, 10_000.0, 1.2)
}

test "a jump there and back changes no later sample's time or noise" {
  var jumped = drained_aircraft()
  jumped.configure_sensor(0, SensorSettings { period: 0.02, noise: 10.0, seed: 7 })
  var stayed = copy jumped
  for step in 1..=100 {
    jumped.step(level, 0.02)
    stayed.step(level, 0.02)
    if step == 50 {
      jumped.jump(high_cruise)
      jumped.jump(level)
    }

    expect jumped.read(0).indicated.is_near(stayed.read(0).indicated, 0.001)
    expect jumped.read(0).sample_time == stayed.read(0).sample_time
  }
}

test "a jump to a point that a step would refuse changes nothing" {
  (flight, message) = each(
    (
      Flight { ..high_cruise, altitude: 32_001.0 },
      "altitude is 32001, but must be from -2000 to 32000",
    ),
    (
      Flight { ..high_cruise, true_airspeed: F64.nan() },
      "true_airspeed is NaN, but must be from 0 to 1000",
    ),
  )
  var system = climbing()
  expect system.jump(flight) fails Refusal { reason: :out_of_range, message }
  for sensor in 0..4 { expect system.read(sensor) == climbing().read(sensor) }
}

test "after a jump, level flight leaves the pressures where they are, unless the ice changes" (
  seed: u32,
) {
  var rng = random.new(seed)
  layout = extreme_layout(edit rng)
  faults = possible_faults(layout.passages)
  var system = System.new([layout], quick_sensors_at(0), extreme_flight(edit rng))
  for _ in 0..30 {
    set_extreme_fault(edit rng, edit system, layout.passages)
    flight = extreme_flight(edit rng)
    before = faults.map(fault => system.severity(fault))
    system.jump(flight)
    expect faults.map(fault => system.severity(fault)) == before
    for sensor in 0..3 { expect system.read(sensor).indicated.is_finite() }

    jumped = copy system
    system.step(flight, pick(edit rng, [1e-6, 0.005, 0.1]))
    has_same_ice = faults.map(fault => system.severity(fault)) == before
    for chamber in 0..chamber_count {
      tap = Tap { line: 0, chamber }
      expect 149.0 < jumped.pressure(tap) < 9.4e6
      if has_same_ice {
        expect (system.pressure(tap) / jumped.pressure(tap)).is_near(1.0, 1e-7)
      }
    }
  }
}

// Three hundred chambers in a row, with tubes across, and a few ways out.
test "a long line is settled after a jump" (seed: u32) {
  var rng = random.new(seed)
  count = 300
  var passages = List<Passage>()
  for at in 1..count {
    (bore, length) = (any_scale(edit rng, 1e-4, 0.025), any_scale(edit rng, 1e-3, 10.0))
    passages.push(tube(at - 1, at, bore, length))
    if rng.below(30) == 0 { passages.push(tube(rng.below(at), at, bore, length)) }
  }

  first_site = passages.size
  passages += Air.all.map(faces => Passage.leak_site(LeakSite {
    chamber: rng.below(count),
    faces,
    bore: 0.025,
  }))

  chambers = List.filled(count, Chamber { volume: 1e-7 })
  var system = System.new([LineLayout { chambers, passages }], [], extreme_flight(edit rng))
  for passage in first_site..passages.size {
    system.set_fault(Fault { kind: :leak, line: 0, passage }, any_scale(edit rng, 0.01, 1.0))
  }

  flight = extreme_flight(edit rng)
  system.jump(flight)
  jumped = copy system
  system.step(flight, 0.05)
  for chamber in 0..count {
    tap = Tap { line: 0, chamber }
    expect (system.pressure(tap) / jumped.pressure(tap)).is_near(1.0, 1e-7)
  }
}
