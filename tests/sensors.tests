// Each sensor has its own samples, with its own settings and faults.

import random
import /pitot { System }
import /src/fault { Fault }
import /src/flight { Flight }
import /src/refusal { Refusal }
import /src/sampler { SensorSettings }
import ./helpers/draws { any_scale }
import ./helpers/flights { high_cruise, level }
import ./helpers/panel { aircraft, climb, expect_sample, leak, pitot_tap, speed, static_tap }
import ./helpers/plain_line
import ./helpers/readings { indicated }

test "a sensor samples as it's made, and at each step's end" {
  var system = aircraft(), time = 0.0
  for seconds in [0.25, 1e-6, 3.0] {
    for sensor, shown in [5000.0, 5000.0, 77.29, 0.0] { expect_sample(system, sensor, shown, time) }
    system.step(level, seconds)
    time += seconds
  }

  expect_sample(system, climb, 0.0, 3.250001)
}

test "a resolution rounds the pressure at once, and isn't a fault" {
  var system = aircraft()
  for (sensor, resolution, shown) in [
    (0, 100.0, 5002.8),
    (speed, 100.0, 77.23),
    (climb, 0.5, 0.0),
  ] {
    system.configure_sensor(sensor, SensorSettings { resolution })
    expect_sample(system, sensor, shown, 0.0)
    expect system.read(sensor).faults == []
  }

  system.step(level, 1.0)
  expect_sample(system, 0, 5002.8, 1.0)
  expect_sample(system, 1, 5000.0, 1.0)
}

test "an altimeter whose pressure rounds to nothing takes it as 1 Pa" {
  var system = aircraft()
  system.step(Flight { ..level, altitude: 30_000.0 }, 10.0)
  system.configure_sensor(0, SensorSettings { resolution: 10_000.0 })
  expect_sample(system, 0, 82_081.2, 10.0)
}

test "a sensor samples each period, also in the middle of a step" {
  steps = each(1, 10, 50)
  var system = aircraft()
  for (sensor, period) in [(0, 0.4), (1, 0.1), (climb, 0.4)] {
    system.configure_sensor(sensor, SensorSettings { period })
  }

  for step in 1..=steps {
    system.step(
      Flight { ..level, altitude: 5000.0 + 10.0 * F64(step) / F64(steps) },
      1.0 / F64(steps),
    )
  }

  expect_sample(system, 0, 5008.0, 0.8)
  expect_sample(system, climb, 5.5, 0.8)
  expect_sample(system, 1, 5010.0, 1.0)
  expect system.read(0).true_value == 5010.0 and system.read(climb).true_value.is_near(10.0, 1e-6)

  system.configure_sensor(1, SensorSettings { period: 0.4 })
  system.step(Flight { ..level, altitude: 5015.0 }, 0.5)
  expect_sample(system, 0, 5012.0, 1.2)
  expect_sample(system, 1, 5014.0, 1.4)
}

test "a sample belongs to a step that ends up to half a microsecond before it's due" {
  (seconds, time) = each((0.9999994, 0.0), (0.9999995, 1.0), (0.9999999, 1.0), (1.0, 1.0))
  var system = aircraft()
  system.configure_sensor(0, SensorSettings { period: 1.0 })
  system.step(level, seconds)
  expect system.read(0).sample_time == time
}

test "a sample that was taken early isn't taken again in the next step" {
  var system = aircraft()
  system.configure_sensor(0, SensorSettings { period: 1.0 })
  system.step(level, 0.9999999)
  system.step(Flight { ..level, altitude: 6000.0 }, 0.5)
  expect_sample(system, 0, 5000.0, 1.0)
}

const noisy = SensorSettings { period: 0.02, noise: 10.0, seed: 7 }

fn with_noisy_altimeters(settings: SensorSettings = noisy) -> System {
  var system = aircraft()
  for sensor in 0..2 { system.configure_sensor(sensor, settings) }
  system
}

fn mean(values: [F64]) -> F64 { values.sum() / F64(values.size) }

fn covariance(a: [F64], b: [F64]) -> F64 {
  mean(List.filled_by(a.size, at => a[at] * b[at])) - mean(a) * mean(b)
}

fn correlation(a: [F64], b: [F64]) -> F64 {
  covariance(a, b) / (covariance(a, a) * covariance(b, b)).sqrt()
}

test "noise is normal, and independent between samples and between sensors with equal seeds" {
  var system = with_noisy_altimeters(), errors = List.filled(2, List<F64>())
  for _ in 0..10_000 {
    system.step(level, 0.02)
    for sensor in 0..2 { errors[sensor].push(indicated(system, sensor) - 5000.0) }
  }

  // The last two would show one sensor's draws following the other's.
  expect correlation(errors[0], errors[1]).abs() < 0.04
  expect correlation(errors[0][1..], errors[1][..9999]).abs() < 0.04
  expect correlation(errors[0][..9999], errors[1][1..]).abs() < 0.04

  for sensor, own in errors {
    expect mean(own).abs() < 0.06 and 1.34 < covariance(own, own).sqrt() < 1.43
    expect 370 <= own.count(error => error.abs() > 2.77) <= 540
    expect correlation(own[1..], own[..9999]).abs() < 0.04
    expect system.read(sensor).faults == []
  }
}

test "noise depends on the seed, and not on the length of the steps" {
  var short = with_noisy_altimeters(), long = with_noisy_altimeters()
  var reseeded = with_noisy_altimeters(SensorSettings { ..noisy, seed: 8 })
  for _ in 0..10_000 { short.step(level, 0.02) }
  long.step(level, 200.0)
  reseeded.step(level, 200.0)
  for sensor in 0..2 {
    expect indicated(long, sensor).is_near(indicated(short, sensor), 0.001)
    expect long.read(sensor).sample_time.is_near(200.0, 1e-6)
    expect short.read(sensor).sample_time.is_near(200.0, 1e-6)
    expect not indicated(reseeded, sensor).is_near(indicated(long, sensor), 0.001)
  }
}

test "every bit of a seed counts" {
  other = SensorSettings { ..noisy, seed: noisy.seed ^ (u64(1) << each(0..64)) }
  expect indicated(with_noisy_altimeters(other), 0) != indicated(with_noisy_altimeters(), 0)
}

test "giving the same settings again starts the draws again" {
  var first = with_noisy_altimeters(), again = with_noisy_altimeters()
  again.step(level, 0.51)
  again.configure_sensor(0, noisy)
  for _ in 0..3 {
    expect indicated(again, 0).is_near(indicated(first, 0), 1e-6)
    first.step(level, 0.02)
    again.step(level, 0.02)
  }
}

test "settings that are out of range are refused" {
  expect_refused(SensorSettings { noise: 10.0 })
  for noise in [-1.0, 10_001.0, F64.nan()] { expect_refused(SensorSettings { ..noisy, noise }) }
  for period in [-1.0, 0.0005, 3601.0, F64.nan()] { expect_refused(SensorSettings { period }) }
  for resolution in [-1.0, 0.9e-6, 10_001.0, F64.nan()] {
    expect_refused(SensorSettings { resolution })
  }
}

fn expect_refused(settings: SensorSettings) {
  var system = aircraft()
  expect system.configure_sensor(0, settings) fails Refusal { reason: :out_of_range, .. }
}

test "only a sensor that exists can have settings" {
  var system = aircraft()
  expect system.configure_sensor(each(-1, 4), SensorSettings {}) fails Refusal {
    reason: :no_such_part,
    ..,
  }
}

fn bias(sensor: Int) -> Fault { Fault { kind: :bias, sensor } }

test "a bias is listed at once by its sensor alone, and shows from the next sample" {
  var system = aircraft()
  for (sensor, size, shown) in [(0, 200.0, 5000.0), (speed, -500.0, 77.29), (climb, 2.0, 0.0)] {
    system.set_fault(bias(sensor), size)
    expect system.read(sensor).faults == [bias(sensor)] and system.severity(bias(sensor)) == size
    expect_sample(system, sensor, shown, 0.0)
  }

  system.step(level, 1.0)
  for sensor, shown in [4972.3, 5000.0, 71.95, 2.0] { expect_sample(system, sensor, shown, 1.0) }
  expect system.read(1).faults == []

  for sensor in [0, speed] { system.set_fault(bias(sensor), -100_000.0) }
  system.step(level, 1.0)
  expect_sample(system, 0, 82_081.2, 2.0)
  expect_sample(system, speed, 0.0, 2.0)

  system.set_fault(bias(0), 0.0)
  expect system.read(0).faults == []
  system.step(level, 1.0)
  expect_sample(system, 0, 5000.0, 3.0)
}

test "a bias is added before rounding" {
  var system = aircraft()
  for (sensor, resolution, size) in [(0, 100.0, 40.0), (climb, 0.5, -0.8)] {
    system.configure_sensor(sensor, SensorSettings { resolution })
    system.set_fault(bias(sensor), size)
  }

  system.step(level, 1.0)
  expect_sample(system, 0, 4988.9, 1.0)
  expect_sample(system, climb, -1.0, 1.0)
}

fn drift(sensor: Int) -> Fault { Fault { kind: :drift, sensor } }

test "a drift builds up through a change of rate, until it's cleared" {
  var system = aircraft()
  system.configure_sensor(1, SensorSettings { period: 4.0 })
  for sensor in 0..2 { system.set_fault(drift(sensor), 20.0) }
  system.step(level, 10.0)
  expect_sample(system, 0, 4972.3, 10.0)
  expect_sample(system, 1, 4977.9, 8.0)

  system.set_fault(drift(0), -10.0)
  system.step(level, 5.0)
  expect_sample(system, 0, 4979.2, 15.0)
  expect system.read(0).faults == [drift(0)] and system.severity(drift(0)) == -10.0

  system.set_fault(drift(0), 0.0)
  expect system.read(0).faults == []
  expect_sample(system, 0, 4979.2, 15.0)

  system.step(level, 1.0)
  expect_sample(system, 0, 5000.0, 16.0)
  expect_sample(system, 1, 4955.8, 16.0)
}

test "a drift grows from when it's set, and goes on through new settings" {
  var system = aircraft()
  system.configure_sensor(climb, SensorSettings { period: 4.0 })
  system.step(level, 3.0)
  system.set_fault(drift(climb), 0.5)
  system.step(level, 3.0)
  expect_sample(system, climb, 0.5, 4.0)

  system.configure_sensor(climb, SensorSettings {})
  expect_sample(system, climb, 1.5, 6.0)
}

// A C caller may set just the fields that apply, and leave junk in the others.
test "the fields of a fault that don't apply are ignored" {
  junk = each(-1, 1, 99)
  var system = aircraft()
  system.set_fault(Fault { ..bias(0), line: junk, passage: junk }, 5.0)
  system.set_fault(Fault { ..leak, sensor: junk }, 0.5)
  expect system.read(0).faults == [leak, bias(0)]
  expect system.severity(Fault { ..leak, sensor: junk }) == 0.5
}

fn stuck(sensor: Int) -> Fault { Fault { kind: :stuck, sensor } }

test "a stuck sensor hides its other faults' errors, but still lists them" {
  var system = aircraft()
  for (fault, severity) in [(stuck(0), 1.0), (bias(0), 200.0), (leak, 0.2)] {
    system.set_fault(fault, severity)
  }

  system.step(level, 5.0)
  expect_sample(system, 0, 5000.0, 5.0)
  expect_sample(system, 1, 4944.8, 5.0)
  expect system.read(0).faults == [leak, bias(0), stuck(0)] and system.read(1).faults == [leak]
  expect system.severity(stuck(0)) == 1.0

  system.set_fault(stuck(0), 0.0)
  expect system.read(0).faults == [leak, bias(0)] and system.severity(stuck(0)) == 0.0
  expect_sample(system, 0, 5000.0, 5.0)

  system.step(level, 1.0)
  expect_sample(system, 0, 4917.3, 6.0)
}

test "a stuck sensor keeps its value through new settings, which give it new sample times" {
  var system = with_noisy_altimeters()
  shown = indicated(system, 1)
  for fault in [stuck(1), drift(1), bias(1)] { system.set_fault(fault, 1.0) }
  system.step(level, 1.0)
  system.configure_sensor(1, SensorSettings { period: 0.3, resolution: 1000.0 })
  system.step(level, 1.0)
  expect indicated(system, 1) == shown and system.read(1).sample_time.is_near(1.9, 1e-6)
  expect system.read(1).faults == [bias(1), drift(1), stuck(1)]
}

test "a freed sensor shows its old value, with no fault, until its next sample" {
  altimeter = plain_line.altimeter
  var system = plain_line.new()
  system.configure_sensor(altimeter, SensorSettings { period: 10.0 })
  system.set_fault(stuck(altimeter), 1.0)
  system.step(high_cruise, 12.0)
  system.set_fault(stuck(altimeter), 0.0)
  expect_sample(system, altimeter, 5000.0, 10.0)
  freed = system.read(altimeter)
  expect freed.true_value == 10_000.0 and freed.faults == []

  system.jump(high_cruise)
  expect system.read(altimeter) == freed
  system.step(high_cruise, 7.9)
  expect system.read(altimeter) == freed

  system.step(high_cruise, 0.1)
  expect_sample(system, altimeter, 10_000.0, 20.0)
}

test "a sealed line still jitters, and a stuck sensor doesn't" {
  var spared = with_noisy_altimeters()
  spared.set_fault(Fault { kind: :blockage, line: 0, passage: 0 }, 1.0)
  var faulty = copy spared, held = 0.0
  for step in 1..=250 {
    last = indicated(faulty, 1)
    spared.step(level, 0.02)
    faulty.step(level, 0.02)

    expect indicated(faulty, 0) == if 50 < step <= 150 { held } else { indicated(spared, 0) }
    expect indicated(faulty, 1) != last
    for sensor in 1..4 { expect faulty.read(sensor) == spared.read(sensor) }
    for tap in [static_tap, pitot_tap] { expect faulty.pressure(tap) == spared.pressure(tap) }

    if step == 50 {
      held = indicated(faulty, 0)
      faulty.set_fault(stuck(0), 1.0)
    }

    if step == 150 { faulty.set_fault(stuck(0), 0.0) }
  }
}

test "a sensor's fault is refused if its size is out of range, or there's no such sensor" {
  (fault, too_much) =
    each((bias(0), 100_001.0), (drift(0), 1001.0), (stuck(0), 2.0), (stuck(0), 0.5))
  var system = aircraft()
  for severity in [too_much, -too_much, F64.nan()] {
    expect system.set_fault(fault, severity) fails Refusal { reason: :out_of_range, .. }
  }

  stray = Fault { ..fault, sensor: each(-1, 4) }
  expect system.set_fault(stray, 1.0) fails Refusal { reason: :no_such_part, .. }
  expect system.severity(stray) fails Refusal { reason: :no_such_part, .. }
}

// The line is sealed, so that the climb sensor shows its noise and its drift alone.
test "a sample's time and noise don't depend on the steps, or on how often it's read" (seed: u32) {
  var rng = random.new(seed), long = aircraft()
  long.set_fault(Fault { kind: :blockage, line: 0, passage: 0 }, 1.0)
  long.set_fault(drift(climb), 1.0)
  long.configure_sensor(climb, SensorSettings { ..noisy, period: any_scale(edit rng, 0.001, 1.0) })

  var read = copy long, unread = copy long, total = 0.0
  for _ in 0..30 {
    seconds = any_scale(edit rng, 1e-6, 0.3)
    read.step(level, seconds)
    unread.step(level, seconds)
    expect read.read(climb) == read.read(climb)
    total += seconds
  }

  long.step(level, total)
  expect read.read(climb) == unread.read(climb) and read.read(climb) == long.read(climb)
}
