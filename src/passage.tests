import random
import /tests/helpers/draws { any_scale }
import /tests/helpers/parts { static_port, tube }

test "a long tube follows Poiseuille's law" {
  expected = 1.225 * pi * 0.004.powi(4) / (128.0 * 1.7894e-5 * 10.0)
  expect (conductance(0.004, 10.0, 101_325.0, 101_324.0, 288.15) / expected).is_near(1.0, 0.002)
}

// Returns the flow at a Reynolds number and the drop that it takes, in air at 288.15 K.
fn flow_and_drop(bore: F64, length: F64, pressure: F64, reynolds: F64, factor: F64) -> (F64, F64) {
  density = pressure / (gas_constant * 288.15)
  speed = reynolds * viscosity(288.15) / (density * bore)
  losses = 1.5 + 12.0 * pi / reynolds + factor * length / bore
  (density * area(bore) * speed, losses * density * speed * speed / 2.0)
}

test "friction goes by the Reynolds number, in both directions" {
  (reynolds, factor) = each(
    (1000.0, 0.064),
    (1990.0, 0.032_160_80),
    (2000.0, 0.032),
    (2010.0, 0.032_038_93),
    (3000.0, 0.035_892_60),
    (3990.0, 0.039_746_27),
    (4000.0, 0.039_785_19),
    (4010.0, 0.039_760_37),
    (10_000.0, 0.031_64),
    (160_000.0, 0.015_82),
  )
  (bore, length) = each((0.002, 0.0), (0.002, 0.003), (0.004, 6.0), (0.025, 1000.0))
  (flow, drop) = flow_and_drop(bore, length, 1e6, reynolds, factor)
  half = each(0.5, -0.5) * drop
  expect (drop * conductance(bore, length, 1e6 + half, 1e6 - half, 288.15) / flow).is_near(
    1.0,
    1e-6,
  )
}

// The conductance that a passage would have if its flow stayed laminar at any speed.
fn always_laminar(bore: F64, length: F64, near: F64, far: F64, temperature: F64) -> F64 {
  density = (near + far) / (2.0 * gas_constant * temperature)
  friction = 32.0 * viscosity(temperature) * (length / bore + 3.0 * pi / 16.0) / bore
  root = (friction * friction + 3.0 * density * (near - far).abs()).sqrt()
  density * area(bore) * (2.0 / (friction + root))
}

test "turbulence slows each flow above Re 2,000 that has a length, and changes no other" (
  seed: u32,
) {
  var rng = random.new(seed)
  for _ in 0..1000 {
    bore = any_scale(edit rng, 1e-6, 0.025)
    length = if rng.below(4) == 0 { 0.0 } else { any_scale(edit rng, 1e-6, 1000.0) }
    (near, far) = (any_scale(edit rng, 100.0, 1e7), any_scale(edit rng, 100.0, 1e7))
    temperature = any_scale(edit rng, 150.0, 500.0)

    laminar = always_laminar(bore, length, near, far, temperature)
    reynolds = 4.0 * laminar * (near - far).abs() / (pi * bore * viscosity(temperature))
    actual = conductance(bore, length, near, far, temperature)
    if reynolds > 2000.0 and length > 0.0 {
      expect 0.0 < actual < laminar
    } else {
      expect actual == laminar
    }
  }
}

test "a passage has the same conductance and exponent at a flow as at the drop that drives it" (
  seed: u32,
) {
  var rng = random.new(seed)
  for _ in 0..1000 {
    bore = any_scale(edit rng, 1e-6, 0.025)
    length = if rng.below(4) == 0 { 0.0 } else { any_scale(edit rng, 1e-6, 1000.0) }
    (mean, temperature) = (any_scale(edit rng, 100.0, 1e7), any_scale(edit rng, 150.0, 500.0))
    drop = mean * any_scale(edit rng, 1e-6, 1.0) * if rng.below(2) == 0 { 1.0 } else { -1.0 }

    expected = conductance(bore, length, mean + drop / 2.0, mean - drop / 2.0, temperature)
    flow = expected * drop
    (actual, exponent) = conductance_carrying(flow, bore, length, mean, temperature)
    expect (actual / expected).is_near(1.0, 1e-9)

    // A little more flow takes more drop, by the inverse of the exponent.
    (faster, _) = conductance_carrying(flow * (1.0 + 1e-9), bore, length, mean, temperature)
    expect ((1.0 + 1e-9) * actual / faster - 1.0).is_near(1e-9 / exponent, 1e-13)
  }
}

// At one density, a flow grows by the drop at most, and by more than its cube root. Each sweep goes
// from below Re 200 to above 6,000.
test "a flow has no jump or dip where its friction changes law" {
  (bore, length) = each((0.001, 0.003), (0.002, 0.1), (0.004, 6.0), (0.025, 1000.0))
  flows = List.filled_by(11_000, at => {
    drop = 1.001.pow(F64(at))
    drop * conductance(bore, length, 1e5 + drop / 2.0, 1e5 - drop / 2.0, 290.0)
  })

  for at in 1..flows.size { expect 1.000_33 < flows[at] / flows[at - 1] <= 1.001 }
}

test "four times the drop across a hole doubles its flow" {
  gentle = 1000.0 * conductance(0.002, 0.0, 90_500.0, 89_500.0, 288.15)
  strong = 4000.0 * conductance(0.002, 0.0, 92_000.0, 88_000.0, 288.15)
  expect (strong / gentle).is_near(2.0, 0.01)
}

test "a hole into a vacuum passes within a fifth of choked flow" {
  choked = 0.0404 * area(0.001) * 100_000.0 / 288.15.sqrt()
  expect (100_000.0 * conductance(0.001, 0.0, 100_000.0, 0.0, 288.15) / choked).is_near(1.0, 0.2)
}

test "a passage that's shut, or all but shut, passes nothing" {
  expect conductance(each(0.0, 5e-324, 1e-200), each(0.0, 1.0), 9e4, each(9e4, 8e4), 288.15) == 0.0
}

test "a passage has to fit its line" {
  expect tube(0, 1).check(2) succeeds
  expect tube(0, 2).check(2) fails Refusal { reason: :no_such_part, .. }
  expect static_port(-1).check(2) fails Refusal { reason: :no_such_part, .. }
  expect tube(1, 1).check(2) fails Refusal { reason: :wrong_part, .. }
  expect tube(0, 1, bore: each(0.0, 4.0)).check(2) fails Refusal { reason: :out_of_range, .. }
  expect tube(0, 1, length: -1.0).check(2) fails Refusal { reason: :out_of_range, .. }
}

test "an opening's exposure and heating are checked" {
  plain = Opening { chamber: 0, faces: :outside, bore: 0.002, length: 0.0 }
  opening = each(Opening { ..plain, exposure: 1.1 }, Opening { ..plain, heating: -1.0 })
  expect Passage.opening(opening).check(1) fails Refusal { reason: :out_of_range, .. }
}
