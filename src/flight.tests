import ./refusal { Refusal }
import /tests/helpers/flights { cruise }

test "a leg moves steadily from one flight to the next" {
  leg = Leg.new(cruise(1000.0, 100.0), cruise(1020.0, 110.0), 2.0)
  expect leg.ticks == 400 and leg.tick_seconds() == 0.005 and leg.climb_rate() == 10.0
  expect leg.flight_after(199) == cruise(1010.0, 105.0)
  expect leg.flight_after(399) == leg.to
}

test "every number of a flight changes steadily over a leg" {
  to = Flight {
    altitude: 400.0,
    true_airspeed: 60.0,
    air_temperature: 240.0,
    line_temperature: 310.0,
    cabin_pressure: 60_000.0,
    liquid_water: 0.002,
  }

  expect Leg.new(cruise(0.0), to, 2.0).flight_after(99) == Flight {
    altitude: 100.0,
    true_airspeed: 90.0,
    air_temperature: 270.0,
    line_temperature: 295.0,
    cabin_pressure: 75_000.0,
    liquid_water: 0.0005,
  }
}

test "the shortest leg has one tick" { expect Leg.new(cruise(0.0), cruise(0.0), 1e-6).ticks == 1 }

test "no tick is longer than 5 ms, however long the leg" {
  leg = Leg.new(cruise(0.0), cruise(0.0), each(0.0051, 0.0124, 61.0, 86_400.0))
  expect 0.0025 < leg.tick_seconds() <= 0.005
}

test "each moment of a leg, or just after it, has a nearest tick" {
  (seconds_left, tick) =
    each((2.0, 0), (1.993, 0), (1.992, 1), (0.003, 398), (0.002, 399), (0.0, 399))
  expect Leg.new(cruise(0.0), cruise(0.0), 2.0).tick_nearest(seconds_left) == tick
  expect Leg.new(cruise(0.0), cruise(0.0), 1e-6).tick_nearest(-0.5e-6) == 0
}

test "a leg has to take some time, and no more than a day" {
  seconds = each(0.0, -1.0, 86_401.0, F64.nan(), F64.infinity())
  expect Leg.new(cruise(0.0), cruise(0.0), seconds) fails Refusal { reason: :out_of_range, .. }
}

test "each number of a flight is checked" {
  bad = each(-3000.0, 1e6, F64.nan())
  flight = each(
    Flight { ..cruise(0.0), altitude: bad },
    Flight { ..cruise(0.0), true_airspeed: bad },
    Flight { ..cruise(0.0), air_temperature: bad },
    Flight { ..cruise(0.0), line_temperature: bad },
    Flight { ..cruise(0.0), cabin_pressure: bad },
    Flight { ..cruise(0.0), liquid_water: bad },
  )
  expect flight.check() fails Refusal { reason: :out_of_range, .. }
}

test "a temperature in Celsius is refused by name" {
  expect Flight { ..cruise(0.0), air_temperature: 15.0 }.check() fails Refusal {
    reason: :out_of_range,
    message: "air_temperature is 15, but must be from 150 to 500",
  }
}

test "slow oncoming air adds half its density times its speed squared" {
  around = Flight { ..cruise(0.0, 10.0), air_temperature: 288.15 }.surroundings()
  expect around.pressure_of(:outside) == 101_325.0 and around.pressure_of(:cabin) == 80_000.0
  expect around.pressure_of(:oncoming).is_near(101_325.0 + 61.25, 0.02)
}
