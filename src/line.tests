import ./passage { Opening }
import ./refusal { Refusal }
import /tests/helpers/flights { cruise, freezing_cloud }
import /tests/helpers/parts { cabin_fitting, drain, line_of, pitot_mouth, static_port, tube }

fn Line.fly(edit self, leg: Leg) {
  for tick in 0..leg.ticks { @fly_tick(leg, tick) }
}

test "a pitot line starts settled, and its drain costs it very little" {
  flight = cruise(3000.0)
  around = flight.surroundings()
  var line = Line.new(line_of(2, [pitot_mouth(0), drain(0), tube(0, 1)]), flight)
  first = line.pressure(1)
  expect 0.0001 < (around.oncoming - first) / (around.oncoming - around.outside) < 0.001

  line.fly(Leg.new(flight, flight, 1.0))
  expect line.pressure(1).is_near(first, 1e-5)
}

test "a line starts settled even if it lags by hours, or by centuries" {
  flight = cruise(3000.0)
  line = Line.new(line_of(2, [pitot_mouth(0), tube(0, 1, each(0.0001, 1e-6))]), flight)
  expect line.pressure(1).is_near(flight.surroundings().oncoming, 1e-4)
}

test "a line starts settled even between very dense air and very thin air" {
  flight = Flight { ..cruise(-2000.0, 1000.0), air_temperature: 150.0, cabin_pressure: 500.0 }
  inlet = Opening { chamber: 0, faces: :oncoming, bore: 1e-5, length: 1000.0 }
  outlet = Opening { ..inlet, faces: :cabin, length: 0.2 }
  line = Line.new(line_of(1, [:opening(inlet), :opening(outlet)]), flight)

  // Along a fine tube, the square of the pressure falls steadily.
  (high, low) = (flight.surroundings().oncoming.powi(2), flight.cabin_pressure.powi(2))
  expect line.pressure(0).is_near((low + (high - low) * 0.2 / 1000.2).sqrt(), 2.0)
}

test "a line with no opening starts with the air outside" {
  expect Line.new(line_of(1, [cabin_fitting(0)]), cruise(5000.0)).pressure(0).is_near(54_019.9, 0.1)
}

test "in a steady climb, a thin tube lags by the textbook's time constant" {
  var line = Line.new(line_of(2, [static_port(0), tube(0, 1, 0.001, 1.0)]), cruise(0.0))
  line.fly(Leg.new(cruise(0.0), cruise(10.0), 10.0))

  // That's 128 * viscosity * length * volume / (pi * bore⁴ * pressure), and a meter is 12 Pa.
  lag_seconds = (line.pressure(1) - cruise(10.0).surroundings().outside) / 12.0
  expect lag_seconds.is_near(0.728, 0.005)
}

test "a warm tube lags more than a cold one, since its air is more viscous" {
  // The viscosities are 1.329e-5 and 2.285e-5 Pa s, where the test above has 1.798e-5.
  (line_temperature, expected) = each((200.0, 0.538), (400.0, 0.925))
  (from, to) =
    (Flight { ..cruise(0.0), line_temperature }, Flight { ..cruise(10.0), line_temperature })
  var line = Line.new(line_of(2, [static_port(0), tube(0, 1, 0.001, 1.0)]), from)
  line.fly(Leg.new(from, to, 10.0))

  lag_seconds = (line.pressure(1) - to.surroundings().outside) / 12.0
  expect lag_seconds.is_near(expected, 0.005)
}

test "a sudden rise in airspeed makes no pressure overshoot" {
  layout = line_of(3, [pitot_mouth(0), tube(0, 1, 0.025, 0.0), tube(1, 2)])
  var line = Line.new(layout, cruise(0.0, 0.0))
  flight = cruise(0.0, 200.0)
  for _ in 0..200 {
    line.tick(flight, 0.005)
    for chamber in 0..3 {
      expect line.pressure(chamber) < flight.surroundings().oncoming + 1e-5
    }
  }

  expect line.pressure(2).is_near(flight.surroundings().oncoming, 1e-5)
}

test "a refusal says which part of the layout is wrong" {
  expect Line.new(line_of(1, [static_port(0), tube(0, 1)]), cruise(0.0)) fails Refusal {
    reason: :no_such_part,
    message: "passage 1: there is no chamber 1",
  }
}

test "a chamber needs a volume, which may come from its tubes alone" {
  var layout = line_of(3, [tube(0, 1)])
  layout.chambers[1].volume = 0.0
  expect Line.new(layout, cruise(0.0)).pressure(1).is_near(101_325.0, 1e-4)

  layout.chambers[2].volume = each(0.0, -1e-4, 1.1, F64.nan())
  expect Line.new(layout, cruise(0.0)) fails Refusal { reason: :out_of_range, .. }
}

test "a chamber holds from 0.1 ml to a cubic meter, even of air at Mach 3" {
  flight = cruise(0.0, 1000.0)
  var layout = line_of(1, [pitot_mouth(0)])
  layout.chambers[0].volume = each(1e-7, 1.0)
  expect Line.new(layout, flight).pressure(0).is_near(flight.surroundings().oncoming, 1e-4)

  layout.chambers[0].volume = 0.99e-7
  expect Line.new(layout, flight) fails Refusal { reason: :out_of_range, .. }
}

test "a line that's all but sealed still loses its air" {
  (passage, kind, severity) = each(
    (static_port(0), FaultKind.ice, 0.999),
    (static_port(0), FaultKind.blockage, 0.999),
    (cabin_fitting(0), FaultKind.leak, 0.002),
  )
  var layout = line_of(1, [passage])
  layout.chambers[0].volume = 1e-7
  var line = Line.new(layout, freezing_cloud(0.0))
  line.set_severity(0, kind, severity)

  line.fly(Leg.new(freezing_cloud(0.0), freezing_cloud(5000.0), 10.0))
  expect 80_000.0 < line.pressure(0) < 101_324.99
}

test "a sealed line evens out inside, and keeps all of its air" {
  layout = line_of(3, [pitot_mouth(0), tube(0, 1, 0.001), tube(1, 2, 0.001), drain(2)])
  var line = Line.new(layout, freezing_cloud(0.0))
  expect line.pressure(0) > line.pressure(2) + 5000.0

  line.set_heater(0, false)
  line.set_severity(0, :ice, 1.0)
  line.set_severity(3, :blockage, 1.0)
  trapped = line.air.sum()
  line.fly(Leg.new(freezing_cloud(0.0), freezing_cloud(9000.0), 40.0))
  expect line.air.sum() == trapped and line.pressure(0).is_near(line.pressure(2), 0.001)
}
