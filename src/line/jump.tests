import /src/passage { LeakSite, Opening, Passage }
import /tests/helpers/flights { cruise, freezing_cloud }
import /tests/helpers/parts { cabin_fitting, drain, line_of, pitot_mouth, static_port, tube }

test "a healthy line settles on just the air that a new one has" {
  layout = line_of(3, [pitot_mouth(0), tube(0, 1, 0.001), tube(1, 2, 0.001), drain(2)])
  flight = Flight { ..cruise(9000.0, 200.0), line_temperature: 250.0 }
  var line = Line.new(layout, cruise(0.0))
  line.settle(flight)
  expect line == Line.new(layout, flight)
}

test "a sealed region settles on one pressure with all of its air, beside an open one" {
  var layout =
    line_of(4, [pitot_mouth(0), tube(0, 1, 0.001), tube(1, 2, 0.001), tube(2, 3), drain(3)])
  layout.chambers[1].volume = 1e-3
  var line = Line.new(layout, freezing_cloud(0.0))
  expect line.pressure(0) > line.pressure(2) + 3000.0

  line.set_heater(0, false)
  line.set_severity(0, :ice, 1.0)
  line.set_severity(3, :blockage, 1.0)
  flight = Flight { ..freezing_cloud(9000.0), line_temperature: 250.0 }
  var flown = copy line
  flown.fly(Leg.new(flight, flight, 60.0))

  trapped = line.air[..3].sum()
  line.settle(flight)
  expect line.air[..3].sum() == trapped
  for chamber in 0..4 {
    expect line.pressure(chamber).is_near(flown.pressure(chamber), 1e-4)
  }
}

test "a tiny chamber isn't left with the rounding of a huge one's air" {
  var layout = line_of(3, [tube(0, 1, 1e-6), tube(1, 2, 1e-6)])
  for chamber, volume in [1e-7, 1.0, 1e-7] { layout.chambers[chamber].volume = volume }
  var line = Line.new(layout, cruise(1000.0 * F64(each(0..10))))
  line.settle(Flight { ..cruise(0.0), line_temperature: 333.0 })
  for chamber in [0, 2] {
    expect line.pressure(chamber).is_near(line.pressure(1), 1e-9)
  }
}

test "settling brings a climb meter to rest" {
  var line = Line.new(line_of(1, [static_port(0)]), cruise(0.0))
  line.add_climb_meter(7, 0, 2.0)
  line.fly(Leg.new(cruise(0.0), cruise(20.0), 2.0))
  line.settle(cruise(5000.0))
  expect line.climb_rate(7) == 0.0

  line.fly(Leg.new(cruise(5000.0), cruise(5020.0), 2.0))
  expect line.climb_rate(7).is_near(6.32, 0.02)
}

test "a line settles through the narrowest opening and tube that there can be" {
  mouth = Passage.opening(Opening { chamber: 0, faces: :oncoming, bore: 1e-6, length: 1000.0 })
  var layout = line_of(2, [mouth, tube(0, 1, 1e-6, 1000.0)])
  layout.chambers[1].volume = 1.0
  var line = Line.new(layout, cruise(0.0))
  almost = 1.0 - F64.epsilon() / 2.0
  line.set_severity(0, :ice, almost)
  for passage in 0..2 { line.set_severity(passage, :blockage, almost) }

  flight = cruise(32_000.0)
  line.settle(flight)
  for chamber in 0..2 {
    expect line.pressure(chamber).is_near(flight.surroundings().oncoming, 1e-6)
  }
}

// The last is the least float that there is.
const slight_leaks = [1e-9, 1e-30, 0.7e-70, 1e-100, 1e-300, F64.from_bits(1)]

test "a line settles through the slightest leak, even beside a region with a large one" {
  var line = Line.new(line_of(3, [tube(0, 1), cabin_fitting(1), cabin_fitting(2)]), cruise(0.0))
  line.set_severity(1, :leak, each(slight_leaks))
  line.set_severity(2, :leak, 1.0)
  line.settle(cruise(9000.0))
  for chamber in 0..3 { expect line.pressure(chamber).is_near(80_000.0, 1e-6) }
}

test "of two slight leaks, one that's twice as wide counts eight times as much" {
  outward = Passage.leak_site(LeakSite { chamber: 0, faces: :outside, bore: 0.001 })
  var line = Line.new(line_of(1, [outward, cabin_fitting(0)]), cruise(0.0))
  severity = each(slight_leaks)
  line.set_severity(0, :leak, severity)
  line.set_severity(1, :leak, 2.0 * severity)
  line.settle(cruise(0.0))

  // A creeping flow goes by the cube of a hole's bore, and the difference of the squared pressures.
  expected = ((101_325.0 * 101_325.0 + 8.0 * 80_000.0 * 80_000.0) / 9.0).sqrt()
  expect line.pressure(0).is_near(expected, 0.001)
}

test "the slightest leak counts for nothing beside the narrowest opening" {
  port = Passage.opening(Opening { chamber: 0, faces: :outside, bore: 1e-6, length: 1000.0 })
  site = Passage.leak_site(LeakSite { chamber: 0, faces: :cabin, bore: 0.025 })
  var line = Line.new(line_of(1, [port, site]), cruise(5000.0))
  for kind in [FaultKind.ice, :blockage] { line.set_severity(0, kind, 1.0 - F64.epsilon() / 2.0) }
  line.set_severity(1, :leak, 1e-300)
  line.settle(cruise(0.0))
  expect line.pressure(0).is_near(101_325.0, 1e-6)
}
