// Pressures, readings and ice stay sound on random layouts whose sizes, faults and flights come
// from the ends of their ranges.

import random
import /pitot { System }
import /src/fault { Fault }
import /src/flight { Air, Flight }
import /src/passage { LeakSite, Opening, Passage }
import /src/plumbing { Chamber, LineLayout }
import /src/sensor { Tap }
import ./helpers/extreme_draws {
  chamber_count, extreme_flight, extreme_layout, pick, possible_faults, quick_sensors_at,
  set_extreme_fault,
}
import ./helpers/parts { line_of, tube }

test "every reading is finite, and every pressure is one that the air could give" (seed: u32) {
  var rng = random.new(seed)
  layout = extreme_layout(edit rng)
  var system = System.new([layout], quick_sensors_at(0), extreme_flight(edit rng))
  for _ in 0..40 {
    set_extreme_fault(edit rng, edit system, layout.passages)
    system.step(extreme_flight(edit rng), pick(edit rng, [1e-6, 0.005, 0.02]))
    for sensor in 0..3 {
      reading = system.read(sensor)
      expect reading.indicated.is_finite() and reading.true_value.is_finite()
    }

    // The lowest is the thinnest cabin's air after cooling, and the highest is Mach 4's after
    // heating.
    for chamber in 0..chamber_count {
      expect 149.0 < system.pressure(Tap { line: 0, chamber }) < 9.4e6
    }
  }
}

// A chamber's volume decides how long it takes to settle, but not where.
test "a line starts between the pressures at its openings, whatever its volumes" (seed: u32) {
  var rng = random.new(seed)
  (layout, flight) = (extreme_layout(edit rng), extreme_flight(edit rng))

  // The slowest tubes that there are join all of the chambers.
  passages =
    layout.passages + List.filled_by(chamber_count - 1, at => tube(at, at + 1, 1e-6, 1000.0))
  system = System.new([LineLayout { ..layout, passages }], [], flight)
  resized = System.new([line_of(chamber_count, passages)], [], flight)

  around = flight.surroundings()
  sources = passages.filter_map(passage => {
    if passage is :opening(opening) { around.pressure_of(opening.faces) } else { none }
  })

  (lowest, highest) = (sources.min() else around.outside, sources.max() else around.outside)
  for chamber in 0..chamber_count {
    tap = Tap { line: 0, chamber }
    pressure = system.pressure(tap)
    expect pressure.is_near(pressure.clamp(lowest, highest), 1e-6 * pressure)
    expect pressure.is_near(resized.pressure(tap), 1e-6 * pressure)
  }
}

test "in steady flight, a healthy line stays as it started" (seed: u32) {
  var rng = random.new(seed)

  // With an opening to each air, there's a flow to settle. The smallest chambers would move
  // soonest.
  openings = Air.all.map(faces => Passage.opening(Opening {
    chamber: Int(faces),
    faces,
    bore: pick(edit rng, [1e-4, 0.001, 0.025]),
    length: pick(edit rng, [0.0, 1.0, 1000.0]),
  }))

  layout = LineLayout {
    chambers: List.filled(chamber_count, Chamber { volume: 1e-7 }),
    passages: extreme_layout(edit rng).passages + openings,
  }

  for _ in 0..20 {
    flight = Flight { ..extreme_flight(edit rng), liquid_water: 0.0 }
    started = System.new([layout], [], flight)
    var flown = copy started
    flown.step(flight, 0.02)
    for chamber in 0..chamber_count {
      tap = Tap { line: 0, chamber }
      expect (flown.pressure(tap) / started.pressure(tap)).is_near(1.0, 1e-7)
    }
  }
}

test "the slightest flow moves as much air in the shortest steps as in a longer one" (seed: u32) {
  var rng = random.new(seed)
  (from, to) = (extreme_flight(edit rng), extreme_flight(edit rng))
  (faces, bore) = (pick(edit rng, Air.all), pick(edit rng, [1e-6, 3e-6, 1e-5]))
  layout = LineLayout {
    chambers: extreme_layout(edit rng).chambers,
    passages: [:leak_site(LeakSite { chamber: 0, faces, bore })],
  }

  var long = System.new([layout], [], from)
  long.step(to, 0.005)
  long.set_fault(Fault { kind: :leak, line: 0, passage: 0 }, pick(edit rng, [0.01, 0.1, 1.0]))
  tap = Tap { line: 0, chamber: 0 }
  first = long.pressure(tap)

  var short = copy long
  long.step(to, 1e-4)
  for _ in 0..100 { short.step(to, 1e-6) }

  // The second term is for the last digits of a float.
  tolerance = 0.02 * (long.pressure(tap) - first).abs() + 1e-14 * first
  expect short.pressure(tap).is_near(long.pressure(tap), tolerance)
}

test "ice stays from 0 to 1, and never grows in dry air" (seed: u32) {
  var rng = random.new(seed)
  layout = extreme_layout(edit rng)
  ices = possible_faults(layout.passages).filter(fault => fault.kind == :ice)
  var from = extreme_flight(edit rng)
  var system = System.new([layout], [], from)
  for _ in 0..20 {
    set_extreme_fault(edit rng, edit system, layout.passages)
    before = ices.map(ice => system.severity(ice))
    to = extreme_flight(edit rng)
    system.step(to, pick(edit rng, [1e-6, 0.02]))

    is_dry = from.liquid_water == 0.0 and to.liquid_water == 0.0
    for at, ice in ices {
      expect 0.0 <= system.severity(ice) <= if is_dry { before[at] } else { 1.0 }
    }

    from = to
  }
}
