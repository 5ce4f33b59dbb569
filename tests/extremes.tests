// Flies random layouts whose sizes, faults and flights come from the ends of their ranges.

import random
import /pitot { System }
import /src/fault { Fault, FaultKind, can_have }
import /src/flight { Air, Flight }
import /src/passage { LeakSite, Opening, Passage }
import /src/plumbing { Chamber, LineLayout }
import /src/sampler { SensorSettings }
import /src/sensor { AirspeedSensor, ClimbSensor, Sensor, Tap }
import ./helpers/draws { any_scale }
import ./helpers/flights { cruise }
import ./helpers/parts { line_of, tube }

const chamber_count = 4

fn pick<T: Copy>(edit rng: random.Rng, choices: [T]) -> T { choices[rng.below(choices.size)] }

fn any_flight(edit rng: random.Rng) -> Flight {
  Flight {
    altitude: pick(edit rng, [-2000.0, 5000.0, 32_000.0]),
    true_airspeed: pick(edit rng, [0.0, 100.0, 1000.0]),
    air_temperature: pick(edit rng, [150.0, 260.0, 500.0]),
    line_temperature: pick(edit rng, [150.0, 290.0, 500.0]),
    cabin_pressure: pick(edit rng, [500.0, 80_000.0, 200_000.0]),
    liquid_water: pick(edit rng, [0.0, 0.02]),
  }
}

// Returns a passage among the `chamber_count` chambers that begin at `first`.
fn any_passage(edit rng: random.Rng, first: Int = 0) -> Passage {
  offset = rng.below(chamber_count)
  chamber = first + offset
  other = first + (offset + 1 + rng.below(chamber_count - 1)) % chamber_count
  faces = pick(edit rng, Air.all)
  bore = pick(edit rng, [1e-6, 0.001, 0.025])
  length = pick(edit rng, [0.0, 1.0, 1000.0])
  heating = pick(edit rng, [0.0, 1000.0])
  match rng.below(4) {
    0 => :opening(Opening { chamber, faces, bore, length, exposure: 1.0, heating })
    1 => :leak_site(LeakSite { chamber, faces, bore })
    else => tube(chamber, other, bore, length)
  }
}

fn any_layout(edit rng: random.Rng, first: Int = 0) -> LineLayout {
  LineLayout {
    chambers: List.filled_by(chamber_count, _ => Chamber {
      volume: pick(edit rng, [1e-7, 1e-4, 1.0]),
    }),
    passages: List.filled_by(8, _ => any_passage(edit rng, first)),
  }
}

fn possible_faults(passages: [Passage]) -> List<Fault> {
  var faults = List<Fault>()
  for at, passage in passages {
    for kind in FaultKind.all {
      if can_have(passage, kind) { faults.push(Fault { kind, line: 0, passage: at }) }
    }
  }

  faults
}

fn set_any_fault(edit rng: random.Rng, edit system: System, passages: [Passage]) {
  fault = pick(edit rng, possible_faults(passages))
  severity = pick(edit rng, [0.0, 1e-300, 0.5, 1.0 - F64.epsilon(), 1.0])
  system.set_fault(fault, severity)
}

fn sensors_at(chamber: Int) -> List<Sensor> {
  tap = Tap { line: 0, chamber }
  [
    :airspeed(AirspeedSensor { pitot_tap: Tap { ..tap, chamber: chamber + 1 }, static_tap: tap }),
    :altitude(tap),
    :climb_rate(ClimbSensor { tap, lag: 1e-6 }),
  ]
}

test "every reading is finite, and every pressure is one that the air could give" (seed: u32) {
  var rng = random.new(seed)
  layout = any_layout(edit rng)
  var system = System.new([layout], sensors_at(0), any_flight(edit rng))
  for _ in 0..40 {
    set_any_fault(edit rng, edit system, layout.passages)
    system.step(any_flight(edit rng), pick(edit rng, [1e-6, 0.005, 0.02]))
    for sensor in 0..3 {
      reading = system.read(sensor)
      expect reading.indicated.is_finite() and reading.true_value.is_finite()
    }

    // The lowest is the thinnest cabin's air after cooling, and the highest is Mach 4's after
    // heating.
    for chamber in 0..chamber_count {
      expect 149.0 < system.pressure(Tap { line: 0, chamber }) < 9.4e6
    }
  }
}

// A chamber's volume decides how long it takes to settle, but not where.
test "a line starts between the pressures at its openings, whatever its volumes" (seed: u32) {
  var rng = random.new(seed)
  (layout, flight) = (any_layout(edit rng), any_flight(edit rng))

  // The slowest tubes that there are join all of the chambers.
  passages =
    layout.passages + List.filled_by(chamber_count - 1, at => tube(at, at + 1, 1e-6, 1000.0))
  system = System.new([LineLayout { ..layout, passages }], [], flight)
  resized = System.new([line_of(chamber_count, passages)], [], flight)

  around = flight.surroundings()
  sources = passages.filter_map(passage => {
    if passage is :opening(opening) { around.pressure_of(opening.faces) } else { none }
  })

  (lowest, highest) = (sources.min() else around.outside, sources.max() else around.outside)
  for chamber in 0..chamber_count {
    tap = Tap { line: 0, chamber }
    pressure = system.pressure(tap)
    expect pressure.is_near(pressure.clamp(lowest, highest), 1e-6 * pressure)
    expect pressure.is_near(resized.pressure(tap), 1e-6 * pressure)
  }
}

test "in steady flight, a healthy line stays as it started" (seed: u32) {
  var rng = random.new(seed)

  // With an opening to each air, there's a flow to settle. The smallest chambers would move
  // soonest.
  openings = Air.all.map(faces => Passage.opening(Opening {
    chamber: Int(faces),
    faces,
    bore: pick(edit rng, [1e-4, 0.001, 0.025]),
    length: pick(edit rng, [0.0, 1.0, 1000.0]),
  }))

  layout = LineLayout {
    chambers: List.filled(chamber_count, Chamber { volume: 1e-7 }),
    passages: any_layout(edit rng).passages + openings,
  }

  for _ in 0..20 {
    flight = Flight { ..any_flight(edit rng), liquid_water: 0.0 }
    started = System.new([layout], [], flight)
    var flown = copy started
    flown.step(flight, 0.02)
    for chamber in 0..chamber_count {
      tap = Tap { line: 0, chamber }
      expect (flown.pressure(tap) / started.pressure(tap)).is_near(1.0, 1e-7)
    }
  }
}

test "the slightest flow moves as much air in the shortest steps as in a longer one" (seed: u32) {
  var rng = random.new(seed)
  (from, to) = (any_flight(edit rng), any_flight(edit rng))
  (faces, bore) = (pick(edit rng, Air.all), pick(edit rng, [1e-6, 3e-6, 1e-5]))
  layout = LineLayout {
    chambers: any_layout(edit rng).chambers,
    passages: [:leak_site(LeakSite { chamber: 0, faces, bore })],
  }

  var long = System.new([layout], [], from)
  long.step(to, 0.005)
  long.set_fault(Fault { kind: :leak, line: 0, passage: 0 }, pick(edit rng, [0.01, 0.1, 1.0]))
  tap = Tap { line: 0, chamber: 0 }
  first = long.pressure(tap)

  var short = copy long
  long.step(to, 1e-4)
  for _ in 0..100 { short.step(to, 1e-6) }

  // The second term is for the last digits of a float.
  tolerance = 0.02 * (long.pressure(tap) - first).abs() + 1e-14 * first
  expect short.pressure(tap).is_near(long.pressure(tap), tolerance)
}

test "no fault gets past a blocked tube" (seed: u32) {
  var rng = random.new(seed)
  (near, far) = (any_layout(edit rng), any_layout(edit rng, chamber_count))
  passages = near.passages + far.passages + [tube(0, chamber_count)]
  layout = LineLayout { chambers: near.chambers + far.chambers, passages }

  var spared = System.new([layout], sensors_at(chamber_count), any_flight(edit rng))
  spared.set_fault(Fault { kind: :blockage, line: 0, passage: passages.size - 1 }, 1.0)
  var faulty = copy spared
  for _ in 0..10 {
    set_any_fault(edit rng, edit faulty, near.passages)
    flight = any_flight(edit rng)
    spared.step(flight, 0.01)
    faulty.step(flight, 0.01)
    for sensor in 0..3 { expect faulty.read(sensor) == spared.read(sensor) }
  }
}

// The proof of exact lists has its own idea of what a fault can reach. This asks the air.
test "a fault that isn't listed makes no difference to the reading" (seed: u32) {
  var rng = random.new(seed)
  layout = any_layout(edit rng)
  var spared = System.new([layout], sensors_at(0) + sensors_at(2), any_flight(edit rng))
  for at, passage in layout.passages {
    if passage is :tube(_) and rng.below(3) > 0 {
      spared.set_fault(Fault { kind: :blockage, line: 0, passage: at }, pick(edit rng, [
        0.99, 1.0, 1.0,
      ]))
    }
  }

  flight = any_flight(edit rng)
  var expected = copy spared
  expected.step(flight, 0.02)
  for fault in possible_faults(layout.passages) {
    if spared.severity(fault) > 0.0 { continue }
    var faulty = copy spared
    faulty.set_fault(fault, pick(edit rng, [0.5, 1.0]))
    is_listed = List.filled_by(6, sensor => faulty.read(sensor).faults.has(fault))
    faulty.step(flight, 0.02)
    for sensor in 0..6 {
      expect is_listed[sensor] or faulty.read(sensor) == expected.read(sensor)
    }
  }
}

test "ice stays from 0 to 1, and never grows in dry air" (seed: u32) {
  var rng = random.new(seed)
  layout = any_layout(edit rng)
  ices = possible_faults(layout.passages).filter(fault => fault.kind == :ice)
  var from = any_flight(edit rng)
  var system = System.new([layout], [], from)
  for _ in 0..20 {
    set_any_fault(edit rng, edit system, layout.passages)
    before = ices.map(ice => system.severity(ice))
    to = any_flight(edit rng)
    system.step(to, pick(edit rng, [1e-6, 0.02]))

    is_dry = from.liquid_water == 0.0 and to.liquid_water == 0.0
    for at, ice in ices {
      expect 0.0 <= system.severity(ice) <= if is_dry { before[at] } else { 1.0 }
    }

    from = to
  }
}

test "no fault changes a true value" (seed: u32) {
  var rng = random.new(seed)
  layout = any_layout(edit rng)
  var spared = System.new([layout], sensors_at(0), any_flight(edit rng))
  var faulty = copy spared
  for _ in 0..8 { set_any_fault(edit rng, edit faulty, layout.passages) }

  flight = any_flight(edit rng)
  spared.step(flight, 0.01)
  faulty.step(flight, 0.01)
  for sensor in 0..3 {
    expect faulty.read(sensor).true_value == spared.read(sensor).true_value
  }
}

fn any_settings(edit rng: random.Rng) -> SensorSettings {
  period = pick(edit rng, [0.0, 0.001, 0.0073, 3600.0])
  SensorSettings {
    period,
    resolution: pick(edit rng, [0.0, 1e-6, 10_000.0]),
    noise: if period == 0.0 { 0.0 } else { pick(edit rng, [0.0, 1e-300, 10_000.0]) },
    seed: pick(edit rng, [0, u64.max_value()]),
  }
}

// Gives a sensor new settings, or sets or clears one of its faults.
fn change_sensor(edit rng: random.Rng, edit system: System, sensor: Int) {
  share = pick(edit rng, [-1.0, 0.0, 1e-300, 1.0])
  match rng.below(4) {
    0 => system.set_fault(Fault { kind: :bias, sensor }, share * 100_000.0)
    1 => system.set_fault(Fault { kind: :drift, sensor }, share * 1000.0)
    2 => system.set_fault(Fault { kind: :stuck, sensor }, F64(rng.below(2)))
    else => system.configure_sensor(sensor, any_settings(edit rng))
  }
}

test "a sensor's settings and faults leave its reading finite, and change nothing else" (
  seed: u32,
) {
  var rng = random.new(seed)
  layout = any_layout(edit rng)
  var spared = System.new([layout], sensors_at(0) + sensors_at(0), any_flight(edit rng))
  for sensor in 0..6 { spared.configure_sensor(sensor, any_settings(edit rng)) }
  set_any_fault(edit rng, edit spared, layout.passages)

  var changed = copy spared
  odd_one = rng.below(6)
  for _ in 0..30 {
    change_sensor(edit rng, edit changed, odd_one)
    (flight, seconds) = (any_flight(edit rng), pick(edit rng, [1e-6, 0.005, 0.023]))
    spared.step(flight, seconds)
    changed.step(flight, seconds)

    expect changed.read(odd_one).indicated.is_finite()
    expect changed.read(odd_one).true_value == spared.read(odd_one).true_value
    for sensor in 0..6 {
      expect sensor == odd_one or changed.read(sensor) == spared.read(sensor)
    }

    for chamber in 0..chamber_count {
      tap = Tap { line: 0, chamber }
      expect changed.pressure(tap) == spared.pressure(tap)
    }
  }
}

test "after a jump, level flight leaves the pressures where they are, unless the ice changes" (
  seed: u32,
) {
  var rng = random.new(seed)
  layout = any_layout(edit rng)
  faults = possible_faults(layout.passages)
  var system = System.new([layout], sensors_at(0), any_flight(edit rng))
  for _ in 0..30 {
    set_any_fault(edit rng, edit system, layout.passages)
    flight = any_flight(edit rng)
    before = faults.map(fault => system.severity(fault))
    system.jump(flight)
    expect faults.map(fault => system.severity(fault)) == before
    for sensor in 0..3 { expect system.read(sensor).indicated.is_finite() }

    jumped = copy system
    system.step(flight, pick(edit rng, [1e-6, 0.005, 0.1]))
    has_same_ice = faults.map(fault => system.severity(fault)) == before
    for chamber in 0..chamber_count {
      tap = Tap { line: 0, chamber }
      expect 149.0 < jumped.pressure(tap) < 9.4e6
      if has_same_ice {
        expect (system.pressure(tap) / jumped.pressure(tap)).is_near(1.0, 1e-7)
      }
    }
  }
}

test "a fault that isn't listed makes no difference to a jump" (seed: u32) {
  var rng = random.new(seed)
  layout = any_layout(edit rng)
  var spared = System.new([layout], sensors_at(0) + sensors_at(2), any_flight(edit rng))
  for _ in 0..12 { set_any_fault(edit rng, edit spared, layout.passages) }
  for at, passage in layout.passages {
    if passage is :tube(_) and rng.below(2) == 0 {
      spared.set_fault(Fault { kind: :blockage, line: 0, passage: at }, 1.0)
    }
  }

  flight = any_flight(edit rng)
  var expected = copy spared
  expected.jump(flight)
  for fault in possible_faults(layout.passages) {
    if spared.severity(fault) > 0.0 { continue }
    var faulty = copy spared
    faulty.set_fault(fault, pick(edit rng, [1e-300, 0.5, 1.0]))
    faulty.jump(flight)
    for sensor in 0..6 {
      reading = faulty.read(sensor)
      expect reading.faults.has(fault) or reading == expected.read(sensor)
    }
  }
}

// Three hundred chambers in a row, with tubes across, and a few ways out.
test "a long line is settled after a jump" (seed: u32) {
  var rng = random.new(seed)
  count = 300
  var passages = List<Passage>()
  for at in 1..count {
    (bore, length) = (any_scale(edit rng, 1e-4, 0.025), any_scale(edit rng, 1e-3, 10.0))
    passages.push(tube(at - 1, at, bore, length))
    if rng.below(30) == 0 { passages.push(tube(rng.below(at), at, bore, length)) }
  }

  first_site = passages.size
  passages += Air.all.map(faces => Passage.leak_site(LeakSite {
    chamber: rng.below(count),
    faces,
    bore: 0.025,
  }))

  chambers = List.filled(count, Chamber { volume: 1e-7 })
  var system = System.new([LineLayout { chambers, passages }], [], any_flight(edit rng))
  for passage in first_site..passages.size {
    system.set_fault(Fault { kind: :leak, line: 0, passage }, any_scale(edit rng, 0.01, 1.0))
  }

  flight = any_flight(edit rng)
  system.jump(flight)
  jumped = copy system
  system.step(flight, 0.05)
  for chamber in 0..count {
    tap = Tap { line: 0, chamber }
    expect (system.pressure(tap) / jumped.pressure(tap)).is_near(1.0, 1e-7)
  }
}

fn wide_mouth(chamber: Int) -> Passage {
  :opening(Opening { chamber, faces: :oncoming, bore: 0.025, length: 0.0 })
}

// This gives the densest air that a line can hold.
const mach_4 = Flight { ..cruise(-2000.0, 1000.0), air_temperature: 150.0, line_temperature: 150.0 }

test "a thousand wide leaks can burst at once at Mach 4" {
  sites = List.filled(1000, Passage.leak_site(LeakSite { chamber: 0, faces: :cabin, bore: 0.025 }))
  var system = System.new([line_of(1, sites + [wide_mouth(0)])], [], mach_4)
  for passage in 0..sites.size {
    system.set_fault(Fault { kind: :leak, line: 0, passage }, 1.0)
  }

  system.step(mach_4, 0.1)
  expect system.pressure(Tap { line: 0, chamber: 0 }).is_near(mach_4.cabin_pressure, 100.0)
}

// Rounding in the flows once left these with less than no air, and a reading that wasn't a number.
test "tiny chambers with hundreds of wide passages survive a sudden loss of pressure" {
  (count, passages) = each(
    (2, List.filled(300, tube(0, 1, 0.025, 0.0))),
    (
      301,
      List.filled_by(300, at => tube(0, at + 1, 0.025, 0.0))
        + List.filled_by(300, at => wide_mouth(at + 1)),
    ),
  )
  layout = LineLayout {
    chambers: List.filled(count, Chamber { volume: 1e-7 }),
    passages: passages + [wide_mouth(0)],
  }

  // Each speed rounds in its own way.
  for speed in 980..=1000 {
    var system = System.new([layout], sensors_at(0), Flight { ..mach_4, true_airspeed: F64(speed) })
    for _ in 0..3 {
      system.step(Flight { ..cruise(32_000.0, 0.0), line_temperature: 500.0 }, 0.005)
      for sensor in 0..3 { expect system.read(sensor).indicated.is_finite() }

      // The air outside is at 868 Pa.
      for chamber in 0..count { expect system.pressure(Tap { line: 0, chamber }) > 867.0 }
    }
  }
}
