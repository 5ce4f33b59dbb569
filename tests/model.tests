// Compares the library with a slow, plain model that takes tiny explicit steps. The model has its
// own formulas, for subsonic flight below 11,000 m, and calls none of the library's.

import random
import /pitot { System }
import /src/fault { Fault, FaultKind }
import /src/flight { Air, Flight }
import /src/passage { LeakSite, Opening, Passage, Tube }
import /src/plumbing { Chamber, LineLayout }
import /src/sensor { Tap }
import ./helpers/draws { any_scale }
import ./helpers/flights { cruise }
import ./helpers/parts { cabin_fitting, line_of, static_port, tube }

// The model's places are the chambers, and then each Air, whose volume is infinite.
type Model { pipes: List<Pipe>, volumes: List<F64>, pressures: List<F64>, flight: Flight }

type Pipe {
  from: Int,
  to: Int,
  bore: F64,
  length: F64 = 0.0,
  exposure: F64 = 0.0,
  heating: F64 = 0.0,
  is_heater_on: Bool = true,
  ice: F64 = 0.0,
  open_share: F64 = 1.0,  // What a blockage leaves of the bore, or a leak opens.
}

fn area(bore: F64) -> F64 { 0.785398 * bore * bore }

fn pipe_for(passage: Passage, chamber_count: Int) -> Pipe {
  match passage {
    :tube(Tube { from, to, bore, length }) => Pipe { from, to, bore, length }
    :opening(Opening { chamber, faces, bore, length, exposure, heating }) => Pipe {
      from: chamber,
      to: chamber_count + Int(faces),
      bore,
      length,
      exposure,
      heating,
    }
    :leak_site(LeakSite { chamber, faces, bore }) => Pipe {
      from: chamber,
      to: chamber_count + Int(faces),
      bore,
      open_share: 0.0,
    }
  }
}

fn darcy_factor(reynolds: F64) -> F64 {
  if reynolds <= 2000.0 { return 64.0 / reynolds }
  if reynolds >= 4000.0 { return 0.3164 / reynolds.pow(0.25) }
  share = (reynolds - 2000.0) / 2000.0
  (1.0 - share) * darcy_factor(2000.0) + share * darcy_factor(4000.0)
}

// Returns kg/s. A laminar speed is the root of `drop = a * speed² + b * speed`. One that's too fast
// for that is found by halving.
fn Pipe.flow(self, pressures: [F64], temperature: F64) -> F64 {
  bore = @bore * @open_share * (1.0 - @ice)
  if bore == 0.0 { return 0.0 }

  viscosity = 1.7983e-5 * (temperature / 290.0).pow(1.5) * 400.4 / (temperature + 110.4)
  drop = pressures[@from] - pressures[@to]
  density = (pressures[@from] + pressures[@to]) / 2.0 / (287.053 * temperature)
  a = 0.75 * density
  b = 32.0 * viscosity * (@length + 0.589 * bore) / (bore * bore)
  var speed = ((b * b + 4.0 * a * drop.abs()).sqrt() - b) / (2.0 * a)
  if density * speed * bore / viscosity > 2000.0 {
    var low = 0.0, high = (drop.abs() / a).sqrt()
    for _ in 0..20 {
      speed = (low + high) / 2.0
      reynolds = density * speed * bore / viscosity
      losses = 1.5 + 0.589 * 64.0 / reynolds + darcy_factor(reynolds) * @length / bore
      if losses * density * speed * speed / 2.0 < drop.abs() { low = speed } else { high = speed }
    }
  }

  drop.sign() * density * area(bore) * speed
}

// Returns how fast the ice thickens, in m/s.
fn Pipe.icing_speed(self, flight: Flight) -> F64 {
  heating = if @is_heater_on { @heating } else { 0.0 }
  celsius = flight.air_temperature - 273.15 + flight.true_airspeed.powi(2) / 2010.0 + heating
  if celsius > 0.0 { return -5e-6 * celsius }
  @exposure * flight.liquid_water * flight.true_airspeed / 917.0
}

fn Model.new(layout: LineLayout, pressures: [F64], flight: Flight) -> Model {
  var volumes = layout.chambers.map(chamber => chamber.volume) + List.filled(3, F64.infinity())
  for passage in layout.passages {
    :tube(Tube { from, to, bore, length }) = passage else continue
    for end in [from, to] { volumes[end] += area(bore) * length / 2.0 }
  }

  pipes = layout.passages.map(passage => pipe_for(passage, layout.chambers.size))
  Model { pipes, volumes, pressures: pressures + [0.0, 0.0, 0.0], flight }
}

fn pressure_of(air: Air, flight: Flight) -> F64 {
  outside = 101_325.0 * (1.0 - flight.altitude / 44_330.8).pow(5.25588)
  match air {
    :oncoming =>
      outside * (1.0 + flight.true_airspeed.powi(2) / (2009.37 * flight.air_temperature)).pow(3.5)
    :outside => outside
    :cabin => flight.cabin_pressure
  }
}

fn part_way(from: Flight, to: Flight, share: F64) -> Flight {
  rest = 1.0 - share
  Flight {
    altitude: rest * from.altitude + share * to.altitude,
    true_airspeed: rest * from.true_airspeed + share * to.true_airspeed,
    air_temperature: rest * from.air_temperature + share * to.air_temperature,
    line_temperature: rest * from.line_temperature + share * to.line_temperature,
    cabin_pressure: rest * from.cabin_pressure + share * to.cabin_pressure,
    liquid_water: rest * from.liquid_water + share * to.liquid_water,
  }
}

fn Model.tick(edit self, flight: Flight, seconds: F64) {
  chamber_count = @pressures.size - 3
  for chamber in 0..chamber_count {
    @pressures[chamber] *= flight.line_temperature / @flight.line_temperature
  }

  for air in Air.all {
    @pressures[chamber_count + Int(air)] = pressure_of(air, flight)
  }

  @flight = flight

  for edit pipe in @pipes {
    pipe.ice = (pipe.ice + 2.0 * pipe.icing_speed(flight) * seconds / pipe.bore).clamp(0.0, 1.0)
    kg = pipe.flow(@pressures, flight.line_temperature) * seconds
    @pressures[pipe.from] -= kg / @volumes[pipe.from] * 287.053 * flight.line_temperature
    @pressures[pipe.to] += kg / @volumes[pipe.to] * 287.053 * flight.line_temperature
  }
}

fn Model.step(edit self, to: Flight, milliseconds: Int, ticks_per_millisecond: Int) {
  (from, ticks) = (@flight, milliseconds * ticks_per_millisecond)
  for tick in 1..=ticks {
    @tick(part_way(from, to, F64(tick) / F64(ticks)), 0.001 / F64(ticks_per_millisecond))
  }
}

test "a leak spreads round a ring as the model says, whatever the length of the steps" {
  steps = each(1, 7, 200)
  flight = Flight { ..cruise(0.0), cabin_pressure: each(60_000.0, 130_000.0) }
  tubes = [tube(0, 1, 0.0012, 1.0), tube(2, 1, 0.0015, 2.0), tube(0, 2, 0.001, 3.0)]
  layout = line_of(3, tubes + [static_port(0), cabin_fitting(2)])
  var system = System.new([layout], [], flight)
  var model = Model.new(layout, [101_325.0; 3], flight)
  set_fault(edit system, edit model, Fault { kind: :blockage, line: 0, passage: 3 }, 0.5)
  set_fault(edit system, edit model, Fault { kind: :leak, line: 0, passage: 4 }, 0.5)

  for _ in 0..10 {
    model.step(flight, 200, ticks_per_millisecond: 50)
    for _ in 0..steps { system.step(flight, 0.2 / F64(steps)) }

    tolerance = 0.01 * (model.pressures[2] - 101_325.0).abs()
    for chamber, pressure in pressures_in(system) {
      expect pressure.is_near(model.pressures[chamber], tolerance)
    }
  }
}

fn set_fault(edit system: System, edit model: Model, fault: Fault, severity: F64) {
  system.set_fault(fault, severity)
  edit pipe = model.pipes[fault.passage]
  match fault.kind {
    :ice => pipe.ice = severity
    :blockage => pipe.open_share = 1.0 - severity
    :leak => pipe.open_share = severity
    else => panic("this model has no sensors")
  }
}

fn pressures_in(system: System) -> List<F64> {
  List.filled_by(3, chamber => system.pressure(Tap { line: 0, chamber }))
}

fn between(edit rng: random.Rng, low: F64, high: F64) -> F64 { low + (high - low) * rng.float() }

fn any_flight(edit rng: random.Rng) -> Flight {
  Flight {
    altitude: between(edit rng, 2000.0, 4000.0),
    true_airspeed: between(edit rng, 0.0, 160.0),
    air_temperature: between(edit rng, 230.0, 290.0),
    line_temperature: between(edit rng, 220.0, 260.0),
    cabin_pressure: between(edit rng, 60_000.0, 90_000.0),
    liquid_water: between(edit rng, 0.0, 0.01),
  }
}

type Sizes =
  // The bores are narrow, so that chambers lag by thousands of pascals and ice closes them fast.
  | slow
  // Pinholes meet wide tubes and tiny chambers, which even out too fast for the model's ticks.
  | mixed

fn any_passage(edit rng: random.Rng, sizes: Sizes) -> Passage {
  (chamber, faces) = (rng.below(3), Air.all[rng.below(3)])
  (bore, length) = match sizes {
    :slow => (between(edit rng, 0.0005, 0.001), between(edit rng, 0.0, 0.3))
    :mixed => (any_scale(edit rng, 1e-4, 0.025), any_scale(edit rng, 1e-5, 10.0))
  }

  (exposure, heating) = (rng.float(), between(edit rng, 1.0, 60.0))
  match rng.below(3) {
    0 => :opening(Opening { chamber, faces, bore, length, exposure, heating })
    1 => :leak_site(LeakSite { chamber, faces, bore })
    else => tube(chamber, (chamber + 1 + rng.below(2)) % 3, bore, length)
  }
}

fn any_volume(edit rng: random.Rng, sizes: Sizes) -> F64 {
  match sizes {
    :slow => between(edit rng, 2e-4, 4e-4)
    :mixed => any_scale(edit rng, 1e-7, 1e-3)
  }
}

fn any_layout(edit rng: random.Rng, sizes: Sizes = :slow) -> LineLayout {
  LineLayout {
    chambers: List.filled_by(3, _ => Chamber { volume: any_volume(edit rng, sizes) }),
    passages: List.filled_by(6, _ => any_passage(edit rng, sizes)),
  }
}

// Sets a fault or switches a heater, in both.
fn change_any_passage(
  edit rng: random.Rng,
  edit system: System,
  edit model: Model,
  passages: [Passage],
) {
  passage = rng.below(passages.size)
  if passages[passage] is :opening(_) and rng.below(2) == 0 {
    edit pipe = model.pipes[passage]
    pipe.is_heater_on = not pipe.is_heater_on
    system.set_heater(0, passage, pipe.is_heater_on)
    return
  }

  kind: FaultKind = match passages[passage] {
    :tube(_) => :blockage
    :opening(_) => if rng.below(2) == 0 { :ice } else { :blockage }
    :leak_site(_) => :leak
  }

  severity = between(edit rng, -0.2, 1.2).clamp(0.0, 1.0)
  set_fault(edit system, edit model, Fault { kind, line: 0, passage }, severity)
}

test "any line's pressures and ice follow the model, through faults and changing weather" (
  seed: u32,
) {
  compare_with_model(seed)
}

test "a line with several holes follows the model as it warms quickly" {
  compare_with_model(656_413_526)
}

fn compare_with_model(seed: u32) {
  var rng = random.new(seed)
  (layout, first) = (any_layout(edit rng), any_flight(edit rng))
  var system = System.new([layout], [], first)
  var model = Model.new(layout, pressures_in(system), first)
  for _ in 0..6 {
    for _ in 0..2 {
      change_any_passage(edit rng, edit system, edit model, layout.passages)
    }

    (flight, milliseconds) = (any_flight(edit rng), 100 + rng.below(400))
    system.step(flight, F64(milliseconds) / 1000.0)
    model.step(flight, milliseconds, ticks_per_millisecond: 2)

    // The tolerances are about what one passage can move, or collect, in a 5 ms tick.
    for chamber, pressure in pressures_in(system) {
      expect pressure.is_near(model.pressures[chamber], 300.0)
    }

    for passage, pipe in model.pipes {
      if layout.passages[passage] is not :opening(_) { continue }
      expect system.severity(Fault { kind: :ice, line: 0, passage }).is_near(pipe.ice, 0.035)
    }
  }
}

test "any line starts where the model would stay" (seed: u32) {
  var rng = random.new(seed)
  (layout, flight) = (any_layout(edit rng), any_flight(edit rng))
  settled = pressures_in(System.new([layout], [], flight))

  // In a cloud, new ice would rightly move the pressures.
  dry = Flight { ..flight, liquid_water: 0.0 }
  var model = Model.new(layout, settled, dry)
  model.step(dry, 200, ticks_per_millisecond: 10)
  for chamber, pressure in settled { expect pressure.is_near(model.pressures[chamber], 10.0) }
}

// Here ice neither grows nor melts.
fn any_still_weather(edit rng: random.Rng) -> Flight {
  Flight { ..any_flight(edit rng), air_temperature: 190.0, liquid_water: 0.0 }
}

test "after a jump, the model's flows into each chamber balance, whatever the faults" (seed: u32) {
  var rng = random.new(seed)
  (layout, first) = (any_layout(edit rng), any_flight(edit rng))
  var system = System.new([layout], [], first)
  var model = Model.new(layout, pressures_in(system), first)
  for _ in 0..10 {
    change_any_passage(edit rng, edit system, edit model, layout.passages)
    model.flight = any_flight(edit rng)
    system.jump(model.flight)

    // The model's pressures are good to within 1 Pa.
    for chamber in 0..3 {
      expect model.inflows(chamber, pressures_in(system), -1.0).sum() >= 0.0
      expect model.inflows(chamber, pressures_in(system), 1.0).sum() <= 0.0
    }
  }
}

test "a jump gives the pressures that holding its point does, also in sealed parts" (seed: u32) {
  var rng = random.new(seed), layout = any_layout(edit rng)

  // These are small enough to settle in seconds.
  for edit chamber in layout.chambers { chamber.volume /= 1000.0 }
  var held = System.new([layout], [], any_still_weather(edit rng))
  for _ in 0..2 {
    for at, passage in layout.passages {
      (narrowed, is_shut) = (0.2 * rng.float(), rng.below(2) == 0)
      if passage is :leak_site(_) {
        held.set_fault(
          Fault { kind: :leak, passage: at },
          if is_shut { 0.0 } else { 1.0 - narrowed },
        )
      } else {
        kind: FaultKind = if passage is :opening(_) and at % 2 == 0 { :ice } else { :blockage }
        held.set_fault(Fault { kind, passage: at }, if is_shut { 1.0 } else { narrowed })
      }
    }

    flight = any_still_weather(edit rng)
    var jumped = copy held
    jumped.jump(flight)
    for seconds in [0.005, 5.0] { held.step(flight, seconds) }
    for chamber, pressure in pressures_in(jumped) {
      expect pressure.is_near(pressures_in(held)[chamber], 0.001)
    }
  }
}

test "one long step gives what many short ones do" (seed: u32) {
  var rng = random.new(seed)
  (layout, from, to) = (any_layout(edit rng), any_flight(edit rng), any_flight(edit rng))
  var long = System.new([layout], [], from)
  var short = copy long
  long.step(to, 1.0)
  for step in 1..=8 { short.step(part_way(from, to, F64(step) / 8.0), 0.125) }

  for chamber, pressure in pressures_in(long) {
    expect pressure.is_near(short.pressure(Tap { line: 0, chamber }), 1e-4)
  }
}

// Returns what each pipe brings into a chamber, in kg/s, if its pressure is off by `error`.
fn Model.inflows(self, chamber: Int, chamber_pressures: [F64], error: F64) -> List<F64> {
  var pressures = chamber_pressures + Air.all.map(air => pressure_of(air, @flight))
  pressures[chamber] += error
  @pipes.map(pipe => {
    flow = pipe.flow(pressures, @flight.line_temperature)
    if pipe.to == chamber { flow } else if pipe.from == chamber { -flow } else { 0.0 }
  })
}

// Takes a short step, in which each passage's flow has to be between those that the pressures
// before and after it would drive. That's to within 2%, and the model's pressures to within 1 Pa.
fn expect_possible_flows(edit system: System, model: Model, seconds: F64) {
  before = pressures_in(system)
  system.step(model.flight, seconds)
  after = pressures_in(system)

  for chamber in 0..3 {
    pascals_per_kg = 287.053 * model.flight.line_temperature / model.volumes[chamber]
    for direction in [1.0, -1.0] {
      first = model.inflows(chamber, before, -direction)
      last = model.inflows(chamber, after, -direction)
      limits = List.filled_by(first.size, at => max(direction * first[at], direction * last[at]))
      most_kg = limits.sum(limit => limit + 0.02 * limit.abs()) * seconds
      expect direction * (after[chamber] - before[chamber]) <= most_kg * pascals_per_kg + 1e-9
    }
  }
}

test "however sudden a fault, a chamber gains or loses just what its passages can carry" (
  seed: u32,
) {
  var rng = random.new(seed)
  layout = any_layout(edit rng, :mixed)
  flight = any_still_weather(edit rng)
  var system = System.new([layout], [], flight)
  var model = Model.new(layout, pressures_in(system), flight)
  for _ in 0..20 {
    change_any_passage(edit rng, edit system, edit model, layout.passages)
    expect_possible_flows(edit system, model, any_scale(edit rng, 0.001, 0.005))
  }
}
