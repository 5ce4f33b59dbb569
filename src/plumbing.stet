// The fixed shape of one line, and the flows that a set of pressures drives through it.

import ./atmosphere { gas_constant }
import ./flight { Surroundings }
import ./network { Network, Node }
import ./passage { Passage, conductance, conductance_carrying, is_valid_passage }
import ./refusal { check_range }

// A space that has one pressure, such as a probe's body, a tee or a sensor's cavity. Its volume is
// from 0 to 1 m³. With its halves of the tubes that join it, it has to hold at least 1e-7 (0.1 ml).
pub data Chamber { volume: F64 }

// A pitot line or a static line. Its tubes may branch and form rings. Chambers and passages are
// named by their positions in these lists, from 0.
pub data LineLayout { chambers: List<Chamber>, passages: List<Passage> }

// In a smaller chamber, rounding in the flows through it would show in its pressure.
const min_volume = 1e-7

// A larger one was almost surely given in liters or milliliters.
const max_volume = 1.0

pub type Plumbing {
  pub readonly passages: List<Passage>,
  volumes: List<F64>,
  max_conductances: List<F64>,  // One for each passage.
  network: Network,             // It has a node for each chamber, and an edge for each tube.
}

pub spec fn is_valid_layout(layout: LineLayout) -> Bool {
  (every chamber in layout.chambers { 0.0 <= chamber.volume <= 1.0 })
    and every passage in layout.passages { is_valid_passage(passage, layout.chambers.size) }
}

pub spec fn has_no_tiny_chamber(layout: LineLayout) -> Bool {
  every chamber in layout.chambers { chamber.volume >= 1e-7 }
}

pub fn Plumbing.new(layout: LineLayout) -> Plumbing {
  claim if succeeds { is_valid_layout(layout) }
  claim if is_valid_layout(layout) and has_no_tiny_chamber(layout) { succeeds }

  var volumes = layout.chambers.map(chamber => chamber.volume), edges = List<(Int, Int)>()
  for at, passage in layout.passages {
    invariant every number, chamber in layout.chambers {
      if chamber.volume >= min_volume { volumes[number] >= min_volume }
    }

    passage.check(volumes.size) catch refusal { fail refusal.about("passage {at}") }
    :tube(tube) = passage else continue
    volumes[tube.from] += tube.volume() / 2.0
    volumes[tube.to] += tube.volume() / 2.0
    edges.push((tube.from, tube.to))
  }

  for at, chamber in layout.chambers {
    check_range("chamber {at}: volume", chamber.volume, 0.0, max_volume)
    check_range("chamber {at}: volume with tubes", volumes[at], min_volume, F64.infinity())
  }

  Plumbing {
    passages: layout.passages,
    max_conductances: max_conductances(layout.passages, volumes),
    volumes,
    network: Network.new(layout.chambers.size, edges),
  }
}

// In kg/(s Pa) for each m³. At this rate a chamber evens out in about a picosecond.
const max_conductance_per_volume = 1e7

// A flow is a conductance times a rounded difference of pressures. With a hundred wide holes in a
// tiny chamber, that rounding alone could take out more air than the chamber has. Both the rounding
// in each flow and the number of flows grow with the chamber's passages, so the limit goes by the
// square of their count. It's far above the conductances of a line that could be built.
fn max_conductances(passages: [Passage], volumes: [F64]) -> List<F64> {
  var counts = List.filled(volumes.size, 0)
  for passage in passages {
    counts[passage.start()] += 1
    if passage is :tube(tube) { counts[tube.to] += 1 }
  }

  limits = List.filled_by(volumes.size, chamber => {
    max_conductance_per_volume * volumes[chamber] / F64(counts[chamber]).powi(2)
  })

  passages.map(passage => {
    if passage is :tube(tube) {
      min(limits[tube.from], limits[tube.to])
    } else {
      limits[passage.start()]
    }
  })
}

// Returns the air that a chamber holds for each pascal, in kg.
pub fn Plumbing.capacity(self, chamber: Int, temperature: F64) -> F64 {
  @volumes[chamber] / (gas_constant * temperature)
}

// Returns roughly the air, in kg, that goes from each passage's start to its end in a short time.
// `bores` has each passage's width now. It's near enough for `corrections` to start from.
pub fn Plumbing.flows(
  self,
  bores: [F64],
  pressures: [F64],
  around: Surroundings,
  seconds: F64,
) -> List<F64> {
  (conductances, changes) = @solve(bores, pressures, around, seconds, tolerance: 0.2)

  List.filled_by(@passages.size, at => {
    passage = @passages[at]
    drop = drop_across(passage, pressures, around)

    // Adding the small changes to the large pressures first would round them away.
    conductances[at] * seconds * (drop + change_across(passage, changes))
  })
}

// The drop that a flow takes may be off by this share of the pressure. That's little more than
// rounding, since the next tick undoes the error, and may be only a microsecond long.
const drop_tolerance = 4e-15

// In kg/s. It's far less than a tick can move, and a float can be too coarse for what's slighter.
const flow_tolerance = 1e-30

// Returns what to add to the air that each passage has carried in a short time, so that it suits
// the pressures that it has led to. That's none if every flow suits them already.
//
// This is one pass of Newton's method. A flow depends only on the difference of its ends' squared
// pressures, so what's solved for is each chamber's change times its pressure.
pub fn Plumbing.corrections(
  self,
  bores: [F64],
  carried: [F64],
  pressures: [F64],
  around: Surroundings,
  seconds: F64,
) -> List<F64>? {
  var shortfalls = List.filled(@passages.size, 0.0), slopes = List.filled(@passages.size, 0.0)
  for at, passage in @passages {
    (near, far) = (pressures[passage.start()], end_pressure(passage, pressures, around))
    (flow, mean) = (carried[at] / seconds, (near + far) / 2.0)
    (unlimited, unlimited_exponent) =
      conductance_carrying(flow, bores[at], passage.length(), mean, around.line_temperature)
    limited = min(unlimited, @max_conductances[at])
    exponent = if limited < unlimited { 1.0 } else { unlimited_exponent }
    slopes[at] = exponent * limited / mean

    // One that's near enough has to count as exact, or a fault beyond a blocked tube would change
    // it, by causing more passes.
    driven = limited * (near - far)
    if flow.is_near(driven, limited * mean * drop_tolerance + flow_tolerance) { continue }
    shortfalls[at] = exponent * (driven - flow)
  }

  if shortfalls.all(shortfall => shortfall == 0.0) { return none }

  changes = @balance(at => shortfalls[at], slopes, chamber => {
    @capacity(chamber, around.line_temperature) / (seconds * pressures[chamber])
  })

  List.filled_by(@passages.size, at => {
    seconds * (shortfalls[at] + slopes[at] * change_across(@passages[at], changes))
  })
}

// This has to dwarf any line's lag, and one chamber behind the slightest leak that's settled can
// lag by 1e222 seconds.
const settling_seconds = 1e250

// Returns the pressures that a line ends up with in steady surroundings. A part that has no way out
// is filled with outside air.
pub fn Plumbing.settled_pressures(self, bores: [F64], around: Surroundings) -> List<F64> {
  pressures = List.filled(@volumes.size, around.outside)
  (_, changes) = @solve(bores, pressures, around, settling_seconds, tolerance: 0.0)
  List.filled_by(pressures.size, chamber => around.outside + changes[chamber])
}

// Correcting a conductance in full could overshoot by as much again, since a wider outlet leaves
// thinner air, which flows less.
const share_corrected = 0.8

// Each pass leaves about two thirds of the error at worst, which is just below Re 4,000. So this
// many leave only rounding.
const max_passes = 100

// Returns each passage's conductance over some time, and each chamber's change in pressure.
//
// A hole with no drop across it has hundreds of times the conductance of one with a large drop. So
// each is corrected until it suits the pressures that it leads to, within a share of `tolerance`.
fn Plumbing.solve(
  self,
  bores: [F64],
  pressures: [F64],
  around: Surroundings,
  seconds: F64,
  tolerance: F64,
) -> (List<F64>, List<F64>) {
  var conductances = @conductances(bores, pressures, around)
  var changes = @pressure_changes(conductances, pressures, around, seconds)
  for _ in 0..max_passes {
    after = List.filled_by(pressures.size, chamber => pressures[chamber] + changes[chamber])
    var has_corrected = false
    for at, suited in @conductances(bores, after, around) {
      // One that's near enough has to stay as it is, or a fault beyond a blocked tube would change
      // it, by causing more passes.
      if conductances[at].is_near(suited, tolerance * suited) { continue }
      conductances[at] += share_corrected * (suited - conductances[at])
      has_corrected = true
    }

    if not has_corrected { break }
    changes = @pressure_changes(conductances, pressures, around, seconds)
  }

  (conductances, changes)
}

fn Plumbing.conductances(self, bores: [F64], pressures: [F64], around: Surroundings) -> List<F64> {
  List.filled_by(@passages.size, at => {
    passage = @passages[at]
    (near, far) = (pressures[passage.start()], end_pressure(passage, pressures, around))
    unlimited = conductance(bores[at], passage.length(), near, far, around.line_temperature)
    min(unlimited, @max_conductances[at])
  })
}

// Takes a backward Euler step, in which each chamber gains what flows in at the new pressures. A
// short, wide tube evens out in microseconds, so an explicit step would overshoot and ring.
fn Plumbing.pressure_changes(
  self,
  conductances: [F64],
  pressures: [F64],
  around: Surroundings,
  seconds: F64,
) -> List<F64> {
  @balance(
    at => conductances[at] * drop_across(@passages[at], pressures, around),
    conductances,
    chamber => @capacity(chamber, around.line_temperature) / seconds,
  )
}

// Returns the change in each chamber at which it takes up just what flows into it. A passage
// carries its `flow`, plus its slope times the change across it. A chamber takes its `uptake` times
// its own.
fn Plumbing.balance(
  self,
  flow: fn(Int) -> F64,
  slopes: [F64],
  uptake: fn(Int) -> F64,
) -> List<F64> {
  var nodes =
    List.filled_by(@volumes.size, chamber => Node { grounding: uptake(chamber), supply: 0.0 })
  var tube_slopes = List<F64>()
  for at, passage in @passages {
    (start, outflow) = (passage.start(), flow(at))
    nodes[start].supply -= outflow
    match passage.end() {
      :air(_) => nodes[start].grounding += slopes[at]
      :chamber(end) => {
        nodes[end].supply += outflow
        tube_slopes.push(slopes[at])
      }
    }
  }

  @network.solve(nodes, tube_slopes)
}

fn drop_across(passage: Passage, pressures: [F64], around: Surroundings) -> F64 {
  pressures[passage.start()] - end_pressure(passage, pressures, around)
}

fn change_across(passage: Passage, changes: [F64]) -> F64 {
  changes[passage.start()] - if passage.end() is :chamber(end) { changes[end] } else { 0.0 }
}

fn end_pressure(passage: Passage, pressures: [F64], around: Surroundings) -> F64 {
  match passage.end() {
    :chamber(end) => pressures[end]
    :air(air) => around.pressure_of(air)
  }
}
