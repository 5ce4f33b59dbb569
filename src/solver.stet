// Works out the air that flows through a line, for a tick or until the line has settled.
//
// A short, wide tube evens out in microseconds, so an explicit step would overshoot and ring. This
// takes a backward Euler step, whose flows are those that the pressures at its end drive. Those
// pressures depend on the flows in turn, and there are two methods of making them agree.
//
// - Relaxation moves each passage's conductance toward the one that suits the pressures that it
//   leads to. It gets there from any start, but takes dozens of passes to reach the last digit.
// - Newton's method corrects the air that each passage has carried. It reaches the last digit in a
//   few passes, but needs a start that's near. From no flow at all, it can overshoot wildly.
//
// A tick has to be both quick and exact, since there are 200 or more in a second, and a climb
// sensor divides any error by the tick's length. So it gets an estimate by relaxation, and corrects
// that by Newton's method. A new line or a jump is settled just once, so it can afford to use
// relaxation all the way.

import ./fault { Condition }
import ./flight { Surroundings }
import ./mass { move_air }
import ./network { Node }
import ./passage { Passage, conductance, conductance_carrying }
import ./plumbing { Plumbing }
import ./sealing { air_in, is_sealed }

// One line over some time. `bores` has each passage's width now. Here a flow is always in kg/s, and
// the air that a passage carries in all of `seconds` is in kg.
type Problem { plumbing: read Plumbing, bores: [F64], around: Surroundings, seconds: F64 }

// Each correction about squares the error, so a dozen are enough even at the ends of the ranges. A
// tick that ran out of them would go on with the air as it is.
const max_corrections = 50

// Lets a line's air flow for one tick, and returns the pressures that it ends with.
pub fn flow_for_tick(
  edit air: [i128],
  plumbing: Plumbing,
  conditions: [Condition],
  around: Surroundings,
  seconds: F64,
) -> List<F64> {
  claim every part: List<Int> {
    if is_sealed(plumbing.passages, conditions, part) { air_in(part, air) == air_in(part, old air) }
  }

  bores = plumbing.clear_bores(conditions)
  problem = Problem { plumbing, bores, around, seconds }
  var carried_kg = problem.estimate_kg(plumbing.pressures(air, around.line_temperature))
  move_air(edit air, plumbing.passages, conditions, carried_kg)

  // Each correction starts from the air that the chambers really have, so it mends rounding too.
  var pressures = plumbing.pressures(air, around.line_temperature)
  for _ in 0..max_corrections {
    corrections_kg = problem.corrections_kg(carried_kg, pressures) else break
    move_air(edit air, plumbing.passages, conditions, corrections_kg)
    for at, kg in corrections_kg { carried_kg[at] += kg }
    pressures = plumbing.pressures(air, around.line_temperature)
  }

  pressures
}

// This has to dwarf any line's lag, and one chamber behind the slightest leak that's settled can
// lag by 1e222 seconds.
const settling_seconds = 1e250

// Returns the pressures that a line ends up with in steady surroundings. A part that has no way out
// is filled with outside air.
pub fn settled_pressures(
  plumbing: Plumbing,
  conditions: [Condition],
  around: Surroundings,
) -> List<F64> {
  bores = plumbing.clear_bores(conditions)
  problem = Problem { plumbing, bores, around, seconds: settling_seconds }
  pressures = List.filled(plumbing.chamber_count(), around.outside)
  (_, changes) = problem.relax(pressures, tolerance: 0.0)
  List.filled_by(pressures.size, chamber => around.outside + changes[chamber])
}

// Newton's method only needs each conductance to be about right, so this share decides a tick's
// speed, and not its accuracy. A leaking flight takes nearly a fifth more work at 0.01, and five
// times as much at 0. A larger share saves just a few percent, and gives a worse start.
const estimate_tolerance = 0.2

// Returns roughly the air that goes from each passage's start to its end.
fn Problem.estimate_kg(self, pressures: [F64]) -> List<F64> {
  (conductances, changes) = @relax(pressures, estimate_tolerance)

  List.filled_by(@plumbing.passages.size, at => {
    passage = @plumbing.passages[at]
    drop = drop_across(passage, pressures, @around)

    // Adding the small changes to the large pressures first would round them away.
    conductances[at] * @seconds * (drop + change_across(passage, changes))
  })
}

// A pass moves a conductance this share of the way. All of the way could overshoot by as much
// again, since a wider outlet leaves thinner air, which flows less.
const relaxation_share = 0.8

// Each pass leaves about two thirds of the error at worst, which is just below Re 4,000. So this
// many leave only rounding.
const max_relaxations = 100

// Returns each passage's conductance, and each chamber's change in pressure.
//
// A hole with no drop across it has hundreds of times the conductance of one with a large drop. So
// each is relaxed until it suits the pressures that it leads to, within a share of `tolerance`.
fn Problem.relax(self, pressures: [F64], tolerance: F64) -> (List<F64>, List<F64>) {
  var conductances = @conductances(pressures)
  var changes = @pressure_changes(conductances, pressures)
  for _ in 0..max_relaxations {
    after = List.filled_by(pressures.size, chamber => pressures[chamber] + changes[chamber])
    var has_moved = false
    for at, suited in @conductances(after) {
      // One that's near enough has to stay as it is, or a fault beyond a blocked tube would change
      // it, by causing more passes.
      if conductances[at].is_near(suited, tolerance * suited) { continue }
      conductances[at] += relaxation_share * (suited - conductances[at])
      has_moved = true
    }

    if not has_moved { break }
    changes = @pressure_changes(conductances, pressures)
  }

  (conductances, changes)
}

fn Problem.conductances(self, pressures: [F64]) -> List<F64> {
  List.filled_by(@plumbing.passages.size, at => {
    passage = @plumbing.passages[at]
    (near, far) = (pressures[passage.start()], end_pressure(passage, pressures, @around))
    unlimited = conductance(@bores[at], passage.length(), near, far, @around.line_temperature)
    min(unlimited, @plumbing.max_conductances[at])
  })
}

// Returns what each chamber's pressure would change by, if the conductances were fixed.
fn Problem.pressure_changes(self, conductances: [F64], pressures: [F64]) -> List<F64> {
  @balance(
    at => conductances[at] * drop_across(@plumbing.passages[at], pressures, @around),
    conductances,
    chamber => @plumbing.capacity(chamber, @around.line_temperature) / @seconds,
  )
}

// The drop that a flow takes may be off by this share of the pressure. That's little more than
// rounding, since the next tick undoes the error, and may be only a microsecond long.
const drop_tolerance = 4e-15

// In kg/s. It's far less than a tick can move, and a float can be too coarse for what's slighter.
const flow_tolerance = 1e-30

// Returns what to add to the air that each passage has carried, so that it suits the pressures that
// it has led to. That's none if every flow suits them already.
//
// This is one pass of Newton's method. A flow depends only on the difference of its ends' squared
// pressures, so what's solved for is each chamber's change times its pressure.
fn Problem.corrections_kg(self, carried_kg: [F64], pressures: [F64]) -> List<F64>? {
  count = @plumbing.passages.size
  var shortfalls = List.filled(count, 0.0), slopes = List.filled(count, 0.0)
  for at, passage in @plumbing.passages {
    (near, far) = (pressures[passage.start()], end_pressure(passage, pressures, @around))
    (flow, mean) = (carried_kg[at] / @seconds, (near + far) / 2.0)
    (unlimited, unlimited_exponent) =
      conductance_carrying(flow, @bores[at], passage.length(), mean, @around.line_temperature)
    limited = min(unlimited, @plumbing.max_conductances[at])
    exponent = if limited < unlimited { 1.0 } else { unlimited_exponent }
    slopes[at] = exponent * limited / mean

    // One that's near enough has to count as exact, or a fault beyond a blocked tube would change
    // it, by causing more passes.
    driven = limited * (near - far)
    if flow.is_near(driven, limited * mean * drop_tolerance + flow_tolerance) { continue }
    shortfalls[at] = exponent * (driven - flow)
  }

  if shortfalls.all(shortfall => shortfall == 0.0) { return none }

  changes = @balance(at => shortfalls[at], slopes, chamber => {
    @plumbing.capacity(chamber, @around.line_temperature) / (@seconds * pressures[chamber])
  })

  List.filled_by(count, at => {
    @seconds * (shortfalls[at] + slopes[at] * change_across(@plumbing.passages[at], changes))
  })
}

// Returns the change in each chamber at which it takes up just what flows into it. A passage
// carries its `flow`, plus its slope times the change across it. A chamber takes its `uptake` times
// its own. A pass of either method solves these linear equations once.
fn Problem.balance(self, flow: fn(Int) -> F64, slopes: [F64], uptake: fn(Int) -> F64) -> List<F64> {
  var nodes = List.filled_by(@plumbing.chamber_count(), chamber => Node {
    grounding: uptake(chamber),
    supply: 0.0,
  })

  var tube_slopes = List<F64>()
  tube_slopes.reserve(@plumbing.network.edge_count())
  for at, passage in @plumbing.passages {
    (start, outflow) = (passage.start(), flow(at))
    nodes[start].supply -= outflow
    match passage.end() {
      :air(_) => nodes[start].grounding += slopes[at]
      :chamber(end) => {
        nodes[end].supply += outflow
        tube_slopes.push(slopes[at])
      }
    }
  }

  @plumbing.network.solve(nodes, tube_slopes)
}

fn drop_across(passage: Passage, pressures: [F64], around: Surroundings) -> F64 {
  pressures[passage.start()] - end_pressure(passage, pressures, around)
}

fn change_across(passage: Passage, changes: [F64]) -> F64 {
  changes[passage.start()] - if passage.end() is :chamber(end) { changes[end] } else { 0.0 }
}

fn end_pressure(passage: Passage, pressures: [F64], around: Surroundings) -> F64 {
  match passage.end() {
    :chamber(end) => pressures[end]
    :air(air) => around.pressure_of(air)
  }
}
