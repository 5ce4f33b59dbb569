// One line as it is now. Lines share nothing, so each is stepped by itself.

import ./climb_meter { ClimbMeter }
import ./fault { Condition, Fault, FaultKind, can_have }
import ./flight { Flight, Leg }
import ./ice
import ./mass { add_air, kilograms, move_air, yoctograms }
import ./plumbing { LineLayout, Plumbing }
import ./reach { connected_chambers, find_regions, is_connected, is_joined, is_wall }
import ./refusal { Refusal, check_index }
import ./sealing { air_in, is_on_one_side, is_sealed, leads_out, stays_shut }

pub type Line {
  pub readonly plumbing: Plumbing,
  pub readonly conditions: List<Condition>,  // One for each passage.
  pub readonly air: List<i128>,              // Each chamber's, in yoctograms.
  temperature: F64,
  climb_meters: Map<Int, ClimbMeter> = Map(),  // The key is the sensor's number.
} where conditions.size == plumbing.passages.size

// Makes a healthy line that has settled in this flight.
pub fn Line.new(layout: LineLayout, flight: Flight) -> Line {
  claim if succeeds { result.is_healthy_build_of(layout) }

  plumbing = Plumbing.new(layout)
  conditions = List.filled(plumbing.passages.size, Condition {})
  pressures = plumbing.settled_pressures(clear_bores(plumbing, conditions), flight.surroundings())
  air = List.filled_by(pressures.size, chamber => {
    yoctograms(pressures[chamber] * plumbing.capacity(chamber, flight.line_temperature))
  })

  Line { plumbing, conditions, air, temperature: flight.line_temperature }
}

pub spec fn Line.is_healthy_build_of(self, layout: LineLayout) -> Bool {
  identical(@plumbing.passages, layout.passages)
    and @air.size == layout.chambers.size
    and every condition in @conditions {
      condition == Condition { ice: 0.0, blockage: 0.0, leak: 0.0, is_heater_on: true }
    }
}

pub fn Line.pressure(self, chamber: Int) -> F64 { kilograms(@air[chamber]) / @capacity(chamber) }

pub fn Line.add_climb_meter(edit self, sensor: Int, chamber: Int, lag_seconds: F64) {
  @climb_meters[sensor] = ClimbMeter.new(chamber, lag_seconds, @pressure(chamber))
}

pub fn Line.climb_rate(self, sensor: Int) -> F64 {
  @climb_meters.get(sensor)?.rate else panic("each climb sensor has a meter on its line")
}

pub fn Line.check_fault(self, passage: Int, kind: FaultKind) {
  check_index("passage", passage, @conditions.size)
  if not can_have(@plumbing.passages[passage], kind) {
    fail Refusal { reason: :wrong_part, message: "passage {passage} can have no {kind.name}" }
  }
}

pub fn Line.severity(self, passage: Int, kind: FaultKind) -> F64 {
  @conditions[passage].severity(kind)
}

pub fn Line.set_severity(edit self, passage: Int, kind: FaultKind, severity: F64) {
  @conditions[passage].set_severity(kind, severity)
}

// Says whether a fault of this line is active, with an end of its passage connected to the chamber.
pub spec fn Line.reaches(self, fault: Fault, chamber: Int) -> Bool {
  passage = @plumbing.passages.get(fault.passage) else return false
  fault.sensor == 0 and @severity(fault.passage, fault.kind) > 0.0 and match passage {
    :tube(tube) => @connects(chamber, tube.from) or @connects(chamber, tube.to)
    :opening(opening) => @connects(chamber, opening.chamber)
    :leak_site(site) => @connects(chamber, site.chamber)
  }
}

spec fn Line.connects(self, a: Int, b: Int) -> Bool {
  is_connected(@plumbing.passages, @conditions, a, b)
}

// Adds the faults that reach a chamber, unless they're listed already. `number` is this line's.
pub fn Line.list_faults(self, number: Int, chamber: Int, edit faults: Set<Fault>) {
  claim every fault: Fault {
    faults.has(fault)
      == ((old faults).has(fault) or (fault.line == number and @reaches(fault, chamber)))
  }

  reached = connected_chambers(@plumbing.passages, @conditions, @air.size, chamber)
  for at, passage in @plumbing.passages {
    invariant every fault: Fault {
      faults.has(fault)
        == ((old faults).has(fault)
          or (fault.line == number and fault.passage < at and @reaches(fault, chamber)))
    }

    if reached[passage.start()] or (passage is :tube(tube) and reached[tube.to]) {
      @conditions[at].list_faults(number, at, edit faults)
    }
  }
}

pub fn Line.check_heater(self, passage: Int) {
  check_index("passage", passage, @conditions.size)
  if not (@plumbing.passages[passage] is :opening(opening) and opening.heating > 0.0) {
    fail Refusal { reason: :wrong_part, message: "passage {passage} has no heater" }
  }
}

pub fn Line.set_heater(edit self, passage: Int, is_on: Bool) {
  @conditions[passage].is_heater_on = is_on
}

// Says whether two lines are the same in everything but one passage's condition.
pub spec fn Line.differs_only_at(self, other: Line, passage: Int) -> Bool {
  @conditions.size == other.conditions.size
    and identical(self, Line { ..other, conditions: @conditions })
    and every at, condition in @conditions {
      at == passage or identical(condition, other.conditions[at])
    }
}

// Flies one of a leg's ticks.
pub fn Line.fly_tick(edit self, leg: Leg, tick: Int) {
  require 0 <= tick < leg.ticks

  claim @has_conditions_except_ice_of(old self)

  // **Trapped air.** Any set of chambers whose ways out all stay shut keeps exactly the air it had.
  claim every part: List<Int> {
    if (old self).stays_sealed(part, leg) {
      @stays_sealed(part, leg) and air_in(part, @air) == air_in(part, old @air)
    }
  }

  @tick(leg.flight_after(tick), leg.tick_seconds())
}

// This is `fly_tick` for claims, which can't call a method that edits. To a proof, its result is
// none if it doesn't return.
pub fn Line.ticked(self, leg: Leg, tick: Int) -> Line? {
  var line = copy self
  line.fly_tick(leg, tick)
  line
}

// Returns this line after the first few ticks of a leg.
pub spec fn Line.flown(self, leg: Leg, ticks: Int) -> Line? {
  if ticks <= 0 { return self }
  if ticks > leg.ticks { return none }
  (try @flown(leg, ticks - 1)).ticked(leg, ticks - 1)
}

// Says whether two lines have the same parts, blockages, leaks and heater switches, as a step
// leaves them. Their ice may differ, but only in openings.
pub spec fn Line.has_conditions_except_ice_of(self, other: Line) -> Bool {
  identical(@plumbing, other.plumbing) and every at, passage in @plumbing.passages {
    (own, others) = (@conditions[at], other.conditions[at])
    identical(
      own,
      if passage is :opening(_) { Condition { ..others, ice: own.ice } } else { others },
    )
  }
}

pub spec fn Line.stays_sealed(self, part: [Int], leg: Leg) -> Bool {
  every at, passage in @plumbing.passages {
    if leads_out(passage, part) { stays_shut(passage, @conditions[at], leg) }
  }
}

// Gives each chamber the air that it would end up with in this flight, if its faults stayed as they
// are, and brings the climb meters to rest.
pub fn Line.settle(edit self, flight: Flight) {
  claim @has_conditions_of(old self)

  // **Trapped air.** Any set of chambers whose ways out are all shut keeps exactly the air it had.
  claim every part: List<Int> {
    if (old self).is_sealed(part) { air_in(part, @air) == air_in(part, old @air) }
  }

  @temperature = flight.line_temperature
  regions = find_regions(@plumbing.passages, @conditions, @air.size)
  pressures = @plumbing.settled_pressures(@settling_bores(regions), flight.surroundings())
  for region in regions {
    prove every part: List<Int> {
      if (old self).is_sealed(part) { @is_sealed(part) and is_on_one_side(region, part) }
    } by {
      sealing_splits_no_region(self, region, part)
    }

    if @has_way_out(region) { @fill(region, pressures) } else { @even_out(region) }
  }

  settled = @pressures()
  for _, edit meter in @climb_meters { meter.rest(settled[meter.chamber]) }
}

// The edge of a sealed part is a wall, so it can't run through a region.
proof fn sealing_splits_no_region(line: Line, region: [Int], part: [Int]) {
  require is_joined(line.plumbing.passages, line.conditions, line.air.size, region)

  claim if line.is_sealed(part) { is_on_one_side(region, part) }

  sides = range_list(0, line.air.size).map(chamber => part.has(chamber))
  prove if line.is_sealed(part) { is_wall(line.plumbing.passages, line.conditions, sides) }
}

// This is `settle` for claims.
pub fn Line.settled(self, flight: Flight) -> Line? {
  var line = copy self
  line.settle(flight)
  line
}

// Says whether two lines have the same parts, ice, blockages, leaks and heater switches, as a jump
// leaves them.
pub spec fn Line.has_conditions_of(self, other: Line) -> Bool {
  identical(@plumbing, other.plumbing) and identical(@conditions, other.conditions)
}

// A leak this slight is nothing beside any tube or opening, but a float still holds its flow.
const slight_leak = 1e-70

// Returns bores that lead to the same pressures as the real ones do. If all of a region's leaks are
// slighter than `slight_leak`, only their proportions matter, so they're widened together.
fn Line.settling_bores(self, regions: [List<Int>]) -> List<F64> {
  var conditions = copy @conditions
  for region in regions {
    var leaking = List<Int>()
    for at, passage in @plumbing.passages {
      if @conditions[at].leak > 0.0 and region.has(passage.start()) { leaking.push(at) }
    }

    worst = leaking.map(at => @conditions[at].leak).max() else continue
    if worst >= slight_leak { continue }
    for at in leaking {
      conditions[at].leak = conditions[at].leak / worst * slight_leak
    }
  }

  clear_bores(@plumbing, conditions)
}

fn Line.has_way_out(self, region: [Int]) -> Bool {
  claim every part: List<Int> {
    if @is_sealed(part) and every chamber in region { part.has(chamber) } { not result }
  }

  for at, passage in @plumbing.passages {
    if passage is :tube(_) { continue }
    if @conditions[at].is_open(passage) and region.has(passage.start()) { return true }
  }

  false
}

fn Line.fill(edit self, region: [Int], pressures: [F64]) {
  claim every part: List<Int> {
    if every chamber in region { not part.has(chamber) } {
      air_in(part, @air) == air_in(part, old @air)
    }
  }

  for chamber in region {
    @air[chamber] = yoctograms(pressures[chamber] * @capacity(chamber))
  }
}

// Shares a sealed region's air among its chambers, so that they have one pressure. Each trades with
// the largest, where what's left over from rounding matters least.
fn Line.even_out(edit self, region: [Int]) {
  claim every part: List<Int> {
    if is_on_one_side(region, part) { air_in(part, @air) == air_in(part, old @air) }
  }

  largest = region.max_by(chamber => @capacity(chamber)) else panic("a region has a chamber")
  kg = kilograms(region.sum(chamber => @air[chamber]))
  pressure = kg / region.sum(chamber => @capacity(chamber))
  for chamber in region {
    gain = yoctograms(pressure * @capacity(chamber)) - @air[chamber]
    add_air(edit @air, chamber, gain)
    add_air(edit @air, largest, -gain)
  }
}

fn Line.capacity(self, chamber: Int) -> F64 { @plumbing.capacity(chamber, @temperature) }

// Each correction about squares the error, so a dozen are enough even at the ends of the ranges.
const max_corrections = 50

fn Line.tick(edit self, flight: Flight, seconds: F64) {
  @temperature = flight.line_temperature
  @advance_ice(flight, seconds)

  (bores, around) = (clear_bores(@plumbing, @conditions), flight.surroundings())
  var carried = @plumbing.flows(bores, @pressures(), around, seconds)
  move_air(edit @air, @plumbing.passages, @conditions, carried)

  // Each correction starts from the air that the chambers really have, so it mends rounding too.
  var pressures = @pressures()
  for _ in 0..max_corrections {
    corrections = @plumbing.corrections(bores, carried, pressures, around, seconds) else break
    move_air(edit @air, @plumbing.passages, @conditions, corrections)
    for at, correction in corrections { carried[at] += correction }
    pressures = @pressures()
  }

  for _, edit meter in @climb_meters { meter.follow(pressures[meter.chamber], seconds) }
}

fn Line.advance_ice(edit self, flight: Flight, seconds: F64) {
  for at, edit condition in @conditions {
    :opening(opening) = @plumbing.passages[at] else continue
    condition.ice = ice.advance(condition.ice, opening, condition.is_heater_on, flight, seconds)
  }
}

fn Line.pressures(self) -> List<F64> { List.filled_by(@air.size, chamber => @pressure(chamber)) }

pub spec fn Line.is_sealed(self, part: [Int]) -> Bool {
  is_sealed(@plumbing.passages, @conditions, part)
}

fn clear_bores(plumbing: Plumbing, conditions: [Condition]) -> List<F64> {
  List.filled_by(conditions.size, at => conditions[at].clear_bore(plumbing.passages[at]))
}
