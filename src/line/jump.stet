// What a jump does to a line.

part of line

// Gives each chamber the air that it would end up with in this flight, if its faults stayed as they
// are, and brings the climb meters to rest.
pub fn Line.settle(edit self, flight: Flight) {
  claim @has_conditions_of(old self)

  // **Trapped air.** Any set of chambers whose ways out are all shut keeps exactly the air it had.
  claim every part: List<Int> {
    if (old self).is_sealed(part) { air_in(part, @air) == air_in(part, old @air) }
  }

  @temperature = flight.line_temperature
  regions = find_regions(@plumbing.passages, @conditions, @air.size)
  pressures =
    solver.settled_pressures(@plumbing, @settling_conditions(regions), flight.surroundings())
  for region in regions {
    prove every part: List<Int> {
      if (old self).is_sealed(part) { @is_sealed(part) and is_on_one_side(region, part) }
    } by {
      sealing_splits_no_region(self, region, part)
    }

    if @has_way_out(region) { @fill(region, pressures) } else { @even_out(region) }
  }

  settled = @plumbing.pressures(@air, @temperature)
  for _, edit meter in @climb_meters { meter.rest(settled[meter.chamber]) }
}

// The edge of a sealed part is a wall, so it can't run through a region.
proof fn sealing_splits_no_region(line: Line, region: [Int], part: [Int]) {
  require is_joined(line.plumbing.passages, line.conditions, line.air.size, region)

  claim if line.is_sealed(part) { is_on_one_side(region, part) }

  sides = range_list(0, line.air.size).map(chamber => part.has(chamber))
  prove if line.is_sealed(part) { is_wall(line.plumbing.passages, line.conditions, sides) }
}

// A leak this slight is nothing beside any tube or opening, but a float still holds its flow.
const slight_leak = 1e-70

// Returns conditions that settle on the same pressures as the real ones. If all of a region's leaks
// are slighter than `slight_leak`, only their proportions matter, so they're widened together.
fn Line.settling_conditions(self, regions: [List<Int>]) -> List<Condition> {
  var conditions = copy @conditions
  for region in regions {
    var leaking = List<Int>()
    for at, passage in @plumbing.passages {
      if @conditions[at].leak > 0.0 and region.has(passage.start()) { leaking.push(at) }
    }

    worst = leaking.map(at => @conditions[at].leak).max() else continue
    if worst >= slight_leak { continue }
    for at in leaking {
      conditions[at].leak = conditions[at].leak / worst * slight_leak
    }
  }

  conditions
}

fn Line.has_way_out(self, region: [Int]) -> Bool {
  claim every part: List<Int> {
    if @is_sealed(part) and every chamber in region { part.has(chamber) } { not result }
  }

  for at, passage in @plumbing.passages {
    if passage is :tube(_) { continue }
    if @conditions[at].is_open(passage) and region.has(passage.start()) { return true }
  }

  false
}

fn Line.fill(edit self, region: [Int], pressures: [F64]) {
  claim every part: List<Int> {
    if every chamber in region { not part.has(chamber) } {
      air_in(part, @air) == air_in(part, old @air)
    }
  }

  for chamber in region {
    @air[chamber] = yoctograms(pressures[chamber] * @capacity(chamber))
  }
}

// Shares a sealed region's air among its chambers, so that they have one pressure. Each trades with
// the largest, where what's left over from rounding matters least.
fn Line.even_out(edit self, region: [Int]) {
  claim every part: List<Int> {
    if is_on_one_side(region, part) { air_in(part, @air) == air_in(part, old @air) }
  }

  largest = region.max_by(chamber => @capacity(chamber)) else panic("a region has a chamber")
  kg = kilograms(region.sum(chamber => @air[chamber]))
  pressure = kg / region.sum(chamber => @capacity(chamber))
  for chamber in region {
    gain = yoctograms(pressure * @capacity(chamber)) - @air[chamber]
    add_air(edit @air, chamber, gain)
    add_air(edit @air, largest, -gain)
  }
}

fn Line.capacity(self, chamber: Int) -> F64 { @plumbing.capacity(chamber, @temperature) }
