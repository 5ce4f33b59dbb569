// The terms that claims about a line use.

part of line

pub spec fn Line.is_healthy_build_of(self, layout: LineLayout) -> Bool {
  identical(@plumbing.passages, layout.passages)
    and @air.size == layout.chambers.size
    and every condition in @conditions {
      condition == Condition { ice: 0.0, blockage: 0.0, leak: 0.0, is_heater_on: true }
    }
}

// Says whether two lines are the same in everything but one passage's condition.
pub spec fn Line.differs_only_at(self, other: Line, passage: Int) -> Bool {
  @conditions.size == other.conditions.size
    and identical(self, Line { ..other, conditions: @conditions })
    and every at, condition in @conditions {
      at == passage or identical(condition, other.conditions[at])
    }
}

// Says whether two lines have the same parts, ice, blockages, leaks and heater switches, as a jump
// leaves them.
pub spec fn Line.has_conditions_of(self, other: Line) -> Bool {
  identical(@plumbing, other.plumbing) and identical(@conditions, other.conditions)
}

// Says whether two lines have the same parts, blockages, leaks and heater switches, as a step
// leaves them. Their ice may differ, but only in openings.
pub spec fn Line.has_conditions_except_ice_of(self, other: Line) -> Bool {
  identical(@plumbing, other.plumbing) and every at, passage in @plumbing.passages {
    (own, others) = (@conditions[at], other.conditions[at])
    identical(
      own,
      if passage is :opening(_) { Condition { ..others, ice: own.ice } } else { others },
    )
  }
}

// Says whether a fault of this line is active, with an end of its passage connected to the chamber.
pub spec fn Line.reaches(self, fault: Fault, chamber: Int) -> Bool {
  passage = @plumbing.passages.get(fault.passage) else return false
  fault.sensor == 0 and @severity(fault.passage, fault.kind) > 0.0 and match passage {
    :tube(tube) => @connects(chamber, tube.from) or @connects(chamber, tube.to)
    :opening(opening) => @connects(chamber, opening.chamber)
    :leak_site(site) => @connects(chamber, site.chamber)
  }
}

spec fn Line.connects(self, a: Int, b: Int) -> Bool {
  is_connected(@plumbing.passages, @conditions, a, b)
}

pub spec fn Line.is_sealed(self, part: [Int]) -> Bool {
  is_sealed(@plumbing.passages, @conditions, part)
}

pub spec fn Line.stays_sealed(self, part: [Int], leg: Leg) -> Bool {
  every at, passage in @plumbing.passages {
    if leads_out(passage, part) { stays_shut(passage, @conditions[at], leg) }
  }
}

// This is `fly_tick` for claims, which can't call a method that edits. To a proof, its result is
// none if it doesn't return.
pub fn Line.ticked(self, leg: Leg, tick: Int) -> Line? {
  var line = copy self
  line.fly_tick(leg, tick)
  line
}

// Returns this line after the first few ticks of a leg.
pub spec fn Line.flown(self, leg: Leg, ticks: Int) -> Line? {
  if ticks <= 0 { return self }
  if ticks > leg.ticks { return none }
  (try @flown(leg, ticks - 1)).ticked(leg, ticks - 1)
}

// This is `settle` for claims.
pub fn Line.settled(self, flight: Flight) -> Line? {
  var line = copy self
  line.settle(flight)
  line
}
