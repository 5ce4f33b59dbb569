// Finds which of a line's chambers air can get between.

import ./fault { Condition }
import ./passage { Passage }

// Two chambers are connected if there's no way to put them on different sides of a wall that no
// open tube goes through. That's the same as having a path of open tubes between them.
pub spec fn is_connected(passages: [Passage], conditions: [Condition], a: Int, b: Int) -> Bool {
  every sides: List<Bool> {
    if is_wall(passages, conditions, sides) { sides.get(a) == sides.get(b) }
  }
}

pub spec fn is_wall(passages: [Passage], conditions: [Condition], sides: [Bool]) -> Bool {
  every at, passage in passages { keeps_to_one_side(passage, conditions[at], sides) }
}

spec fn keeps_to_one_side(passage: Passage, condition: Condition, sides: [Bool]) -> Bool {
  :tube(tube) = passage else return true
  not condition.blockage < 1.0 or sides.get(tube.from) == sides.get(tube.to)
}

spec fn has_tubes_within(passages: [Passage], chamber_count: Int) -> Bool {
  every passage in passages { is_within(passage, chamber_count) }
}

spec fn is_within(passage: Passage, chamber_count: Int) -> Bool {
  :tube(tube) = passage else return true
  0 <= tube.from < chamber_count and 0 <= tube.to < chamber_count
}

// Says for each chamber whether air can get to it from `start`.
pub fn connected_chambers(
  passages: [Passage],
  conditions: [Condition],
  chamber_count: Int,
  start: Int,
) -> List<Bool> {
  require conditions.size == passages.size, 0 <= start < chamber_count

  claim result.size == chamber_count
  claim has_tubes_within(passages, chamber_count)
  claim every chamber, is_reached in result {
    is_reached == is_connected(passages, conditions, start, chamber)
  }

  var reached = List.filled(chamber_count, false)
  reached[start] = true
  loop {
    invariant reached.size == chamber_count and reached[start]
    invariant every chamber, is_reached in reached {
      if is_reached { is_connected(passages, conditions, start, chamber) }
    }

    var has_spread = false
    for at, passage in passages {
      // A pass that reaches nothing new has found no open tube out of what's been reached.
      invariant has_spread
        or every done in 0..at { keeps_to_one_side(passages[done], conditions[done], reached) }

      :tube(tube) = passage else continue
      if reached[tube.from] != reached[tube.to] and conditions[at].is_open(passage) {
        reached[tube.from] = true
        reached[tube.to] = true
        has_spread = true
      }
    }

    if not has_spread {
      // The edge of what's been reached is a wall, so nothing beyond it is connected.
      prove is_wall(passages, conditions, reached)
      return reached
    }
  }
}

// Says whether these are chambers of a line, with no wall between any two.
pub spec fn is_joined(
  passages: [Passage],
  conditions: [Condition],
  chamber_count: Int,
  chambers: [Int],
) -> Bool {
  has_tubes_within(passages, chamber_count) and every chamber in chambers {
    0 <= chamber < chamber_count and is_connected(passages, conditions, chambers[0], chamber)
  }
}

// Splits a line into regions. A region is a chamber, and all the others that air can get to from
// it.
pub fn find_regions(
  passages: [Passage],
  conditions: [Condition],
  chamber_count: Int,
) -> List<List<Int>> {
  claim every region in result { is_joined(passages, conditions, chamber_count, region) }

  var regions = List<List<Int>>(), is_placed = List.filled(chamber_count, false)
  for start in 0..chamber_count {
    if is_placed[start] { continue }
    var region = List<Int>()
    for chamber, is_reached in connected_chambers(passages, conditions, chamber_count, start) {
      if not is_reached { continue }
      region.push(chamber)
      is_placed[chamber] = true
    }

    regions.push(region)
  }

  regions
}
