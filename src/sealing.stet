// The terms of the claim that sealed lines keep their air. A "part" is any list of a line's
// chambers.

import ./fault { Condition }
import ./flight { Leg }
import ./ice
import ./passage { Passage }

pub spec fn air_in(part: [Int], air: [i128]) -> Int {
  range_list(0, air.size).sum(chamber => if part.has(chamber) { air[chamber] } else { 0 })
}

pub spec fn leads_out(passage: Passage, part: [Int]) -> Bool {
  match passage {
    :tube(tube) => part.has(tube.from) != part.has(tube.to)
    :opening(opening) => part.has(opening.chamber)
    :leak_site(site) => part.has(site.chamber)
  }
}

// Says whether some chambers are all inside a part, or all outside it.
pub spec fn is_on_one_side(chambers: [Int], part: [Int]) -> Bool {
  every chamber in chambers { part.has(chamber) == part.has(chambers[0]) }
}

pub spec fn is_sealed(passages: [Passage], conditions: [Condition], part: [Int]) -> Bool {
  every at, passage in passages {
    if leads_out(passage, part) { is_shut(passage, conditions[at]) }
  }
}

spec fn is_shut(passage: Passage, condition: Condition) -> Bool {
  match passage {
    :tube(_) => condition.blockage >= 1.0
    :leak_site(_) => condition.leak <= 0.0
    :opening(_) => condition.blockage >= 1.0 or condition.ice >= 1.0
  }
}

// Says whether a passage that begins a leg in this condition is shut for all of it.
pub spec fn stays_shut(passage: Passage, condition: Condition, leg: Leg) -> Bool {
  match passage {
    :tube(_) => condition.blockage >= 1.0
    :leak_site(_) => condition.leak <= 0.0
    :opening(opening) => {
      stays_frozen = every tick in 0..leg.ticks {
        not ice.is_thawing(opening, condition.is_heater_on, leg.flight_after(tick))
      }

      condition.blockage >= 1.0 or (condition.ice >= 1.0 and stays_frozen)
    }
  }
}
