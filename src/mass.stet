// Counts each chamber's air in whole yoctograms. Flows are worked out in floats but moved as whole
// numbers, so rounding can't make or lose any air.

import ./fault { Condition }
import ./passage { Passage }
import ./sealing { air_in, is_sealed, leads_out }

// A yoctogram is less than a molecule, so that no flow that matters is rounded away.
const yoctograms_per_kg = 1e27

pub fn kilograms(amount: i128) -> F64 { F64(amount) / yoctograms_per_kg }

// A float only converts to an Int, so this takes the last 18 digits separately.
pub fn yoctograms(kg: F64) -> i128 {
  split = 1_000_000_000_000_000_000
  high = kg * (yoctograms_per_kg / F64(split))
  i128(nearest(high.trunc())) * split + nearest((high - high.trunc()) * F64(split))
}

fn nearest(x: F64) -> Int {
  x.round().to_int() else panic("checked inputs give finite flows")
}

// Moves air from each open passage's start to its end. `kg` has an amount for each passage.
pub fn move_air(edit air: [i128], passages: [Passage], conditions: [Condition], kg: [F64]) {
  claim every part: List<Int> {
    if is_sealed(passages, conditions, part) { air_in(part, air) == air_in(part, old air) }
  }

  for at, passage in passages {
    if conditions[at].is_open(passage) { transfer(edit air, passage, yoctograms(kg[at])) }
  }
}

fn transfer(edit air: [i128], passage: Passage, amount: i128) {
  claim every part: List<Int> {
    leads_out(passage, part) or air_in(part, air) == air_in(part, old air)
  }

  add_air(edit air, passage.start(), -amount)
  if passage.end() is :chamber(end) { add_air(edit air, end, amount) }
}

pub fn add_air(edit air: [i128], chamber: Int, amount: i128) {
  claim every part: List<Int> {
    air_in(part, air) == air_in(part, old air) + if part.has(chamber) { amount } else { 0 }
  }

  air[chamber] += amount
}
