// Draws layouts, faults and flights from the ends of their ranges.

import random
import /pitot { System }
import /src/fault { Fault, FaultKind, can_have }
import /src/flight { Air, Flight }
import /src/passage { LeakSite, Opening, Passage }
import /src/plumbing { Chamber, LineLayout }
import /src/sensor { AirspeedSensor, ClimbSensor, Sensor, Tap }
import ./parts { tube }

pub const chamber_count = 4

pub fn pick<T: Copy>(edit rng: random.Rng, choices: [T]) -> T { choices[rng.below(choices.size)] }

pub fn extreme_flight(edit rng: random.Rng) -> Flight {
  Flight {
    altitude: pick(edit rng, [-2000.0, 5000.0, 32_000.0]),
    true_airspeed: pick(edit rng, [0.0, 100.0, 1000.0]),
    air_temperature: pick(edit rng, [150.0, 260.0, 500.0]),
    line_temperature: pick(edit rng, [150.0, 290.0, 500.0]),
    cabin_pressure: pick(edit rng, [500.0, 80_000.0, 200_000.0]),
    liquid_water: pick(edit rng, [0.0, 0.02]),
  }
}

// Returns a passage among the `chamber_count` chambers that begin at `first`.
fn extreme_passage(edit rng: random.Rng, first: Int = 0) -> Passage {
  offset = rng.below(chamber_count)
  chamber = first + offset
  other = first + (offset + 1 + rng.below(chamber_count - 1)) % chamber_count
  faces = pick(edit rng, Air.all)
  bore = pick(edit rng, [1e-6, 0.001, 0.025])
  length = pick(edit rng, [0.0, 1.0, 1000.0])
  heating = pick(edit rng, [0.0, 1000.0])
  match rng.below(4) {
    0 => :opening(Opening { chamber, faces, bore, length, exposure: 1.0, heating })
    1 => :leak_site(LeakSite { chamber, faces, bore })
    else => tube(chamber, other, bore, length)
  }
}

pub fn extreme_layout(edit rng: random.Rng, first: Int = 0) -> LineLayout {
  LineLayout {
    chambers: List.filled_by(chamber_count, _ => Chamber {
      volume: pick(edit rng, [1e-7, 1e-4, 1.0]),
    }),
    passages: List.filled_by(8, _ => extreme_passage(edit rng, first)),
  }
}

pub fn possible_faults(passages: [Passage]) -> List<Fault> {
  var faults = List<Fault>()
  for at, passage in passages {
    for kind in FaultKind.all {
      if can_have(passage, kind) { faults.push(Fault { kind, line: 0, passage: at }) }
    }
  }

  faults
}

pub fn set_extreme_fault(edit rng: random.Rng, edit system: System, passages: [Passage]) {
  fault = pick(edit rng, possible_faults(passages))
  severity = pick(edit rng, [0.0, 1e-300, 0.5, 1.0 - F64.epsilon(), 1.0])
  system.set_fault(fault, severity)
}

// An airspeed sensor, an altimeter, and a climb sensor with the least lag.
pub fn quick_sensors_at(chamber: Int) -> List<Sensor> {
  tap = Tap { line: 0, chamber }
  [
    :airspeed(AirspeedSensor { pitot_tap: Tap { ..tap, chamber: chamber + 1 }, static_tap: tap }),
    :altitude(tap),
    :climb_rate(ClimbSensor { tap, lag: 1e-6 }),
  ]
}
