// Draws random sizes, steps, and lines that settle quickly.

import random
import /src/fault { Fault, FaultKind }
import /src/flight { Air, Flight }
import /src/passage { LeakSite, Opening, Passage }
import /src/plumbing { Chamber, LineLayout }
import ./flights { cruise }
import ./parts { tube }

// Each power of ten in the range is as likely as any other.
pub fn any_scale(edit rng: random.Rng, low: F64, high: F64) -> F64 {
  low * (high / low).pow(rng.float())
}

// Long steps, the shortest that there are, and any between are equally likely.
pub fn any_step(edit rng: random.Rng) -> F64 {
  [0.02, 1e-6, any_scale(edit rng, 1e-6, 0.02)][rng.below(3)]
}

// A line 0, with the faults that it's to be given, and a flight in which they stay as they are.
pub data FaultyLine { layout: LineLayout, faults: List<(Fault, F64)>, flight: Flight }

// Draws a line of up to four small chambers, which settles in well under a second. Air rushes or
// creeps through it, between its opening and its leaks.
pub fn any_quick_line(edit rng: random.Rng) -> FaultyLine {
  count = 1 + rng.below(4)
  var passages: List<Passage> = [
    :opening(Opening {
      chamber: 0,
      faces: if rng.below(3) == 0 { :oncoming } else { :outside },
      bore: any_scale(edit rng, 0.003, 0.025),
      length: any_scale(edit rng, 1e-4, 0.03),
    }),
  ]

  for chamber in 1..count {
    for _ in 0..=rng.below(2) {
      (bore, length) = (any_scale(edit rng, 0.003, 0.025), any_scale(edit rng, 1e-5, 0.02))
      passages.push(tube(rng.below(chamber), chamber, bore, length))
    }
  }

  var faults = List.filled_by(passages.size, passage => {
    kind: FaultKind = if passage == 0 and rng.below(2) == 0 { :ice } else { :blockage }
    (Fault { kind, passage }, 0.3 * rng.float())
  })

  for _ in 0..=rng.below(2) {
    faults.push((Fault { kind: :leak, passage: passages.size }, any_scale(edit rng, 0.003, 1.0)))
    faces = Air.all[rng.below(3)]
    passages.push(:leak_site(LeakSite { chamber: rng.below(count), faces, bore: 0.025 }))
  }

  // The air is too cold to melt ice.
  var flight = Flight {
    ..cruise(-1500.0 + 33_000.0 * rng.float(), 50.0 + 250.0 * rng.float()),
    air_temperature: 220.0,
    line_temperature: any_scale(edit rng, 220.0, 330.0),
  }

  // The cabin is well apart from the other airs, so a short climb doesn't turn a leak's flow round.
  around = flight.surroundings()
  flight.cabin_pressure = if rng.below(3) == 0 {
    around.outside * any_scale(edit rng, 0.6, 0.9)
  } else {
    min(around.oncoming * any_scale(edit rng, 1.1, 20.0), 200_000.0)
  }

  chambers = List.filled_by(count, _ => Chamber { volume: any_scale(edit rng, 1e-7, 1e-5) })
  FaultyLine { layout: LineLayout { chambers, passages }, faults, flight }
}
