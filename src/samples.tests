// Flights and parts that several files of tests use.

import random
import ./fault { Fault, FaultKind }
import ./flight { Air, Flight }
import ./passage { LeakSite, Opening, Passage, Tube }
import ./plumbing { Chamber, LineLayout }

// Mild, dry air, with the cabin at about 2,000 m.
pub fn cruise(altitude: F64, true_airspeed: F64 = 100.0) -> Flight {
  Flight {
    altitude,
    true_airspeed,
    air_temperature: 280.0,
    line_temperature: 290.0,
    cabin_pressure: 80_000.0,
  }
}

pub fn freezing_cloud(altitude: F64) -> Flight {
  Flight { ..cruise(altitude), air_temperature: 258.15, liquid_water: 0.0005 }
}

// Two points of a flight in cold, dry air. Many tests start at the first.
pub const level = Flight { ..cruise(5000.0), air_temperature: 260.0, cabin_pressure: 90_000.0 }

pub const high_cruise = Flight {
  altitude: 10_000.0,
  true_airspeed: 220.0,
  air_temperature: 223.0,
  line_temperature: 280.0,
  cabin_pressure: 75_000.0,
}

pub fn tube(from: Int, to: Int, bore: F64 = 0.004, length: F64 = 2.0) -> Passage {
  :tube(Tube { from, to, bore, length })
}

pub fn static_port(chamber: Int) -> Passage {
  :opening(Opening { chamber, faces: :outside, bore: 0.002, length: 0.003 })
}

pub fn pitot_mouth(chamber: Int) -> Passage {
  :opening(Opening {
    chamber,
    faces: :oncoming,
    bore: 0.005,
    length: 0.02,
    exposure: 1.0,
    heating: 50.0,
  })
}

pub fn drain(chamber: Int) -> Passage {
  :opening(Opening { chamber, faces: :outside, bore: 0.0007, length: 0.001 })
}

pub fn cabin_fitting(chamber: Int) -> Passage {
  :leak_site(LeakSite { chamber, faces: :cabin, bore: 0.001 })
}

// Each chamber holds 100 ml.
pub fn line_of(chamber_count: Int, passages: [Passage]) -> LineLayout {
  LineLayout { chambers: List.filled(chamber_count, Chamber { volume: 1e-4 }), passages }
}

// Each power of ten in the range is as likely as any other.
pub fn any_scale(edit rng: random.Rng, low: F64, high: F64) -> F64 {
  low * (high / low).pow(rng.float())
}

// A line 0, with the faults that it's to be given, and a flight in which they stay as they are.
pub data FaultyLine { layout: LineLayout, faults: List<(Fault, F64)>, flight: Flight }

// Draws a line of up to four small chambers, which settles in well under a second. Air rushes or
// creeps through it, between its opening and its leaks.
pub fn any_quick_line(edit rng: random.Rng) -> FaultyLine {
  count = 1 + rng.below(4)
  var passages: List<Passage> = [
    :opening(Opening {
      chamber: 0,
      faces: if rng.below(3) == 0 { :oncoming } else { :outside },
      bore: any_scale(edit rng, 0.003, 0.025),
      length: any_scale(edit rng, 1e-4, 0.03),
    }),
  ]

  for chamber in 1..count {
    for _ in 0..=rng.below(2) {
      (bore, length) = (any_scale(edit rng, 0.003, 0.025), any_scale(edit rng, 1e-5, 0.02))
      passages.push(tube(rng.below(chamber), chamber, bore, length))
    }
  }

  var faults = List.filled_by(passages.size, passage => {
    kind: FaultKind = if passage == 0 and rng.below(2) == 0 { :ice } else { :blockage }
    (Fault { kind, passage }, 0.3 * rng.float())
  })

  for _ in 0..=rng.below(2) {
    faults.push((Fault { kind: :leak, passage: passages.size }, any_scale(edit rng, 0.003, 1.0)))
    faces = Air.all[rng.below(3)]
    passages.push(:leak_site(LeakSite { chamber: rng.below(count), faces, bore: 0.025 }))
  }

  // The air is too cold to melt ice.
  var flight = Flight {
    ..cruise(-1500.0 + 33_000.0 * rng.float(), 50.0 + 250.0 * rng.float()),
    air_temperature: 220.0,
    line_temperature: any_scale(edit rng, 220.0, 330.0),
  }

  // The cabin is well apart from the other airs, so a short climb doesn't turn a leak's flow round.
  around = flight.surroundings()
  flight.cabin_pressure = if rng.below(3) == 0 {
    around.outside * any_scale(edit rng, 0.6, 0.9)
  } else {
    min(around.oncoming * any_scale(edit rng, 1.1, 20.0), 200_000.0)
  }

  chambers = List.filled_by(count, _ => Chamber { volume: any_scale(edit rng, 1e-7, 1e-5) })
  FaultyLine { layout: LineLayout { chambers, passages }, faults, flight }
}

// Long steps, the shortest that there are, and any between are equally likely.
pub fn any_step(edit rng: random.Rng) -> F64 {
  [0.02, 1e-6, any_scale(edit rng, 1e-6, 0.02)][rng.below(3)]
}
