// Flights and parts that several files of tests use.

import random
import ./flight { Flight }
import ./passage { LeakSite, Opening, Passage, Tube }
import ./plumbing { Chamber, LineLayout }

// Mild, dry air, with the cabin at about 2,000 m.
pub fn cruise(altitude: F64, true_airspeed: F64 = 100.0) -> Flight {
  Flight {
    altitude,
    true_airspeed,
    air_temperature: 280.0,
    line_temperature: 290.0,
    cabin_pressure: 80_000.0,
  }
}

pub fn freezing_cloud(altitude: F64) -> Flight {
  Flight { ..cruise(altitude), air_temperature: 258.15, liquid_water: 0.0005 }
}

pub fn tube(from: Int, to: Int, bore: F64 = 0.004, length: F64 = 2.0) -> Passage {
  :tube(Tube { from, to, bore, length })
}

pub fn static_port(chamber: Int) -> Passage {
  :opening(Opening { chamber, faces: :outside, bore: 0.002, length: 0.003 })
}

pub fn pitot_mouth(chamber: Int) -> Passage {
  :opening(Opening {
    chamber,
    faces: :oncoming,
    bore: 0.005,
    length: 0.02,
    exposure: 1.0,
    heating: 50.0,
  })
}

pub fn drain(chamber: Int) -> Passage {
  :opening(Opening { chamber, faces: :outside, bore: 0.0007, length: 0.001 })
}

pub fn cabin_fitting(chamber: Int) -> Passage {
  :leak_site(LeakSite { chamber, faces: :cabin, bore: 0.001 })
}

// Each chamber holds 100 ml.
pub fn line_of(chamber_count: Int, passages: [Passage]) -> LineLayout {
  LineLayout { chambers: List.filled(chamber_count, Chamber { volume: 1e-4 }), passages }
}

// Each power of ten in the range is as likely as any other.
pub fn any_scale(edit rng: random.Rng, low: F64, high: F64) -> F64 {
  low * (high / low).pow(rng.float())
}
