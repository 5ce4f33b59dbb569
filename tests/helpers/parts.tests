// Passages and layouts that many tests use.

import /src/passage { LeakSite, Opening, Passage, Tube }
import /src/plumbing { Chamber, LineLayout }

pub fn tube(from: Int, to: Int, bore: F64 = 0.004, length: F64 = 2.0) -> Passage {
  :tube(Tube { from, to, bore, length })
}

pub fn long_tube(from: Int, to: Int) -> Passage { tube(from, to, 0.004, 6.0) }

pub fn static_port(chamber: Int) -> Passage {
  :opening(Opening { chamber, faces: :outside, bore: 0.002, length: 0.003 })
}

pub fn pitot_mouth(chamber: Int, heating: F64 = 50.0) -> Passage {
  :opening(Opening { chamber, faces: :oncoming, bore: 0.005, length: 0.02, exposure: 1.0, heating })
}

pub fn drain(chamber: Int) -> Passage {
  :opening(Opening { chamber, faces: :outside, bore: 0.0007, length: 0.001 })
}

pub fn cabin_fitting(chamber: Int, bore: F64 = 0.001) -> Passage {
  :leak_site(LeakSite { chamber, faces: :cabin, bore })
}

// At its worst, it's wider than a static port.
pub fn wide_fitting(chamber: Int) -> Passage { cabin_fitting(chamber, bore: 0.003) }

// Each chamber holds 100 ml.
pub fn line_of(chamber_count: Int, passages: [Passage]) -> LineLayout {
  LineLayout { chambers: List.filled(chamber_count, Chamber { volume: 1e-4 }), passages }
}

// As in the trial's aircraft, chamber 0 is an inlet of 5 ml, and chamber 1 holds 100 ml. A
// `long_tube` usually joins them.
pub fn line_with_inlet(passages: [Passage]) -> LineLayout {
  LineLayout { chambers: [Chamber { volume: 5e-6 }, Chamber { volume: 1e-4 }], passages }
}
