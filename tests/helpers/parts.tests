// Passages and layouts that many tests use.

import /src/passage { LeakSite, Opening, Passage, Tube }
import /src/plumbing { Chamber, LineLayout }

pub fn tube(from: Int, to: Int, bore: F64 = 0.004, length: F64 = 2.0) -> Passage {
  :tube(Tube { from, to, bore, length })
}

pub fn static_port(chamber: Int) -> Passage {
  :opening(Opening { chamber, faces: :outside, bore: 0.002, length: 0.003 })
}

pub fn pitot_mouth(chamber: Int) -> Passage {
  :opening(Opening {
    chamber,
    faces: :oncoming,
    bore: 0.005,
    length: 0.02,
    exposure: 1.0,
    heating: 50.0,
  })
}

pub fn drain(chamber: Int) -> Passage {
  :opening(Opening { chamber, faces: :outside, bore: 0.0007, length: 0.001 })
}

pub fn cabin_fitting(chamber: Int) -> Passage {
  :leak_site(LeakSite { chamber, faces: :cabin, bore: 0.001 })
}

// Each chamber holds 100 ml.
pub fn line_of(chamber_count: Int, passages: [Passage]) -> LineLayout {
  LineLayout { chambers: List.filled(chamber_count, Chamber { volume: 1e-4 }), passages }
}
