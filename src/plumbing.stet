// The fixed shape of one line, which is made from a layout that has been checked.

import ./atmosphere { gas_constant }
import ./fault { Condition }
import ./mass { kilograms }
import ./network { Network }
import ./passage { Passage, is_valid_passage }
import ./refusal { check_range }

// A space that has one pressure, such as a probe's body, a tee or a sensor's cavity. Its volume is
// from 0 to 1 m³. With its halves of the tubes that join it, it has to hold at least 1e-7 (0.1 ml).
pub data Chamber { volume: F64 }

// A pitot line or a static line. Its tubes may branch and form rings. Chambers and passages are
// named by their positions in these lists, from 0.
pub data LineLayout { chambers: List<Chamber>, passages: List<Passage> }

// In a smaller chamber, rounding in the flows through it would show in its pressure.
const min_volume = 1e-7

// A larger one was almost surely given in liters or milliliters.
const max_volume = 1.0

pub type Plumbing {
  pub readonly passages: List<Passage>,
  volumes: List<F64>,
  pub readonly max_conductances: List<F64>,  // One for each passage.
  pub readonly network: Network,             // A node for each chamber, and an edge for each tube.
}

pub spec fn is_valid_layout(layout: LineLayout) -> Bool {
  (every chamber in layout.chambers { 0.0 <= chamber.volume <= 1.0 })
    and every passage in layout.passages { is_valid_passage(passage, layout.chambers.size) }
}

pub spec fn has_no_tiny_chamber(layout: LineLayout) -> Bool {
  every chamber in layout.chambers { chamber.volume >= 1e-7 }
}

pub fn Plumbing.new(layout: LineLayout) -> Plumbing {
  claim if succeeds { is_valid_layout(layout) }
  claim if is_valid_layout(layout) and has_no_tiny_chamber(layout) { succeeds }

  var volumes = layout.chambers.map(chamber => chamber.volume), edges = List<(Int, Int)>()
  for at, passage in layout.passages {
    invariant every number, chamber in layout.chambers {
      if chamber.volume >= min_volume { volumes[number] >= min_volume }
    }

    passage.check(volumes.size) catch refusal { fail refusal.about("passage {at}") }
    :tube(tube) = passage else continue
    volumes[tube.from] += tube.volume() / 2.0
    volumes[tube.to] += tube.volume() / 2.0
    edges.push((tube.from, tube.to))
  }

  for at, chamber in layout.chambers {
    check_range("chamber {at}: volume", chamber.volume, 0.0, max_volume)
    check_range("chamber {at}: volume with tubes", volumes[at], min_volume, F64.infinity())
  }

  Plumbing {
    passages: layout.passages,
    max_conductances: max_conductances(layout.passages, volumes),
    volumes,
    network: Network.new(layout.chambers.size, edges),
  }
}

// In kg/(s Pa) for each m³. At this rate a chamber evens out in about a picosecond.
const max_conductance_per_volume = 1e7

// A flow is a conductance times a rounded difference of pressures. With a hundred wide holes in a
// tiny chamber, that rounding alone could take out more air than the chamber has. Both the rounding
// in each flow and the number of flows grow with the chamber's passages, so the limit goes by the
// square of their count. It's far above the conductances of a line that could be built.
fn max_conductances(passages: [Passage], volumes: [F64]) -> List<F64> {
  var counts = List.filled(volumes.size, 0)
  for passage in passages {
    counts[passage.start()] += 1
    if passage is :tube(tube) { counts[tube.to] += 1 }
  }

  limits = List.filled_by(volumes.size, chamber => {
    max_conductance_per_volume * volumes[chamber] / F64(counts[chamber]).powi(2)
  })

  passages.map(passage => {
    if passage is :tube(tube) {
      min(limits[tube.from], limits[tube.to])
    } else {
      limits[passage.start()]
    }
  })
}

pub fn Plumbing.chamber_count(self) -> Int { @volumes.size }

// Returns the air that a chamber holds for each pascal, in kg.
pub fn Plumbing.capacity(self, chamber: Int, temperature: F64) -> F64 {
  @volumes[chamber] / (gas_constant * temperature)
}

// `air` has each chamber's, in yoctograms.
pub fn Plumbing.pressure(self, chamber: Int, air: [i128], temperature: F64) -> F64 {
  kilograms(air[chamber]) / @capacity(chamber, temperature)
}

pub fn Plumbing.pressures(self, air: [i128], temperature: F64) -> List<F64> {
  List.filled_by(air.size, chamber => @pressure(chamber, air, temperature))
}

pub fn Plumbing.clear_bores(self, conditions: [Condition]) -> List<F64> {
  List.filled_by(conditions.size, at => conditions[at].clear_bore(@passages[at]))
}
