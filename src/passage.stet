// The ways that air gets into, along and out of a line, and how fast it flows through them.

import math { pi }
import ./atmosphere { gas_constant }
import ./flight { Air }
import ./refusal { Refusal, check_index, check_range }

// Joins two chambers of a line, each of which gets half of its volume. Here and in the other
// passages, a bore is a diameter from 0.000001 to 0.025 m, and a length is from 0 to 1,000 m.
pub data Tube { from: Int, to: Int, bore: F64, length: F64 }

// A hole that's there by design, such as a pitot tube's mouth, its drain or a static port.
pub data Opening {
  chamber: Int,
  faces: Air,
  bore: F64,
  length: F64,

  // The share of a cloud's water that strikes it, from 0 (it never ices) to 1.
  exposure: F64 = 0.0,

  // How much its heater warms it, from 0 (it has none) to 1,000 K.
  heating: F64 = 0.0,
}

// A place that can leak, such as a fitting. It's shut until it gets a leak fault, and is then a
// hole in a thin wall, as wide as `bore` at its worst.
pub data LeakSite { chamber: Int, faces: Air, bore: F64 }

pub type Passage = tube(Tube) | opening(Opening) | leak_site(LeakSite)

// A passage leads from a chamber to one of these.
pub type End = chamber(Int) | air(Air)

pub fn Passage.start(self) -> Int {
  match self {
    :tube(tube) => tube.from
    :opening(opening) => opening.chamber
    :leak_site(site) => site.chamber
  }
}

pub fn Passage.end(self) -> End {
  match self {
    :tube(tube) => :chamber(tube.to)
    :opening(opening) => :air(opening.faces)
    :leak_site(site) => :air(site.faces)
  }
}

pub fn Passage.bore(self) -> F64 {
  match self {
    :tube(tube) => tube.bore
    :opening(opening) => opening.bore
    :leak_site(site) => site.bore
  }
}

pub fn Passage.length(self) -> F64 {
  match self {
    :tube(tube) => tube.length
    :opening(opening) => opening.length
    :leak_site(_) => 0.0
  }
}

pub spec fn is_valid_passage(passage: Passage, chamber_count: Int) -> Bool {
  match passage {
    :tube(tube) => 0 <= tube.from < chamber_count
      and 0 <= tube.to < chamber_count
      and tube.from != tube.to
      and 1e-6 <= tube.bore <= 0.025
      and 0.0 <= tube.length <= 1000.0
    :opening(opening) => 0 <= opening.chamber < chamber_count
      and 1e-6 <= opening.bore <= 0.025
      and 0.0 <= opening.length <= 1000.0
      and 0.0 <= opening.exposure <= 1.0
      and 0.0 <= opening.heating <= 1000.0
    :leak_site(site) => 0 <= site.chamber < chamber_count and 1e-6 <= site.bore <= 0.025
  }
}

pub fn Passage.check(self, chamber_count: Int) {
  claim succeeds == is_valid_passage(self, chamber_count)

  check_index("chamber", @start(), chamber_count)
  check_range("bore", @bore(), 1e-6, 0.025)
  check_range("length", @length(), 0.0, 1000.0)

  match self {
    :tube(tube) => {
      check_index("chamber", tube.to, chamber_count)
      if tube.from == tube.to {
        fail Refusal { reason: :wrong_part, message: "a tube can't join a chamber to itself" }
      }
    }
    :opening(opening) => {
      check_range("exposure", opening.exposure, 0.0, 1.0)
      check_range("heating", opening.heating, 0.0, 1000.0)
    }
    :leak_site(_) => {}
  }
}

pub fn Tube.volume(self) -> F64 {
  claim if 0.0 <= @bore <= 0.025 and 0.0 <= @length <= 1000.0 { 0.0 <= result <= 1.0 }

  area(@bore) * @length
}

// Entering and leaving a passage cost half a dynamic pressure and a whole one.
const end_losses = 1.5

// Even a hole in a thin wall has the friction of a tube this many bores long (Sampson's flow).
const end_length_in_bores = 3.0 * pi / 16.0
const end_friction = 64.0 * end_length_in_bores

// Returns the flow for each pascal between two pressures, in kg/(s Pa).
//
// In laminar flow, the drop in pressure is `friction * speed + inertia * speed²`. Friction
// (Poiseuille's law) rules in a long tube, where it causes lag. Inertia rules in a hole, whose flow
// goes by the square root of the drop. A flow that's too fast to be laminar meets more friction.
pub fn conductance(bore: F64, length: F64, near: F64, far: F64, temperature: F64) -> F64 {
  if bore == 0.0 { return 0.0 }

  density = (near + far) / (2.0 * gas_constant * temperature)
  friction = 32.0 * viscosity(temperature) * (length / bore + end_length_in_bores) / bore
  inertia = end_losses * density / 2.0
  drop = (near - far).abs()
  speed_per_pascal = 2.0 / (friction + (friction * friction + 4.0 * inertia * drop).sqrt())
  laminar = density * area(bore) * speed_per_pascal

  laminar_reynolds = density * speed_per_pascal * drop * bore / viscosity(temperature)
  if laminar_reynolds <= max_laminar_reynolds or length == 0.0 { return laminar }
  laminar * slowed_reynolds(laminar_reynolds, length / bore) / laminar_reynolds
}

// Returns the conductance that a passage has while it carries a flow, in kg/s. It's followed by the
// flow's exponent, which is the power of the drop that the flow goes by: 1 in a long, fine tube,
// and a half in a hole.
pub fn conductance_carrying(
  flow: F64,
  bore: F64,
  length: F64,
  mean_pressure: F64,
  temperature: F64,
) -> (F64, F64) {
  if bore == 0.0 { return (0.0, 1.0) }

  reynolds = 4.0 * flow.abs() / (pi * viscosity(temperature)) / bore
  (resistance, growth) = resistance_at(reynolds, length / bore)
  density = mean_pressure / (gas_constant * temperature)
  (2.0 * density * area(bore) * bore / (viscosity(temperature) * resistance), resistance / growth)
}

const max_laminar_reynolds = 2000.0
const min_turbulent_reynolds = 4000.0

// Returns the drop in pressure for each unit of Re, and the drop's slope against Re. A drop is
// counted here as its dynamic pressures times Re², a product that doesn't depend on the speed.
fn resistance_at(reynolds: F64, length_in_bores: F64) -> (F64, F64) {
  if reynolds <= max_laminar_reynolds {
    friction = end_friction + 64.0 * length_in_bores
    return (end_losses * reynolds + friction, 2.0 * end_losses * reynolds + friction)
  }

  (factor, slope) = friction_factor(reynolds)
  losses = end_losses + factor * length_in_bores
  growth = reynolds * (2.0 * losses + slope * length_in_bores * reynolds) + end_friction
  (losses * reynolds + end_friction, growth)
}

// Returns the Reynolds number of a fast flow, given the one that it would have if it stayed
// laminar. This is Newton's method, with drops counted as in `resistance_at`.
fn slowed_reynolds(laminar_reynolds: F64, length_in_bores: F64) -> F64 {
  drop = laminar_reynolds * (end_losses * laminar_reynolds + end_friction + 64.0 * length_in_bores)

  var reynolds = laminar_reynolds
  for _ in 0..50 {
    (resistance, growth) = resistance_at(reynolds, length_in_bores)
    correction = (reynolds * resistance - drop) / growth
    reynolds -= correction

    // Each pass squares the error, so after a correction this small only rounding is left.
    if correction.abs() < 1e-8 * reynolds { return reynolds }
  }

  panic("a fast flow is found in about ten passes at most")
}

// Returns Darcy's friction factor from Re 2,000 up, and its slope against Re.
fn friction_factor(reynolds: F64) -> (F64, F64) {
  if reynolds >= min_turbulent_reynolds {
    factor = turbulent_factor(reynolds)
    return (factor, -0.25 * factor / reynolds)
  }

  (last_laminar_factor + transition_slope * (reynolds - max_laminar_reynolds), transition_slope)
}

// A straight line joins the two laws, since a flow would never settle on a jump between them.
const last_laminar_factor = 64.0 / max_laminar_reynolds

const transition_slope = (turbulent_factor(min_turbulent_reynolds) - last_laminar_factor)
  / (min_turbulent_reynolds - max_laminar_reynolds)

// Blasius's law, for smooth walls.
fn turbulent_factor(reynolds: F64) -> F64 { 0.3164 / reynolds.sqrt().sqrt() }

fn area(bore: F64) -> F64 { pi * bore * bore / 4.0 }

// Sutherland's law, in Pa s.
fn viscosity(temperature: F64) -> F64 {
  1.458e-6 * temperature * temperature.sqrt() / (temperature + 110.4)
}
