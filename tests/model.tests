// Compares the library with a slow, plain model that takes tiny explicit steps.

import /pitot { System }
import /src/fault { Fault }
import /src/flight { Flight }
import /src/samples { cabin_fitting, cruise, line_of, static_port, tube }
import /src/sensor { Tap }

// The model's places are three chambers in a ring, and then these.
const outside = 3
const cabin = 4

type Pipe { from: Int, to: Int, bore: F64, length: F64 }

const ring = [
  Pipe { from: 0, to: 1, bore: 0.0012, length: 1.0 },
  Pipe { from: 2, to: 1, bore: 0.0015, length: 2.0 },
  Pipe { from: 0, to: 2, bore: 0.001, length: 3.0 },
]

const half_blocked_port = Pipe { from: 0, to: outside, bore: 0.001, length: 0.003 }
const half_open_leak = Pipe { from: 2, to: cabin, bore: 0.0005, length: 0.0 }

// These are for air at 290 K.
const viscosity = 1.7983e-5
const pressure_per_density = 287.053 * 290.0

fn Pipe.area(self) -> F64 { 0.785398 * @bore * @bore }

// Returns kg/s, from the root of `drop = a * speed² + b * speed`.
fn Pipe.flow(self, pressures: [F64]) -> F64 {
  drop = pressures[@from] - pressures[@to]
  density = (pressures[@from] + pressures[@to]) / 2.0 / pressure_per_density
  a = 0.75 * density
  b = 32.0 * viscosity * (@length + 0.589 * @bore) / (@bore * @bore)
  speed = ((b * b + 4.0 * a * drop.abs()).sqrt() - b) / (2.0 * a)
  drop.sign() * density * @area() * speed
}

fn run_model(edit pressures: [F64], milliseconds: Int) {
  var volumes = [1e-4, 1e-4, 1e-4, F64.infinity(), F64.infinity()]
  for pipe in ring {
    for end in [pipe.from, pipe.to] { volumes[end] += pipe.area() * pipe.length / 2.0 }
  }

  for _ in 0..milliseconds * 50 {
    for pipe in [ring[0], ring[1], ring[2], half_blocked_port, half_open_leak] {
      kg = pipe.flow(pressures) * 2e-5
      pressures[pipe.from] -= kg / volumes[pipe.from] * pressure_per_density
      pressures[pipe.to] += kg / volumes[pipe.to] * pressure_per_density
    }
  }
}

test "a leak spreads round a ring as the model says, whatever the length of the steps" {
  steps = each(1, 7, 200)
  flight = Flight { ..cruise(0.0), cabin_pressure: each(60_000.0, 130_000.0) }
  tubes = ring.map(pipe => tube(pipe.from, pipe.to, pipe.bore, pipe.length))
  var system = System.new([line_of(3, tubes + [static_port(0), cabin_fitting(2)])], [], flight)
  system.set_fault(Fault { kind: :blockage, line: 0, passage: 3 }, 0.5)
  system.set_fault(Fault { kind: :leak, line: 0, passage: 4 }, 0.5)

  var pressures = [101_325.0, 101_325.0, 101_325.0, 101_325.0, flight.cabin_pressure]
  for _ in 0..10 {
    run_model(edit pressures, 200)
    for _ in 0..steps { system.step(flight, 0.2 / F64(steps)) }

    tolerance = 0.01 * (pressures[2] - 101_325.0).abs()
    for chamber in 0..3 {
      expect system.pressure(Tap { line: 0, chamber }).is_near(pressures[chamber], tolerance)
    }
  }
}
