// Chambers with hundreds of wide passages, in the densest air.

import /pitot { System }
import /src/fault { Fault }
import /src/flight { Flight }
import /src/passage { LeakSite, Opening, Passage }
import /src/plumbing { Chamber, LineLayout }
import /src/sensor { Tap }
import ./helpers/extreme_draws { quick_sensors_at }
import ./helpers/flights { cruise }
import ./helpers/parts { line_of, tube }

fn wide_mouth(chamber: Int) -> Passage {
  :opening(Opening { chamber, faces: :oncoming, bore: 0.025, length: 0.0 })
}

// This gives the densest air that a line can hold.
const mach_4 = Flight { ..cruise(-2000.0, 1000.0), air_temperature: 150.0, line_temperature: 150.0 }

test "a thousand wide leaks can burst at once at Mach 4" {
  sites = List.filled(1000, Passage.leak_site(LeakSite { chamber: 0, faces: :cabin, bore: 0.025 }))
  var system = System.new([line_of(1, sites + [wide_mouth(0)])], [], mach_4)
  for passage in 0..sites.size {
    system.set_fault(Fault { kind: :leak, line: 0, passage }, 1.0)
  }

  system.step(mach_4, 0.1)
  expect system.pressure(Tap { line: 0, chamber: 0 }).is_near(mach_4.cabin_pressure, 100.0)
}

// With no limit on conductances, rounding in the flows would leave these with less than no air.
test "tiny chambers with hundreds of wide passages survive a sudden loss of pressure" {
  (count, passages) = each(
    (2, List.filled(300, tube(0, 1, 0.025, 0.0))),
    (
      301,
      List.filled_by(300, at => tube(0, at + 1, 0.025, 0.0))
        + List.filled_by(300, at => wide_mouth(at + 1)),
    ),
  )
  layout = LineLayout {
    chambers: List.filled(count, Chamber { volume: 1e-7 }),
    passages: passages + [wide_mouth(0)],
  }

  // Each speed rounds in its own way.
  for speed in 980..=1000 {
    var system =
      System.new([layout], quick_sensors_at(0), Flight { ..mach_4, true_airspeed: F64(speed) })
    for _ in 0..3 {
      system.step(Flight { ..cruise(32_000.0, 0.0), line_temperature: 500.0 }, 0.005)
      for sensor in 0..3 { expect system.read(sensor).indicated.is_finite() }

      // The air outside is at 868 Pa.
      for chamber in 0..count { expect system.pressure(Tap { line: 0, chamber }) > 867.0 }
    }
  }
}
