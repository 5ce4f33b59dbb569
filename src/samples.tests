// Flights and parts that several files of tests use.

import ./flight { Flight }

// Mild, dry air, with the cabin at about 2,000 m.
pub fn cruise(altitude: F64, true_airspeed: F64 = 100.0) -> Flight {
  Flight {
    altitude,
    true_airspeed,
    air_temperature: 280.0,
    line_temperature: 290.0,
    cabin_pressure: 80_000.0,
  }
}
