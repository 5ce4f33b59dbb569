// Points of a flight that many tests use.

import /src/flight { Flight }

// Mild, dry air, with the cabin at about 2,000 m.
pub fn cruise(altitude: F64, true_airspeed: F64 = 100.0) -> Flight {
  Flight {
    altitude,
    true_airspeed,
    air_temperature: 280.0,
    line_temperature: 290.0,
    cabin_pressure: 80_000.0,
  }
}

pub fn freezing_cloud(altitude: F64) -> Flight {
  Flight { ..cruise(altitude), air_temperature: 258.15, liquid_water: 0.0005 }
}

// Two points of a flight in cold, dry air. Many tests start at the first.
pub const level = Flight { ..cruise(5000.0), air_temperature: 260.0, cabin_pressure: 90_000.0 }

pub const high_cruise = Flight {
  altitude: 10_000.0,
  true_airspeed: 220.0,
  air_temperature: 223.0,
  line_temperature: 280.0,
  cabin_pressure: 75_000.0,
}
