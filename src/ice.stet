// How ice grows in an opening, and how it melts.

import ./flight { Flight }
import ./passage { Opening }

const freezing_point = 273.15
const ice_density = 917.0         // In kg/m³.
const air_heat_capacity = 1005.0  // In J/(kg K).

// In m/s for each kelvin above freezing. It's what a heat flow of about 1,500 W/(m² K) melts.
const melting_rate = 5e-6

// Returns the share of the opening's bore that's closed by ice after a short time.
pub fn advance(
  share: F64,
  opening: Opening,
  is_heater_on: Bool,
  flight: Flight,
  seconds: F64,
) -> F64 {
  thickening = growth_rate(opening, is_heater_on, flight) * seconds

  // Ice stops growing when the bore is shut, and stops melting when it's gone.
  (share + thickening / (opening.bore / 2.0)).clamp(0.0, 1.0)
}

// Returns how fast the ice thickens, in m/s. It's negative when the ice melts.
fn growth_rate(opening: Opening, is_heater_on: Bool, flight: Flight) -> F64 {
  ram_warming = flight.true_airspeed * flight.true_airspeed / (2.0 * air_heat_capacity)
  heater_warming = if is_heater_on { opening.heating } else { 0.0 }
  above_freezing = flight.air_temperature + ram_warming + heater_warming - freezing_point
  if above_freezing >= 0.0 { return -melting_rate * above_freezing }
  opening.exposure * flight.liquid_water * flight.true_airspeed / ice_density
}
