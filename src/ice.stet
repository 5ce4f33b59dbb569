// How ice grows in an opening, and how it melts.

import ./flight { Flight }
import ./passage { Opening }

const freezing_point = 273.15
const ice_density = 917.0         // In kg/m³.
const air_heat_capacity = 1005.0  // In J/(kg K).

// In m/s for each kelvin above freezing. It's what a heat flow of about 1,500 W/(m² K) melts.
const melting_rate = 5e-6

// Returns the share of the opening's bore that's closed by ice after a short time.
pub fn advance(
  share: F64,
  opening: Opening,
  is_heater_on: Bool,
  flight: Flight,
  seconds: F64,
) -> F64 {
  claim if share >= 1.0 and not is_thawing(opening, is_heater_on, flight) { result >= 1.0 }

  radius = opening.bore / 2.0
  if is_thawing(opening, is_heater_on, flight) {
    melted = melting_rate * (temperature(opening, is_heater_on, flight) - freezing_point) * seconds
    return max(share - melted / radius, 0.0)
  }

  if share >= 1.0 { return share }
  grown = opening.exposure * flight.liquid_water * flight.true_airspeed * seconds / ice_density
  min(share + grown / radius, 1.0)
}

pub fn is_thawing(opening: Opening, is_heater_on: Bool, flight: Flight) -> Bool {
  temperature(opening, is_heater_on, flight) > freezing_point
}

fn temperature(opening: Opening, is_heater_on: Bool, flight: Flight) -> F64 {
  ram_warming = flight.true_airspeed * flight.true_airspeed / (2.0 * air_heat_capacity)
  heater_warming = if is_heater_on { opening.heating } else { 0.0 }
  flight.air_temperature + ram_warming + heater_warming
}
