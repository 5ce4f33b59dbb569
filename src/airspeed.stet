// Converts between speed and impact pressure, which is how far a pitot tube's pressure is above
// that of the still air. The numbers in the formulas come from air's heat capacity ratio of 1.4.

import ./atmosphere { gas_constant, sea_level_pressure, sea_level_temperature }

const sea_level_speed_of_sound = speed_of_sound(sea_level_temperature)

// Each pass cuts the error by more than half, so this many leave only rounding.
const supersonic_passes = 48

pub fn impact_pressure(true_airspeed: F64, pressure: F64, temperature: F64) -> F64 {
  pressure * (pitot_ratio(true_airspeed / speed_of_sound(temperature)) - 1.0)
}

// Returns what an airspeed indicator shows, which is the speed that would give this impact pressure
// at sea level. Its needle rests at zero if the pressure is negative.
pub fn calibrated(impact: F64) -> F64 {
  if impact <= 0.0 { return 0.0 }
  sea_level_speed_of_sound * mach_at(impact / sea_level_pressure + 1.0)
}

fn speed_of_sound(temperature: F64) -> F64 { (1.4 * gas_constant * temperature).sqrt() }

// Returns pitot pressure over static pressure. Above Mach 1 a shock stands in front of the tube,
// and Rayleigh's formula applies.
fn pitot_ratio(mach: F64) -> F64 {
  square = mach * mach
  if mach <= 1.0 { return (1.0 + 0.2 * square).pow(3.5) }
  1.2 * square * (7.2 * square / (7.0 * square - 1.0)).pow(2.5)
}

fn mach_at(ratio: F64) -> F64 {
  var mach = (5.0 * (ratio.pow(1.0 / 3.5) - 1.0)).sqrt()
  if mach <= 1.0 { return mach }

  // Rayleigh's formula has no inverse in closed form.
  for _ in 0..supersonic_passes { mach *= (ratio / pitot_ratio(mach)).sqrt() }
  mach
}
