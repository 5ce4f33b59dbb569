// The caller's flight path, and the pressures that it puts on the lines.

import ./airspeed
import ./atmosphere
import ./refusal { check_range }

// The aircraft and the air around it at one moment.
pub data Flight {
  altitude: F64,            // Pressure altitude, from -2,000 to 32,000 m.
  true_airspeed: F64,       // From 0 to 1,000 m/s.
  air_temperature: F64,     // Of the still air outside, from 150 to 500 K.
  line_temperature: F64,    // Of the air in the lines, from 150 to 500 K.
  cabin_pressure: F64,      // From 500 to 200,000 Pa.
  liquid_water: F64 = 0.0,  // In the cloud outside, from 0 to 0.02 kg/m³. Icing is often 0.0005.
}

pub fn Flight.check(self) {
  check_range("altitude", @altitude, -2000.0, 32_000.0)
  check_range("true_airspeed", @true_airspeed, 0.0, 1000.0)
  check_range("air_temperature", @air_temperature, 150.0, 500.0)
  check_range("line_temperature", @line_temperature, 150.0, 500.0)
  check_range("cabin_pressure", @cabin_pressure, 500.0, 200_000.0)
  check_range("liquid_water", @liquid_water, 0.0, 0.02)
}

pub fn Flight.calibrated_airspeed(self) -> F64 {
  around = @surroundings()
  airspeed.calibrated(around.oncoming - around.outside)
}

// The air that a hole in a line can lead to.
pub type Air =
  | oncoming  // Outside air that's brought to a stop, as at the mouth of a pitot tube.
  | outside   // Undisturbed outside air, as at a static port or a drain.
  | cabin

// The pressure of each Air, and the temperature in the lines.
pub data Surroundings { oncoming: F64, outside: F64, cabin: F64, line_temperature: F64 }

pub fn Flight.surroundings(self) -> Surroundings {
  outside = atmosphere.pressure_at(@altitude)
  Surroundings {
    oncoming: outside + airspeed.impact_pressure(@true_airspeed, outside, @air_temperature),
    outside,
    cabin: @cabin_pressure,
    line_temperature: @line_temperature,
  }
}

pub fn Surroundings.pressure_of(self, air: Air) -> F64 {
  match air {
    :oncoming => @oncoming
    :outside => @outside
    :cabin => @cabin
  }
}

// One step of the caller's, over which everything changes at a steady rate. It's cut into equal
// ticks, so that a long step is as accurate as many short ones.
pub data Leg { from: Flight, to: Flight, seconds: F64, ticks: Int }

const longest_tick_seconds = 0.005

pub fn Leg.new(from: Flight, to: Flight, seconds: F64) -> Leg {
  to.check()
  check_range("seconds", seconds, 1e-6, 86_400.0)
  ticks = (seconds / longest_tick_seconds).ceil().to_int() else panic("seconds is in range")
  Leg { from, to, seconds, ticks }
}

pub fn Leg.tick_seconds(self) -> F64 { @seconds / F64(@ticks) }

pub fn Leg.climb_rate(self) -> F64 { (@to.altitude - @from.altitude) / @seconds }

// Returns the tick whose end is nearest to a moment, which is given in seconds before the leg ends.
pub fn Leg.tick_nearest(self, seconds_left: F64) -> Int {
  @ticks - 1 - (seconds_left / @tick_seconds()).round().to_int_clamped(0, @ticks - 1)
}

// Returns the flight at the end of a tick. The first tick is 0.
pub fn Leg.flight_after(self, tick: Int) -> Flight {
  share = F64(tick + 1) / F64(@ticks)
  Flight {
    altitude: between(@from.altitude, @to.altitude, share),
    true_airspeed: between(@from.true_airspeed, @to.true_airspeed, share),
    air_temperature: between(@from.air_temperature, @to.air_temperature, share),
    line_temperature: between(@from.line_temperature, @to.line_temperature, share),
    cabin_pressure: between(@from.cabin_pressure, @to.cabin_pressure, share),
    liquid_water: between(@from.liquid_water, @to.liquid_water, share),
  }
}

fn between(from: F64, to: F64, share: F64) -> F64 { from + (to - from) * share }
