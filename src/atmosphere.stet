// The International Standard Atmosphere, by which altimeters are calibrated. Units are SI.

pub const gas_constant = 287.05287  // For dry air, in J/(kg K).
pub const sea_level_pressure = 101_325.0
pub const sea_level_temperature = 288.15
const gravity = 9.80665

// A band of air whose temperature rises by `gradient` kelvins a meter. The other fields describe
// its base.
type Layer { altitude: F64, pressure: F64, temperature: F64, gradient: F64 }

// The lowest layer goes on downward and the highest upward, since a faulty line can hold any
// pressure, and the altimeter still has to show something.
const troposphere = Layer {
  altitude: 0.0,
  pressure: sea_level_pressure,
  temperature: sea_level_temperature,
  gradient: -0.0065,
}

const tropopause = troposphere.next(11_000.0, 0.0)
const stratosphere = tropopause.next(20_000.0, 0.001)
const upper_layers = [tropopause, stratosphere]

pub fn pressure_at(altitude: F64) -> F64 {
  layer = upper_layers.last_where(upper => altitude >= upper.altitude) else troposphere
  layer.pressure_at(altitude)
}

// Returns the altitude that an altimeter shows for a pressure above zero.
pub fn altitude_at(pressure: F64) -> F64 {
  layer = upper_layers.last_where(upper => pressure <= upper.pressure) else troposphere
  layer.altitude_at(pressure)
}

fn Layer.next(self, altitude: F64, gradient: F64) -> Layer {
  Layer {
    altitude,
    pressure: @pressure_at(altitude),
    temperature: @temperature_at(altitude),
    gradient,
  }
}

fn Layer.temperature_at(self, altitude: F64) -> F64 {
  @temperature + @gradient * (altitude - @altitude)
}

fn Layer.pressure_at(self, altitude: F64) -> F64 {
  if @gradient == 0.0 {
    return @pressure * ((@altitude - altitude) / @scale_height()).exp()
  }

  @pressure * (@temperature_at(altitude) / @temperature).pow(-gravity / (gas_constant * @gradient))
}

fn Layer.altitude_at(self, pressure: F64) -> F64 {
  ratio = pressure / @pressure
  if @gradient == 0.0 { return @altitude - @scale_height() * ratio.ln() }
  @altitude + @temperature / @gradient * (ratio.pow(-gas_constant * @gradient / gravity) - 1.0)
}

fn Layer.scale_height(self) -> F64 { gas_constant * @temperature / gravity }
