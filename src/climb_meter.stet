// A vertical speed indicator. It measures how far the air in its case, which fills through a
// capillary, is behind the air in the line. So it shows the line's rate of climb after a lag.

import ./atmosphere

pub type ClimbMeter {
  pub readonly chamber: Int,
  lag_seconds: F64,
  last_altitude: F64,
  pub readonly rate: F64 = 0.0,
}

pub fn ClimbMeter.new(chamber: Int, lag_seconds: F64, pressure: F64) -> ClimbMeter {
  ClimbMeter { chamber, lag_seconds, last_altitude: atmosphere.altitude_at(pressure) }
}

// Follows the chamber's pressure, which has moved steadily since the last call.
pub fn ClimbMeter.follow(edit self, pressure: F64, seconds: F64) {
  altitude = atmosphere.altitude_at(pressure)
  share_caught_up = -(-seconds / @lag_seconds).expm1()
  @rate += ((altitude - @last_altitude) / seconds - @rate) * share_caught_up
  @last_altitude = altitude
}

// Has it show no climb, as if the chamber had always had this pressure.
pub fn ClimbMeter.rest(edit self, pressure: F64) {
  self = ClimbMeter.new(@chamber, @lag_seconds, pressure)
}
