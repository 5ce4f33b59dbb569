// A vertical speed indicator. It measures how far the air in its case, which fills through a
// capillary, is behind the air in the line. So it shows the line's rate of climb after a lag.

import ./atmosphere

pub type ClimbMeter {
  pub readonly chamber: Int,
  lag_seconds: F64,
  last_altitude: F64,
  pub readonly rate: F64 = 0.0,
}

pub fn ClimbMeter.new(chamber: Int, lag_seconds: F64, pressure: F64) -> ClimbMeter {
  ClimbMeter { chamber, lag_seconds, last_altitude: atmosphere.altitude_at(pressure) }
}

// A settled pressure wavers in its last digits, which a short tick would show as a climb. So a move
// of fewer meters than this counts as none. Even in the shortest tick, that's only 0.001 m/s.
const least_move = 1e-9

// Follows the chamber's pressure, which has moved steadily since the last call.
pub fn ClimbMeter.follow(edit self, pressure: F64, seconds: F64) {
  altitude = atmosphere.altitude_at(pressure)
  moved = altitude - @last_altitude
  line_rate = if moved.abs() < least_move { 0.0 } else { moved / seconds }
  share_caught_up = -(-seconds / @lag_seconds).expm1()
  @rate += (line_rate - @rate) * share_caught_up
  @last_altitude = altitude
}

// Has it show no climb, as if the chamber had always had this pressure.
pub fn ClimbMeter.rest(edit self, pressure: F64) {
  self = ClimbMeter.new(@chamber, @lag_seconds, pressure)
}
