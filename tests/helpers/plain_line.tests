// The simplest line that's of any use: one chamber with a static port, an altimeter and a climb
// sensor.

import /pitot { System }
import /src/fault { Fault }
import /src/sensor { ClimbSensor, Sensor, Tap }
import ./flights { level }
import ./parts { line_of, static_port }

pub const altimeter = 0
pub const climb = 1
pub const tape = Fault { kind: :blockage, line: 0, passage: 0 }

pub fn new(lag: F64 = 1.0) -> System {
  System.new([line_of(1, [static_port(0)])], sensors_at(0, lag), level)
}

pub fn sensors_at(chamber: Int, lag: F64 = 1.0) -> List<Sensor> {
  tap = Tap { line: 0, chamber }
  [:altitude(tap), :climb_rate(ClimbSensor { tap, lag })]
}
