// What a reading's list of faults leaves out. pitot.tests has tests of what it lists, and in which
// order.

import /src/flight { Flight }
import ./helpers/flights { level }
import ./helpers/plain_line { altimeter, climb, tape }

test "a fault that's cleared isn't listed while its error dies away" {
  higher = Flight { ..level, altitude: 6000.0 }
  var system = plain_line.new()
  system.set_fault(tape, 1.0)
  system.step(higher, 10.0)
  system.set_fault(tape, 0.0)
  expect system.read(altimeter).indicated.is_near(5000.0, 0.1)
  expect system.read(altimeter).faults == [] and system.read(climb).faults == []

  system.step(higher, 1.0)
  expect system.read(altimeter).indicated.is_near(6000.0, 0.1)
  expect 377.0 <= system.read(climb).indicated <= 378.0
  expect system.read(altimeter).faults == [] and system.read(climb).faults == []
}
