// One line as it is now. Lines share nothing, so each is stepped by itself.

part line/faults, line/heaters, line/tick, line/jump, line/terms

import ./climb_meter { ClimbMeter }
import ./fault { Condition, Fault, FaultKind, can_have }
import ./flight { Flight, Leg }
import ./ice
import ./mass { add_air, kilograms, yoctograms }
import ./plumbing { LineLayout, Plumbing }
import ./reach { connected_chambers, find_regions, is_connected, is_joined, is_wall }
import ./refusal { Refusal, check_index }
import ./sealing { air_in, is_on_one_side, is_sealed, leads_out, stays_shut }
import ./solver

pub type Line {
  pub readonly plumbing: Plumbing,
  pub readonly conditions: List<Condition>,  // One for each passage.
  pub readonly air: List<i128>,              // Each chamber's, in yoctograms.
  temperature: F64,
  climb_meters: Map<Int, ClimbMeter> = Map(),  // The key is the sensor's number.
} where conditions.size == plumbing.passages.size

// Makes a healthy line that has settled in this flight.
pub fn Line.new(layout: LineLayout, flight: Flight) -> Line {
  claim if succeeds { result.is_healthy_build_of(layout) }

  plumbing = Plumbing.new(layout)
  conditions = List.filled(plumbing.passages.size, Condition {})
  pressures = solver.settled_pressures(plumbing, conditions, flight.surroundings())
  air = List.filled_by(pressures.size, chamber => {
    yoctograms(pressures[chamber] * plumbing.capacity(chamber, flight.line_temperature))
  })

  Line { plumbing, conditions, air, temperature: flight.line_temperature }
}

pub fn Line.pressure(self, chamber: Int) -> F64 { @plumbing.pressure(chamber, @air, @temperature) }

pub fn Line.add_climb_meter(edit self, sensor: Int, chamber: Int, lag_seconds: F64) {
  @climb_meters[sensor] = ClimbMeter.new(chamber, lag_seconds, @pressure(chamber))
}

pub fn Line.climb_rate(self, sensor: Int) -> F64 {
  @climb_meters.get(sensor)?.rate else panic("each climb sensor has a meter on its line")
}
