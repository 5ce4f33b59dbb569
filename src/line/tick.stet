// What one tick of a step does to a line.

part of line

// Flies one of a leg's ticks.
pub fn Line.fly_tick(edit self, leg: Leg, tick: Int) {
  require 0 <= tick < leg.ticks

  claim @has_conditions_except_ice_of(old self)

  // **Trapped air.** Any set of chambers whose ways out all stay shut keeps exactly the air it had.
  claim every part: List<Int> {
    if (old self).stays_sealed(part, leg) {
      @stays_sealed(part, leg) and air_in(part, @air) == air_in(part, old @air)
    }
  }

  @tick(leg.flight_after(tick), leg.tick_seconds())
}

fn Line.tick(edit self, flight: Flight, seconds: F64) {
  @temperature = flight.line_temperature
  @advance_ice(flight, seconds)
  pressures =
    solver.flow_for_tick(edit @air, @plumbing, @conditions, flight.surroundings(), seconds)
  for _, edit meter in @climb_meters { meter.follow(pressures[meter.chamber], seconds) }
}

fn Line.advance_ice(edit self, flight: Flight, seconds: F64) {
  for at, edit condition in @conditions {
    :opening(opening) = @plumbing.passages[at] else continue
    condition.ice = ice.advance(condition.ice, opening, condition.is_heater_on, flight, seconds)
  }
}
