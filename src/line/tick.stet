// What one tick of a step does to a line.

part of line

// Flies one of a leg's ticks.
pub fn Line.fly_tick(edit self, leg: Leg, tick: Int) {
  require 0 <= tick < leg.ticks

  claim @has_conditions_except_ice_of(old self)

  // **Trapped air.** Any set of chambers whose ways out all stay shut keeps exactly the air it had.
  claim every part: List<Int> {
    if (old self).stays_sealed(part, leg) {
      @stays_sealed(part, leg) and air_in(part, @air) == air_in(part, old @air)
    }
  }

  @tick(leg.flight_after(tick), leg.tick_seconds())
}

// Each correction about squares the error, so a dozen are enough even at the ends of the ranges.
const max_corrections = 50

fn Line.tick(edit self, flight: Flight, seconds: F64) {
  @temperature = flight.line_temperature
  @advance_ice(flight, seconds)

  (bores, around) = (clear_bores(@plumbing, @conditions), flight.surroundings())
  var carried = @plumbing.flows(bores, @pressures(), around, seconds)
  move_air(edit @air, @plumbing.passages, @conditions, carried)

  // Each correction starts from the air that the chambers really have, so it mends rounding too.
  var pressures = @pressures()
  for _ in 0..max_corrections {
    corrections = @plumbing.corrections(bores, carried, pressures, around, seconds) else break
    move_air(edit @air, @plumbing.passages, @conditions, corrections)
    for at, correction in corrections { carried[at] += correction }
    pressures = @pressures()
  }

  for _, edit meter in @climb_meters { meter.follow(pressures[meter.chamber], seconds) }
}

fn Line.advance_ice(edit self, flight: Flight, seconds: F64) {
  for at, edit condition in @conditions {
    :opening(opening) = @plumbing.passages[at] else continue
    condition.ice = ice.advance(condition.ice, opening, condition.is_heater_on, flight, seconds)
  }
}
