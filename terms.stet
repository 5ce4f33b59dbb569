// The terms that the claims of System's calls use. They repeat the rules in their own words, and
// don't call the code's checks, so that a slip in one of those breaks a proof.

part of pitot

spec fn is_valid_flight(flight: Flight) -> Bool {
  -2000.0 <= flight.altitude <= 32_000.0
    and 0.0 <= flight.true_airspeed <= 1000.0
    and 150.0 <= flight.air_temperature <= 500.0
    and 150.0 <= flight.line_temperature <= 500.0
    and 500.0 <= flight.cabin_pressure <= 200_000.0
    and 0.0 <= flight.liquid_water <= 0.02
}

spec fn is_valid_sensor(sensor: Sensor, layouts: [LineLayout]) -> Bool {
  match sensor {
    :airspeed(taps) =>
      is_valid_tap(taps.pitot_tap, layouts) and is_valid_tap(taps.static_tap, layouts)
    :altitude(tap) => is_valid_tap(tap, layouts)
    :climb_rate(climb) => is_valid_tap(climb.tap, layouts) and 1e-6 <= climb.lag <= 3600.0
  }
}

spec fn is_valid_tap(tap: Tap, layouts: [LineLayout]) -> Bool {
  layouts.get(tap.line) is some(layout) and 0 <= tap.chamber < layout.chambers.size
}

spec fn System.passage(self, line: Int, passage: Int) -> Passage? {
  (try @lines.get(line)).plumbing.passages.get(passage)
}

spec fn System.condition(self, line: Int, passage: Int) -> Condition {
  @lines[line].conditions[passage]
}

spec fn System.can_have(self, fault: Fault) -> Bool {
  passage = @passage(fault.line, fault.passage)
  match fault.kind {
    :ice => passage is some(:opening(_))
    :blockage => passage is some(:opening(_) | :tube(_))
    :leak => passage is some(:leak_site(_))
    :bias | :drift | :stuck => 0 <= fault.sensor < @sensors.size
  }
}

spec fn System.has_heater(self, line: Int, passage: Int) -> Bool {
  @passage(line, passage) is some(:opening(opening)) and opening.heating > 0.0
}

// Says whether two systems are the same in everything but one passage's condition.
spec fn System.differs_only_at(self, other: System, line: Int, passage: Int) -> Bool {
  identical(self, System { ..other, lines: @lines })
    and @lines.size == other.lines.size
    and @lines[line].differs_only_at(other.lines[line], passage)
    and every at in 0..@lines.size { at == line or identical(@lines[at], other.lines[at]) }
}
