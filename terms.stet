// The terms that the claims of System's calls use. They repeat the rules in their own words, and
// don't call the code's checks, so that a slip in one of those breaks a proof.

part of pitot

spec fn is_valid_flight(flight: Flight) -> Bool {
  -2000.0 <= flight.altitude <= 32_000.0
    and 0.0 <= flight.true_airspeed <= 1000.0
    and 150.0 <= flight.air_temperature <= 500.0
    and 150.0 <= flight.line_temperature <= 500.0
    and 500.0 <= flight.cabin_pressure <= 200_000.0
    and 0.0 <= flight.liquid_water <= 0.02
}

spec fn is_valid_sensor(sensor: Sensor, layouts: [LineLayout]) -> Bool {
  match sensor {
    :airspeed(taps) =>
      is_valid_tap(taps.pitot_tap, layouts) and is_valid_tap(taps.static_tap, layouts)
    :altitude(tap) => is_valid_tap(tap, layouts)
    :climb_rate(climb) => is_valid_tap(climb.tap, layouts) and 1e-6 <= climb.lag <= 3600.0
  }
}

spec fn is_valid_tap(tap: Tap, layouts: [LineLayout]) -> Bool {
  layouts.get(tap.line) is some(layout) and 0 <= tap.chamber < layout.chambers.size
}

spec fn is_valid_settings(settings: SensorSettings) -> Bool {
  (0.001 <= settings.period <= 3600.0 or (settings.period == 0.0 and settings.noise == 0.0))
    and (1e-6 <= settings.resolution <= 10_000.0 or settings.resolution == 0.0)
    and 0.0 <= settings.noise <= 10_000.0
}

spec fn is_valid_severity(kind: FaultKind, severity: F64) -> Bool {
  match kind {
    :ice | :blockage | :leak => 0.0 <= severity <= 1.0
    :bias => -100_000.0 <= severity <= 100_000.0
    :drift => -1000.0 <= severity <= 1000.0
    :stuck => severity == 0.0 or severity == 1.0
  }
}

spec fn is_same_fault(a: Fault, b: Fault) -> Bool {
  a.kind == b.kind and match a.kind {
    :ice | :blockage | :leak => a.line == b.line and a.passage == b.passage
    :bias | :drift | :stuck => a.sensor == b.sensor
  }
}

spec fn is_perfect(sampler: Sampler) -> Bool {
  sampler.settings == SensorSettings { period: 0.0, resolution: 0.0, noise: 0.0, seed: 0 }
    and every kind: FaultKind { sampler.severity(kind) == 0.0 }
}

// Says whether a sampler has kept its settings and faults, and its value too if it's stuck.
spec fn keeps_settings_and_faults(before: Sampler, after: Sampler) -> Bool {
  identical(after.settings, before.settings)
    and after.has_faults_of(before)
    and (before.stuck == 0.0 or identical(after.value, before.value))
}

spec fn System.passage(self, line: Int, passage: Int) -> Passage? {
  (try @lines.get(line)).plumbing.passages.get(passage)
}

spec fn System.condition(self, line: Int, passage: Int) -> Condition {
  @lines[line].conditions[passage]
}

spec fn System.can_have(self, fault: Fault) -> Bool {
  passage = @passage(fault.line, fault.passage)
  match fault.kind {
    :ice => passage is some(:opening(_))
    :blockage => passage is some(:opening(_) | :tube(_))
    :leak => passage is some(:leak_site(_))
    :bias | :drift | :stuck => 0 <= fault.sensor < @sensors.size
  }
}

spec fn System.has_heater(self, line: Int, passage: Int) -> Bool {
  @passage(line, passage) is some(:opening(opening)) and opening.heating > 0.0
}

// Says whether a fault is active and can reach a sensor.
spec fn System.reaches(self, fault: Fault, sensor: Int) -> Bool {
  if fault.kind.is_of_sensor() {
    return fault == Fault { kind: fault.kind, sensor }
      and @samplers[sensor].severity(fault.kind) != 0.0
  }

  match @sensors[sensor] {
    :airspeed(taps) => @reaches_tap(fault, taps.pitot_tap) or @reaches_tap(fault, taps.static_tap)
    :altitude(tap) => @reaches_tap(fault, tap)
    :climb_rate(climb) => @reaches_tap(fault, climb.tap)
  }
}

spec fn System.reaches_tap(self, fault: Fault, tap: Tap) -> Bool {
  fault.line == tap.line and @lines[tap.line].reaches(fault, tap.chamber)
}

// Says whether two systems are the same in everything but one passage's condition.
spec fn System.differs_only_at(self, other: System, line: Int, passage: Int) -> Bool {
  identical(self, System { ..other, lines: @lines })
    and @lines.size == other.lines.size
    and @lines[line].differs_only_at(other.lines[line], passage)
    and every at in 0..@lines.size { at == line or identical(@lines[at], other.lines[at]) }
}

// Says whether two systems are the same in everything but one sensor's sampler.
spec fn System.differs_only_in_sensor(self, other: System, sensor: Int) -> Bool {
  @samplers.size == other.samplers.size
    and identical(self, System { ..other, samplers: @samplers })
    and every at, sampler in @samplers { at == sensor or identical(sampler, other.samplers[at]) }
}

// Returns a sensor's sampler after the first few ticks of a leg that ends at this time.
spec fn System.sampler_after(self, sensor: Int, leg: Leg, end: F64, ticks: Int) -> Sampler? {
  sampler = @samplers[sensor]
  due = sampler.last_due(end) else return sampler
  tick = leg.tick_nearest(end - due.time)
  if tick >= ticks { return sampler }
  sampler.sampled(sensor, due, try @measure_after(sensor, leg, tick + 1))
}

spec fn System.measure_after(self, sensor: Int, leg: Leg, ticks: Int) -> F64? {
  match @sensors[sensor] {
    :airspeed(taps) => (try @pressure_after(taps.pitot_tap, leg, ticks))
      - (try @pressure_after(taps.static_tap, leg, ticks))
    :altitude(tap) => @pressure_after(tap, leg, ticks)
    :climb_rate(climb) =>
      (try (try @lines.get(climb.tap.line)).flown(leg, ticks)).climb_rate(sensor)
  }
}

spec fn System.pressure_after(self, tap: Tap, leg: Leg, ticks: Int) -> F64? {
  (try (try @lines.get(tap.line)).flown(leg, ticks)).pressure(tap.chamber)
}

// Says whether one line is what the first few ticks of a leg make of another.
spec fn has_flown(first: Line, line: Line, leg: Leg, ticks: Int) -> Bool {
  identical(first.flown(leg, ticks), line)
    and line.has_conditions_except_ice_of(first)
    and every part: List<Int> {
      if first.stays_sealed(part, leg) {
        line.stays_sealed(part, leg) and air_in(part, line.air) == air_in(part, first.air)
      }
    }
}

// Returns what a jump makes of a sensor's sampler, in a system whose lines it has settled.
spec fn System.sampler_after_jump(self, sensor: Int, before: Sampler) -> Sampler? {
  if before.settings.period != 0.0 { return before }
  due = Due { number: before.latest.number + 1, time: @stopwatch.seconds() }
  before.sampled(sensor, due, try @measure_now(sensor))
}

spec fn System.measure_now(self, sensor: Int) -> F64? {
  match @sensors[sensor] {
    :airspeed(taps) => (try @pressure_now(taps.pitot_tap)) - (try @pressure_now(taps.static_tap))
    :altitude(tap) => @pressure_now(tap)
    :climb_rate(climb) => (try @lines.get(climb.tap.line)).climb_rate(sensor)
  }
}

spec fn System.pressure_now(self, tap: Tap) -> F64? {
  (try @lines.get(tap.line)).pressure(tap.chamber)
}
