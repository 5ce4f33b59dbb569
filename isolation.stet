// **Isolation.** A line's fault never changes the reading of a sensor that isn't connected to that
// line, and a sensor's settings and faults never change another's reading.
//
// Take two copies of a system, and give them the same calls, except for any faults and heaters on
// lines that a sensor isn't connected to, and any settings and faults of other sensors. These laws
// show that each call leaves the copies alike for that sensor, and so its readings stay the same to
// the last bit. They're proved, and never run.

part of pitot

spec fn are_alike_for(sensor: Int, a: System, b: System) -> Bool {
  0 <= sensor < a.sensors.size
    and a.samplers.size == b.samplers.size
    and identical(a, System { ..b, lines: a.lines, samplers: a.samplers })
    and identical(a.samplers[sensor], b.samplers[sensor])
    and a.lines.size == b.lines.size
    and every at, line in a.lines {
      if is_on_line(a.sensors[sensor], at) { identical(line, b.lines[at]) }
    }
}

spec fn is_on_line(sensor: Sensor, line: Int) -> Bool {
  match sensor {
    :airspeed(taps) => taps.pitot_tap.line == line or taps.static_tap.line == line
    :altitude(tap) => tap.line == line
    :climb_rate(climb) => climb.tap.line == line
  }
}

pub fn alike_systems_read_the_same(sensor: Int, a: System, b: System) -> ProofOnly<Bool> {
  claim if are_alike_for(sensor, a, b) { succeeds and result }

  (first, second) = (a.read(sensor), b.read(sensor))
  proof_only(
    identical(first.indicated, second.indicated)
      and identical(first.true_value, second.true_value)
      and identical(first.sample_time, second.sample_time)
  )
}

pub fn a_step_leaves_them_alike(
  sensor: Int,
  edit a: System,
  edit b: System,
  flight: Flight,
  seconds: F64,
) {
  claim if succeeds and are_alike_for(sensor, old a, old b) { are_alike_for(sensor, a, b) }

  a.step(flight, seconds)
  b.step(flight, seconds)
}

pub fn a_jump_leaves_them_alike(sensor: Int, edit a: System, edit b: System, flight: Flight) {
  claim if succeeds and are_alike_for(sensor, old a, old b) { are_alike_for(sensor, a, b) }

  a.jump(flight)
  b.jump(flight)
}

pub fn a_fault_leaves_them_alike(
  sensor: Int,
  edit a: System,
  edit b: System,
  fault: Fault,
  severity: F64,
) {
  claim if succeeds and are_alike_for(sensor, old a, old b) { are_alike_for(sensor, a, b) }

  a.set_fault(fault, severity)
  is_shared = match fault.kind {
    :ice | :blockage | :leak => b.sensors[sensor].taps().any(tap => tap.line == fault.line)
    :bias | :drift | :stuck => fault.sensor == sensor
  }

  if is_shared { b.set_fault(fault, severity) }
}

pub fn settings_leave_them_alike(
  sensor: Int,
  edit a: System,
  edit b: System,
  configured: Int,
  settings: SensorSettings,
) {
  claim if succeeds and are_alike_for(sensor, old a, old b) { are_alike_for(sensor, a, b) }

  a.configure_sensor(configured, settings)
  if configured == sensor { b.configure_sensor(configured, settings) }
}

pub fn a_heater_leaves_them_alike(
  sensor: Int,
  edit a: System,
  edit b: System,
  line: Int,
  passage: Int,
  is_on: Bool,
) {
  claim if succeeds and are_alike_for(sensor, old a, old b) { are_alike_for(sensor, a, b) }

  a.set_heater(line, passage, is_on)
  if b.sensors[sensor].taps().any(tap => tap.line == line) { b.set_heater(line, passage, is_on) }
}
