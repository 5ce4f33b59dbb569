// Simulates the air lines and pressure sensors behind airspeed, altitude and climb rate. Units are
// SI, and parts are named by their positions in the caller's lists, from 0.
//
// This file has the calls that C can make, each with the claims that are proved of it.

part flying, isolation, terms

import ./src/fault { Condition, Fault, FaultKind }
import ./src/flight { Flight, Leg }
import ./src/line { Line }
import ./src/passage { Passage }
import ./src/plumbing { LineLayout, has_no_tiny_chamber, is_valid_layout }
import ./src/refusal { Refusal, check_index }
import ./src/sampler { Due, Sampler, SensorSettings }
import ./src/sealing { air_in }
import ./src/sensor { Sensor, Tap }
import ./src/stopwatch { Stopwatch }

// An aircraft's lines and sensors, at one moment of a flight.
pub type System {
  lines: List<Line>,
  sensors: List<Sensor>,
  samplers: List<Sampler>,  // One for each sensor.
  flight: Flight,
  true_climb_rate: F64 = 0.0,
  stopwatch: Stopwatch = Stopwatch.new(),
} where samplers.size == sensors.size

// Calibrated airspeed in m/s, pressure altitude in m, or climb rate in m/s.
pub data Reading {
  indicated: F64,  // What the latest sample shows.
  // What a perfect instrument would show. A climb rate is that of the last step, or 0 after a jump.
  true_value: F64,
  faults: List<Fault>,  // The active faults that can reach this sensor.
  sample_time: F64,     // When that sample was due, in seconds since the system was made.
}

// Makes a healthy system that has settled in level flight. It keeps its own copy of the layout.
export fn System.new(layouts: [LineLayout], sensors: [Sensor], flight: Flight) -> System
    fails Refusal {
  // Bad numbers are refused, and good ones are accepted. Neither claim decides about a chamber of
  // under 0.1 ml, which depends on the volume of its tubes.
  spec is_valid = is_valid_flight(flight)
    and (every layout in layouts { is_valid_layout(layout) })
    and (every sensor in sensors { is_valid_sensor(sensor, layouts) })

  claim if succeeds { is_valid }
  claim if is_valid and every layout in layouts { has_no_tiny_chamber(layout) } { succeeds }

  // It has the caller's parts, with no faults, and with every heater on.
  claim if succeeds {
    identical(result.sensors, sensors)
      and identical(result.flight, flight)
      and result.true_climb_rate == 0.0
  }

  claim if succeeds {
    result.lines.size == layouts.size
      and every at, line in result.lines { line.is_healthy_build_of(layouts[at]) }
  }

  claim if succeeds {
    every sampler in result.samplers { is_perfect(sampler) }
  }

  flight.check()

  var lines = List<Line>()
  for at, layout in layouts {
    invariant lines.size == at
    invariant every done in 0..at {
      is_valid_layout(layouts[done]) and lines[done].is_healthy_build_of(layouts[done])
    }

    line = Line.new(layout, flight) catch refusal { fail refusal.about("line {at}") }
    lines.push(line)
  }

  for at, sensor in sensors {
    sensor.check(lines) catch refusal { fail refusal.about("sensor {at}") }
    if sensor is :climb_rate(climb) {
      lines[climb.tap.line].add_climb_meter(at, climb.tap.chamber, climb.lag)
    }
  }

  samplers = List.filled_by(sensors.size, at => Sampler.new(sensors[at].measure(at, lines)))
  System { lines, sensors, samplers, flight }
}

// Flies at a steady rate from the last flight to this one, in 0.000001 to 86,400 seconds.
export fn System.step(edit self, flight: Flight, seconds: F64) fails Refusal {
  claim succeeds == (is_valid_flight(flight) and 1e-6 <= seconds <= 86_400.0)
  claim if fails { identical(self, old self) }

  // What becomes of a line depends only on that line and the flight path.
  claim if succeeds and Leg.new(old @flight, flight, seconds) returns flown {
    @lines.size == old @lines.size
      and every at, line in old @lines { identical(line.flown(flown, flown.ticks), @lines[at]) }
  }

  // What becomes of a sensor depends only on that sensor, its lines, the flight path and the time.
  claim if succeeds and Leg.new(old @flight, flight, seconds) returns flown {
    every at, sampler in @samplers {
      identical((old self).sampler_after(at, flown, @stopwatch.seconds(), flown.ticks), sampler)
    }
  }

  claim if succeeds { identical(@stopwatch, (old @stopwatch).after(seconds)) }

  // It leaves the sensors, their settings and faults, blockages, leaks and heater switches as they
  // were.
  claim identical(@sensors, old @sensors)
  claim every at, sampler in old @samplers { keeps_settings_and_faults(sampler, @samplers[at]) }
  claim every at, line in old @lines { @lines[at].has_conditions_except_ice_of(line) }

  // **Trapped air.** Any set of chambers whose ways out all stay shut keeps exactly the air it had.
  claim if Leg.new(old @flight, flight, seconds) returns flown {
    every at, line in old @lines {
      every part: List<Int> {
        if line.stays_sealed(part, flown) { air_in(part, @lines[at].air) == air_in(part, line.air) }
      }
    }
  }

  // It records the flight path, from which `read` takes the true values.
  claim if succeeds {
    identical(@flight, flight)
      and identical(@true_climb_rate, (flight.altitude - (old @flight).altitude) / seconds)
  }

  leg = Leg.new(@flight, flight, seconds)
  @stopwatch = @stopwatch.after(seconds)
  @fly(leg, @stopwatch.seconds())
  @flight = flight
  @true_climb_rate = leg.climb_rate()
}

// Puts the aircraft in level flight at this point, with its lines settled. It takes no time, and
// leaves every fault and setting as it is.
export fn System.jump(edit self, flight: Flight) fails Refusal {
  claim succeeds == is_valid_flight(flight)
  claim if fails { identical(self, old self) }

  // It takes no time, and records level flight at this point.
  claim identical(@stopwatch, old @stopwatch)
  claim if succeeds {
    identical(@flight, flight) and identical(@true_climb_rate, 0.0)
  }

  // It leaves the sensors, their settings and faults, ice, blockages, leaks and heater switches as
  // they were.
  claim identical(@sensors, old @sensors)
  claim every at, sampler in old @samplers { keeps_settings_and_faults(sampler, @samplers[at]) }
  claim @lines.size == old @lines.size
  claim every at, line in old @lines { @lines[at].has_conditions_of(line) }

  // What becomes of a line depends only on that line and the point.
  claim if succeeds {
    every at, line in old @lines { identical(line.settled(flight), @lines[at]) }
  }

  // A sensor with no period samples its settled lines now. Any other is left just as it was, and so
  // are the times and the noise of its later samples.
  claim if succeeds {
    every at, sampler in old @samplers {
      identical(@sampler_after_jump(at, sampler), @samplers[at])
    }
  }

  // **Trapped air.** Any set of chambers whose ways out are all shut keeps exactly the air it had.
  claim every at, line in old @lines {
    every part: List<Int> {
      if line.is_sealed(part) { air_in(part, @lines[at].air) == air_in(part, line.air) }
    }
  }

  flight.check()
  for edit line in @lines { line.settle(flight) }
  for at, edit sampler in @samplers {
    if sampler.due_in_jump(@stopwatch.seconds()) is some(due) {
      sampler.sample(at, due, @sensors[at].measure(at, @lines))
    }
  }

  @flight = flight
  @true_climb_rate = 0.0
}

// Starts, changes or clears a fault. A severity of 0 is healthy, and FaultKind gives the ranges.
export fn System.set_fault(edit self, fault: Fault, severity: F64) fails Refusal {
  claim succeeds == ((old self).can_have(fault) and is_valid_severity(fault.kind, severity))
  claim if fails { identical(self, old self) }
  claim every at, line in @lines { line.air == (old @lines)[at].air }

  // It sets this fault and no other.
  claim if succeeds {
    every other: Fault {
      if (old self).severity(other) returns before {
        identical(@severity(other), if is_same_fault(other, fault) { severity } else { before })
      }
    }
  }

  // It changes nothing else, not even this passage's heater, or this sensor's latest sample.
  claim if succeeds and not fault.kind.is_of_sensor() {
    @differs_only_at(old self, fault.line, fault.passage)
      and @condition(fault.line, fault.passage).is_heater_on
        == (old self).condition(fault.line, fault.passage).is_heater_on
  }

  claim if succeeds and fault.kind.is_of_sensor() {
    @differs_only_in_sensor(old self, fault.sensor)
      and @samplers[fault.sensor].differs_only_in((old @samplers)[fault.sensor], fault.kind)
  }

  @check_fault(fault)
  if fault.kind.is_of_sensor() {
    @samplers[fault.sensor].set_severity(fault.kind, severity, @stopwatch.seconds())
  } else {
    @lines[fault.line].set_severity(fault.passage, fault.kind, severity)
  }
}

// Returns how bad a fault is now, such as how far ice has closed an opening.
export fn System.severity(self, fault: Fault) -> F64 fails Refusal {
  claim succeeds == @can_have(fault)

  // This ties the caller's kinds of fault to the fields that the claims on steps speak of.
  claim if succeeds {
    identical(result, match fault.kind {
      :ice => @condition(fault.line, fault.passage).ice
      :blockage => @condition(fault.line, fault.passage).blockage
      :leak => @condition(fault.line, fault.passage).leak
      :bias => @samplers[fault.sensor].bias
      :drift => @samplers[fault.sensor].drift.rate
      :stuck => @samplers[fault.sensor].stuck
    })
  }

  @check_fault(fault)
  if fault.kind.is_of_sensor() { return @samplers[fault.sensor].severity(fault.kind) }
  @lines[fault.line].severity(fault.passage, fault.kind)
}

// Switches an opening's heater. Every heater starts on.
export fn System.set_heater(edit self, line: Int, passage: Int, is_on: Bool) fails Refusal {
  claim succeeds == (old self).has_heater(line, passage)
  claim if fails { identical(self, old self) }
  claim every at, each_line in @lines { each_line.air == (old @lines)[at].air }

  // It switches this heater, and changes nothing else, not even this opening's ice.
  claim if succeeds {
    @differs_only_at(old self, line, passage) and identical(@condition(line, passage), Condition {
      ..(old self).condition(line, passage),
      is_heater_on: is_on,
    })
  }

  check_index("line", line, @lines.size)
  @lines[line].check_heater(passage)
  @lines[line].set_heater(passage, is_on)
}

// Gives a sensor its settings, and has it sample at once. Its faults stay as they are.
export fn System.configure_sensor(edit self, sensor: Int, settings: SensorSettings) fails Refusal {
  claim succeeds == (0 <= sensor < @sensors.size and is_valid_settings(settings))
  claim if fails { identical(self, old self) }

  // It changes no line, no fault and no other sensor.
  claim if succeeds {
    @differs_only_in_sensor(old self, sensor)
      and identical(@samplers[sensor].settings, settings)
      and @samplers[sensor].has_faults_of((old @samplers)[sensor])
  }

  // A stuck sensor keeps its value.
  claim if succeeds and @samplers[sensor].stuck != 0.0 {
    identical(@samplers[sensor].value, (old @samplers)[sensor].value)
  }

  check_index("sensor", sensor, @sensors.size)
  settings.check()
  measure = @sensors[sensor].measure(sensor, @lines)
  @samplers[sensor].configure(sensor, settings, @stopwatch.seconds(), measure)
}

// Reads a sensor. The caller frees the reading.
export fn System.read(self, sensor: Int) -> Reading fails Refusal {
  claim succeeds == (0 <= sensor < @sensors.size)

  // **Exact lists.** A reading lists every active fault that can reach it, once, and no other.
  claim if succeeds {
    every fault: Fault {
      result.faults.count_of(fault) == if @reaches(fault, sensor) { 1 } else { 0 }
    }
  }

  // **True values** come from the flight path alone, and so no fault can change them.
  claim if succeeds {
    identical(result.true_value, match @sensors[sensor] {
      :airspeed(_) => @flight.calibrated_airspeed()
      :altitude(_) => @flight.altitude
      :climb_rate(_) => @true_climb_rate
    })
  }

  // It shows the latest sample, and nothing newer.
  claim if succeeds {
    identical(result.indicated, @sensors[sensor].indicated(@samplers[sensor].value))
      and identical(result.sample_time, @samplers[sensor].latest.time)
  }

  check_index("sensor", sensor, @sensors.size)
  Reading {
    indicated: @sensors[sensor].indicated(@samplers[sensor].value),
    true_value: @true_value(@sensors[sensor]),
    faults: @faults_reaching(sensor).keys(),
    sample_time: @samplers[sensor].latest.time,
  }
}

// Returns the pressure in a chamber, in Pa.
export fn System.pressure(self, tap: Tap) -> F64 fails Refusal {
  claim succeeds == tap.is_in(@lines)

  tap.check(@lines)
  tap.pressure(@lines)
}

fn System.check_fault(self, fault: Fault) {
  if fault.kind.is_of_sensor() {
    check_index("sensor", fault.sensor, @sensors.size)
  } else {
    check_index("line", fault.line, @lines.size)
    @lines[fault.line].check_fault(fault.passage, fault.kind)
  }
}

fn System.true_value(self, sensor: Sensor) -> F64 {
  match sensor {
    :airspeed(_) => @flight.calibrated_airspeed()
    :altitude(_) => @flight.altitude
    :climb_rate(_) => @true_climb_rate
  }
}

fn System.faults_reaching(self, sensor: Int) -> Set<Fault> {
  claim every fault: Fault { result.has(fault) == @reaches(fault, sensor) }

  var faults = Set<Fault>()
  for tap in @sensors[sensor].taps() {
    @lines[tap.line].list_faults(tap.line, tap.chamber, edit faults)
  }

  @samplers[sensor].list_faults(sensor, edit faults)
  faults
}
