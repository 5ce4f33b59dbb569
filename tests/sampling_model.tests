// Gives a system random calls, and compares its sensors with a slow, plain model. The model counts
// time in whole beats, takes every sample, and measures a second system whose sensors are perfect.

import random
import /pitot { System }
import /src/airspeed
import /src/atmosphere
import /src/fault { Fault, FaultKind }
import /src/flight { Flight, Leg }
import /src/sampler { SensorSettings }
import /src/sensor { ClimbSensor, Sensor }
import ./helpers/flights { cruise, level }
import ./helpers/panel { aircraft, climb, leak, pitot_tap, speed, static_tap }
import ./helpers/parts { line_of }

// It's about 2 ms, and its multiples are exact as floats.
const beat = 1.0 / 512.0

type Model {
  sensor: Int,
  settings: SensorSettings = SensorSettings {},
  beats_to_sample: Int = 0,
  samples: Int = 0,
  bias: F64 = 0.0,
  drift: F64 = 0.0,
  drifted: F64 = 0.0,
  is_stuck: Bool = false,
  may_show: List<F64> = [],  // One for each moment at which it may have measured.
  time: F64 = 0.0,
}

fn measure(perfect: System, sensor: Int) -> F64 {
  if sensor == climb { return perfect.read(climb).indicated }
  if sensor == speed {
    return perfect.pressure(pitot_tap) - perfect.pressure(static_tap)
  }

  perfect.pressure(static_tap)
}

// A draw depends on these three alone. So it's what a climb sensor on a sealed line shows, in
// another system, with another period.
fn draw(seed: u64, sensor: Int, samples: Int) -> F64 {
  sensors = List.filled(4, Sensor.climb_rate(ClimbSensor { tap: static_tap, lag: 1.0 }))
  var system = System.new([line_of(1, [])], sensors, level)
  system.configure_sensor(sensor, SensorSettings { period: 0.001, noise: 1.0, seed })
  if samples > 0 { system.step(level, 0.001 * F64(samples)) }
  system.read(sensor).indicated
}

fn Model.sample(edit self, time: F64, measures: [F64]) {
  noise = @settings.noise * draw(@settings.seed, @sensor, @samples)
  if not @is_stuck {
    @may_show = measures.map(it => @shown(it + @bias + @drifted + noise))
  }

  @time = time
  @samples += 1
  @beats_to_sample = (@settings.period / beat).to_int() else panic("a period is whole beats")
}

fn Model.shown(self, value: F64) -> F64 {
  size = @settings.resolution
  sample = if size == 0.0 {
    value
  } else {
    value.sign() * (value.abs() / size + 0.5).floor() * size
  }

  if @sensor == climb { return sample }
  if @sensor == speed { return airspeed.calibrated(sample) }
  atmosphere.altitude_at(if sample < 1.0 { 1.0 } else { sample })
}

fn Model.faults(self) -> List<Fault> {
  kinds: List<(FaultKind, Bool)> = [
    (:bias, @bias != 0.0),
    (:drift, @drift != 0.0),
    (:stuck, @is_stuck),
  ]
  kinds.filter_map(((kind, is_active)) => if is_active {
    Fault { kind, sensor: @sensor }
  } else {
    none
  })
}

type Bench { system: System, perfect: System, models: List<Model>, flight: Flight, now: F64 = 0.0 }

fn Bench.new() -> Bench {
  var bench = Bench {
    system: aircraft(),
    perfect: aircraft(),
    models: List.filled_by(4, sensor => Model { sensor }),
    flight: level,
  }

  for sensor, edit model in bench.models { model.sample(0.0, [measure(bench.perfect, sensor)]) }
  bench
}

fn Bench.step(edit self, flight: Flight, beats: Int) {
  leg = Leg.new(@flight, flight, F64(beats) * beat)
  var moments: List<(F64, System)> = [(@now, @perfect)]
  for tick in 0..leg.ticks {
    @perfect.step(leg.flight_after(tick), leg.tick_seconds())
    moments.push((@now + F64(tick + 1) * leg.tick_seconds(), @perfect))
  }

  for count in 1..=beats {
    @now += beat
    for sensor, edit model in @models {
      model.drifted += model.drift * beat
      model.beats_to_sample -= 1
      if model.settings.period == 0.0 {
        if count == beats { model.sample(@now, [measure(@perfect, sensor)]) }
      } else if model.beats_to_sample == 0 {
        near = moments.filter(((time, _)) => time.is_near(@now, 0.005))
        model.sample(@now, near.map(((_, perfect)) => measure(perfect, sensor)))
      }
    }
  }

  @system.step(flight, leg.seconds)
  @flight = flight
}

fn Bench.jump(edit self, flight: Flight) {
  @perfect.jump(flight)
  for sensor, edit model in @models {
    if model.settings.period == 0.0 { model.sample(@now, [measure(@perfect, sensor)]) }
  }

  @system.jump(flight)
  @flight = flight
}

// A third of these are 0.
fn any_size(edit rng: random.Rng, limit: F64) -> F64 {
  if rng.below(3) == 0 { 0.0 } else { limit * (2.0 * rng.float() - 1.0) }
}

fn Bench.change_any_sensor(edit self, edit rng: random.Rng) {
  sensor = rng.below(4)
  edit model = @models[sensor]
  match rng.below(5) {
    0 => {
      model.bias = any_size(edit rng, 1000.0)
      @system.set_fault(Fault { kind: :bias, sensor }, model.bias)
    }
    1 => {
      model.drift = any_size(edit rng, 1000.0)
      if model.drift == 0.0 { model.drifted = 0.0 }
      @system.set_fault(Fault { kind: :drift, sensor }, model.drift)
    }
    2 => {
      model.is_stuck = rng.below(3) == 0
      @system.set_fault(Fault { kind: :stuck, sensor }, if model.is_stuck { 1.0 } else { 0.0 })
    }
    else => {
      period = any_size(edit rng, 40.0).abs().ceil() * beat
      noise = if period == 0.0 { 0.0 } else { any_size(edit rng, 50.0).abs() }
      resolution = any_size(edit rng, 20.0).abs().ceil() / 4.0
      model.settings = SensorSettings { period, resolution, noise, seed: rng.next() }
      model.samples = 0
      model.sample(@now, [measure(@perfect, sensor)])
      @system.configure_sensor(sensor, model.settings)
    }
  }
}

test "every sensor follows the model, through any calls" (seed: u32) {
  var rng = random.new(seed), bench = Bench.new()
  for _ in 0..45 {
    match rng.below(9) {
      0 => {
        severity = any_size(edit rng, 0.3).abs()
        bench.system.set_fault(leak, severity)
        bench.perfect.set_fault(leak, severity)
      }
      1..=3 => {
        flight = cruise(5000.0 + any_size(edit rng, 20.0), 100.0 + any_size(edit rng, 10.0))
        bench.step(flight, 1 + rng.below(40))
      }
      4 => bench.jump(cruise(5000.0 + any_size(edit rng, 20.0), 100.0 + any_size(edit rng, 10.0)))
      else => bench.change_any_sensor(edit rng)
    }

    for sensor, model in bench.models {
      reading = bench.system.read(sensor)
      expect model.may_show.any(value => value.is_near(reading.indicated, 1e-4))
      expect reading.sample_time == model.time
      expect reading.faults == bench.perfect.read(sensor).faults + model.faults()
    }
  }
}
