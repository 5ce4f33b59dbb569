// Turns what one sensor measures into samples. Sizes are in the sensor's unit, which is Pa, or m/s
// for a climb sensor. Times are in seconds since the system was made.

import random
import ./fault { Fault, FaultKind }
import ./refusal { Refusal, check_range, check_zero_or_range }

// How a sensor samples. Sizes are in Pa, or in m/s for a climb sensor. All are 0 at first.
pub data SensorSettings {
  period: F64 = 0.0,      // From 0.001 to 3,600 s, or 0 to sample as each step or jump ends.
  resolution: F64 = 0.0,  // From 0.000001 to 10,000, or 0 for no rounding.
  noise: F64 = 0.0,       // A standard deviation, from 0 to 10,000. Any noise needs a period.
  seed: u64 = 0,          // Sensors with equal seeds still have independent noise.
}

pub fn SensorSettings.check(self) {
  check_zero_or_range("period", @period, 0.001, 3600.0)
  check_zero_or_range("resolution", @resolution, 1e-6, 10_000.0)
  check_range("noise", @noise, 0.0, 10_000.0)
  if @noise > 0.0 and @period == 0.0 {
    fail Refusal {
      reason: :out_of_range,
      message: "noise is {@noise}, but must be 0 if period is 0",
    }
  }
}

// Which sample is due, and when. The one that's taken as the settings are given is number 0.
pub data Due { number: Int, time: F64 }

// An error that grows steadily.
pub data Drift { rate: F64 = 0.0, since: F64 = 0.0, error_then: F64 = 0.0 }

fn Drift.error_at(self, time: F64) -> F64 { @error_then + @rate * (time - @since) }

fn Drift.with_rate(self, rate: F64, now: F64) -> Drift {
  Drift { rate, since: now, error_then: if rate == 0.0 { 0.0 } else { @error_at(now) } }
}

pub type Sampler {
  pub readonly settings: SensorSettings = SensorSettings {},
  configured_at: F64 = 0.0,
  pub readonly bias: F64 = 0.0,
  pub readonly drift: Drift = Drift {},
  pub readonly stuck: F64 = 0.0,  // 0 or 1.
  pub readonly latest: Due = Due { number: 0, time: 0.0 },
  pub readonly value: F64,  // Of the latest sample that it took while it wasn't stuck.
}

pub fn Sampler.new(measure: F64) -> Sampler { Sampler { value: measure } }

pub fn Sampler.configure(edit self, sensor: Int, settings: SensorSettings, now: F64, measure: F64) {
  @settings = settings
  @configured_at = now
  @sample(sensor, Due { number: 0, time: now }, measure)
}

pub fn Sampler.severity(self, kind: FaultKind) -> F64 {
  match kind {
    :bias => @bias
    :drift => @drift.rate
    :stuck => @stuck
    :ice | :blockage | :leak => 0.0
  }
}

pub fn Sampler.set_severity(edit self, kind: FaultKind, severity: F64, now: F64) {
  match kind {
    :bias => {
      check_range("bias", severity, -100_000.0, 100_000.0)
      @bias = severity
    }
    :drift => {
      check_range("drift", severity, -1000.0, 1000.0)
      @drift = @drift.with_rate(severity, now)
    }
    :stuck => {
      if severity != 0.0 and severity != 1.0 {
        fail Refusal { reason: :out_of_range, message: "stuck is {severity}, but must be 0 or 1" }
      }

      @stuck = severity
    }
    :ice | :blockage | :leak => panic("only a passage has this fault")
  }
}

// Adds this sensor's own active faults.
pub fn Sampler.list_faults(self, sensor: Int, edit faults: Set<Fault>) {
  claim every fault: Fault {
    faults.has(fault)
      == ((old faults).has(fault)
        or (fault == Fault { kind: fault.kind, sensor } and @severity(fault.kind) != 0.0))
  }

  for kind in FaultKind.all {
    if @severity(kind) != 0.0 { faults.add(Fault { kind, sensor }) }
  }
}

// A sample that's due this soon after a step's end belongs to that step.
const grace_seconds = 0.5e-6

// Returns the last sample of a step that ends at this time, if the step has any. The ones before it
// needn't be taken, since nobody could read them and no later sample depends on them.
pub fn Sampler.last_due(self, end: F64) -> Due? {
  if @settings.period == 0.0 { return Due { number: @latest.number + 1, time: end } }

  periods = (end - @configured_at + grace_seconds) / @settings.period
  number = periods.floor().to_int() else panic("no flight lasts for millions of years")
  if number <= @latest.number { return none }
  Due { number, time: @configured_at + F64(number) * @settings.period }
}

// A jump takes no time, so only a sensor with no period has a sample in it.
pub fn Sampler.due_in_jump(self, now: F64) -> Due? {
  if @settings.period == 0.0 { @last_due(now) } else { none }
}

pub fn Sampler.sample(edit self, sensor: Int, due: Due, measure: F64) {
  @latest = due
  if @stuck != 0.0 { return }

  error = @bias + @drift.error_at(due.time) + @noise(sensor, due.number)
  @value = rounded(measure + error, @settings.resolution)
}

// This is `sample` for claims, which can't call a method that edits.
pub fn Sampler.sampled(self, sensor: Int, due: Due, measure: F64) -> Sampler? {
  var sampler = copy self
  sampler.sample(sensor, due, measure)
  sampler
}

pub spec fn Sampler.has_faults_of(self, other: Sampler) -> Bool {
  identical(@bias, other.bias) and identical(@drift, other.drift) and identical(@stuck, other.stuck)
}

// Says whether two samplers are the same in everything but one fault.
pub spec fn Sampler.differs_only_in(self, other: Sampler, kind: FaultKind) -> Bool {
  identical(self, match kind {
    :bias => Sampler { ..other, bias: @bias }
    :drift => Sampler { ..other, drift: @drift }
    :stuck => Sampler { ..other, stuck: @stuck }
    :ice | :blockage | :leak => other
  })
}

// Each sample has a generator of its own, so its draw doesn't depend on which others were taken.
fn Sampler.noise(self, sensor: Int, number: Int) -> F64 {
  if @settings.noise == 0.0 { return 0.0 }

  var of_seed = random.new(@settings.seed)
  var of_sensor = random.stream(of_seed.next(), sensor)
  var of_sample = random.stream(of_sensor.next(), number)
  @settings.noise * of_sample.normal()
}

// A value that's short of a half by less than this counts as the half. It's more than a settled
// pressure wavers in its last digits, even at Mach 4, and far less than the finest resolution.
const half_tolerance = 2e-8

fn rounded(value: F64, resolution: F64) -> F64 {
  if resolution == 0.0 { return value }

  // Adding zero turns -0 into 0, so that equal samples have equal bits.
  ((value + half_tolerance.copysign(value)) / resolution).round() * resolution + 0.0
}
