// Turns what one sensor measures into samples. Sizes are in the sensor's unit, which is Pa, or m/s
// for a climb sensor. Times are in seconds since the system was made.

import ./refusal { check_zero_or_range }

// How a sensor samples. Sizes are in Pa, or in m/s for a climb sensor. All are 0 at first.
pub data SensorSettings {
  resolution: F64 = 0.0,  // From 0.000001 to 10,000, or 0 for no rounding.
}

pub fn SensorSettings.check(self) {
  check_zero_or_range("resolution", @resolution, 1e-6, 10_000.0)
}

pub type Sampler {
  settings: SensorSettings = SensorSettings {},
  pub readonly value: F64,  // Of the latest sample.
  pub readonly time: F64 = 0.0,
}

pub fn Sampler.new(measure: F64) -> Sampler { Sampler { value: measure } }

pub fn Sampler.configure(edit self, settings: SensorSettings, now: F64, measure: F64) {
  @settings = settings
  @sample(now, measure)
}

pub fn Sampler.sample(edit self, time: F64, measure: F64) {
  @time = time
  @value = rounded(measure, @settings.resolution)
}

fn rounded(value: F64, resolution: F64) -> F64 {
  if resolution == 0.0 { return value }

  // Adding zero turns -0 into 0, so that equal samples have equal bits.
  (value / resolution).round() * resolution + 0.0
}
