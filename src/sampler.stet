// Turns what one sensor measures into samples. Sizes are in the sensor's unit, which is Pa, or m/s
// for a climb sensor. Times are in seconds since the system was made.

pub type Sampler {
  pub readonly value: F64,  // Of the latest sample.
  pub readonly time: F64 = 0.0,
}

pub fn Sampler.new(measure: F64) -> Sampler { Sampler { value: measure } }

pub fn Sampler.sample(edit self, time: F64, measure: F64) {
  @time = time
  @value = measure
}
