// Adds up the caller's steps. A plain sum of hours of short steps would be off by microseconds,
// and that's enough to put a sample in the wrong step.

pub type Stopwatch {
  sum: F64 = 0.0,
  lost: F64 = 0.0,  // What rounding has left out of the sum.
}

pub fn Stopwatch.new() -> Stopwatch { Stopwatch {} }

pub fn Stopwatch.seconds(self) -> F64 { @sum + @lost }

// This is Neumaier's compensated sum.
pub fn Stopwatch.after(self, seconds: F64) -> Stopwatch {
  (larger, smaller) = (max(@sum, seconds), min(@sum, seconds))
  sum = larger + smaller
  Stopwatch { sum, lost: @lost + (smaller - (sum - larger)) }
}
