// Checks the numbers that come from C. They arrive as plain numbers and not as ranged types, since
// breaking a type's range would abort the caller, where a refusal tells it what to mend.

pub type Reason =
  | out_of_range  // A quantity is outside its range, or isn't a number.
  | no_such_part  // An index names no line, chamber, passage or sensor.
  | wrong_part    // The part exists, but can't be used in that way.

// Why a call was refused. A refused call changes nothing.
pub data Refusal { reason: Reason, message: Text }

// Returns this refusal with the part that it's about, such as "line 2", before its message.
pub fn Refusal.about(self, subject: Str) -> Refusal {
  Refusal { reason: @reason, message: "{subject}: {@message}" }
}

pub fn check_range(name: Str, value: F64, low: F64, high: F64) {
  claim succeeds == (low <= value <= high)

  if not low <= value <= high {
    fail Refusal {
      reason: :out_of_range,
      message: "{name} is {value}, but must be from {low} to {high}",
    }
  }
}

pub fn check_zero_or_range(name: Str, value: F64, low: F64, high: F64) {
  claim succeeds == (value == 0.0 or low <= value <= high)

  if not (value == 0.0 or low <= value <= high) {
    fail Refusal {
      reason: :out_of_range,
      message: "{name} is {value}, but must be 0, or from {low} to {high}",
    }
  }
}

pub fn check_index(noun: Str, index: Int, count: Int) {
  claim succeeds == (0 <= index < count)

  if not 0 <= index < count {
    fail Refusal { reason: :no_such_part, message: "there is no {noun} {index}" }
  }
}
