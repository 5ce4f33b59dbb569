// Switches the heaters of a line's openings.

part of line

pub fn Line.check_heater(self, passage: Int) {
  check_index("passage", passage, @conditions.size)
  if not (@plumbing.passages[passage] is :opening(opening) and opening.heating > 0.0) {
    fail Refusal { reason: :wrong_part, message: "passage {passage} has no heater" }
  }
}

pub fn Line.set_heater(edit self, passage: Int, is_on: Bool) {
  @conditions[passage].is_heater_on = is_on
}
