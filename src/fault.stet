// What can go wrong with a passage or a sensor.

import ./passage { Passage }
import ./refusal { check_range }

// A fault is active when its severity isn't 0. For the first three, which are a passage's, that's
// from 0 to 1. The rest are a sensor's own, and are in Pa, or in m/s for a climb sensor.
pub type FaultKind =
  // It closes that share of an opening's bore, and grows and melts by itself.
  | ice
  // A kink or water in a tube, or tape or an insect on an opening. It closes that share of the
  // bore.
  | blockage
  // It opens a leak site to that share of its bore.
  | leak
  // A fixed error, from -100,000 to 100,000.
  | bias
  // An error that grows by -1,000 to 1,000 a second. A new rate keeps what has built up, and 0
  // clears that too.
  | drift
  // At 1, the sensor keeps showing what it showed as it stuck. At 0 it's free.
  | stuck

pub table FaultKind.is_of_sensor(self) -> Bool {
  :ice or :blockage or :leak => false
  :bias or :drift or :stuck  => true
}

// A passage's fault is named by `line` and `passage`, and a sensor's own by `sensor`. The fields
// that don't apply are ignored in a call, and are 0 in a reading.
pub data Fault { kind: FaultKind, line: Int = 0, passage: Int = 0, sensor: Int = 0 }

pub table can_have(passage: Passage, kind: FaultKind) -> Bool {
  :opening(_)             | :ice      => true
  :tube(_) or :opening(_) | :blockage => true
  :leak_site(_)           | :leak     => true
  _                       | _         => false
}

// The state of one passage.
pub data Condition {
  ice: F64 = 0.0,
  blockage: F64 = 0.0,
  leak: F64 = 0.0,
  is_heater_on: Bool = true,
}

pub fn Condition.severity(self, kind: FaultKind) -> F64 {
  match kind {
    :ice => @ice
    :blockage => @blockage
    :leak => @leak
    :bias | :drift | :stuck => 0.0
  }
}

pub fn Condition.set_severity(edit self, kind: FaultKind, severity: F64) {
  check_range("severity", severity, 0.0, 1.0)
  match kind {
    :ice => @ice = severity
    :blockage => @blockage = severity
    :leak => @leak = severity
    :bias | :drift | :stuck => panic("only a sensor has this fault")
  }
}

// Adds this passage's active faults.
pub fn Condition.list_faults(self, line: Int, passage: Int, edit faults: Set<Fault>) {
  claim every fault: Fault {
    faults.has(fault)
      == ((old faults).has(fault)
        or (fault == Fault { kind: fault.kind, line, passage } and @severity(fault.kind) > 0.0))
  }

  for kind in FaultKind.all {
    if @severity(kind) > 0.0 { faults.add(Fault { kind, line, passage }) }
  }
}

pub fn Condition.is_open(self, passage: Passage) -> Bool {
  match passage {
    :tube(_) => @blockage < 1.0
    :opening(_) => @blockage < 1.0 and @ice < 1.0
    :leak_site(_) => @leak > 0.0
  }
}

// Returns the diameter that air can get through.
pub fn Condition.clear_bore(self, passage: Passage) -> F64 {
  passage.bore() * if passage is :leak_site(_) { @leak } else { (1.0 - @ice) * (1.0 - @blockage) }
}
