// What can go wrong with a passage.

import ./passage { Passage }

// A fault has a severity from 0 to 1, and is active when that's above 0.
pub type FaultKind =
  // It closes that share of an opening's bore, and grows and melts by itself.
  | ice
  // A kink or water in a tube, or tape or an insect on an opening. It closes that share of the
  // bore.
  | blockage
  // It opens a leak site to that share of its bore.
  | leak

pub data Fault { kind: FaultKind, line: Int, passage: Int }

pub table can_have(passage: Passage, kind: FaultKind) -> Bool {
  :opening(_)             | :ice      => true
  :tube(_) or :opening(_) | :blockage => true
  :leak_site(_)           | :leak     => true
  _                       | _         => false
}

// The state of one passage.
pub data Condition {
  ice: F64 = 0.0,
  blockage: F64 = 0.0,
  leak: F64 = 0.0,
  is_heater_on: Bool = true,
}

pub fn Condition.severity(self, kind: FaultKind) -> F64 {
  match kind {
    :ice => @ice
    :blockage => @blockage
    :leak => @leak
  }
}

pub fn Condition.set_severity(edit self, kind: FaultKind, severity: F64) {
  match kind {
    :ice => @ice = severity
    :blockage => @blockage = severity
    :leak => @leak = severity
  }
}

// Adds this passage's active faults.
pub fn Condition.list_faults(self, line: Int, passage: Int, edit faults: Set<Fault>) {
  claim every fault: Fault {
    faults.has(fault)
      == ((old faults).has(fault)
        or (fault.line == line and fault.passage == passage and @severity(fault.kind) > 0.0))
  }

  for kind in FaultKind.all {
    if @severity(kind) > 0.0 { faults.add(Fault { kind, line, passage }) }
  }
}

pub fn Condition.is_open(self, passage: Passage) -> Bool {
  match passage {
    :tube(_) => @blockage < 1.0
    :opening(_) => @blockage < 1.0 and @ice < 1.0
    :leak_site(_) => @leak > 0.0
  }
}

// Returns the diameter that air can get through.
pub fn Condition.clear_bore(self, passage: Passage) -> F64 {
  passage.bore() * if passage is :leak_site(_) { @leak } else { (1.0 - @ice) * (1.0 - @blockage) }
}
