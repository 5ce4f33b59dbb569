// Sets a line's faults, and lists the ones that reach a chamber.

part of line

pub fn Line.check_fault(self, passage: Int, kind: FaultKind) {
  check_index("passage", passage, @conditions.size)
  if not can_have(@plumbing.passages[passage], kind) {
    fail Refusal { reason: :wrong_part, message: "passage {passage} can have no {kind.name}" }
  }
}

pub fn Line.severity(self, passage: Int, kind: FaultKind) -> F64 {
  @conditions[passage].severity(kind)
}

pub fn Line.set_severity(edit self, passage: Int, kind: FaultKind, severity: F64) {
  @conditions[passage].set_severity(kind, severity)
}

// Adds the faults that reach a chamber, unless they're listed already. `number` is this line's.
pub fn Line.list_faults(self, number: Int, chamber: Int, edit faults: Set<Fault>) {
  claim every fault: Fault {
    faults.has(fault)
      == ((old faults).has(fault) or (fault.line == number and @reaches(fault, chamber)))
  }

  reached = connected_chambers(@plumbing.passages, @conditions, @air.size, chamber)
  for at, passage in @plumbing.passages {
    invariant every fault: Fault {
      faults.has(fault)
        == ((old faults).has(fault)
          or (fault.line == number and fault.passage < at and @reaches(fault, chamber)))
    }

    if reached[passage.start()] or (passage is :tube(tube) and reached[tube.to]) {
      @conditions[at].list_faults(number, at, edit faults)
    }
  }
}
