// A short way to ask what a sensor shows.

import /pitot { System }

pub fn indicated(system: System, sensor: Int) -> F64 { system.read(sensor).indicated }
