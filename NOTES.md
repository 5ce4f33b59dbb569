# Notes

## Open questions about the spec
- **Which speed is the "true value"?** Here it's the calibrated airspeed, which a perfect instrument would show, so that indicated minus true is the error and nothing else. The caller already has the true airspeed. Altitude is pressure altitude, for the same reason.
- **When can a fault "reach" a reading?** Here, when air can get from the sensor to the faulty passage. A tube that's blocked completely is listed on both of its sides, and hides the faults beyond it. How large the error is plays no part.
- **Is lag a fault? Is a dead heater?** Here neither is. Healthy lines lag, and the blockage or the ice that makes them lag more is what's listed.
- **Should long tubes have turbulent friction?** Here they don't, so a large leak at the far end of one gives too small an error. At 5,000 m, a 1.5 mm leak from a 90 kPa cabin, behind 6 m of 4 mm tube, reads 1,390 m low. With turbulent friction it would be about 2,300 m.
- **Should an unknown `kind` or `faces` be refused?** Here it aborts the program, or stops a call that's inside `pitot_TRY`. To be refused, they'd have to be plain integers, and a passage or a sensor couldn't be a union.
- **Will a line have thousands of chambers?** Here it's taken to have tens or hundreds. Making and reading a line can take time by the square of that number: a read at the end of a chain takes 0.1 ms with 300, and 12 ms with 3,000. Keeping a list of each chamber's tubes would mend that, with a longer proof.

## Rules that must always hold
1. A fault never changes the reading of an instrument that isn't connected to its line.
2. A completely sealed line, or a sealed part of one, keeps exactly the air that it has trapped.
3. A reading lists every active fault that can reach it, once, and no other, even when all the sensors agree.
4. The true values come from the flight path alone, and healthy instruments settle on them.
5. The errors are the ones a pilot is taught to expect, whatever the length of the caller's steps.
6. A call with a bad number is refused and changes nothing. No accepted call gives a reading that isn't a finite number.

## Other rules
- A fault is active whenever its severity is above 0. A reading lists it as soon as it's set, though pressures only change in a step.
- A fault that's cleared is no longer listed, even while the error that it left is dying away.
- Ice and a blockage on the same opening are both listed, and each narrows what the other leaves. A blockage doesn't change how fast the ice's severity grows or falls.
- Faults are listed by passage and then by kind, with an airspeed sensor's pitot side first.
- Sealed air keeps its mass, so its pressure follows the line's temperature.
- A part of a line that has no opening starts with outside air.
- A tiny chamber with hundreds of wide passages may even out more slowly than their bores suggest, since flows are limited to keep rounding from emptying it.
- Flows are solved to within 1% in each tick, so a climb sensor with almost no lag can flicker by a fraction of a percent.
- Airspeed shows 0 when the pitot pressure is below the static pressure.
- An open drain makes a healthy airspeed read slightly low, by about 0.02% in the trial's aircraft.
- Ice stays as it is in cold, dry air, and melted ice leaves no water in the line.
- Switching a heater is refused if the opening has none.
