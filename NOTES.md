# Notes

## Open questions about the spec
None.

## Rules that must always hold
1. A line's fault never changes the reading of an instrument that isn't connected to that line. A sensor's settings and faults never change the air in a line, a true value, or another sensor's reading, by even one bit.
2. A completely sealed line, or a sealed part of one, keeps exactly the air that it has trapped, through steps and jumps.
3. A reading lists every active fault that can reach it, including its sensor's own, once, and no other, even when all the sensors agree.
4. The true values come from the flight path alone, and healthy instruments settle on them, apart from the noise and rounding that they're given.
5. The errors are the ones a pilot is taught to expect, whether the caller's steps are long, short or uneven. So in any steps:
   - A steady leak in steady flight settles on a steady reading, apart from a sensor's own noise and drift. For that, a passage's flow has no jump where its friction changes from one law to the next.
   - In a steady climb or descent with steady faults, once the line has settled, a climb sensor of any lag measures the rate that README.md's model gives, within 1% or 0.01 m/s, whichever is more.
   - A sample has the same time and the same noise.
6. The same calls give the same readings, however often the caller reads.
7. A call with a bad number is refused and changes nothing. No accepted call gives a reading that isn't a finite number. This rule doesn't cover a `kind` or `faces` that isn't one of the header's constants.
8. A jump changes no fault, heater switch or setting, and no later sample's time or noise. After it, level flight at that point leaves the lines' pressures where they are, unless ice grows or melts.
9. In steady level flight with settled lines, a sensor with no noise or drift whose value is on a half rounds it away from zero at every sample.

## Other rules

### Lines
- A line has tens or hundreds of chambers. There's no limit, but making one, reading it and settling it in a jump can take time by the square of that number.
- A part of a line that has no opening starts with outside air.
- Sealed air keeps its mass, so its pressure follows the line's temperature.
- A passage's friction follows one rule in both directions, and in a new system, a step and a jump alike.
- A tick's flows are those that the pressures at its end drive. So a climb sensor with almost no lag shows the mean rate over the latest tick, and a change that's quicker than a tick is spread over it.
- A tiny chamber with hundreds of wide passages may even out more slowly than their bores suggest, since flows are limited to keep rounding from emptying it.

### Faults and heaters
- A fault is active whenever its severity isn't 0. A reading lists it as soon as it's set, though pressures only change in a step or a jump, and a sensor's own fault only shows from its next sample.
- A fault reaches a reading when air can get from the sensor to its passage, however small the error. A completely blocked tube is listed on both sides, and hides what's beyond it.
- Faults are listed by passage and then by kind, with an airspeed sensor's pitot side first. The sensor's own come last: bias, drift, and then stuck.
- Healthy lag isn't a fault, nor is a heater that's switched off.
- Ice and a blockage on the same opening are both listed, and each narrows what the other leaves. A blockage doesn't change how fast the ice's severity grows or falls.
- Ice stays as it is in cold, dry air, and melted ice leaves no water in the line.
- Switching a heater is refused if the opening has none.

### Sensors
- True values are calibrated airspeed and pressure altitude.
- Airspeed shows 0 when the pitot pressure is below the static pressure.
- An open drain makes a healthy airspeed read slightly low, by about 0.02% in the trial's aircraft.
- A sample that's due in the middle of a step is measured at the end of the step's nearest tick. Its time and its drift are those of the moment that it was due.
- A sample that's due up to half a microsecond after a step's end belongs to that step, so its time can be that far ahead of the steps' total.
- A sample that a jump takes has the sensor's bias, its drift so far and its rounding, like any other.
- Giving a sensor the settings that it already has still starts its period and its seed's draws again.
- A new rate of drift keeps the error that has built up, and rate 0 clears it.
- Once a stuck sensor is freed, its next sample is as if it had never stuck.
