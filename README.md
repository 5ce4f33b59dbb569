# pitot: flight instruments that lie

This library makes believable bad readings of airspeed, altitude and climb rate, so that you can try out your fault monitors on a desktop. It's written in Stet, and you call it from C.

Your program keeps the flight path and the monitors, and describes the tubes that bring outside air to the sensors. The library steps air through those tubes as ice grows, heaters melt it, tubes kink and fittings leak. Sensors can also have noise, and can be biased, drift or stick. Each reading gives you what the instrument shows, the true value, and the active faults that can reach that sensor.

## Build it

You need `stet` and a C compiler. Run this, and the other commands below, in the project's top folder. It runs the proofs and the tests, and then writes out/pitot.h and out/libpitot.a.

```sh
stet release pitot.stet --lib c -o out
```

## A first program

A **system** is an aircraft's lines and sensors. A **line** is some **chambers**, which hold air, and some **passages**, which air flows through. Any number of sensors can tap its chambers.

This program is hosts/c/taped_port.c. Its one line is a chamber with an altimeter and a static port, which is a hole to the air outside. It tapes over the port, and climbs for a minute.

```c
// Climbs from 100 m to 700 m with tape on the static port.
#include <stdio.h>
#include "pitot.h"

int main(void) {
  pitot_Chamber cavity = {.volume = 100e-6};
  pitot_Passage port = {.kind = pitot_Passage_opening,
                        .opening = {.chamber = 0, .faces = pitot_Air_outside, .bore = 0.002}};
  pitot_LineLayout line = {.chambers = {&cavity, 1, 0}, .passages = {&port, 1, 0}};
  pitot_Sensor altimeter = {.kind = pitot_Sensor_altitude, .altitude = {.line = 0, .chamber = 0}};
  pitot_Flight flight = {.altitude = 100, .true_airspeed = 70, .air_temperature = 288,
                         .line_temperature = 293, .cabin_pressure = 100000};

  pitot_SystemOrRefusal made = pitot_System_new((pitot_LineLayoutSlice){&line, 1},
                                                (pitot_SensorSlice){&altimeter, 1}, &flight);
  if (made.kind != pitot_SystemOrRefusal_ok) return 1;  // made.failed.message says why.
  pitot_System *system = &made.ok;

  pitot_Fault tape = {.kind = pitot_FaultKind_blockage, .line = 0, .passage = 0};
  if (pitot_System_set_fault(system, &tape, 1).kind != pitot_NothingOrRefusal_ok) return 1;
  flight.altitude = 700;
  if (pitot_System_step(system, &flight, 60).kind != pitot_NothingOrRefusal_ok) return 1;

  pitot_ReadingOrRefusal read = pitot_System_read(system, 0);
  if (read.kind != pitot_ReadingOrRefusal_ok) return 1;
  printf("shows %.0f m at %.0f m, with %zu fault\n",
         read.ok.indicated, read.ok.true_value, read.ok.faults.size);

  pitot_drop_Reading(&read.ok);
  pitot_drop_System(system);
}
```

Once you've built the library, compile the program and run it:

```sh
cc -O2 -iquote out hosts/c/taped_port.c out/libpitot.a -pthread -lm -o out/taped_port
out/taped_port
```

The tape has trapped the air from 100 m, so it prints:

```
shows 100 m at 700 m, with 1 fault
```

## Lines and their faults

Units are SI, and parts are named by their positions in your arrays. out/pitot.h gives each number's range, and hosts/c/aircraft.c is a whole aircraft to start from.

| Passage | It joins a chamber to | Its faults |
|-|-|-|
| `tube` | another chamber of the line | `blockage` |
| `opening` | oncoming air (a pitot mouth), outside air (a static port or a drain), or the cabin | `ice`, `blockage` |
| `leak_site` | any of those three, but only while it leaks | `leak` |

The severity of a passage's fault is from 0, which is healthy, to 1. It's the share of the bore that ice or a blockage closes, or that a leak opens. Ice also grows and melts by itself, and an opening can have a heater to melt it.

## Sensors

An altimeter measures its chamber's pressure, in Pa. An airspeed sensor taps two chambers, and measures the pitot pressure minus the static pressure, also in Pa. A climb sensor measures its chamber's rate of climb, in m/s, after a lag that you give it. The sizes below are in those units.

A sensor takes **samples**. A sample is the measure plus bias, drift and noise, rounded to the nearest multiple of the resolution, with halves away from zero. A value that's short of a half by less than 0.00000002 is too near to tell, and counts as the half. The sample is then converted to what the instrument shows, and an altimeter takes anything under 1 Pa as 1 Pa. A reading shows the latest sample, with its `sample_time` in seconds since the system was made, beside the present true value.

A new sensor is perfect, and samples at the end of each step. This gives sensor 0 a period, a resolution and noise, and then starts it drifting:

```c
pitot_SensorSettings settings = {.period = 0.05, .resolution = 1, .noise = 3, .seed = 7};
if (pitot_System_configure_sensor(system, 0, &settings).kind != pitot_NothingOrRefusal_ok) return 1;

pitot_Fault drift = {.kind = pitot_FaultKind_drift, .sensor = 0};
if (pitot_System_set_fault(system, &drift, 5).kind != pitot_NothingOrRefusal_ok) return 1;
```

| Setting, 0 at first | Range | What it does |
|-|-|-|
| `period` | 0, or 0.001 to 3,600 s | The sensor samples as it's given settings and each period after, measuring within 5 ms of that moment. With 0, it samples then and at the end of each step |
| `resolution` | 0, or 0.000001 to 10,000 | With 0, there's no rounding |
| `noise` | 0 to 10,000 | The standard deviation of normal noise, independent between samples and between sensors. It needs a period |
| `seed` | Any 64 bits | A draw depends only on this, the sensor's number, and how many samples have fallen due since the settings were given |

| A sensor's own fault | Its severity, where 0 clears it |
|-|-|
| `bias` | A fixed error, from -100,000 to 100,000 |
| `drift` | How fast an error grows, from -1,000 to 1,000 a second |
| `stuck` | 1 to keep showing what it shows now |

A `pitot_Fault` names these by `sensor`, and a passage's faults by `line` and `passage`. The fields that don't apply are ignored in a call, and are 0 in a reading. Name the fields in your initializers, since `-Wextra` warns of a list that stops before `sensor`.

## The calls

| `pitot_System_…` | What it does |
|-|-|
| `new` | Makes a healthy, settled system, with its heaters on |
| `step` | Flies steadily to the next point of your path |
| `jump` | Goes at once to level flight at another point, with the lines settled, as "Jumping" below describes |
| `set_fault`, `severity` | Set or get a fault's severity |
| `set_heater` | Switches an opening's heater |
| `configure_sensor` | Gives a sensor its period, resolution, noise and seed |
| `read`, `pressure` | Read a sensor, or a chamber's pressure |

Free each system, reading and refusal with its `pitot_drop_…` function. A call with a bad number or index is refused with a message, and changes nothing.

A `kind` or a `faces` that isn't one of the header's constants is a mistake in your program. It stops the call, which aborts the program unless the call is inside `pitot_TRY`.

**A call that's stopped inside `pitot_TRY` loses any system that it edits,** as `set_fault` does with an unknown `kind`. You mustn't use that system again, even to free it. The calls that edit one are `step`, `jump`, `set_fault`, `set_heater` and `configure_sensor`. If you gave `pitot_TRY` a heap, any stopped call also loses everything that was made with that heap.

## Jumping

To try one set of faults at many heights and speeds, jump to each point, given as you give one to a step. You can jump at any time, also to where you already are.

```c
flight.altitude = 10000;
flight.true_airspeed = 220;
if (pitot_System_jump(system, &flight).kind != pitot_NothingOrRefusal_ok) return 1;
```

- The aircraft is at once in level flight there, and the next step starts from that point. The true climb rate is 0, and so is every climb sensor's lagged rate.
- Each chamber has the pressure that holding that point would bring it to in the end, however long that would take, with the ice and the other faults as they are now. A sealed part keeps its air, evened out among its chambers at the new line temperature.
- It takes no time, so no drift builds up, and no ice grows or melts. Faults, heater switches and settings stay as they are.
- A sensor with period 0 samples as the jump ends, as it does after a step. One with a period shows its latest sample until the next falls due, when it would have anyway.
- A point that a step would refuse is refused, and changes nothing.

## The trial

hosts/c/trial.c is a larger program to copy. It flies an aircraft that has three of each instrument through a climb in a freezing cloud, once for each of eight scenarios, and scores the two monitors in hosts/c/monitor.h. The voting monitor takes the middle one of three readings, and raises an alarm when they disagree. The other raises one when a reading is frozen.

```sh
cc -O2 -iquote out hosts/c/trial.c hosts/c/aircraft.c out/libpitot.a -pthread -lm -o out/trial
out/trial                   # how the monitors do on eight flights
out/trial all-probes-iced   # one flight's readings, as CSV, with faults as kind:line:passage or kind:sensor
```

These are some of the report's rows. The worst error is that of any one instrument, in m or m/s. The times are how long the voting monitor's alarm was on, how long its vote was wrong, and how long the vote was wrong with no alarm. That monitor catches one iced probe, misses three that freeze together, and outvotes the only good altimeter when the other two share a leak.

```
scenario         quantity  worst error  alarm (s)  wrong vote (s)  missed (s)
healthy          altitude          0.7          0               0           0
one-probe-iced   airspeed        113.2        164               0           0
all-probes-iced  airspeed         78.6          0             153         153
shared-leak      altitude        475.9        188             190           2
kinked-tube      altitude        170.1        138               0           0
```

A second table has three flights with noisy sensors, and says when each monitor first raises its alarm. An altimeter that sticks in level flight, at 10 s, agrees with the others until the climb. One that drifts, from 30 s, never looks frozen.

```
scenario         quantity  worst error  alarm (s)  wrong vote (s)  missed (s)  voting at (s)  frozen at (s)
noisy-healthy    altitude          2.6          0               0           0          never          never
altimeter-drifts altitude        131.0         94               0           0          126.4          never
altimeter-sticks altitude       1999.5        178               0           0           42.0           12.0
```

## Scoring monitors by the fault list

A reading lists the faults that are active now. If you score your monitors by that list, allow for these:

- A stuck sensor that you free shows its old value, with no fault listed, until its next sample.
- A fault that you clear isn't listed while its error dies away.
- Only a blockage or ice of exactly 1 seals a passage. A jump settles through a blockage of 0.9999999999999999, though steps show no flow.

## The model

- Air is an ideal gas at the line temperature that you give. Its flow meets friction and end losses. There's no acoustic resonance or position error.
- Friction along a tube or an opening costs f × length / bore dynamic pressures, on top of the end losses and the friction that even a hole in a thin wall has. The bore is what ice and blockage leave, and walls are taken to be smooth. The Darcy factor f goes by the Reynolds number, Re, which is density × speed × bore / viscosity:
  - 64 / Re up to Re 2,000;
  - 0.3164 / Re^0.25 from Re 4,000 up;
  - between them, a straight line in Re from the one end's value to the other's.
- Each step is cut into implicit **ticks** of at most 5 ms, whose flows are solved almost to a float's last digit. The trial's aircraft runs about 400 to 1,000 times as fast as real time, depending on the machine and the flight.
- A climb sensor takes a move of under a nanometer in one tick for rounding, and ignores it. Even in the shortest steps, that costs at most 0.001 m/s.
- An opening is as warm as the outside air, plus ram warming and its heater. Below freezing it collects the cloud water that strikes it, and above freezing its ice melts at 0.005 mm/s for each kelvin. That's believable, but isn't fitted to any real probe.
- Instruments are calibrated to the standard atmosphere, and airspeed is right above Mach 1 too.

## What's proved

These hold for every layout, in every call that returns. They're mostly about what a call leaves alone, and none says that a pressure or a sample is right.

- Faults and heaters on lines that a sensor doesn't tap never change its indicated value, its sample time or its true value, by even one bit.
- A sensor's settings and faults never change the air in a line, a true value, or another sensor's reading, by even one bit.
- A stuck sensor keeps showing one value, through steps, jumps, new settings and other faults.
- A sealed line, or a sealed part of one, keeps exactly its air through a jump, and through a step unless the ice that seals it thaws. It's sealed if each way out is completely blocked, is iced shut, or is a leak site that isn't leaking.
- A reading lists, once each, exactly the active faults on passages that open tubes connect to its sensor, and that sensor's own.
- A new system has your passages and sensors, no faults, every setting 0, and every heater on.
- Setting a fault sets that one, and switching a heater switches that one. Neither changes anything else. Giving a sensor settings leaves its faults as they are.
- A step leaves every blockage, leak and heater switch, and every sensor's settings and faults, as they were. It changes ice only in openings.
- A jump leaves the clock, the ice, every other fault, and every heater switch and setting as they were. A sensor with a period keeps its latest sample through it.
- True values come from the flight path alone, so no fault changes them. The altitude is your latest, and the climb rate is the last step's change in altitude over its time, or 0 after a jump.
- A call is refused if a number that you give is out of range, or a part doesn't exist or doesn't suit it. Any other call is accepted, with one exception: the proof says nothing either way about a chamber whose own volume is under 0.1 ml.
- A refused call changes nothing.

## What's only tested

Tests check these on chosen and random cases, and no proof covers them.

### Air and ice

- The physics agrees with published tables, textbook lag, and the classic failures, such as an airspeed that follows altitude. Random lines agree with a slow explicit model, through faults, ice and changing weather, below Mach 1.
- A new system starts settled, with your volumes and lags, and stays as it is in steady flight. Healthy instruments settle on the true values, and the formula for the true value of airspeed is right.
- Friction follows the rule above, with no jump between its laws, and a steady leak settles on one reading whatever the length of the steps. Flows below Re 2,000, and passages with no length, agree with laminar friction alone.
- One long step gives what many short ones do. After a sudden fault, each chamber gains or loses just what its passages can carry.
- Ice grows, and thaws, when and as fast as the model says. It stays from 0 to 1, and never grows in dry air.
- A jump gives the pressures that holding its point would, even through the slightest leak, and brings climb sensors to rest. Level flight then leaves the pressures where they are, to within a part in ten million, unless the ice changes.

### Sensors

- Each sensor shows what's in the chambers that it taps.
- In a steady climb or descent with steady faults, once the line has settled, a climb sensor of any lag shows the model's rate. It's within 1% or 0.01 m/s, whichever is more, whether your steps are long, short or uneven.
- Samples fall due at the right times, and have the right bias, drift, noise and rounding. Random calls agree with a slow model that takes every sample.
- A stuck sensor's sample times go on, and once it's freed, its next sample is right.
- A sensor with period 0 samples as a jump ends, and one with a period keeps the times and the noise of its later samples.
- In steady level flight with settled lines, a sensor with no noise or drift whose value is on a half rounds it away from zero at every sample.
- Noise is normal and independent. A sample's time and noise don't depend on the length of the steps, or on how often you read.

### Faults and calls

- A completely blocked tube protects the readings beyond it, on the same line.
- A fault that you set and that a reading doesn't list makes no difference to it, and a reading lists its faults in a fixed order.
- A chamber of under 0.1 ml is accepted just if its halves of the tubes that join it bring it up to that.
- A refusal has the right reason and message.
- Numbers at the ends of their ranges give finite readings.
- The C programs work as described here. A caller can carry on, with `pitot_TRY`, after an unknown `kind` or `faces` in a call that edits no system.

## What's checked at run time

No proof says that every call returns. The library checks these as it runs, and a bug that broke one would stop the call, just as an unknown `kind` does.

- Each index is in range, and no sum of whole numbers overflows.
- Each amount of air that goes into or out of a chamber is a finite number.
- The search for the speed of a flow above Re 2,000, in one passage, ends within its limit of passes.

Nothing checks that a line's flows and pressures end up agreeing. A tick corrects its flows up to 50 times, and a new line or a jump takes up to 100 passes. One that runs out just goes on with what it has, so that these are enough is only tested.

## Working on it

```sh
stet test --fix                  # after each edit
stet prove --thorough            # before a change lands,
stet test --thorough --scripts   # along with this, which also tests the C programs
```

| Where | What's there |
|-|-|
| pitot.stet | The calls that C can make, and the claims that are proved of them |
| flying.stet | How a step ticks the lines and samples the sensors |
| terms.stet, isolation.stet | The terms that those claims use, and the laws on what a fault can't change |
| src/line.stet, src/line/ | One line, with its faults, its heaters, its tick and its jump |
| src/solver.stet | How a line's flows and pressures are found |
| The rest of src/ | The parts, the sensors and the physics, with their tests beside them |
| pitot.tests, tests/ | Tests of whole systems. A file in tests/ has one subject, and tests/helpers/ has what they share |
| hosts/c/ | The C programs and their tests, which test/hosts.sh runs |
| NOTES.md | The rules that must always hold, and the finer ones that this page leaves out |
