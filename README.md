# pitot: flight instruments that lie

A library for C programs that simulates the air lines and pressure sensors behind airspeed, altitude and climb rate. You keep the flight path and the monitors, and describe the tubes. It steps air through them as ice grows, heaters melt it, tubes kink and fittings leak. Each reading has the indicated value, the true value, and the active faults that can reach that sensor.

## Build it and try it

```sh
stet release pitot.stet --lib c -o out
cc -O2 -iquote out hosts/c/trial.c hosts/c/aircraft.c out/libpitot.a -pthread -lm -o out/trial
out/trial                   # how a voting monitor does on five flights
out/trial all-probes-iced   # one flight's readings, as CSV, with faults as kind:line:passage
```

These are some of the report's rows. The monitor catches one iced probe, misses three that freeze together, and outvotes the only good altimeter when the other two share a leak.

```
scenario         quantity  worst error  alarm (s)  wrong vote (s)  missed (s)
healthy          altitude          0.7          0               0           0
one-probe-iced   airspeed        113.2        164               0           0
all-probes-iced  airspeed         78.6          0             153         153
shared-leak      altitude        475.9        188             190           2
kinked-tube      altitude        170.1        138               0           0
```

## Call it

This program takes off with tape on its static port. Compile it like the trial.

```c
#include <stdio.h>
#include "pitot.h"

int main(void) {
  pitot_Chamber cavity = {.volume = 100e-6};
  pitot_Passage port = {.kind = pitot_Passage_opening,
                        .opening = {.chamber = 0, .faces = pitot_Air_outside, .bore = 0.002}};
  pitot_LineLayout line = {.chambers = {&cavity, 1, 0}, .passages = {&port, 1, 0}};
  pitot_Sensor altimeter = {.kind = pitot_Sensor_altitude, .altitude = {.line = 0, .chamber = 0}};
  pitot_Flight flight = {.altitude = 100, .true_airspeed = 70, .air_temperature = 288,
                         .line_temperature = 293, .cabin_pressure = 100000};

  pitot_SystemOrRefusal made = pitot_System_new((pitot_LineLayoutSlice){&line, 1},
                                                (pitot_SensorSlice){&altimeter, 1}, &flight);
  if (made.kind != pitot_SystemOrRefusal_ok) return 1;  // made.failed.message says why.
  pitot_System *system = &made.ok;

  pitot_Fault tape = {.kind = pitot_FaultKind_blockage, .line = 0, .passage = 0};
  if (pitot_System_set_fault(system, &tape, 1).kind != pitot_NothingOrRefusal_ok) return 1;
  flight.altitude = 700;
  if (pitot_System_step(system, &flight, 60).kind != pitot_NothingOrRefusal_ok) return 1;

  pitot_ReadingOrRefusal read = pitot_System_read(system, 0);
  if (read.kind != pitot_ReadingOrRefusal_ok) return 1;
  printf("shows %.0f m at %.0f m, with %zu fault\n",  // shows 100 m at 700 m, with 1 fault
         read.ok.indicated, read.ok.true_value, read.ok.faults.size);

  pitot_drop_Reading(&read.ok);
  pitot_drop_System(system);
}
```

A **line** is some **chambers**, which hold air, and some **passages**. Any number of sensors can tap its chambers. Units are SI, and parts are named by their positions in your arrays. out/pitot.h gives each number's range, and hosts/c/aircraft.c is a whole aircraft to start from.

| Passage | It joins a chamber to | Its faults |
|-|-|-|
| `tube` | another chamber of the line | `blockage` |
| `opening` | oncoming air (a pitot mouth), outside air (a static port or a drain), or the cabin | `ice`, `blockage` |
| `leak_site` | any of those three, but only while it leaks | `leak` |

| `pitot_System_…` | What it does |
|-|-|
| `new` | Makes a healthy, settled system, with its heaters on |
| `step` | Flies steadily to the next point of your path |
| `set_fault`, `severity` | Set or get a fault's severity, from 0 to 1. Ice also grows and melts by itself |
| `set_heater` | Switches an opening's heater |
| `read`, `pressure` | Read a sensor, or a chamber's pressure |

Free each system, reading and refusal with its `pitot_drop_…` function. A bad number or index is refused with a message, but a `kind` or a `faces` that isn't one of the header's constants aborts the program, unless the call is inside `pitot_TRY`.

## The model

- Air is an ideal gas at the line temperature that you give. Its flow meets friction and end losses. There's no acoustic resonance or position error.
- Friction along a tube or an opening costs f × length / bore dynamic pressures, on top of the end losses and the friction that even a hole in a thin wall has. The bore is what ice and blockage leave, and walls are taken to be smooth. The Darcy factor f goes by the Reynolds number, Re, which is density × speed × bore / viscosity:
  - 64 / Re up to Re 2,000;
  - 0.3164 / Re^0.25 from Re 4,000 up;
  - between them, a straight line in Re from the one end's value to the other's.
- Steps are cut into implicit ticks of at most 5 ms. The trial's aircraft runs about 1,000 times as fast as real time.
- An opening is as warm as the outside air, plus ram warming and its heater. Below freezing it collects the cloud water that strikes it, and above freezing its ice melts at 0.005 mm/s for each kelvin. That's believable, but isn't fitted to any real probe.
- Instruments are calibrated to the standard atmosphere, and airspeed is right above Mach 1 too.

## What's proved

These hold for every layout, in every call that returns. Each says where its proof stops.

- Faults and heaters on lines that a sensor doesn't tap never change its indicated or true value, by even one bit. That a completely blocked tube protects the readings beyond it, on the same line, is only tested.
- A line, or any part of one, keeps exactly its air through a step if each way out is completely blocked, is a leak site that isn't leaking, or is iced shut and doesn't thaw. When ice thaws, and what pressure that air gives, are only tested.
- A reading lists, once each, exactly the active faults on passages that open tubes connect to its sensor. Their order is only tested.
- A new system has your passages and sensors, no faults, and every heater on. That it starts settled, with your volumes and lags, is only tested.
- Setting a fault sets that one, and switching a heater switches that one. Neither changes anything else.
- A step leaves every blockage, leak and heater switch as it was, and changes ice only in openings. How it changes the ice is only tested.
- True values come from the flight path alone, so no fault changes them. The altitude is your latest, and the climb rate is the last step's change in altitude over its time. The formula for airspeed is only tested.
- A call is refused if a number is out of range, or a part doesn't exist or doesn't suit it, and is otherwise accepted. Whether a chamber of under 0.1 ml is large enough with its tubes is only tested, as are a refusal's reason and message.
- A refused call changes nothing.

## What's only tested

- The physics: against published tables, textbook lag, and the classic failures, such as an airspeed that follows altitude. Random lines are also compared with a slow explicit model, through faults, ice and changing weather, below Mach 1.
- That friction follows the rule above, with no jump between its laws, and that a steady leak settles on one reading whatever the length of the steps. Flows below Re 2,000, and passages with no length, are compared with laminar friction alone.
- That each sensor shows what's in the chambers that it taps.
- That healthy instruments settle on the true values, and that a new line stays as it is in steady flight.
- That one long step gives what many short ones do, and that after a sudden fault each chamber gains or loses just what its passages can carry.
- That a fault that isn't listed makes no difference to a reading, and that ice stays from 0 to 1 and never grows in dry air.
- That numbers at the ends of their ranges give finite readings.
- The C caller, by test/hosts.sh. That includes carrying on, with `pitot_TRY`, after an unknown `kind` or `faces`.

## What's checked at run time

No proof says that every call returns. Indexes and sums inside the library, and that each flow is found and is a finite number, are checked as it runs, where a bug would abort the program.
