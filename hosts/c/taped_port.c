// Climbs from 100 m to 700 m with tape on the static port.
#include <stdio.h>
#include "pitot.h"

int main(void) {
  pitot_Chamber cavity = {.volume = 100e-6};
  pitot_Passage port = {.kind = pitot_Passage_opening,
                        .opening = {.chamber = 0, .faces = pitot_Air_outside, .bore = 0.002}};
  pitot_LineLayout line = {.chambers = {&cavity, 1, 0}, .passages = {&port, 1, 0}};
  pitot_Sensor altimeter = {.kind = pitot_Sensor_altitude, .altitude = {.line = 0, .chamber = 0}};
  pitot_Flight flight = {.altitude = 100, .true_airspeed = 70, .air_temperature = 288,
                         .line_temperature = 293, .cabin_pressure = 100000};

  pitot_SystemOrRefusal made = pitot_System_new((pitot_LineLayoutSlice){&line, 1},
                                                (pitot_SensorSlice){&altimeter, 1}, &flight);
  if (made.kind != pitot_SystemOrRefusal_ok) return 1;  // made.failed.message says why.
  pitot_System *system = &made.ok;

  pitot_Fault tape = {.kind = pitot_FaultKind_blockage, .line = 0, .passage = 0};
  if (pitot_System_set_fault(system, &tape, 1).kind != pitot_NothingOrRefusal_ok) return 1;
  flight.altitude = 700;
  if (pitot_System_step(system, &flight, 60).kind != pitot_NothingOrRefusal_ok) return 1;

  pitot_ReadingOrRefusal read = pitot_System_read(system, 0);
  if (read.kind != pitot_ReadingOrRefusal_ok) return 1;
  printf("shows %.0f m at %.0f m, with %zu fault\n",
         read.ok.indicated, read.ok.true_value, read.ok.faults.size);

  pitot_drop_Reading(&read.ok);
  pitot_drop_System(system);
}
