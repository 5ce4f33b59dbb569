// An aircraft with three channels of air data. Each has its own pitot line. The left and right
// channels share a static line, and the standby has its own.
#ifndef AIRCRAFT_H
#define AIRCRAFT_H

#include "pitot.h"

#define COUNT(array) (sizeof(array) / sizeof((array)[0]))

enum { LEFT_PITOT, RIGHT_PITOT, STANDBY_PITOT, MAIN_STATIC, STANDBY_STATIC, LINE_COUNT };

// The passages of a pitot line, and those of a static line. Only the main one has RIGHT_TUBE.
enum { MOUTH, DRAIN, PITOT_TUBE };
enum { LEFT_PORT, RIGHT_PORT, STATIC_TUBE, FITTING, RIGHT_TUBE };

enum { LEFT, RIGHT, STANDBY, CHANNEL_COUNT };
enum { AIRSPEED, ALTITUDE, CLIMB_RATE, QUANTITY_COUNT };

static inline int aircraft_sensor(int channel, int quantity) {
  return channel * QUANTITY_COUNT + quantity;
}

// These end the program with the library's message if it refuses the call.
pitot_System aircraft_new(pitot_Flight flight);
void aircraft_add_noise(pitot_System *system);
pitot_Reading aircraft_read(const pitot_System *system, int channel, int quantity);
pitot_Reading read_or_exit(const pitot_System *system, int sensor);
void or_exit(pitot_NothingOrRefusal result);

#endif
