// A simple fault monitor, of the kind that this library is for trying out. It votes for the middle
// one of three readings, and raises an alarm when they've disagreed for two seconds.
#ifndef MONITOR_H
#define MONITOR_H

#include <math.h>
#include <stdbool.h>

typedef struct {
  double tolerance;
  double seconds_apart;
} Monitor;

static inline double monitor_vote(const double shown[3]) {
  return fmax(fmin(shown[0], shown[1]), fmin(fmax(shown[0], shown[1]), shown[2]));
}

// Takes the readings after a step, and returns whether the alarm is on.
static inline bool monitor_update(Monitor *monitor, const double shown[3], double seconds) {
  double highest = fmax(shown[0], fmax(shown[1], shown[2]));
  double lowest = fmin(shown[0], fmin(shown[1], shown[2]));
  bool is_apart = highest - lowest > monitor->tolerance;
  monitor->seconds_apart = is_apart ? monitor->seconds_apart + seconds : 0;
  return monitor->seconds_apart >= 2;
}

#endif
