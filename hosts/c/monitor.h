// Simple fault monitors, of the kind that this library is for trying out.
#ifndef MONITOR_H
#define MONITOR_H

#include <math.h>
#include <stdbool.h>

// It votes for the middle one of three readings, and raises an alarm when they've disagreed for two
// seconds.
typedef struct {
  double tolerance;
  double seconds_apart;
} VotingMonitor;

static inline double middle_of(const double shown[3]) {
  return fmax(fmin(shown[0], shown[1]), fmin(fmax(shown[0], shown[1]), shown[2]));
}

// Takes the readings after a step, and returns whether the alarm is on.
static inline bool voting_monitor_update(VotingMonitor *monitor, const double shown[3],
                                         double seconds) {
  double highest = fmax(shown[0], fmax(shown[1], shown[2]));
  double lowest = fmin(shown[0], fmin(shown[1], shown[2]));
  bool is_apart = highest - lowest > monitor->tolerance;
  monitor->seconds_apart = is_apart ? monitor->seconds_apart + seconds : 0;
  return monitor->seconds_apart >= 2;
}

// It raises an alarm when one of three readings has kept exactly its value for two seconds. That
// only suits sensors with noise, since a perfect one keeps its value in level flight.
typedef struct {
  double last_shown[3];
  double seconds_unchanged[3];
} FrozenMonitor;

// Takes the readings after a step, and returns whether the alarm is on.
static inline bool frozen_monitor_update(FrozenMonitor *monitor, const double shown[3],
                                         double seconds) {
  bool is_alarm_on = false;
  for (int at = 0; at < 3; at++) {
    bool is_unchanged = shown[at] == monitor->last_shown[at];
    monitor->seconds_unchanged[at] = is_unchanged ? monitor->seconds_unchanged[at] + seconds : 0;
    monitor->last_shown[at] = shown[at];
    is_alarm_on |= monitor->seconds_unchanged[at] >= 2;
  }
  return is_alarm_on;
}

#endif
