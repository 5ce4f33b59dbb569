// Flies one climb through a freezing cloud with each of several faults, and reports how the
// monitors did. Given a scenario's name, it prints that flight's readings as CSV instead.
#include <stdio.h>
#include <string.h>

#include "aircraft.h"
#include "monitor.h"

enum { STEPS_PER_SECOND = 50 };

// The flight's timetable, in seconds.
enum {
  EARLY_TROUBLE_START = 10,
  CLIMB_START = 20,
  TROUBLE_START = 30,
  CLIMB_END = 200,
  TROUBLE_END = 220,
  FLIGHT_END = 300,
};

static pitot_Flight flight_at(double time) {
  double progress = fmin(fmax((time - CLIMB_START) / (CLIMB_END - CLIMB_START), 0), 1);
  double altitude = 4000 - 1000 * cos(M_PI * progress);
  return (pitot_Flight){
      .altitude = altitude,
      .true_airspeed = 130,
      .air_temperature = 278.15 - 0.0065 * altitude,
      .line_temperature = 290,
      .cabin_pressure = 90000,
      .liquid_water = CLIMB_START < time && time < CLIMB_END ? 0.0005 : 0,
  };
}

// Each of these starts its trouble or ends it.
static void no_trouble(pitot_System *system, bool is_on) { (void)system, (void)is_on; }

static void one_probe_unheated(pitot_System *system, bool is_on) {
  or_exit(pitot_System_set_heater(system, LEFT_PITOT, MOUTH, !is_on));
}

static void all_probes_frozen(pitot_System *system, bool is_on) {
  for (int line = LEFT_PITOT; line <= STANDBY_PITOT; line++) {
    or_exit(pitot_System_set_heater(system, line, MOUTH, !is_on));
    or_exit(pitot_System_set_heater(system, line, DRAIN, !is_on));

    // The water in the drain freezes at once, so the mouth traps the air when it closes.
    pitot_Fault ice = {.kind = pitot_FaultKind_ice, .line = line, .passage = DRAIN};
    if (is_on) or_exit(pitot_System_set_fault(system, &ice, 1));
  }
}

static void shared_line_leaking(pitot_System *system, bool is_on) {
  pitot_Fault leak = {.kind = pitot_FaultKind_leak, .line = MAIN_STATIC, .passage = FITTING};
  or_exit(pitot_System_set_fault(system, &leak, is_on ? 0.5 : 0));
}

static void one_tube_kinked(pitot_System *system, bool is_on) {
  pitot_Fault kink = {.kind = pitot_FaultKind_blockage, .line = MAIN_STATIC, .passage = RIGHT_TUBE};
  or_exit(pitot_System_set_fault(system, &kink, is_on ? 0.75 : 0));
}

static void one_altimeter_drifting(pitot_System *system, bool is_on) {
  pitot_Fault drift = {.kind = pitot_FaultKind_drift, .sensor = aircraft_sensor(LEFT, ALTITUDE)};
  or_exit(pitot_System_set_fault(system, &drift, is_on ? 5 : 0));
}

static void one_altimeter_stuck(pitot_System *system, bool is_on) {
  pitot_Fault stuck = {.kind = pitot_FaultKind_stuck, .sensor = aircraft_sensor(LEFT, ALTITUDE)};
  or_exit(pitot_System_set_fault(system, &stuck, is_on));
}

typedef struct {
  const char *name;
  void (*set_trouble)(pitot_System *system, bool is_on);
  int trouble_start;
  bool is_noisy;
} Scenario;

static const Scenario line_scenarios[] = {
    {"healthy", no_trouble, TROUBLE_START, .is_noisy = false},
    {"one-probe-iced", one_probe_unheated, TROUBLE_START, .is_noisy = false},
    {"all-probes-iced", all_probes_frozen, TROUBLE_START, .is_noisy = false},
    {"shared-leak", shared_line_leaking, TROUBLE_START, .is_noisy = false},
    {"kinked-tube", one_tube_kinked, TROUBLE_START, .is_noisy = false},
};

static const Scenario sensor_scenarios[] = {
    {"noisy-healthy", no_trouble, TROUBLE_START, .is_noisy = true},
    {"altimeter-drifts", one_altimeter_drifting, TROUBLE_START, .is_noisy = true},
    {"altimeter-sticks", one_altimeter_stuck, EARLY_TROUBLE_START, .is_noisy = true},
};

// One table of the report.
typedef struct {
  const Scenario *scenarios;
  size_t count;
  bool shows_first_alarms;  // Adds columns for when each monitor first raised its alarm.
} Table;

static const Table tables[] = {
    {line_scenarios, COUNT(line_scenarios), .shows_first_alarms = false},
    {sensor_scenarios, COUNT(sensor_scenarios), .shows_first_alarms = true},
};

static const char *const quantity_names[] = {"airspeed", "altitude", "climb"};
static const double tolerances[] = {[AIRSPEED] = 5, [ALTITUDE] = 60, [CLIMB_RATE] = 3};

typedef struct {
  VotingMonitor voting;
  FrozenMonitor frozen;
} Monitors;

// How one quantity's monitors did. Times are counted in steps.
typedef struct {
  double worst_error;                          // Of any channel.
  int alarm, wrong_vote, missed;               // Of the voting monitor.
  int first_voting_alarm, first_frozen_alarm;  // Each is 0 if there was none.
} Score;

static void print_fault(pitot_Fault fault) {
  static const char *const kind_names[] = {
      [pitot_FaultKind_ice] = "ice",     [pitot_FaultKind_blockage] = "blockage",
      [pitot_FaultKind_leak] = "leak",   [pitot_FaultKind_bias] = "bias",
      [pitot_FaultKind_drift] = "drift", [pitot_FaultKind_stuck] = "stuck"};
  switch (fault.kind) {
    case pitot_FaultKind_bias:
    case pitot_FaultKind_drift:
    case pitot_FaultKind_stuck:
      printf("%s:%d", kind_names[fault.kind], (int)fault.sensor);
      break;
    default:
      printf("%s:%d:%d", kind_names[fault.kind], (int)fault.line, (int)fault.passage);
  }
}

static void print_reading(int second, int channel, int quantity, const pitot_Reading *reading) {
  static const char *const channel_names[] = {"left", "right", "standby"};
  printf("%d,%s,%s,%.2f,%.2f,", second, quantity_names[quantity], channel_names[channel],
         reading->indicated, reading->true_value);
  for (size_t at = 0; at < reading->faults.size; at++) {
    if (at > 0) putchar(' ');
    print_fault(reading->faults.data[at]);
  }
  putchar('\n');
}

// The monitors see only what's indicated. The true value is for judging them.
static void judge(Monitors *monitors, int step, const pitot_Reading readings[CHANNEL_COUNT],
                  Score *score) {
  double shown[CHANNEL_COUNT], truth = readings[0].true_value;
  for (int channel = 0; channel < CHANNEL_COUNT; channel++) {
    shown[channel] = readings[channel].indicated;
    score->worst_error = fmax(score->worst_error, fabs(shown[channel] - truth));
  }

  bool is_alarm_on = voting_monitor_update(&monitors->voting, shown, 1.0 / STEPS_PER_SECOND);
  bool is_vote_wrong = fabs(middle_of(shown) - truth) > monitors->voting.tolerance;
  score->alarm += is_alarm_on;
  score->wrong_vote += is_vote_wrong;
  score->missed += is_vote_wrong && !is_alarm_on;

  bool is_frozen = frozen_monitor_update(&monitors->frozen, shown, 1.0 / STEPS_PER_SECOND);
  if (is_alarm_on && !score->first_voting_alarm) score->first_voting_alarm = step;
  if (is_frozen && !score->first_frozen_alarm) score->first_frozen_alarm = step;
}

static void fly(const Scenario *scenario, bool should_print, Score scores[QUANTITY_COUNT]) {
  Monitors monitors[QUANTITY_COUNT];
  for (int quantity = 0; quantity < QUANTITY_COUNT; quantity++) {
    monitors[quantity] = (Monitors){.voting = {.tolerance = tolerances[quantity]}};
    scores[quantity] = (Score){0};
  }

  pitot_System system = aircraft_new(flight_at(0));
  if (scenario->is_noisy) aircraft_add_noise(&system);
  for (int step = 1; step <= FLIGHT_END * STEPS_PER_SECOND; step++) {
    pitot_Flight flight = flight_at((double)step / STEPS_PER_SECOND);
    or_exit(pitot_System_step(&system, &flight, 1.0 / STEPS_PER_SECOND));

    for (int quantity = 0; quantity < QUANTITY_COUNT; quantity++) {
      pitot_Reading readings[CHANNEL_COUNT];
      for (int channel = 0; channel < CHANNEL_COUNT; channel++) {
        readings[channel] = aircraft_read(&system, channel, quantity);
        if (should_print && step % STEPS_PER_SECOND == 0) {
          print_reading(step / STEPS_PER_SECOND, channel, quantity, &readings[channel]);
        }
      }
      judge(&monitors[quantity], step, readings, &scores[quantity]);
      for (int at = 0; at < CHANNEL_COUNT; at++) pitot_drop_Reading(&readings[at]);
    }

    if (step == scenario->trouble_start * STEPS_PER_SECOND) scenario->set_trouble(&system, true);
    if (step == TROUBLE_END * STEPS_PER_SECOND) scenario->set_trouble(&system, false);
  }
  pitot_drop_System(&system);
}

static double seconds(int steps) { return (double)steps / STEPS_PER_SECOND; }

static void print_first_alarm(int step) {
  if (step == 0) {
    printf(" %14s", "never");
  } else {
    printf(" %14.1f", seconds(step));
  }
}

static void print_table(const Table *table) {
  printf("scenario         quantity  worst error  alarm (s)  wrong vote (s)  missed (s)%s\n",
         table->shows_first_alarms ? "  voting at (s)  frozen at (s)" : "");
  for (size_t at = 0; at < table->count; at++) {
    const Scenario *scenario = &table->scenarios[at];
    Score scores[QUANTITY_COUNT];
    fly(scenario, false, scores);
    for (int quantity = 0; quantity < QUANTITY_COUNT; quantity++) {
      Score score = scores[quantity];
      printf("%-16s %-8s %12.1f %10.0f %15.0f %11.0f", scenario->name,
             quantity_names[quantity], score.worst_error, seconds(score.alarm),
             seconds(score.wrong_vote), seconds(score.missed));
      if (table->shows_first_alarms) {
        print_first_alarm(score.first_voting_alarm);
        print_first_alarm(score.first_frozen_alarm);
      }
      putchar('\n');
    }
  }
}

static void print_report(void) {
  for (const Table *table = tables; table < tables + COUNT(tables); table++) {
    if (table > tables) putchar('\n');
    print_table(table);
  }
}

static void print_readings(const Scenario *scenario) {
  Score scores[QUANTITY_COUNT];
  puts("time,quantity,channel,indicated,true,faults");
  fly(scenario, true, scores);
}

// Returns NULL if no scenario has this name.
static const Scenario *find_scenario(const char *name) {
  for (const Table *table = tables; table < tables + COUNT(tables); table++) {
    for (size_t at = 0; at < table->count; at++) {
      if (strcmp(name, table->scenarios[at].name) == 0) return &table->scenarios[at];
    }
  }
  return NULL;
}

static void print_usage(void) {
  fputs("usage: trial [SCENARIO]\nscenarios:", stderr);
  for (const Table *table = tables; table < tables + COUNT(tables); table++) {
    for (size_t at = 0; at < table->count; at++) fprintf(stderr, " %s", table->scenarios[at].name);
  }
  fputc('\n', stderr);
}

// Returns the exit code.
static int finish_output(void) {
  if (fflush(stdout) == 0 && !ferror(stdout)) return 0;
  fputs("trial: couldn't write all of the output\n", stderr);
  return 1;
}

int main(int argc, char **argv) {
  if (argc == 1) {
    print_report();
    return finish_output();
  }

  const Scenario *scenario = argc == 2 ? find_scenario(argv[1]) : NULL;
  if (scenario == NULL) {
    print_usage();
    return 2;
  }

  print_readings(scenario);
  return finish_output();
}
