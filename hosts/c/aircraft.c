#include "aircraft.h"

#include <stdio.h>
#include <stdlib.h>

#define LIST(array) {.data = (array), .size = COUNT(array)}
#define PASSAGE(name, ...) {.kind = pitot_Passage_##name, .name = {__VA_ARGS__}}

// Each line has a small chamber behind its openings, and one for each channel that it feeds.
enum { INLET, SENSORS, RIGHT_SENSORS };
static pitot_Chamber one_channel[] = {{.volume = 5e-6}, {.volume = 100e-6}};
static pitot_Chamber two_channels[] = {{.volume = 5e-6}, {.volume = 100e-6}, {.volume = 100e-6}};

static pitot_Passage probe_passages[] = {
    [MOUTH] = PASSAGE(opening, .chamber = INLET, .faces = pitot_Air_oncoming, .bore = 0.005,
                      .length = 0.02, .exposure = 1, .heating = 80),
    [DRAIN] = PASSAGE(opening, .chamber = INLET, .faces = pitot_Air_outside, .bore = 0.0007,
                      .length = 0.001, .exposure = 0.05, .heating = 80),
    [PITOT_TUBE] = PASSAGE(tube, .from = INLET, .to = SENSORS, .bore = 0.004, .length = 3),
};

#define STATIC_PORT                                                             \
  PASSAGE(opening, .chamber = INLET, .faces = pitot_Air_outside, .bore = 0.002, \
          .length = 0.003, .exposure = 0.02, .heating = 60)

static pitot_Passage static_passages[] = {
    [LEFT_PORT] = STATIC_PORT,
    [RIGHT_PORT] = STATIC_PORT,
    [STATIC_TUBE] = PASSAGE(tube, .from = INLET, .to = SENSORS, .bore = 0.004, .length = 6),
    [FITTING] = PASSAGE(leak_site, .chamber = INLET, .faces = pitot_Air_cabin, .bore = 0.003),
    [RIGHT_TUBE] = PASSAGE(tube, .from = INLET, .to = RIGHT_SENSORS, .bore = 0.004, .length = 6),
};

static const pitot_LineLayout lines[LINE_COUNT] = {
    [LEFT_PITOT] = {.chambers = LIST(one_channel), .passages = LIST(probe_passages)},
    [RIGHT_PITOT] = {.chambers = LIST(one_channel), .passages = LIST(probe_passages)},
    [STANDBY_PITOT] = {.chambers = LIST(one_channel), .passages = LIST(probe_passages)},
    [MAIN_STATIC] = {.chambers = LIST(two_channels), .passages = LIST(static_passages)},
    [STANDBY_STATIC] = {.chambers = LIST(one_channel),
                        .passages = {.data = static_passages, .size = RIGHT_TUBE}},
};

static const pitot_AirspeedSensor taps[CHANNEL_COUNT] = {
    [LEFT] = {.pitot_tap = {LEFT_PITOT, SENSORS}, .static_tap = {MAIN_STATIC, SENSORS}},
    [RIGHT] = {.pitot_tap = {RIGHT_PITOT, SENSORS}, .static_tap = {MAIN_STATIC, RIGHT_SENSORS}},
    [STANDBY] = {.pitot_tap = {STANDBY_PITOT, SENSORS}, .static_tap = {STANDBY_STATIC, SENSORS}},
};

static _Noreturn void exit_with(pitot_Refusal refusal) {
  fprintf(stderr, "refused: %.*s\n", (int)refusal.message.size, refusal.message.data);
  exit(EXIT_FAILURE);
}

void or_exit(pitot_NothingOrRefusal result) {
  if (result.kind == pitot_NothingOrRefusal_failed) exit_with(result.failed);
}

pitot_Reading read_or_exit(const pitot_System *system, int sensor) {
  pitot_ReadingOrRefusal read = pitot_System_read(system, sensor);
  if (read.kind == pitot_ReadingOrRefusal_failed) exit_with(read.failed);
  return read.ok;
}

pitot_System aircraft_new(pitot_Flight flight) {
  pitot_Sensor sensors[CHANNEL_COUNT * QUANTITY_COUNT];
  for (int channel = 0; channel < CHANNEL_COUNT; channel++) {
    pitot_Sensor *panel = &sensors[channel * QUANTITY_COUNT];
    pitot_Tap tap = taps[channel].static_tap;
    panel[AIRSPEED] = (pitot_Sensor){.kind = pitot_Sensor_airspeed, .airspeed = taps[channel]};
    panel[ALTITUDE] = (pitot_Sensor){.kind = pitot_Sensor_altitude, .altitude = tap};
    panel[CLIMB_RATE] =
        (pitot_Sensor){.kind = pitot_Sensor_climb_rate, .climb_rate = {.tap = tap, .lag = 1}};
  }

  pitot_SystemOrRefusal made = pitot_System_new((pitot_LineLayoutSlice)LIST(lines),
                                                (pitot_SensorSlice)LIST(sensors), &flight);
  if (made.kind == pitot_SystemOrRefusal_failed) exit_with(made.failed);
  return made.ok;
}

// Gives every sensor a believable period, resolution and noise. At 4,000 m, 8 Pa is about a meter.
void aircraft_add_noise(pitot_System *system) {
  static const pitot_SensorSettings settings[QUANTITY_COUNT] = {
      [AIRSPEED] = {.period = 0.025, .resolution = 1, .noise = 5, .seed = 1},
      [ALTITUDE] = {.period = 0.05, .resolution = 1, .noise = 3, .seed = 1},
      [CLIMB_RATE] = {.period = 0.1, .resolution = 0.02, .noise = 0.05, .seed = 1},
  };
  for (int channel = 0; channel < CHANNEL_COUNT; channel++) {
    for (int quantity = 0; quantity < QUANTITY_COUNT; quantity++) {
      int sensor = aircraft_sensor(channel, quantity);
      or_exit(pitot_System_configure_sensor(system, sensor, &settings[quantity]));
    }
  }
}

pitot_Reading aircraft_read(const pitot_System *system, int channel, int quantity) {
  return read_or_exit(system, aircraft_sensor(channel, quantity));
}
