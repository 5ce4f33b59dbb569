// Calls each of the library's exports from C.
#undef NDEBUG
#include <assert.h>
#include <math.h>
#include <string.h>

#include "aircraft.h"

static pitot_Flight cruise(double altitude) {
  return (pitot_Flight){.altitude = altitude, .true_airspeed = 100, .air_temperature = 260,
                        .line_temperature = 290, .cabin_pressure = 90000};
}

static void test_a_shared_leak_spares_the_standby(void) {
  pitot_Flight flight = cruise(5000);
  pitot_System system = aircraft_new(flight);
  pitot_Fault leak = {.kind = pitot_FaultKind_leak, .line = MAIN_STATIC, .passage = FITTING};
  or_exit(pitot_System_set_fault(&system, &leak, 0.5));
  or_exit(pitot_System_step(&system, &flight, 5));

  for (int channel = 0; channel < CHANNEL_COUNT; channel++) {
    pitot_Reading reading = aircraft_read(&system, channel, ALTITUDE);
    assert(reading.true_value == 5000);
    if (channel == STANDBY) {
      assert(fabs(reading.indicated - 5000) < 1e-4 && reading.faults.size == 0);
    } else {
      assert(reading.indicated < 4800 && reading.faults.size == 1);
      pitot_Fault listed = reading.faults.data[0];
      assert(listed.kind == leak.kind && listed.line == MAIN_STATIC && listed.passage == FITTING);
    }
    pitot_drop_Reading(&reading);
  }
  pitot_drop_System(&system);
}

static double pressure(const pitot_System *system, int line) {
  pitot_F64OrRefusal result = pitot_System_pressure(system, &(pitot_Tap){.line = line});
  assert(result.kind == pitot_F64OrRefusal_ok);
  return result.ok;
}

static void test_a_frozen_probe_holds_its_pressure_until_it_is_heated(void) {
  pitot_System system = aircraft_new(cruise(3000));
  double trapped = pressure(&system, LEFT_PITOT);
  pitot_Fault ice = {.kind = pitot_FaultKind_ice, .line = LEFT_PITOT};
  for (ice.passage = MOUTH; ice.passage <= DRAIN; ice.passage++) {
    or_exit(pitot_System_set_heater(&system, LEFT_PITOT, ice.passage, false));
    or_exit(pitot_System_set_fault(&system, &ice, 1));
  }

  pitot_Flight higher = cruise(4000);
  or_exit(pitot_System_step(&system, &higher, 60));
  assert(fabs(pressure(&system, LEFT_PITOT) - trapped) < 1e-4);

  or_exit(pitot_System_set_heater(&system, LEFT_PITOT, MOUTH, true));
  or_exit(pitot_System_set_heater(&system, LEFT_PITOT, DRAIN, true));
  or_exit(pitot_System_step(&system, &higher, 15));
  assert(fabs(pressure(&system, LEFT_PITOT) - pressure(&system, RIGHT_PITOT)) < 1e-4);

  ice.passage = MOUTH;
  pitot_F64OrRefusal severity = pitot_System_severity(&system, &ice);
  assert(severity.kind == pitot_F64OrRefusal_ok && severity.ok == 0);
  pitot_drop_System(&system);
}

static void expect_refusal(pitot_NothingOrRefusal result, pitot_Reason reason,
                           const char *expected) {
  assert(result.kind == pitot_NothingOrRefusal_failed && result.failed.reason == reason);
  pitot_Text message = result.failed.message;
  assert(message.size == strlen(expected) && memcmp(message.data, expected, message.size) == 0);
  pitot_drop_Refusal(&result.failed);
}

static void test_a_bad_number_is_refused_with_a_message(void) {
  pitot_System system = aircraft_new(cruise(0));
  pitot_Flight in_feet = cruise(35000);
  expect_refusal(pitot_System_step(&system, &in_feet, 1), pitot_Reason_out_of_range,
                 "altitude is 35000, but must be from -2000 to 32000");
  pitot_drop_System(&system);
}

// Two altimeters, an airspeed sensor and a climb sensor, each with noise and a period.
enum { NOISY_SENSORS = 4 };
static const pitot_SensorSettings noisy = {.period = 0.02, .noise = 10, .seed = 7};

static pitot_System noisy_system(void) {
  pitot_Chamber cavity = {.volume = 100e-6};
  pitot_Passage static_passages[] = {
      {.kind = pitot_Passage_opening,
       .opening = {.faces = pitot_Air_outside, .bore = 0.002, .length = 0.003}},
      {.kind = pitot_Passage_leak_site, .leak_site = {.faces = pitot_Air_cabin, .bore = 0.003}},
  };
  pitot_Passage mouth = {.kind = pitot_Passage_opening,
                         .opening = {.faces = pitot_Air_oncoming, .bore = 0.005, .length = 0.02}};
  pitot_LineLayout lines[] = {{.chambers = {&cavity, 1, 0}, .passages = {static_passages, 2, 0}},
                              {.chambers = {&cavity, 1, 0}, .passages = {&mouth, 1, 0}}};
  pitot_Sensor sensors[NOISY_SENSORS] = {
      {.kind = pitot_Sensor_altitude},
      {.kind = pitot_Sensor_altitude},
      {.kind = pitot_Sensor_airspeed, .airspeed = {.pitot_tap = {.line = 1}}},
      {.kind = pitot_Sensor_climb_rate, .climb_rate = {.lag = 1}},
  };

  pitot_Flight flight = cruise(5000);
  pitot_SystemOrRefusal made = pitot_System_new((pitot_LineLayoutSlice){lines, COUNT(lines)},
                                                (pitot_SensorSlice){sensors, COUNT(sensors)},
                                                &flight);
  assert(made.kind == pitot_SystemOrRefusal_ok);
  for (int sensor = 0; sensor < NOISY_SENSORS; sensor++) {
    or_exit(pitot_System_configure_sensor(&made.ok, sensor, &noisy));
  }
  return made.ok;
}

static void test_a_stuck_sensor_holds_its_value_and_lists_its_faults(void) {
  pitot_System system = noisy_system();
  pitot_Reading first = read_or_exit(&system, 1);
  pitot_Fault faults[] = {{.kind = pitot_FaultKind_leak, .line = 0, .passage = 1},
                          {.kind = pitot_FaultKind_bias, .sensor = 1},
                          {.kind = pitot_FaultKind_drift, .sensor = 1},
                          {.kind = pitot_FaultKind_stuck, .sensor = 1}};
  double severities[] = {0.2, 200, -20, 1};
  for (int at = 3; at >= 0; at--) {
    or_exit(pitot_System_set_fault(&system, &faults[at], severities[at]));
  }
  pitot_Flight flight = cruise(5000);
  or_exit(pitot_System_step(&system, &flight, 5.01));

  pitot_Reading later = read_or_exit(&system, 1);
  assert(later.indicated == first.indicated && fabs(later.sample_time - 5) < 1e-6);
  assert(later.faults.size == COUNT(faults));
  for (size_t at = 0; at < COUNT(faults); at++) {
    const pitot_Fault *listed = &later.faults.data[at];
    assert(listed->kind == faults[at].kind && listed->sensor == faults[at].sensor);
    pitot_F64OrRefusal severity = pitot_System_severity(&system, listed);
    assert(severity.kind == pitot_F64OrRefusal_ok && severity.ok == severities[at]);
  }
  pitot_drop_Reading(&first);
  pitot_drop_Reading(&later);
  pitot_drop_System(&system);
}

static void make_bad_calls(pitot_System *system) {
  static const struct {
    pitot_SensorSettings settings;
    const char *message;
  } bad_settings[] = {
      {{.noise = 10}, "noise is 10, but must be 0 if period is 0"},
      {{.period = 0.0005}, "period is 0.0005, but must be 0, or from 0.001 to 3600"},
      {{.resolution = -1}, "resolution is -1, but must be 0, or from 0.000001 to 10000"},
      {{.period = 1, .noise = NAN}, "noise is NaN, but must be from 0 to 10000"},
  };
  for (size_t at = 0; at < COUNT(bad_settings); at++) {
    expect_refusal(pitot_System_configure_sensor(system, 0, &bad_settings[at].settings),
                   pitot_Reason_out_of_range, bad_settings[at].message);
  }
  expect_refusal(pitot_System_configure_sensor(system, 4, &(pitot_SensorSettings){.period = 1}),
                 pitot_Reason_no_such_part, "there is no sensor 4");

  pitot_Fault bias = {.kind = pitot_FaultKind_bias}, drift = {.kind = pitot_FaultKind_drift};
  pitot_Fault stuck = {.kind = pitot_FaultKind_stuck, .sensor = -1};
  expect_refusal(pitot_System_set_fault(system, &bias, 100001), pitot_Reason_out_of_range,
                 "bias is 100001, but must be from -100000 to 100000");
  expect_refusal(pitot_System_set_fault(system, &drift, -1001), pitot_Reason_out_of_range,
                 "drift is -1001, but must be from -1000 to 1000");
  expect_refusal(pitot_System_set_fault(system, &stuck, 1), pitot_Reason_no_such_part,
                 "there is no sensor -1");
}

static void test_a_refusal_leaves_every_reading_and_later_sample(void) {
  pitot_System spared = noisy_system(), refused = noisy_system();
  pitot_Flight flight = cruise(5000);
  for (int step = 0; step < 10; step++) {
    make_bad_calls(&refused);
    for (int sensor = 0; sensor < NOISY_SENSORS; sensor++) {
      pitot_Reading a = read_or_exit(&spared, sensor), b = read_or_exit(&refused, sensor);
      assert(a.indicated == b.indicated && a.sample_time == b.sample_time && b.faults.size == 0);
      pitot_drop_Reading(&a);
      pitot_drop_Reading(&b);
    }
    or_exit(pitot_System_step(&spared, &flight, 0.013));
    or_exit(pitot_System_step(&refused, &flight, 0.013));
  }
  pitot_drop_System(&spared);
  pitot_drop_System(&refused);
}

static void test_a_jump_settles_a_slow_line_unless_it_is_refused(void) {
  pitot_System system = aircraft_new(cruise(5000));
  pitot_Fault kink = {.kind = pitot_FaultKind_blockage, .line = MAIN_STATIC,
                      .passage = STATIC_TUBE};
  or_exit(pitot_System_set_fault(&system, &kink, 0.98));

  pitot_Flight higher = cruise(10000), too_high = cruise(32001), no_speed = cruise(0);
  no_speed.true_airspeed = NAN;
  or_exit(pitot_System_jump(&system, &higher));
  expect_refusal(pitot_System_jump(&system, &too_high), pitot_Reason_out_of_range,
                 "altitude is 32001, but must be from -2000 to 32000");
  expect_refusal(pitot_System_jump(&system, &no_speed), pitot_Reason_out_of_range,
                 "true_airspeed is NaN, but must be from 0 to 1000");

  for (int channel = 0; channel < CHANNEL_COUNT; channel++) {
    pitot_Reading reading = aircraft_read(&system, channel, ALTITUDE);
    assert(fabs(reading.indicated - 10000) < 1e-4 && reading.true_value == 10000);
    assert(reading.sample_time == 0 && reading.faults.size == (channel == STANDBY ? 0 : 1));
    pitot_drop_Reading(&reading);
  }
  pitot_drop_System(&system);
}

// Makes and frees a system of one chamber, and says how the call that made it ended.
static pitot_TryStatus try_making(pitot_Passage passage, pitot_Sensor sensor) {
  pitot_Chamber cavity = {.volume = 100e-6};
  pitot_LineLayout line = {.chambers = {&cavity, 1, 0}, .passages = {&passage, 1, 0}};
  pitot_Flight flight = cruise(5000);
  pitot_SystemOrRefusal made;
  pitot_TryStatus status =
      pitot_TRY(NULL, made = pitot_System_new((pitot_LineLayoutSlice){&line, 1},
                                              (pitot_SensorSlice){&sensor, 1}, &flight));
  if (status == pitot_RETURNED) {
    assert(made.kind == pitot_SystemOrRefusal_ok);
    pitot_drop_System(&made.ok);
  }
  return status;
}

// Asks for the severity of a fault at the fitting, and says how the call ended.
static pitot_TryStatus try_severity(const pitot_System *system, pitot_FaultKind kind) {
  pitot_Fault fault = {.kind = kind, .line = MAIN_STATIC, .passage = FITTING};
  return pitot_TRY(NULL, pitot_System_severity(system, &fault));
}

static void test_an_unknown_constant_stops_only_its_call(void) {
  pitot_Flight flight = cruise(5000);
  pitot_System system = aircraft_new(flight);
  pitot_Passage port = {.kind = pitot_Passage_opening,
                        .opening = {.faces = pitot_Air_outside, .bore = 0.002, .length = 0.003}};
  pitot_Sensor altimeter = {.kind = pitot_Sensor_altitude};

  pitot_Passage unknown_air = port, unknown_passage = port;
  unknown_air.opening.faces = 7;
  unknown_passage.kind = 7;
  assert(try_making(unknown_air, altimeter) == pitot_PANICKED);
  assert(try_making(unknown_passage, altimeter) == pitot_PANICKED);
  assert(try_making(port, (pitot_Sensor){.kind = 7}) == pitot_PANICKED);
  assert(try_severity(&system, 7) == pitot_PANICKED);

  // With the header's constants, the same calls return.
  assert(try_making(port, altimeter) == pitot_RETURNED);
  assert(try_severity(&system, pitot_FaultKind_leak) == pitot_RETURNED);

  // The system is healthy at once, and after more flying.
  for (int pass = 0; pass < 2; pass++) {
    for (int channel = 0; channel < CHANNEL_COUNT; channel++) {
      pitot_Reading reading = aircraft_read(&system, channel, ALTITUDE);
      assert(fabs(reading.indicated - 5000) < 1e-4 && reading.faults.size == 0);
      pitot_drop_Reading(&reading);
    }
    or_exit(pitot_System_step(&system, &flight, 5));
  }
  pitot_drop_System(&system);
}

int main(void) {
  test_a_shared_leak_spares_the_standby();
  test_a_frozen_probe_holds_its_pressure_until_it_is_heated();
  test_a_bad_number_is_refused_with_a_message();
  test_a_stuck_sensor_holds_its_value_and_lists_its_faults();
  test_a_refusal_leaves_every_reading_and_later_sample();
  test_a_jump_settles_a_slow_line_unless_it_is_refused();
  test_an_unknown_constant_stops_only_its_call();
}
