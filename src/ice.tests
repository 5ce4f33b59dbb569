import /tests/helpers/flights { freezing_cloud }

const mouth = Opening {
  chamber: 0,
  faces: :oncoming,
  bore: 0.005,
  length: 0.02,
  exposure: 1.0,
  heating: 50.0,
}

const cloud = freezing_cloud(3000.0)

test "ice is the water that the opening sweeps up" {
  // In 10 s that's 0.5 kg/m², which is 0.545 mm of the mouth's 2.5 mm radius.
  expect advance(0.0, mouth, false, cloud, 10.0).is_near(0.218, 0.001)
  expect advance(0.0, Opening { ..mouth, exposure: 0.5 }, false, cloud, 10.0).is_near(0.109, 0.001)
  expect advance(0.9, mouth, false, cloud, 10.0) == 1.0
}

test "ice stays as it is in cold, dry air" {
  expect advance(0.4, mouth, false, Flight { ..cloud, liquid_water: 0.0 }, 10.0) == 0.4
}

test "a heater, warm air and high speed each melt ice" {
  expect advance(1.0, mouth, true, cloud, 10.0).is_near(0.2, 0.001)
  expect advance(1.0, mouth, false, Flight { ..cloud, air_temperature: 290.0 }, 60.0) == 0.0
  expect advance(1.0, mouth, false, Flight { ..cloud, true_airspeed: 250.0 }, 60.0) == 0.0
}

test "a weak heater is overwhelmed" {
  expect advance(0.0, Opening { ..mouth, heating: 5.0 }, true, cloud, 10.0).is_near(0.218, 0.001)
}
