test "pitot pressures match the published tables, on both sides of Mach 1" {
  (mach, ratio) = each((0.0, 1.0), (0.5, 1.1862), (1.0, 1.8929), (2.0, 5.6404), (3.0, 12.061))
  expect (pitot_ratio(mach) - ratio).abs() < 1e-4
}

test "at sea level on a standard day, calibrated airspeed is true airspeed" {
  for speed in 0..=2000 {
    expect (calibrated(impact_pressure(F64(speed), 101_325.0, 288.15)) - F64(speed)).abs() < 1e-8
  }
}

test "Mach 0.8 at 35,000 feet shows as 272 knots" {
  knots = calibrated(impact_pressure(237.23, 23_842.3, 218.808)) * 3600.0 / 1852.0
  expect (knots - 271.9).abs() < 0.1
}

test "the needle doesn't go below zero" { expect calibrated(-500.0) == 0.0 }

test "the needle leaves zero at the least pressure" {
  // That's sqrt(2 * pressure / 1.225).
  expect calibrated(0.006125).is_near(0.1, 1e-5)
}
