test "pressures match the published table" {
  (altitude, pressure) = each(
    (-1000.0, 113_929.0),
    (0.0, 101_325.0),
    (5000.0, 54_019.9),
    (11_000.0, 22_632.0),
    (15_000.0, 12_044.6),
    (20_000.0, 5474.87),
    (32_000.0, 868.014),
  )
  expect (pressure_at(altitude) / pressure - 1.0).abs() < 1e-5
}

test "an altimeter shows the altitude that its pressure came from" {
  for meters in -5000..=40_000 by 125 {
    expect (altitude_at(pressure_at(F64(meters))) - F64(meters)).abs() < 1e-8
  }
}
