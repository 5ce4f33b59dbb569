test "a million short steps add up, even after a hundred days" {
  (steps_per_second, start) = (each(50.0, 60.0, 1e6), each(0.0, 8_640_000.0))
  var stopwatch = Stopwatch.new().after(start)
  for _ in 0..1_000_000 { stopwatch = stopwatch.after(1.0 / steps_per_second) }
  expect stopwatch.seconds().is_near(start + 1e6 / steps_per_second, 1e-8)
}
