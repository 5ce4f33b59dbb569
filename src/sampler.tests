test "a sample goes to the nearest multiple, with halves away from zero" {
  (value, expected) = each((0.74, 0.5), (0.75, 1.0), (1.25, 1.5), (0.25, 0.5), (3.0, 3.0))
  sign = each(1.0, -1.0)
  expect rounded(sign * value, 0.5) == sign * expected
  expect rounded(sign * value, 0.0) == sign * value
}

test "a small negative sample rounds to plain zero" { expect rounded(-0.1, 0.5).bits() == 0 }
