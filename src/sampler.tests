test "a sample goes to the nearest multiple, with halves away from zero" {
  (value, expected) = each((0.74, 0.5), (0.75, 1.0), (1.25, 1.5), (0.25, 0.5), (3.0, 3.0))
  sign = each(1.0, -1.0)
  expect rounded(sign * value, 0.5) == sign * expected
  expect rounded(sign * value, 0.0) == sign * value
}

test "a value counts as a half if it's less than 0.00000002 short of one" {
  (short_by, outward) = each((1.9e-8, 0.5), (2.1e-8, -0.5))
  (half, resolution) =
    each((0.5, 1e-6), (101_325_000_000.5, 1e-6), (10_132.5, 10.0), (9.5, 10_000.0))
  sign = each(1.0, -1.0)
  value = sign * (half * resolution - short_by)
  expect rounded(value, resolution) == sign * (half + outward) * resolution
}

test "a small negative sample rounds to plain zero" { expect rounded(-0.1, 0.5).bits() == 0 }
