import ../tests/support/shapes { dot, line }

test "a coordinate of any size is scaled to under 1, and comes back unchanged" {
  x = each(0.0, 5e-324, 1e-200, 1.0, -12345.678, F64.max_value())
  scale = Scale([dot(0.0, 0.0)], [dot(x, 0.0)])
  scaled = scale.apply(dot(x, 0.0)).start
  expect scaled.x.abs() < 1.0 and scale.restore(scaled).x == x
  expect 0.0 < scale.rounding() <= max(1.2e-13 * x.abs(), 3e-321)
}

// The proofs use both directions without showing that one undoes the other.
test "restoring undoes scaling, at every exponent" {
  for exponent in -1074..=1023 {
    size = (2.0 - F64.epsilon() * 2.0).ldexp(exponent)
    segment = line(size, -size / 3.0, size * 1e-9, -size * 1e-300)
    scale = Scale([segment], [dot(0.0, 0.0)])
    Segment { start, end } = scale.apply(segment)
    expect Segment { start: scale.restore(start), end: scale.restore(end) } == segment
  }
}

test "a distance that no float can hold still has true bounds" {
  scale = Scale([dot(F64.min_value(), 0.0)], [dot(F64.max_value(), 0.0)])
  expect scale.bounds_around(2.0) == Bounds { lower: F64.max_value(), upper: F64.infinity() }
}
