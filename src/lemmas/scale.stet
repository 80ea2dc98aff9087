// The lemmas that the proofs in scale.stet use.

part of scale

// The worst cases among the sizes that share an exponent.
proof fn limits_hold(exponent: Exponent) {
  claim largest_float_with(exponent) / power_of_two(exponent) <= 2.0
  claim margin * 2.0 * power_of_two(exponent) <= 1.2e-13 * power_of_two(exponent)
}

proof fn rounding_is_positive(exponent: Exponent) {
  claim margin * 2.0 * power_of_two(exponent) > 0.0

  // The least unit is the worst case.
  prove power_of_two(exponent) >= F64.smallest_normal()

  margin_keeps_order(F64.smallest_normal(), power_of_two(exponent))
}

proof fn margin_keeps_order(a: F64, b: F64) {
  claim if a <= b { margin * 2.0 * a <= margin * 2.0 * b }
}

proof fn division_keeps_order(number: F64, top: F64, unit: F64) {
  require number.abs() <= top, 0.0 < unit, unit.is_finite(), top / unit <= 2.0
  claim (number / unit * 0.5).abs() <= 1.0

  prove (number / unit).abs() <= top / unit
}

proof fn product_keeps_order(a: F64, b: F64) {
  claim if a <= b { 1.2e-13 * a <= 1.2e-13 * b }
}

pub proof fn Scale.restoring_keeps_order(self, a: F64, b: F64) {
  claim if a <= b { @restore_length(a) <= @restore_length(b) }
  claim @restore_length(0.0) == 0.0
}

// A point of a scaled copy is restored to its place on the original.
pub proof fn Scale.point_is_along(
  self,
  segment: Segment,
  original: Segment,
  is_turned: Bool,
  fraction: F64,
) {
  require is_copy(segment, original, is_turned),
    ends_fit(@apply(segment), 1.0),
    0.0 <= fraction <= 1.0
  claim @is_along(
    original,
    if is_turned { 1.0 - fraction } else { fraction },
    @restore(@apply(segment).point_at(fraction)),
  )

  (start, end) = if is_turned {
    (original.end, original.start)
  } else {
    (original.start, original.end)
  }

  @coordinate_is_along(segment.start.x, segment.end.x, start.x, end.x, fraction)
  @coordinate_is_along(segment.start.y, segment.end.y, start.y, end.y, fraction)
  cases is_turned, fraction <= 0.5
}

proof fn Scale.coordinate_is_along(
  self,
  start: F64,
  end: F64,
  given_start: F64,
  given_end: F64,
  fraction: F64,
) {
  spec a = @apply_to_length(start)
  spec b = @apply_to_length(end)
  spec from = @apply_to_length(given_start)
  spec to = @apply_to_length(given_end)
  spec found = if fraction <= 0.5 { a + (b - a) * fraction } else { b - (b - a) * (1.0 - fraction) }

  require start == given_start,
    end == given_end,
    a.abs() <= 1.0,
    b.abs() <= 1.0,
    0.0 <= fraction <= 1.0

  claim @is_about(@restore_length(found), from + (to - from) * fraction)
  claim @is_about(@restore_length(found), to + (from - to) * (1.0 - fraction))

  @scaling_keeps_equals(start, given_start)
  @scaling_keeps_equals(end, given_end)  // Likewise for the other end.
  mixes_agree(a, b, from, to, fraction)
  @restoring_keeps_it_about(found, from + (to - from) * fraction)

  // The same place, from the other end.
  @restoring_keeps_it_about(found, to + (from - to) * (1.0 - fraction))
}

proof fn Scale.scaling_keeps_equals(self, a: F64, b: F64) {
  require a == b
  claim @apply_to_length(a) == @apply_to_length(b)
}

proof fn mixes_agree(a: F64, b: F64, from: F64, to: F64, fraction: F64) {
  spec found = if fraction <= 0.5 { a + (b - a) * fraction } else { b - (b - a) * (1.0 - fraction) }
  spec forward = from + (to - from) * fraction
  spec backward = to + (from - to) * (1.0 - fraction)

  require a == from, b == to, a.abs() <= 1.0, b.abs() <= 1.0, 0.0 <= fraction <= 1.0

  claim forward - noise <= found <= forward + noise
  claim backward - noise <= found <= backward + noise
}

proof fn Scale.restoring_keeps_it_about(self, found: F64, scaled: F64) {
  require scaled - noise <= found <= scaled + noise
  claim @is_about(@restore_length(found), scaled)

  @restoring_keeps_order(scaled - noise, found)
  @restoring_keeps_order(found, scaled + noise)
}
