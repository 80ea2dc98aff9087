// The lemmas that other modules use about geometry.stet.

part of geometry

// Rounding never takes a point of a scaled segment out of range.
pub proof fn Segment.point_fits(self, fraction: F64) {
  require ends_fit(self, 1.0), 0.0 <= fraction <= 1.0
  claim fits(@point_at(fraction), 1.0)

  coordinate_fits(@start.x, @end.x, fraction)  // Each coordinate is mixed on its own.
  coordinate_fits(@start.y, @end.y, fraction)
}

proof fn coordinate_fits(start: F64, end: F64, fraction: F64) {
  require start.abs() <= 1.0, end.abs() <= 1.0, 0.0 <= fraction <= 1.0
  claim if fraction <= 0.5 {
    (start + (end - start) * fraction).abs() <= 1.0
  } else {
    (end - (end - start) * (1.0 - fraction)).abs() <= 1.0
  }

  // The step is from the nearer end, so it's at most half of the way.
  half_step_fits(
    start,
    end,
    (end - start) * if fraction <= 0.5 { fraction } else { 1.0 - fraction },
  )
}

spec fn is_at_most_half(step: F64, run: F64) -> Bool {
  0.0 <= step <= run * 0.5 or run * 0.5 <= step <= 0.0
}

proof fn half_step_fits(start: F64, end: F64, step: F64) {
  require start.abs() <= 1.0, end.abs() <= 1.0, is_at_most_half(step, end - start)
  claim (start + step).abs() <= 1.0 and (end - step).abs() <= 1.0
}
