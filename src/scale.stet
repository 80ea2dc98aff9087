// Brings coordinates of any size to between -1 and 1, where squares can't overflow and rounding
// errors have a known size. The factor is a power of two, so scaling is exact short of underflow.

part lemmas/scale

import ./bounds { Bounds }
import ./geometry { Point, Segment, all_fit, ends_fit, noise }
import ./outline { is_copy }

// How far each bound is from the distance that was found. The search needs 3 * noise of it. The
// rest leaves room to find a stretch that's surely beyond any tolerance under the lower bound.
const margin = 8.0 * noise

// The exponents of normal floats.
type Exponent = Int where -1022 <= it <= 1023

// Every coordinate is smaller than twice 2^exponent.
pub type Scale { exponent: Exponent }

internal fn Scale.new(first: [Segment], second: [Segment]) -> Scale {
  proved require all_fit(first, F64.max_value()), all_fit(second, F64.max_value())
  claim every segment in first { ends_fit(result.apply(segment), 1.0) }
  claim every segment in second { ends_fit(result.apply(segment), 1.0) }
  claim every size: F64 {
    if size >= F64.smallest_normal() and all_fit(first, size) and all_fit(second, size) {
      result.rounding() <= 1.2e-13 * size
    }
  }

  // Below the smallest normal number floats get no finer, so the margin mustn't either.
  largest = max(max(largest_coordinate(first), largest_coordinate(second)), F64.smallest_normal())
  prove every size: F64 {
    if largest <= size { 1.2e-13 * largest <= 1.2e-13 * size }
  } by {
    product_keeps_order(largest, size)
  }

  Scale.for_size(largest)
}

fn Scale.for_size(largest: F64) -> Scale {
  proved require F64.smallest_normal() <= largest <= F64.max_value()
  claim every number: F64 {
    if number.abs() <= largest { result.apply_to_length(number).abs() <= 1.0 }
  }

  claim result.rounding() <= 1.2e-13 * largest

  exponent: Exponent = Int(largest.bits() >> 52) - 1023
  proof limits_hold(exponent)
  prove every number: F64 {
    if number.abs() <= largest { (number / power_of_two(exponent) * 0.5).abs() <= 1.0 }
  } by {
    division_keeps_order(number, largest_float_with(exponent), power_of_two(exponent))
  }

  proof product_keeps_order(power_of_two(exponent), largest)
  Scale { exponent }
}

fn power_of_two(exponent: Exponent) -> F64 { F64.from_bits(u64(exponent + 1023) << 52) }

spec fn largest_float_with(exponent: Exponent) -> F64 {
  F64.from_bits((u64(exponent + 1024) << 52) - 1)
}

fn largest_coordinate(segments: [Segment]) -> F64 {
  proved require all_fit(segments, F64.max_value())
  claim result >= 0.0 and all_fit(segments, result)
  claim every size: F64 {
    if size >= 0.0 and all_fit(segments, size) { result <= size }
  }

  var largest = 0.0
  for at, segment in segments {
    invariant largest >= 0.0 and all_fit(segments[..at], largest)
    invariant every size: F64 {
      if size >= 0.0 and all_fit(segments, size) { largest <= size }
    }

    corner = segment.start.abs().max(segment.end.abs())
    largest = max(largest, max(corner.x, corner.y))
  }

  largest
}

// 2^exponent. The whole factor is twice this, which may be too large for a float.
fn Scale.unit(self) -> F64 {
  claim F64.smallest_normal() <= result <= F64.max_value()

  power_of_two(@exponent)
}

pub fn Scale.apply(self, segment: Segment) -> Segment {
  Segment { start: @apply_to_point(segment.start), end: @apply_to_point(segment.end) }
}

fn Scale.apply_to_point(self, point: Point) -> Point {
  Point { x: @apply_to_length(point.x), y: @apply_to_length(point.y) }
}

pub fn Scale.apply_to_length(self, length: F64) -> F64 { length / @unit() * 0.5 }

pub fn Scale.restore(self, point: Point) -> Point {
  Point { x: @restore_length(point.x), y: @restore_length(point.y) }
}

pub fn Scale.restore_length(self, length: F64) -> F64 { length * 2.0 * @unit() }

// Restores a sum of lengths. Rounding may have taken it just past the largest float, and that alone
// mustn't make it infinite.
pub fn Scale.restore_sum(self, sum: F64) -> F64 {
  claim not result.is_nan()

  might_fit = @restore_length(sum * (1.0 - noise)).is_finite()
  if might_fit { min(@restore_length(sum), F64.max_value()) } else { F64.infinity() }
}

// The margin, in the caller's units.
pub fn Scale.rounding(self) -> F64 { @restore_length(margin) }

// The bounds, in the caller's units, around a scaled distance that the search found. One that's too
// large for a float is between the largest float and infinity.
internal fn Scale.bounds_around(self, distance: F64) -> Bounds {
  proved require distance >= 0.0
  claim result.upper > 0.0
  claim @brackets(result, distance)

  proof @restoring_keeps_order(distance - margin, distance + margin)
  proof @restoring_keeps_order(margin, distance + margin)
  proof rounding_is_positive(@exponent)
  prove distance - margin <= distance - noise and distance + 3.0 * noise <= distance + margin
  proof @restoring_keeps_order(distance - margin, distance - noise)
  proof @restoring_keeps_order(distance + 3.0 * noise, distance + margin)
  Bounds {
    lower: @restore_length(distance - margin).clamp(0.0, F64.max_value()),
    upper: @restore_length(distance + margin),
  }
}

// The bounds leave the room that a search needs on each side of the distance that it found.
pub spec fn Scale.brackets(self, bounds: Bounds, distance: F64) -> Bool {
  (bounds.lower == 0.0 or bounds.lower <= @restore_length(distance - noise))
    and bounds.upper >= @restore_length(distance + 3.0 * noise)
}

// The point is that fraction of the way along the segment, give or take `noise` in each scaled
// coordinate. The sum is done at that scale, since it could overflow in the caller's units.
pub spec fn Scale.is_along(self, segment: Segment, fraction: F64, point: Point) -> Bool {
  opaque
  Segment { start, end } = @apply(segment)
  0.0 <= fraction <= 1.0
    and @is_about(point.x, start.x + (end.x - start.x) * fraction)
    and @is_about(point.y, start.y + (end.y - start.y) * fraction)
}

spec fn Scale.is_about(self, length: F64, scaled: F64) -> Bool {
  @restore_length(scaled - noise) <= length <= @restore_length(scaled + noise)
}
