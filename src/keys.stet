// Keys for points and segments. They tell which are the same, and give segments a standard
// direction and order. A segment's standard form runs from its lower end, by x and then by y.

part lemmas/keys

import ./geometry { Point, Segment, ends_fit, fits }

// Coordinates as whole numbers in the same order, so that keys only tie if they're the same.
pub type PointKey = (u64, u64)
pub type SegmentKey = (PointKey, PointKey)

// Adding 0 turns -0 into 0, which is the same point.
pub fn point_key(point: Point) -> PointKey {
  claim if fits(point, F64.max_value()) { point_of(result) == point }

  ((point.x + 0.0).ordered_bits(), (point.y + 0.0).ordered_bits())
}

fn point_of(key: PointKey) -> Point {
  Point { x: F64.from_ordered_bits(key.0), y: F64.from_ordered_bits(key.1) }
}

// Whether the segment's standard form runs the other way.
pub fn is_reversed(segment: Segment) -> Bool { point_key(segment.end) < point_key(segment.start) }

// The key of the segment's standard form, which is the same whichever way the segment runs.
pub fn key_of(segment: Segment) -> SegmentKey {
  (start, end) = (point_key(segment.start), point_key(segment.end))
  if is_reversed(segment) { (end, start) } else { (start, end) }
}

pub fn segment_of(key: SegmentKey) -> Segment {
  Segment { start: point_of(key.0), end: point_of(key.1) }
}

// The standard order, which is that of the keys themselves.
pub fn comes_before(a: SegmentKey, b: SegmentKey) -> Bool { a < b }

// The key of the segment's ends in the order that it has them, which may not be the standard one.
pub spec fn directed_key(segment: Segment) -> SegmentKey {
  opaque
  (point_key(segment.start), point_key(segment.end))
}
