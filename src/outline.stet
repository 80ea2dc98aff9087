// Puts a caller's segments in a standard order and direction. Everything is measured on that form,
// so how they were listed can't change even the last bit of a result.

import ./geometry { Point, Segment }

// Where a segment is in the caller's list, and whether it runs the other way there.
pub data Origin { index: Int, is_reversed: Bool }

// `origins` has an entry for each of the `segments`.
pub type Outline { pub readonly segments: List<Segment>, pub readonly origins: List<Origin> }

pub fn Outline.new(segments: [Segment]) -> Outline {
  keys = segments.map(key_of)
  order = keys.sorted_indexes(comes_before)
  Outline {
    segments: order.map(index => segment_of(keys[index])),
    origins: order.map(index => Origin { index, is_reversed: is_reversed(segments[index]) }),
  }
}

// Coordinates as whole numbers in the same order. As floats, 0 and -0 would tie and yet differ.
type PointKey = (u64, u64)
type SegmentKey = (PointKey, PointKey)

fn point_key(point: Point) -> PointKey { (point.x.ordered_bits(), point.y.ordered_bits()) }

fn point_of(key: PointKey) -> Point {
  Point { x: F64.from_ordered_bits(key.0), y: F64.from_ordered_bits(key.1) }
}

fn is_reversed(segment: Segment) -> Bool { point_key(segment.end) < point_key(segment.start) }

fn key_of(segment: Segment) -> SegmentKey {
  (start, end) = (point_key(segment.start), point_key(segment.end))
  if is_reversed(segment) { (end, start) } else { (start, end) }
}

fn segment_of(key: SegmentKey) -> Segment {
  Segment { start: point_of(key.0), end: point_of(key.1) }
}

fn comes_before(a: SegmentKey, b: SegmentKey) -> Bool { a < b }
