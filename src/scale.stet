// Brings coordinates of any size to between -1 and 1, where squares can't overflow and rounding
// errors have a known size. The factor is a power of two, so scaling is exact short of underflow.

import ./bounds { Bounds }
import ./geometry { Point, Segment, noise }

// How far each bound is from the distance that was found. The search needs 3 * noise of it. The
// rest leaves room to find a stretch that's surely beyond any tolerance under the lower bound.
const margin = 8.0 * noise

// Every coordinate is smaller than 2^exponent.
pub type Scale { exponent: Int }

pub fn Scale.new(first: [Segment], second: [Segment]) -> Scale {
  // Below the smallest normal number floats get no finer, so the margin mustn't either.
  largest = max(max(largest_coordinate(first), largest_coordinate(second)), F64.smallest_normal())
  Scale { exponent: largest.frexp().1 }
}

fn largest_coordinate(segments: [Segment]) -> F64 {
  var largest = 0.0
  for segment in segments {
    corner = segment.start.abs().max(segment.end.abs())
    largest = max(largest, max(corner.x, corner.y))
  }

  largest
}

pub fn Scale.apply(self, segment: Segment) -> Segment {
  Segment { start: shifted(segment.start, -@exponent), end: shifted(segment.end, -@exponent) }
}

pub fn Scale.apply_to_length(self, length: F64) -> F64 { length.ldexp(-@exponent) }

pub fn Scale.restore(self, point: Point) -> Point { shifted(point, @exponent) }

fn shifted(point: Point, exponent: Int) -> Point { point.map(number => number.ldexp(exponent)) }

// The margin, in the caller's units.
pub fn Scale.rounding(self) -> F64 { margin.ldexp(@exponent) }

// The bounds, in the caller's units, around a scaled distance that the search found. One that's too
// large for a float is between the largest float and infinity.
pub fn Scale.bounds_around(self, distance: F64) -> Bounds {
  Bounds {
    lower: (distance - margin).ldexp(@exponent).clamp(0.0, F64.max_value()),
    upper: (distance + margin).ldexp(@exponent),
  }
}
