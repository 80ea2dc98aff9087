// Points and segments in a plane, and the distances between them.
//
// The error bounds in the comments are for coordinates between -1 and 1, where no length is over
// 2.83. They count in units of u = 2^-53, the most that one operation rounds by, relative to its
// result. Underflow only touches lengths under 2^-500, so it adds nothing that matters.

part lemmas/geometry

import vectors { Vec2 }

// 64u, which is more than the error in any one computed distance from a point to an outline. Every
// margin for rounding in the package is a multiple of this.
pub const noise = 32.0 * F64.epsilon()

pub type Point = Vec2<F64>

// A straight piece of an outline. If its ends are the same, it's a single point.
pub data Segment { start: Point, end: Point }

// No coordinate is a NaN, or is larger than `size` either way.
pub spec fn fits(point: Point, size: F64) -> Bool {
  point.x.abs() <= size and point.y.abs() <= size
}

pub spec fn ends_fit(segment: Segment, size: F64) -> Bool {
  fits(segment.start, size) and fits(segment.end, size)
}

pub spec fn all_fit(segments: [Segment], size: F64) -> Bool {
  every segment in segments { ends_fit(segment, size) }
}

// The point that's a fraction of the way along, to within 3u. Starting from the nearer end makes
// both ends exact.
pub fn Segment.point_at(self, fraction: F64) -> Point {
  claim if ends_fit(self, 1.0) and 0.0 <= fraction <= 1.0 { fits(result, 4.0) }

  direction = @end - @start
  if fraction <= 0.5 { @start + direction * fraction } else { @end - direction * (1.0 - fraction) }
}

// Unlike a sum of squares, `hypot` doesn't lose a segment that's tiny beside the others.
pub fn Segment.length(self) -> F64 { (@end.x - @start.x).hypot(@end.y - @start.y) }

// How far along the segment its nearest point to `point` is. That place is right to within 26u.
pub inline fn nearest_fraction(segment: Segment, point: Point) -> F64 {
  claim if ends_fit(segment, 4.0) and fits(point, 4.0) { 0.0 <= result <= 1.0 }

  direction = segment.end - segment.start
  part = (point - segment.start).dot(direction)
  whole = direction.length_squared()
  prove if ends_fit(segment, 4.0) and fits(point, 4.0) {
    part.abs() <= 200.0 and 0.0 <= whole <= 200.0
  }

  if part <= 0.0 { 0.0 } else if part >= whole { 1.0 } else { part / whole }
}

// The distance from a segment to a point. It's at most 13u too small, or 39u too large.
pub inline fn distance(segment: Segment, point: Point) -> F64 {
  // It isn't a NaN, which would slip through every comparison.
  claim if ends_fit(segment, 4.0) and fits(point, 4.0) { result >= 0.0 }
  claim not result < 0.0

  along = (segment.end - segment.start) * nearest_fraction(segment, point)
  (point - segment.start - along).length()
}

// A fraction of the way along one segment, and the distance from there to another.
pub data Approach { fraction: F64, distance: F64 }

pub spec fn Approach.is_sound(self) -> Bool { 0.0 <= @fraction <= 1.0 and @distance >= 0.0 }

// Where `path` comes nearest to `other`. The distance is within 2 * noise of the true least one.
//
// That's at an end of one of them, or where they cross. The crossing of two nearly parallel
// segments can't be placed accurately, so each candidate is measured and none is trusted. If the
// computed crossing misses `other`, an end of `other` is within rounding of the path.
pub fn closest_approach(path: Segment, other: Segment) -> Approach {
  claim if ends_fit(path, 4.0) and ends_fit(other, 4.0) { result.is_sound() }

  var closest = Approach { fraction: 0.0, distance: distance(other, path.start) }
  closest.consider(path, other, 1.0)
  closest.consider(path, other, nearest_fraction(path, other.start))
  closest.consider(path, other, nearest_fraction(path, other.end))
  if line_crossing(path, other) is some(fraction) { closest.consider(path, other, fraction) }
  closest
}

fn Approach.consider(edit self, path: Segment, other: Segment, fraction: F64) {
  claim if (old self).is_sound() and 0.0 <= fraction <= 1.0 { @is_sound() }

  candidate = Approach { fraction, distance: distance(other, path.point_at(fraction)) }
  if candidate.distance < @distance { self = candidate }
}

// How far along `path` it crosses the endless line through `other`, if it does.
fn line_crossing(path: Segment, other: Segment) -> F64? {
  claim if ends_fit(path, 4.0) and ends_fit(other, 4.0) and result is some(fraction) {
    0.0 <= fraction <= 1.0
  }

  direction = other.end - other.start
  before = direction.cross(path.start - other.start)
  after = direction.cross(path.end - other.start)

  if (before < 0.0) == (after < 0.0) { return none }
  proof crossing_is_between(before, after)
  before / (before - after)
}

proof fn crossing_is_between(before: F64, after: F64) {
  claim if (before < 0.0) != (after < 0.0) and before.abs() <= 200.0 and after.abs() <= 200.0 {
    0.0 <= before / (before - after) <= 1.0
  }
}
