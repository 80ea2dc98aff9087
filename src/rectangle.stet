// Rectangles at any slant, and how far a point or a path stays from one.
//
// With coordinates between -1 and 1, a gap is at most 32u more than the true distance to anything
// that the rectangle holds: 8u for placing two points, and 24u for the heading's length and the
// rest.

import ./geometry { Point, Segment, fits }

// `low` and `high` are opposite corners, as distances along the heading and across it.
pub data Rectangle { heading: Point, low: Point, high: Point }

const level = Point { x: 1.0, y: 0.0 }

// A rectangle that holds just this point, with sides along and across a direction of any length.
pub fn Rectangle.new(direction: Point, point: Point) -> Rectangle {
  claim if fits(point, 1.0) { result.holds(point) }

  // Underflow spoils the length of a very short direction. Any heading is safe if it's a unit one.
  unit = direction / direction.length()
  heading = if is_unit(unit) { unit } else { level }
  place = place_of(point, heading)
  Rectangle { heading, low: place, high: place }
}

fn is_unit(heading: Point) -> Bool {
  heading.x.abs() <= 1.0
    and heading.y.abs() <= 1.0
    and (heading.length_squared() - 1.0).abs() <= 4.0 * F64.epsilon()
}

inline fn place_of(point: Point, heading: Point) -> Point {
  Point { x: heading.dot(point), y: heading.cross(point) }
}

pub inline fn Rectangle.grow_to(edit self, point: Point) {
  claim every held: Point {
    if (old self).holds(held) and fits(point, 1.0) { @holds(held) and @holds(point) }
  }

  place = place_of(point, @heading)
  if place.x < @low.x { @low.x = place.x }
  if place.x > @high.x { @high.x = place.x }
  if place.y < @low.y { @low.y = place.y }
  if place.y > @high.y { @high.y = place.y }
}

// The distance to a point, which is 0 inside.
pub inline fn Rectangle.gap_to(self, point: Point) -> F64 {
  place = place_of(point, @heading)
  @gap_to_corners(place, place)
}

// The distance to a rectangle around the path, at the same slant. The path itself is no nearer.
pub inline fn Rectangle.gap_to_path(self, path: Segment) -> F64 {
  (start, end) = (place_of(path.start, @heading), place_of(path.end, @heading))
  @gap_to_corners(start.min(end), start.max(end))
}

inline fn Rectangle.gap_to_corners(self, low: Point, high: Point) -> F64 {
  (@low - high).max(low - @high).max(Point.zero()).length()
}

pub spec fn Rectangle.holds(self, point: Point) -> Bool {
  place = place_of(point, @heading)
  is_unit(@heading) and @low.x <= place.x <= @high.x and @low.y <= place.y <= @high.y
}
