// Rectangles at any slant, and how far a point or a path stays from one.
//
// With coordinates between -1 and 1, a gap is at most 32u more than the true distance to anything
// that the rectangle holds: 8u for placing two points, and 24u for the heading's length and the
// rest.

import ./edges { Edge, are_scaled, run_of }
import ./geometry { Point, Segment, fits }

// `low` and `high` are opposite corners, as distances along the heading and across it.
pub data Rectangle { heading: Point, low: Point, high: Point }

const level = Point { x: 1.0, y: 0.0 }

// A rectangle that holds the edges, and is square to the longest of them.
internal fn Rectangle.around(edges: [Edge]) -> Rectangle {
  proved require edges.size > 0, are_scaled(edges)
  claim every edge in edges { result.holds(edge.segment) }

  var rectangle = Rectangle(squaring_direction(edges), edges[0].segment.start)
  for at, edge in edges {
    invariant rectangle.has(edges[0].segment.start)
    invariant every i in 0..at { rectangle.holds(edges[i].segment) }

    rectangle.grow_to(edge.segment.start)
    rectangle.grow_to(edge.segment.end)
  }

  rectangle
}

// A direction that the longest edges lie along or across. Short edges would tilt a plain sum of the
// runs. So each run is squared as a complex number, which gives long ones more weight, and doubles
// the angles so that opposite runs agree. Then the sum's angle is halved.
fn squaring_direction(edges: [Edge]) -> Point {
  var sum = Point.zero()
  for edge in edges { sum += run_of(edge.segment).rotate(run_of(edge.segment)) }
  doubled = if sum.x < 0.0 { -sum } else { sum }
  Point { x: doubled.x + doubled.length(), y: doubled.y }
}

// A rectangle that holds just this point, with sides along and across a direction of any length.
fn Rectangle.new(direction: Point, point: Point) -> Rectangle {
  claim if fits(point, 1.0) { result.has(point) }

  // Underflow spoils the length of a very short direction. Any heading is safe if it's a unit one.
  unit = direction / direction.length()
  heading = if is_unit(unit) { unit } else { level }
  at = coordinates_of(point, heading)
  Rectangle { heading, low: at, high: at }
}

fn is_unit(heading: Point) -> Bool {
  heading.x.abs() <= 1.0
    and heading.y.abs() <= 1.0
    and (heading.length_squared() - 1.0).abs() <= 4.0 * F64.epsilon()
}

// How far the point is along the heading, and how far across it.
inline fn coordinates_of(point: Point, heading: Point) -> Point {
  Point { x: heading.dot(point), y: heading.cross(point) }
}

inline fn Rectangle.grow_to(edit self, point: Point) {
  claim every held: Point {
    if (old self).has(held) and fits(point, 1.0) { @has(held) and @has(point) }
  }

  at = coordinates_of(point, @heading)
  if at.x < @low.x { @low.x = at.x }
  if at.x > @high.x { @high.x = at.x }
  if at.y < @low.y { @low.y = at.y }
  if at.y > @high.y { @high.y = at.y }
}

// The distance to a point, which is 0 inside.
pub inline fn Rectangle.gap_to(self, point: Point) -> F64 {
  at = coordinates_of(point, @heading)
  @gap_to_corners(at, at)
}

// The distance to a rectangle around the path, at the same slant. The path itself is no nearer.
pub inline fn Rectangle.gap_to_path(self, path: Segment) -> F64 {
  (start, end) = (coordinates_of(path.start, @heading), coordinates_of(path.end, @heading))
  @gap_to_corners(start.min(end), start.max(end))
}

inline fn Rectangle.gap_to_corners(self, low: Point, high: Point) -> F64 {
  (@low - high).max(low - @high).max(Point.zero()).length()
}

// A rectangle is convex, so it holds all of a segment if it has both ends.
pub spec fn Rectangle.holds(self, segment: Segment) -> Bool {
  @has(segment.start) and @has(segment.end)
}

spec fn Rectangle.has(self, point: Point) -> Bool {
  at = coordinates_of(point, @heading)
  is_unit(@heading) and @low.x <= at.x <= @high.x and @low.y <= at.y <= @high.y
}
