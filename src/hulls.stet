// Shows that two groups of edges are apart, by finding a clear strip between their convex hulls.
//
// The shapes on the tree's nodes are too loose for that. A capsule's round ends bulge past a row of
// strokes. A rectangle, which only some nodes have, does too unless the row is square to its
// strokes. So at just under the distance between two rows, they could rule out almost nothing.
//
// This is the GJK algorithm. The steps from one hull to the other form a convex shape, and the
// search moves a chord of that shape toward the origin.

import ./edges { Edge }
import ./geometry { Point, Segment, distance, noise }

// The search usually ends in two or three. Giving up only means that the groups are split further.
const most_tries = 8

// If so, every edge of `a` is truly more than reach - noise from every edge of `b`. That rests only
// on the width of the strip, which is measured, however its direction was found.
internal fn are_apart(a: [Edge], b: [Edge], reach: F64) -> Bool {
  proved require a.size > 0, b.size > 0

  origin = Point.zero()
  first = a[a.size / 2].segment.start - b[b.size / 2].segment.start
  var chord = Segment { start: first, end: first }
  for _ in 0..most_tries {
    if distance(chord, origin) <= reach { return false }
    heading = heading_to(chord)
    step = hindmost(a, heading) - hindmost(b, -heading)
    if step.dot(heading) > reach { return true }
    if surrounds_origin(chord, step) { return false }

    is_start_opposite = (heading.cross(chord.start) < 0.0) != (heading.cross(step) < 0.0)
    chord = nearest_part(if is_start_opposite { chord.start } else { chord.end }, step)
  }

  false
}

// The chord between two points, or just one of them if that's its nearest place to the origin.
fn nearest_part(start: Point, end: Point) -> Segment {
  run = end - start
  if end.dot(run) <= 0.0 or run.length() <= noise { return Segment { start: end, end } }
  if start.dot(run) >= 0.0 { Segment { start, end: start } } else { Segment { start, end } }
}

// The unit vector from the origin toward such a part. Rounding would blur the direction of a very
// near point in the middle of a chord, so that goes by its perpendicular.
fn heading_to(chord: Segment) -> Point {
  if chord.start == chord.end { return chord.start / chord.start.length() }
  across = (chord.end - chord.start).perpendicular()
  across / if across.dot(chord.start) < 0.0 { -across.length() } else { across.length() }
}

// The end that's least far along the heading.
fn hindmost(edges: [Edge], heading: Point) -> Point {
  proved require edges.size > 0

  var found = edges[0].segment.start, least = F64.infinity()
  for edge in edges {
    for end in [edge.segment.start, edge.segment.end] {
      if end.dot(heading) < least { (found, least) = (end, end.dot(heading)) }
    }
  }

  found
}

// Whether the origin is inside the triangle, in which case the hulls overlap.
fn surrounds_origin(chord: Segment, corner: Point) -> Bool {
  turns = [chord.start.cross(chord.end), chord.end.cross(corner), corner.cross(chord.start)]
  turns.all(turn => turn > 0.0) or turns.all(turn => turn < 0.0)
}
