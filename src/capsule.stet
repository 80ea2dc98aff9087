// Capsules, and how far a point or a path stays from one. A capsule hugs a slanted or gently curved
// outline, where an upright box would be mostly empty.

import math { pi }
import ./edges { Edge, are_scaled, run_of }
import ./geometry { Point, Segment, closest_approach, distance, ends_fit }

// All the points that are within the radius of the spine.
pub data Capsule { spine: Segment, radius: F64 }

// The thinnest capsule on this spine that holds the edges.
internal fn Capsule.around(edges: [Edge], spine: Segment) -> Capsule {
  proved require ends_fit(spine, 1.0), are_scaled(edges)
  claim every edge in edges { result.holds(edge.segment) }

  var radius = 0.0
  for edge in edges {
    invariant radius >= 0.0

    farther_end = max(distance(spine, edge.segment.start), distance(spine, edge.segment.end))
    radius = max(radius, farther_end)
  }

  Capsule { spine, radius }
}

// The distance to a point, which is negative inside.
pub inline fn Capsule.gap_to(self, point: Point) -> F64 { distance(@spine, point) - @radius }

pub inline fn Capsule.gap_to_path(self, path: Segment) -> F64 {
  closest_approach(path, @spine).distance - @radius
}

// The area of the capsule, and of all that's within reach of it.
pub fn Capsule.area_within(self, reach: F64) -> F64 {
  radius = @radius + reach
  radius * (2.0 * run_of(@spine).length() + pi * radius)
}

// A capsule is convex, so it holds all of a segment if it holds both ends.
pub spec fn Capsule.holds(self, segment: Segment) -> Bool {
  ends_fit(@spine, 1.0)
    and distance(@spine, segment.start) <= @radius
    and distance(@spine, segment.end) <= @radius
}
