// The edges that a tree holds, and which way a list of them spreads.

import ./geometry { Point, Segment, ends_fit }

// A segment, and its position in the list that a tree was built from.
pub data Edge { segment: Segment, rank: Int }

pub fn Edge.middle(self) -> Point { (@segment.start + @segment.end) * 0.5 }

// The step from a segment's start to its end.
pub fn run_of(segment: Segment) -> Point { segment.end - segment.start }

// The outermost points that have been seen.
data Extremes { left: Point, right: Point, bottom: Point, top: Point }

fn Extremes.new(point: Point) -> Extremes {
  Extremes { left: point, right: point, bottom: point, top: point }
}

fn Extremes.add(edit self, point: Point) {
  if point.x < @left.x { @left = point }
  if point.x > @right.x { @right = point }
  if point.y < @bottom.y { @bottom = point }
  if point.y > @top.y { @top = point }
}

fn Extremes.is_wide(self) -> Bool { @right.x - @left.x >= @top.y - @bottom.y }

// The segment between the edges' outermost ends, on the axis that they spread farthest along.
internal fn spine_of(edges: [Edge]) -> Segment {
  proved require edges.size > 0, are_scaled(edges)
  claim ends_fit(result, 1.0)

  var ends = Extremes(edges[0].segment.start)
  for edge in edges {
    ends.add(edge.segment.start)
    ends.add(edge.segment.end)
  }

  if ends.is_wide() { return Segment { start: ends.left, end: ends.right } }
  Segment { start: ends.bottom, end: ends.top }
}

// The axis that the edges' middles are most spread along.
internal fn widest_axis(edges: [Edge]) -> Point {
  proved require edges.size > 0

  var middles = Extremes(edges[0].middle())
  for edge in edges { middles.add(edge.middle()) }
  if middles.is_wide() { Point { x: 1.0, y: 0.0 } } else { Point { x: 0.0, y: 1.0 } }
}

pub spec fn are_scaled(edges: [Edge]) -> Bool {
  every edge in edges { ends_fit(edge.segment, 1.0) }
}
