// An index of segments that finds what's near a point or a path without looking at all of them.
//
// Each node is a capsule: a spine, and a radius that holds all of the node's segments. A capsule
// hugs a slanted or gently curved outline, where an upright box would be mostly empty.

import sorted
import ./geometry { Point, Segment, closest_approach, distance }

const leaf_size = 4

// 4u. A node that could only be this much nearer is skipped. Otherwise rounding would have every
// lookup visit all the copies of a repeated segment.
const tie = 2.0 * F64.epsilon()

// A segment, and its position in the list that the tree was built from.
pub data Edge { segment: Segment, rank: Int }

// Edges that are close in the plane tend to be close in `edges`. The root is the last node.
pub type Tree { pub readonly edges: List<Edge>, nodes: List<Node> }

data Node { spine: Segment, radius: F64, contents: Contents }

// A range of the tree's edges, or two of its nodes.
type Contents = leaf(Int, Int) | fork(Int, Int)

// One of the tree's edges, and its distance from some point.
pub data Neighbor { edge: Int, distance: F64 }

pub fn Tree.new(segments: [Segment]) -> Tree {
  require not segments.is_empty()

  var edges = List.filled_by(segments.size, rank => Edge { segment: segments[rank], rank })
  var nodes = List<Node>()
  _ = add_node(edit nodes, edit edges, 0)
  Tree { edges, nodes }
}

// Adds a node for the edges that start at `offset` in the tree's list, and returns its index.
fn add_node(edit nodes: List<Node>, edit edges: [Edge], offset: Int) -> Int {
  spine = spine_of(edges)
  radius = radius_around(spine, edges)
  contents: Contents = if edges.size <= leaf_size {
    :leaf(offset, offset + edges.size)
  } else {
    half = edges.size / 2
    axis = widest_axis(edges)
    sorted.select_nth(edit edges, half, (a, b) => a.middle().dot(axis) < b.middle().dot(axis))

    // allow(may-not-terminate): each call has half of the edges.
    left = add_node(edit nodes, edit edges[..half], offset)
    right = add_node(edit nodes, edit edges[half..], offset + half)
    :fork(left, right)
  }

  nodes.push(Node { spine, radius, contents })
  nodes.size - 1
}

fn Edge.middle(self) -> Point { (@segment.start + @segment.end) * 0.5 }

// The outermost points that have been seen.
data Extremes { left: Point, right: Point, bottom: Point, top: Point }

fn Extremes.new(point: Point) -> Extremes {
  Extremes { left: point, right: point, bottom: point, top: point }
}

fn Extremes.add(edit self, point: Point) {
  if point.x < @left.x { @left = point }
  if point.x > @right.x { @right = point }
  if point.y < @bottom.y { @bottom = point }
  if point.y > @top.y { @top = point }
}

fn Extremes.is_wide(self) -> Bool { @right.x - @left.x >= @top.y - @bottom.y }

fn spine_of(edges: [Edge]) -> Segment {
  var ends = Extremes(edges[0].segment.start)
  for edge in edges {
    ends.add(edge.segment.start)
    ends.add(edge.segment.end)
  }

  if ends.is_wide() { return Segment { start: ends.left, end: ends.right } }
  Segment { start: ends.bottom, end: ends.top }
}

fn radius_around(spine: Segment, edges: [Edge]) -> F64 {
  var radius = 0.0
  for edge in edges {
    farther_end = max(distance(spine, edge.segment.start), distance(spine, edge.segment.end))
    radius = max(radius, farther_end)
  }

  radius
}

// The axis that the edges' middles are most spread along.
fn widest_axis(edges: [Edge]) -> Point {
  var middles = Extremes(edges[0].middle())
  for edge in edges { middles.add(edge.middle()) }
  if middles.is_wide() { Point { x: 1.0, y: 0.0 } } else { Point { x: 0.0, y: 1.0 } }
}

pub fn Tree.segment(self, edge: Int) -> Segment { @edges[edge].segment }

// The edge that's nearest to a point. The nearer that the edge `hint` is, the sooner it's found.
//
// The distance is at most 60u more than the true least one: 39u for a spine, 13u for its radius,
// 4u for a tie and 4u to add those up.
pub fn Tree.nearest(self, point: Point, hint: Int) -> Neighbor {
  var nearest = Neighbor { edge: hint, distance: distance(@segment(hint), point) }
  @find_nearer(@nodes.size - 1, point, edit nearest)
  nearest
}

fn Tree.find_nearer(self, node: Int, point: Point, edit nearest: Neighbor) {
  match @nodes[node].contents {
    :leaf(from, to) => {
      for edge in from..to {
        candidate = Neighbor { edge, distance: distance(@segment(edge), point) }
        if candidate.distance < nearest.distance { nearest = candidate }
      }
    }
    :fork(left, right) => {
      var near = (left, @clearance(left, point)), far = (right, @clearance(right, point))
      if far.1 < near.1 { swap(edit near, edit far) }

      // allow(may-not-terminate): each child has half of its parent's edges.
      if could_beat(near.1, nearest) { @find_nearer(near.0, point, edit nearest) }
      if could_beat(far.1, nearest) { @find_nearer(far.0, point, edit nearest) }
    }
  }
}

fn could_beat(clearance: F64, nearest: Neighbor) -> Bool {
  clearance + tie < nearest.distance and tie < nearest.distance
}

// How far a point is outside a node's capsule. It's negative inside.
inline fn Tree.clearance(self, node: Int, point: Point) -> F64 {
  distance(@nodes[node].spine, point) - @nodes[node].radius
}

// One of the tree's edges, and how far along some path that comes closest to it.
pub data Contact { edge: Int, fraction: F64 }

// Any edge that a path comes within `reach` of. If there's none, all of the path is truly more than
// reach - 2 * noise from every edge.
pub fn Tree.contact(self, path: Segment, reach: F64) -> Contact? {
  @contact_in(@nodes.size - 1, path, reach)
}

fn Tree.contact_in(self, node: Int, path: Segment, reach: F64) -> Contact? {
  Node { spine, radius, contents } = @nodes[node]
  if closest_approach(path, spine).distance - radius > reach { return none }
  match contents {
    :leaf(from, to) => {
      for edge in from..to {
        closest = closest_approach(path, @segment(edge))
        if closest.distance <= reach { return Contact { edge, fraction: closest.fraction } }
      }

      none
    }
    // allow(may-not-terminate): each child has half of its parent's edges.
    :fork(left, right) => @contact_in(left, path, reach) else @contact_in(right, path, reach)
  }
}
