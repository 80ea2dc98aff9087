// An index of segments that finds what's near a point or a path without looking at all of them.
//
// Each node has a capsule that holds all of its segments. But a capsule's round ends bulge past
// strokes that end flush, as a clipped waveform's do, so that from beyond them nearly every node
// would seem nearer than its strokes. So a node whose strokes lie side by side also has a rectangle
// along them, and a lookup skips it if either shape is too far away.

part lemmas/tree

import ./capsule { Capsule }
import ./edges { Edge, are_scaled, run_of, spine_of }
import ./geometry { Point, Segment, all_fit, closest_approach, distance, ends_fit, fits }
import ./halving { Purpose, halve }
import ./rectangle { Rectangle }

const leaf_size = 4

// Each level halves the edges, and no list has more than 2^56. A lookup counts the levels down,
// which shows that it can't run out of stack.
const most_levels = 56

type Levels = Int where 0 <= it <= most_levels

// 4u. A node that could only be this much nearer is skipped. Otherwise rounding would have every
// lookup visit all the copies of a repeated segment.
const tie = 2.0 * F64.epsilon()

// Edges that are close in the plane tend to be close in `edges`. The root is the last node.
pub type Tree { pub readonly edges: List<Edge>, nodes: List<Node> }
  claim @edges.size > 0 and @nodes.size > 0
  claim every edge in @edges { ends_fit(edge.segment, 1.0) and 0 <= edge.rank < @edges.size }
  claim @nodes[@nodes.size - 1].from == 0 and @nodes[@nodes.size - 1].to == @edges.size
  claim every node in 0..@nodes.size {
    is_linked(@nodes, node) and encloses(@nodes[node], @edges, 0)
  }

// `from` and `to` are the range of the edges that are under it.
data Node {
  capsule: Capsule,
  rectangle: Rectangle?,
  contents: Contents,
  from: ProofOnly<Int>,
  to: ProofOnly<Int>,
}

// A range of the tree's edges, or two of its nodes.
type Contents = leaf(Int, Int) | fork(Int, Int)

// One of the tree's edges, and its distance from some point.
pub data Neighbor { edge: Int, distance: F64 }

internal fn Tree.new(segments: [Segment], purpose: Purpose = :lookups) -> Tree {
  require not segments.is_empty()
  proved require all_fit(segments, 1.0)
  claim result.edges.size == segments.size
  claim every edge in result.edges { identical(edge.segment, segments[edge.rank]) }
  claim every rank in 0..segments.size {
    any edge in result.edges { edge.rank == rank }
  }

  var edges = List.filled_by(segments.size, rank => Edge { segment: segments[rank], rank })
  var nodes = List<Node>()
  _ = add_node(edit nodes, edit edges, 0, purpose)
  Tree { edges, nodes }
}

// Adds a node for the edges that start at `offset` in the tree's list, and returns its index.
fn add_node(edit nodes: List<Node>, edit edges: [Edge], offset: Int, purpose: Purpose) -> Int {
  proved require edges.size > 0, are_scaled(edges), 0 <= offset <= (1 << 56) - edges.size
  claim is_permutation(edges, old edges)
  claim old nodes.size <= result and result == nodes.size - 1
  claim every node in 0..old nodes.size { identical(nodes[node], (old nodes)[node]) }
  claim nodes[result].from == offset and nodes[result].to == offset + edges.size
  claim every node in old nodes.size..nodes.size { is_linked(nodes, node) }
  claim every node in old nodes.size..nodes.size { encloses(nodes[node], edges, offset) }

  decreases edges.size

  spine = spine_of(edges)
  contents: Contents = if edges.size <= leaf_size {
    :leaf(offset, offset + edges.size)
  } else {
    half = edges.size / 2
    halve(edit edges, spine, purpose)

    left = add_node(edit nodes, edit edges[..half], offset, purpose)
    right = add_node(edit nodes, edit edges[half..], offset + half, purpose)

    :fork(left, right)
  }

  capsule = Capsule.around(edges, spine)
  nodes.push(Node {
    capsule,
    rectangle: if lie_side_by_side(edges, spine) { Rectangle.around(edges) } else { none },
    contents,
    from: proof_only(offset),
    to: proof_only(offset + edges.size),
  })

  nodes.size - 1
}

// A curve's edges add up to about its spine's length, and a rectangle would only slow its lookups.
fn lie_side_by_side(edges: [Edge], spine: Segment) -> Bool {
  edges.sum(edge => run_of(edge.segment).length()) > 2.0 * run_of(spine).length()
}

pub fn Tree.segment(self, edge: Int) -> Segment {
  require 0 <= edge < @edges.size

  @edges[edge].segment
}

// The edge that was first in the list that the tree was built from.
pub fn Tree.first_listed(self) -> Int {
  claim 0 <= result < @edges.size

  @edges.find_min_by(edge => edge.rank) else never
}

// The edge that's nearest to a point. The nearer that the edge `hint` is, the sooner it's found,
// and it's the answer unless another is nearer.
//
// The distance is at most 60u more than the true least one: 39u for a spine, 13u for its radius,
// 4u for a tie and 4u to add those up. A rectangle is more accurate than a capsule.
internal fn Tree.nearest(self, point: Point, hint: Int) -> Neighbor {
  proved require 0 <= hint < @edges.size, fits(point, 4.0)
  claim @has_neighbor(point, result)
  claim result.distance <= distance(@segment(hint), point)

  // Every edge was measured, or was skipped with a shape that's too far away.
  claim every edge in @edges { is_no_nearer(edge.segment, point, result.distance) }

  var nearest = Neighbor { edge: hint, distance: distance(@segment(hint), point) }
  @find_nearer(@nodes.size - 1, most_levels, point, edit nearest)
  nearest
}

fn Tree.find_nearer(self, node: Int, levels: Levels, point: Point, edit nearest: Neighbor) {
  proved require @has_node(node, levels), fits(point, 4.0), @has_neighbor(point, nearest)
  claim @has_neighbor(point, nearest) and nearest.distance <= old nearest.distance
  claim every edge in @nodes[node].from..@nodes[node].to {
    is_no_nearer(@edges[edge].segment, point, nearest.distance)
  }

  decreases levels

  match @nodes[node].contents {
    :leaf(from, to) => {
      for edge in from..to {
        invariant @has_neighbor(point, nearest) and nearest.distance <= old nearest.distance

        candidate = Neighbor { edge, distance: distance(@segment(edge), point) }
        if candidate.distance < nearest.distance { nearest = candidate }
      }
    }
    :fork(left, right) => {
      var near = (left, @clearance(left, point)), far = (right, @clearance(right, point))
      if far.1 < near.1 { swap(edit near, edit far) }

      proof skipping_is_safe(self, near.0, point, nearest)

      if could_beat(near.1, nearest) { @find_nearer(near.0, levels - 1, point, edit nearest) }
      proof skipping_is_safe(self, far.0, point, nearest)
      if could_beat(far.1, nearest) { @find_nearer(far.0, levels - 1, point, edit nearest) }
    }
  }
}

fn could_beat(clearance: F64, nearest: Neighbor) -> Bool {
  clearance + tie < nearest.distance and tie < nearest.distance
}

// How far a point is outside the farther of a node's shapes. Inside both, it's the capsule's, which
// is negative, so that the node that the point is deepest in comes first.
inline fn Tree.clearance(self, node: Int, point: Point) -> F64 {
  Node { capsule, rectangle, .. } = @nodes[node]
  clearance = capsule.gap_to(point)
  gap = (rectangle else return clearance).gap_to(point)
  if gap > 0.0 and gap > clearance { gap } else { clearance }
}

// One of the tree's edges, and how far along some path that comes closest to it.
pub data Contact { edge: Int, fraction: F64 }

// Any edge that a path comes within `reach` of. If there's none, all of the path is truly more than
// reach - 2 * noise from every edge.
internal fn Tree.contact(self, path: Segment, reach: F64) -> Contact? {
  proved require ends_fit(path, 4.0)
  claim if result is some(contact) { @has_contact(path, reach, contact) }
  claim if result is none and reach >= 0.0 {
    every edge in @edges { is_out_of_reach(edge.segment, path, reach) }
  }

  @contact_in(@nodes.size - 1, most_levels, path, reach)
}

fn Tree.contact_in(self, node: Int, levels: Levels, path: Segment, reach: F64) -> Contact? {
  proved require @has_node(node, levels), ends_fit(path, 4.0)
  claim if result is some(contact) { @has_contact(path, reach, contact) }
  claim if result is none and reach >= 0.0 {
    every edge in @nodes[node].from..@nodes[node].to {
      is_out_of_reach(@edges[edge].segment, path, reach)
    }
  }

  decreases levels

  if @nodes[node].is_clear_of(path, reach) { return none }
  match @nodes[node].contents {
    :leaf(from, to) => {
      for edge in from..to {
        closest = closest_approach(path, @segment(edge))
        if closest.distance <= reach { return Contact { edge, fraction: closest.fraction } }
      }

      none
    }
    :fork(left, right) => {
      @contact_in(left, levels - 1, path, reach) else @contact_in(right, levels - 1, path, reach)
    }
  }
}

fn Node.is_clear_of(self, path: Segment, reach: F64) -> Bool {
  (@rectangle is some(rectangle) and rectangle.gap_to_path(path) > reach)
    or @capsule.gap_to_path(path) > reach
}

// A range of the tree's edges: all of a node's, or some of a leaf's.
pub data Group { from: Size, to: Size, node: Int, levels: Levels }

pub fn Group.size(self) -> Int { @to - @from }

// No two groups that have halves have the same middle.
pub fn Group.middle(self) -> Int { @from + @size() / 2 }

pub fn Tree.whole(self) -> Group {
  claim @has_group(result) and result.size() == @edges.size

  Group { from: 0, to: @edges.size, node: @nodes.size - 1, levels: most_levels }
}

internal fn Tree.halves(self, group: Group) -> (Group, Group) {
  proved require @has_group(group), group.size() > 1
  claim @has_group(result.0) and @has_group(result.1)
  claim result.0.levels < group.levels and result.1.levels < group.levels

  (left, right) = match @nodes[group.node].contents {
    :leaf(_, _) => (group.node, group.node)
    :fork(left, right) => (left, right)
  }

  (middle, levels) = (group.middle(), group.levels - 1)
  (
    Group { from: group.from, to: middle, node: left, levels },
    Group { from: middle, to: group.to, node: right, levels },
  )
}

// Whether one group has a far thinner capsule than the other, whose edges all stay out of its
// reach. If so, the groups are truly more than reach - 2.5 * noise apart.
internal fn Tree.clears_thin_capsule(self, thick: Group, thin: Group, reach: F64) -> Bool {
  proved require @has_group(thick), @has_group(thin)

  Capsule { spine, radius } = @nodes[thin.node].capsule
  radius < 0.25 * @nodes[thick.node].capsule.radius
    and @contact_in(thick.node, most_levels, spine, reach + radius) is none
}

pub spec fn Tree.has_group(self, group: Group) -> Bool {
  Group { from, to, node, levels } = group
  0 <= node < @nodes.size
    and 0 <= @nodes[node].from <= from < to <= @nodes[node].to <= @edges.size
    and (@nodes[node].contents is :leaf(_, _)
      or (from == @nodes[node].from and to == @nodes[node].to))
    and to - from <= 1 << levels
}

spec fn Tree.has_node(self, node: Int, levels: Int) -> Bool {
  0 <= node < @nodes.size and 0 <= levels and @nodes[node].to - @nodes[node].from <= 1 << levels
}

pub spec fn Tree.has_neighbor(self, point: Point, neighbor: Neighbor) -> Bool {
  0 <= neighbor.edge < @edges.size
    and identical(neighbor.distance, distance(@edges[neighbor.edge].segment, point))
    and neighbor.distance >= 0.0
}

pub spec fn Tree.has_contact(self, path: Segment, reach: F64, contact: Contact) -> Bool {
  0 <= contact.edge < @edges.size
    and 0.0 <= contact.fraction <= 1.0
    and contact.fraction == closest_approach(path, @edges[contact.edge].segment).fraction
    and closest_approach(path, @edges[contact.edge].segment).distance <= reach
}

// Give or take 4u, the point is at least this far from the segment, or from a shape around it.
pub spec fn is_no_nearer(segment: Segment, point: Point, least: F64) -> Bool {
  opaque
  slack = 2.0 * F64.epsilon()
  least <= slack
    or least <= distance(segment, point)
    or (any capsule: Capsule {
      capsule.holds(segment) and least <= distance(capsule.spine, point) - capsule.radius + slack
    })
    or any rectangle: Rectangle {
      rectangle.holds(segment) and least <= rectangle.gap_to(point) + slack
    }
}

// The path stays more than `reach` from the segment, or from a shape around it.
pub spec fn is_out_of_reach(segment: Segment, path: Segment, reach: F64) -> Bool {
  closest_approach(path, segment).distance > reach
    or (any capsule: Capsule {
      capsule.holds(segment)
        and closest_approach(path, capsule.spine).distance - capsule.radius > reach
    })
    or any rectangle: Rectangle {
      rectangle.holds(segment) and rectangle.gap_to_path(path) > reach
    }
}

// The node's shapes hold all of its edges. `edges` starts at `offset` in the tree's list.
spec fn encloses(node: Node, edges: [Edge], offset: Int) -> Bool {
  offset <= node.from < node.to <= offset + edges.size
    and every i in node.from - offset..node.to - offset {
      node.capsule.holds(edges[i].segment)
        and if node.rectangle is some(rectangle) { rectangle.holds(edges[i].segment) }
    }
}

// A leaf lists all of its edges, and a fork halves them between two earlier nodes.
spec fn is_linked(nodes: [Node], node: Int) -> Bool {
  0 <= node < nodes.size and match nodes[node].contents {
    :leaf(from, to) => from == nodes[node].from and to == nodes[node].to
    :fork(left, right) => 0 <= left < node
      and 0 <= right < node
      and nodes[left].from == nodes[node].from
      and nodes[left].to == nodes[right].from
      and nodes[right].to == nodes[node].to
      and nodes[left].to - nodes[left].from == (nodes[node].to - nodes[node].from) / 2
  }
}
