// Finds the edge that's nearest to a point, or any edge that a path comes near.

part of tree

// 4u. A node that could only be this much nearer is skipped. Otherwise rounding would have every
// lookup visit all the copies of a repeated segment.
const tie = 2.0 * F64.epsilon()

// One of the tree's edges, and its distance from some point.
pub data Neighbor { edge: Int, distance: F64 }

// The edge that's nearest to a point. The nearer that the edge `hint` is, the sooner it's found,
// and it's the answer unless another is nearer.
//
// The distance is at most 60u more than the true least one: 39u for a spine, 13u for its radius,
// 4u for a tie and 4u to add those up. A rectangle is more accurate than a capsule.
internal fn Tree.nearest(self, point: Point, hint: Int) -> Neighbor {
  proved require 0 <= hint < @edges.size, fits(point, 4.0)
  claim @has_neighbor(point, result)
  claim result.distance <= distance(@segment(hint), point)

  // Every edge was measured, or was skipped with a shape that's too far away.
  claim every edge in @edges { is_no_nearer(edge.segment, point, result.distance) }

  var nearest = Neighbor { edge: hint, distance: distance(@segment(hint), point) }
  @find_nearer(@nodes.size - 1, most_levels, point, edit nearest)
  nearest
}

fn Tree.find_nearer(self, node: Int, levels: Levels, point: Point, edit nearest: Neighbor) {
  proved require @has_node(node, levels), fits(point, 4.0), @has_neighbor(point, nearest)
  claim @has_neighbor(point, nearest) and nearest.distance <= old nearest.distance
  claim every edge in @nodes[node].from..@nodes[node].to {
    is_no_nearer(@edges[edge].segment, point, nearest.distance)
  }

  decreases levels

  match @nodes[node].contents {
    :leaf(from, to) => {
      for edge in from..to {
        // The answer only gets nearer,
        invariant @has_neighbor(point, nearest) and nearest.distance <= old nearest.distance

        // so the edges that have been measured stay no nearer than it.
        invariant every i in from..edge { is_no_nearer(@edges[i].segment, point, nearest.distance) }

        candidate = Neighbor { edge, distance: distance(@segment(edge), point) }
        if candidate.distance < nearest.distance { nearest = candidate }
      }
    }
    :fork(left, right) => {
      var near = (left, @clearance(left, point)), far = (right, @clearance(right, point))
      if far.1 < near.1 { swap(edit near, edit far) }

      proof skipping_is_safe(self, near.0, point, nearest)

      if could_beat(near.1, nearest) { @find_nearer(near.0, levels - 1, point, edit nearest) }
      proof skipping_is_safe(self, far.0, point, nearest)
      if could_beat(far.1, nearest) { @find_nearer(far.0, levels - 1, point, edit nearest) }
    }
  }
}

fn could_beat(clearance: F64, nearest: Neighbor) -> Bool {
  clearance + tie < nearest.distance and tie < nearest.distance
}

// How far a point is outside the farther of a node's shapes. Inside both, it's the capsule's, which
// is negative, so that the node that the point is deepest in comes first.
inline fn Tree.clearance(self, node: Int, point: Point) -> F64 {
  Node { capsule, rectangle, .. } = @nodes[node]
  clearance = capsule.gap_to(point)
  gap = (rectangle else return clearance).gap_to(point)
  if gap > 0.0 and gap > clearance { gap } else { clearance }
}

// One of the tree's edges, and how far along some path that comes closest to it.
pub data Contact { edge: Int, fraction: F64 }

// Any edge that a path comes within `reach` of. If there's none, all of the path is truly more than
// reach - 2 * noise from every edge.
internal fn Tree.contact(self, path: Segment, reach: F64) -> Contact? {
  proved require ends_fit(path, 4.0)
  claim if result is some(contact) { @has_contact(path, reach, contact) }
  claim if result is none and reach >= 0.0 {
    every edge in @edges { is_out_of_reach(edge.segment, path, reach) }
  }

  @contact_in(@nodes.size - 1, most_levels, path, reach)
}

fn Tree.contact_in(self, node: Int, levels: Levels, path: Segment, reach: F64) -> Contact? {
  proved require @has_node(node, levels), ends_fit(path, 4.0)
  claim if result is some(contact) { @has_contact(path, reach, contact) }
  claim if result is none and reach >= 0.0 {
    every edge in @nodes[node].from..@nodes[node].to {
      is_out_of_reach(@edges[edge].segment, path, reach)
    }
  }

  decreases levels

  if @nodes[node].is_clear_of(path, reach) { return none }
  match @nodes[node].contents {
    :leaf(from, to) => {
      for edge in from..to {
        closest = closest_approach(path, @segment(edge))
        if closest.distance <= reach { return Contact { edge, fraction: closest.fraction } }
      }

      none
    }
    :fork(left, right) => {
      @contact_in(left, levels - 1, path, reach) else @contact_in(right, levels - 1, path, reach)
    }
  }
}

fn Node.is_clear_of(self, path: Segment, reach: F64) -> Bool {
  (@rectangle is some(rectangle) and rectangle.gap_to_path(path) > reach)
    or @capsule.gap_to_path(path) > reach
}

spec fn Tree.has_node(self, node: Int, levels: Int) -> Bool {
  0 <= node < @nodes.size and 0 <= levels and @nodes[node].to - @nodes[node].from <= 1 << levels
}

pub spec fn Tree.has_neighbor(self, point: Point, neighbor: Neighbor) -> Bool {
  0 <= neighbor.edge < @edges.size
    and identical(neighbor.distance, distance(@edges[neighbor.edge].segment, point))
    and neighbor.distance >= 0.0
}

pub spec fn Tree.has_contact(self, path: Segment, reach: F64, contact: Contact) -> Bool {
  0 <= contact.edge < @edges.size
    and 0.0 <= contact.fraction <= 1.0
    and contact.fraction == closest_approach(path, @edges[contact.edge].segment).fraction
    and closest_approach(path, @edges[contact.edge].segment).distance <= reach
}

// Give or take 4u, the point is at least this far from the segment, or from a shape around it.
pub spec fn is_no_nearer(segment: Segment, point: Point, least: F64) -> Bool {
  opaque
  slack = 2.0 * F64.epsilon()
  least <= slack
    or least <= distance(segment, point)
    or (any capsule: Capsule {
      capsule.holds(segment) and least <= distance(capsule.spine, point) - capsule.radius + slack
    })
    or any rectangle: Rectangle {
      rectangle.holds(segment) and least <= rectangle.gap_to(point) + slack
    }
}

// The path stays more than `reach` from the segment, or from a shape around it.
pub spec fn is_out_of_reach(segment: Segment, path: Segment, reach: F64) -> Bool {
  closest_approach(path, segment).distance > reach
    or (any capsule: Capsule {
      capsule.holds(segment)
        and closest_approach(path, capsule.spine).distance - capsule.radius > reach
    })
    or any rectangle: Rectangle {
      rectangle.holds(segment) and rectangle.gap_to_path(path) > reach
    }
}
