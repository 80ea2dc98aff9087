// The lemmas that the proofs in tree.stet use.

part of tree

proof fn lower_limit_holds(segment: Segment, point: Point, high: F64, low: F64) {
  about is_no_nearer(segment, point, high), is_no_nearer(segment, point, low)
  claim if is_no_nearer(segment, point, high) and low <= high { is_no_nearer(segment, point, low) }
}

proof fn skipping_is_safe(tree: Tree, node: Int, point: Point, nearest: Neighbor) {
  require 0 <= node < tree.nodes.size, fits(point, 4.0), nearest.distance >= 0.0
  claim if not could_beat(tree.clearance(node, point), nearest) {
    every edge in tree.nodes[node].from..tree.nodes[node].to {
      is_no_nearer(tree.edges[edge].segment, point, nearest.distance)
    }
  }

  prove encloses(tree.nodes[node], tree.edges, 0)
  prove tree.nodes[node].capsule.holds(tree.edges[tree.nodes[node].from].segment)

  // The clearance isn't a NaN.
  Capsule { spine, radius } = tree.nodes[node].capsule
  prove 0.0 <= distance(spine, point) <= 100.0 and radius >= 0.0
  prove tree.clearance(node, point) == tree.clearance(node, point)
}
