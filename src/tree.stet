// An index of segments that finds what's near a point or a path without looking at all of them.
// This file builds it, and the parts in tree/ search it.
//
// Each node has a capsule that holds all of its segments. But a capsule's round ends bulge past
// strokes that end flush, as a clipped waveform's do, so that from beyond them nearly every node
// would seem nearer than its strokes. So a node whose strokes lie side by side also has a rectangle
// along them, and a lookup skips it if either shape is too far away.

part lemmas/tree, tree/groups, tree/lookups

import ./capsule { Capsule }
import ./edges { Edge, are_scaled, run_of, spine_of }
import ./geometry { Point, Segment, all_fit, closest_approach, distance, ends_fit, fits }
import ./halving { Purpose, halve }
import ./rectangle { Rectangle }

const leaf_size = 4

// Each level halves the edges, and no list has more than 2^56. A lookup counts the levels down,
// which shows that it can't run out of stack.
const most_levels = 56

type Levels = Int where 0 <= it <= most_levels

// Edges that are close in the plane tend to be close in `edges`. The root is the last node.
pub type Tree { pub readonly edges: List<Edge>, nodes: List<Node> }
  claim @edges.size > 0 and @nodes.size > 0
  claim every edge in @edges { ends_fit(edge.segment, 1.0) and 0 <= edge.rank < @edges.size }
  claim @nodes[@nodes.size - 1].from == 0 and @nodes[@nodes.size - 1].to == @edges.size
  claim every node in 0..@nodes.size {
    is_linked(@nodes, node) and encloses(@nodes[node], @edges, 0)
  }

// `from` and `to` are the range of the edges that are under it.
data Node {
  capsule: Capsule,
  rectangle: Rectangle?,
  contents: Contents,
  from: ProofOnly<Int>,
  to: ProofOnly<Int>,
}

// A range of the tree's edges, or two of its nodes.
type Contents = leaf(Int, Int) | fork(Int, Int)

internal fn Tree.new(segments: [Segment], purpose: Purpose = :lookups) -> Tree {
  require not segments.is_empty()
  proved require all_fit(segments, 1.0)
  claim result.edges.size == segments.size
  claim every edge in result.edges { identical(edge.segment, segments[edge.rank]) }
  claim every rank in 0..segments.size {
    any edge in result.edges { edge.rank == rank }
  }

  var edges = List.filled_by(segments.size, rank => Edge { segment: segments[rank], rank })
  var nodes = List<Node>()
  _ = add_node(edit nodes, edit edges, 0, purpose)
  Tree { edges, nodes }
}

// Adds a node for the edges that start at `offset` in the tree's list, and returns its index.
fn add_node(edit nodes: List<Node>, edit edges: [Edge], offset: Int, purpose: Purpose) -> Int {
  proved require edges.size > 0, are_scaled(edges), 0 <= offset <= (1 << 56) - edges.size
  claim is_permutation(edges, old edges)
  claim old nodes.size <= result and result == nodes.size - 1
  claim every node in 0..old nodes.size { identical(nodes[node], (old nodes)[node]) }
  claim nodes[result].from == offset and nodes[result].to == offset + edges.size
  claim every node in old nodes.size..nodes.size { is_linked(nodes, node) }
  claim every node in old nodes.size..nodes.size { encloses(nodes[node], edges, offset) }

  decreases edges.size

  spine = spine_of(edges)
  contents: Contents = if edges.size <= leaf_size {
    :leaf(offset, offset + edges.size)
  } else {
    half = edges.size / 2
    halve(edit edges, spine, purpose)

    left = add_node(edit nodes, edit edges[..half], offset, purpose)
    right = add_node(edit nodes, edit edges[half..], offset + half, purpose)

    :fork(left, right)
  }

  capsule = Capsule.around(edges, spine)
  nodes.push(Node {
    capsule,
    rectangle: if lie_side_by_side(edges, spine) { Rectangle.around(edges) } else { none },
    contents,
    from: proof_only(offset),
    to: proof_only(offset + edges.size),
  })

  nodes.size - 1
}

// A curve's edges add up to about its spine's length, and a rectangle would only slow its lookups.
fn lie_side_by_side(edges: [Edge], spine: Segment) -> Bool {
  edges.sum(edge => run_of(edge.segment).length()) > 2.0 * run_of(spine).length()
}

pub fn Tree.segment(self, edge: Int) -> Segment {
  require 0 <= edge < @edges.size

  @edges[edge].segment
}

// The edge that was first in the list that the tree was built from.
pub fn Tree.first_listed(self) -> Int {
  claim 0 <= result < @edges.size

  @edges.find_min_by(edge => edge.rank) else never
}

// The node's shapes hold all of its edges. `edges` starts at `offset` in the tree's list.
spec fn encloses(node: Node, edges: [Edge], offset: Int) -> Bool {
  offset <= node.from < node.to <= offset + edges.size
    and every i in node.from - offset..node.to - offset {
      node.capsule.holds(edges[i].segment)
        and if node.rectangle is some(rectangle) { rectangle.holds(edges[i].segment) }
    }
}

// A leaf lists all of its edges, and a fork halves them between two earlier nodes.
spec fn is_linked(nodes: [Node], node: Int) -> Bool {
  0 <= node < nodes.size and match nodes[node].contents {
    :leaf(from, to) => from == nodes[node].from and to == nodes[node].to
    :fork(left, right) => 0 <= left < node
      and 0 <= right < node
      and nodes[left].from == nodes[node].from
      and nodes[left].to == nodes[right].from
      and nodes[right].to == nodes[node].to
      and nodes[left].to - nodes[left].from == (nodes[node].to - nodes[node].from) / 2
  }
}
