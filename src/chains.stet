// Finds which segments are linked by chains of neighbors, without looking at every pair.
//
// A tree arranges the segments so that halving their list again and again gives compact groups. Two
// groups are only split and compared while they might be within reach, and aren't yet known to be
// all one chain. The first keeps a short joining distance cheap, and the second a long one.

import ./geometry { Segment, all_fit, closest_approach, noise }
import ./hulls { are_apart }
import ./sets { Sets }
import ./tree { Group, Tree }

// A label for each of the scaled segments, which those in one chain share. Two are neighbors if
// they're truly within `distance`, and aren't if they're more than 7 * noise farther apart.
internal fn chain_labels(segments: [Segment], distance: F64) -> List<Int> {
  proved require all_fit(segments, 1.0)
  claim result.size == segments.size

  if segments.is_empty() { return [] }
  reach = distance + 3.0 * noise
  var search = Search {
    tree: Tree(segments, :chains(reach)),
    reach,
    grasp: distance + 5.0 * noise,
    chains: Sets(segments.size),
    is_one_chain: List.filled(segments.size, false),
  }

  search.link_within(search.tree.whole())
  List.filled_by(segments.size, rank => search.chains.find(rank))
}

// Groups are passed over if they're beyond `reach`, and two edges are linked if they're within
// `grasp`. With a single threshold, rounding could leave many pairs that are neither.
//
// `chains` has a set of the edges' ranks for each chain that's been found so far.
//
// `is_one_chain[group.middle()]` is true once all of that group's edges are known to be in one
// chain. A group's middle can stand for it, since no two groups of several edges share one.
type Search { tree: Tree, reach: F64, grasp: F64, chains: Sets, is_one_chain: List<Bool> }
  claim @chains.parents.size == @tree.edges.size and @is_one_chain.size == @tree.edges.size

fn Search.link_within(edit self, group: Group) {
  proved require @tree.has_group(group)
  claim identical(@tree, old @tree)

  decreases group.levels

  if group.size() == 1 { return }
  (low, high) = @tree.halves(group)
  @link_within(low)
  @link_within(high)
  @link_between(low, high)
  @is_one_chain[group.middle()] = @are_one_chain(low, high)
}

fn Search.link_between(edit self, a: Group, b: Group) {
  proved require @tree.has_group(a), @tree.has_group(b)
  claim identical(@tree, old @tree)

  decreases a.levels + b.levels

  if @are_one_chain(a, b) { return }
  (larger, smaller) = if a.size() >= b.size() { (a, b) } else { (b, a) }
  if larger.size() == 1 {
    (one, other) = (@tree.edges[a.from], @tree.edges[b.from])
    if closest_approach(one.segment, other.segment).distance <= @grasp {
      @chains.merge(one.rank, other.rank)
    }

    return
  }

  if @are_out_of_reach(a, b) { return }
  (low, high) = @tree.halves(larger)
  @link_between(low, smaller)
  @link_between(high, smaller)

  // The halves may have been linked through the other group, as strokes are in cross-hatching.
  @is_one_chain[larger.middle()] = @are_one_chain(low, high)
}

// Hulls would do alone, but an arc's includes its hollow side, which comes too near to a small
// curve at its center. So the arc's own edges are first tried against that curve's capsule.
fn Search.are_out_of_reach(self, a: Group, b: Group) -> Bool {
  proved require @tree.has_group(a), @tree.has_group(b)

  @tree.clears_thin_capsule(a, b, @reach)
    or @tree.clears_thin_capsule(b, a, @reach)
    or are_apart(@tree.edges[a.from..a.to], @tree.edges[b.from..b.to], @reach)
}

// Whether all the edges of both groups are known to be in the same chain.
fn Search.are_one_chain(edit self, a: Group, b: Group) -> Bool {
  proved require @tree.has_group(a), @tree.has_group(b)

  (a.size() == 1 or @is_one_chain[a.middle()])
    and (b.size() == 1 or @is_one_chain[b.middle()])
    and @chains.are_together(@tree.edges[a.from].rank, @tree.edges[b.from].rank)
}
