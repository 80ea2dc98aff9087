// Lets chains.stet walk down the tree, halving groups of edges until they're single ones.

part of tree

// A capsule is far thinner than another if its radius is under this part of the other's. The value
// hardly matters: from 0.06 to 1, a speck in a circle takes the same time to survey.
const thin_part = 0.25

// A range of the tree's edges: all of a node's, or some of a leaf's.
pub data Group { from: Size, to: Size, node: Int, levels: Levels }

pub fn Group.size(self) -> Int { @to - @from }

// No two groups that have halves have the same middle.
pub fn Group.middle(self) -> Int { @from + @size() / 2 }

pub fn Tree.whole(self) -> Group {
  claim @has_group(result) and result.size() == @edges.size

  Group { from: 0, to: @edges.size, node: @nodes.size - 1, levels: most_levels }
}

internal fn Tree.halves(self, group: Group) -> (Group, Group) {
  proved require @has_group(group), group.size() > 1
  claim @has_group(result.0) and @has_group(result.1)
  claim result.0.levels < group.levels and result.1.levels < group.levels

  (left, right) = match @nodes[group.node].contents {
    :leaf(_, _) => (group.node, group.node)
    :fork(left, right) => (left, right)
  }

  (middle, levels) = (group.middle(), group.levels - 1)
  (
    Group { from: group.from, to: middle, node: left, levels },
    Group { from: middle, to: group.to, node: right, levels },
  )
}

// Whether one group has a far thinner capsule than the other, whose edges all stay out of its
// reach. If so, the groups are truly more than reach - 2.5 * noise apart.
internal fn Tree.clears_thin_capsule(self, thick: Group, thin: Group, reach: F64) -> Bool {
  proved require @has_group(thick), @has_group(thin)

  Capsule { spine, radius } = @nodes[thin.node].capsule
  radius < thin_part * @nodes[thick.node].capsule.radius
    and @contact_in(thick.node, most_levels, spine, reach + radius) is none
}

pub spec fn Tree.has_group(self, group: Group) -> Bool {
  Group { from, to, node, levels } = group
  0 <= node < @nodes.size
    and 0 <= @nodes[node].from <= from < to <= @nodes[node].to <= @edges.size
    and (@nodes[node].contents is :leaf(_, _)
      or (from == @nodes[node].from and to == @nodes[node].to))
    and to - from <= 1 << levels
}
