// Measures from places on the edges of one outline, the source, to another, the target.

part lemmas/probe

import ./geometry { Point, Segment, distance, fits }
import ./tree { Neighbor, Tree, is_no_nearer }

pub const last_position = 1 << 53

// A place along an edge, in steps so short (under 3u) that rounding hides them. Whole steps make
// every subdivision come to an end, and convert exactly to a fraction from either end of the edge.
pub type Position = Int where 0 <= it <= last_position

pub fn fraction_of(position: Position) -> F64 {
  claim 0.0 <= result <= 1.0

  F64(position) / F64(last_position)
}

// Part of one of the source's edges, including both of its ends.
pub data Span { edge: Int, from: Position = 0, to: Position = last_position } where from <= to

// The position that's a fraction of the way through the span, rounded down.
pub fn Span.position_at(self, fraction: F64) -> Position {
  require 0.0 <= fraction <= 1.0
  claim @from <= result <= @to

  steps = fraction * F64(@to - @from)
  proof part_is_no_larger(fraction, F64(@to - @from))
  @from + (steps.to_int(0, @to - @from) else never)
}

// A place on one of the source's edges, and the edge of the target that's nearest to it.
pub data Sample { edge: Int, position: Position, nearest: Neighbor }

pub data Probe { source: read Tree, target: read Tree }

pub fn Probe.whole_edges(self) -> List<Span> {
  List.filled_by(@source.edges.size, edge => Span { edge })
}

pub fn Probe.point(self, edge: Int, position: Position) -> Point {
  require 0 <= edge < @source.edges.size
  claim fits(result, 4.0)

  @source.segment(edge).point_at(fraction_of(position))
}

pub fn Probe.path(self, span: Span) -> Segment {
  require 0 <= span.edge < @source.edges.size

  Segment { start: @point(span.edge, span.from), end: @point(span.edge, span.to) }
}

// `hint` is any edge of the target, and ideally one that's close by.
pub fn Probe.sample(self, edge: Int, position: Position, hint: Int) -> Sample {
  require 0 <= edge < @source.edges.size, 0 <= hint < @target.edges.size
  claim @is_sample(result) and result.edge == edge and result.position == position
  claim result.nearest.distance <= @distance_to(hint, edge, position)

  Sample { edge, position, nearest: @target.nearest(@point(edge, position), hint) }
}

pub fn Probe.distance_to(self, target_edge: Int, edge: Int, position: Position) -> F64 {
  require 0 <= target_edge < @target.edges.size, 0 <= edge < @source.edges.size
  claim result >= 0.0

  @pair(target_edge, edge).distance_at(position)
}

// One edge of each outline, for measuring between them many times.
pub data Pair { source: Segment, target: Segment }

pub fn Probe.pair(self, target_edge: Int, edge: Int) -> Pair {
  require 0 <= target_edge < @target.edges.size, 0 <= edge < @source.edges.size

  Pair { source: @source.segment(edge), target: @target.segment(target_edge) }
}

pub fn Pair.distance_at(self, position: Position) -> F64 {
  distance(@target, @source.point_at(fraction_of(position)))
}

// Bisects from `inside`, where a test holds, toward `outside`, where it doesn't. Returns a position
// where it doesn't hold, one step past one where it does. Neither end is tested.
pub fn first_outside(
  inside: Position,
  outside: Position,
  holds: pure fn(Position) -> Bool,
) -> Position {
  claim if inside < outside { inside < result <= outside }
  claim if inside > outside { inside > result >= outside }
  claim if inside == outside { result == outside }
  claim if inside < outside { result - 1 == inside or holds(result - 1) }
  claim if inside > outside { result + 1 == inside or holds(result + 1) }

  var good = inside, bad = outside
  while max(bad - good, good - bad) > 1 {
    invariant if inside < outside { inside <= good < bad <= outside }
    invariant if inside > outside { inside >= good > bad >= outside }
    invariant good == inside or holds(good)
    decreases max(bad - good, good - bad)

    middle = (good + bad) / 2
    if holds(middle) { good = middle } else { bad = middle }
  }

  bad
}

// The sample's distance is the one to the edge that it names, and no other edge is nearer.
pub spec fn Probe.is_sample(self, sample: Sample) -> Bool {
  0 <= sample.edge < @source.edges.size
    and @target.has_neighbor(@point(sample.edge, sample.position), sample.nearest)
    and @is_clear_for(@point(sample.edge, sample.position), sample.nearest.distance)
}

pub spec fn Probe.is_clear_for(self, point: Point, least: F64) -> Bool {
  opaque
  every edge in @target.edges { is_no_nearer(edge.segment, point, least) }
}

// A span of the source, and one edge of the target.
pub spec data Cap { span: Span, target_edge: Int }

// The place is in some span whose ends are both within `level` of the same edge of the target.
// The distance to a segment is convex, so in exact arithmetic the place is within `level` too.
pub spec fn Probe.is_capped(self, edge: Int, position: Int, level: F64) -> Bool {
  opaque
  any cap: Cap { cap.span.has(edge, position) and @holds_under(cap, level) }
}

pub spec fn Span.has(self, edge: Int, position: Int) -> Bool {
  edge == @edge and @from <= position <= @to
}

pub spec fn Probe.holds_under(self, cap: Cap, level: F64) -> Bool {
  Cap { span, target_edge } = cap
  0 <= span.edge < @source.edges.size
    and 0 <= target_edge < @target.edges.size
    and @distance_to(target_edge, span.edge, span.from) <= level
    and @distance_to(target_edge, span.edge, span.to) <= level
}

expect first_outside(0, last_position, position => position < 77) == 77
expect first_outside(last_position, 0, position => position > 77) == 77
