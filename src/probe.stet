// Measures from places on the edges of one outline, the source, to another, the target.

import ./geometry { Point, distance }
import ./tree { Neighbor, Tree }

pub const last_position = 1 << 53

// A place along an edge, in steps so short (under 3u) that rounding hides them. Whole steps make
// every subdivision come to an end, and convert exactly to a fraction from either end of the edge.
pub type Position = Int where 0 <= it <= last_position

pub fn fraction_of(position: Position) -> F64 { F64(position) / F64(last_position) }

// Part of one of the source's edges, including both of its ends.
pub data Span { edge: Int, from: Position = 0, to: Position = last_position } where from <= to

// A place on one of the source's edges, and the edge of the target that's nearest to it.
pub data Sample { edge: Int, position: Position, nearest: Neighbor }

pub data Probe { source: read Tree, target: read Tree }

pub fn Probe.whole_edges(self) -> List<Span> {
  List.filled_by(@source.edges.size, edge => Span { edge })
}

pub fn Probe.point(self, edge: Int, position: Position) -> Point {
  @source.segment(edge).point_at(fraction_of(position))
}

// `hint` is any edge of the target, and ideally one that's close by.
pub fn Probe.sample(self, edge: Int, position: Position, hint: Int) -> Sample {
  Sample { edge, position, nearest: @target.nearest(@point(edge, position), hint) }
}

pub fn Probe.distance_to(self, target_edge: Int, edge: Int, position: Position) -> F64 {
  distance(@target.segment(target_edge), @point(edge, position))
}

// Bisects from `inside`, where a test holds, toward `outside`, where it doesn't. Returns a position
// where it doesn't hold, one step past one where it does. Neither end is tested.
pub fn first_outside(inside: Position, outside: Position, holds: fn(Position) -> Bool) -> Position {
  var good = inside, bad = outside
  while (bad - good).abs() > 1 {
    decreases (bad - good).abs()

    middle = (good + bad) / 2
    if holds(middle) { good = middle } else { bad = middle }
  }

  bad
}

expect first_outside(0, last_position, position => position < 77) == 77
expect first_outside(last_position, 0, position => position > 77) == 77
