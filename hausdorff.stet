// Measures the worst gap between two outlines: their Hausdorff distance, which is the farthest that
// any point of either is from the other. An outline is a list of segments in a plane, in any order
// and direction. They may cross, repeat or be single points, and needn't join up.

pub module

import ./src/bounds
import ./src/geometry { nearest_fraction }
import ./src/outline { Outline }
import ./src/probe { Sample, fraction_of }
import ./src/scene { Scene }

// `Point { x, y }`, which is std's `vectors.Vec2<F64>`.
pub type Point = geometry.Point

// `Segment { start, end }`.
pub type Segment = geometry.Segment

// `Bounds { lower, upper }`, which a true distance is between. `verdict(tolerance)` judges it.
pub type Bounds = bounds.Bounds

// `:passed`, `:failed` or `:undecided`.
pub type Verdict = bounds.Verdict

// `:first` or `:second`, for the outline that was passed in that place.
pub type Side = scene.Side

// A point on an outline. `segment` is an index in that side's list, and `fraction` runs from 0 at
// the segment's start to 1 at its end.
pub data Spot { side: Side, segment: Int, fraction: F64, point: Point }

// A greatest distance, with its two witnesses: the point that's farthest from the other outline,
// and the point of that outline that's nearest to it.
pub data Gap { bounds: Bounds, farthest: Spot, nearest: Spot }

pub data Measurement {
  // The Hausdorff distance, which is the larger of the next two.
  worst: Gap,
  // How far the first outline gets from the second, and the second from the first.
  from_first: Gap,
  from_second: Gap,
  // The allowance for rounding, which each bound already includes. It's at most 1.2e-13 of the
  // largest coordinate.
  rounding: F64,
}

// An outline that has no segments, or has a NaN or an infinity in the segment with this index.
pub type InvalidOutline = empty(Side) | not_finite(Side, Int)

InvalidOutline is Shown {
  fn text(self) -> LogLine {
    match self {
      :empty(side) => "the {side} outline has no segments"
      :not_finite(side, index) => "segment {index} of the {side} outline isn't finite"
    }
  }
}

// Measures the Hausdorff distance between two outlines.
pub fn measure(first: [Segment], second: [Segment]) -> Measurement fails InvalidOutline {
  comparison = Comparison(first, second)
  comparison.measurement()
}

// A scene, and what's needed to report on it in the caller's terms.
data Comparison { first: Outline, second: Outline, scene: Scene }

fn Comparison.new(first_segments: [Segment], second_segments: [Segment]) -> Comparison {
  validate(:first, first_segments)
  validate(:second, second_segments)
  first = Outline(first_segments)
  second = Outline(second_segments)
  Comparison { scene: Scene(first.segments, second.segments), first, second }
}

fn validate(side: Side, segments: [Segment]) fails InvalidOutline {
  if segments.is_empty() { fail :empty(side) }
  for index, segment in segments {
    if not (is_finite(segment.start) and is_finite(segment.end)) { fail :not_finite(side, index) }
  }
}

fn is_finite(point: Point) -> Bool { point.x.is_finite() and point.y.is_finite() }

fn Comparison.measurement(self) -> Measurement {
  from_first = @gap(:first, @scene.farthest(:first))
  from_second = @gap(:second, @scene.farthest(:second))
  worst = if from_second.bounds.upper > from_first.bounds.upper { from_second } else { from_first }
  Measurement { worst, from_first, from_second, rounding: @scene.scale.rounding() }
}

fn Comparison.gap(self, side: Side, peak: Sample) -> Gap {
  probe = @scene.probe(side)
  neighbor = probe.target.segment(peak.nearest.edge)
  foot = nearest_fraction(neighbor, probe.point(peak.edge, peak.position))
  Gap {
    bounds: @scene.bounds(peak),
    farthest: @spot(side, peak.edge, fraction_of(peak.position)),
    nearest: @spot(side.other(), peak.nearest.edge, foot),
  }
}

fn Comparison.spot(self, side: Side, edge_index: Int, fraction: F64) -> Spot {
  edge = @scene.tree(side).edges[edge_index]
  origin = if side is :first { @first.origins[edge.rank] } else { @second.origins[edge.rank] }
  Spot {
    side,
    segment: origin.index,
    fraction: if origin.is_reversed { 1.0 - fraction } else { fraction },
    point: @scene.scale.restore(edge.segment.point_at(fraction)),
  }
}
