// Two outlines, scaled alike and indexed. A scene doesn't know how the caller listed the segments.
//
// A `proved require` on a `pub fn` would make every importer repeat the package's proofs. So this
// module has plain ones, and the other modules make such functions `internal`.

import ./bounds { Bounds }
import ./farthest { farthest_point }
import ./geometry { Segment, noise }
import ./outline { has_all, is_standard }
import ./probe { Probe, Sample, Span, last_position }
import ./scale { Scale }
import ./strays { stray_spans }
import ./tree { Tree }

// One of the two outlines, by its place among the arguments.
pub type Side = first | second

pub fn Side.other(self) -> Side {
  if self is :first { :second } else { :first }
}

pub data Scene { scale: Scale, first: Tree, second: Tree, is_exact_match: Bool }

pub fn Scene.new(first: [Segment], second: [Segment]) -> Scene {
  require first.size > 0, second.size > 0
  require first.all(segment => segment.start.is_finite() and segment.end.is_finite())
  require second.all(segment => segment.start.is_finite() and segment.end.is_finite())
  claim if is_standard(first) and is_standard(second) {
    result.is_exact_match
      == ((every segment in second { first.has(segment) })
        and every segment in first { second.has(segment) })
  }

  claim is_scaled_from(result.first, first, result.scale)
    and is_scaled_from(result.second, second, result.scale)

  scale = Scale(first, second)
  Scene {
    scale,
    first: Tree(first.map(segment => scale.apply(segment))),
    second: Tree(second.map(segment => scale.apply(segment))),
    is_exact_match: has_all(first, second) and has_all(second, first),
  }
}

pub fn Scene.tree(self, side: Side) -> read Tree {
  if side is :first { @first } else { @second }
}

pub fn Scene.probe(self, side: Side) -> Probe {
  Probe { source: @tree(side), target: @tree(side.other()) }
}

// The point on one side that's farthest from the other.
pub fn Scene.farthest(self, side: Side) -> Sample {
  claim @probe(side).is_sample(result) and (@is_exact_match or @is_peak(side, result))

  probe = @probe(side)

  // Any point will do, but only its own segment is sure to give it back with no rounding. Matching
  // outlines begin with the same segment, though their trees may put it in different places.
  if @is_exact_match {
    return probe.sample(probe.source.first_listed(), 0, hint: probe.target.first_listed())
  }

  farthest_point(probe, probe.whole_edges())
}

pub fn Scene.farthest_in(self, side: Side, span: Span) -> Sample {
  require 0 <= span.edge < @tree(side).edges.size

  farthest_point(@probe(side), [span])
}

// The spans of one side that are beyond a tolerance, which is in the caller's units.
pub fn Scene.strays(self, side: Side, tolerance: F64) -> List<Span> {
  require tolerance >= 0.0

  stray_spans(@probe(side), @scale.apply_to_length(tolerance))
}

pub fn Scene.bounds(self, peak: Sample) -> Bounds {
  require peak.nearest.distance >= 0.0
  claim (result.upper == 0.0) == @is_exact_match
  claim @is_exact_match or @scale.brackets(result, peak.nearest.distance)

  // This needs no margin, so an unchanged outline passes even a tolerance of 0.
  if @is_exact_match { return Bounds { lower: 0.0, upper: 0.0 } }
  @scale.bounds_around(peak.nearest.distance)
}

// Every place on this side is under a ceiling that's at most 2 * noise above the sample.
pub spec fn Scene.is_peak(self, side: Side, peak: Sample) -> Bool {
  opaque
  every edge in 0..@tree(side).edges.size {
    every position in 0..=last_position {
      @probe(side).is_capped(edge, position, peak.nearest.distance + 2.0 * noise)
    }
  }
}

// The tree has each of the segments, scaled, and nothing else.
pub spec fn is_scaled_from(tree: Tree, segments: [Segment], scale: Scale) -> Bool {
  tree.edges.size == segments.size
    and (every edge in tree.edges { identical(edge.segment, scale.apply(segments[edge.rank])) })
    and every rank in 0..segments.size {
      any edge in tree.edges { edge.rank == rank }
    }
}
