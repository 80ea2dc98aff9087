// Runs the searches on two outlines, and reports what they find in the caller's terms: their units,
// segment numbers and directions.

part lemmas/comparison

import ../hausdorff { Gap, InvalidInput, Measurement, Report, Spot, Stretch, Survey, measure }
import ./bounds { is_above }
import ./geometry { Segment, all_fit, nearest_fraction }
import ./keys { key_of }
import ./outline { Outline, has_all_that_count, what_counts_settles_the_form }
import ./pauses { counts, same_segments_count }
import ./probe { Sample, Span, fraction_of, fractions_keep_order }
import ./promises {
  are_alike, has_witnesses, is_on_a_counted_segment, is_ranked, lists_each_once, names_its_segment,
  sums_up,
}
import ./scale { Scale }
import ./scene { Scene, Side, is_scaled_from }
import ./summary { Source, is_suited, summarize, whole_length }
import ./tree { Tree }

// A scene, and what's needed to report on it in the caller's terms.
pub type Comparison { first: Outline, second: Outline, scene: Scene }
  claim all_fit(@first.given, F64.max_value()) and all_fit(@second.given, F64.max_value())
  claim is_scaled_from(@scene.first, @first.segments, @scene.scale)
  claim is_scaled_from(@scene.second, @second.segments, @scene.scale)
  claim @scene.is_exact_match
    == (has_all_that_count(@first.given, @second.given)
      and has_all_that_count(@second.given, @first.given))

pub fn Comparison.new(first_segments: [Segment], second_segments: [Segment]) -> Comparison {
  claim if succeeds {
    identical(result.first.given, first_segments)
      and identical(result.second.given, second_segments)
  }

  validate(:first, first_segments)
  validate(:second, second_segments)
  first = Outline(first_segments)
  second = Outline(second_segments)
  proof first.forms_compare(second)
  proof second.forms_compare(first)

  // allow(slow-guard): one more pass over the segments is nothing beside indexing them.
  Comparison { scene: Scene(first.segments, second.segments), first, second }
}

fn validate(side: Side, segments: [Segment]) fails InvalidInput {
  if segments.is_empty() { fail :empty(side) }
  for index, segment in segments {
    if not (segment.start.is_finite() and segment.end.is_finite()) { fail :not_finite(side, index) }
  }
}

pub fn Comparison.measurement(self) -> Measurement {
  claim (result.worst.bounds.upper == 0.0) == @scene.is_exact_match
  claim @is_worst_gap(:first, result.from_first) and @is_worst_gap(:second, result.from_second)

  from_first = @gap(:first, @scene.farthest(:first))
  from_second = @gap(:second, @scene.farthest(:second))
  worst = if is_above(from_second.bounds, from_first.bounds) { from_second } else { from_first }
  Measurement { worst, from_first, from_second, rounding: @scene.scale.rounding() }
}

// This uses up the comparison, so that its memory is free before anything more is built.
pub fn Comparison.report(take self, tolerance: F64) -> Report {
  require tolerance >= 0.0
  claim every stretch in result.stretches {
    names_its_segment(stretch, old @first.given, old @second.given, old @scene.scale)
  }

  measurement = @measurement()
  verdict = measurement.worst.bounds.verdict(tolerance)
  if verdict is not :failed { return Report { verdict, measurement, stretches: [] } }

  (on_first, on_second) = (@stretches(:first, tolerance), @stretches(:second, tolerance))
  _ = take self
  stretches = at_least_the_worst(on_first + on_second, measurement.worst)
  Report { verdict, measurement, stretches }
}

pub fn Comparison.survey(take self, tolerance: F64, joining_distance: F64) -> Survey {
  require tolerance >= 0.0
  claim identical(result.report, (old self).report(tolerance))
  claim lists_each_once(result.departures, result.report.stretches.size)
  claim every departure in result.departures { sums_up(departure, result.report.stretches) }
  claim is_ranked(result.departures)
  claim result.first.stray <= result.first.whole and result.second.stray <= result.second.whole

  proof scale_suits_what_counts(@first, @scene.first, @scene.scale)
  proof scale_suits_what_counts(@second, @scene.second, @scene.scale)  // Likewise.

  scale = @scene.scale
  first = Source { segments: @first.given, whole: whole_length(@first, scale) }
  second = Source { segments: @second.given, whole: whole_length(@second, scale) }
  summarize(@report(tolerance), first, second, scale, joining_distance)
}

// The margin in the bounds should always leave room to find a stretch, but that rests on error
// bounds that aren't proved. The worst point is beyond a failed tolerance in any case.
fn at_least_the_worst(take stretches: List<Stretch>, worst: Gap) -> List<Stretch> {
  if stretches.is_empty() {
    [Stretch { start: worst.farthest, end: worst.farthest, gap: worst }]
  } else {
    stretches
  }
}

fn Comparison.stretches(self, side: Side, tolerance: F64) -> List<Stretch> {
  proved require tolerance >= 0.0
  claim every stretch in result {
    stretch.start.side == side
      and names_its_segment(stretch, @first.given, @second.given, @scene.scale)
  }

  var stretches = @scene.strays(side, tolerance).map(span => @stretch(side, span))
  stretches.sort_by(stretch => (stretch.start.segment, stretch.start.fraction))
  stretches
}

fn Comparison.stretch(self, side: Side, span: Span) -> Stretch {
  proved require 0 <= span.edge < @scene.tree(side).edges.size
  claim names_its_segment(result, @first.given, @second.given, @scene.scale)

  from = @spot(side, span.edge, fraction_of(span.from))
  to = @spot(side, span.edge, fraction_of(span.to))
  (start, end) = if from.fraction <= to.fraction { (from, to) } else { (to, from) }
  peak = @scene.farthest_in(side, span)
  proof fractions_keep_order(span.from, peak.position)
  proof fractions_keep_order(peak.position, span.to)
  Stretch { start, end, gap: @gap(side, peak) }
}

fn Comparison.gap(self, side: Side, peak: Sample) -> Gap {
  proved require 0 <= peak.edge < @scene.tree(side).edges.size, peak.nearest.distance >= 0.0
  proved require 0 <= peak.nearest.edge < @scene.tree(side.other()).edges.size
  claim has_witnesses(result, side, @first.given, @second.given, @scene.scale)

  probe = @scene.probe(side)
  neighbor = probe.target.segment(peak.nearest.edge)
  foot = nearest_fraction(neighbor, probe.point(peak.edge, peak.position))
  Gap {
    bounds: @scene.bounds(peak),
    farthest: @spot(side, peak.edge, fraction_of(peak.position)),
    nearest: @spot(side.other(), peak.nearest.edge, foot),
  }
}

fn Comparison.spot(self, side: Side, edge_index: Int, fraction: F64) -> Spot {
  proved require 0 <= edge_index < @scene.tree(side).edges.size, 0.0 <= fraction <= 1.0
  claim is_on_a_counted_segment(result, @first.given, @second.given, @scene.scale)

  edge = @scene.tree(side).edges[edge_index]
  outline = if side is :first { @first } else { @second }
  origin = outline.origins[edge.rank]
  proof @scene.scale.point_is_along(
    outline.segments[edge.rank],
    outline.given[origin.index],
    origin.is_reversed,
    fraction,
  )
  Spot {
    side,
    segment: origin.index,
    fraction: if origin.is_reversed { 1.0 - fraction } else { fraction },
    point: @scene.scale.restore(edge.segment.point_at(fraction)),
  }
}

// Unless the outlines match exactly, the gap is that of a sample that no place is much above.
pub spec fn Comparison.is_worst_gap(self, side: Side, gap: Gap) -> Bool {
  @scene.is_exact_match or any peak: Sample {
    @scene.probe(side).is_sample(peak)
      and @scene.is_peak(side, peak)
      and @scene.scale.brackets(gap.bounds, peak.nearest.distance)
      and identical(
        gap.farthest.point,
        @scene.scale.restore(@scene.probe(side).point(peak.edge, peak.position)),
      )
  }
}
