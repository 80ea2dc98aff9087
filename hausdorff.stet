// Measures the worst gap between two outlines: their Hausdorff distance, which is the farthest that
// any point of either is from the other. An outline is a list of segments in a plane, in any order
// and direction. They may cross, repeat or be single points, and needn't join up.
//
// A pause is a segment whose two ends are the same point. It's a stroke's pause if a segment of its
// outline that has a length ends there, and otherwise it's a lone point. Every answer is that of
// the outlines without their strokes' pauses and with just the first copy of each lone point,
// except that segment numbers are indexes in the lists as they were given.

pub module

must not panic
must terminate

import ./src/bounds { is_above }
import ./src/geometry { all_fit, nearest_fraction }
import ./src/outline { Outline, what_counts_settles_the_form, has_all_that_count }
import ./src/pauses { counts, same_segments_count }
import ./src/probe { Sample, Span, fraction_of, fractions_keep_order }
import ./src/scale { Scale }
import ./src/scene { Scene, is_scaled_from }
import ./src/summary { summarize }

// `Point { x, y }`, which is std's `vectors.Vec2<F64>`.
pub type Point = geometry.Point

// `Segment { start, end }`.
pub type Segment = geometry.Segment

// `Bounds { lower, upper }`, which a true distance is between. `verdict(tolerance)` judges it.
pub type Bounds = bounds.Bounds

// `:passed`, `:failed` or `:undecided`.
pub type Verdict = bounds.Verdict

// `:first` or `:second`, for the outline that was passed in that place.
pub type Side = scene.Side

// A point on an outline. `segment` is an index in that side's list, and `fraction` runs from 0 at
// the segment's start to 1 at its end.
pub data Spot { side: Side, segment: Int, fraction: F64, point: Point }

// A greatest distance, with its two witnesses: the point that's farthest from the other outline,
// and the point of that outline that's nearest to it.
pub data Gap { bounds: Bounds, farthest: Spot, nearest: Spot }

pub data Measurement {
  // The Hausdorff distance, which is the larger of the next two.
  worst: Gap,
  // How far the first outline gets from the second, and the second from the first.
  from_first: Gap,
  from_second: Gap,
  // The allowance for rounding, which each bound already includes. It's at most 1.2e-13 of the
  // largest coordinate's size, unless that's subnormal.
  rounding: F64,
}

// Part of one segment, all of which is beyond the tolerance. `start` and `end` both name that
// segment, and are in its direction. `gap` is how far the stretch gets from the other outline.
pub data Stretch { start: Spot, end: Spot, gap: Gap }

// There are stretches exactly when the verdict is `:failed`. They're in order of side, segment and
// fraction, and hold every point that's more than `measurement.rounding` beyond the tolerance.
pub data Report { verdict: Verdict, measurement: Measurement, stretches: List<Stretch> }

// A box with upright sides, from its lowest x and y to its highest.
pub data Extent { low: Point, high: Point }

// One place to mend: all the stretches of one outline that a chain of neighbors links.
pub data Departure {
  side: Side,
  // Ascending indexes in the report's list.
  stretches: List<Int>,
  // The gap of one of those that has the highest upper bound.
  gap: Gap,
  // The sum of their lengths, in which a repeated segment counts once.
  length: F64,
  // The smallest box around their ends.
  box: Extent,
}

// The length of one outline, and the sum of its departures'. A repeated segment counts once.
pub data Totals { whole: F64, stray: F64 }

// The departures with the highest upper bound come first. Among equals the first outline's do, and
// then the longer. `first` and `second` are the totals of the outlines with those places.
pub data Survey { report: Report, departures: List<Departure>, first: Totals, second: Totals }

pub type InvalidInput =
  // Nothing has a distance to an outline with no segments.
  | empty(Side)
  // The segment with this index has a NaN or an infinity.
  | not_finite(Side, Int)
  // The tolerance is negative or a NaN.
  | bad_tolerance
  // The joining distance is negative or a NaN.
  | bad_joining_distance

InvalidInput is Shown {
  fn text(self) -> LogLine {
    match self {
      :empty(side) => "the {side} outline has no segments"
      :not_finite(side, index) => "segment {index} of the {side} outline isn't finite"
      :bad_tolerance => "the tolerance has to be 0 or more"
      :bad_joining_distance => "the joining distance has to be 0 or more"
    }
  }
}

// The segments that join each point to the next, so that segment i starts at point i. A lone point
// gives one segment of no length.
pub fn polyline(points: [Point]) -> List<Segment> {
  if points is [only] { return [Segment { start: only, end: only }] }
  List.filled_by(max(points.size - 1, 0), i => Segment { start: points[i], end: points[i + 1] })
}

// Like `polyline`, with a last segment that returns to the first point.
pub fn polygon(points: [Point]) -> List<Segment> {
  List.filled_by(points.size, i => Segment { start: points[i], end: points[(i + 1) % points.size] })
}

// Measures the Hausdorff distance between two outlines.
pub fn measure(first: [Segment], second: [Segment]) -> Measurement fails InvalidInput {
  claim succeeds == (is_measurable(first) and is_measurable(second))
  claim if fails problem { is_first_fault(problem, first, second) }
  claim if succeeds { has_the_worst(result) }
  claim if succeeds { is_rounding_small(result.rounding, first, second) }
  claim if succeeds {
    (result.worst.bounds.upper == 0.0)
      == (has_all_that_count(first, second) and has_all_that_count(second, first))
  }

  claim if succeeds {
    any scale: Scale {
      scale.rounding() == result.rounding
        and has_witnesses(result.from_first, :first, first, second, scale)
        and has_witnesses(result.from_second, :second, first, second, scale)
    }
  }

  claim if succeeds {
    if Comparison(first, second) returns comparison {
      comparison.is_worst_gap(:first, result.from_first)
        and comparison.is_worst_gap(:second, result.from_second)
    }
  }

  comparison = Comparison(first, second)
  comparison.measurement()
}

// Checks that no point of either outline is more than `tolerance` from the other, and if that
// fails, lists the stretches that are.
pub fn check(first: [Segment], second: [Segment], tolerance: F64) -> Report fails InvalidInput {
  claim succeeds == (is_measurable(first) and is_measurable(second) and tolerance >= 0.0)
  claim if fails problem {
    if tolerance >= 0.0 {
      is_first_fault(problem, first, second)
    } else {
      problem is :bad_tolerance
    }
  }

  claim if succeeds { identical(result.measurement, measure(first, second)) }
  claim if succeeds {
    (result.verdict is :passed) == (result.measurement.worst.bounds.upper <= tolerance)
      and (result.verdict is :failed) == (result.measurement.worst.bounds.lower > tolerance)
  }

  claim if succeeds { (result.verdict is :failed) == (result.stretches.size > 0) }
  claim if succeeds {
    any scale: Scale {
      scale.rounding() == result.measurement.rounding
        and every stretch in result.stretches { names_its_segment(stretch, first, second, scale) }
    }
  }

  if not is_distance(tolerance) { fail :bad_tolerance }
  comparison = Comparison(first, second)
  measurement = comparison.measurement()
  verdict = measurement.worst.bounds.verdict(tolerance)
  if verdict is not :failed { return Report { verdict, measurement, stretches: [] } }

  stretches = comparison.stretches(:first, tolerance) + comparison.stretches(:second, tolerance)
  Report { verdict, measurement, stretches: at_least_the_worst(stretches, measurement.worst) }
}

// Makes the same check, joins its stretches into departures, and ranks those. Two stretches of one
// outline are neighbors if they come within `joining_distance`. Rounding may also join two that are
// up to `measurement.rounding` farther apart.
pub fn survey(first: [Segment], second: [Segment], tolerance: F64, joining_distance: F64) -> Survey
    fails InvalidInput {
  claim succeeds
    == (is_measurable(first)
      and is_measurable(second)
      and tolerance >= 0.0
      and joining_distance >= 0.0)
  claim if fails problem {
    if tolerance >= 0.0 and joining_distance >= 0.0 {
      is_first_fault(problem, first, second)
    } else {
      problem == if tolerance >= 0.0 { :bad_joining_distance } else { :bad_tolerance }
    }
  }

  claim if succeeds { identical(result.report, check(first, second, tolerance)) }
  claim if succeeds {
    lists_each_once(result.departures, result.report.stretches.size)
  }

  claim if succeeds {
    every departure in result.departures { sums_up(departure, result.report.stretches) }
  }

  claim if succeeds { is_ranked(result.departures) }
  claim if succeeds {
    result.first.stray <= result.first.whole and result.second.stray <= result.second.whole
  }

  if not is_distance(tolerance) { fail :bad_tolerance }
  if not is_distance(joining_distance) { fail :bad_joining_distance }

  // allow(slow-guard): one more pass over the segments and stretches is nothing beside the check.
  summarize(check(first, second, tolerance), first, second, joining_distance)
}

fn is_distance(number: F64) -> Bool { number >= 0.0 }

// The margin in the bounds should always leave room to find a stretch, but that rests on error
// bounds that aren't proved. The worst point is beyond a failed tolerance in any case.
fn at_least_the_worst(take stretches: List<Stretch>, worst: Gap) -> List<Stretch> {
  if stretches.is_empty() {
    [Stretch { start: worst.farthest, end: worst.farthest, gap: worst }]
  } else {
    stretches
  }
}

// A scene, and what's needed to report on it in the caller's terms.
type Comparison { first: Outline, second: Outline, scene: Scene }
  claim all_fit(@first.given, F64.max_value()) and all_fit(@second.given, F64.max_value())
  claim is_scaled_from(@scene.first, @first.segments, @scene.scale)
  claim is_scaled_from(@scene.second, @second.segments, @scene.scale)
  claim @scene.is_exact_match
    == (has_all_that_count(@first.given, @second.given)
      and has_all_that_count(@second.given, @first.given))

fn Comparison.new(first_segments: [Segment], second_segments: [Segment]) -> Comparison {
  claim if succeeds {
    identical(result.first.given, first_segments)
      and identical(result.second.given, second_segments)
  }

  validate(:first, first_segments)
  validate(:second, second_segments)
  first = Outline(first_segments)
  second = Outline(second_segments)
  proof first.forms_compare(second)
  proof second.forms_compare(first)

  // allow(slow-guard): one more pass over the segments is nothing beside indexing them.
  Comparison { scene: Scene(first.segments, second.segments), first, second }
}

fn validate(side: Side, segments: [Segment]) fails InvalidInput {
  if segments.is_empty() { fail :empty(side) }
  for index, segment in segments {
    if not (is_finite(segment.start) and is_finite(segment.end)) { fail :not_finite(side, index) }
  }
}

fn is_finite(point: Point) -> Bool { point.x.is_finite() and point.y.is_finite() }

fn Comparison.measurement(self) -> Measurement {
  claim (result.worst.bounds.upper == 0.0) == @scene.is_exact_match
  claim @is_worst_gap(:first, result.from_first) and @is_worst_gap(:second, result.from_second)

  from_first = @gap(:first, @scene.farthest(:first))
  from_second = @gap(:second, @scene.farthest(:second))
  worst = if is_above(from_second.bounds, from_first.bounds) { from_second } else { from_first }
  Measurement { worst, from_first, from_second, rounding: @scene.scale.rounding() }
}

fn Comparison.stretches(self, side: Side, tolerance: F64) -> List<Stretch> {
  proved require tolerance >= 0.0
  claim every stretch in result {
    stretch.start.side == side
      and names_its_segment(stretch, @first.given, @second.given, @scene.scale)
  }

  var stretches = @scene.strays(side, tolerance).map(span => @stretch(side, span))
  stretches.sort_by(stretch => (stretch.start.segment, stretch.start.fraction))
  stretches
}

fn Comparison.stretch(self, side: Side, span: Span) -> Stretch {
  proved require 0 <= span.edge < @scene.tree(side).edges.size
  claim names_its_segment(result, @first.given, @second.given, @scene.scale)

  from = @spot(side, span.edge, fraction_of(span.from))
  to = @spot(side, span.edge, fraction_of(span.to))
  (start, end) = if from.fraction <= to.fraction { (from, to) } else { (to, from) }
  peak = @scene.farthest_in(side, span)
  proof fractions_keep_order(span.from, peak.position)
  proof fractions_keep_order(peak.position, span.to)
  Stretch { start, end, gap: @gap(side, peak) }
}

fn Comparison.gap(self, side: Side, peak: Sample) -> Gap {
  proved require 0 <= peak.edge < @scene.tree(side).edges.size, peak.nearest.distance >= 0.0
  proved require 0 <= peak.nearest.edge < @scene.tree(side.other()).edges.size
  claim has_witnesses(result, side, @first.given, @second.given, @scene.scale)

  probe = @scene.probe(side)
  neighbor = probe.target.segment(peak.nearest.edge)
  foot = nearest_fraction(neighbor, probe.point(peak.edge, peak.position))
  Gap {
    bounds: @scene.bounds(peak),
    farthest: @spot(side, peak.edge, fraction_of(peak.position)),
    nearest: @spot(side.other(), peak.nearest.edge, foot),
  }
}

fn Comparison.spot(self, side: Side, edge_index: Int, fraction: F64) -> Spot {
  proved require 0 <= edge_index < @scene.tree(side).edges.size, 0.0 <= fraction <= 1.0
  claim is_on_a_counted_segment(result, @first.given, @second.given, @scene.scale)

  edge = @scene.tree(side).edges[edge_index]
  outline = if side is :first { @first } else { @second }
  origin = outline.origins[edge.rank]
  proof @scene.scale.point_is_along(
    outline.segments[edge.rank],
    outline.given[origin.index],
    origin.is_reversed,
    fraction,
  )
  Spot {
    side,
    segment: origin.index,
    fraction: if origin.is_reversed { 1.0 - fraction } else { fraction },
    point: @scene.scale.restore(edge.segment.point_at(fraction)),
  }
}

spec fn is_measurable(segments: [Segment]) -> Bool {
  segments.size > 0 and every segment in segments { has_finite_ends(segment) }
}

spec fn has_finite_ends(segment: Segment) -> Bool {
  Segment { start, end } = segment
  start.x.is_finite() and start.y.is_finite() and end.x.is_finite() and end.y.is_finite()
}

// The fault is the earliest one in the first outline, or if that has none, in the second.
spec fn is_first_fault(problem: InvalidInput, first: [Segment], second: [Segment]) -> Bool {
  if is_measurable(first) {
    is_earliest_fault(problem, :second, second)
  } else {
    is_earliest_fault(problem, :first, first)
  }
}

spec fn is_earliest_fault(problem: InvalidInput, side: Side, segments: [Segment]) -> Bool {
  match problem {
    :empty(named) => named == side and segments.size == 0
    :not_finite(named, index) => named == side
      and 0 <= index < segments.size
      and not has_finite_ends(segments[index])
      and every i in 0..index { has_finite_ends(segments[i]) }
    :bad_tolerance | :bad_joining_distance => false
  }
}

// `worst` is the higher of the two one-way gaps, and is the first outline's if they tie.
spec fn has_the_worst(measurement: Measurement) -> Bool {
  Measurement { worst, from_first, from_second, .. } = measurement
  (identical(worst, from_first) or identical(worst, from_second))
    and worst.bounds.upper >= from_first.bounds.upper
    and worst.bounds.upper >= from_second.bounds.upper
    and (from_first.bounds != from_second.bounds or identical(worst, from_first))
}

// It's at most 1.2e-13 of any normal float that no coordinate is larger than.
spec fn is_rounding_small(rounding: F64, first: [Segment], second: [Segment]) -> Bool {
  every size: F64 {
    if F64.smallest_normal() <= size <= F64.max_value()
        and all_fit(first, size)
        and all_fit(second, size) {
      rounding <= 1.2e-13 * size
    }
  }
}

// Unless the outlines match exactly, the gap is that of a sample that no place is much above.
spec fn Comparison.is_worst_gap(self, side: Side, gap: Gap) -> Bool {
  @scene.is_exact_match or any peak: Sample {
    @scene.probe(side).is_sample(peak)
      and @scene.is_peak(side, peak)
      and @scene.scale.brackets(gap.bounds, peak.nearest.distance)
      and identical(
        gap.farthest.point,
        @scene.scale.restore(@scene.probe(side).point(peak.edge, peak.position)),
      )
  }
}

// The spot is where it says, on a segment that isn't a stroke's pause or a lone point's repeat.
spec fn is_on_a_counted_segment(
  spot: Spot,
  first: [Segment],
  second: [Segment],
  scale: Scale,
) -> Bool {
  segments = if spot.side is :first { first } else { second }
  counts(segments, spot.segment)
    and scale.is_along(segments[spot.segment], spot.fraction, spot.point)
}

// The farthest point is on this side, and the nearest is on the other.
spec fn has_witnesses(
  gap: Gap,
  side: Side,
  first: [Segment],
  second: [Segment],
  scale: Scale,
) -> Bool {
  gap.farthest.side == side
    and gap.nearest.side != side
    and is_on_a_counted_segment(gap.farthest, first, second, scale)
    and is_on_a_counted_segment(gap.nearest, first, second, scale)
}

// Both ends and the worst point between them are on the one segment that they all name.
spec fn names_its_segment(
  stretch: Stretch,
  first: [Segment],
  second: [Segment],
  scale: Scale,
) -> Bool {
  Stretch { start, end, gap } = stretch
  start.side == end.side
    and start.segment == end.segment
    and start.segment == gap.farthest.segment
    and start.fraction <= gap.farthest.fraction <= end.fraction
    and is_on_a_counted_segment(start, first, second, scale)
    and is_on_a_counted_segment(end, first, second, scale)
    and has_witnesses(gap, start.side, first, second, scale)
}

// Each index below `count` is in a departure, and none is in two.
internal spec fn lists_each_once(departures: [Departure], count: Int) -> Bool {
  are_disjoint(departures) and every index in 0..count {
    any departure in departures { departure.stretches.has(index) }
  }
}

internal spec fn are_disjoint(departures: [Departure]) -> Bool {
  every i in 0..departures.size {
    every j in 0..i {
      every index in departures[i].stretches { not departures[j].stretches.has(index) }
    }
  }
}

// Its stretches are on its side and in ascending order, and it has the gap of the highest.
internal spec fn sums_up(departure: Departure, stretches: [Stretch]) -> Bool {
  Departure { side, stretches: indexes, gap, .. } = departure
  (every index in indexes {
    0 <= index < stretches.size
      and stretches[index].start.side == side
      and stretches[index].gap.bounds.upper <= gap.bounds.upper
  })
    and (every i in 1..indexes.size { indexes[i - 1] < indexes[i] })
    and any index in indexes { identical(stretches[index].gap, gap) }
}

internal spec fn is_ranked(departures: [Departure]) -> Bool {
  every i in 0..departures.size {
    every j in 0..i { may_precede(departures[j], departures[i]) }
  }
}

spec fn may_precede(a: Departure, b: Departure) -> Bool {
  if a.gap.bounds.upper != b.gap.bounds.upper { return a.gap.bounds.upper > b.gap.bounds.upper }
  if a.side != b.side { a.side is :first } else { a.length >= b.length }
}

// They differ at most in the indexes and fractions that name the witnesses.
internal spec fn are_alike(a: Measurement, b: Measurement) -> Bool {
  is_same_gap(a.worst, b.worst)
    and is_same_gap(a.from_first, b.from_first)
    and is_same_gap(a.from_second, b.from_second)
    and identical(a.rounding, b.rounding)
}

spec fn is_same_gap(a: Gap, b: Gap) -> Bool {
  identical(a.bounds, b.bounds)
    and identical(a.farthest.point, b.farthest.point)
    and identical(a.nearest.point, b.nearest.point)
}

// The laws in proved.stet rest on this: a measurement depends only on the standard forms.
internal proof fn what_counts_settles_the_measurement(
  a: [Segment],
  b: [Segment],
  c: [Segment],
  d: [Segment],
) {
  require same_segments_count(a, c), same_segments_count(b, d)
  claim if measure(a, b) returns before {
    if measure(c, d) returns after { are_alike(before, after) }
  }

  if Comparison(a, b) succeeds and Comparison(c, d) succeeds {
    what_counts_settles_the_form(a, c)
    what_counts_settles_the_form(b, d)  // Likewise.
    the_scene_settles_the_measurement(Comparison(a, b), Comparison(c, d))
  }
}

proof fn the_scene_settles_the_measurement(a: Comparison, b: Comparison) {
  require identical(a.scene, b.scene)
  claim are_alike(a.measurement(), b.measurement())
}
