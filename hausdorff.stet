// Measures the worst gap between two outlines: their Hausdorff distance, which is the farthest that
// any point of either is from the other. An outline is a list of segments in a plane, in any order
// and direction. They may cross, repeat or be single points, and needn't join up.
//
// A pause is a segment whose two ends are the same point. It's a stroke's pause if a segment of its
// outline that has a length ends there, and otherwise it's a lone point. Every answer is that of
// the outlines without their strokes' pauses and with just the first copy of each lone point,
// except that segment numbers are indexes in the lists as they were given.
//
// The claims that begin a call are what's proved of it. src/promises.stet defines most of their
// terms, and proved.stet has the laws about more than one call.

pub module

must not panic
must terminate

import ./src/bounds
import ./src/comparison { Comparison }
import ./src/geometry
import ./src/outline { has_all_that_count }
import ./src/promises {
  has_the_worst, has_witnesses, is_first_fault, is_measurable, is_ranked, is_rounding_small,
  lists_each_once, names_its_segment, sums_up,
}
import ./src/scale { Scale }
import ./src/scene

// `Point { x, y }`, which is std's `vectors.Vec2<F64>`.
pub type Point = geometry.Point

// `Segment { start, end }`.
pub type Segment = geometry.Segment

// `Bounds { lower, upper }`, which a true distance is between. `verdict(tolerance)` judges it.
pub type Bounds = bounds.Bounds

// `:passed`, `:failed` or `:undecided`.
pub type Verdict = bounds.Verdict

// `:first` or `:second`, for the outline that was passed in that place.
pub type Side = scene.Side

// A point on an outline. `segment` is an index in that side's list, and `fraction` runs from 0 at
// the segment's start to 1 at its end.
pub data Spot { side: Side, segment: Int, fraction: F64, point: Point }

// A greatest distance, with its two witnesses: the point that's farthest from the other outline,
// and the point of that outline that's nearest to it.
pub data Gap { bounds: Bounds, farthest: Spot, nearest: Spot }

pub data Measurement {
  // The Hausdorff distance, which is the larger of the next two.
  worst: Gap,
  // How far the first outline gets from the second, and the second from the first.
  from_first: Gap,
  from_second: Gap,
  // The allowance for rounding, which each bound already includes. It's at most 1.2e-13 of the
  // largest coordinate's size, unless that's subnormal.
  rounding: F64,
}

// Part of one segment, all of which is beyond the tolerance. `start` and `end` both name that
// segment, and are in its direction. `gap` is how far the stretch gets from the other outline.
pub data Stretch { start: Spot, end: Spot, gap: Gap }

// There are stretches exactly when the verdict is `:failed`. They're in order of side, segment and
// fraction, and hold every point that's more than `measurement.rounding` beyond the tolerance.
pub data Report { verdict: Verdict, measurement: Measurement, stretches: List<Stretch> }

// A box with upright sides, from its lowest x and y to its highest.
pub data Extent { low: Point, high: Point }

// One place to mend: all the stretches of one outline that a chain of neighbors links.
pub data Departure {
  side: Side,
  // Ascending indexes in the report's list.
  stretches: List<Int>,
  // The gap of one of those that has the highest upper bound.
  gap: Gap,
  // The sum of their lengths, in which a repeated segment counts once.
  length: F64,
  // The smallest box around their ends.
  box: Extent,
}

// The length of one outline, and the sum of its departures'. A repeated segment counts once.
pub data Totals { whole: F64, stray: F64 }

// The departures with the highest upper bound come first. Among equals the first outline's do, and
// then the longer. `first` and `second` are the totals of the outlines with those places.
pub data Survey { report: Report, departures: List<Departure>, first: Totals, second: Totals }

pub type InvalidInput =
  // Nothing has a distance to an outline with no segments.
  | empty(Side)
  // The segment with this index has a NaN or an infinity.
  | not_finite(Side, Int)
  // The tolerance is negative or a NaN.
  | bad_tolerance
  // The joining distance is negative or a NaN.
  | bad_joining_distance

InvalidInput is Shown {
  fn text(self) -> LogLine {
    match self {
      :empty(side) => "the {side} outline has no segments"
      :not_finite(side, index) => "segment {index} of the {side} outline isn't finite"
      :bad_tolerance => "the tolerance has to be 0 or more"
      :bad_joining_distance => "the joining distance has to be 0 or more"
    }
  }
}

// The segments that join each point to the next, so that segment i starts at point i. A lone point
// gives one segment of no length.
pub fn polyline(points: [Point]) -> List<Segment> {
  if points is [only] { return [Segment { start: only, end: only }] }
  List.filled_by(max(points.size - 1, 0), i => Segment { start: points[i], end: points[i + 1] })
}

// Like `polyline`, with a last segment that returns to the first point.
pub fn polygon(points: [Point]) -> List<Segment> {
  List.filled_by(points.size, i => Segment { start: points[i], end: points[(i + 1) % points.size] })
}

// Measures the Hausdorff distance between two outlines.
pub fn measure(first: [Segment], second: [Segment]) -> Measurement fails InvalidInput {
  claim succeeds == (is_measurable(first) and is_measurable(second))
  claim if fails problem { is_first_fault(problem, first, second) }
  claim if succeeds { has_the_worst(result) }
  claim if succeeds { is_rounding_small(result.rounding, first, second) }
  claim if succeeds {
    (result.worst.bounds.upper == 0.0)
      == (has_all_that_count(first, second) and has_all_that_count(second, first))
  }

  claim if succeeds {
    any scale: Scale {
      scale.rounding() == result.rounding
        and has_witnesses(result.from_first, :first, first, second, scale)
        and has_witnesses(result.from_second, :second, first, second, scale)
    }
  }

  claim if succeeds {
    if Comparison(first, second) returns comparison {
      comparison.is_worst_gap(:first, result.from_first)
        and comparison.is_worst_gap(:second, result.from_second)
    }
  }

  comparison = Comparison(first, second)
  comparison.measurement()
}

// Checks that no point of either outline is more than `tolerance` from the other, and if that
// fails, lists the stretches that are.
pub fn check(first: [Segment], second: [Segment], tolerance: F64) -> Report fails InvalidInput {
  claim succeeds == (is_measurable(first) and is_measurable(second) and tolerance >= 0.0)
  claim if fails problem {
    if tolerance >= 0.0 {
      is_first_fault(problem, first, second)
    } else {
      problem is :bad_tolerance
    }
  }

  claim if succeeds { identical(result.measurement, measure(first, second)) }
  claim if succeeds {
    (result.verdict is :passed) == (result.measurement.worst.bounds.upper <= tolerance)
      and (result.verdict is :failed) == (result.measurement.worst.bounds.lower > tolerance)
  }

  claim if succeeds { (result.verdict is :failed) == (result.stretches.size > 0) }
  claim if succeeds {
    any scale: Scale {
      scale.rounding() == result.measurement.rounding
        and every stretch in result.stretches { names_its_segment(stretch, first, second, scale) }
    }
  }

  if not is_distance(tolerance) { fail :bad_tolerance }
  comparison = Comparison(first, second)
  comparison.report(tolerance)
}

// Makes the same check, joins its stretches into departures, and ranks those. Two stretches of one
// outline are neighbors if they come within `joining_distance`. Rounding may also join two that are
// up to `measurement.rounding` farther apart.
pub fn survey(first: [Segment], second: [Segment], tolerance: F64, joining_distance: F64) -> Survey
    fails InvalidInput {
  claim succeeds
    == (is_measurable(first)
      and is_measurable(second)
      and tolerance >= 0.0
      and joining_distance >= 0.0)
  claim if fails problem {
    if tolerance >= 0.0 and joining_distance >= 0.0 {
      is_first_fault(problem, first, second)
    } else {
      problem == if tolerance >= 0.0 { :bad_joining_distance } else { :bad_tolerance }
    }
  }

  claim if succeeds { identical(result.report, check(first, second, tolerance)) }
  claim if succeeds {
    lists_each_once(result.departures, result.report.stretches.size)
  }

  claim if succeeds {
    every departure in result.departures { sums_up(departure, result.report.stretches) }
  }

  claim if succeeds { is_ranked(result.departures) }
  claim if succeeds {
    result.first.stray <= result.first.whole and result.second.stray <= result.second.whole
  }

  if not is_distance(tolerance) { fail :bad_tolerance }
  if not is_distance(joining_distance) { fail :bad_joining_distance }
  comparison = Comparison(first, second)
  comparison.survey(tolerance, joining_distance)
}

fn is_distance(number: F64) -> Bool { number >= 0.0 }
