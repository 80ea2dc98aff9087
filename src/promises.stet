// The terms that the claims of the public calls are written in. None of this runs.

import ../hausdorff { Departure, Gap, InvalidInput, Measurement, Spot, Stretch }
import ./geometry { Segment, all_fit }
import ./pauses { counts }
import ./scale { Scale }
import ./scene { Side }

pub spec fn is_measurable(segments: [Segment]) -> Bool {
  segments.size > 0 and every segment in segments { has_finite_ends(segment) }
}

spec fn has_finite_ends(segment: Segment) -> Bool {
  Segment { start, end } = segment
  start.x.is_finite() and start.y.is_finite() and end.x.is_finite() and end.y.is_finite()
}

// The fault is the earliest one in the first outline, or if that has none, in the second.
pub spec fn is_first_fault(problem: InvalidInput, first: [Segment], second: [Segment]) -> Bool {
  if is_measurable(first) {
    is_earliest_fault(problem, :second, second)
  } else {
    is_earliest_fault(problem, :first, first)
  }
}

spec fn is_earliest_fault(problem: InvalidInput, side: Side, segments: [Segment]) -> Bool {
  match problem {
    :empty(named) => named == side and segments.size == 0
    :not_finite(named, index) => named == side
      and 0 <= index < segments.size
      and not has_finite_ends(segments[index])
      and every i in 0..index { has_finite_ends(segments[i]) }
    :bad_tolerance | :bad_joining_distance => false
  }
}

// `worst` is the higher of the two one-way gaps, and is the first outline's if they tie.
pub spec fn has_the_worst(measurement: Measurement) -> Bool {
  Measurement { worst, from_first, from_second, .. } = measurement
  (identical(worst, from_first) or identical(worst, from_second))
    and worst.bounds.upper >= from_first.bounds.upper
    and worst.bounds.upper >= from_second.bounds.upper
    and (from_first.bounds != from_second.bounds or identical(worst, from_first))
}

// It's at most 1.2e-13 of any normal float that no coordinate is larger than.
pub spec fn is_rounding_small(rounding: F64, first: [Segment], second: [Segment]) -> Bool {
  every size: F64 {
    if F64.smallest_normal() <= size <= F64.max_value()
        and all_fit(first, size)
        and all_fit(second, size) {
      rounding <= 1.2e-13 * size
    }
  }
}

// The spot is where it says, on a segment that isn't a stroke's pause or a lone point's repeat.
pub spec fn is_on_a_counted_segment(
  spot: Spot,
  first: [Segment],
  second: [Segment],
  scale: Scale,
) -> Bool {
  segments = if spot.side is :first { first } else { second }
  counts(segments, spot.segment)
    and scale.is_along(segments[spot.segment], spot.fraction, spot.point)
}

// The farthest point is on this side, and the nearest is on the other.
pub spec fn has_witnesses(
  gap: Gap,
  side: Side,
  first: [Segment],
  second: [Segment],
  scale: Scale,
) -> Bool {
  gap.farthest.side == side
    and gap.nearest.side != side
    and is_on_a_counted_segment(gap.farthest, first, second, scale)
    and is_on_a_counted_segment(gap.nearest, first, second, scale)
}

// Both ends and the worst point between them are on the one segment that they all name.
pub spec fn names_its_segment(
  stretch: Stretch,
  first: [Segment],
  second: [Segment],
  scale: Scale,
) -> Bool {
  Stretch { start, end, gap } = stretch
  start.side == end.side
    and start.segment == end.segment
    and start.segment == gap.farthest.segment
    and start.fraction <= gap.farthest.fraction <= end.fraction
    and is_on_a_counted_segment(start, first, second, scale)
    and is_on_a_counted_segment(end, first, second, scale)
    and has_witnesses(gap, start.side, first, second, scale)
}

// Each index below `count` is in a departure, and none is in two.
pub spec fn lists_each_once(departures: [Departure], count: Int) -> Bool {
  are_disjoint(departures) and every index in 0..count {
    any departure in departures { departure.stretches.has(index) }
  }
}

pub spec fn are_disjoint(departures: [Departure]) -> Bool {
  every i in 0..departures.size {
    every j in 0..i {
      every index in departures[i].stretches { not departures[j].stretches.has(index) }
    }
  }
}

// Its stretches are on its side and in ascending order, and it has the gap of the highest.
pub spec fn sums_up(departure: Departure, stretches: [Stretch]) -> Bool {
  Departure { side, stretches: indexes, gap, .. } = departure
  (every index in indexes {
    0 <= index < stretches.size
      and stretches[index].start.side == side
      and stretches[index].gap.bounds.upper <= gap.bounds.upper
  })
    and (every i in 1..indexes.size { indexes[i - 1] < indexes[i] })
    and any index in indexes { identical(stretches[index].gap, gap) }
}

pub spec fn is_ranked(departures: [Departure]) -> Bool {
  every i in 0..departures.size {
    every j in 0..i { may_precede(departures[j], departures[i]) }
  }
}

spec fn may_precede(a: Departure, b: Departure) -> Bool {
  if a.gap.bounds.upper != b.gap.bounds.upper { return a.gap.bounds.upper > b.gap.bounds.upper }
  if a.side != b.side { a.side is :first } else { a.length >= b.length }
}

// They differ at most in the indexes and fractions that name the witnesses.
pub spec fn are_alike(a: Measurement, b: Measurement) -> Bool {
  is_same_gap(a.worst, b.worst)
    and is_same_gap(a.from_first, b.from_first)
    and is_same_gap(a.from_second, b.from_second)
    and identical(a.rounding, b.rounding)
}

spec fn is_same_gap(a: Gap, b: Gap) -> Bool {
  identical(a.bounds, b.bounds)
    and identical(a.farthest.point, b.farthest.point)
    and identical(a.nearest.point, b.nearest.point)
}
