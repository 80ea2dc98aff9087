// Decides which of an outline's segments count, in the words of "Pauses" in README.md.
//
// A pause is a segment with both ends at one point. It's a stroke's pause if a segment that has a
// length ends there, and otherwise it's a lone point. The segments that count are those that have a
// length, and the first copy of each lone point. Nothing ever measures the rest.

part lemmas/pauses

import ./geometry { Segment, all_fit }
import ./keys { PointKey, SegmentKey, key_of, keys_match_points, point_key }

// The indexes in the list of the segments that count, in order.
pub fn indexes_that_count(segments: [Segment]) -> List<Int> {
  claim every index in result { 0 <= index < segments.size }
  claim if all_fit(segments, F64.max_value()) {
    every index in 0..segments.size { result.has(index) == counts(segments, index) }
  } by {
    keys_tell_what_counts(segments)
  }

  claim every key: SegmentKey {
    keys_at(segments, result).count_of(key) == times_counted(segments, key)
  }

  var unlisted = lone_points(segments), indexes = List<Int>()
  for index, segment in segments {
    invariant every listed in indexes { 0 <= listed < index }
    invariant every earlier in 0..index {
      indexes.has(earlier) == counts_by_keys(segments, earlier)
    }

    invariant every point: PointKey {
      unlisted.has(point)
        == (is_lone_point(segments, point) and not rests_at(segments, index, point))
    }

    invariant every key: SegmentKey {
      keys_at(segments, indexes).count_of(key) == times_counted_before(segments, index, key)
    }

    if not is_pause(segment) or unlisted.swap_remove(point_key(segment.start)) {
      indexes.push(index)
    }
  }

  indexes
}

// This needs the caller's own coordinates, since scaling can shrink a tiny segment to a point.
fn is_pause(segment: Segment) -> Bool { point_key(segment.start) == point_key(segment.end) }

// The points that have a pause, and where no segment that has a length ends.
fn lone_points(segments: [Segment]) -> Set<PointKey> {
  claim every point: PointKey { result.has(point) == is_lone_point(segments, point) }

  var points = Set<PointKey>()
  for index, segment in segments {
    invariant every point: PointKey { points.has(point) == rests_at(segments, index, point) }

    if is_pause(segment) { points.add(point_key(segment.start)) }
  }

  for index, segment in segments {
    invariant every point: PointKey {
      points.has(point)
        == (rests_at(segments, segments.size, point) and not ends_at(segments, index, point))
    }

    if is_pause(segment) { continue }
    points.swap_remove(point_key(segment.start))
    points.swap_remove(point_key(segment.end))
  }

  points
}

// The segment at this index has a length, or is the first copy of a lone point.
pub spec fn counts(segments: [Segment], index: Int) -> Bool {
  0 <= index < segments.size
    and not is_strokes_pause(segments[index], segments)
    and every earlier in 0..index { not is_same_pause(segments[earlier], segments[index]) }
}

spec fn has_length(segment: Segment) -> Bool {
  segment.start.x != segment.end.x or segment.start.y != segment.end.y
}

// It's a pause, and one of the segments that have a length ends at its point.
pub spec fn is_strokes_pause(pause: Segment, segments: [Segment]) -> Bool {
  not has_length(pause) and any line in segments {
    has_length(line) and (line.start == pause.start or line.end == pause.start)
  }
}

spec fn is_same_pause(a: Segment, b: Segment) -> Bool {
  not has_length(a) and not has_length(b) and a.start == b.start
}

// Both list the same segments that have a length, and each one's pauses are all at points where a
// segment of the other ends. So they differ at most in strokes' pauses and lone points' repeats.
pub spec fn differ_in_pauses(a: [Segment], b: [Segment]) -> Bool {
  identical(a.filter(has_length), b.filter(has_length))
    and has_the_points(a, b)
    and has_the_points(b, a)
}

spec fn has_the_points(segments: [Segment], others: [Segment]) -> Bool {
  every other in others {
    has_length(other)
      or any segment in segments { segment.start == other.start or segment.end == other.start }
  }
}
