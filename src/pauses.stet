// Decides which of an outline's segments count. A pause is a segment with both ends at one point.
// A stroke's pauses don't count, and nor do a lone point's repeats, so nothing ever measures them.

part lemmas/pauses

import ./geometry { Segment, all_fit }
import ./keys { PointKey, SegmentKey, key_of, keys_match_points, point_key }

// The places in the list of the segments that count, in order.
pub fn places_that_count(segments: [Segment]) -> List<Int> {
  claim every place in result { 0 <= place < segments.size }
  claim if all_fit(segments, F64.max_value()) {
    every place in 0..segments.size { result.has(place) == counts(segments, place) }
  } by {
    keys_tell_what_counts(segments)
  }

  claim every key: SegmentKey {
    keys_at(segments, result).count_of(key) == copies(segments, key)
  }

  var unlisted = lone_points(segments), places = List<Int>()
  for place, segment in segments {
    invariant every listed in places { 0 <= listed < place }
    invariant every earlier in 0..place { places.has(earlier) == is_kept(segments, earlier) }
    invariant every point: PointKey {
      unlisted.has(point) == (is_lone(segments, point) and not rests_at(segments, place, point))
    }

    invariant every key: SegmentKey {
      keys_at(segments, places).count_of(key) == copies_before(segments, place, key)
    }

    if not is_pause(segment) or unlisted.swap_remove(point_key(segment.start)) {
      places.push(place)
    }
  }

  places
}

// This needs the caller's own coordinates, since scaling can shrink a tiny segment to a point.
fn is_pause(segment: Segment) -> Bool { point_key(segment.start) == point_key(segment.end) }

// The points that have a pause, and where no segment that has a length ends.
fn lone_points(segments: [Segment]) -> Set<PointKey> {
  claim every point: PointKey { result.has(point) == is_lone(segments, point) }

  var points = Set<PointKey>()
  for place, segment in segments {
    invariant every point: PointKey { points.has(point) == rests_at(segments, place, point) }

    if is_pause(segment) { points.add(point_key(segment.start)) }
  }

  for place, segment in segments {
    invariant every point: PointKey {
      points.has(point)
        == (rests_at(segments, segments.size, point) and not ends_at(segments, place, point))
    }

    if is_pause(segment) { continue }
    points.swap_remove(point_key(segment.start))
    points.swap_remove(point_key(segment.end))
  }

  points
}

// The segment at this place has a length, or is the first copy of a lone point.
pub spec fn counts(segments: [Segment], place: Int) -> Bool {
  0 <= place < segments.size
    and not is_at_a_line_end(segments[place], segments)
    and every earlier in 0..place { not is_same_pause(segments[earlier], segments[place]) }
}

spec fn has_length(segment: Segment) -> Bool {
  segment.start.x != segment.end.x or segment.start.y != segment.end.y
}

// It's a pause, and one of the segments that have a length ends at its point.
pub spec fn is_at_a_line_end(pause: Segment, segments: [Segment]) -> Bool {
  not has_length(pause) and any line in segments {
    has_length(line) and (line.start == pause.start or line.end == pause.start)
  }
}

spec fn is_same_pause(a: Segment, b: Segment) -> Bool {
  not has_length(a) and not has_length(b) and a.start == b.start
}

// Both list the same segments that have a length, and each one's pauses are all at points where a
// segment of the other ends. So they differ at most in strokes' pauses and lone points' repeats.
pub spec fn differ_in_pauses(a: [Segment], b: [Segment]) -> Bool {
  identical(a.filter(has_length), b.filter(has_length))
    and has_the_points(a, b)
    and has_the_points(b, a)
}

spec fn has_the_points(segments: [Segment], others: [Segment]) -> Bool {
  every other in others {
    has_length(other)
      or any segment in segments { segment.start == other.start or segment.end == other.start }
  }
}
