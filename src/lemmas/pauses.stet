// The terms and lemmas that the proofs in pauses.stet use. These go by keys, as the code does.

part of pauses

// One of the segments before `end` is a pause at this point.
spec fn rests_at(segments: [Segment], end: Int, point: PointKey) -> Bool {
  any index in 0..min(end, segments.size) {
    point_key(segments[index].start) == point and point_key(segments[index].end) == point
  }
}

// One of the segments before `end` has a length, and ends at this point.
spec fn ends_at(segments: [Segment], end: Int, point: PointKey) -> Bool {
  any index in 0..min(end, segments.size) {
    (point_key(segments[index].start) == point) != (point_key(segments[index].end) == point)
  }
}

spec fn is_lone_point(segments: [Segment], point: PointKey) -> Bool {
  rests_at(segments, segments.size, point) and not ends_at(segments, segments.size, point)
}

// `counts`, as the code decides it.
spec fn counts_by_keys(segments: [Segment], index: Int) -> Bool {
  if not 0 <= index < segments.size { return false }
  point = point_key(segments[index].start)
  point != point_key(segments[index].end)
    or (is_lone_point(segments, point) and not rests_at(segments, index, point))
}

pub spec fn keys_at(segments: [Segment], indexes: [Int]) -> [SegmentKey] {
  indexes.map(index => if 0 <= index < segments.size {
    key_of(segments[index])
  } else {
    ((0, 0), (0, 0))
  })
}

// How many of the segments that count have this key.
pub spec fn times_counted(segments: [Segment], key: SegmentKey) -> Int {
  times_counted_before(segments, segments.size, key)
}

// Each segment counts as many times in one list as in the other, whatever its index and direction.
pub spec fn same_segments_count(a: [Segment], b: [Segment]) -> Bool {
  every key: SegmentKey { times_counted(a, key) == times_counted(b, key) }
}

spec fn times_counted_before(segments: [Segment], end: Int, key: SegmentKey) -> Int {
  if not 0 <= end <= segments.size { return 0 }
  if key.0 != key.1 { return segments[..end].map(key_of).count_of(key) }
  Int(is_lone_point(segments, key.0) and rests_at(segments, end, key.0))
}

proof fn keys_tell_what_counts(segments: [Segment]) {
  require all_fit(segments, F64.max_value())
  claim every index in 0..segments.size {
    counts_by_keys(segments, index) == counts(segments, index)
  }

  // Comparing keys is the same as comparing points.
  prove every a in segments {
    every b in segments {
      (a.start == b.start) == (point_key(a.start) == point_key(b.start))
        and (a.start == b.end) == (point_key(a.start) == point_key(b.end))
    }
  } by {
    keys_match_points(a.start, b.start)
    keys_match_points(a.start, b.end)  // Likewise for the other end.
  }
}

// No point of an outline is lost: what doesn't count is a stroke's pause, or a copy of what does.
pub proof fn nothing_is_lost(segments: [Segment], index: Int) {
  require all_fit(segments, F64.max_value()), 0 <= index < segments.size
  claim is_strokes_pause(segments[index], segments) or any first in 0..=index {
    counts(segments, first) and segments[first] == segments[index]
  }

  decreases index

  if segments[..index].find_where(earlier => is_same_pause(earlier, segments[index]))
      is some(first) {
    nothing_is_lost(segments, first)
  }
}

// If the first segment doesn't count, it's a stroke's pause, and a segment of that stroke does.
pub proof fn something_counts(segments: [Segment]) {
  claim if segments.size > 0 {
    any index in 0..segments.size { counts(segments, index) }
  }
}

// What counts doesn't depend on where the pen rests, or for how long.
pub proof fn resting_keeps_what_counts(a: [Segment], b: [Segment]) {
  require all_fit(a, F64.max_value()), all_fit(b, F64.max_value()), differ_in_pauses(a, b)
  claim same_segments_count(a, b)

  prove every key: SegmentKey { times_counted(a, key) == times_counted(b, key) } by {
    if key.0 != key.1 {
      pauses_have_other_keys(a, key)  // So only segments that have a length matter.
      pauses_have_other_keys(b, key)  // Likewise.
    } else {
      line_ends_carry_over(a, b, key.0)
      line_ends_carry_over(b, a, key.0)  // Likewise.
      rests_carry_over(a, b, key.0)      // A lone point in one is a pause in the other.
      rests_carry_over(b, a, key.0)      // Likewise.
    }
  }
}

proof fn pauses_have_other_keys(segments: [Segment], key: SegmentKey) {
  require all_fit(segments, F64.max_value()), key.0 != key.1
  claim segments.map(key_of).count_of(key) == segments.filter(has_length).map(key_of).count_of(key)

  decreases segments.size

  if segments.last() is some(last) {
    pauses_have_other_keys(segments[..segments.size - 1], key)
    keys_match_points(last.start, last.end)
  }
}

proof fn line_ends_carry_over(a: [Segment], b: [Segment], point: PointKey) {
  require all_fit(a, F64.max_value()), identical(a.filter(has_length), b.filter(has_length))
  claim if ends_at(a, a.size, point) { ends_at(b, b.size, point) }

  prove every line in a {
    if point_key(line.start) != point_key(line.end) {
      any other in b { identical(line, other) }
    }
  } by {
    keys_match_points(line.start, line.end)
  }
}

proof fn rests_carry_over(a: [Segment], b: [Segment], point: PointKey) {
  require all_fit(a, F64.max_value()), all_fit(b, F64.max_value()), has_the_points(b, a)
  claim if rests_at(a, a.size, point) { rests_at(b, b.size, point) or ends_at(b, b.size, point) }

  // A pause is told by its keys just as by its points.
  prove every pause in a {
    has_length(pause) == (point_key(pause.start) != point_key(pause.end))
  } by {
    keys_match_points(pause.start, pause.end)
  }

  prove every pause in a {
    every other in b {
      (other.start == pause.start) == (point_key(other.start) == point_key(pause.start))
        and (other.end == pause.start) == (point_key(other.end) == point_key(pause.start))
    }
  } by {
    keys_match_points(other.start, pause.start)  // Comparing keys is the same as comparing points.
    keys_match_points(other.end, pause.start)    // Likewise for the other end.
  }
}
