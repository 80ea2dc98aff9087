// The terms and lemmas that the proofs in pauses.stet use. These go by keys, as the code does.

part of pauses

// One of the segments before `end` is a pause at this point.
spec fn rests_at(segments: [Segment], end: Int, point: PointKey) -> Bool {
  any place in 0..min(end, segments.size) {
    point_key(segments[place].start) == point and point_key(segments[place].end) == point
  }
}

// One of the segments before `end` has a length, and ends at this point.
spec fn ends_at(segments: [Segment], end: Int, point: PointKey) -> Bool {
  any place in 0..min(end, segments.size) {
    (point_key(segments[place].start) == point) != (point_key(segments[place].end) == point)
  }
}

spec fn is_lone(segments: [Segment], point: PointKey) -> Bool {
  rests_at(segments, segments.size, point) and not ends_at(segments, segments.size, point)
}

spec fn is_kept(segments: [Segment], place: Int) -> Bool {
  if not 0 <= place < segments.size { return false }
  point = point_key(segments[place].start)
  point != point_key(segments[place].end)
    or (is_lone(segments, point) and not rests_at(segments, place, point))
}

pub spec fn keys_at(segments: [Segment], places: [Int]) -> [SegmentKey] {
  places.map(place => if 0 <= place < segments.size {
    key_of(segments[place])
  } else {
    ((0, 0), (0, 0))
  })
}

// How many of the segments that count have this key.
pub spec fn copies(segments: [Segment], key: SegmentKey) -> Int {
  copies_before(segments, segments.size, key)
}

pub spec fn have_same_copies(a: [Segment], b: [Segment]) -> Bool {
  every key: SegmentKey { copies(a, key) == copies(b, key) }
}

spec fn copies_before(segments: [Segment], end: Int, key: SegmentKey) -> Int {
  if not 0 <= end <= segments.size { return 0 }
  if key.0 != key.1 { return segments[..end].map(key_of).count_of(key) }
  Int(is_lone(segments, key.0) and rests_at(segments, end, key.0))
}

proof fn keys_tell_what_counts(segments: [Segment]) {
  require all_fit(segments, F64.max_value())
  claim every place in 0..segments.size { is_kept(segments, place) == counts(segments, place) }

  // Comparing keys is the same as comparing points.
  prove every a in segments {
    every b in segments {
      (a.start == b.start) == (point_key(a.start) == point_key(b.start))
        and (a.start == b.end) == (point_key(a.start) == point_key(b.end))
    }
  } by {
    keys_match_points(a.start, b.start)
    keys_match_points(a.start, b.end)  // Likewise for the other end.
  }
}

// No point of an outline is lost: what doesn't count is a stroke's pause, or a copy of what does.
pub proof fn nothing_is_lost(segments: [Segment], place: Int) {
  require all_fit(segments, F64.max_value()), 0 <= place < segments.size
  claim is_at_a_line_end(segments[place], segments) or any first in 0..=place {
    counts(segments, first) and segments[first] == segments[place]
  }

  decreases place

  if segments[..place].find_where(earlier => is_same_pause(earlier, segments[place]))
      is some(first) {
    nothing_is_lost(segments, first)
  }
}

// If the first segment doesn't count, the line that ends at it does.
pub proof fn something_counts(segments: [Segment]) {
  claim if segments.size > 0 {
    any place in 0..segments.size { counts(segments, place) }
  }
}

// What counts doesn't depend on where the pen rests, or for how long.
pub proof fn copies_ignore_pauses(a: [Segment], b: [Segment]) {
  require all_fit(a, F64.max_value()), all_fit(b, F64.max_value()), differ_in_pauses(a, b)
  claim have_same_copies(a, b)

  prove every key: SegmentKey { copies(a, key) == copies(b, key) } by {
    if key.0 != key.1 {
      only_lines_count(a, key)
      only_lines_count(b, key)  // Likewise.
    } else {
      line_ends_carry_over(a, b, key.0)
      line_ends_carry_over(b, a, key.0)  // Likewise.
      rests_carry_over(a, b, key.0)      // A lone point in one is a pause in the other.
      rests_carry_over(b, a, key.0)      // Likewise.
    }
  }
}

proof fn only_lines_count(segments: [Segment], key: SegmentKey) {
  require all_fit(segments, F64.max_value()), key.0 != key.1
  claim segments.map(key_of).count_of(key) == segments.filter(has_length).map(key_of).count_of(key)

  decreases segments.size

  if segments.last() is some(last) {
    only_lines_count(segments[..segments.size - 1], key)
    keys_match_points(last.start, last.end)
  }
}

proof fn line_ends_carry_over(a: [Segment], b: [Segment], point: PointKey) {
  require all_fit(a, F64.max_value()), identical(a.filter(has_length), b.filter(has_length))
  claim if ends_at(a, a.size, point) { ends_at(b, b.size, point) }

  prove every line in a {
    if point_key(line.start) != point_key(line.end) {
      any other in b { identical(line, other) }
    }
  } by {
    keys_match_points(line.start, line.end)
  }
}

proof fn rests_carry_over(a: [Segment], b: [Segment], point: PointKey) {
  require all_fit(a, F64.max_value()), all_fit(b, F64.max_value()), has_the_points(b, a)
  claim if rests_at(a, a.size, point) { rests_at(b, b.size, point) or ends_at(b, b.size, point) }

  prove every pause in a {
    has_length(pause) == (point_key(pause.start) != point_key(pause.end))
  } by {
    keys_match_points(pause.start, pause.end)
  }

  prove every pause in a {
    every other in b {
      (other.start == pause.start) == (point_key(other.start) == point_key(pause.start))
        and (other.end == pause.start) == (point_key(other.end) == point_key(pause.start))
    }
  } by {
    keys_match_points(other.start, pause.start)  // Comparing keys is the same as comparing points.
    keys_match_points(other.end, pause.start)    // Likewise for the other end.
  }
}
