// The terms and lemmas that the proofs in pauses.stet use. These go by keys, as the code does.

part of pauses

// One of the segments before `end` is a pause at this point.
spec fn rests_at(segments: [Segment], end: Int, point: PointKey) -> Bool {
  any place in 0..min(end, segments.size) {
    point_key(segments[place].start) == point and point_key(segments[place].end) == point
  }
}

// One of the segments before `end` has a length, and ends at this point.
spec fn ends_at(segments: [Segment], end: Int, point: PointKey) -> Bool {
  any place in 0..min(end, segments.size) {
    (point_key(segments[place].start) == point) != (point_key(segments[place].end) == point)
  }
}

spec fn is_lone(segments: [Segment], point: PointKey) -> Bool {
  rests_at(segments, segments.size, point) and not ends_at(segments, segments.size, point)
}

spec fn is_kept(segments: [Segment], place: Int) -> Bool {
  if not 0 <= place < segments.size { return false }
  point = point_key(segments[place].start)
  point != point_key(segments[place].end)
    or (is_lone(segments, point) and not rests_at(segments, place, point))
}

pub spec fn keys_at(segments: [Segment], places: [Int]) -> [SegmentKey] {
  places.map(place => if 0 <= place < segments.size {
    key_of(segments[place])
  } else {
    ((0, 0), (0, 0))
  })
}

// How many of the segments that count have this key.
pub spec fn copies(segments: [Segment], key: SegmentKey) -> Int {
  copies_before(segments, segments.size, key)
}

pub spec fn have_same_copies(a: [Segment], b: [Segment]) -> Bool {
  every key: SegmentKey { copies(a, key) == copies(b, key) }
}

spec fn copies_before(segments: [Segment], end: Int, key: SegmentKey) -> Int {
  if not 0 <= end <= segments.size { return 0 }
  if key.0 != key.1 { return segments[..end].map(key_of).count_of(key) }
  Int(is_lone(segments, key.0) and rests_at(segments, end, key.0))
}

proof fn keys_tell_what_counts(segments: [Segment]) {
  require all_fit(segments, F64.max_value())
  claim every place in 0..segments.size { is_kept(segments, place) == counts(segments, place) }

  // Comparing keys is the same as comparing points.
  prove every a in segments {
    every b in segments {
      (a.start == b.start) == (point_key(a.start) == point_key(b.start))
        and (a.start == b.end) == (point_key(a.start) == point_key(b.end))
    }
  } by {
    keys_match_points(a.start, b.start)
    keys_match_points(a.start, b.end)  // Likewise for the other end.
  }
}

// What counts doesn't depend on the segments' order or direction.
pub proof fn copies_ignore_order(a: [Segment], b: [Segment], key: SegmentKey) {
  require is_permutation(a.map(key_of), b.map(key_of))
  claim copies(a, key) == copies(b, key)

  permutation_count_of(a.map(key_of), b.map(key_of), key)
  permutation_has_same_items(a.map(key_of), b.map(key_of))
  prove every one in a {
    any other in b { key_of(one) == key_of(other) }
  }

  prove every one in b {
    any other in a { key_of(one) == key_of(other) }
  }
}

// No point of an outline is lost: what doesn't count is a stroke's pause, or a copy of what does.
pub proof fn nothing_is_lost(segments: [Segment], place: Int) {
  require all_fit(segments, F64.max_value()), 0 <= place < segments.size
  claim is_at_a_line_end(segments[place], segments) or any first in 0..=place {
    counts(segments, first) and segments[first] == segments[place]
  }

  decreases place

  if segments[..place].find_where(earlier => is_same_pause(earlier, segments[place]))
      is some(first) {
    nothing_is_lost(segments, first)
  } else {
    prove is_at_a_line_end(segments[place], segments) or counts(segments, place)
  }
}

pub proof fn something_counts(segments: [Segment]) {
  claim if segments.size > 0 {
    any place in 0..segments.size { counts(segments, place) }
  }

  prove every place in 0..segments.size {
    if has_length(segments[place]) { counts(segments, place) }
  }

  prove if segments.size > 0 {
    counts(segments, 0) or is_at_a_line_end(segments[0], segments)
  }
}
