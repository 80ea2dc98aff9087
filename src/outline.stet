// Puts a caller's segments in a standard order and direction, without the pauses that don't count.
// Everything is measured on that form, so how they were listed, and where the pen rested, can't
// change even the last bit of a result.

part lemmas/outline

import ./geometry { Segment, all_fit, ends_fit }
import ./keys {
  SegmentKey, comes_before, directed_key, form_keeps_its_key, is_reversed, key_of,
  keys_match_points, segment_of,
}
import ./pauses {
  times_counted, counts, same_segments_count, is_strokes_pause, keys_at, nothing_is_lost,
  indexes_that_count, something_counts,
}

// Where a segment is in the caller's list, and whether it runs the other way there.
pub data Origin { index: Int, is_reversed: Bool }

// `given` is the caller's list, and `origins` has an entry for each of the `segments`.
pub type Outline {
  pub readonly given: [Segment],
  pub readonly segments: List<Segment>,
  pub readonly origins: List<Origin>,
}
  claim @origins.size == @segments.size
  claim every i, origin in @origins {
    0 <= origin.index < @given.size
      and stands_for(@segments[i], @given[origin.index], origin.is_reversed)
  }
  claim if all_fit(@given, F64.max_value()) {
    every index in 0..@given.size {
      counts(@given, index) == any origin in @origins { origin.index == index }
    }
  }
  claim if all_fit(@given, F64.max_value()) { is_standard(@segments) }

pub fn Outline.new(segments: [Segment]) -> Outline {
  claim identical(result.given, segments)
  claim if segments.size > 0 and all_fit(segments, F64.max_value()) {
    result.segments.size > 0
  } by {
    something_counts(segments)
  }

  claim every size: F64 {
    if size.is_finite() and all_fit(segments, size) { all_fit(result.segments, size) }
  }

  entries = sorted_entries(segments)
  prove every entry in entries {
    if all_fit(segments, F64.max_value()) {
      directed_key(segment_of(entry.key)) == entry.key
        and ends_fit(segment_of(entry.key), F64.max_value())
    }
  } by {
    form_keeps_its_key(segments[entry.origin.index])
  }

  Outline {
    given: segments,
    segments: entries.map(entry => segment_of(entry.key)),
    origins: entries.map(entry => entry.origin),
  }
}

// Whether every one of `wanted` is in `segments`, however often either repeats it. Both lists are
// in the standard form, so one pass finds them all.
internal fn has_all(segments: [Segment], wanted: [Segment]) -> Bool {
  claim if is_standard(segments) and is_standard(wanted) {
    result == every segment in wanted { segments.has(segment) }
  }

  var at: Size = 0
  for done, segment in wanted {
    invariant if is_standard(segments) and is_standard(wanted) {
      every i in 0..at {
        every j in done..wanted.size { segments[i] != wanted[j] }
      }
    }

    spec from = at
    while at < segments.size and segments[at] != segment {
      invariant from <= at <= segments.size and every i in from..at { segments[i] != segment }

      at += 1
    }

    if at == segments.size { return false }
  }

  true
}

data Entry { key: SegmentKey, origin: Origin }

fn sorted_entries(segments: [Segment]) -> List<Entry> {
  claim every key: SegmentKey {
    result.map(entry => entry.key).count_of(key) == times_counted(segments, key)
  }

  claim every i in 0..result.size {
    every j in 0..i { not comes_before(result[i].key, result[j].key) }
  }

  claim every entry in result {
    0 <= entry.origin.index < segments.size
      and entry.key == key_of(segments[entry.origin.index])
      and entry.origin.is_reversed == is_reversed(segments[entry.origin.index])
  }

  claim if all_fit(segments, F64.max_value()) {
    every index in 0..segments.size {
      counts(segments, index) == any entry in result { entry.origin.index == index }
    }
  }

  indexes = indexes_that_count(segments)
  var entries = indexes.map(index => {
    segment = segments[index]
    Entry { key: key_of(segment), origin: Origin { index, is_reversed: is_reversed(segment) } }
  })

  spec unsorted = entries
  prove identical(unsorted.map(entry => entry.key), keys_at(segments, indexes))
  entries.sort_with((a, b) => comes_before(a.key, b.key))

  entries
}

// The segment is the original's standard form, and unless that isn't finite, has the same ends.
pub spec fn stands_for(segment: Segment, original: Segment, is_turned: Bool) -> Bool {
  identical(segment, segment_of(key_of(original)))
    and (not ends_fit(original, F64.max_value()) or is_copy(segment, original, is_turned))
}

pub spec fn is_copy(segment: Segment, original: Segment, is_turned: Bool) -> Bool {
  if is_turned {
    segment.start == original.end and segment.end == original.start
  } else {
    segment.start == original.start and segment.end == original.end
  }
}

// The segments are finite, and in order.
pub spec fn is_standard(segments: [Segment]) -> Bool {
  all_fit(segments, F64.max_value()) and every i in 0..segments.size {
    every j in 0..i { directed_key(segments[j]) <= directed_key(segments[i]) }
  }
}

// Each of `wanted` is a stroke's pause, or is the same as a segment that counts in `segments`, one
// way round or the other.
pub spec fn has_all_that_count(segments: [Segment], wanted: [Segment]) -> Bool {
  every segment in wanted {
    is_strokes_pause(segment, wanted) or any other in segments {
      is_same(segment, other) and not is_strokes_pause(other, segments)
    }
  }
}

pub spec fn is_same(a: Segment, b: Segment) -> Bool { is_copy(a, b, false) or is_copy(a, b, true) }

// Whether two lists have the same segments in the same order, with any of them reversed.
pub spec fn differ_in_direction(a: [Segment], b: [Segment]) -> Bool {
  a.size == b.size and every i in 0..a.size {
    identical(a[i], b[i]) or (identical(a[i].start, b[i].end) and identical(a[i].end, b[i].start))
  }
}
