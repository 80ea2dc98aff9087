// Leaves a stroke's pauses out of the stretches. A pause is a segment with both ends at one point.
//
// Pauses are searched like any other segment, and only dropped afterward. Taking them out first
// would arrange the trees differently, which moves the last bits of the other stretches.

import ../hausdorff { Stretch }
import ./geometry { Segment }
import ./outline { PointKey, keys_match_points, point_key }

// One outline's stretches, less those of the pauses whose points are shown without them. A point
// where no line ends keeps its first stretch, or it would stray with nothing to show it.
pub fn without_pauses(take stretches: List<Stretch>, segments: [Segment]) -> List<Stretch> {
  require segments.all(segment => segment.start.is_finite() and segment.end.is_finite())
  require stretches.all(stretch => 0 <= stretch.start.segment < segments.size)

  // Nothing is added, and every segment that has a length keeps its stretches.
  claim every stretch in result {
    any given in old stretches { identical(stretch, given) }
  }

  claim identical(on_lines(result, segments), on_lines(old stretches, segments))

  // No pause is listed where a line ends, or where another pause is.
  claim every stretch in result {
    not is_at_a_line_end(segments[stretch.start.segment], segments)
  }

  claim every i in 0..result.size {
    every j in 0..i {
      not is_same_pause(segments[result[i].start.segment], segments[result[j].start.segment])
    }
  }

  // A point that strays all alone never goes unlisted.
  claim every stretch in old stretches {
    segment = segments[stretch.start.segment]
    has_length(segment)
      or is_at_a_line_end(segment, segments)
      or any other in result { is_same_pause(segment, segments[other.start.segment]) }
  }

  if not stretches.any(stretch => is_pause(segments[stretch.start.segment])) { return stretches }

  // Comparing keys is the same as comparing points.
  prove every a in segments {
    every b in segments {
      (a.start == b.start) == (point_key(a.start) == point_key(b.start))
        and (a.start == b.end) == (point_key(a.start) == point_key(b.end))
    }
  } by {
    keys_match_points(a.start, b.start)
    keys_match_points(a.start, b.end)  // Likewise for the other end.
  }

  var shown = line_ends(segments), kept = List<Stretch>()
  for at, stretch in stretches {
    invariant every stretch in kept {
      any given in stretches { identical(stretch, given) }
    }

    invariant identical(on_lines(kept, segments), on_lines(stretches[..at], segments))
    invariant every key: PointKey {
      shown.has(key)
        == (line_ends(segments).has(key)
          or any stretch in kept { is_pause_at(segments[stretch.start.segment], key) })
    }

    invariant every stretch in kept {
      not is_at_a_line_end(segments[stretch.start.segment], segments)
    }

    invariant every i in 0..kept.size {
      every j in 0..i {
        not is_same_pause(segments[kept[i].start.segment], segments[kept[j].start.segment])
      }
    }

    invariant every i in 0..at {
      segment = segments[stretches[i].start.segment]
      has_length(segment) or shown.has(point_key(segment.start))
    }

    segment = segments[stretch.start.segment]
    if not is_pause(segment) or shown.add(point_key(segment.start)) { kept.push(stretch) }
  }

  kept
}

// This needs the caller's own coordinates, since scaling can shrink a tiny segment to a point.
fn is_pause(segment: Segment) -> Bool { segment.start == segment.end }

// The ends of the segments that have a length.
fn line_ends(segments: [Segment]) -> Set<PointKey> {
  claim every key: PointKey {
    result.has(key) == any segment in segments {
      has_length(segment) and (point_key(segment.start) == key or point_key(segment.end) == key)
    }
  }

  var ends = Set<PointKey>()
  for segment in segments {
    if is_pause(segment) { continue }
    ends.add(point_key(segment.start))
    ends.add(point_key(segment.end))
  }

  ends
}

spec fn has_length(segment: Segment) -> Bool {
  segment.start.x != segment.end.x or segment.start.y != segment.end.y
}

// The stretches of the segments that have a length, in their order.
spec fn on_lines(stretches: [Stretch], segments: [Segment]) -> [Stretch] {
  stretches.filter(
    stretch => segments.get(stretch.start.segment) is some(segment) and has_length(segment)
  )
}

// It's a pause, and one of the segments that have a length ends at its point.
pub spec fn is_at_a_line_end(pause: Segment, segments: [Segment]) -> Bool {
  not has_length(pause) and any line in segments {
    has_length(line) and (line.start == pause.start or line.end == pause.start)
  }
}

spec fn is_same_pause(a: Segment, b: Segment) -> Bool {
  not has_length(a) and not has_length(b) and a.start == b.start
}

spec fn is_pause_at(segment: Segment, key: PointKey) -> Bool {
  not has_length(segment) and point_key(segment.start) == key
}
