// Leaves a stroke's pauses out of the stretches. A pause is a segment with both ends at one point.
//
// Pauses are searched like any other segment, and only dropped afterward. Taking them out first
// would arrange the trees differently, which moves the last bits of the other stretches.

import ../hausdorff { Stretch }
import ./geometry { Segment }
import ./outline { PointKey, point_key }

// One outline's stretches, less those of the pauses whose points are shown without them. A point
// where no line ends keeps its first stretch, or it would stray with nothing to show it.
pub fn without_pauses(take stretches: List<Stretch>, segments: [Segment]) -> List<Stretch> {
  require stretches.all(stretch => 0 <= stretch.start.segment < segments.size)

  if not stretches.any(stretch => is_pause(segments[stretch.start.segment])) { return stretches }

  var shown = line_ends(segments), kept = List<Stretch>()
  for stretch in stretches {
    segment = segments[stretch.start.segment]
    if not is_pause(segment) or shown.add(point_key(segment.start)) { kept.push(stretch) }
  }

  kept
}

// This needs the caller's own coordinates, since scaling can shrink a tiny segment to a point.
fn is_pause(segment: Segment) -> Bool { segment.start == segment.end }

// The ends of the segments that have a length.
fn line_ends(segments: [Segment]) -> Set<PointKey> {
  var ends = Set<PointKey>()
  for segment in segments {
    if is_pause(segment) { continue }
    ends.add(point_key(segment.start))
    ends.add(point_key(segment.end))
  }

  ends
}
