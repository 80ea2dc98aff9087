// Finds which segments are linked by chains of neighbors.

import ./geometry { Segment, closest_approach, noise }
import ./sets { Sets }

// A label for each of the scaled segments, which those in one chain share. Two are neighbors if
// they're truly within `distance`, and aren't if they're more than 7 * noise farther apart.
internal fn chain_labels(segments: [Segment], distance: F64) -> List<Int> {
  var sets = Sets(segments.size)
  for a in 0..segments.size {
    for b in 0..a {
      if closest_approach(segments[a], segments[b]).distance <= distance + 5.0 * noise {
        sets.merge(a, b)
      }
    }
  }

  List.filled_by(segments.size, index => sets.find(index))
}
