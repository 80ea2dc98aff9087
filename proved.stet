// Laws about more than one call. This file is only here for its proofs.

import ./hausdorff { Segment, check }
import ./src/outline { differ_in_direction, form_is_standard }

// An outline as it was given, then with any of its segments reversed, and then in any order.
pub data Rearrangement { original: List<Segment>, turned: List<Segment>, shuffled: List<Segment> }

pub spec fn Rearrangement.is_valid(self) -> Bool {
  differ_in_direction(@original, @turned) and is_permutation(@turned, @shuffled)
}

// Reordering or reversing segments never changes a verdict, or the bounds behind it.
pub proof fn order_and_direction_are_ignored(
  first: Rearrangement,
  second: Rearrangement,
  tolerance: F64,
) {
  require first.is_valid(), second.is_valid()

  claim if check(first.original, second.original, tolerance) returns before {
    if check(first.shuffled, second.shuffled, tolerance) returns after {
      before.verdict == after.verdict
        and identical(before.measurement.worst.bounds, after.measurement.worst.bounds)
    }
  }

  form_is_standard(first.original, first.turned, first.shuffled)
  form_is_standard(second.original, second.turned, second.shuffled)
}
