// Laws about more than one call. This file is only here for its proofs.

import ./hausdorff { Segment, check, measure }
import ./src/comparison { what_counts_settles_the_measurement }
import ./src/outline { differ_in_direction, rearranging_keeps_what_counts }
import ./src/pauses { differ_in_pauses, resting_keeps_what_counts }
import ./src/promises { are_alike }

// An outline as it was given, then with any of its segments reversed, and then in any order.
pub data Rearrangement { original: List<Segment>, turned: List<Segment>, shuffled: List<Segment> }

pub spec fn Rearrangement.is_valid(self) -> Bool {
  differ_in_direction(@original, @turned) and is_permutation(@turned, @shuffled)
}

// Reordering or reversing segments never changes a verdict, or the bounds behind it.
pub proof fn check_ignores_order_and_direction(
  first: Rearrangement,
  second: Rearrangement,
  tolerance: F64,
) {
  require first.is_valid(), second.is_valid()

  claim if check(first.original, second.original, tolerance) returns before {
    if check(first.shuffled, second.shuffled, tolerance) returns after {
      before.verdict == after.verdict and are_alike(before.measurement, after.measurement)
    }
  }

  measure_ignores_order_and_direction(first, second)
}

// Nor does it change what's measured.
pub proof fn measure_ignores_order_and_direction(first: Rearrangement, second: Rearrangement) {
  require first.is_valid(), second.is_valid()

  claim if measure(first.original, second.original) returns before {
    if measure(first.shuffled, second.shuffled) returns after { are_alike(before, after) }
  }

  rearranging_keeps_what_counts(first.original, first.turned, first.shuffled)
  rearranging_keeps_what_counts(second.original, second.turned, second.shuffled)  // Likewise.
  what_counts_settles_the_measurement(
    first.original, second.original, first.shuffled, second.shuffled,
  )
}

// An outline, and the same with strokes' pauses or lone points' repeats added or removed anywhere.
pub data Resting { original: List<Segment>, rested: List<Segment> }

pub spec fn Resting.is_valid(self) -> Bool { differ_in_pauses(@original, @rested) }

// Where the pen rests, and for how long, never changes a verdict, or the bounds behind it.
pub proof fn check_ignores_pauses(first: Resting, second: Resting, tolerance: F64) {
  require first.is_valid(), second.is_valid()

  claim if check(first.original, second.original, tolerance) returns before {
    if check(first.rested, second.rested, tolerance) returns after {
      before.verdict == after.verdict and are_alike(before.measurement, after.measurement)
    }
  }

  measure_ignores_pauses(first, second)
}

// Nor does it change what's measured.
pub proof fn measure_ignores_pauses(first: Resting, second: Resting) {
  require first.is_valid(), second.is_valid()

  claim if measure(first.original, second.original) returns before {
    if measure(first.rested, second.rested) returns after { are_alike(before, after) }
  }

  if measure(first.original, second.original) succeeds
      and measure(first.rested, second.rested) succeeds {
    resting_keeps_what_counts(first.original, first.rested)
    resting_keeps_what_counts(second.original, second.rested)  // Likewise.
    what_counts_settles_the_measurement(
      first.original, second.original, first.rested, second.rested,
    )
  }
}
