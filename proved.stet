// Laws about more than one call. This file is only here for its proofs.

import ./hausdorff { Gap, Measurement, Segment, check, measure }
import ./src/outline { differ_in_direction, form_is_standard }

// An outline as it was given, then with any of its segments reversed, and then in any order.
pub data Rearrangement { original: List<Segment>, turned: List<Segment>, shuffled: List<Segment> }

pub spec fn Rearrangement.is_valid(self) -> Bool {
  differ_in_direction(@original, @turned) and is_permutation(@turned, @shuffled)
}

// Reordering or reversing segments never changes a verdict, or the bounds behind it.
pub proof fn check_ignores_order_and_direction(
  first: Rearrangement,
  second: Rearrangement,
  tolerance: F64,
) {
  require first.is_valid(), second.is_valid()

  claim if check(first.original, second.original, tolerance) returns before {
    if check(first.shuffled, second.shuffled, tolerance) returns after {
      before.verdict == after.verdict and are_alike(before.measurement, after.measurement)
    }
  }

  form_is_standard(first.original, first.turned, first.shuffled)
  form_is_standard(second.original, second.turned, second.shuffled)
}

// Nor does it change what's measured.
pub proof fn measure_ignores_order_and_direction(first: Rearrangement, second: Rearrangement) {
  require first.is_valid(), second.is_valid()

  claim if measure(first.original, second.original) returns before {
    if measure(first.shuffled, second.shuffled) returns after { are_alike(before, after) }
  }

  form_is_standard(first.original, first.turned, first.shuffled)
  form_is_standard(second.original, second.turned, second.shuffled)
}

// They differ at most in the indexes and fractions that name the witnesses.
spec fn are_alike(a: Measurement, b: Measurement) -> Bool {
  is_same_gap(a.worst, b.worst)
    and is_same_gap(a.from_first, b.from_first)
    and is_same_gap(a.from_second, b.from_second)
    and identical(a.rounding, b.rounding)
}

spec fn is_same_gap(a: Gap, b: Gap) -> Bool {
  identical(a.bounds, b.bounds)
    and identical(a.farthest.point, b.farthest.point)
    and identical(a.nearest.point, b.nearest.point)
}
