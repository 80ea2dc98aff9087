// What's known about a distance, and what that settles.

pub data Bounds { lower: F64, upper: F64 } where 0.0 <= lower <= upper

pub type Verdict = passed | failed | undecided

// Distances that differ in their last bits can round to the same upper bound, so both are compared.
pub fn is_above(a: Bounds, b: Bounds) -> Bool { (a.upper, a.lower) > (b.upper, b.lower) }

// Whether the distance is at most the tolerance.
pub fn Bounds.verdict(self, tolerance: F64) -> Verdict {
  claim (result is :passed) == (@upper <= tolerance)
  claim (result is :failed) == (@lower > tolerance)

  // Wherever between the bounds the distance really is, the verdict isn't wrong.
  claim every distance: F64 {
    if @lower <= distance <= @upper {
      if distance > tolerance { result is not :passed } else { result is not :failed }
    }
  }

  if @upper <= tolerance { :passed } else if @lower > tolerance { :failed } else { :undecided }
}

test "a verdict is undecided from the lower bound until the upper one" {
  bounds = Bounds { lower: 1.0, upper: 2.0 }
  expect bounds.verdict(1.0.nextafter(0.0)) == :failed
  expect bounds.verdict(each(1.0, 2.0.nextafter(0.0), F64.nan())) == :undecided
  expect bounds.verdict(each(2.0, F64.infinity())) == :passed
}
