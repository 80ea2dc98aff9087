# Notes

## Open questions
- Are outlines always flat? SPEC.md doesn't say. The package takes points in a plane.
- What should an empty set of segments give? Nothing has a distance to it, so it's refused, even if
  both sets are empty. A trace that came out blank can then never pass.
- Is a distance that equals the tolerance within it? It's taken to be, so it never fails. Rounding
  can't tell it from one that's just beyond, so the check says undecided.

## Rules that must always hold
1. The true distance is never outside the bounds, even if the worst point is in the middle of an
   edge, and the bounds are only as far apart as the stated rounding makes them.
2. The witness points are on the segments that they name, and are as far apart as the bounds say.
3. A check never passes an outline that strays, and never fails one that doesn't. It says undecided
   only when the bounds don't settle it.
4. Reordering or reversing my segments never changes a verdict.
5. Every stretch is part of the segment that it names, and all of it is beyond the tolerance.
6. Nothing that strays by more than rounding is left out of the stretches.
7. Input that can't be measured is refused, and nothing else is.
