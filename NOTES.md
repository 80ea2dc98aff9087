# Notes

## Open questions
- Are outlines always flat? SPEC.md doesn't say. The package takes points in a plane.
- What should an empty set of segments give? Nothing has a distance to it, so it's refused, even if
  both sets are empty. A trace that came out blank can then never pass.
- Is a distance that equals the tolerance within it? It's taken to be, so it never fails. Rounding
  can't tell it from one that's just beyond, so the check says undecided. That's common with whole
  numbers, as when a trace is 1 pixel off and the tolerance is 1.
- Should outlines that cover the same points with different segments pass a tolerance of 0? That
  would take exact arithmetic. They're within rounding of 0, so the check says undecided, as when
  one has an edge cut in two, or a polygon repeats its first point at the end.
- Should a call's work be limited? It isn't, so the slow cases in README.md run for as long as they
  need, and list every stretch. A limit would mean wider bounds, and more undecided checks.

## Rules that must always hold
1. The true distance is never outside the bounds, even if the worst point is in the middle of an
   edge, and the bounds are only as far apart as the stated rounding makes them.
2. The witness points are on the segments that they name, and are as far apart as the bounds say.
3. A check never passes an outline that strays, and never fails one that doesn't. It says undecided
   only when the bounds don't settle it.
4. Reordering or reversing my segments never changes a verdict.
5. Every stretch is part of the segment that it names, and all of it is beyond the tolerance.
6. Nothing that strays by more than rounding is left out of the stretches.
7. Input that can't be measured is refused, and nothing else is.

## Other rules
- If several points tie for the farthest, any one is the witness. It's the same point however the
  segments are listed. If the two directions have the same bounds, `worst` is `from_first`.
- Each copy of a repeated segment has its own stretches.
- A stretch that's only just beyond the tolerance may have a lower bound just under it.
- An infinite tolerance is accepted, and always passes.
- An upper bound that's too large for a float is infinity, and such a lower bound is the largest
  float. Those bounds are true, but not tight.
- If every coordinate is under about 2e-308, `rounding` stays at about 2.5e-321.
- Of several faults in the input, the tolerance's is reported first, and then the first outline's.
