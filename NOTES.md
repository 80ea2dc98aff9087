# Notes

## Open questions
None.

## Rules that must always hold
1. The true distance is never outside the bounds, even if the worst point is in the middle of an
   edge, and the bounds are only as far apart as the stated rounding makes them.
2. The witness points are on the segments that they name, and are as far apart as the bounds say.
3. A check never passes an outline that strays, and never fails one that doesn't. It says undecided
   only when the bounds don't settle it.
4. Reordering or reversing my segments never changes a verdict.
5. Every stretch is part of the segment that it names, and all of it is beyond the tolerance.
6. Nothing that strays by more than rounding is left out of the stretches.
7. Input that can't be measured is refused, and nothing else is.
8. Every stretch is in exactly one departure, and two stretches share a departure exactly when a
   chain of neighbors links them.
9. No departure is listed after one with a lower upper bound, so the first shows the worst place.
10. Reordering or reversing my segments changes neither the totals nor the departures' order,
    lengths, boxes, bounds or witness points, by a single bit.
11. A stroke's pauses, and the repeats of a lone point, change nothing in my answer but the segment
    numbers, not by a single bit.
12. Segment numbers are places in the list that I gave, with the pauses counted.
13. On curves, hatching and waveforms, finding the departures takes at most a few times what the
    check does, at any slant and any joining distance.

## Other rules
- An empty outline is refused even if both are empty, so a trace that came out blank never passes.
- A distance that equals the tolerance never fails, and may be undecided. So may the same shape, cut
  into different segments, at a tolerance of 0.
- A call's work isn't limited. A slow case runs for as long as it needs, and lists every stretch.
- Rounding follows the largest coordinate of either outline, even one that's far from the gap.
- If several points tie for the farthest, any one is the witness. It's the same point however the
  segments are listed. If the two directions have the same bounds, `worst` is `from_first`.
- Each copy of a repeated segment that has a length has its own stretches.
- A pause is a segment whose two ends are exactly the same point, where -0 is the same as 0. It's a
  stroke's pause if a segment of its outline that has a length ends there, wherever that's listed.
- Any other pause is a lone point, even if it lies partway along a segment. Its first copy counts,
  and has one stretch if it strays.
- A rest, or a lone point's repeats, cost little more than reading them, wherever they are.
- A pause that isn't finite is refused like any other segment.
- A stretch that's only just beyond the tolerance may have a lower bound just under it.
- An infinite tolerance is accepted, and always passes.
- An upper bound that's too large for a float is infinity, and such a lower bound is the largest
  float. Those bounds are true, but not tight.
- If every coordinate is under about 2e-308, `rounding` stays at about 2.5e-321.
- Of several faults in the input, the tolerance's is reported first, then the joining distance's,
  and then the first outline's.
- A joining distance that's negative or a NaN is refused. An infinite one is accepted.
- Two stretches of one outline are neighbors if they come within the joining distance. Rounding may
  also join two that are up to `rounding` farther apart, but never parts two that are within it.
- A departure's gap is that of one of its stretches with the highest upper bound. Of departures with
  the same upper bound, the first outline's come first, and then the longer.
- A repeated segment counts once in every length. If rounding gives its copies different stretches,
  every part that's in any of them counts once. Different segments that overlap each count.
- A length may be off by `rounding` for each piece summed, plus one part in a billion. It's infinity
  only if it's too large for a float. A stray length is never more than the whole length.
- A waveform against a clipped or quieter copy takes time roughly in step with its length, whatever
  units its axes are in.
