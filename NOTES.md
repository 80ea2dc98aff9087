# Notes

## Open questions
- Should lookups be made faster for a gentle wave that's far from the other outline? A wave whose
  edges add up to at most twice its width is indexed as a curve. From 1,000 times its height away,
  a lookup can then open over ten times the usual number of nodes, as src/tree.tests allows. The
  answers are right. Lowering the 2.0 in `lie_side_by_side` helps, but changes some answers' bits,
  so it's left for a ticket that allows that.

## Rules that must always hold
1. The true distance is never outside the bounds, even if the worst point is in the middle of an
   edge, and the bounds are only as far apart as the stated rounding makes them.
2. The witness points are on the segments that they name, and are as far apart as the bounds say.
3. A check never passes an outline that strays, and never fails one that doesn't. It says undecided
   only when the bounds don't settle it.
4. Reordering or reversing my segments never changes a verdict. Nor does it change the totals, or
   the departures' order, lengths, boxes, bounds or witness points, by a single bit.
5. Every stretch is part of the segment that it names, and all of it is beyond the tolerance.
6. Nothing that strays by more than rounding is left out of the stretches.
7. Input that can't be measured is refused, and nothing else is.
8. Every stretch is in exactly one departure, and two stretches share a departure exactly when a
   chain of neighbors links them.
9. No departure is listed after one with a lower upper bound, so the first shows the worst place.
10. A stroke's pauses, and the repeats of a lone point, change no bit of my answer but the segment
    numbers, which are indexes in the list that I gave, pauses and all.
11. On curves, hatching and waveforms, finding the departures takes at most a few times what the
    check does, at any slant and any joining distance.

## Other rules
- An infinite tolerance is accepted, and always passes.
- At a tolerance of 0, the same shape cut into different segments may be undecided.
- If several points tie for the farthest, any one is the witness.
- In telling whether two points are the same, as for a pause, -0 is the same as 0.
- Rounding follows the largest coordinate of either outline, even one that's far from the gap. So a
  "no data" point such as (3.4e38, 3.4e38) hides every gap of an ordinary size.
- If every coordinate is under about 2e-308, `rounding` stays at about 2.5e-321.
- A stretch that's only just beyond the tolerance may have a lower bound just under it.
- An upper bound that's too large for a float is infinity, and such a lower bound is the largest
  float. Those bounds are true, but not tight.
- A length is infinity only if it's too large for a float.
- If rounding gives the copies of a repeated segment different stretches, every part that's in any
  of them counts once in a length.
- A call's work isn't limited. A slow case runs for as long as it needs, and lists every stretch.
- A waveform against a clipped or quieter copy takes time roughly in step with its length, whatever
  units its axes are in.
