# Notes

## Open questions about the spec
- Does "can play" cover speed? SPEC.md gives no tempo and flags a moment "only when no assignment
  exists", so each moment is judged alone. A jump between two drums is never too fast.
- Does a fill replace every instrument, or only those that it names? It replaces every one. To keep
  the kick going through a fill, give the fill a kick row.
- How short is "a short chart"? Repeats are folded greedily, so it isn't always the shortest.

## Rules that must always hold
1. A hit falls at exactly the fraction of the bar where I typed it. Nothing is rounded.
2. A fill replaces its part of the bar, and leaves the rest alone.
3. No limb is given two instruments at once, or one that my kit says it can't reach.
4. A moment is flagged only when there's no way at all to play it, and then it always is.
5. Expanding the chart gives back precisely the hits that I typed.
6. A mistake in my song or kit is refused with its line number. No hit is dropped silently.
