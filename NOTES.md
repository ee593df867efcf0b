# Notes

## Open questions about the spec
None.

## Rules that must always hold
1. A hit falls at exactly the fraction of the bar where I typed it. Nothing is rounded.
2. A fill replaces its part of the bar, and leaves the rest alone.
3. No limb is given two instruments at once, or one that my kit says it can't reach.
4. A moment is flagged only when there's no way at all to play it, and then it always is.
5. Every chart is accepted as a song, and expanding it gives back precisely the hits that I typed.
6. A mistake in my song or kit is refused with its line number. No hit is dropped silently.
7. A `#` that touches the text before it never starts a comment, so it can't drop a hit or a repeat.
8. `chart` never plays the name of one of my kit's instruments, between two bars, as hits.

## Other rules that a user would notice
- Each moment is judged alone, with no regard to speed. A jump between two drums is never too fast.
- A fill replaces every instrument in its span. To keep the kick going, give the fill a kick row.
- Folding needn't find the shortest form.
- Bars are folded when their hits and marks are the same, however they were typed. The chart names
  them A, B, C in order of first playing, and writes each row in the fewest steps that fit it.
- A row that would need more than 96 steps is charted as timed hits. If a bar's rows have no common
  grid of 96 steps or fewer, its columns are in order but not exactly to scale.
- A limb that struck less than an eighth of a bar ago is tried last, so fast notes alternate. This
  starts afresh in each bar. To keep an instrument on one limb, list only that limb in the kit.
- When instruments at one moment want the same limb, the first by name gets it, if the rest can
  still be played.
- No hit at an impossible moment is given a limb.
- `chart` refuses an instrument that isn't in the kit, even in a pattern that isn't played.
- Names are single words, and case matters. Patterns and fills can't share a name, or have one such
  as `x2`.
- Any Unicode space around a name between two bars is ignored, as it is between steps.
- Only one mistake in a song is reported. Bad UTF-8, a wrong line break or a touching `#` comes
  first, wherever it is, then two rows on one line, and then the rest.
- With several fills on one bar, a later one wins where they overlap.
- A fill's timed hits are times in the bar, and not shares of the fill.
- A line that has only a comment doesn't end a pattern or a block.
- Any Unicode space will do before a `#`. A zero-width character isn't a space, but a `#` with only
  spaces and zero-width characters before it counts as being at the start of its line.
- A pattern or a fill that isn't played is left out of the chart, with no warning.
- A group may go on over several play lines, but `groove+roll` has to be on one.
- A pattern with no rows is a silent bar, and a fill with no rows is a break.
- Rows with no heading are refused in a song that has a play line, and headings in one that has none.
- A time whose arithmetic needs more than 64 bits is refused, and never rounded.
- Text is UTF-8, and lines end with LF or CR LF. The other line breaks that an editor may show are
  refused: a bare CR, a form feed, U+000B, U+0085, U+2028 and U+2029. But a blank line may have a CR
  or a form feed, and the text may end with a CR.
