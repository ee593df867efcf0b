# Notes

## Open questions about the spec
None.

## Rules that must always hold
1. A hit falls at exactly the fraction of the bar where I typed it. Nothing is rounded.
2. A fill replaces its part of the bar. It changes no hit outside its span, and no hit of an
   instrument that it keeps.
3. No limb is given two instruments at once, in any playing of a fill, or one that my kit says it
   can't reach.
4. A moment is flagged just when it's played and there's no way at all to play it. So a named
   chart's exit code is always the plain chart's, and it flags every pattern and fill whose own hits
   are played and impossible, however many there are at that time.
5. Every chart is accepted as a song, and expanding it gives back precisely the hits that I typed.
6. A mistake in my song or kit is refused with its line number. No hit is dropped silently.
7. A `#` that touches the text before it never starts a comment, so it can't drop a hit or a repeat.
8. `chart` never plays the name of one of my kit's instruments, between two bars, as hits.
9. Charting a named chart again, with `--named` and the same kit, gives the same text. This isn't
   about the plain chart that a song with no play line gets.
10. Every bar number in a named chart is the one that `hits` gives that bar.
11. A label changes no hit.

## Other rules that a user would notice

### Text
- Text is UTF-8, and lines end with LF or CR LF. The other line breaks that an editor may show are
  refused: a bare CR, a form feed, U+000B, U+0085, U+2028 and U+2029. But a blank line may have a CR
  or a form feed if its spaces are all plain ones or tabs, and the text may end with a CR.
- A space such as U+00A0 is ignored between steps and around a name between two bars. It's refused
  before a line's first word, or between two of its words.
- A zero-width character isn't a space, but a `#` with only spaces and zero-width characters before
  it counts as being at the start of its line.
- A line that has only a comment doesn't end a pattern or a block.

### Songs
- Names are single words, and case matters. Patterns and fills can't share a name, or have one such
  as `x2`. A label can be any name, even `x2`, and needs no space after its colon.
- `then` and `keep` aren't reserved names: an instrument, a pattern, a fill or a label may have one.
  Every word after `keep` is an instrument, even `to` or `keep`.
- Rows with no heading are refused in a song that has a play line, and headings in one that has
  none.
- A fill with no rows is a break. A fill's timed hits are times in the bar, and not shares of the
  fill.
- A group may go on over several play lines, but `groove+roll` has to be on one.
- A time whose arithmetic needs more than 64 bits is refused.

### Mistakes
- Only one mistake in a song is reported. Bad UTF-8, a wrong line break or a touching `#` comes
  first, wherever it is, then two rows on one line, and then the rest. Last comes the first
  instrument that isn't in the kit.
- `chart` refuses such an instrument even in a pattern or a fill that isn't played.
- `keep` needs an instrument, and a row of rests counts as a row that rules out keeping one. A wrong
  `keep` is a mistake on its heading's line.
- Being kept doesn't make an instrument known to the check for two rows on one line.

### Limbs
- Each moment is judged alone, with no regard to speed. A jump between two drums is never too fast.
- A limb that struck less than an eighth of a bar ago is tried last, so fast notes alternate. This
  starts afresh in each bar, and in a named chart's fill it goes by times in the bar. To keep an
  instrument on one limb, list only that limb in the kit.
- A kept hit only counts as a stroke for a fill if it's inside the fill's span, and is played with
  that fill somewhere in the song. A hit that a later fill replaces or adds isn't one that it keeps.
- When instruments at one moment want the same limb, the first by name gets it, if the rest can
  still be played.
- No hit in the rows above a `!` is given a limb at that moment.
- In a named chart, a limb in a row is right every time that its hit is played. Patterns choose
  first and then fills, in the chart's order, and each leaves limbs for the rest. So a fill that
  keeps an instrument can change the sticking of a pattern that it's put on. A block's hits at one
  moment get limbs in their rows all together, or not at all.

### Charts
- The plain chart names its bars A, B, C in order of first playing. Folding needn't find the
  shortest form.
- Each row is charted in the fewest steps that fit it. If that's more than 96, it's charted as timed
  hits, and so is a fill's row whose steps would be refused for needing more than 64 bits. If a
  bar's or a fill's rows have no such grid in common, its columns are in order but not exactly to
  scale.
- A pattern or a fill that isn't played is left out, with no warning. But a named chart still lists
  and counts a fill that later fills wholly replace, and a moment that's always replaced still gets
  limbs, if it could be played.
- A named chart keeps counts as they were typed, even `x1` or `x02`, and kept instruments in my
  order. It never wraps a play line.
- In a named chart, a written moment that's impossible is flagged in its own block if what fills
  leave of it is ever still impossible. If it's never played whole, its comment lists all that's
  played with it. Where a fill is flagged for a clash with a kept hit, that hit still has a limb in
  its own pattern.
