# drumgrid

Reads drum patterns typed as rows, checks that four limbs can play them, and prints a short chart
with repeats folded and impossible moments marked.

    stet build                                                 # writes tmp/main
    tmp/main chart examples/song.drums --kit examples/rock.kit
    tmp/main chart examples/song.drums --kit examples/rock.kit --named
    tmp/main hits examples/song.drums                          # bar, time, instrument, mark
    printf 'ride |xxx|\nkick |xxxx|\n' | tmp/main chart - --kit examples/rock.kit

The exit code is 0 if all is well, 1 if the chart has an impossible moment, 2 for a mistake in the
input or the command line, and 3 if output was lost, even if that's just the help.

The whole song is held in memory. A repeated bar takes about 50 bytes, but each different one takes
far more: charting 100,000 different bars took 760 MB. If the song doesn't fit, the code is 102.

## Songs

```
pattern groove
hihat |xxxxxxxx|
snare |.x.x|
kick  |x...xx..|

pattern cross      # three against four
ride  |xxx|
snare |.x.x|
kick  |xxxx|

fill roll from 3/4
tom   |xxx|

fill ending from 1/2
crash |x|
tom   |x|
snare |X|

play groove x3 groove+roll groove x3 groove+roll
play cross x3 cross+ending
```

- **A row** is an instrument and its steps. Any letter is a hit, and is kept as typed, so `X` or `o`
  can mean what you like. `.` and `-` are rests, and spaces don't count. The steps between two `|`
  divide that bar equally, and a row may have several bars, as in `snare |.x.x|xxx|`. A bar may give
  its times instead, as in `snare |x@0 x@5/11|`.
- **Each row needs its own line.** A bar between two others is refused if it's just the name of a
  known instrument, as in `kick |x.x.| snare |.x.x|`. An instrument is known if it has a row
  anywhere in the song or, for `chart`, if it's in the kit. `hits` has no kit, so it can't notice
  an instrument that has no row of its own. Write marks that spell a name with a space, as in
  `|h h|`, or if the name is one letter, with its time, as in `|x@0|`.
- **Any other word between two bar lines is read as hits,** with no warning, if it isn't exactly a
  known instrument's name. So `kick |xx| Snare |xx|` and `kick |xx| then |xx|` are each three bars
  of kick.
- **A pattern** is a heading and the rows below it, up to a blank line. Inside it, a line with just
  `then` ends one block of rows and starts the bars that follow. Each block has its own instruments
  and number of bars, and one with no rows is a silent bar. `then` is refused anywhere else.
- **A fill** replaces every instrument `from` one fraction of the bar `to` another, or to the end.
  Its steps divide just that part. `groove+roll` is `groove` with `roll` in its last bar.
- **`keep`** ends a fill's heading with instruments that go on as they were, as in
  `fill roll from 1/2 keep kick pedal`. Each is listed once, has no row in that fill and, for
  `chart`, is in the kit. Several fills go on from left to right, and each keeps what the bar has
  by then.
- **`play`** gives the order. `x3` plays the name or the group before it three times in all, as in
  `play intro (groove x3 groove+roll) x4`. Several play lines are read as one.
- **A label** starts a section, which runs to the next label. It's a name and a colon at the start
  of a play line, as in `play Verse-1: groove x3`. It may be used again, or match a pattern's name,
  and it changes no hit. It's refused inside a group, or with a count or nothing after it.
- A song with no headings and no play line is just blocks of rows, played from top to bottom.
- **A comment** starts at a line's first `#`, in a song or a kit, and may hold anything. That `#`
  has to be at the start of the line or after white space, so `crash |x...|#...|` and `verse#1` are
  refused. But a `#` after a space is always a comment: `crash |x...| #...|` is one bar, with no
  warning.
- **Any Unicode space** before a comment or at the end of a line is ignored, in a song or a kit, so
  a line with nothing else on it is blank.

## Kits

A kit says which limbs reach each instrument, favorite first: `RH` and `LH` for the hands, and `RF`
and `LF` for the feet. See examples/rock.kit.

```
hihat: RH LH
snare: LH RH
kick:  RF
```

## Charts

This is the chart of the song above. A chart is itself a song, so `hits` expands it.

```
# 12 bars, 4 different
# ! marks impossible moments in D
play (A x3 B) x2 C x3 D

pattern A  # 6 times, first at bar 1
  hihat |x     x     x     x     x     x     x     x     |  # right hand
  snare |.           x           .           x           |  # left hand
  kick  |x     .     .     .     x     x     .     .     |  # right foot

pattern B  # 2 times, first at bar 4
  hihat |x     x     x     x     x     x     .     .     |  # right hand
  tom   |.   .   .   .   .   .   .   .   .   x   x   x   |  # R right hand, L left hand
  #                                          R   L   R
  snare |.           x           .           .           |  # left hand
  kick  |x     .     .     .     x     x     .     .     |  # right foot

pattern C  # 3 times, first at bar 9
  ride  |x               x               x               |  # right hand
  snare |.           x           .           x           |  # left hand
  kick  |x           x           x           x           |  # right foot

pattern D  # bar 12
  crash |.                       x                       |
  ride  |x               x               .               |  # right hand
  tom   |.                       x                       |
  snare |.           x           X           .           |  # left hand
  kick  |x           x           .           .           |  # right foot
  #                              !
  # impossible at 1/2: crash (RH LH), snare (LH RH), tom (RH LH)
```

## Named charts

`--named` charts a song in your own names. This too is a song, and charting it again with `--named`
and the same kit gives the same text. A song with no play line has no names, and gets its plain
chart.

```
# 10 bars
play Verse: verse x3  # bars 1-8
play verse+roll
play End: verse  # bars 9-10

pattern verse  # 5 times, first at bar 1
  hihat |x     x     x     x     x     x     x     x     |  # right hand
  snare |.           x           .           x           |  # left hand
then
  hihat |x     x     x     x     x     x     x     o     |  # right hand
  snare |.           x           .           x           |  # left hand

fill roll from 1/2  # bar 8
  tom   |x       x       x       x       x       x       |  # R right hand, L left hand
  #      R       L       R       L       R       L
```

- Your play lines come first, one for one and without your comments. Each section's first line
  gives its bars, and what comes before the first label is a section too.
- Then come the patterns that are played, in order of first playing, and then the fills. A pattern
  is drawn without its fills, and counts each time that it's started. A fill counts each bar that
  it's put on, once.
- A fill is stretched to the width of a bar. Its timed hits and its `impossible at` lines give times
  in the bar. Its sticking starts afresh, but its fast notes alternate with the hits that it keeps,
  where those have limbs higher up the chart.
- An impossible moment is marked in the pattern or the fill where it's written, and in each of them
  if several are impossible at once. If a fill replaces it every time, it isn't flagged, and its
  hits just get no limbs. So the exit code is the plain chart's.
- A fill's heading lists what it keeps, and those rows stay in their pattern. Kept hits are judged
  with all that they're played with, so the fill doesn't get a limb that they have.
- A moment that's only impossible with kept hits is marked in the last fill that has a hit in it.
  If no one limb is left that suits every playing of a hit, its row gives none, and a `limbs at`
  line does. Both name the words of the play lines that they're about:

```
fill roll from 1/2 keep hihat snare  # 2 times, first at bar 1
  tom   |x                       x                       |  # R right hand
  #                              R
  #      !
  # impossible at 1/2: hihat (RH LH), snare (LH RH), tom (RH LH) in beat+roll
  # limbs at 1/2: hihat (right hand), tom (left hand) in hats+roll
```

## What's proved, and what isn't

Each stage below is proved by itself, for every input on which it returns. The code that reads your
text and passes it from one stage to the next is only tested. That includes finding the rows, bars
and steps, reading a timed hit or a fill's `from`, `to` and `keep`, and working out the order of the
bars from play lines or plain blocks. So it's tested, and not proved, that a whole song has just the
hits that you typed. Labels and `then` are part of that reading.
- **Times.** A step's time is its exact share of the bar or the fill. Times are in lowest terms, so
  two that are the same moment are always equal.
- **Rows.** Each step that isn't a rest becomes one hit, with its mark, at that step's time. In a
  row that's accepted, timed hits are in order and inside their bar or fill, and none is dropped.
- **Two rows on one line.** This check refuses a song just when one of the bars that were found
  between two others is a known instrument's name. Finding those bars and the rows' names,
  trimming their spaces and telling what's a valid name are only tested. A song that's accepted with
  a kit isn't refused without one, and has the same hits.
- **Lining up.** The rows of a block that's accepted have the same number of bars. Each bar has just
  the hits that its rows gave it: none is lost, moved, doubled or invented. No instrument is struck
  twice at one moment, and no two moments of a bar have the same time.
- **Fills.** A fill replaces what's in its span, but for the instruments that it keeps. It changes
  no hit of those, and none outside its span. Fills go on a pattern's last bar and change no other,
  and a later one wins but for what it keeps. Reading their names from a play line is only tested.
- **Limbs.** A hit only gets a limb that reaches it, and no limb gets two hits at one moment of a
  bar. In a plain chart, every hit gets a limb unless there's no way to play its moment, and a song
  is judged playable just when it has no such moment. In a named chart with `keep`, a hit that can
  be played may have no limb in its row, and it's only tested that kept hits and a fill's hits get
  different limbs.
- **Impossible moments in a named chart.** A pattern or a fill is judged unplayable if it has an
  impossible moment that's ever played with none of its hits replaced. The only other cause is a
  clash where a fill keeps instruments. Hits that were found to sound together count as a clash just
  when there's no way to play them, and every block whose own share of them can't be played is
  blamed for it. Finding those hits, that no block is blamed wrongly, marking those that are blamed,
  and listing each pattern and fill that's played, are only tested.
- **Folding.** Two bars count as the same just when they have the same hits and marks, however they
  were typed. The folded order expands to exactly the order that was played.

In both kinds of chart, printing the limbs and `!` marks, and the exit code, are only tested.

These are checked each time that a chart is made, and the program stops if one fails:
- The chart's text is read back, and has precisely the song's hits. That uses the reader that read
  the song, so it can't show a slip in that reader.
- A named chart is judged playable just when the plain chart would be.
- Where kept hits were found to sound with others, and they can all be played, the limbs that were
  chosen for a named chart's rows leave a way to play them.

Also only tested: that a valid song is accepted, that a `#` which touches the text before it is
refused, the line and message for a mistake, reading kits, which of several possible limbs is
chosen, the layout, how short the chart is, and what `hits` prints. So are a named chart's play
lines, counts and bar numbers, and that it charts as itself.

Generated songs are compared with an independent model. They have rows of up to 97 steps, timed
hits, patterns of several bars and blocks, fills that may keep instruments, nested groups, labels
and plain blocks. Their plain and named charts are read by a second reader, which shares no code
with the program. The hits and bar numbers that it finds are compared with the model's, and the
limbs and `!` marks with a brute-force search. That includes which limb is preferred, with kept hits
counted as strokes.
