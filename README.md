# drumgrid

drumgrid is for drummers who jot down parts as text, with a row for each instrument. It lines up
rows that divide the bar differently, gives each hit a hand or a foot, and prints a short chart with
repeats folded. It marks any moment that four limbs can't play.

## Making a chart

examples/beat.drums has four bars, and the last has three hihat hits against four steps of snare:

```
hihat |xxxx|xxxx|xxxx|xxx|
snare |.x.x|.x.x|.x.x|.x.x|
```

These commands build the program as tmp/main, and chart that song for a rock kit:

    stet build
    tmp/main chart examples/beat.drums --kit examples/rock.kit

```
# 4 bars, 2 different
play A x3 B

pattern A  # 3 times, first at bar 1
  hihat |x           x           x           x           |  # right hand
  snare |.           x           .           x           |  # left hand

pattern B  # bar 4
  hihat |x               x               x               |  # right hand
  snare |.           x           .           x           |  # left hand
```

The `hits` command lists each hit's bar, time, instrument and mark, and needs no kit. Either command
reads standard input if it's given `-` for a file.

    tmp/main hits examples/beat.drums
    printf 'ride |xxx|\nkick |xxxx|\n' | tmp/main chart - --kit examples/rock.kit

The exit code is 0 if all is well, 1 if the chart has an impossible moment, 2 for a mistake in the
input or the command line, and 3 if output was lost, even if that's just the help.

The whole song is held in memory. A repeated bar takes about 50 bytes, but each different one takes
far more: charting 100,000 different bars took 780 MB. If the song doesn't fit, the code is 102.

## Songs

A longer song names its patterns and fills, and says when to play them. This is examples/song.drums.

```
pattern groove
hihat |xxxxxxxx|
snare |.x.x|
kick  |x...xx..|

pattern cross      # three against four
ride  |xxx|
snare |.x.x|
kick  |xxxx|

fill roll from 3/4
tom   |xxx|

fill ending from 1/2
crash |x|
tom   |x|
snare |X|

play groove x3 groove+roll groove x3 groove+roll
play cross x3 cross+ending
```

- **A row** is an instrument and its steps. Any letter is a hit, and is kept as typed, so `X` or `o`
  can mean what you like. `.` and `-` are rests, and spaces don't count. The steps between two `|`
  divide that bar equally, and a row may have several bars, as in `snare |.x.x|xxx|`. A bar may give
  its times instead, as in `snare |x@0 x@5/11|`.
- **Each row needs its own line.** A bar between two others is refused if it's just the name of a
  known instrument, as in `kick |x.x.| snare |.x.x|`. An instrument is known if it has a row
  anywhere in the song or, for `chart`, if it's in the kit. `hits` has no kit, so it can't notice
  an instrument that has no row of its own. Write marks that spell a name with a space, as in
  `|h h|`, or if the name is one letter, with its time, as in `|x@0|`.
- **Any other word between two bar lines is read as hits,** with no warning, if it isn't exactly a
  known instrument's name. So `kick |xx| Snare |xx|` and `kick |xx| then |xx|` are each three bars
  of kick.
- **A pattern** is a heading and the rows below it, up to a blank line. Inside it, a line with just
  `then` ends one block of rows and starts the bars that follow. Each block has its own instruments
  and number of bars, and one with no rows is a silent bar. `then` is refused anywhere else.
- **A fill** replaces every instrument `from` one fraction of the bar `to` another, or to the end.
  Its steps divide just that part. `groove+roll` is `groove` with `roll` in its last bar.
- **`keep`** ends a fill's heading with instruments that go on as they were, as in
  `fill roll from 1/2 keep kick pedal`. Each is listed once, has no row in that fill and, for
  `chart`, is in the kit.
- **Several fills** go on from left to right, so a later one wins where they overlap, but for what
  it keeps. It keeps what the bar has by then, so it can keep an earlier fill's hits, but can't
  bring back what that one removed.
- **`play`** gives the order. `x3` plays the name or the group before it three times in all, as in
  `play intro (groove x3 groove+roll) x4`. Several play lines are read as one.
- **A label** starts a section, which runs to the next label. It's a name and a colon at the start
  of a play line, as in `play Verse-1: groove x3`. It may be used again, or match a pattern's name,
  and it changes no hit. It's refused inside a group, or with a count or nothing after it.
- A song with no headings and no play line is just blocks of rows, played from top to bottom.
- **A comment** starts at a line's first `#`, in a song or a kit, and may hold anything. That `#`
  has to be at the start of the line or after white space, so `crash |x...|#...|` and `verse#1` are
  refused. But a `#` after a space is always a comment: `crash |x...| #...|` is one bar, with no
  warning.
- **Any Unicode space** before a comment or at the end of a line is ignored, in a song or a kit, so
  a line with nothing else on it is blank.

## Kits

A kit says which limbs reach each instrument, favorite first: `RH` and `LH` for the hands, and `RF`
and `LF` for the feet. examples/rock.kit is a whole kit, with lines like these:

```
hihat: RH LH
snare: LH RH
kick:  RF
```

## Charts

This charts the song under "Songs". It exits with 1, because the last bar needs three hands at once.
A chart is itself a song, so `hits` expands it.

    tmp/main chart examples/song.drums --kit examples/rock.kit

```
# 12 bars, 4 different
# ! marks impossible moments in D
play (A x3 B) x2 C x3 D

pattern A  # 6 times, first at bar 1
  hihat |x     x     x     x     x     x     x     x     |  # right hand
  snare |.           x           .           x           |  # left hand
  kick  |x     .     .     .     x     x     .     .     |  # right foot

pattern B  # 2 times, first at bar 4
  hihat |x     x     x     x     x     x     .     .     |  # right hand
  tom   |.   .   .   .   .   .   .   .   .   x   x   x   |  # R right hand, L left hand
  #                                          R   L   R
  snare |.           x           .           .           |  # left hand
  kick  |x     .     .     .     x     x     .     .     |  # right foot

pattern C  # 3 times, first at bar 9
  ride  |x               x               x               |  # right hand
  snare |.           x           .           x           |  # left hand
  kick  |x           x           x           x           |  # right foot

pattern D  # bar 12
  crash |.                       x                       |
  ride  |x               x               .               |  # right hand
  tom   |.                       x                       |
  snare |.           x           X           .           |  # left hand
  kick  |x           x           .           .           |  # right foot
  #                              !
  # impossible at 1/2: crash (RH LH), snare (LH RH), tom (RH LH)
```

## Named charts

`--named` charts a song in your own names. This too is a song, and charting it again with `--named`
and the same kit gives the same text. A song with no play line has no names, and gets its plain
chart. Here is examples/verse.drums, and then its named chart:

```
pattern verse
hihat |xxxxxxxx|xxxxxxxo|
snare |.x.x|.x.x|

fill roll from 1/2
tom   |xxxxxx|

play Verse: verse x3
play verse+roll
play End: verse
```

    tmp/main chart examples/verse.drums --kit examples/rock.kit --named

```
# 10 bars
play Verse: verse x3  # bars 1-8
play verse+roll
play End: verse  # bars 9-10

pattern verse  # 5 times, first at bar 1
  hihat |x     x     x     x     x     x     x     x     |  # right hand
  snare |.           x           .           x           |  # left hand
then
  hihat |x     x     x     x     x     x     x     o     |  # right hand
  snare |.           x           .           x           |  # left hand

fill roll from 1/2  # bar 8
  tom   |x       x       x       x       x       x       |  # R right hand, L left hand
  #      R       L       R       L       R       L
```

- Your play lines come first, one for one and without your comments. Each section's first line
  gives its bars, and what comes before the first label is a section too.
- Then come the patterns that are played, in order of first playing, and then the fills. A pattern
  is drawn without its fills, and counts each time that it's started. A fill counts each bar that
  it's put on, once.
- A fill is stretched to the width of a bar. Its timed hits and its `impossible at` lines give times
  in the bar. Its sticking starts afresh, but its fast notes alternate with the hits that it keeps,
  where those have limbs higher up the chart.
- An impossible moment is marked in the pattern or the fill where it's written, and in each of them
  if several are impossible at once. If a fill replaces it every time, it isn't flagged, and its
  hits just get no limbs. So the exit code is the plain chart's.
- A fill's heading lists what it keeps, and those rows stay in their pattern. Kept hits are judged
  with all that they're played with, so the fill doesn't get a limb that they have.
- A moment that's only impossible with kept hits is marked in the last fill that has a hit in it.
  If no one limb is left that suits every playing of a hit, its row gives none, and a `limbs at`
  line does. Both name the words of the play lines that they're about.

examples/keep.drums shows both kinds of line. Its chart exits with 1, because `roll` can be played
over `hats`, but needs a third hand over `beat`.

```
pattern hats
hihat |xx|

pattern beat
hihat |xx|
snare |.x|

fill roll from 1/2 keep hihat snare
tom   |xx|

play hats+roll beat+roll
```

    tmp/main chart examples/keep.drums --kit examples/rock.kit --named

```
# 2 bars
# ! marks impossible moments in roll
play hats+roll beat+roll  # bars 1-2

pattern hats  # bar 1
  hihat |x                       x                       |  # right hand

pattern beat  # bar 2
  hihat |x                       x                       |  # right hand
  snare |.                       x                       |  # left hand

fill roll from 1/2 keep hihat snare  # 2 times, first at bar 1
  tom   |x                       x                       |  # R right hand
  #                              R
  #      !
  # impossible at 1/2: hihat (RH LH), snare (LH RH), tom (RH LH) in beat+roll
  # limbs at 1/2: hihat (right hand), tom (left hand) in hats+roll
```

## What's proved, and what isn't

The rules in the first list are proved. Reading your text, passing it from one stage to the next and
printing the result are only tested. So it's tested, and not proved, that a whole song has just the
hits that you typed.

### Proved

Each stage is proved by itself, for every input on which it returns.

- **Times.** A step's time is its exact share of the bar or the fill. Times are in lowest terms, so
  two that are the same moment are always equal.
- **Rows.** Each step that isn't a rest becomes one hit, with its mark, at that step's time. In a
  row that's accepted, timed hits are in order and inside their bar or fill, and none is dropped.
- **Two rows on one line.** This check refuses a song just when one of the bars that were found
  between two others is a known instrument's name. A song that's accepted with a kit isn't refused
  without one, and has the same hits.
- **Lining up.** The rows of a block that's accepted have the same number of bars. Each bar has just
  the hits that its rows gave it: none is lost, moved, doubled or invented. No instrument is struck
  twice at one moment, and no two moments of a bar have the same time.
- **Fills.** A fill replaces what's in its span, but for the instruments that it keeps. It changes
  no hit of those, and none outside its span. Fills go on a pattern's last bar and change no other,
  and a later one wins but for what it keeps.
- **Limbs.** A hit only gets a limb that reaches it, and no limb gets two hits at one moment of a
  bar. In a plain chart, every hit gets a limb unless there's no way to play its moment, and a song
  is judged playable just when it has no such moment. In a named chart with `keep`, a hit that can
  be played may have no limb in its row.
- **Impossible moments in a named chart.** A pattern or a fill is judged unplayable if it has an
  impossible moment that's ever played with none of its hits replaced. The only other cause is a
  clash where a fill keeps instruments. Hits that were found to sound together count as a clash just
  when there's no way to play them, and every block whose own share of them can't be played is
  blamed for it.
- **Folding.** Two bars count as the same just when they have the same hits and marks, however they
  were typed. The folded order expands to exactly the order that was played.

### Checked each time that a chart is made

The program stops if one of these fails.

- The chart's text is read back, and has precisely the song's hits. That uses the reader that read
  the song, so it can't show a slip in that reader.
- A named chart is judged playable just when the plain chart would be.
- Where kept hits were found to sound with others, and they can all be played, the limbs that were
  chosen for a named chart's rows leave a way to play them.

### Only tested

Everything else is only tested, including the code that passes a song from one stage to the next.

- **Reading a song.** That covers finding the rows, bars and steps, and reading a timed hit, a
  fill's `from`, `to` and `keep`, the fills' names on a play line, labels and `then`. It also covers
  working out the order of the bars from play lines or plain blocks.
- **Mistakes and kits.** It's only tested that a valid song is accepted, that a `#` which touches
  the text before it is refused, and that a mistake gets the right line and message. So is reading
  kits.
- **Two rows on one line.** Finding the bars between two others and the rows' names, trimming their
  spaces and telling what's a valid name are only tested.
- **Limbs.** It's only tested which of several possible limbs is chosen, and that kept hits and a
  fill's hits get different limbs in a named chart.
- **Impossible moments in a named chart.** Finding the hits that sound together, that no block is
  blamed wrongly, and marking those that are blamed, are only tested.
- **The rest of a named chart.** That covers listing each pattern and fill that's played, its play
  lines, counts and bar numbers, and that it charts as itself.
- **Output.** That covers the limbs and `!` marks that are printed in both kinds of chart, the
  layout, how short the chart is, what `hits` prints, and the exit code.

Generated songs are compared with an independent model. They have rows of up to 97 steps, timed
hits, patterns of several bars and blocks, fills that may keep instruments, nested groups, labels
and plain blocks. Their plain and named charts are read by a second reader, which shares no code
with the program. The hits and bar numbers that it finds are compared with the model's, and the
limbs and `!` marks with a brute-force search. That includes which limb is preferred, with kept hits
counted as strokes.
