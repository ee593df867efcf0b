# drumgrid

Reads drum patterns typed as rows, checks that four limbs can play them, and prints a short chart
with repeats folded and impossible moments marked.

    stet build                                                 # writes tmp/main
    tmp/main chart examples/song.drums --kit examples/rock.kit
    tmp/main hits examples/song.drums                          # bar, time, instrument, mark
    printf 'ride |xxx|\nkick |xxxx|\n' | tmp/main chart - --kit examples/rock.kit

The exit code is 0 if all is well, 1 if the chart has an impossible moment, 2 for a mistake in the
input or the command line, and 3 if output was lost. The whole song is held in memory, at about 50
bytes for each bar played. If it doesn't fit, the code is 102.

## Songs

```
pattern groove
hihat |xxxxxxxx|
snare |.x.x|
kick  |x...xx..|

pattern cross      # three against four
ride  |xxx|
snare |.x.x|
kick  |xxxx|

fill roll from 3/4
tom   |xxx|

fill ending from 1/2
crash |x|
tom   |x|
snare |X|

play groove x3 groove+roll groove x3 groove+roll
play cross x3 cross+ending
```

- **A row** is an instrument and its steps. Any letter is a hit, and is kept as typed, so `X` or `o`
  can mean what you like. `.` and `-` are rests, and spaces don't count. The steps between two `|`
  divide that bar equally, and a row may have several bars, as in `snare |.x.x|xxx|`. A bar may give
  its times instead, as in `snare |x@0 x@5/11|`.
- **A pattern** is a heading and the rows below it, up to a blank line.
- **A fill** replaces every instrument `from` one fraction of the bar `to` another, or to the end.
  Its steps divide just that part. `groove+roll` is `groove` with `roll` in its last bar.
- **`play`** gives the order. `x3` plays the name or the group before it three times in all, as in
  `play intro (groove x3 groove+roll) x4`. Several play lines are read as one.
- A song with no headings and no play line is just blocks of rows, played from top to bottom.
- `#` starts a comment.

## Kits

A kit says which limbs reach each instrument, favorite first: `RH` and `LH` for the hands, and `RF`
and `LF` for the feet. See examples/rock.kit.

```
hihat: RH LH
snare: LH RH
kick:  RF
```

## Charts

This is the chart of the song above. A chart is itself a song, so `hits` expands it.

```
# 12 bars, 4 different
# ! marks impossible moments in D
play (A x3 B) x2 C x3 D

pattern A  # 6 times, first at bar 1
  hihat |x     x     x     x     x     x     x     x     |  # right hand
  snare |.           x           .           x           |  # left hand
  kick  |x     .     .     .     x     x     .     .     |  # right foot

pattern B  # 2 times, first at bar 4
  hihat |x     x     x     x     x     x     .     .     |  # right hand
  tom   |.   .   .   .   .   .   .   .   .   x   x   x   |  # R right hand, L left hand
  #                                          R   L   R
  snare |.           x           .           .           |  # left hand
  kick  |x     .     .     .     x     x     .     .     |  # right foot

pattern C  # 3 times, first at bar 9
  ride  |x               x               x               |  # right hand
  snare |.           x           .           x           |  # left hand
  kick  |x           x           x           x           |  # right foot

pattern D  # bar 12
  crash |.                       x                       |
  ride  |x               x               .               |  # right hand
  tom   |.                       x                       |
  snare |.           x           X           .           |  # left hand
  kick  |x           x           .           .           |  # right foot
  #                              !
  # impossible at 1/2: crash (RH LH), snare (LH RH), tom (RH LH)
```

## What's proved, and what isn't

Proved, for every input on which the code returns:
- A step's time is its exact share of the bar or the fill. Lining hits up loses, moves and invents
  none.
- A fill replaces what's in its span, and leaves the rest of the bar alone.
- At each moment, every hit gets a limb that reaches it, and no limb gets two. A moment is left
  without limbs only if no assignment exists.
- The folded order of bars expands to exactly the order that was played.

Checked on every run: the chart's text is read back before it's printed, and the program stops
unless it has precisely the song's hits. No two moments of a bar have the same time.

Only tested: reading songs and kits, printing the limbs and `!` marks in the right places, which of
several possible limbs is chosen, how short the chart is, and the exit codes. Generated songs are
compared with an independent model, and their printed limbs and marks with a brute-force search.
