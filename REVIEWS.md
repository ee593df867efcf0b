# Reviews
The four bugs below have been fixed, and the owner has settled all of these questions as built.

## 2027-01-07, of 395dc1c
Two small bugs. Neither gives a wrong hit or a wrong exit code for a song that's accepted.

### What I tried
- 10,000 random songs and kits against a model of my own, with `then`, labels, groups, rows of up to
  97 steps, and up to three fills on a bar, most of them with `keep`. I compared `hits` and both
  charts: exit codes, limbs, `!` marks, `limbs at` lines, a named chart's counts and first bars,
  and each chart piped back in. They all agreed. Both bugs were found by hand.
- Odd text: Unicode spaces, joined rows, a misplaced `+`, `#` or count, times and counts at the edge
  of 64 bits, an empty song, a chart cut short, and files reached through links and pipes.
- Size: 300,000 random bars, a million bars from a long pattern, 200,000 nested brackets, 20,000
  fills on a bar, and 200,000 steps against 199,999. Each took under 2 s. The slowest was the plain
  chart of `a x1 b a x2 b … a x1000 b`, at 13 s for 501,500 bars, which is no real song.

### Bug 1: a named chart leaves an impossible moment in a fill unmarked
Run `chart song --kit kit --named` with this kit and song:

```
ride:  RH
bell:  RH
kick:  RF
block: RF
tom:   RH LH
```
```
pattern a
ride |x|
bell |x|

fill f from 0 keep ride bell
kick  |x|
block |x|
tom   |x|

fill g from 0 keep ride bell kick block

play a+f+g
```

**Right answer:** both `a` and `f` are flagged. `g` leaves `f`'s kick and block, and both need the
right foot. NOTES.md says "A written moment that's impossible is flagged in its own block if what
fills leave of it is ever still impossible."

**What it did:** it printed `# ! marks impossible moments in a`, and named only bell and ride. `f`
has no `!`, no limbs and no comment, so nothing says that kick and block clash. The exit code is 1,
as it should be. `f` is flagged if either its `tom` row or `a`'s `bell` row is removed. It takes two
blocks that are each impossible at the same time, so it will be rare.

### Bug 2: a comment after a no-break space, or another Unicode space, is refused
    printf 'kick |x.x.|\302\240# verse\n' | tmp/main hits -

**Right answer:** `1 0 kick x` and `1 1/2 kick x`, with exit code 0. NOTES.md says "Any Unicode
space will do before a `#`", and README.md says that a `#` after a space is always a comment. Text
that's pasted from a web page often has this space, U+00A0.

**What it did:** it exited with 2 and `-:1: a row has to end with |`, though the row does. U+3000
does the same, and so does U+00A0 with a plain space on either side of it. Other kinds of line are
refused too: `pattern a`, `play a` and `keep kick` with `'a ' isn't a name` or the like, and a kit's
`kick: RF` with `'RF ' isn't a limb`. A line that has only a comment is accepted.

### For the owner to decide
These follow the written rules, but each could mislead a drummer.
1. **Should a near miss for an instrument's name between two bars be refused?** `chart` plays
   `kick |x.x.| Snare |.x.x|` as three bars of kick, the second marked S, n, a, r, e, and exits
   with 0. `hits` does the same for `snare` if it has no row of its own.
2. **Should a comment that looks like bars get a warning?** `crash |x...| #...|` is one bar.
3. **Should a comment line end a plain block?** `kick |x.x.|`, `# chorus` and `snare |xx|`, on three
   lines, are one bar with both rows, and not two bars.
4. **Should `hits` notice a kept instrument that has no row anywhere?** With `keep kik` for
   `keep kick`, it drops the kick under the fill and exits with 0. `chart` refuses it.
5. **Should a chart that's cut short be noticed?** Its play line comes first, so one that's cut at a
   line's end inside its last block is still a song. Without its last four lines,
   examples/song.chart has 135 hits in place of 139, and charts as playable.
6. **Should a clash be marked in a fill that didn't cause it?** Say that `a` has hihat and snare at
   1/2, `f` keeps them and adds a tom, and `g` keeps all three and adds a kick. With
   examples/rock.kit, the named chart of `a+f+g` puts the `!` under `g`'s kick. The tom, which needs
   a third hand, has no limb, no `!` and no comment in `f`.

## 2027-01-07, second review, of 55b339e
Two more small bugs. Neither gives a wrong hit or a wrong verdict on a song. The code hasn't changed
since the review above, so its bugs and questions still stand.

### What I tried
- 20,000 random songs and kits, with names such as `then`, `keep` and `x2`, fractions of up to 63
  bits, and over a third of them damaged by stray bytes, cuts or moved lines. None panicked, each
  refusal had a line number and no output, and each chart gave back its hits and charted as itself.
  Tabs, CR LF and a byte order mark changed no named chart.
- In those charts, the layout (fewest steps, columns in order and to scale, the column of each `!`)
  and which limb is preferred, against a model of NOTES.md's rules. They all agreed. The model
  doesn't judge the preferred limb in a named chart with `keep`, where I found bug 1 by hand.
- "Every song that's accepted today gives the same answer": half of the songs had no `keep`, and I
  also gave those to a build of 3b3bb7e. Whatever it accepted has the same output now, from all
  three commands. The owner's 23 cases pass too.
- The command line: repeated and misplaced options, odd file names, folders, UTF-16, closed standard
  streams, a full disk and a limit on file size.
- Size: orders of 100,000 bars that are hard to fold (Fibonacci, Thue-Morse, square-free), 200
  patterns under each of 200 fills with `keep`, 2,000 instruments, and ten million bars. The slowest
  was 100,000 different bars, at 6 s.

### Bug 1: a named chart doesn't alternate a fill's fast notes with the hits that it keeps
Run `chart song --kit examples/rock.kit --named` with this song:

```
pattern a
hihat |xxxxxxxx|

fill f from 1/2 keep hihat
tom |.x.x.x.x|

play a+f
```

**Right answer:** the tom gets the left hand, as it does in the plain chart. Each tom hit comes a
sixteenth after a kept hihat hit on the right hand, and the kit lets either hand play the tom.
NOTES.md says "A limb that struck less than an eighth of a bar ago is tried last, so fast notes
alternate." That starts afresh in each fill, but all of these hits are inside the fill's span.

**What it did:** both rows say `# right hand`. So that hand plays eight sixteenths in a row, jumping
between hihat and tom, while the left does nothing. No limb has two hits at once, and the exit code
is 0. This is an ordinary use of `keep`. If "afresh" is meant to leave out kept hits too, then
NOTES.md should say so.

### Bug 2: help that can't be written exits with 101
    tmp/main --help > /dev/full

**Right answer:** exit code 3. README.md says "3 if output was lost", and lists no 101. `hits` does
exit with 3 there.

**What it did:** it exited with 101 and `The program couldn't write its standard output.` So did
`chart --help` and `hits --help`. It does say what went wrong, so this hardly matters.

### For the owner to decide
1. **Should a row's limb seem to cover an impossible moment that's always replaced?** Give `a` the
   rows `crash |x..x|`, `ride |.xxx|` and `snare |.x.x|`, and always play it with a fill from 3/4.
   With examples/rock.kit, the named chart has crash and ride together at 3/4, both rows say
   `# right hand`, and there's no `!` or comment. README.md says that such hits "just get no limbs",
   but your own example of `big+roll` has `# left hand` beside one, so I don't count it as a bug.
2. **Should `then` between two bars be refused, as an instrument's name is?** In a pattern,
   `kick |xx| then |xx|` is three bars, the second marked t, h, e, n, and `chart` exits with 0.
3. **Should joined rows be noticed when a bar line is lost too?** `kick |x.x. snare |.x.x|` and
   `kick |x.x.| snare .x.x|` both chart the letters of `snare` as kicks, and exit with 0.
4. **Should README.md say what different bars cost?** Its "about 50 bytes for each bar played" is
   right for repeats: ten million bars took 460 MB. But 100,000 different bars of about 24 hits
   took 760 MB, which is 150 times what it suggests. No real song comes near that.
