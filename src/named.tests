import ./charts
import ./kits
import ./samples { rock_kit }

fn chart_of(song: Str) -> Chart { charts.make(kits.read(rock_kit), song, :named) }

test "a song is charted in its own names, with its sections" {
  song = """
    pattern verse
    hihat |xxxxxxxx|xxxxxxxo|
    snare |.x.x|.x.x|
    kick  |x...xx..|x..x.x..|

    pattern chorus
    ride  |xxxx|
    snare |.X.X|

    pattern count
    hihat |xxxx|

    fill roll from 1/2
    snare |xxxx....|
    tom   |....xxxx|

    fill hit from 0 to 1/8
    crash |x|
    kick  |x|

    play count
    play Verse: verse x3 verse+roll
    play Chorus: chorus+hit chorus x6
    play chorus+roll
    play Verse: verse x2
    play End: chorus+hit
    """
  text = """
    # 22 bars
    play count  # bar 1
    play Verse: verse x3 verse+roll  # bars 2-9
    play Chorus: chorus+hit chorus x6  # bars 10-17
    play chorus+roll
    play Verse: verse x2  # bars 18-21
    play End: chorus+hit  # bar 22

    pattern count  # bar 1
      hihat |x           x           x           x           |  # right hand

    pattern verse  # 6 times, first at bar 2
      hihat |x     x     x     x     x     x     x     x     |  # right hand
      snare |.           x           .           x           |  # left hand
      kick  |x     .     .     .     x     x     .     .     |  # right foot
    then
      hihat |x     x     x     x     x     x     x     o     |  # right hand
      snare |.           x           .           x           |  # left hand
      kick  |x     .     .     x     .     x     .     .     |  # right foot

    pattern chorus  # 9 times, first at bar 10
      ride  |x           x           x           x           |  # right hand
      snare |.           X           .           X           |  # left hand

    fill roll from 1/2  # 2 times, first at bar 9
      tom   |.     .     .     .     x     x     x     x     |  # R right hand, L left hand
      #                              L     R     L     R
      snare |x     x     x     x     .     .     .     .     |  # R right hand, L left hand
      #      L     R     L     R

    fill hit from 0 to 1/8  # 2 times, first at bar 10
      crash |x                                               |  # right hand
      kick  |x                                               |  # right foot

    """
  expect chart_of(song) == Chart { text, is_playable: true }
}

test "play lines, counts and spans are tidied, and only what's played is listed" {
  song = """
    pattern spare
    ride |x|

    pattern b
    kick |x.x.|

    pattern a
    kick |xx|
    then

    fill stop from 2/4 to 4/4

    fill late from 3/4
    snare |x@3/4 x@801/1000|

    fill slow from 0 to 2/4
    tom |x.x.x.|

    play a:   ( a + late+stop+late   # my note
    play (b) x2 ) x2
    play x3
    play b: b+slow x1
    """
  text = """
    # 25 bars
    play a: (a+late+stop+late  # bars 1-24
    play (b) x2) x2
    play x3
    play b: b+slow x1  # bar 25

    pattern a  # 6 times, first at bar 1
      kick  |x                       x                       |  # right foot
    then

    pattern b  # 13 times, first at bar 3
      kick  |x                       x                       |  # right foot

    fill late from 3/4  # 6 times, first at bar 2
      snare |x@3/4    x@801/1000                             |  # R right hand, L left hand
      #      L        R

    fill stop from 1/2  # 6 times, first at bar 2

    fill slow from 0 to 1/2  # bar 25
      tom   |x               x               x               |  # right hand

    """
  expect chart_of(song) == Chart { text, is_playable: true }
}

test "an impossible moment that a fill always replaces isn't flagged" {
  song = """
    pattern big
    crash |.x|
    tom   |.x|
    snare |xx|

    fill roll from 1/2
    snare |xxx|

    play big+roll x2
    """
  text = """
    # 2 bars
    play big+roll x2  # bars 1-2

    pattern big  # 2 times, first at bar 1
      crash |.                       x                       |
      tom   |.                       x                       |
      snare |x                       x                       |  # left hand

    fill roll from 1/2  # 2 times, first at bar 1
      snare |x               x               x               |  # left hand

    """
  expect chart_of(song) == Chart { text, is_playable: true }
}

test "an impossible moment that isn't played has no limbs, and isn't flagged" {
  kit = kits.read("a: RH\nb: RH")
  song = "pattern p\na |xxx|\nb |.xx|\nplay p+f\nfill f from "
  rows = """
      a |x               x               x               |  # right hand
      b |.               x               x               |

    """
  expect charts.make(kit, song + "1/3", :named) == Chart {
    text: "# 1 bar\nplay p+f  # bar 1\n\npattern p  # bar 1\n{rows}\nfill f from 1/3  # bar 1\n",
    is_playable: true,
  }

  top = "# 1 bar\n# ! marks impossible moments in p\nplay p+f  # bar 1\n\npattern p  # bar 1\n"
  flag = "  #                  !\n  # impossible at 1/3: a (RH), b (RH)\n"
  expect charts.make(kit, song + "2/3", :named)
    == Chart { text: "{top}{rows}{flag}\nfill f from 2/3  # bar 1\n", is_playable: false }
}

test "an impossible moment is flagged where it's written" {
  song = """
    pattern big
    crash |.x|
    tom   |.x|
    snare |xx|

    fill smash from 1/2
    crash |.x|
    ride  |xx|
    hihat |.x|

    play big+smash big
    """
  text = """
    # 2 bars
    # ! marks impossible moments in big, smash
    play big+smash big  # bars 1-2

    pattern big  # 2 times, first at bar 1
      crash |.                       x                       |
      tom   |.                       x                       |
      snare |x                       x                       |  # left hand
      #                              !
      # impossible at 1/2: crash (RH LH), snare (LH RH), tom (RH LH)

    fill smash from 1/2  # bar 1
      crash |.                       x                       |
      ride  |x                       x                       |  # right hand
      hihat |.                       x                       |
      #                              !
      # impossible at 3/4: crash (RH LH), hihat (RH LH), ride (RH)

    """
  expect chart_of(song) == Chart { text, is_playable: false }
}

// The names that the chart's second line lists.
fn flagged_in(song: Str) -> Text {
  chart = chart_of(song)
  expect chart.is_playable == charts.make(kits.read(rock_kit), song).is_playable
  chart.text.lines()[1].strip_prefix("# ! marks impossible moments in ") else ""
}

// `big` can't be played at 1/2 of its last bar, `long` in its first, and `smash` at its start.
const clashes = """
  pattern calm
  pattern big
  then
  ride |.x|
  tom |.x|
  snare |.x|
  pattern long
  ride |.x|.|
  tom |.x|.|
  snare |.x|.|
  fill smash from 1/2
  ride |x|
  tom |x|
  snare |x|
  fill early from 0 to 1/2
  fill middle from 1/2 to 2/3
  fill late from 2/3

  """

table Playing    | order: Str                      | flagged: Str {
  unused         | "calm"                          | ""
  always_covered | "big+middle x2 calm"            | ""
  once_bare      | "big+middle x9 big"             | "big"
  just_missed    | "big+early+late"                | "big"
  other_pattern  | "big calm+middle"               | "big"
  earlier_bar    | "long+middle"                   | "long"
  same_hits      | "big+smash"                     | "smash"
  by_either_fill | "big+middle big+smash+middle"   | ""
  fill_covered   | "calm+smash+middle"             | ""
  fill_covers    | "calm+middle+smash"             | "smash"
  put_on_again   | "calm+smash+middle+smash"       | "smash"
  chart_order    | "calm+smash long big+late long" | "long, big, smash"
}

test "a moment is flagged just when it's played at least once" {
  playing = each(Playing.all)
  expect flagged_in("{clashes}play {playing.order}") == playing.flagged
}

test "a fill that's always replaced is still listed, and nothing in it is flagged" {
  expect chart_of("{clashes}play calm+smash+middle").text == """
    # 1 bar
    play calm+smash+middle  # bar 1

    pattern calm  # bar 1

    fill smash from 1/2  # bar 1
      ride  |x                                               |
      tom   |x                                               |
      snare |x                                               |

    fill middle from 1/2 to 2/3  # bar 1

    """
}

test "rows line up with a name that's drawn but never heard, and not with one that's left out" {
  song = "pattern a\ncrash |x|\npattern b\ntom |x|\nfill f from 0\nkick |x|\nplay "
  expect chart_of(song + "a+f").text.contains("\n  kick  |x")
  expect chart_of(song + "b+f").text.contains("\n  tom  |x")
}

test "a named chart of an awkward song charts as itself" {
  song = each(
    "pattern then\nthen\nthen\nplay x2:(\nplay then)x02\nplay then: then",
    "pattern play\nfill from from 0 to 1\nkick |x|\nplay play+from+from",
    "pattern a\nfill f from 1/4000000001 to 1/4000000000\nkick |x@1/4000000001|\nplay a+f",
    "pattern a\nfill f from 1/9223372036854775806\nkick |x@1/2 x@9223372036854775806/9223372036854775807|\nplay a+f",
    "pattern a\nfill f from 1/4000000000000000000\nkick |x.|\ntom |.x|\nsnare |x@1/3|\nplay a+f",
  )

  chart = chart_of(song)
  expect chart_of(chart.text) == chart
}

// Fills from 1/2 that keep some or all of what needs three hands there.
const keepers = """
  pattern hats
  hihat |xx|
  pattern beat
  hihat |xx|
  snare |.x|
  fill roll from 1/2 keep hihat snare
  tom |xx|
  fill crash from 1/2 keep hihat tom
  crash |x|
  fill after from 1/2 keep crash hihat snare tom
  kick |.x|
  fill two from 1/2 keep ride snare
  fill three from 1/2 keep ride snare tom
  fill stomp from 1/2 keep ride snare tom
  kick |x|

  """

table Keeping   | order: Str               | flagged: Str {
  fits          | "hats+roll beat"         | ""
  only_together | "beat+roll"              | "roll"
  under_one     | "hats+roll x9 beat+roll" | "roll"
  three_blocks  | "hats+roll+crash"        | "crash"
  thinned_later | "beat+roll+two"          | ""
  no_hit_there  | "beat+roll+after"        | "roll"
  not_restored  | "beat+middle+roll"       | ""
  partly_kept   | "big+two"                | ""
  wholly_kept   | "big+three"              | "big"
  not_the_fill  | "big+stomp"              | "big"
  fill_thinned  | "calm+smash+two"         | ""
  fill_kept     | "calm+smash+three"       | "smash"
}

test "kept hits are flagged just when all that's played with them is impossible" {
  keeping = each(Keeping.all)
  expect flagged_in("{clashes}{keepers}play {keeping.order}") == keeping.flagged
}

test "a moment that's only impossible with kept hits says where it's played" {
  expect chart_of("{keepers}play beat+roll beat+roll+after").text.contains("""
      #      !
      # impossible at 1/2: hihat (RH LH), snare (LH RH), tom (RH LH) in beat+roll, beat+roll+after

    """)
}

test "a moment that's impossible by itself is explained once, whatever is kept with it" {
  song = "pattern a\nkick |xx|\nfill f from 1/2 keep kick\nride |x|\ntom |x|\nsnare |x|\nplay a+f"
  expect chart_of(song).text
    .ends_with("!\n  # impossible at 1/2: ride (RH), snare (LH RH), tom (RH LH)\n")
}

test "a pattern and a fill that are each impossible at the same time are both flagged" {
  kit = kits.read("ride: RH\nbell: RH\nkick: RF\nblock: RF\ntom: RH LH\n")
  song = """
    pattern a
    ride |x|
    bell |x|
    fill f from 0 keep ride bell
    kick |x|
    block |x|
    tom |x|
    fill g from 0 keep ride bell kick block
    play a+f+g
    """
  text = """
    # 1 bar
    # ! marks impossible moments in a, f
    play a+f+g  # bar 1

    pattern a  # bar 1
      ride  |x                                               |
      bell  |x                                               |
      #      !
      # impossible at 0: bell (RH), ride (RH)

    fill f from 0 keep ride bell  # bar 1
      kick  |x                                               |
      block |x                                               |
      tom   |x                                               |
      #      !
      # impossible at 0: bell (RH), block (RF), kick (RF), ride (RH) in a+f+g

    fill g from 0 keep ride bell kick block  # bar 1

    """
  expect charts.make(kit, song, :named) == Chart { text, is_playable: false }
}

test "a fill's hits don't get the limb of a hit that it keeps" {
  song = "pattern a\nhihat |xxxx|\nfill f from 1/2 keep hihat\ntom |xx.x|\nplay a+f"
  expect chart_of(song).text == """
    # 1 bar
    play a+f  # bar 1

    pattern a  # bar 1
      hihat |x           x           x           x           |  # right hand

    fill f from 1/2 keep hihat  # bar 1
      tom   |x           x           .           x           |  # R right hand, L left hand
      #      L           R                       R

    """
}

test "a kept hit leaves the fill the only limb that it can use" {
  song = "pattern a\nhihat |xx|\nfill f from 1/2 keep hihat\nride |x|\nplay a a+f"
  expect chart_of(song).text.ends_with("""
      hihat |x                       x                       |  # R right hand, L left hand
      #      R                       L

    fill f from 1/2 keep hihat  # bar 2
      ride  |x                                               |  # right hand

    """)
}

test "a hit whose limb depends on the groove has a note for each" {
  song = """
    pattern a
    ride |xx|
    pattern b
    snare |xx|
    pattern c
    fill f from 1/2 keep ride snare
    tom |xx|
    play a+f b+f c+f a+f+f
    """
  expect chart_of(song).text.ends_with("""
      tom   |x                       x                       |  # R right hand
      #                              R
      # limbs at 1/2: ride (right hand), tom (left hand) in a+f, a+f+f
      # limbs at 1/2: snare (left hand), tom (right hand) in b+f
      # limbs at 1/2: tom (right hand) in c+f

    """)
}

test "a moment that's impossible under one groove still has limbs for another" {
  expect chart_of("{keepers}play hats+roll beat+roll").text.ends_with("""
      tom   |x                       x                       |  # R right hand
      #                              R
      #      !
      # impossible at 1/2: hihat (RH LH), snare (LH RH), tom (RH LH) in beat+roll
      # limbs at 1/2: hihat (right hand), tom (left hand) in hats+roll

    """)
}

test "what's kept of an impossible moment gets limbs that the fill doesn't have" {
  song = "{clashes}fill f from 1/2 keep snare\nhihat |x|\nplay big+f"
  expect chart_of(song).text.ends_with("""
      snare |.                       x                       |
      # limbs at 1/2: hihat (right hand), snare (left hand) in big+f

    fill f from 1/2 keep snare  # bar 2
      hihat |x                                               |  # right hand

    """)
}

test "a fill that's impossible on one groove is flagged, and has limbs for the other" {
  song = """
    pattern hats
    hihat |xx|

    pattern beat
    hihat |xx|
    snare |.x|

    fill roll from 1/2 keep hihat snare
    tom |xx|

    play hats+roll beat+roll
    """
  text = """
    # 2 bars
    # ! marks impossible moments in roll
    play hats+roll beat+roll  # bars 1-2

    pattern hats  # bar 1
      hihat |x                       x                       |  # right hand

    pattern beat  # bar 2
      hihat |x                       x                       |  # right hand
      snare |.                       x                       |  # left hand

    fill roll from 1/2 keep hihat snare  # 2 times, first at bar 1
      tom   |x                       x                       |  # R right hand
      #                              R
      #      !
      # impossible at 1/2: hihat (RH LH), snare (LH RH), tom (RH LH) in beat+roll
      # limbs at 1/2: hihat (right hand), tom (left hand) in hats+roll

    """
  expect chart_of(song) == Chart { text, is_playable: false }
}

test "a pattern's limb is right whether it's played bare or with a fill that keeps it" {
  song = """
    pattern a
    hihat |xx|

    fill bell from 1/2 keep hihat
    ride |x|

    play a a+bell
    """
  text = """
    # 2 bars
    play a a+bell  # bars 1-2

    pattern a  # 2 times, first at bar 1
      hihat |x                       x                       |  # R right hand, L left hand
      #      R                       L

    fill bell from 1/2 keep hihat  # bar 2
      ride  |x                                               |  # right hand

    """
  expect chart_of(song) == Chart { text, is_playable: true }
}

test "a pattern's earlier bar is flagged, though a fill thins out the same moment of its last" {
  song = """
    pattern big
    ride |.x|.x|
    tom |.x|.x|
    snare |xx|xx|

    fill thin from 1/2 keep snare
    hihat |x|

    play big+thin
    """
  text = """
    # 2 bars
    # ! marks impossible moments in big
    play big+thin  # bars 1-2

    pattern big  # bar 1
      ride  |.                       x                       |
      tom   |.                       x                       |
      snare |x                       x                       |  # left hand
      #                              !
      # impossible at 1/2: ride (RH), snare (LH RH), tom (RH LH)
    then
      ride  |.                       x                       |
      tom   |.                       x                       |
      snare |x                       x                       |  # L left hand
      #      L
      # limbs at 1/2: hihat (right hand), snare (left hand) in big+thin

    fill thin from 1/2 keep snare  # bar 2
      hihat |x                                               |  # right hand

    """
  expect chart_of(song) == Chart { text, is_playable: false }
}

test "a moment that's always replaced is drawn the same when another fill keeps something" {
  song = """
    pattern big
    ride |.x|
    tom |.x|
    snare |xx|

    pattern calm
    kick |xx|

    fill stop from 1/2

    fill roll from 1/2 keep kick
    tom |xx|

    play big+stop calm+roll
    """
  text = """
    # 2 bars
    play big+stop calm+roll  # bars 1-2

    pattern big  # bar 1
      ride  |.                       x                       |
      tom   |.                       x                       |
      snare |x                       x                       |  # left hand

    pattern calm  # bar 2
      kick  |x                       x                       |  # right foot

    fill stop from 1/2  # bar 1

    fill roll from 1/2 keep kick  # bar 2
      tom   |x                       x                       |  # right hand

    """
  expect chart_of(song) == Chart { text, is_playable: true }
}

test "a fill's fast notes alternate with the hits that it keeps" {
  song = """
    pattern a
    hihat |xxxxxxxx|
    fill f from 1/2 keep hihat
    tom |.x.x.x.x|
    play a+f
    """
  text = """
    # 1 bar
    play a+f  # bar 1

    pattern a  # bar 1
      hihat |x     x     x     x     x     x     x     x     |  # right hand

    fill f from 1/2 keep hihat  # bar 1
      tom   |.     x     .     x     .     x     .     x     |  # left hand

    """
  expect chart_of(song) == Chart { text, is_playable: true }
}

test "a kept hit counts as a stroke, whichever groove it's in" {
  song = """
    pattern a
    ride |..x.|
    pattern b
    ride |...x|
    fill f from 1/2 keep ride
    tom |.x.x.x.x|
    play a+f b+f
    """
  text = """
    # 2 bars
    play a+f b+f  # bars 1-2

    pattern a  # bar 1
      ride |.                       x                       |  # right hand

    pattern b  # bar 2
      ride |.           .           .           x           |  # right hand

    fill f from 1/2 keep ride  # 2 times, first at bar 1
      tom  |.     x     .     x     .     x     .     x     |  # R right hand, L left hand
      #           L           R           L           R

    """
  expect chart_of(song) == Chart { text, is_playable: true }
}

test "a hit before a fill's span, or one that's replaced, doesn't count as a stroke" {
  song = """
    pattern a
    ride |x@11/16|
    hihat |x@7/16 x@5/8 x@7/8|
    fill f from 1/2 keep hihat
    tom |x...x..x|
    play a+f
    """
  text = """
    # 1 bar
    play a+f  # bar 1

    pattern a  # bar 1
      ride  |.  .  .  .  .  .  .  .  .  .  .  x  .  .  .  .  |  # right hand
      hihat |.  .  .  .  .  .  .  x  .  .  x  .  .  .  x  .  |  # right hand

    fill f from 1/2 keep hihat  # bar 1
      tom   |x     .     .     .     x     .     .     x     |  # R right hand, L left hand
      #      R                       R                 L

    """
  expect chart_of(song) == Chart { text, is_playable: true }
}

test "a hit that's kept from an earlier fill counts as a stroke" {
  song = """
    pattern a
    kick |xxxx|
    fill f from 1/2
    tom |xx|
    fill g from 1/2 keep tom
    crash |.x.x.x.x|
    play a+f+g
    """
  text = """
    # 1 bar
    play a+f+g  # bar 1

    pattern a  # bar 1
      kick  |x           x           x           x           |  # right foot

    fill f from 1/2  # bar 1
      tom   |x                       x                       |  # right hand

    fill g from 1/2 keep tom  # bar 1
      crash |.     x     .     x     .     x     .     x     |  # R right hand, L left hand
      #            L           R           L           R

    """
  expect chart_of(song) == Chart { text, is_playable: true }
}

// Each of these hits comes just before the tom in `f`, whose favorite is the right hand.
const strokes = """
  pattern calm
  pattern ride
  ride |.x|
  pattern snare
  snare |.x|
  pattern late
  ride |x@17/32|
  fill f from 1/2 keep ride snare
  tom |x@9/16|
  fill bell from 1/2 keep tom
  ride |x|
  fill stop from 1/2 keep tom

  """

table Stroking   | order: Str                  | hand: Str {
  replaced_later | "ride+f+stop"               | "right"
  once_played    | "ride+f+stop calm+f ride+f" | "left"
  not_with_it    | "ride calm+f"               | "right"
  fill_above     | "calm+bell+f"               | "left"
  fill_below     | "calm+f calm+bell+f"        | "right"
  put_on_later   | "calm+bell calm+f+bell"     | "right"
  put_on_again   | "calm+bell calm+f+bell+f"   | "left"
  both_at_once   | "snare+f ride+f"            | "right"
  longest_rested | "late+f snare+f"            | "left"
}

test "a kept hit only counts if it's played with the fill, and has a limb above it" {
  stroking = each(Stroking.all)
  text = chart_of("{strokes}play {stroking.order}").text
  row = text.lines().first_where(line => line.starts_with("  tom ")) else panic("f isn't drawn")
  expect row.ends_with("# {stroking.hand} hand")
}
