import ./libraries { Cue }
import ./source { Mistake }

test "blocks are played one after another, and equal bars share a number" {
  song = read("hh |xx|xxx|\nsn |.x|.|\n\n\nsn |..x.|\n# the same again\nhh |x-x-|\n")
  expect song.order == [0, 1, 0]
  expect song.bars.map(bar => bar.hits().size) == [3, 3]
}

test "an empty song has no bars" {
  expect read(each("", "\n# nothing yet\n")) == Song { bars: [], order: [] }
}

test "a play line says which patterns are played, and how often" {
  named = """
    play (groove x2 turn) x2
    pattern unused
    bell |x|
    pattern turn
    sn |xxx|.x|

    pattern groove
    play |xx|
    pattern\trest
    play rest
    """
  expect read(named) == read("play |xx|xx|.|.|xx|xx|.|.|.|\nsn |.|.|xxx|.x|.|.|xxx|.x|.|")
}

test "a name may begin with x, unless it's a count" {
  name = each("x", "x2b", "xb2", "X2")
  expect read("pattern {name}\nsn |x|\nplay {name} x2") == read("sn |x|x|")
}

const with_fills = """
  pattern groove
  hh |xxxx|
  pattern long
  hh |x|xx|
  fill roll from 3/4
  sn |xxx|
  fill middle from 1/4 to 1/2
  tom |.x|
  fill stop from 5/6
  play\u{20}
  """

test "a fill replaces every instrument in its span, and nothing else" {
  expect read(with_fills + "groove+roll groove") == read("hh |xxx.|xxxx|\nsn |... ... ... xxx|.|")
  expect read(with_fills + "groove + middle x2") == read("hh |x.xx|x.xx|\ntom |...x....|...x....|")
}

test "a fill goes on the last bar, and a later fill wins" {
  expect read(with_fills + "long+roll+stop") == read("hh |x|xx|\nsn |.|...x|")
  expect read(with_fills + "long+stop+roll") == read(with_fills + "long+roll")
}

test "a fill leaves the hits of an instrument that it keeps, with their times and marks" {
  song = "pattern a\nhh |xxxx|\nbd |x@0 X@5/11 o@2/3|\nfill f from 1/4 to 3/4 keep bd gong\n"
  expect read(song + "sn |.x|\nplay a+f") == read("hh |x..x|\nbd |x@0 X@5/11 o@2/3|\nsn |.x|")
  expect read(song + "play a+f") == read("hh |x..x|\nbd |x@0 X@5/11 o@2/3|")
}

test "keep can still be a name, and any name can be kept" {
  song = "pattern a\nkeep |xx|\nto |xx|\nx2 |xx|\nsn |xx|\nfill keep from 0 keep to keep x2\n"
  expect read(song + "play keep: a+keep") == read("keep |xx|\nto |xx|\nx2 |xx|")
}

table WrongKeep | text: Str                    | message: Str {
  nothing       | "keep"                       | "there's no instrument after keep"
  after_to      | "to 1 keep # bd"             | "there's no instrument after keep"
  twice         | "keep bd hh bd"              | "bd is listed twice"
  has_row       | "keep hh bd\nsn |x|\nbd |x|" | "bd can't be kept, since it has a row in this fill"
  has_rests     | "keep bd\nbd |..|"           | "bd can't be kept, since it has a row in this fill"
  comma         | "keep bd, hh"                | "'bd,' isn't a name: use one word of letters, digits, - and _"
  not_last      | "keep bd to 3/4"             | "'3/4' isn't a name: use one word of letters, digits, - and _"
  no_keyword    | "bd"                         | "expected a heading such as fill roll from 1/2 to 3/4"
}

test "a wrong keep is refused on its heading's line, even if the fill isn't played" {
  wrong = each(WrongKeep.all)
  expect read("pattern a\nfill f from 1/2 {wrong.text}\nplay {each("a", "a+f")}") fails Mistake {
    line: 2,
    message: wrong.message,
  }
}

fn with_timed_fill(hits: Str) -> Song {
  read("pattern p\nfill f from 1/4 to 1/2\nsn |{hits}|\nplay p+f")
}

test "a fill's timed hits are times in the bar, and have to be inside the fill" {
  expect with_timed_fill("x@1/4 o@49/100") == read("sn |x@1/4 o@49/100|")

  hit = each("x@0", "x@24/100", "x@1/2", "x@3/4")
  expect with_timed_fill(hit) fails Mistake {
    line: 3,
    message: "{hit} has to be at 1/4 or later, and before 1/2",
  }
}

test "each block of a pattern has its own instruments and bars, and an empty one is a silent bar" {
  expect read("pattern a\nbd |x|xx|\nthen # turn\nsn |.x|\nbd |x|\nplay a x2")
    == read("bd |x|xx|x|x|xx|x|\nsn |.|.|.x|.|.|.x|")
  expect read("pattern a\nthen\n  then\nsn |x|\n# rest\nthen\n\nplay a") == read("sn |.|.|x|.|")
}

test "a fill goes on the last bar of a pattern's last block" {
  expect read("pattern a\nbd |xx|\nthen\nbd |xx|xx|\nfill f from 1/2\nsn |x|\nplay a+f")
    == read("bd |xx|xx|x|\nsn |.|.|.x|")
}

test "then can still be a name" {
  expect read("pattern then\nthen |x|\nthen\nthen|xx|\nplay then") == read("then |x|xx|")
}

test "then is refused anywhere but inside a pattern" {
  above = each(
    "",
    "sn |x|\n",
    "pattern a\nsn |x|\n\n",
    "pattern a\nthen\n\n",
    "pattern a\nplay a\n",
    "pattern a\n\nsn |x|\n",
    "pattern a\nfill f from 0\n",
    "pattern a\nfill f from 0\nsn |x|\n",
  )

  expect read("{above}then\nsn |x|\n{each("", "play a")}") fails Mistake {
    line: above.count("\n") + 1,
    message: "then can only come inside a pattern, with no blank line above it",
  }
}

test "a label is one name at the start of its line, with a colon straight after it" {
  expect read("pattern a\nsn |x|\nplay a: a\nplay a:a") == read("sn |x|x|")

  words = each("a : a", ": a", "a b: a", "a a: a", "b: c: a", "(b: a)", "a+b: a", "b:: a", "a b:")
  expect read("pattern a\nplay {words}") fails Mistake { line: 2, .. }
}

fn read_score(song: Str) -> Score? {
  read_with_kit(song, kits.read("hh: RH\nsn: LH\ntom: RH")).score
}

test "a score has the cue for each bar, even where two cues have the same hits" {
  score = read_score(with_fills + "(long+stop + roll groove) x2\nplay B: long+roll")
    else panic("the song has a play line")
  expect score.cues == [
    Cue { pattern: "long", fills: ["stop", "roll"] },
    Cue { pattern: "groove", fills: [] },
    Cue { pattern: "long", fills: ["roll"] },
  ]

  expect score.cue_order() == [0, 0, 1, 0, 0, 1, 2, 2]
  expect score.sections.map(section => (section.first, section.last)) == [(1, 6), (7, 8)]
}

test "a song with no play line has no score" { expect read_score(each("", "sn |x|")) is none }

test "the first instrument that the kit lacks is refused, whether it's kept or has a row" {
  kit = kits.read("kick: RF\nfill: RH")
  kept_first = "fill f from 0 to 1/2 keep kick gong bell\ntom |x|\npattern a\nplay a"
  expect read_with_kit(kept_first, kit) fails Mistake { line: 1, message: "gong isn't in the kit" }

  row_first = "pattern keep\nfill |x|\ntom |x|\nfill f from 0 keep gong\nplay keep"
  expect read_with_kit(row_first, kit) fails Mistake { line: 3, message: "tom isn't in the kit" }
}

table Wrong | text: Str                              | line: Int       | message: Str {
  stray     | "hh |x|\n\nsn x.x."                    | 3               | "expected pattern, fill, play or a row such as snare |. x . x|"
  then_word | "pattern a\nthen a\nplay a"            | 2               | "expected pattern, fill, play or a row such as snare |. x . x|"
  then_only | "pattern a\nthen"                      | 1               | "a song with headings needs a play line"
  unplayed  | "pattern a\nsn |x|"                    | 1               | "a song with headings needs a play line"
  cut_off   | "pattern a\n\nsn |x|\nplay a"          | 3               | "these rows need a heading, since the song has a play line"
  past_play | "pattern a\nplay a\nsn |x|"            | 3               | "these rows need a heading, since the song has a play line"
  unknown   | "pattern a\nplay a b"                  | 2               | "there's no pattern named b"
  twice     | "pattern a\npattern a\nplay a"         | 2               | "the name a is already used"
  count     | "pattern x2\nplay x2"                  | 1               | "x2 can't be a name, since it's a repeat count"
  nameless  | "pattern\nplay a"                      | 1               | "a name is missing"
  unused    | "pattern a\npattern b\nsn |x\nplay a"  | 3               | "a row has to end with |"
  lone_fill | "fill f from 0"                        | 1               | "a song with headings needs a play line"
  no_fill   | "pattern a\nplay a+a"                  | 2               | "there's no fill named a"
  dangling  | "pattern a\nplay a+"                   | 2               | "a name is missing"
  only_fill | "fill f from 0\nplay f"                | 2               | "there's no pattern named f"
  clash     | "fill a from 0\npattern a\nplay a"     | 2               | "the name a is already used"
  late_fill | "pattern a\nfill a from 0\nplay a"     | 2               | "the name a is already used"
  two_fills | "fill f from 0\nfill f from 0\nplay a" | 2               | "the name f is already used"
  no_span   | "fill f\nplay a"                       | 1               | "expected a heading such as fill roll from 1/2 to 3/4"
  no_from   | "fill f to 1/2\nplay a"                | 1               | "expected a heading such as fill roll from 1/2 to 3/4"
  no_to     | "fill f from 0 for 1/2\nplay a"        | 1               | "expected a heading such as fill roll from 1/2 to 3/4"
  two_ends  | "fill f from 0 to 1/2 3/4\nplay a"     | 1               | "expected a heading such as fill roll from 1/2 to 3/4"
  backward  | "fill f from 1/2 to 2/4\nplay a"       | 1               | "a fill has to start before it ends"
  beat      | "fill f from 4\nplay a"                | 1               | "'4' isn't a time in a bar: use a fraction from 0 to 1, such as 3/4"
  bad_name  | "a |x|b?|x|\n\nb? |x|"                 | 1               | "'?' isn't a step: use a letter for a hit, and . or - for a rest"
  no_name   | "a |x||x|\n\n|x|"                      | 1               | "a bar has no steps: write |.| for a silent one"
  two_bars  | "fill f from 0\nsn |x|x|\nplay a"      | 1               | "a fill's rows can only have one pair of bar lines"
  too_fine  | "fill f from 1/9000000000000000000\nsn |xx|\nplay a" | 2 | "these steps are too fine for a fraction of 64-bit numbers"
}

test "a wrong song is refused with its line" {
  wrong = each(Wrong.all)
  expect read(wrong.text) fails Mistake { line: wrong.line, message: wrong.message }
}
