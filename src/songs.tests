import ./source { Mistake }

test "blocks are played one after another, and equal bars share a number" {
  song = read("hh |xx|xxx|\nsn |.x|.|\n\n\nsn |..x.|\n# the same again\nhh |x-x-|\n")
  expect song.order == [0, 1, 0]
  expect song.bars.map(bar => bar.hits().size) == [3, 3]
}

test "an empty song has no bars" {
  expect read(each("", "\n# nothing yet\n")) == Song { bars: [], order: [] }
}

test "a play line says which patterns are played, and how often" {
  named = """
    play (groove x2 turn) x2
    pattern unused
    bell |x|
    pattern turn
    sn |xxx|.x|

    pattern groove
    play |xx|
    pattern\trest
    play rest
    """
  expect read(named) == read("play |xx|xx|.|.|xx|xx|.|.|.|\nsn |.|.|xxx|.x|.|.|xxx|.x|.|")
}

table Wrong | text: Str                             | line: Int | message: Str {
  stray     | "hh |x|\n\nsn x.x."                   | 3         | "expected pattern, play or a row such as snare |. x . x|"
  unplayed  | "pattern a\nsn |x|"                   | 1         | "a song with headings needs a play line"
  cut_off   | "pattern a\n\nsn |x|\nplay a"         | 3         | "these rows need a heading, since the song has a play line"
  unknown   | "pattern a\nplay a b"                 | 2         | "there's no pattern named 'b'"
  twice     | "pattern a\npattern a\nplay a"        | 2         | "the name a is already used"
  count     | "pattern x2\nplay x2"                 | 1         | "x2 can't be a name, since it's a repeat count"
  nameless  | "pattern\nplay a"                     | 1         | "a name is missing"
  unused    | "pattern a\npattern b\nsn |x\nplay a" | 3         | "a row has to end with |"
}

test "a wrong song is refused with its line" {
  wrong = each(Wrong.all)
  expect read(wrong.text) fails Mistake { line: wrong.line, message: wrong.message }
}
